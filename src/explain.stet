// Puts a finished walk in the scheme's own words. Nothing here affects where an item goes.

import ./approach { Approach }
import ./conditions { Clause, Condition, Subject, TermId }
import ./contest { Contest }
import ./descent { has_true_contenders }
import ./gates { Obstacle }
import ./glossary { Glossary }
import ./inquiry { Inquiry }
import ./missing { any_contends }
import ./outline { Place }
import ./reasoning { Defeat, Detour, Finding, Followed, Ground, Level, Verdict }
import ./referrals { referral }
import ./routes { Hop, contends, starts_circle }
import ./search { Attempt }
import ./tie_break { Loss }
import ./tree { Entry, Id, Tree, root }
import ./truth { Fact, Truth }
import ./walk { Step }

// Gathers the facts and terms that settled some clauses. Each term's own grounds are added once.
type Evidence { subject: read Subject, grounds: Set<Ground> = Set(), terms: List<TermId> = [] }

// The item has this value, or the term that's defined at this place is known to be as it says.
pub spec fn is_true_of(subject: Subject, glossary: Glossary, ground: Ground) -> Bool {
  match ground {
    :flag(name, value) => subject.item.flags.get(name) == value
    :word(name, value) => subject.item.words.get(name) == value
    :number(name, value) => subject.item.numbers.get(name) == value
    :term(place, applies) => any term in glossary.terms {
      term.site.name == place.term
        and term.code == place.code
        and subject.shows(term.meaning, applies)
    }
    :missing(_) => false
  }
}

spec fn is_settled(subject: Subject, condition: Condition, terms: Map<Text, TermId>) -> Bool {
  subject.settles(condition, terms, true) or subject.settles(condition, terms, false)
}

spec fn Evidence.is_sound(self, glossary: Glossary) -> Bool {
  (every ground in @grounds { is_true_of(@subject, glossary, ground) }) and every id in @terms {
    id < @subject.terms.size and @subject.terms[id] is not :unknown(_)
  }
}

fn Evidence.add(edit self, condition: Condition, terms: Map<Text, TermId>, glossary: Glossary) {
  proved require glossary.has_settled(@subject) and @is_sound(glossary)
  proved require is_settled(@subject, condition, terms)
  claim identical(@subject, old @subject) and @is_sound(glossary)

  item = @subject.item
  match condition {
    :flag(name) => @grounds.add(:flag(name, item.flags.get(name) else panic(settled)))
    :word(name, _) => @grounds.add(:word(name, item.words.get(name) else panic(settled)))
    :number(name, _, _) => @grounds.add(:number(name, item.numbers.get(name) else panic(settled)))
    :term(name) => {
      id = terms.get(name) else panic("a clause has each of its terms")
      place = Place { term: glossary.terms[id].site.name, code: glossary.terms[id].code }
      if @grounds.add(:term(place, @subject.terms[id] is :yes)) { @terms.push(id) }
    }
    :all_of(parts) | :any_of(parts) | :none_of(parts) => {
      // If some parts settle it by themselves, the others played no part.
      decisive: Truth = if condition is :all_of(_) { :no } else { :yes }
      truths = parts.map(part => @subject.evaluate(part, terms))
      needs_all = not truths.has(decisive)
      for position, part in parts {
        if needs_all or truths[position] == decisive { @add(part, terms, glossary) }
      }
    }
  }
}

const settled = "a settled test has its fact"

pub type Explainer { pub readonly inquiry: read Inquiry, pub readonly glossary: read Glossary }
  claim @glossary.has_settled(@inquiry.subject)

pub fn Explainer.new(inquiry: Inquiry, glossary: Glossary) -> Explainer {
  proved require glossary.has_settled(inquiry.subject)

  Explainer { inquiry, glossary }
}

fn Explainer.grounds(self, settled_clauses: [read Clause]) -> List<Ground> {
  proved require every clause in settled_clauses {
    is_settled(@inquiry.subject, clause.condition, clause.terms)
  }

  claim are_true(@inquiry, @glossary, result)

  var evidence = Evidence { subject: @inquiry.subject }
  for clause in settled_clauses { evidence.add(clause.condition, clause.terms, @glossary) }

  // The list of terms grows as it's read, but has no term twice.
  for done in 0..@glossary.terms.size {
    id = evidence.terms.get(done) else break
    meaning = @glossary.terms[id].meaning
    evidence.add(meaning.condition, meaning.terms, @glossary)
  }

  evidence.grounds.keys()
}

fn Explainer.exclusion(self, id: Id) -> (Verdict, List<Ground>)? {
  claim (result is not none) == @inquiry.is_barred(id)
  claim if result is some((verdict, grounds)) {
    verdict is :excluded(text)
      and is_excluded_by(@inquiry, id, text)
      and are_true(@inquiry, @glossary, grounds)
  }

  notes = @inquiry.tree.entries[id].notes
  note = try notes.first_where(note => @inquiry.subject.meets(note.condition) is :yes)
  (:excluded(note.text), @grounds([note.condition]))
}

// A catch-all's verdict depends on its rivals, so it's read from the contenders.
fn Explainer.verdict(self, id: Id, step: Step) -> (Verdict, List<Ground>) {
  proved require id != root and has_true_contenders(@inquiry, step)
  claim is_verdict(@inquiry, @glossary, step, id, result.0, result.1)

  entry = @inquiry.tree.entries[id]
  var clauses = List<read Clause>()
  if entry.condition is some(condition) and not @inquiry.is_on_way(id) {
    clauses.push(condition)
    if @inquiry.subject.meets(condition) is :no { return (:no_match, @grounds(clauses)) }
  }

  if @exclusion(id) is some(excluded) { return excluded }

  standing = if entry.condition is none {
    any_contends(@inquiry.tree, step.contest.search, step.contest.contenders, each => each == id)
  } else {
    @inquiry.fits(id)
  }

  match standing {
    :yes => {
      for note in entry.notes { clauses.push(note.condition) }
      (:fits, @grounds(clauses))
    }
    :no => (:passed_over, [])
    :unknown(facts) => (:undecided, facts.map(fact => :missing(fact)))
  }
}

fn Explainer.finding(self, id: Id, step: Step) -> Finding {
  proved require id != root and has_true_contenders(@inquiry, step)
  claim is_finding(@inquiry, @glossary, step, id, result)

  entry = @inquiry.tree.entries[id]
  (verdict, grounds) = @verdict(id, step)
  Finding { code: entry.code, title: entry.title, verdict, grounds }
}

// Why the item matches a heading, and why the note that makes this hop applies.
fn Explainer.grounds_of_dispute(self, hop: Hop) -> List<Ground> {
  from = @inquiry.tree.entries[hop.from]
  condition = from.condition else panic("only a named heading disputes a catch-all")
  excludes = from.notes[hop.note else panic("only a note disputes a catch-all")].condition
  if @inquiry.subject.meets(condition) is not :yes or @inquiry.subject.meets(excludes) is not :yes {
    panic("a dispute that stops the item is certain")
  }

  @grounds([condition, excludes])
}

// A referral waives the heading's condition, so that's never what stopped it.
fn Explainer.obstacle(self, obstacle: Obstacle) -> Finding {
  entry = @inquiry.tree.entries[obstacle.id]
  (verdict, grounds) = if obstacle.dispute is some(hop) {
    (Verdict.passed_over, @grounds_of_dispute(hop))
  } else {
    @exclusion(obstacle.id) else (:passed_over, [])
  }

  Finding { code: entry.code, title: entry.title, verdict, grounds }
}

// Why this hop's note applies, if that's known. It's none for the first of a heading's notes that
// apply, since `exclusion` quotes that one wherever the item meets the heading.
fn Explainer.grounds_of_note(self, hop: Hop) -> List<Ground>? {
  claim if result is some(grounds) { are_true(@inquiry, @glossary, grounds) }

  (notes, position) = (@inquiry.tree.entries[hop.from].notes, try hop.note)
  if @inquiry.subject.meets(notes[position].condition) is not :yes { return none }

  // Searching back to the nearest one reads each note once, however many of them apply.
  _ = try notes[..position].find_last_where(note => @inquiry.subject.meets(note.condition) is :yes)
  @grounds([notes[position].condition])
}

// Lists each hop once. The certain ones come first, so each still follows one that leads to it.
fn Explainer.referrals(self, attempts: [Attempt]) -> List<Followed> {
  var listed = Set<Hop>(), referrals = List<Followed>()
  for is_certain in [true, false] {
    for Attempt { lead, obstacle, .. } in attempts {
      if (lead.applies is :yes) != is_certain or not listed.add(lead.hop) { continue }
      referrals.push(Followed {
        referral: referral(@inquiry.tree, lead.hop),
        is_certain,
        grounds: @grounds_of_note(lead.hop),
        obstacle: obstacle.map(found => @obstacle(found)),
      })
    }
  }

  referrals
}

fn defeat(tree: Tree, loser: Id, loss: Loss) -> Defeat {
  claim tells_of(tree, result, loser, loss)

  Defeat {
    winner: tree.entries[loss.winner].code,
    loser: tree.entries[loser].code,
    winning_side: tree.entries[loss.winning_side].code,
    losing_side: tree.entries[loss.losing_side].code,
    by: loss.decider,
  }
}

pub fn Explainer.level(self, step: Step) -> Level {
  proved require has_true_contenders(@inquiry, step)
  claim is_account_of(@inquiry, @glossary, step, result)

  tree = @inquiry.tree
  Level {
    under: tree.code(step.under),
    findings: tree.children[step.under].map(id => @finding(id, step)),
    referrals: @referrals(step.contest.search.attempts),
    defeats: step.contest.losses.map((loser, loss) => defeat(tree, loser, loss)),
    chosen: step.chosen.map(id => tree.entries[id].code),
  }
}

// Returns none if the item went straight to the start.
pub fn Explainer.detour(self, approached: Approach) -> Detour? {
  (tree, start) = (@inquiry.tree, @inquiry.start)
  Contest { search, contenders, losses } = approached.contest
  obstacle = if search.attempts[0].obstacle is some(found) {
    @obstacle(found)
  } else {
    :unknown(facts) = any_contends(tree, search, contenders, id => id == start) else return none
    Entry { code, title, .. } = tree.entries[start]
    Finding { code, title, verdict: :undecided, grounds: facts.map(fact => :missing(fact)) }
  }

  Detour {
    obstacle,
    referrals: @referrals(search.attempts[1..]),
    defeats: losses.map((loser, loss) => defeat(tree, loser, loss)),
    chosen: if approached.end is :at(id) { tree.entries[id].code } else { none },
  }
}

pub spec fn are_true(inquiry: Inquiry, glossary: Glossary, grounds: [Ground]) -> Bool {
  every ground in grounds { is_true_of(inquiry.subject, glossary, ground) }
}

pub spec fn is_excluded_by(inquiry: Inquiry, id: Id, text: Text) -> Bool {
  id < inquiry.tree.entries.size and any note in inquiry.tree.entries[id].notes {
    note.text == text and inquiry.subject.shows(note.condition, true)
  }
}

pub spec fn is_verdict(
  inquiry: Inquiry,
  glossary: Glossary,
  step: Step,
  id: Id,
  verdict: Verdict,
  grounds: [Ground],
) -> Bool {
  opaque

  entry = inquiry.tree.entries.get(id) else return false
  is_named = entry.condition is not none
  match verdict {
    :no_match => not inquiry.does_match(id, :perhaps) and are_true(inquiry, glossary, grounds)
    :excluded(text) => is_excluded_by(inquiry, id, text) and are_true(inquiry, glossary, grounds)
    :fits => inquiry.does_fit(id, :surely)
      and (is_named or contends(inquiry, step.compared, step.under, id, :surely))
      and are_true(inquiry, glossary, grounds)
    :undecided if is_named => inquiry.does_fit(id, :perhaps)
      and not inquiry.does_fit(id, :surely)
      and (every ground in grounds { ground is :missing(_) })
      and every fact: Fact { grounds.has(:missing(fact)) == inquiry.needs(id, fact) }
    :undecided => contends(inquiry, step.compared, step.under, id, :perhaps)
      and not contends(inquiry, step.compared, step.under, id, :surely)
    :passed_over => not is_named
      and grounds.is_empty()
      and (not contends(inquiry, step.compared, step.under, id, :perhaps)
        or starts_circle(inquiry, step.compared, step.under, :surely))
  }
}

pub spec fn is_finding(
  inquiry: Inquiry,
  glossary: Glossary,
  step: Step,
  id: Id,
  finding: Finding,
) -> Bool {
  inquiry.tree.has_code(id, finding.code)
    and finding.title == inquiry.tree.entries[id].title
    and is_verdict(inquiry, glossary, step, id, finding.verdict, finding.grounds)
}

pub spec fn tells_of(tree: Tree, written: Defeat, loser: Id, loss: Loss) -> Bool {
  tree.has_code(loss.winner, written.winner)
    and tree.has_code(loser, written.loser)
    and tree.has_code(loss.winning_side, written.winning_side)
    and tree.has_code(loss.losing_side, written.losing_side)
    and written.by == loss.decider
}

// The level has the step's codes, a true finding for each sibling and a defeat for each loss. Its
// referrals are only tested.
pub spec fn is_account_of(inquiry: Inquiry, glossary: Glossary, step: Step, level: Level) -> Bool {
  siblings = inquiry.tree.children.get(step.under) else return false
  (if level.under is some(code) {
    step.under != root and inquiry.tree.has_code(step.under, code)
  } else {
    step.under == root
  })
    and (if step.chosen is some(id) {
      level.chosen is some(code) and inquiry.tree.has_code(id, code)
    } else {
      level.chosen is none
    })
    and level.defeats.size == step.contest.losses.size
    and (every position, entry in step.contest.losses.entry_list() {
      tells_of(inquiry.tree, level.defeats[position], entry.key, entry.value)
    })
    and level.findings.size == siblings.size
    and every position, id in siblings {
      is_finding(inquiry, glossary, step, id, level.findings[position])
    }
}
