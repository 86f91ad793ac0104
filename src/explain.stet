// Puts a finished walk in the scheme's own words. Nothing here affects where an item goes.

import ./conditions { Clause, Condition, Subject, TermId }
import ./glossary { Glossary }
import ./inquiry { Inquiry }
import ./outline { Place }
import ./reasoning { Finding, Followed, Ground, Level, Verdict }
import ./referrals { facts_behind, referral }
import ./tree { Id }
import ./truth { Truth, either }
import ./walk { Step }

// Gathers the facts and terms that settled some clauses. Each term's own grounds are added once.
type Evidence { subject: read Subject, grounds: Set<Ground> = Set(), terms: List<TermId> = [] }

// The condition has to be one that the item's facts settle.
fn Evidence.add(edit self, condition: Condition, terms: Map<Text, TermId>, glossary: Glossary) {
  item = @subject.item
  match condition {
    :flag(name) => @grounds.add(:flag(name, item.flags.get(name) else panic(settled)))
    :word(name, _) => @grounds.add(:word(name, item.words.get(name) else panic(settled)))
    :number(name, _, _) => @grounds.add(:number(name, item.numbers.get(name) else panic(settled)))
    :term(name) => {
      id = terms.get(name) else panic("a clause has each of its terms")
      place = Place { term: name, code: glossary.terms[id].code }
      if @grounds.add(:term(place, @subject.terms[id] is :yes)) { @terms.push(id) }
    }
    :all_of(parts) | :any_of(parts) | :none_of(parts) => {
      // If some parts settle it by themselves, the others played no part.
      decisive: Truth = if condition is :all_of(_) { :no } else { :yes }
      truths = parts.map(part => @subject.evaluate(part, terms))
      needs_all = not truths.has(decisive)
      for position, part in parts {
        if needs_all or truths[position] == decisive { @add(part, terms, glossary) }
      }
    }
  }
}

const settled = "a settled test has its fact"

pub data Explainer { inquiry: read Inquiry, glossary: read Glossary }

fn Explainer.grounds(self, settled_clauses: [read Clause]) -> List<Ground> {
  var evidence = Evidence { subject: @inquiry.subject }
  for clause in settled_clauses { evidence.add(clause.condition, clause.terms, @glossary) }

  // The list of terms grows as it's read, but has no term twice.
  for done in 0..@glossary.terms.size {
    id = evidence.terms.get(done) else break
    meaning = @glossary.terms[id].meaning
    evidence.add(meaning.condition, meaning.terms, @glossary)
  }

  evidence.grounds.keys()
}

fn Explainer.exclusion(self, id: Id) -> (Verdict, List<Ground>)? {
  notes = @inquiry.tree.entries[id].notes
  note = try notes.first_where(note => @inquiry.subject.meets(note.condition) is :yes)
  (:excluded(note.text), @grounds([note.condition]))
}

// A catch-all's verdict depends on its rivals, so it's read from the contenders.
fn Explainer.verdict(self, id: Id, step: Step) -> (Verdict, List<Ground>) {
  entry = @inquiry.tree.entries[id]
  var clauses = List<read Clause>()
  if entry.condition is some(condition) {
    clauses.push(condition)
    if @inquiry.subject.meets(condition) is :no { return (:no_match, @grounds(clauses)) }
  }

  if @exclusion(id) is some(excluded) { return excluded }

  standing = if entry.condition is none { best_standing(id, step) } else { @inquiry.fits(id) }
  match standing {
    :yes => {
      for note in entry.notes { clauses.push(note.condition) }
      (:fits, @grounds(clauses))
    }
    :no => (:passed_over, [])
    :unknown(facts) => (:undecided, facts.map(fact => :missing(fact)))
  }
}

fn best_standing(id: Id, step: Step) -> Truth {
  var standing: Truth = :no
  for contender in step.contenders {
    if contender.id == id { standing = either(standing, contender.standing) }
  }

  if edit standing is :unknown(facts) { facts.add_all(facts_behind(step.attempts, [id])) }
  standing
}

fn Explainer.finding(self, id: Id, step: Step) -> Finding {
  entry = @inquiry.tree.entries[id]
  (verdict, grounds) = @verdict(id, step)
  Finding { code: entry.code, title: entry.title, verdict, grounds }
}

// A referral waives the heading's condition, so that's never what stopped it.
fn Explainer.obstacle(self, id: Id) -> Finding {
  entry = @inquiry.tree.entries[id]
  (verdict, grounds) = @exclusion(id) else (:passed_over, [])
  Finding { code: entry.code, title: entry.title, verdict, grounds }
}

pub fn Explainer.level(self, step: Step) -> Level {
  tree = @inquiry.tree
  Level {
    under: tree.code(step.under),
    findings: tree.children[step.under].map(id => @finding(id, step)),
    referrals: step.attempts.filter(attempt => not attempt.is_repeat).map(attempt => Followed {
      referral: referral(tree, attempt.lead.hop),
      is_certain: attempt.lead.applies is :yes,
      obstacle: attempt.obstacle.map(id => @obstacle(id)),
    }),
    chosen: step.chosen.map(id => tree.entries[id].code),
  }
}
