// Checks each statement in the reasoning of a drawn scheme's rulings against the outline and item.

import filing { Condition, Finding, Followed, Ground, Item, Level, Place, Ruling, Scheme, Verdict }
import filing { Defeat, Detour, Referral }
import ./doubts { Belief, any_of, belief, fits, is_excluded, matches, meaning, named_under }
import ./doubts { all_of, applies, denied, facts_of_rings, gets_turn, goes_to_parent, ways_from }
import ./doubts { has_certain_ring, open_question }
import ./drawn { Family }
import ./drawn_starts { for_each_start }
import ./model { Model, lineage, parent_of }

// What settles a condition: the parts that decide it by themselves, or else all of its parts.
fn grounds_for(model: Model, condition: Condition, at: Str, defining: Str = "") -> List<Ground> {
  item = model.item
  match condition {
    :flag(name) => [:flag(name, item.flags[name])]
    :word(name, _) => [:word(name, item.words[name])]
    :number(name, _, _) => [:number(name, item.numbers[name])]
    :term(term) => {
      (definition, code) = meaning(model, term, at, defining)
      place = Place { term, code: if code.is_empty() { none } else { code } }
      applies = belief(model, condition, at, defining) is :yes
      [Ground.term(place, applies)] + grounds_for(model, definition.means, code, defining: term)
    }
    :all_of(parts) | :any_of(parts) | :none_of(parts) => {
      decisive: Belief = if condition is :all_of(_) { :no } else { :yes }
      var deciding = parts.filter(part => belief(model, part, at, defining) == decisive)
      if deciding.is_empty() { deciding = parts }
      deciding.flat_map(part => grounds_for(model, part, at, defining))
    }
  }
}

// An item that has only the facts which these grounds give.
fn item_of(grounds: [Ground]) -> Item {
  var item = Item {}
  for ground in grounds {
    match ground {
      :flag(name, value) => item.flags[name] = value
      :word(name, value) => item.words[name] = value
      :number(name, value) => item.numbers[name] = value
      :term(_, _) | :missing(_) => {}
    }
  }

  item
}

// The verdict has to follow from its grounds alone, and they have to be just those that settle it.
fn check_settled(model: Model, finding: Finding, conditions: [Condition], answers: [Belief]) {
  told = Model { ..model, item: item_of(finding.grounds) }
  expect conditions.map(condition => belief(model, condition, finding.code)) == answers
  expect conditions.map(condition => belief(told, condition, finding.code)) == answers
  expect Set.of(finding.grounds)
    == Set.of(conditions.flat_map(condition => grounds_for(model, condition, finding.code)))
}

fn check_exclusion(model: Model, finding: Finding) {
  notes = model.heading(finding.code).notes
  quoted = notes.filter(note => finding.verdict == :excluded(note.text))
  check_settled(model, finding, quoted.map(note => note.excludes), [:yes])
}

// A circle cuts the comparison short, so the catch-all doesn't get its turn.
fn standing(model: Model, code: Str, is_cut_short: Bool) -> Belief {
  if model.heading(code).covers is not :other { return fits(model, code) }
  if is_cut_short { return :no }
  ways = ways_from(model, parent_of(code)).filter(way => way.code == code)
  any_of(ways.map(way => way.belief))
}

fn check_finding(model: Model, finding: Finding, is_cut_short: Bool) {
  heading = model.heading(finding.code)
  own: List<Condition> = if heading.covers is :when(condition)
      and not model.is_vouched_for(finding.code) {
    [condition]
  } else {
    []
  }

  if matches(model, finding.code) is :no {
    expect finding.verdict == :no_match
    check_settled(model, finding, own, [:no])
    return
  }

  if is_excluded(model, finding.code) is :yes { return check_exclusion(model, finding) }

  match standing(model, finding.code, is_cut_short) {
    :yes => {
      expect finding.verdict == :fits
      conditions = own + heading.notes.map(note => note.excludes)
      answers = own.map(_ => Belief.yes) + heading.notes.map(_ => Belief.no)
      check_settled(model, finding, conditions, answers)
    }
    :no => expect finding.verdict == :passed_over and finding.grounds.is_empty()
    :hangs_on(facts) => {
      expect finding.verdict == :undecided
      expect Set.of(finding.grounds) == Set.of(facts.map(fact => Ground.missing(fact)))
    }
  }
}

// The grounds are just those on which a sibling matches, and a note of its sends the item
// elsewhere.
fn check_dispute(model: Model, obstacle: Finding) {
  expect obstacle.verdict == :passed_over
  expect model.children(parent_of(obstacle.code)).any(sibling => sibling.notes.any(note => {
    :when(covers) = sibling.covers else return false
    sends: Condition = :all_of([covers, note.excludes])
    note.see is some(to)
      and not to.starts_with(obstacle.code)
      and belief(model, sends, sibling.code) is :yes
      and Set.of(obstacle.grounds) == Set.of(grounds_for(model, sends, sibling.code))
  }))
}

fn check_obstacle(model: Model, obstacle: Finding) {
  heading = model.heading(obstacle.code)
  expect obstacle.title == heading.title
  if heading.covers is :other and goes_to_parent(model, obstacle.code) is :yes {
    return check_dispute(model, obstacle)
  }

  if is_excluded(model, obstacle.code) is :yes { return check_exclusion(model, obstacle) }
  expect obstacle.verdict == :passed_over and heading.covers is :other
  expect named_under(model, parent_of(obstacle.code)).any(code => fits(model, code) is :yes)
}

// A listed referral's note that's known to apply is printed with the facts behind it: by a finding
// that its heading is excluded, or else on the referral's line. No other line gives a note.
fn check_notes_shown(model: Model, findings: [Finding], referrals: [Followed]) {
  shown = findings + referrals.filter_map(followed => followed.obstacle)
  for followed in referrals {
    Followed { referral, is_certain, .. } = followed
    bare = "{Followed { referral, is_certain, obstacle: none }}"
    line = "{Followed { ..followed, obstacle: none }}"
    if model.heading(referral.from).notes.first_where(each => each.text == referral.note)
          is some(note)
        and belief(model, note.excludes, referral.from) is :yes
        and not shown.any(
          each => each.code == referral.from and each.verdict == :excluded(note.text)
        ) {
      opening = "{bare}, by \"{note.text}\""
      expect line.starts_with(opening)
      printed = line[opening.size..].trim_prefix(" (").trim_suffix(")").split_text("; ")
      expect Set.of(printed.filter(ground => not ground.is_empty()).map(ground => Text(ground)))
        == Set.of(grounds_for(model, note.excludes, referral.from).map(ground => "{ground}"))
    } else {
      expect line == bare
    }
  }
}

// Whether the item may meet this referral before it has followed any: at a sibling that it matches,
// or on its way to the start.
fn can_come_first(model: Model, under: Str?, followed: Followed) -> Bool {
  from = followed.referral.from
  parent = under else return model.is_vouched_for(from)
  parent_of(from) == parent
    and (matches(model, from) is :yes
      or not followed.is_certain and matches(model, from) is not :no)
}

// Here and below, `under` is the parent of the siblings, or none on the way to the start.
fn check_referrals(model: Model, under: Str?, findings: [Finding], referrals: [Followed]) {
  check_notes_shown(model, findings, referrals)
  for position, followed in referrals {
    Followed { referral, is_certain, obstacle, .. } = followed
    expect applies(model, referral) is not :no
    if is_certain { expect applies(model, referral) is :yes }

    // Any other is met on the way to an earlier one's target.
    expect can_come_first(model, under, followed) or referrals[..position].any(earlier => {
      earlier.referral.to.starts_with(referral.from) and (earlier.is_certain or not is_certain)
    })

    if obstacle is some(finding) {
      expect referral.to.starts_with(finding.code)
      check_obstacle(model, finding)
    }
  }
}

// Each way that the item may go is accounted for, by a sibling or a referral that got through.
fn check_ways_shown(model: Model, level: Level) {
  ways = ways_from(model, level.under else "")
  arrivals = level.referrals.filter(followed => followed.obstacle is none)
  expect arrivals.all(followed => ways.any(way => way.code == followed.referral.to))
  for way in ways {
    expect level.findings.any(finding => {
      finding.code == way.code and (finding.verdict is :fits or way.belief is not :yes)
    })
      or arrivals.any(followed => {
        followed.referral.to == way.code and (followed.is_certain or way.belief is not :yes)
      })
  }
}

fn expect_listed(model: Model, referrals: [Followed], referral: Referral, gets_here: Belief) {
  is_made = all_of([gets_here, applies(model, referral)])
  if is_made is :no { return }
  listed = referrals.filter(followed => followed.referral == referral)
  expect (referral, listed.size) == (referral, 1)
  expect listed[0].is_certain or is_made is not :yes
}

fn expect_notes_listed(model: Model, referrals: [Followed], from: Str, gets_here: Belief) {
  for note in model.heading(from).notes {
    to = note.see else continue
    expect_listed(model, referrals, Referral { from, to, note: note.text }, gets_here)
  }
}

// Each referral that the item may meet is listed once, whether that's at a sibling, or on the way
// to the start or to another's target.
fn check_none_left_out(model: Model, under: Str?, referrals: [Followed]) {
  if under is some(parent) {
    for sibling in model.children(parent) {
      expect_notes_listed(model, referrals, sibling.code, gets_turn(model, sibling.code))
    }
  } else {
    expect_way_listed(model, referrals, model.start, is_certain: true)
  }

  for followed in referrals {
    expect_way_listed(model, referrals, followed.referral.to, followed.is_certain)
  }
}

fn expect_way_listed(model: Model, referrals: [Followed], target: Str, is_certain: Bool) {
  var gets_here: Belief = if is_certain { :yes } else { :hangs_on(Set()) }
  for from in lineage(target) {
    if model.heading(from).covers is :other {
      expect_listed(model, referrals, Referral { from, to: parent_of(from), note: none }, gets_here)
      gets_here = all_of([gets_here, denied(goes_to_parent(model, from))])
      named = named_under(model, parent_of(from))
      for to in named {
        expect_listed(model, referrals, Referral { from, to, note: none }, gets_here)
      }

      gets_here = all_of([gets_here] + named.map(to => denied(fits(model, to))))
    }

    expect_notes_listed(model, referrals, from, gets_here)
    gets_here = all_of([gets_here, denied(is_excluded(model, from))])
  }
}

// Each contender that a certain one beats where their ways part is listed once, with a winner
// that's certain and unbeaten. The item moves on only to a certain one that beats every other.
fn check_defeats(model: Model, under: Str?, defeats: [Defeat], chosen: Text?) {
  ways = ways_from(model, under)
  certain = ways.filter(way => way.belief is :yes).map(way => way.code)
  losers = ways.filter(way => certain.any(code => model.duel(code, way.code) is :won(_)))
  expect defeats.map(defeat => defeat.loser).sorted()
    == Set.of(losers.map(way => way.code)).keys().sorted()
  for defeat in defeats {
    expect model.duel(defeat.winner, defeat.loser) == :won(defeat)
    expect certain.has(defeat.winner) and not certain.any(code => model.beats(code, defeat.winner))
  }

  winner =
    certain.first_where(code => ways.all(way => way.code == code or model.beats(code, way.code)))
  if chosen != winner {
    expect chosen is none and not facts_of_rings(model, under).is_empty()
  }
}

fn check_detour(model: Model, detour: Detour, is_cut_short: Bool) {
  Detour { obstacle, referrals, defeats, chosen } = detour
  if ways_from(model, none).first_where(way => way.code == model.start) is some(way) {
    :hangs_on(facts) = way.belief else panic("a certain start has no detour")
    expect obstacle.code == model.start and obstacle.verdict == :undecided
    expect facts.all(fact => obstacle.grounds.has(:missing(fact)))
  } else {
    expect model.is_vouched_for(obstacle.code)
    check_obstacle(model, obstacle)
  }

  check_referrals(model, none, [obstacle], referrals)
  if is_cut_short { return }
  check_none_left_out(model, none, referrals)
  check_defeats(model, none, defeats, chosen)
}

// The last comparison is a tie that offers the start, and the circle is made of referrals that the
// item was sure to follow since it left there.
fn check_way_back(model: Model, levels: [Level], circle: [Referral]) {
  (codes, missing) = open_question(model, model.compared.last())
  expect codes.has(model.start) and missing.is_empty() and levels[0].under == model.start
  certain = levels.flat_map(level => level.referrals).filter(followed => followed.is_certain)
  expect circle.all(referral => certain.any(followed => followed.referral == referral))
  expect circle[0].from.starts_with(model.start)
  expect model.start.starts_with(circle[circle.size - 1].to)
}

fn check_reasoning(take model: Model, ruling: Ruling) {
  var at = ruling.started_at
  if ruling.detour is some(detour) {
    check_detour(model, detour, detour.chosen is none and ruling.outcome is :circular(_))
    at = detour.chosen
  }

  for level in ruling.reasoning {
    expect level.under == if at == "" { none } else { at }
    model.compared.push(at else "")
    var is_cut_short = false
    if level.chosen is none and ruling.outcome is :circular(circle) {
      is_cut_short = has_certain_ring(model, at else "")
      if not is_cut_short { check_way_back(model, ruling.reasoning, circle) }
    }

    expect level.findings.map(finding => (finding.code, finding.title))
      == model.children(at else "").map(child => (child.code, child.title))
    for finding in level.findings { check_finding(model, finding, is_cut_short) }

    under = level.under else ""
    check_referrals(model, under, level.findings, level.referrals)
    if is_cut_short {
      expect level.defeats.is_empty()
    } else {
      check_ways_shown(model, level)
      check_none_left_out(model, under, level.referrals)
      check_defeats(model, under, level.defeats, level.chosen)
    }

    at = level.chosen
  }

  match ruling.outcome {
    :filed(code) => expect at == code
    :no_heading(under) => expect at is none
      and under
        == if ruling.reasoning.last() is some(last) { last.under } else { ruling.started_at }
    :in_contention(_) => expect at is none
    :circular(_) => {}
  }
}

test "every verdict, ground, referral and defeat in the reasoning is true of the item" {
  set_time_limit(120s)
  family = each(Family.all)
  for seed in 0..400 / family.cost {
    outline = family.outline(seed)
    scheme = Scheme(outline)
    for item in family.every_item() {
      check_reasoning(Model { outline, item }, scheme.classify(item))
    }
  }
}

test "so is all that the detour and the reasoning say, from any start" {
  set_time_limit(120s)
  for_each_start(each(Family.all), 45, (_, model, ruling) => check_reasoning(model, ruling))
}
