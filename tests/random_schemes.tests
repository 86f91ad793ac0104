// Tries small random schemes on every item that can be made from their facts.

import filing { Fact, Heading, Item, Outcome, Scheme, TieBreaker }
import ./checks {
  as_answer, check_against_truth, check_circle, check_no_note_skipped, uncompared_catch_alls,
}
import ./drawn { Family, variations }
import ./model { Model }

test "with every fact known, the package agrees with the model" {
  set_time_limit(120s)
  family = each(Family.all)
  var kinds = Map<Text, Int>()
  for seed in 0..1500 {
    outline = family.outline(seed)
    scheme = Scheme(outline)
    for item in variations(Item {}, family.facts) {
      ruling = scheme.classify(item)
      expect (seed, as_answer(ruling.outcome)) == (seed, Model { outline, item }.answer())
      was_referred = ruling.reasoning.any(level => not level.referrals.is_empty())
      kinds.increment("{"{ruling.outcome}"[..2]} {was_referred}")
    }
  }

  // All four outcomes came up, with referrals and without, except that a circle needs them.
  expect kinds.size == 7 and kinds.all((_, count) => count >= 100)
}

test "with facts missing, no answer is a guess" {
  set_time_limit(120s)
  family = each(Family.all)
  for seed in 0..300 {
    outline = family.outline(seed)
    scheme = Scheme(outline)
    for item in family.every_item() {
      outcome = scheme.classify(item).outcome
      for whole in variations(item, family.facts) {
        check_against_truth(outcome, item, Model { outline, item: whole })
      }
    }
  }
}

test "an item doesn't get past a sibling's note into a catch-all, unless that note had its turn" {
  set_time_limit(120s)
  family = each(Family.all)
  var uncompared = 0
  for seed in 0..1500 {
    outline = family.outline(seed)
    scheme = Scheme(outline)
    for item in family.every_item() {
      ruling = scheme.classify(item)
      if ruling.outcome is not :filed(_) { continue }
      model = Model { outline, item }
      check_no_note_skipped(model, ruling)
      uncompared += uncompared_catch_alls(model, ruling).size
    }
  }

  expect uncompared >= 100
}

test "one more fact never changes a code" {
  set_time_limit(120s)
  family = each(Family.all)
  for seed in 0..300 {
    scheme = Scheme(family.outline(seed))
    for item in family.every_item() {
      :filed(code) = scheme.classify(item).outcome else continue
      for fuller in family.facts.flat_map(fact => variations(item, [fact])) {
        expect scheme.classify(fuller).outcome == :filed(code)
      }
    }
  }
}

test "a reported circle is made of referrals that apply, and that join up and come back" {
  set_time_limit(120s)
  family = each(Family.all)
  var long_circles = 0
  for seed in 0..1500 {
    outline = family.outline(seed)
    scheme = Scheme(outline)
    for item in family.every_item() {
      :circular(referrals) = scheme.classify(item).outcome else continue
      check_circle(Model { outline, item }, referrals)
      if referrals.size > 2 { long_circles += 1 }
    }
  }

  expect family is not :tangled or long_circles >= 100
}

fn missing_from(outcome: Outcome) -> Set<Fact> {
  if outcome is :in_contention(contention) { Set.of(contention.missing) } else { Set() }
}

fn swap_first_and_last(edit list: List<TieBreaker>) {
  for edit each in list {
    if each is :first { each = :last } else if each is :last { each = :first }
  }
}

fn reverse_everything(edit headings: List<Heading>) {
  headings.reverse()
  for edit heading in headings {
    heading.notes.reverse()
    heading.definitions.reverse()
    heading.share.reverse()
    if edit heading.tie_breakers is some(list) { swap_first_and_last(edit list) }
    reverse_everything(edit heading.subheadings)
  }
}

test "the order of headings, notes and definitions decides nothing, but for first and last" {
  set_time_limit(120s)
  family = each(Family.all)
  for seed in 0..300 {
    var outline = family.outline(seed)
    scheme = Scheme(outline)
    reverse_everything(edit outline.headings)
    swap_first_and_last(edit outline.tie_breakers)
    reversed = Scheme(outline)
    for item in family.every_item() {
      (forward, backward) = (scheme.classify(item).outcome, reversed.classify(item).outcome)
      expect as_answer(forward) == as_answer(backward)
      expect missing_from(forward) == missing_from(backward)
    }
  }
}

// Keeps at most this many tie-breakers of each list.
fn shorten_lists(edit headings: List<Heading>, size: Size) {
  for edit heading in headings {
    if edit heading.tie_breakers is some(list) { list.truncate(size) }
    shorten_lists(edit heading.subheadings, size)
  }
}

test "adding tie-breakers never changes a code" {
  set_time_limit(120s)
  size = each(0, 1, 2)
  var gained = 0
  for seed in 0..300 {
    var outline = Family.ranked.outline(seed)
    scheme = Scheme(outline)
    outline.tie_breakers.truncate(size)
    shorten_lists(edit outline.headings, size)
    plainer = Scheme(outline)
    for item in Family.ranked.every_item() {
      outcome = scheme.classify(item).outcome
      if plainer.classify(item).outcome is :filed(code) {
        expect outcome == :filed(code)
      } else if outcome is :filed(_) {
        gained += 1
      }
    }
  }

  expect gained >= 100
}

test "the drawn schemes have each kind of defeat, between siblings and by referral" {
  set_time_limit(120s)
  var kinds = Map<(Text, Bool), Int>()
  for seed in 0..400 {
    scheme = Scheme(Family.ranked.outline(seed))
    for item in Family.ranked.every_item() {
      for defeat in scheme.classify(item).reasoning.flat_map(level => level.defeats) {
        kind = "{defeat.by}".cut(',').0
        kinds.increment((Text(kind), defeat.winner == defeat.winning_side))
      }
    }
  }

  expect kinds.size == 10 and kinds.all((_, count) => count >= 100)
}
