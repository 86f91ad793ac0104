// Tries small random schemes on every item that can be made from their facts.

import filing { Fact, Heading, Item, Outcome, Outline, Scheme, TieBreaker }
import ./doubts { all_of, applies, belief, matches, named_under }
import ./drawn { Family, gives, variations }
import ./model { Answer, Model, lineage, parent_of }

pub fn as_answer(outcome: Outcome) -> Answer {
  match outcome {
    :filed(code) => :filed(code)
    :in_contention(contention) => :tie(Set.of(contention.codes))
    :no_heading(under) => :no_heading(under else "")
    :circular(_) => :circular
  }
}

test "with every fact known, the package agrees with the model" {
  set_time_limit(120s)
  family = each(Family.all)
  var kinds = Map<Text, Int>()
  for seed in 0..1500 {
    outline = family.outline(seed)
    scheme = Scheme(outline)
    for item in variations(Item {}, family.facts) {
      ruling = scheme.classify(item)
      expect (seed, as_answer(ruling.outcome)) == (seed, Model { outline, item }.answer())
      was_referred = ruling.reasoning.any(level => not level.referrals.is_empty())
      kinds.increment("{"{ruling.outcome}"[..2]} {was_referred}")
    }
  }

  // All four outcomes came up, with referrals and without, except that a circle needs them.
  expect kinds.size == 7 and kinds.all((_, count) => count >= 100)
}

// Checks what was said of a partly known item against one way that the item could really be.
pub fn check_against_truth(outcome: Outcome, item: Item, truth: Model) {
  real = truth.answer()
  match outcome {
    :filed(code) => {
      expect real == :filed(code)
      for above in lineage(code) {
        expect not truth.is_excluded(above)
        if truth.heading(above).covers is :other {
          expect truth.fitting(parent_of(above)).is_empty()
        }
      }
    }
    :in_contention(contention) => {
      expect contention.missing.all(fact => not gives(item, fact))
      if contention.missing.is_empty() { expect real == as_answer(outcome) }
    }
    :no_heading(_) => expect real == as_answer(outcome) or real == :circular
    :circular(referrals) => {
      expect real == :circular and not referrals.is_empty()
      expect referrals.all(step => step.note is none or truth.is_excluded(step.from))
    }
  }
}

test "with facts missing, no answer is a guess" {
  set_time_limit(120s)
  family = each(Family.all)
  for seed in 0..300 {
    outline = family.outline(seed)
    scheme = Scheme(outline)
    for item in family.every_item() {
      outcome = scheme.classify(item).outcome
      for whole in variations(item, family.facts) {
        check_against_truth(outcome, item, Model { outline, item: whole })
      }
    }
  }
}

test "an item doesn't get past a sibling's note into a catch-all, unless that note had its turn" {
  set_time_limit(120s)
  family = each(Family.all)
  var uncompared = 0
  for seed in 0..1500 {
    outline = family.outline(seed)
    scheme = Scheme(outline)
    for item in family.every_item() {
      ruling = scheme.classify(item)
      :filed(code) = ruling.outcome else continue
      model = Model { outline, item }
      for above in lineage(code) {
        if model.heading(above).covers is not :other { continue }
        if ruling.reasoning.any(level => (level.under else "") == parent_of(above)) { continue }
        uncompared += 1
        for from in named_under(model, parent_of(above)) {
          for note in model.heading(from).notes {
            to = note.see else continue
            sends = all_of([matches(model, from), belief(model, note.excludes, from)])
            expect sends is :no or to.starts_with(above)
          }
        }
      }
    }
  }

  expect uncompared >= 100
}

test "one more fact never changes a code" {
  set_time_limit(120s)
  family = each(Family.all)
  for seed in 0..300 {
    scheme = Scheme(family.outline(seed))
    for item in family.every_item() {
      :filed(code) = scheme.classify(item).outcome else continue
      for fuller in family.facts.flat_map(fact => variations(item, [fact])) {
        expect scheme.classify(fuller).outcome == :filed(code)
      }
    }
  }
}

test "a reported circle is made of referrals that apply, and that join up and come back" {
  set_time_limit(120s)
  family = each(Family.all)
  var long_circles = 0
  for seed in 0..1500 {
    outline = family.outline(seed)
    scheme = Scheme(outline)
    for item in family.every_item() {
      :circular(referrals) = scheme.classify(item).outcome else continue
      expect not referrals.is_empty()
      for position, referral in referrals {
        expect applies(Model { outline, item }, referral) == :yes

        // The next one is met on the way to this one's target, or further down from there.
        next = referrals[(position + 1) % referrals.size]
        expect referral.to.starts_with(next.from) or next.from.starts_with(referral.to)
      }

      if referrals.size > 2 { long_circles += 1 }
    }
  }

  expect family is not :tangled or long_circles >= 100
}

fn missing_from(outcome: Outcome) -> Set<Fact> {
  if outcome is :in_contention(contention) { Set.of(contention.missing) } else { Set() }
}

fn swap_first_and_last(edit list: List<TieBreaker>) {
  for edit each in list {
    if each is :first { each = :last } else if each is :last { each = :first }
  }
}

fn reverse_everything(edit headings: List<Heading>) {
  headings.reverse()
  for edit heading in headings {
    heading.notes.reverse()
    heading.definitions.reverse()
    heading.share.reverse()
    if edit heading.tie_breakers is some(list) { swap_first_and_last(edit list) }
    reverse_everything(edit heading.subheadings)
  }
}

test "the order of headings, notes and definitions decides nothing, but for first and last" {
  set_time_limit(120s)
  family = each(Family.all)
  for seed in 0..300 {
    var outline = family.outline(seed)
    scheme = Scheme(outline)
    reverse_everything(edit outline.headings)
    swap_first_and_last(edit outline.tie_breakers)
    reversed = Scheme(outline)
    for item in family.every_item() {
      (forward, backward) = (scheme.classify(item).outcome, reversed.classify(item).outcome)
      expect as_answer(forward) == as_answer(backward)
      expect missing_from(forward) == missing_from(backward)
    }
  }
}

// Keeps at most this many tie-breakers of each list.
fn shorten_lists(edit headings: List<Heading>, size: Size) {
  for edit heading in headings {
    if edit heading.tie_breakers is some(list) { list.truncate(size) }
    shorten_lists(edit heading.subheadings, size)
  }
}

test "adding tie-breakers never changes a code" {
  set_time_limit(120s)
  size = each(0, 1, 2)
  var gained = 0
  for seed in 0..300 {
    var outline = Family.ranked.outline(seed)
    scheme = Scheme(outline)
    outline.tie_breakers.truncate(size)
    shorten_lists(edit outline.headings, size)
    plainer = Scheme(outline)
    for item in Family.ranked.every_item() {
      outcome = scheme.classify(item).outcome
      if plainer.classify(item).outcome is :filed(code) {
        expect outcome == :filed(code)
      } else if outcome is :filed(_) {
        gained += 1
      }
    }
  }

  expect gained >= 100
}

test "the drawn schemes have each kind of defeat, between siblings and by referral" {
  set_time_limit(120s)
  var kinds = Map<(Text, Bool), Int>()
  for seed in 0..400 {
    scheme = Scheme(Family.ranked.outline(seed))
    for item in Family.ranked.every_item() {
      for defeat in scheme.classify(item).reasoning.flat_map(level => level.defeats) {
        kind = "{defeat.by}".cut(',').0
        kinds.increment((Text(kind), defeat.winner == defeat.winning_side))
      }
    }
  }

  expect kinds.size == 10 and kinds.all((_, count) => count >= 100)
}
