// What a walk keeps in memory while it follows referrals that hang on missing facts.

import random { Rng }
import ./src/contenders { Standing }
import ./src/routes { Hop }
import ./tests/helpers { named, other, referring }
import ./tests/memory { SmallShape, drawn_tariff }
import ./tests/tariffs { Shape, Tariff }

fn facts_in(standing: Standing) -> Int {
  if standing is :undecided(facts) { facts.size } else { 0 }
}

// How many facts and hops the walk keeps for each doubt about a referral, and for each contender.
fn record_sizes(headings: [Heading], item: Item) -> List<Int> {
  scheme = Scheme(Outline { headings })
  walk(scheme.inquiry_into(item)).steps.flat_map(step => {
    step.contest.search.ledger.doubts.map(doubt => doubt.facts.size) + step.contest.contenders.map(
      contender => facts_in(contender.standing) + contender.route.size
    )
  })
}

test "a chain of referrals that may apply takes room in proportion to its length" {
  length = 300
  var headings = List.filled_by(length, n => referring(named("{n}", "a{n}"), "x{n}", "{n + 1}"))
  headings.push(named("{length}", "last"))
  expect record_sizes(headings, Item {}).sum() <= 10 * length
}

test "a catch-all whose siblings' notes may apply takes room in proportion to their number" {
  width = 300
  siblings = List.filled_by(width, n => referring(named("B{n}", "b{n}"), "x{n}", "C"))
  headings: List<Heading> = [
    referring(named("A", "a"), "x", "BZ"),
    named("B", "b", siblings + [other("BZ")]),
    named("C", "c"),
  ]

  expect record_sizes(headings, Item {}).sum() <= 20 * width
}

type Count = Int where 1 <= it <= 4

const chapters = 20

// Each chapter ends in a catch-all. A heading's fourth note refers to a chapter, and the others to
// subheadings.
fn two_levels(named_per_chapter: Count, notes_each: Count, edit rng: Rng) -> List<Heading> {
  levels: List<Shape> = [
    Shape { named: chapters, notes_each, has_catch_all: false },
    Shape { named: named_per_chapter, notes_each },
  ]

  Tariff { levels }.headings((position, _) => {
    chapter = rng.below(chapters)
    if position == 3 { "{chapter}" } else { "{chapter}.{rng.below(named_per_chapter + 1)}" }
  })
}

test "what's kept for a referral or a contender doesn't grow with the route to it" (
  seed: u64,
  named_per_chapter: Count,
  notes_each: Count,
) {
  var rng = random.new(seed), item = Item {}
  for chapter in 0..chapters {
    if rng.below(2) == 0 { item.flags["{chapter}"] = rng.below(4) == 0 }
  }

  headings = two_levels(named_per_chapter, notes_each, edit rng)
  facts_of_one_chapter = (1 + notes_each) * (named_per_chapter + 2)
  for size in record_sizes(headings, item) { expect size <= facts_of_one_chapter }
}

// It may be met at a sibling, and on a way that's certain or one that isn't, and be followed twice
// from each. The last two come again when the catch-all has its turn.
test "a referral isn't kept again for each target that it's on the way to" (
  seed: u64,
  levels: [SmallShape; 3],
  start: Size,
) {
  scheme = Scheme(Outline { headings: drawn_tariff(seed, levels) })
  asked = scheme.inquiry_into(Item {}, start % scheme.tree.entries.size)
  attempts = if asked.start == root {
    walk(asked).steps[0].contest.search.attempts
  } else {
    approach(asked).contest.search.attempts
  }

  var counts = Map<Hop, Int>()
  for attempt in attempts { counts.increment(attempt.lead.hop) }
  for _, count in counts { expect count <= 10 }
}
