// What a missing fact costs. However many routes hang on it, it's copied only so many times.

import filing { Heading, Item, Outline, Scheme }
import random
import sim
import ./tariffs { Shape, Tariff, codes_of }

pub type Width = Int where 1 <= it <= 12
pub type NoteCount = Int where 0 <= it <= 6

// A level's Shape, within bounds that keep a drawn tariff small.
pub data SmallShape { named: Width, notes_each: NoteCount, has_catch_all: Bool }

// Each note refers to any heading at random.
pub fn drawn_tariff(seed: u64, shapes: [SmallShape], padding: Text = "") -> List<Heading> {
  var rng = random.new(seed)
  levels = shapes.map(each => Shape {
    named: each.named,
    notes_each: each.notes_each,
    has_catch_all: each.has_catch_all,
  })

  Tariff { levels, is_sparse: true, padding }.headings((_, codes) => codes[rng.below(codes.size)])
}

fn flags_of(headings: [Heading]) -> Int {
  headings.sum(
    each => Int(each.covers is not :other) + each.notes.size + flags_of(each.subheadings)
  )
}

// The bytes that it takes to ask about an item with no facts, for each flag in the tariff. The item
// comes from the top, or starts at the heading in this position.
fn bytes_per_flag(headings: [Heading], start: Size?) -> Int {
  (scheme, codes) = (Scheme(Outline { headings }), codes_of(headings))
  bytes = sim.bytes_allocated(() => {
    _ = if start is some(position) {
      scheme.classify_from(codes[position % codes.size], Item {})
    } else {
      scheme.classify(Item {})
    }
  })

  bytes / flags_of(headings)
}

// Longer names add to the bytes once for each copy, wherever in the package it's made and however
// soon it's freed. Testing a condition, asking for its fact and explaining it take some dozens.
test "a missing fact isn't copied for each route that hangs on it" (
  seed: u64,
  levels: [SmallShape; 3],
  start: Size?,
) {
  short = drawn_tariff(seed, levels, padding: "-".repeat(100))
  long = drawn_tariff(seed, levels, padding: "-".repeat(1100))
  copies = (bytes_per_flag(long, start) - bytes_per_flag(short, start)) / 1000
  expect copies <= 60
}
