// What a missing fact costs. However many routes hang on it, it's copied only so many times.

import filing { Heading, Item, Note, Outline, Scheme }
import random { Rng }
import sim
import ./drawn { codes_of }
import ./helpers { named, other }

pub type Width = Int where 1 <= it <= 12
pub type NoteCount = Int where 0 <= it <= 6

pub data Shape { named: Width, notes_each: NoteCount, has_catch_all: Bool }

// Every condition and note has a flag of its own, whose name ends in the padding.
pub data Tariff { seed: u64, levels: [Shape; 3], padding: Text = "" }

// To keep it small, only the first and last siblings have subheadings.
fn Tariff.bare_headings(self, parent: Str, level: Int) -> List<Heading> {
  shape = @levels.get(level) else return []
  count = shape.named + Int(shape.has_catch_all)
  List.filled_by(count, n => {
    code = "{parent}.{n}"
    beneath = if n == 0 or n == count - 1 { @bare_headings(code, level + 1) } else { [] }
    if n < shape.named { named(code, "{code}{@padding}", beneath) } else { other(code, beneath) }
  })
}

fn Tariff.add_notes(self, edit headings: List<Heading>, level: Int, codes: [Text], edit rng: Rng) {
  for edit heading in headings {
    for n in 0..@levels[level].notes_each {
      see = codes[rng.below(codes.size)]
      heading.notes.push(Note { excludes: :flag("{n} to {heading.code}{@padding}"), see })
    }

    @add_notes(edit heading.subheadings, level + 1, codes, edit rng)
  }
}

pub fn Tariff.headings(self) -> List<Heading> {
  var rng = random.new(@seed), headings = @bare_headings("", 0)
  @add_notes(edit headings, 0, codes_of(headings), edit rng)
  headings
}

fn flags_of(headings: [Heading]) -> Int {
  headings.sum(
    each => Int(each.covers is not :other) + each.notes.size + flags_of(each.subheadings)
  )
}

// The bytes that it takes to ask about an item with no facts, for each flag in the tariff. The item
// comes from the top, or starts at the heading in this position.
fn Tariff.bytes_per_flag(self, start: Size?) -> Int {
  headings = @headings()
  (scheme, codes) = (Scheme(Outline { headings }), codes_of(headings))
  bytes = sim.bytes_allocated(() => {
    _ = if start is some(position) {
      scheme.classify_from(codes[position % codes.size], Item {})
    } else {
      scheme.classify(Item {})
    }
  })

  bytes / flags_of(headings)
}

// Longer names add to the bytes once for each copy, wherever in the package it's made and however
// soon it's freed. Testing a condition, asking for its fact and explaining it take some dozens.
test "a missing fact isn't copied for each route that hangs on it" (
  seed: u64,
  levels: [Shape; 3],
  start: Size?,
) {
  short = Tariff { seed, levels, padding: "-".repeat(100) }
  long = Tariff { ..short, padding: "-".repeat(1100) }
  copies = (long.bytes_per_flag(start) - short.bytes_per_flag(start)) / 1000
  expect copies <= 60
}
