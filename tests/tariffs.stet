// Builds tariffs in which every condition and every note has a flag of its own. It isn't a .tests
// file, since the scripts in test/ use it too.

import filing { Heading, Note }

// The siblings of one level. A catch-all comes last.
pub data Shape { named: Size, notes_each: Size, has_catch_all: Bool = true }

// A heading's code is its position at each level, as in "3.0", and that's also its flag. A note's
// flag is like "note 1 to 3.0".
pub data Tariff {
  levels: List<Shape>,
  // Only the first and last siblings have subheadings.
  is_sparse: Bool = false,
  // This is added to each flag's name.
  padding: Text = "",
}

// `target` picks the code that each note refers to, in written order. It's given the note's
// position in its heading, and all of the codes.
pub fn Tariff.headings(self, target: fn(Size, [Text]) -> Text) -> List<Heading> {
  var headings = @bare_headings("", 0)
  @add_notes(edit headings, 0, codes_of(headings), target)
  headings
}

fn Tariff.bare_headings(self, prefix: Str, level: Int) -> List<Heading> {
  shape = @levels.get(level) else return []
  count = shape.named + Int(shape.has_catch_all)
  List.filled_by(count, n => {
    code = "{prefix}{n}"
    goes_on = not @is_sparse or n == 0 or n == count - 1
    Heading {
      code,
      covers: if n < shape.named { :when(:flag("{code}{@padding}")) } else { :other },
      // allow(may-not-terminate): it stops at the end of the levels.
      subheadings: if goes_on { @bare_headings("{code}.", level + 1) } else { [] },
    }
  })
}

fn Tariff.add_notes(
  self,
  edit headings: List<Heading>,
  level: Int,
  codes: [Text],
  target: fn(Size, [Text]) -> Text,
) {
  for edit heading in headings {
    heading.notes = List.filled_by(@levels[level].notes_each, n => Note {
      excludes: :flag("note {n} to {heading.code}{@padding}"),
      see: target(n, codes),
    })

    // allow(may-not-terminate): it stops at the end of the levels.
    @add_notes(edit heading.subheadings, level + 1, codes, target)
  }
}

// Every code of these headings, and of those beneath them, in written order.
pub fn codes_of(headings: [Heading]) -> List<Text> {
  headings.flat_map(heading => [heading.code] + codes_of(heading.subheadings))
}
