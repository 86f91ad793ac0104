// Short ways to write schemes, items and outcomes.

import filing { Contention, Heading, Item, Note, Outcome, Outline, Scheme }

// A heading that covers the items which have this flag.
pub fn named(code: Str, flag: Str, subheadings: [Heading] = []) -> Heading {
  Heading { code, covers: :when(:flag(flag)), subheadings }
}

pub fn other(code: Str, subheadings: [Heading] = []) -> Heading {
  Heading { code, covers: :other, subheadings }
}

pub fn excluding(take heading: Heading, flag: Str) -> Heading {
  heading.notes.push(Note { excludes: :flag(flag) })
  heading
}

pub fn referring(take heading: Heading, flag: Str, see: Str) -> Heading {
  heading.notes.push(Note { excludes: :flag(flag), see, text: flag })
  heading
}

// Reads "toy -plastic" as an item that's a toy and isn't plastic. Other flags are unknown.
pub fn flagged(flags: Str) -> Item {
  var item = Item {}
  for flag in flags.words() {
    item.flags[flag.trim_prefix("-")] = not flag.starts_with("-")
  }

  item
}

pub fn outcome(headings: [Heading], flags: Str) -> Outcome {
  Scheme(Outline { headings }).classify(flagged(flags)).outcome
}

pub fn between(codes: [Str], missing: [Str] = []) -> Outcome {
  :in_contention(Contention {
    codes: codes.map(code => Text(code)),
    missing: missing.map(flag => :flag(flag)),
  })
}
