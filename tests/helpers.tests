// Short ways to write schemes, items and outcomes, and to ask for a ruling.

import filing { Contention, Heading, Item, Note, Outcome, Outline, Ruling, Scheme }

// A heading that covers the items which have this flag.
pub fn named(code: Str, flag: Str, subheadings: [Heading] = []) -> Heading {
  Heading { code, covers: :when(:flag(flag)), subheadings }
}

pub fn other(code: Str, subheadings: [Heading] = []) -> Heading {
  Heading { code, covers: :other, subheadings }
}

pub fn excluding(take heading: Heading, flag: Str) -> Heading {
  heading.notes.push(Note { excludes: :flag(flag) })
  heading
}

pub fn referring(take heading: Heading, flag: Str, see: Str) -> Heading {
  heading.notes.push(Note { excludes: :flag(flag), see, text: flag })
  heading
}

// Reads "toy -plastic" as an item that's a toy and isn't plastic. Other flags are unknown.
pub fn flagged(flags: Str) -> Item {
  var item = Item {}
  for flag in flags.words() {
    item.flags[flag.trim_prefix("-")] = not flag.starts_with("-")
  }

  item
}

// The item comes from the top, unless `from` names a heading to start at.
pub fn ruling_in(outline: Outline, item: Item, from: Str? = none) -> Ruling {
  scheme = Scheme(outline)
  if from is some(code) { scheme.classify_from(code, item) } else { scheme.classify(item) }
}

pub fn outcome_in(outline: Outline, item: Item, from: Str? = none) -> Outcome {
  ruling_in(outline, item, from).outcome
}

// The same two, for an outline that has only headings and an item that has only flags.
pub fn ruling(headings: [Heading], flags: Str, from: Str? = none) -> Ruling {
  ruling_in(Outline { headings }, flagged(flags), from)
}

pub fn outcome(headings: [Heading], flags: Str, from: Str? = none) -> Outcome {
  ruling(headings, flags, from).outcome
}

pub fn between(codes: [Str], missing: [Str] = []) -> Outcome {
  :in_contention(Contention {
    codes: codes.map(code => Text(code)),
    missing: missing.map(flag => :flag(flag)),
  })
}
