// A scheme as its author writes it.

import ./conditions { Condition }

// A named heading covers the items that meet its condition. An `other` heading is a catch-all, for
// what none of its siblings takes.
pub type Coverage = when(Condition) | other

// Keeps the items that meet its condition out of a heading, and out of everything beneath it.
pub data Note { excludes: Condition, text: Text = "" }

// Items are filed only under headings that have no subheadings.
pub data Heading {
  code: Text,
  title: Text = "",
  covers: Coverage,
  notes: List<Note> = [],
  subheadings: List<Heading> = [],
}

pub data Outline { headings: List<Heading> }

// Why an outline can't be made into a scheme.
pub type SchemeError = repeated_code(Text) | two_catch_alls(first: Text, second: Text)

SchemeError is Shown {
  fn text(self) -> Text {
    match self {
      :repeated_code(code) => "two headings have the code {code}"
      :two_catch_alls(first, second) => "the siblings {first} and {second} are both catch-alls"
    }
  }
}
