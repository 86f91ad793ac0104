// A scheme as its author writes it.

import json { Json }
import ./conditions { Condition }

// A named heading covers the items that meet its condition. An `other` heading is a catch-all, for
// what none of its siblings takes.
pub type Coverage = when(Condition) | other

// Keeps the items that meet its condition out of a heading, and out of everything beneath it. With
// `see` it's a cross-reference: an item that would otherwise have matched is sent to that code.
pub data Note { excludes: Condition, see: Text? = none, text: Text = "" }

// Gives a term its meaning in a heading's condition, its notes and everything beneath it, unless a
// subheading defines it again. If `means` uses the term itself, that's the meaning from further up.
pub data Definition { term: Text, means: Condition }

// Items are filed only under headings that have no subheadings.
pub data Heading {
  code: Text,
  title: Text = "",
  covers: Coverage,
  notes: List<Note> = [],
  definitions: List<Definition> = [],
  subheadings: List<Heading> = [],
}

// These definitions hold throughout the scheme.
pub data Outline { headings: List<Heading>, definitions: List<Definition> = [] }

pub Outline is Json

// A term, and the heading where it appears. The code is none for the outline's own definitions.
pub data Place { term: Text, code: Text? }

pub Place is Json

Place is Shown {
  fn text(self) -> Text {
    if @code is some(code) { "\"{@term}\" at {code}" } else { "\"{@term}\" for the whole scheme" }
  }
}

// Why an outline can't be made into a scheme.
pub type SchemeError =
  | repeated_code(Text)
  | two_catch_alls(first: Text, second: Text)
  | unknown_code(from: Text, see: Text)
  | repeated_term(Place)
  | undefined_term(Place)
  | circular_terms(List<Place>)

SchemeError is Shown {
  fn text(self) -> Text {
    match self {
      :repeated_code(code) => "two headings have the code {code}"
      :two_catch_alls(first, second) => "the siblings {first} and {second} are both catch-alls"
      :unknown_code(from, see) =>
        "a note of {from} refers to {see}, which no heading has as its code"
      :repeated_term(place) => "there are two definitions of {place}"
      :undefined_term(place) => "there's no definition of {place}"
      :circular_terms(places) => {
        "these are defined by one another: {places.map(place => "{place}").join(", ")}"
      }
    }
  }
}
