// A scheme as its author writes it.

import json { Json }
import ./conditions { Condition }

// A named heading covers the items that meet its condition. An `other` heading is a catch-all, for
// what none of its siblings takes.
pub type Coverage = when(Condition) | other

// Keeps the items that meet its condition out of a heading, and out of everything beneath it. With
// `see` it's a cross-reference: an item that would otherwise have matched is sent to that code.
pub data Note { excludes: Condition, see: Text? = none, text: Text = "" }

// Gives a term its meaning in a heading's condition, its notes and everything beneath it, unless a
// subheading defines it again. If `means` uses the term itself, that's the meaning from further up.
pub data Definition { term: Text, means: Condition }

// Of two siblings, prefers the higher rank, the greater share, or the one that's written first or
// last.
pub type TieBreaker = rank | share | first | last

// Items are filed only under headings that have no subheadings. A heading's share is the sum of the
// item's numbers that it names. Its tie-breakers govern the levels beneath it, in place of any from
// further up, so an empty list breaks no ties there.
pub data Heading {
  code: Text,
  title: Text = "",
  covers: Coverage,
  notes: List<Note> = [],
  definitions: List<Definition> = [],
  subheadings: List<Heading> = [],
  rank: Int = 0,
  share: List<Text> = [],
  tie_breakers: List<TieBreaker>? = none,
}

// These definitions and tie-breakers hold throughout the scheme, unless a heading has its own.
pub data Outline {
  headings: List<Heading>,
  definitions: List<Definition> = [],
  tie_breakers: List<TieBreaker> = [],
}

pub Outline is Json

// A term, and the heading where it appears. The code is none for the outline's own definitions.
pub data Place { term: Text, code: Text? }

pub Place is Json

Place is Shown {
  fn text(self) -> Text { "\"{@term}\" {where_written(@code)}" }
}

fn where_written(code: Text?) -> Text {
  if code is some(heading) { "at {heading}" } else { "for the whole scheme" }
}

// Why an outline can't be made into a scheme.
pub type SchemeError =
  | repeated_code(Text)
  | two_catch_alls(first: Text, second: Text)
  | unknown_code(from: Text, see: Text)
  | repeated_term(Place)
  | undefined_term(Place)
  | circular_terms(List<Place>)
  // In these two, the code is none for the outline's own list.
  | repeated_tie_breaker(TieBreaker, code: Text?)
  | unreachable_tie_breaker(TieBreaker, code: Text?)
  | repeated_share_name(name: Text, code: Text)
  | catch_all_with_rank(code: Text)
  | catch_all_with_share(code: Text)

SchemeError is Shown {
  fn text(self) -> Text {
    match self {
      :repeated_code(code) => "two headings have the code {code}"
      :two_catch_alls(first, second) => "the siblings {first} and {second} are both catch-alls"
      :unknown_code(from, see) =>
        "a note of {from} refers to {see}, which no heading has as its code"
      :repeated_term(place) => "there are two definitions of {place}"
      :undefined_term(place) => "there's no definition of {place}"
      :circular_terms(places) => {
        "these are defined by one another: {places.map(place => "{place}").join(", ")}"
      }
      :repeated_tie_breaker(repeated, code) =>
        "the tie-breakers {where_written(code)} have \"{repeated.name}\" twice"
      :unreachable_tie_breaker(late, code) => {
        "the tie-breakers {where_written(code)} have \"{late.name}\" after "
          + `"first" or "last", which leave no tie to break`
      }
      :repeated_share_name(name, code) => "the share of {code} names \"{name}\" twice"
      :catch_all_with_rank(code) => "the catch-all {code} has a rank other than 0"
      :catch_all_with_share(code) => "the catch-all {code} has a share"
    }
  }
}
