// What a term means in each branch, and which definitions are refused.

import filing { Condition, Definition, Heading, Note, Outline, Place, Scheme }
import ./helpers { between, flagged, named, other, outcome_in }

fn term(name: Str, means: Condition) -> Definition { Definition { term: name, means } }

fn covering(code: Str, name: Str) -> Heading { Heading { code, covers: :when(:term(name)) } }

// Chapters A and B each have a heading for what's small, and B has its own definitions.
fn two_chapters(everywhere: [Definition], in_b: [Definition]) -> Outline {
  Outline {
    definitions: everywhere,
    headings: [
      named("A", "a", [covering("A1", "small"), other("A9")]),
      Heading { ..other("B", [covering("B1", "small"), other("B9")]), definitions: in_b },
    ],
  }
}

test "a branch's definition holds there, and nowhere else" {
  outline = two_chapters([term("small", :flag("light"))], [term("small", :flag("short"))])
  expect outcome_in(outline, flagged("a light -short")) == :filed("A1")
  expect outcome_in(outline, flagged("-a light -short")) == :filed("B9")
  expect outcome_in(outline, flagged("a -light short")) == :filed("A9")
  expect outcome_in(outline, flagged("-a -light short")) == :filed("B1")
  expect outcome_in(outline, flagged("-a light")) == between(["B1", "B9"], ["short"])
}

test "a heading's definitions govern its own condition and notes" {
  heading = Heading {
    ..covering("A", "small"),
    notes: [Note { excludes: :term("toy") }],
    definitions: [term("small", :flag("short")), term("toy", :flag("for_play"))],
  }

  outline = Outline { headings: [heading], definitions: [term("small", :flag("light"))] }
  expect outcome_in(outline, flagged("short -light -for_play")) == :filed("A")
  expect outcome_in(outline, flagged("short for_play")) == :no_heading(none)
}

test "a branch can narrow the meaning from further up" {
  narrower = term("small", :all_of([:term("small"), :flag("short")]))
  outline = two_chapters([term("small", :flag("light"))], [narrower])
  expect outcome_in(outline, flagged("-a light short")) == :filed("B1")
  expect outcome_in(outline, flagged("-a -light short")) == :filed("B9")
}

test "a definition's own terms mean what they do where it's written" {
  everywhere: List<Definition> = [term("small", :term("tiny")), term("tiny", :flag("light"))]
  outline = two_chapters(everywhere, [term("tiny", :flag("short"))])
  expect outcome_in(outline, flagged("-a light -short")) == :filed("B1")
}

test "a branch's definition doesn't reach a term that was built on it further up" {
  cotton = Heading {
    ..other("52", [Heading { code: "5209", covers: :when(:term("canvas")) }, other("5299")]),
    definitions: [Definition { term: "heavy", means: :number("gsm", :over, 100) }],
  }

  definitions: List<Definition> = [
    Definition { term: "heavy", means: :number("gsm", :over, 200) },
    Definition { term: "canvas", means: :all_of([:term("heavy"), :flag("plain")]) },
  ]

  item = flagged("plain").number("gsm", 150)
  expect outcome_in(Outline { headings: [cotton], definitions }, item) == :filed("5299")
}

test "terms that each use the last one twice don't take exponential time" {
  var terms: List<Definition> = [term("small", :term("200")), term("0", :flag("light"))]
  for n in 1..=200 {
    terms.push(term("{n}", :all_of([:term("{n - 1}"), :term("{n - 1}")])))
  }

  expect outcome_in(two_chapters(terms, []), flagged("a light")) == :filed("A1")
}

test "a term can't be used outside the branch that defines it" {
  expect Scheme(two_chapters([], [term("small", :flag("short"))])) fails :undefined_term(Place {
    term: "small",
    code: "A1",
  })
}

test "a term can't be defined twice in one place" {
  small = term("small", :flag("light"))
  expect Scheme(two_chapters([small], [small, small])) fails :repeated_term(Place {
    term: "small",
    code: "B",
  })
}

test "a term can't be defined by itself" {
  expect Scheme(two_chapters([term("small", :term("small"))], [])) fails :undefined_term(Place {
    term: "small",
    code: none,
  })

  expect Scheme(
    two_chapters([term("small", :term("tiny")), term("tiny", :term("small"))], [])
  ) fails :circular_terms([Place { term: "small", code: none }, Place { term: "tiny", code: none }])
}
