// Picking a heading of a tie, and starting from it.

import filing { Heading, Outline, Referral, Scheme }
import ./helpers {
  between, flagged, named, other, outcome, outcome_in, referring, ruling, ruling_in,
}

fn there_and_back() -> List<Heading> {
  [
    named("A", "a", [referring(named("A1", "p"), "x", "B"), named("A2", "q")]),
    named("B", "b", [referring(named("B1", "r"), "x", "A")]),
  ]
}

const facts = "a -b p q r x"

test "a tie that doesn't offer the start is still a tie" {
  expect outcome(there_and_back(), facts) == between(["A2", "B"])
  expect outcome(there_and_back(), facts, from: "A") == between(["A2", "B"])
  expect outcome(there_and_back(), facts, from: "A2") == :filed("A2")
}

test "a tie that offers the start is a circle, and the siblings are compared as before" {
  expect "{ruling(there_and_back(), facts, from: "B")}" == """
    Circular referrals: B1 to A, A1 to B
    Started at B
    Under B:
      B1: excluded by "x" (x is true)
      B1 has to refer the item to A
      So it goes to A
    Under A:
      A1: excluded by "x" (x is true)
      A2: fits (q is true)
      A1 has to refer the item to B
    """
}

test "missing facts are asked for first" {
  expect outcome(there_and_back(), "a -b p r x", from: "B") == between(["A2", "B"], ["q"])
}

test "so is a missing share, which may break the tie" {
  var headings = there_and_back()
  headings[0].share = ["cotton"]
  scheme = Scheme(Outline { headings, tie_breakers: [:share] })
  item = flagged(facts)
  expect "{scheme.classify_from("B", item).outcome}"
    == "In contention: A2, B (needs the number cotton)"
  expect scheme.classify_from("B", item.number("cotton", 1)).outcome == :filed("A2")
  expect scheme.classify_from("B", item.number("cotton", 0)).outcome is :circular(_)
}

test "a tie right beneath the start that offers it is a circle too" {
  beneath: List<Heading> = [
    referring(named("S1", "p"), "x", "S"),
    referring(named("S2", "q"), "x", "X"),
  ]

  headings: List<Heading> = [named("S", "s", beneath), named("X", "y")]
  expect outcome(headings, "s p q x -y") == between(["S", "X"])
  expect outcome(headings, "s p q x -y", from: "S")
    == :circular([Referral { from: "S1", to: "S", note: "x" }])
  expect outcome(headings, "s p q x -y", from: "X") == :filed("X")
}

test "the circle has each referral on the way back, and none that led elsewhere" {
  headings: List<Heading> = [
    named("A", "a", [referring(referring(named("A1", "x"), "x", "D"), "x", "C9")]),
    named("C", "c", [referring(named("C1", "no"), "y", "D"), referring(other("C9"), "x", "A")]),
    named("D", "d"),
  ]

  expect "{outcome(headings, "x -no", from: "A")}" == "Circular referrals: A1 to C9, C9 to A"
}

test "a circle back to the start may go through several chapters, and is a tie from the others" {
  headings: List<Heading> = [
    named("A", "a", [referring(named("A1", "p"), "x", "B")]),
    named("B", "b", [referring(named("B1", "p"), "x", "C")]),
    named("C", "c", [referring(named("C1", "p"), "x", "A"), named("C2", "q")]),
  ]

  flags = "a p q x -b -c"
  expect "{outcome(headings, flags, from: "A")}" == "Circular referrals: A1 to B, B1 to C, C1 to A"
  expect outcome(headings, flags) == between(["C2", "A"])
  expect outcome(headings, flags, from: each("B", "C")) == between(["C2", "A"])
}

test "a tie-breaker may send the item back to the start, or settle it elsewhere" {
  headings: List<Heading> = [
    named("A", "a", [referring(named("A1", "p"), "x", "T")]),
    named("T", "t", [referring(named("T1", "p"), "x", "A"), named("T2", "q")]),
  ]

  item = flagged("a p q x -t")
  given = ruling_in(Outline { headings, tie_breakers: [:first] }, item, from: "A")
  expect "{given.outcome}" == "Circular referrals: A1 to T, T1 to A"
  expect "{given}".lines().has("  A beat T2, as A beat T by coming first")
  expect outcome_in(Outline { headings, tie_breakers: [:last] }, item, from: "A") == :filed("T2")
}

test "a tie that offers only a heading above the start is still a tie" {
  waxworks = referring(referring(named("950310", "wax"), "old", "95"), "art", "97")
  headings: List<Heading> = [
    named("95", "toy", [named("9503", "doll", [waxworks])]),
    named("97", "painting"),
  ]

  expect outcome(headings, "wax old art", from: "9503") == between(["95", "97"])
}

test "the catch-all can be picked from a tie with where its sibling's note leads" {
  siblings: List<Heading> = [
    referring(named("9503", "doll"), "antique", "97"),
    referring(named("9504", "game"), "antique", "9509"),
    other("9509"),
  ]

  headings: List<Heading> = [named("95", "toy", siblings), named("97", "art")]
  expect outcome(headings, "doll game antique", from: "95") == between(["97", "9509"])
  expect outcome(headings, "doll game antique", from: "9509") == :filed("9509")
}

test "a loop through two different picks isn't detected" {
  headings: List<Heading> = [
    named("A", "a", [referring(referring(named("A1", "x"), "x", "B"), "x", "C")]),
    named("B", "b", [referring(referring(named("B1", "x"), "x", "A"), "x", "C")]),
    named("C", "c"),
  ]

  expect outcome(headings, "x", from: "A") == between(["B", "C"])
  expect outcome(headings, "x", from: "B") == between(["A", "C"])
}

test "an item from the top has no start, whatever a heading's code is" {
  headings: List<Heading> = [named(filing.top, "a"), named("B", "a")]
  expect outcome(headings, "a") == between([filing.top, "B"])
}
