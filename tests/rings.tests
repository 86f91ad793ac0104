// An item doesn't move on from a level where missing facts could send it into a ring of referrals.

import filing { Heading, Referral }
import ./helpers { between, excluding, named, other, outcome, referring }

fn ring_and(rest: [Heading]) -> List<Heading> {
  [referring(named("A", "a"), "toy", "B"), referring(named("B", "b"), "toy", "A")] + rest
}

test "a toy that may match a heading in a ring is asked about before it gets a code" {
  headings = ring_and([named("C", "c"), other("Z")])
  expect outcome(headings, "toy -b -c") == between(["Z"], ["a"])
  expect outcome(headings, "toy -b -c -a") == :filed("Z")
  expect outcome(headings, "toy -b -c a") is :circular(_)
  expect outcome(headings, "-b -c -a") == :filed("Z")
}

test "a circle that hangs on a missing fact holds back the catch-all" {
  headings: List<Heading> = [
    referring(named("A", "a"), "x", "B"),
    referring(named("B", "b"), "x", "A"),
    other("Z"),
  ]

  expect outcome(headings, "x -b") == between(["Z"], ["a"])
  expect outcome(headings, "x -b a") == :circular([
    Referral { from: "B", to: "A", note: "x" },
    Referral { from: "A", to: "B", note: "x" },
  ])
}

test "a ring holds back a named heading too" {
  expect outcome(ring_and([named("C", "c"), other("Z")]), "toy -b c") == between(["C"], ["a"])
}

test "a ruling that's in contention anyway asks for the ring's facts too" {
  expect outcome(ring_and([named("C", "c"), other("Z")]), "toy -b")
    == between(["C", "Z"], ["c", "a"])
}

test "a ring doesn't put an item in contention if no heading could take it" {
  expect outcome(ring_and([named("C", "c")]), "toy -b -c") == :no_heading(none)
}

test "an item that no heading could take isn't asked about a circle that it can't avoid" {
  waste = referring(named("3915", "no"), "printed", "95")
  headings: List<Heading> = [
    referring(named("39", "plastic", [waste]), "toy", "95"),
    referring(named("95", "play"), "waste", "3915"),
  ]

  expect outcome(headings, "play waste printed -plastic") == :no_heading(none)
  expect outcome(headings, "play waste printed -plastic {each("toy", "-toy")}") is :circular(_)
}

test "a ring's facts are asked for, with those of every way into it" {
  headings: List<Heading> = [
    referring(named("A", "a"), "toy", "C"),
    referring(named("B", "b"), "toy", "D"),
    excluding(referring(named("C", "no"), "c", "D"), "toy"),
    excluding(referring(referring(named("D", "no"), "d", "C"), "aside", "E"), "toy"),
    excluding(named("E", "no"), "toy"),
    other("Z"),
  ]

  :in_contention(open) = outcome(headings, "toy -no") else panic("it wasn't held back")
  expect open.codes == ["Z"]
  expect open.missing.sorted_by(fact => "{fact}")
    == [:flag("a"), :flag("b"), :flag("c"), :flag("d")]

  // The item is sure to be sent to C, and only the way back is in doubt.
  expect outcome(headings, "toy -no a -b c") == between(["Z"], ["d"])

  // Its facts rule out the ring.
  expect outcome(headings, "toy -no -d") == :filed("Z")
}

test "a ring that the item can't be sent into holds nothing back" {
  headings = ring_and([named("C", "c"), referring(other("Z"), "x", "A")])
  expect outcome(headings, "toy -a -b c") == :filed("C")
  expect outcome(headings, "toy -a -b -c") == between(["Z"], ["x"])
}

test "a ring holds the item at its own level, with the heading that would have won there" {
  lower = named("P", "p", ring_and([named("C", "c", [other("C9")])]))
  expect outcome([lower, other("Z")], "p toy -b c") == between(["C"], ["a"])
  expect outcome([lower, other("Z")], "-p toy -b c") == :filed("Z")
}

test "two chains that may meet aren't a ring" {
  headings: List<Heading> = [
    referring(referring(named("A", "a"), "toy", "B"), "toy", "C"),
    referring(named("B", "b"), "toy", "C"),
    excluding(named("C", "c"), "toy"),
    other("Z"),
  ]

  expect outcome(headings, "toy") == :filed("Z")
}
