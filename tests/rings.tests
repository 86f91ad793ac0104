// An item doesn't move on from a level where missing facts could send it into a ring of referrals.

import filing { Heading }
import ./helpers { between, named, other, outcome, referring }

fn ring_and(rest: [Heading]) -> List<Heading> {
  [referring(named("A", "a"), "toy", "B"), referring(named("B", "b"), "toy", "A")] + rest
}

test "a toy that may match a heading in a ring is asked about before it gets a code" {
  headings = ring_and([named("C", "c"), other("Z")])
  expect outcome(headings, "toy -b -c") == between(["Z"], ["a"])
  expect outcome(headings, "toy -b -c -a") == :filed("Z")
  expect outcome(headings, "toy -b -c a") is :circular(_)
  expect outcome(headings, "-b -c -a") == :filed("Z")
}

test "a ring holds back a named heading too" {
  expect outcome(ring_and([named("C", "c"), other("Z")]), "toy -b c") == between(["C"], ["a"])
}

test "a ruling that's in contention anyway asks for the ring's facts too" {
  expect outcome(ring_and([named("C", "c"), other("Z")]), "toy -b")
    == between(["C", "Z"], ["c", "a"])
}

test "a ring doesn't put an item in contention if no heading could take it" {
  expect outcome(ring_and([named("C", "c")]), "toy -b -c") == :no_heading(none)
}
