// Referrals that are sure to send an item round in a circle. rings.tests has those that only may.

import filing { Heading, Outcome, Referral }
import ./helpers { between, named, other, outcome, referring }

fn circle(hops: [(Str, Str)]) -> Outcome {
  :circular(hops.map(((from, to)) => Referral { from, to, note: "x" }))
}

test "a circle is reported without the referrals that led into it, even if a rival fits" {
  headings: List<Heading> = [
    referring(named("A", "a"), "x", "B"),
    referring(named("B", "b"), "x", "C"),
    referring(named("C", "b"), "x", "B"),
    named("D", "d"),
    other("Z"),
  ]

  expect outcome(headings, "a -b x {each("d", "-d")}") == circle([("B", "C"), ("C", "B")])
  expect outcome(headings, "a -b -x -d") == :filed("A")
}

test "a circle that the item isn't sent into is no part of its ruling" {
  headings: List<Heading> = [
    referring(named("A", "a"), "x", "A"),
    referring(named("B", "b"), "x", "B"),
    named("C", "c"),
  ]

  expect outcome(headings, "x -a -b c") == :filed("C")
  expect outcome(headings, "x -a b c") == circle([("B", "B")])
}

test "a circle through subheadings is reported" {
  headings: List<Heading> = [
    named("A", "a", [referring(named("A1", "a"), "x", "B")]),
    named("B", "b", [referring(other("B9"), "x", "A")]),
  ]

  expect outcome(headings, "a -b x") == circle([("A1", "B"), ("B9", "A")])
}

test "a circle through subheadings is reported without the referrals that led into it" {
  headings: List<Heading> = [
    referring(named("A", "a"), "x", "B"),
    named("B", "b", [referring(other("B9"), "x", "C")]),
    named("C", "b", [referring(other("C9"), "x", "D")]),
    named("D", "b", [referring(other("D9"), "x", "C")]),
  ]

  expect outcome(headings, "a -b x") == circle([("C9", "D"), ("D9", "C")])
}

test "a circle through subheadings isn't met while another sibling fits" {
  up = named("A", "a", [referring(named("A1", "a"), "x", "A"), named("A2", "fits")])
  expect outcome([up], "a x -fits") == circle([("A1", "A")])
  expect outcome([up], "a x fits") == :filed("A2")

  across: List<Heading> = [
    named("A", "a", [referring(named("A1", "a"), "x", "B"), named("A2", "fits")]),
    named("B", "b", [referring(other("B9"), "x", "A")]),
  ]

  expect outcome(across, "a -b x fits") == between(["A2", "B"])
}

test "a heading that refers to itself or beneath itself is a circle" {
  see = each("A", "A1")
  expect outcome([referring(named("A", "a", [other("A1")]), "x", see)], "a x")
    == circle([("A", see)])
}

test "a subheading can't hand an item to the catch-all beside a parent that fits" {
  headings: List<Heading> = [named("A", "a", [referring(other("A9"), "x", "Z")]), other("Z")]
  expect outcome(headings, "a x") == :circular([
    Referral { from: "A9", to: "Z", note: "x" },
    Referral { from: "Z", to: "A", note: none },
  ])
}

test "a note on the parent does hand an item to the catch-all beside it" {
  headings: List<Heading> = [referring(named("A", "a", [other("A9")]), "x", "Z"), other("Z")]
  expect outcome(headings, "a x") == :filed("Z")
}
