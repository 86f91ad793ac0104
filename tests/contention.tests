// What a ruling says when headings are still in contention.

import filing { Heading }
import ./helpers { between, excluding, named, other, outcome, referring }

test "every undecided heading's facts are asked for, however many there are" {
  wide = Heading { code: "C", covers: :when(:all_of([:flag("c"), :flag("d"), :flag("e")])) }
  expect outcome([named("A", "a"), named("B", "b"), wide], "")
    == between(["A", "B", "C"], ["a", "b", "c", "d", "e"])
}

test "the facts of two referrals to one heading are both asked for" {
  headings: List<Heading> = [
    referring(named("A", "a"), "x", "C"),
    referring(named("B", "b"), "x", "C"),
    referring(named("C", "c"), "y", "D"),
    named("D", "d"),
  ]

  expect outcome(headings, "x -y -c -d") == between(["C"], ["a", "b"])
  expect outcome(headings, "x y -c -d") == between(["D"], ["a", "b"])
}

test "the facts of referrals that lead nowhere aren't asked for" {
  headings: List<Heading> = [
    referring(named("A", "a"), "x", "C"),
    referring(named("B", "b"), "x", "C"),
    excluding(named("C", "c"), "y"),
    named("D", "d"),
  ]

  expect outcome(headings, "x y") == between(["D"], ["d"])
}

test "a fact may be asked for that can't change the code" {
  headings: List<Heading> = [named("A", "a"), referring(other("Z"), "x", "A")]
  expect outcome(headings, "x") == between(["A"], ["a"])
  expect outcome(headings, "x {each("a", "-a")}") == :filed("A")
}
