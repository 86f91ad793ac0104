// Where a note that says "see that heading" takes an item.

import filing { Heading, Outline, Scheme }
import ./helpers { between, excluding, named, other, outcome, referring, ruling }

// Plastic toys are sent to `see`.
fn goods(see: Str) -> List<Heading> {
  [
    referring(named("39", "plastic"), "toy", see),
    named("44", "wood"),
    excluding(
      named("95", "game", [named("9503", "doll"), named("9504", "cards"), other("9509")]),
      "pet",
    ),
    other("99"),
  ]
}

const plastic_toy = "plastic toy -wood -pet"

test "a referral comes before the catch-all, and the walk goes on down from its target" {
  expect outcome(goods("95"), "{plastic_toy} -game cards -doll") == :filed("9504")
}

test "a referral to a subheading goes straight there" {
  expect outcome(goods("9503"), "{plastic_toy} {each("game", "-game", "")} cards") == :filed("9503")
}

test "a heading that the item doesn't match sends it nowhere" {
  expect outcome(goods("9503"), "-plastic toy -wood -game") == :filed("99")
}

test "a referral to a subheading doesn't help its parent beat a rival" {
  expect outcome(goods("9503"), "plastic toy wood game -pet") == between(["44", "9503"])
}

test "a referral can't get past a note above its target" {
  expect outcome(goods("9503"), "plastic toy -wood pet") == :filed("99")
  expect outcome(goods("9503"), "plastic toy -wood -game") == between(["9503", "99"], ["pet"])
}

test "a referral to a catch-all still needs the named siblings ruled out" {
  expect outcome(goods("9509"), "{plastic_toy} -doll -cards") == :filed("9509")
  expect outcome(goods("9509"), "{plastic_toy} doll -cards") == :filed("9503")
  expect outcome(goods("9509"), "{plastic_toy} -game -doll")
    == between(["9509", "9504", "99"], ["cards"])
}

test "a referral to a catch-all follows its siblings' notes, as one to its parent does" {
  toys = named("95", "game", [referring(named("9503", "doll"), "bag", "42"), other("9509")])
  see = each("95", "9509")
  headings: List<Heading> = [referring(named("39", "plastic"), "toy", see), named("42", "no"), toys]
  expect outcome(headings, "plastic toy doll bag -game -no") == :filed("42")
}

test "a referral that might apply holds back the catch-all" {
  expect outcome(goods("9503"), "toy -wood -game -pet") == between(["9503", "99"], ["plastic"])
}

test "a referral that might apply holds nothing back if it would make no difference" {
  expect outcome(goods("44"), "toy wood -game") == :filed("44")
  expect outcome(goods("99"), "toy -wood -game") == :filed("99")
  expect outcome(goods("9503"), "toy -wood pet") == :filed("99")
}

test "a subheading can send an item to another branch" {
  headings: List<Heading> = [
    named("A", "a", [referring(named("A1", "a"), "x", "B1"), other("A9")]),
    named("B", "b", [named("B1", "b")]),
  ]

  expect outcome(headings, "a x -b") == :filed("B1")
}

test "a catch-all refers only what was left to it" {
  headings: List<Heading> = [named("A", "a"), named("B", "b"), referring(other("Z"), "x", "B")]
  expect outcome(headings, "a -b x") == :filed("A")
  expect outcome(headings, "-a -b x") == :filed("B")
}

// A sends the item to B and to C, and each of those may send it on to D.
fn diamond() -> List<Heading> {
  [
    referring(referring(named("A", "a"), "a", "B"), "a", "C"),
    referring(named("B", "no"), "b", "D"),
    referring(named("C", "no"), "c", "D"),
    named("D", "no"),
  ]
}

test "notes that disagree leave their targets in contention" {
  expect outcome(diamond(), "a -no -b -c") == between(["B", "C"])
  expect outcome(diamond(), "a -no b -c") == between(["D", "C"])
}

test "two chains that meet aren't a circle" {
  expect outcome(diamond(), "a -no b c") == :filed("D")
}

test "a note on the way to two targets is listed once, and decides for both" {
  headings: List<Heading> = [
    referring(named("A", "a"), "x", "C1"),
    referring(named("B", "b"), "y", "C2"),
    referring(named("C", "c", [named("C1", "p"), named("C2", "q")]), "z", "D"),
    named("D", "d"),
  ]

  flags = "a b x y -c -d"
  given = ruling(headings, flags)
  expect given.outcome == between(["C1", "D", "C2"], ["z"])
  expect "{given}".count("C may refer the item to D") == 1
  expect outcome(headings, "{flags} z") == :filed("D")
  expect outcome(headings, "{flags} -z") == between(["C1", "C2"])
}

test "a note has to refer to a code that exists" {
  expect Scheme(Outline { headings: goods("96") }) fails :unknown_code("39", "96")
}
