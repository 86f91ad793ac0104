import filing { Heading, Outcome, Outline, Referral, Scheme }
import ./helpers { between, excluding, named, other, outcome, referring }

// Plastic toys are sent to `see`.
fn goods(see: Str) -> List<Heading> {
  [
    referring(named("39", "plastic"), "toy", see),
    named("44", "wood"),
    excluding(
      named("95", "game", [named("9503", "doll"), named("9504", "cards"), other("9509")]),
      "pet",
    ),
    other("99"),
  ]
}

const plastic_toy = "plastic toy -wood -pet"

test "a referral comes before the catch-all, and the walk goes on down from its target" {
  expect outcome(goods("95"), "{plastic_toy} -game cards -doll") == :filed("9504")
}

test "a referral to a subheading goes straight there" {
  expect outcome(goods("9503"), "{plastic_toy} {each("game", "-game", "")} cards") == :filed("9503")
}

test "a heading that the item doesn't match sends it nowhere" {
  expect outcome(goods("9503"), "-plastic toy -wood -game") == :filed("99")
}

test "a referral to a subheading doesn't help its parent beat a rival" {
  expect outcome(goods("9503"), "plastic toy wood game -pet") == between(["44", "9503"])
}

test "a referral can't get past a note above its target" {
  expect outcome(goods("9503"), "plastic toy -wood pet") == :filed("99")
  expect outcome(goods("9503"), "plastic toy -wood -game") == between(["9503", "99"], ["pet"])
}

test "a referral to a catch-all still needs the named siblings ruled out" {
  expect outcome(goods("9509"), "{plastic_toy} -doll -cards") == :filed("9509")
  expect outcome(goods("9509"), "{plastic_toy} doll -cards") == :filed("9503")
  expect outcome(goods("9509"), "{plastic_toy} -game -doll")
    == between(["9509", "9504", "99"], ["cards"])
}

test "a referral to a catch-all follows its siblings' notes, as one to its parent does" {
  toys = named("95", "game", [referring(named("9503", "doll"), "bag", "42"), other("9509")])
  see = each("95", "9509")
  headings: List<Heading> = [referring(named("39", "plastic"), "toy", see), named("42", "no"), toys]
  expect outcome(headings, "plastic toy doll bag -game -no") == :filed("42")
}

test "a referral that might apply holds back the catch-all" {
  expect outcome(goods("9503"), "toy -wood -game -pet") == between(["9503", "99"], ["plastic"])
}

test "a referral that might apply holds nothing back if it would make no difference" {
  expect outcome(goods("44"), "toy wood -game") == :filed("44")
  expect outcome(goods("99"), "toy -wood -game") == :filed("99")
  expect outcome(goods("9503"), "toy -wood pet") == :filed("99")
}

test "a subheading can send an item to another branch" {
  headings: List<Heading> = [
    named("A", "a", [referring(named("A1", "a"), "x", "B1"), other("A9")]),
    named("B", "b", [named("B1", "b")]),
  ]

  expect outcome(headings, "a x -b") == :filed("B1")
}

test "a catch-all refers only what was left to it" {
  headings: List<Heading> = [named("A", "a"), named("B", "b"), referring(other("Z"), "x", "B")]
  expect outcome(headings, "a -b x") == :filed("A")
  expect outcome(headings, "-a -b x") == :filed("B")
}

// A sends the item to B and to C, and each of those may send it on to D.
fn diamond() -> List<Heading> {
  [
    referring(referring(named("A", "a"), "a", "B"), "a", "C"),
    referring(named("B", "no"), "b", "D"),
    referring(named("C", "no"), "c", "D"),
    named("D", "no"),
  ]
}

test "notes that disagree leave their targets in contention" {
  expect outcome(diamond(), "a -no -b -c") == between(["B", "C"])
  expect outcome(diamond(), "a -no b -c") == between(["D", "C"])
}

test "two chains that meet aren't a circle" {
  expect outcome(diamond(), "a -no b c") == :filed("D")
}

fn circle(hops: [(Str, Str)]) -> Outcome {
  :circular(hops.map(((from, to)) => Referral { from, to, note: "x" }))
}

test "a circle is reported without the referrals that led into it, even if a rival fits" {
  headings: List<Heading> = [
    referring(named("A", "a"), "x", "B"),
    referring(named("B", "b"), "x", "C"),
    referring(named("C", "b"), "x", "B"),
    named("D", "d"),
    other("Z"),
  ]

  expect outcome(headings, "a -b x {each("d", "-d")}") == circle([("B", "C"), ("C", "B")])
  expect outcome(headings, "a -b -x -d") == :filed("A")
}

test "a circle that the item isn't sent into is no part of its ruling" {
  headings: List<Heading> = [
    referring(named("A", "a"), "x", "A"),
    referring(named("B", "b"), "x", "B"),
    named("C", "c"),
  ]

  expect outcome(headings, "x -a -b c") == :filed("C")
  expect outcome(headings, "x -a b c") == circle([("B", "B")])
}

test "a circle through subheadings is reported" {
  headings: List<Heading> = [
    named("A", "a", [referring(named("A1", "a"), "x", "B")]),
    named("B", "b", [referring(other("B9"), "x", "A")]),
  ]

  expect outcome(headings, "a -b x") == circle([("A1", "B"), ("B9", "A")])
}

test "a circle through subheadings is reported without the referrals that led into it" {
  headings: List<Heading> = [
    referring(named("A", "a"), "x", "B"),
    named("B", "b", [referring(other("B9"), "x", "C")]),
    named("C", "b", [referring(other("C9"), "x", "D")]),
    named("D", "b", [referring(other("D9"), "x", "C")]),
  ]

  expect outcome(headings, "a -b x") == circle([("C9", "D"), ("D9", "C")])
}

test "a circle through subheadings isn't met while another sibling fits" {
  up = named("A", "a", [referring(named("A1", "a"), "x", "A"), named("A2", "fits")])
  expect outcome([up], "a x -fits") == circle([("A1", "A")])
  expect outcome([up], "a x fits") == :filed("A2")

  across: List<Heading> = [
    named("A", "a", [referring(named("A1", "a"), "x", "B"), named("A2", "fits")]),
    named("B", "b", [referring(other("B9"), "x", "A")]),
  ]

  expect outcome(across, "a -b x fits") == between(["A2", "B"])
}

test "a circle that hangs on a missing fact holds back the catch-all" {
  headings: List<Heading> = [
    referring(named("A", "a"), "x", "B"),
    referring(named("B", "b"), "x", "A"),
    other("Z"),
  ]

  expect outcome(headings, "x -b") == between(["Z"], ["a"])
  expect outcome(headings, "x -b a") == circle([("B", "A"), ("A", "B")])
}

test "a heading that refers to itself or beneath itself is a circle" {
  see = each("A", "A1")
  expect outcome([referring(named("A", "a", [other("A1")]), "x", see)], "a x")
    == circle([("A", see)])
}

test "a subheading can't hand an item to the catch-all beside a parent that fits" {
  headings: List<Heading> = [named("A", "a", [referring(other("A9"), "x", "Z")]), other("Z")]
  expect outcome(headings, "a x") == :circular([
    Referral { from: "A9", to: "Z", note: "x" },
    Referral { from: "Z", to: "A", note: none },
  ])
}

test "a note on the parent does hand an item to the catch-all beside it" {
  headings: List<Heading> = [referring(named("A", "a", [other("A9")]), "x", "Z"), other("Z")]
  expect outcome(headings, "a x") == :filed("Z")
}

test "a note has to refer to a code that exists" {
  expect Scheme(Outline { headings: goods("96") }) fails :unknown_code("39", "96")
}
