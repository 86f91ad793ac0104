// Answers that the reviews questioned, and that the owner has kept as rules.

import filing { Definition, Heading, Item, Outline }
import ./fabrics { made_of }
import ./helpers { between, excluding, flagged, named, other, outcome, outcome_in, referring }

test "a misspelled or blank word gets the catch-all's code" {
  plastics = Heading { code: "39", covers: :when(:word("material", ["plastic"])) }
  item = Item {}.word("material", each("Plastic", ""))
  expect outcome_in(Outline { headings: [plastics, other("99")] }, item) == :filed("99")
}

test "a referral's target loses on share if it has none" {
  headings: List<Heading> = [
    referring(made_of("52", ["cotton"]), "coated", "59"),
    made_of("55", ["polyester"]),
    named("59", "coated"),
  ]

  item = flagged("coated").number("cotton", 95).number("polyester", 5)
  expect outcome_in(Outline { headings, tie_breakers: [:share] }, item) == :filed("55")
}

test "a branch's definition doesn't reach a term that was built on it further up" {
  cotton = Heading {
    ..other("52", [Heading { code: "5209", covers: :when(:term("canvas")) }, other("5299")]),
    definitions: [Definition { term: "heavy", means: :number("gsm", :over, 100) }],
  }

  definitions: List<Definition> = [
    Definition { term: "heavy", means: :number("gsm", :over, 200) },
    Definition { term: "canvas", means: :all_of([:term("heavy"), :flag("plain")]) },
  ]

  item = flagged("plain").number("gsm", 150)
  expect outcome_in(Outline { headings: [cotton], definitions }, item) == :filed("5299")
}

test "a fact may be asked for that can't change the code" {
  headings: List<Heading> = [named("A", "a"), referring(other("Z"), "x", "A")]
  expect outcome(headings, "x") == between(["A"], ["a"])
  expect outcome(headings, "x {each("a", "-a")}") == :filed("A")
}

test "an item that no heading could take isn't asked about a circle that it can't avoid" {
  waste = referring(named("3915", "no"), "printed", "95")
  headings: List<Heading> = [
    referring(named("39", "plastic", [waste]), "toy", "95"),
    referring(named("95", "play"), "waste", "3915"),
  ]

  expect outcome(headings, "play waste printed -plastic") == :no_heading(none)
  expect outcome(headings, "play waste printed -plastic {each("toy", "-toy")}") is :circular(_)
}

test "a start that excludes the item doesn't hand it to the catch-all beside it" {
  fabrics = named("55", "no", [excluding(named("5512", "dyed"), "coated"), other("5599")])
  expect outcome([fabrics], "dyed coated", from: "55") == :filed("5599")
  expect outcome([fabrics], "dyed coated", from: "5512") == :no_heading("5512")
}

test "carrying on from where a referral led vouches for conditions that the referral waived" {
  dolls = named("9503", "doll", [referring(named("950310", "worn"), "worn", "99")])
  headings: List<Heading> = [
    referring(named("39", "plastic"), "toy", "95"),
    named("95", "play", [dolls, named("9504", "game")]),
    other("99"),
  ]

  facts = "plastic toy doll worn -play"
  expect outcome(headings, "{facts} -game") == :filed("99")
  expect "{outcome(headings, "{facts} {each("game", "-game")}", from: "9503")}"
    == "Circular referrals: 950310 to 99, 99 to 95"
}
