// A referral to a catch-all lets the notes of the catch-all's siblings have their turn first,
// unless they've had it.

import filing { Heading, Outline, Referral, Scheme }
import ./helpers { between, excluding, flagged, named, other, outcome, referring }

fn plastics(see: Str = "9509") -> Heading { referring(named("39", "plastic"), "toy", see) }

fn dolls(see: Str = "97") -> Heading { referring(named("9503", "doll"), "antique", see) }

fn toys(subheadings: [Heading] = [dolls(), other("9509")]) -> Heading {
  named("95", "toy", subheadings)
}

fn art() -> Heading { named("97", "artwork") }

// A flag that's given again after these overrides them.
const antique_doll = "plastic toy doll antique -artwork"

test "an antique doll goes where the note on dolls says, whatever it's made of" {
  headings: List<Heading> = [plastics(), toys(), art()]
  expect outcome(headings, "{antique_doll} {each("plastic", "-plastic")}") == :filed("97")
  expect outcome(headings, "{antique_doll} -antique") == :filed("9503")
  expect outcome(headings, "{antique_doll} -doll") == :filed("9509")
}

test "a sibling's note that may apply is asked about" {
  expect outcome([plastics(), toys(), art()], "plastic toy antique -artwork")
    == between(["95", "9509"], ["doll"])
}

test "a sibling that fits is in contention with where another's note sends the item" {
  headings: List<Heading> = [
    plastics(),
    toys([dolls(), named("9504", "game"), other("9509")]),
    art(),
  ]

  expect outcome(headings, "{antique_doll} game {each("plastic", "-plastic")}")
    == between(["9504", "97"])
}

test "the catch-all takes an item that its sibling's note sends back, or nowhere" {
  (note_on_dolls, chapter) = each(
    ("9509", art()),
    ("97", excluding(art(), "toy")),
    ("97", referring(art(), "toy", "9509")),
    ("97", referring(art(), "plastic", "39")),
  )

  expect outcome([plastics(), toys([dolls(note_on_dolls), other("9509")]), chapter], antique_doll)
    == :filed("9509")
}

test "the catch-all's own notes come after its siblings'" {
  games = named("95", "game", [dolls(), referring(other("9509"), "plastic", "42")])
  headings: List<Heading> = [plastics(), games, art(), named("42", "leather")]
  expect outcome(headings, "{antique_doll} -game -leather") == :filed("97")
  expect outcome(headings, "{antique_doll} -game -leather -doll") == :filed("42")
}

test "the notes at the top have always had their turn" {
  headings: List<Heading> = [
    referring(named("10", "meal"), "lavish", "20"),
    named("20", "show", [referring(named("21", "meal"), "personal", "90"), other("29")]),
    other("90"),
  ]

  expect outcome(headings, "meal lavish personal -show") == :filed("90")
}

test "the reasoning shows why the item went to the catch-all's parent" {
  // The catch-all's own note may apply too, and isn't what stopped the item.
  last_resort = each(other("9509"), excluding(other("9509"), "plastic"))
  scheme = Scheme(Outline { headings: [plastics(), toys([dolls(), last_resort]), art()] })
  ruling = scheme.classify(flagged(antique_doll))
  expect "{ruling.reasoning[0]}" == """
    At the top:
      39: excluded by "toy" (toy is true)
      95: fits (toy is true)
      97: doesn't match (artwork is false)
      39 has to refer the item to 9509, but it's stopped at 9509: passed over, as a last resort (doll is true; antique is true)
      9509 has to give way to 95
      So it goes to 95
    """
  expect "{ruling.reasoning[1]}".ends_with("9503 has to refer the item to 97\n  So it goes to 97")
}

test "a referral through a catch-all waits too, unless the sibling's note leads beneath it" {
  last_resort = other("9509", [named("95091", "no"), named("95092", "no")])
  (see, code) = each(("97", "97"), ("95092", "95091"))
  expect outcome([plastics("95091"), toys([dolls(see), last_resort]), art()], "{antique_doll} -no")
    == :filed(code)
}

test "the notes above a catch-all come before its siblings'" {
  chapter = referring(toys(), "pet", "42")
  expect outcome(
    [plastics(), chapter, art(), named("42", "leather")],
    "{antique_doll} pet -leather",
  ) == :filed("42")
}

test "a sibling that fits waits for another's note, though their parent is certain" {
  headings: List<Heading> = [
    plastics(),
    toys([dolls(), named("9504", "game"), other("9509")]),
    art(),
  ]

  expect outcome(headings, "plastic toy antique game -artwork") == between(["95", "9504"], ["doll"])
}

test "a note that had its turn at an earlier level doesn't get another" {
  chapter = named("97", "artwork", [referring(other("9709"), "toy", "9509")])
  expect outcome([plastics(), toys(), chapter], antique_doll) == :filed("9509")
}

test "a sibling's note that leads back to a level that the item has been through is a circle" {
  chapter = named("39", "plastic", [referring(other("3909"), "toy", "9509")])
  games = named("95", "game", [dolls("39"), other("9509")])
  expect outcome([chapter, games], "{antique_doll} -game") == :circular([
    Referral { from: "3909", to: "9509", note: "toy" },
    Referral { from: "9509", to: "95", note: none },
    Referral { from: "9503", to: "39", note: "antique" },
  ])
}

test "a note on the way to the start has had its turn" {
  headings: List<Heading> = [
    toys([referring(named("9503", "doll"), "antique", "97"), other("9509")]),
    named("97", "art", [referring(other("9709"), "wax", "9509")]),
  ]

  expect outcome(headings, "doll antique wax", from: "9503") == :filed("9509")
}

test "a referral within a catch-all that the caller chose doesn't reopen its level" {
  last_resort = other("99", [referring(named("9901", "gift"), "wax", "9902"), named("9902", "no")])
  headings: List<Heading> = [referring(toys([]), "antique", "97"), art(), last_resort]
  expect outcome(headings, "toy antique -artwork gift wax -no", from: "99") == :filed("9902")
}
