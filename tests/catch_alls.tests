// A referral to a catch-all lets the notes of the catch-all's siblings have their turn first.

import filing { Heading }
import ./helpers { between, excluding, named, other, outcome, referring }

fn plastics(see: Str = "9509") -> Heading { referring(named("39", "plastic"), "toy", see) }

fn dolls(see: Str = "97") -> Heading { referring(named("9503", "doll"), "antique", see) }

fn toys(subheadings: [Heading] = [dolls(), other("9509")]) -> Heading {
  named("95", "toy", subheadings)
}

fn art() -> Heading { named("97", "artwork") }

// A flag that's given again after these overrides them.
const antique_doll = "plastic toy doll antique -artwork"

test "an antique doll goes where the note on dolls says, whatever it's made of" {
  headings: List<Heading> = [plastics(), toys(), art()]
  expect outcome(headings, "{antique_doll} {each("plastic", "-plastic")}") == :filed("97")
  expect outcome(headings, "{antique_doll} -antique") == :filed("9503")
  expect outcome(headings, "{antique_doll} -doll") == :filed("9509")
}

test "a sibling's note that may apply is asked about" {
  expect outcome([plastics(), toys(), art()], "plastic toy antique -artwork")
    == between(["95", "9509"], ["doll"])
}

test "a sibling that fits is in contention with where another's note sends the item" {
  headings: List<Heading> = [
    plastics(),
    toys([dolls(), named("9504", "game"), other("9509")]),
    art(),
  ]

  expect outcome(headings, "{antique_doll} game {each("plastic", "-plastic")}")
    == between(["9504", "97"])
}

test "the catch-all takes an item that its sibling's note sends back, or nowhere" {
  (note_on_dolls, chapter) = each(
    ("9509", art()),
    ("97", excluding(art(), "toy")),
    ("97", referring(art(), "toy", "9509")),
    ("97", referring(art(), "plastic", "39")),
  )

  expect outcome([plastics(), toys([dolls(note_on_dolls), other("9509")]), chapter], antique_doll)
    == :filed("9509")
}

test "the catch-all's own notes come after its siblings'" {
  games = named("95", "game", [dolls(), referring(other("9509"), "plastic", "42")])
  headings: List<Heading> = [plastics(), games, art(), named("42", "leather")]
  expect outcome(headings, "{antique_doll} -game -leather") == :filed("97")
  expect outcome(headings, "{antique_doll} -game -leather -doll") == :filed("42")
}

test "the notes at the top have always had their turn" {
  headings: List<Heading> = [
    referring(named("10", "meal"), "lavish", "20"),
    named("20", "show", [referring(named("21", "meal"), "personal", "90"), other("29")]),
    other("90"),
  ]

  expect outcome(headings, "meal lavish personal -show") == :filed("90")
}
