// The notes and catch-alls on the way to a starting heading, and what a ruling says of them.

import filing { Heading, Outline, Referral, Ruling }
import json
import ./helpers {
  between, excluding, flagged, named, other, outcome, outcome_in, referring, ruling, ruling_in,
}

fn plastics() -> Heading {
  named("39", "plastic", [named("3924", "tableware"), other("3926")])
}

fn toys() -> Heading { named("95", "toy", [named("9503", "doll"), other("9509")]) }

test "a note above the start sends the item on, and the ruling says why" {
  given = ruling([referring(plastics(), "toy", "95"), toys()], "toy doll", from: "3924")
  expect "{given}" == """
    Filed under 9503
    Started at 3924
    On the way there:
      39: excluded by "toy" (toy is true)
      39 has to refer the item to 95
      So it goes to 95
    Under 95:
      9503: fits (doll is true)
      9509: passed over, as a last resort
      So it goes to 9503
    """
  expect json.decode_strict<Ruling>(json.encode(given)) == given
}

test "a note that's known not to apply makes no detour" {
  expect "{ruling([referring(plastics(), "toy", "95"), toys()], "-toy", from: "3924")}"
    == "Filed under 3924\nStarted at 3924"
}

test "a note that may apply is asked about before anything beneath the start" {
  expect "{ruling([referring(plastics(), "toy", "95"), toys()], "", from: "39")}" == """
    In contention: 39, 95 (needs the flag toy)
    Started at 39
    On the way there:
      39: undecided (the flag toy is missing)
      39 may refer the item to 95
    """
}

test "a note with no referral leaves the item with no heading, though another chapter fits" {
  start = each("39", "3924")
  expect "{ruling([excluding(plastics(), "toy"), toys()], "toy doll", from: start)}" == """
    No heading under {start} takes the item
    Started at {start}
    On the way there:
      39: excluded (toy is true)
    """
}

test "a start that excludes the item doesn't hand it to the catch-all beside it" {
  fabrics = named("55", "no", [excluding(named("5512", "dyed"), "coated"), other("5599")])
  expect outcome([fabrics], "dyed coated", from: "55") == :filed("5599")
  expect outcome([fabrics], "dyed coated", from: "5512") == :no_heading("5512")
}

test "a catch-all above the start gives way to a named sibling" {
  headings: List<Heading> = [toys(), other("99", [named("9901", "gift")])]
  expect outcome(headings, "-toy", from: "9901") == :filed("9901")
  expect outcome(headings, "", from: "9901") == between(["9901", "95"], ["toy"])
  expect "{ruling(headings, "toy doll", from: "9901")}".starts_with("""
    Filed under 9503
    Started at 9901
    On the way there:
      99: passed over, as a last resort
      99 has to give way to 95
      So it goes to 95
    """)
}

test "two notes on the way are a tie, which tie-breakers can break" {
  chapter = referring(referring(plastics(), "toy", "9503"), "antique", "97")
  headings: List<Heading> = [chapter, toys(), named("97", "artwork")]
  expect outcome(headings, "toy antique", from: "39") == between(["9503", "97"])
  broken =
    ruling_in(Outline { headings, tie_breakers: [:last] }, flagged("toy antique"), from: "39")
  expect "{broken}".ends_with("  97 beat 9503, as 97 beat 95 by coming last\n  So it goes to 97")
}

test "the headings that two notes on the way lead to are compared by share" {
  outline = Outline {
    headings: [
      referring(referring(named("39", "plastic"), "woven", "52"), "woven", "55"),
      Heading { ..named("52", "c"), share: ["cotton"] },
      Heading { ..named("55", "p"), share: ["polyester"] },
    ],
    tie_breakers: [:share],
  }

  expect "{outcome_in(outline, flagged("woven"), from: "39")}"
    == "In contention: 52, 55 (needs the number cotton, the number polyester)"

  blend = flagged("").number("cotton", 60).number("polyester", 40)
  given = ruling_in(outline, blend.flag("woven", true), from: "39")
  expect given.outcome == :filed("52")
  expect given.detour is some(detour)
    and detour.defeats.map(defeat => "{defeat}") == ["52 beat 55 by share, 60 against 40"]
  expect outcome_in(outline, blend, from: "39") == between(["39", "52", "55"], ["woven"])
}

test "a ring on the way is reported, and one that may be there is asked about" {
  headings: List<Heading> = [referring(plastics(), "toy", "95"), referring(toys(), "pet", "39")]
  expect outcome(headings, "toy pet", from: "39") == :circular([
    Referral { from: "39", to: "95", note: "toy" },
    Referral { from: "95", to: "39", note: "pet" },
  ])
  expect outcome(headings, "toy", from: "39") == between(["95"], ["pet"])
}
