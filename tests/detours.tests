// The notes and catch-alls on the way to a starting heading, and what a ruling says of them.

import filing { Heading, Outline, Referral, Ruling, Scheme, TieBreaker }
import json
import ./helpers { between, excluding, flagged, named, other, referring }

fn plastics() -> Heading {
  named("39", "plastic", [named("3924", "tableware"), other("3926")])
}

fn toys() -> Heading { named("95", "toy", [named("9503", "doll"), other("9509")]) }

fn from(code: Str, headings: [Heading], flags: Str, tie_breakers: [TieBreaker] = []) -> Ruling {
  Scheme(Outline { headings, tie_breakers }).classify_from(code, flagged(flags))
}

test "a note above the start sends the item on, and the ruling says why" {
  ruling = from("3924", [referring(plastics(), "toy", "95"), toys()], "toy doll")
  expect "{ruling}" == """
    Filed under 9503
    Started at 3924
    On the way there:
      39: excluded by "toy" (toy is true)
      39 has to refer the item to 95
      So it goes to 95
    Under 95:
      9503: fits (doll is true)
      9509: passed over, as a last resort
      So it goes to 9503
    """
  expect json.decode_strict<Ruling>(json.encode(ruling)) == ruling
}

test "a note that's known not to apply makes no detour" {
  expect "{from("3924", [referring(plastics(), "toy", "95"), toys()], "-toy")}"
    == "Filed under 3924\nStarted at 3924"
}

test "a note that may apply is asked about before anything beneath the start" {
  expect "{from("39", [referring(plastics(), "toy", "95"), toys()], "")}" == """
    In contention: 39, 95 (needs the flag toy)
    Started at 39
    On the way there:
      39: undecided (the flag toy is missing)
      39 may refer the item to 95
    """
}

test "a note with no referral leaves the item with no heading, though another chapter fits" {
  start = each("39", "3924")
  expect "{from(start, [excluding(plastics(), "toy"), toys()], "toy doll")}" == """
    No heading under {start} takes the item
    Started at {start}
    On the way there:
      39: excluded (toy is true)
    """
}

test "a catch-all above the start gives way to a named sibling" {
  headings: List<Heading> = [toys(), other("99", [named("9901", "gift")])]
  expect from("9901", headings, "-toy").outcome == :filed("9901")
  expect from("9901", headings, "").outcome == between(["9901", "95"], ["toy"])
  expect "{from("9901", headings, "toy doll")}".starts_with("""
    Filed under 9503
    Started at 9901
    On the way there:
      99: passed over, as a last resort
      99 has to give way to 95
      So it goes to 95
    """)
}

test "two notes on the way are a tie, which tie-breakers can break" {
  chapter = referring(referring(plastics(), "toy", "9503"), "antique", "97")
  headings: List<Heading> = [chapter, toys(), named("97", "artwork")]
  expect from("39", headings, "toy antique").outcome == between(["9503", "97"])
  expect "{from("39", headings, "toy antique", [:last])}".ends_with(
    "  97 beat 9503, as 97 beat 95 by coming last\n  So it goes to 97"
  )
}

test "a ring on the way is reported, and one that may be there is asked about" {
  headings: List<Heading> = [referring(plastics(), "toy", "95"), referring(toys(), "pet", "39")]
  expect from("39", headings, "toy pet").outcome == :circular([
    Referral { from: "39", to: "95", note: "toy" },
    Referral { from: "95", to: "39", note: "pet" },
  ])
  expect from("39", headings, "toy").outcome == between(["95"], ["pet"])
}
