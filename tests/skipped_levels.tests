// Referrals that lead back to the levels above a starting heading, where the item wasn't compared.

import filing { Contention, Heading, Outline, Referral, Ruling, Scheme }
import json
import ./helpers { between, flagged, named, other, outcome, referring, ruling }

fn dolls(see: Str) -> Heading {
  named("9503", "doll", [referring(named("950310", "wax"), "antique", see)])
}

fn toys(subheadings: [Heading]) -> Heading { named("95", "toy", subheadings) }

test "the caller's word still keeps the item out of the catch-all beside the start" {
  expect outcome(
    [toys([dolls("9509"), other("9509")])],
    "wax antique {each("", "-doll")}",
    from: "9503",
  )
    == :circular([
      Referral { from: "950310", to: "9509", note: "antique" },
      Referral { from: "9509", to: "9503", note: none },
    ])
}

test "a referral to a level above the start has it compared, with the caller's word standing" {
  scheme = Scheme(Outline { headings: [toys([dolls("95"), named("9504", "game")])] })
  expect "{scheme.classify_from("9503", flagged("wax antique game -doll"))}" == """
    Circular referrals: 950310 to 95
    Started at 9503
    Under 9503:
      950310: excluded by "antique" (antique is true)
      950310 has to refer the item to 95
      So it goes to 95
    Under 95:
      9503: fits
      9504: fits (game is true)
    """
  expect scheme.classify_from("9503", flagged("wax antique -game")).outcome
    == :circular([Referral { from: "950310", to: "95", note: "antique" }])
}

test "the caller's word doesn't change the facts that other headings read" {
  headings: List<Heading> = [toys([dolls("97")]), named("97", "art", [named("9701", "doll")])]
  expect outcome(headings, "wax antique", from: "9503") == between(["9701"], ["doll"])
}

test "a note on the way to the start has had its turn" {
  headings: List<Heading> = [
    toys([referring(named("9503", "doll"), "antique", "97"), other("9509")]),
    named("97", "art", [referring(other("9709"), "wax", "9509")]),
  ]

  expect outcome(headings, "doll antique wax", from: "9503") == :filed("9509")
}

fn art() -> Heading { named("97", "art") }

test "the catch-all can be picked from a tie with where its sibling's note leads" {
  siblings: List<Heading> = [
    referring(named("9503", "doll"), "antique", "97"),
    referring(named("9504", "game"), "antique", "9509"),
    other("9509"),
  ]

  expect outcome([toys(siblings), art()], "doll game antique", from: "95")
    == between(["97", "9509"])
  expect outcome([toys(siblings), art()], "doll game antique", from: "9509") == :filed("9509")
}

test "a referral within a catch-all that the caller chose doesn't reopen its level" {
  last_resort = other("99", [referring(named("9901", "gift"), "wax", "9902"), named("9902", "no")])
  headings: List<Heading> = [referring(toys([]), "antique", "97"), art(), last_resort]
  expect outcome(headings, "toy antique -art gift wax -no", from: "99") == :filed("9902")
}

// Chapter 39 sends samples to the catch-all, and chapter 95 has a note that may come first.
fn chapters() -> List<Heading> {
  [
    referring(named("39", "plastic"), "sample", "99"),
    referring(toys([]), "antique", "97"),
    art(),
    other("99"),
  ]
}

test "a referral to the top's catch-all waits for the notes there, if the start was ruled out" {
  expect outcome(chapters(), "sample toy antique -art", from: "39") == between(["99", "97"])
  expect outcome(chapters(), "sample -toy -art", from: "39") == :filed("99")
  expect outcome(chapters(), "sample antique -art", from: "39") == :in_contention(Contention {
    codes: ["99"],
    may_go_back_to_top: true,
    missing: [:flag("toy")],
  })
}

test "the reasoning shows why the item went to the top" {
  scheme = Scheme(Outline { headings: chapters(), tie_breakers: [:first] })
  ruling = scheme.classify_from("39", flagged("sample toy antique -art"))
  expect "{ruling}".starts_with("""
    Filed under 97
    Started at 39
    On the way there:
      39: excluded by "sample" (sample is true)
      39 has to refer the item to 99, but it's stopped at 99: passed over, as a last resort (toy is true; antique is true)
      99 has to give way to the top
      So it goes to the top
    At the top:
    """)
  expect json.decode_strict<Ruling>(json.encode(ruling)) == ruling
  expect scheme.classify_from(filing.top, flagged("")) fails filing.UnknownCode { .. }
}

test "the top isn't in contention with a heading that's certain" {
  var headings = chapters()
  headings[0] = referring(headings[0], "sample", "97")
  expect outcome(headings, "sample antique -art", from: "39") == between(["99", "97"], ["toy"])
  expect outcome(headings, "sample antique -art toy", from: "39") == :filed("97")
}
