// Referrals that lead back to the levels above a starting heading, where the item wasn't compared.

import filing { Heading, Outcome, Outline, Referral, Scheme }
import ./helpers { between, flagged, named, other, referring }

fn dolls(see: Str) -> Heading {
  named("9503", "doll", [referring(named("950310", "wax"), "antique", see)])
}

fn toys(subheadings: [Heading]) -> Heading { named("95", "toy", subheadings) }

fn from(code: Str, headings: [Heading], flags: Str) -> Outcome {
  Scheme(Outline { headings }).classify_from(code, flagged(flags)).outcome
}

test "the caller's word still keeps the item out of the catch-all beside the start" {
  expect from("9503", [toys([dolls("9509"), other("9509")])], "wax antique {each("", "-doll")}")
    == :circular([
      Referral { from: "950310", to: "9509", note: "antique" },
      Referral { from: "9509", to: "9503", note: none },
    ])
}

test "a referral to a level above the start has it compared, with the caller's word standing" {
  scheme = Scheme(Outline { headings: [toys([dolls("95"), named("9504", "game")])] })
  expect "{scheme.classify_from("9503", flagged("wax antique game -doll"))}" == """
    In contention: 9503, 9504 (a tie)
    Started at 9503
    Under 9503:
      950310: excluded by "antique" (antique is true)
      950310 has to refer the item to 95
      So it goes to 95
    Under 95:
      9503: fits
      9504: fits (game is true)
    """
  expect scheme.classify_from("9503", flagged("wax antique -game")).outcome
    == :circular([Referral { from: "950310", to: "95", note: "antique" }])
}

test "the caller's word doesn't change the facts that other headings read" {
  headings: List<Heading> = [toys([dolls("97")]), named("97", "art", [named("9701", "doll")])]
  expect from("9503", headings, "wax antique") == between(["9701"], ["doll"])
}

test "a note on the way to the start has had its turn" {
  headings: List<Heading> = [
    toys([referring(named("9503", "doll"), "antique", "97"), other("9509")]),
    named("97", "art", [referring(other("9709"), "wax", "9509")]),
  ]

  expect from("9503", headings, "doll antique wax") == :filed("9509")
}
