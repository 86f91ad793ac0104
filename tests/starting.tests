// Starting from a heading that the caller names, and what the caller's word counts for.

import filing { Contention, Definition, Heading, Item, Outline, Referral, Ruling, Scheme }
import filing { UnknownCode }
import json
import ./fabrics { made_of }
import ./helpers { between, flagged, named, other, outcome, outcome_in, referring, ruling }

fn heavy(gsm: filing.Number) -> Definition {
  Definition { term: "heavy", means: :number("gsm", :over, gsm) }
}

fn wovens() -> Outline {
  light = Heading { code: "5208", covers: :when(:none_of([:term("heavy")])) }
  weighty = Heading {
    code: "5209",
    covers: :when(:term("heavy")),
    subheadings: [named("520931", "dyed"), named("520951", "printed"), other("520999")],
  }

  Outline {
    tie_breakers: [:share],
    definitions: [heavy(200)],
    headings: [
      Heading {
        ..made_of("52", ["cotton"]),
        definitions: [heavy(100)],
        subheadings: [light, weighty],
      },
      Heading {
        ..made_of("55", ["polyester"]),
        subheadings: [referring(named("5512", "dyed"), "coated", "59"), named("5513", "printed")],
      },
      named("59", "coated"),
    ],
  }
}

test "a tie is carried on from either heading" {
  item =
    flagged("dyed -printed -coated").number("cotton", 50).number("polyester", 50).number("gsm", 80)
  tied = Scheme(wovens()).classify(item)
  expect tied.outcome == between(["52", "55"]) and tied.started_at is none
  expect outcome_in(wovens(), item, from: "52") == :filed("5208")
  expect outcome_in(wovens(), item, from: "55") == :filed("5512")
}

test "the ruling names the start, and has just the comparisons beneath it" {
  item = flagged("dyed -printed").number("gsm", 150)
  ruling = Scheme(wovens()).classify_from("52", item)
  expect ruling.started_at == "52"
  expect "{ruling}" == """
    Filed under 520931
    Started at 52
    Under 52:
      5208: doesn't match ("heavy", as 52 defines it, applies; gsm is 150)
      5209: fits ("heavy", as 52 defines it, applies; gsm is 150)
      So it goes to 5209
    Under 5209:
      520931: fits (dyed is true)
      520951: doesn't match (printed is false)
      520999: passed over, as a last resort
      So it goes to 520931
    """
  expect json.decode_strict<Ruling>(json.encode(ruling)) == ruling
  expect outcome_in(wovens(), item.number("cotton", 0).number("polyester", 100), from: "52")
    == :filed("520931")
}

test "only the facts beneath the start are asked for" {
  expect outcome_in(wovens(), Item {}, from: "52")
    == :in_contention(Contention { codes: ["5208", "5209"], missing: [:number("gsm")] })
  expect outcome_in(wovens(), Item {}, from: "5209")
    == between(["520931", "520951", "520999"], ["dyed", "printed"])
}

test "a start with no subheadings is the item's code" {
  ruling = Scheme(wovens()).classify_from("5208", Item {})
  expect "{ruling}" == "Filed under 5208\nStarted at 5208"
  expect json.encode(ruling) == `{"outcome":{"filed":"5208"},"started_at":"5208","reasoning":[]}`
}

test "the tie-breakers and the catch-all beneath the start work as usual" {
  expect outcome_in(wovens(), flagged("dyed printed"), from: "5209")
    == between(["520931", "520951"])
  expect outcome_in(wovens(), flagged("-dyed -printed"), from: "5209") == :filed("520999")

  var outline = wovens()
  outline.headings[0].tie_breakers = [:last]
  expect outcome_in(outline, flagged("dyed printed"), from: "5209") == :filed("520951")
}

test "a referral takes the item to another branch, or round a circle" {
  item = flagged("dyed coated -printed")
  expect outcome_in(wovens(), item, from: "55") == :filed("59")

  var outline = wovens()
  outline.headings[2] = referring(outline.headings[2], "dyed", "5512")
  expect outcome_in(outline, item, from: "55") == :circular([
    Referral { from: "59", to: "5512", note: "dyed" },
    Referral { from: "5512", to: "59", note: "coated" },
  ])
}

test "nothing under the start may take the item" {
  expect outcome_in(wovens(), flagged("-dyed -printed"), from: "55") == :no_heading("55")
}

test "a code that no heading has is refused, and named" {
  code = each("53", "520", "", " 52")
  expect outcome_in(wovens(), Item {}, from: code) fails UnknownCode { code }
  expect "{UnknownCode { code }}" == "no heading has the code \"{code}\""
}

test "a note on the start still keeps the item out" {
  expect outcome_in(wovens(), flagged("coated"), from: "5512") == :filed("59")
  expect outcome_in(wovens(), flagged("-coated"), from: "5512") == :filed("5512")
  expect outcome_in(wovens(), Item {}, from: "5512") == between(["5512", "59"], ["coated"])
}

test "a catch-all that's the start still gives way to a named sibling" {
  expect outcome_in(wovens(), flagged("dyed -printed"), from: "520999") == :filed("520931")
  expect outcome_in(wovens(), flagged("dyed printed"), from: "520999")
    == between(["520931", "520951"])
  expect outcome_in(wovens(), flagged("-dyed -printed"), from: "520999") == :filed("520999")
  expect outcome_in(wovens(), flagged("-dyed"), from: "520999")
    == between(["520999", "520951"], ["printed"])
}

fn dolls(see: Str) -> Heading {
  named("9503", "doll", [referring(named("950310", "wax"), "antique", see)])
}

fn toys(subheadings: [Heading]) -> Heading { named("95", "toy", subheadings) }

test "the caller's word still keeps the item out of the catch-all beside the start" {
  expect outcome(
    [toys([dolls("9509"), other("9509")])],
    "wax antique {each("", "-doll")}",
    from: "9503",
  )
    == :circular([
      Referral { from: "950310", to: "9509", note: "antique" },
      Referral { from: "9509", to: "9503", note: none },
    ])
}

test "a referral to a level above the start has it compared, with the caller's word standing" {
  scheme = Scheme(Outline { headings: [toys([dolls("95"), named("9504", "game")])] })
  expect "{scheme.classify_from("9503", flagged("wax antique game -doll"))}" == """
    Circular referrals: 950310 to 95
    Started at 9503
    Under 9503:
      950310: excluded by "antique" (antique is true)
      950310 has to refer the item to 95
      So it goes to 95
    Under 95:
      9503: fits
      9504: fits (game is true)
    """
  expect scheme.classify_from("9503", flagged("wax antique -game")).outcome
    == :circular([Referral { from: "950310", to: "95", note: "antique" }])
}

test "the caller's word doesn't change the facts that other headings read" {
  headings: List<Heading> = [toys([dolls("97")]), named("97", "art", [named("9701", "doll")])]
  expect outcome(headings, "wax antique", from: "9503") == between(["9701"], ["doll"])
}

test "carrying on from where a referral led vouches for conditions that the referral waived" {
  worn_dolls = named("9503", "doll", [referring(named("950310", "worn"), "worn", "99")])
  headings: List<Heading> = [
    referring(named("39", "plastic"), "toy", "95"),
    named("95", "play", [worn_dolls, named("9504", "game")]),
    other("99"),
  ]

  facts = "plastic toy doll worn -play"
  expect outcome(headings, "{facts} -game") == :filed("99")
  expect "{outcome(headings, "{facts} {each("game", "-game")}", from: "9503")}"
    == "Circular referrals: 950310 to 99, 99 to 95"
}
