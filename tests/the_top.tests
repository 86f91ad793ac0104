// An item that was started at a heading may be sent back to the top, which has no code.

import filing { Contention, Heading, Outcome, Outline, Ruling, Scheme }
import json
import ./helpers { between, excluding, flagged, named, other, outcome, referring, ruling }

// Chapter 39 sends samples to the catch-all, and chapter 95 has a note that may come first.
fn with_samples() -> List<Heading> {
  [
    referring(named("39", "plastic"), "sample", "99"),
    referring(named("95", "toy"), "antique", "97"),
    named("97", "art"),
    other("99"),
  ]
}

test "a referral to the top's catch-all waits for the notes there, if the start was ruled out" {
  expect outcome(with_samples(), "sample toy antique -art", from: "39") == between(["99", "97"])
  expect outcome(with_samples(), "sample -toy -art", from: "39") == :filed("99")
  expect outcome(with_samples(), "sample antique -art", from: "39") == :in_contention(Contention {
    codes: ["99"],
    may_go_back_to_top: true,
    missing: [:flag("toy")],
  })
}

test "the reasoning shows why the item went to the top" {
  scheme = Scheme(Outline { headings: with_samples(), tie_breakers: [:first] })
  ruling = scheme.classify_from("39", flagged("sample toy antique -art"))
  expect "{ruling}".starts_with("""
    Filed under 97
    Started at 39
    On the way there:
      39: excluded by "sample" (sample is true)
      39 has to refer the item to 99, but it's stopped at 99: passed over, as a last resort (toy is true; antique is true)
      99 has to give way to the top
      So it goes to the top
    At the top:
    """)
  expect json.decode_strict<Ruling>(json.encode(ruling)) == ruling
  expect scheme.classify_from(filing.top, flagged("")) fails filing.UnknownCode { .. }
}

test "the top isn't in contention with a heading that's certain" {
  var headings = with_samples()
  headings[0] = referring(headings[0], "sample", "97")
  expect outcome(headings, "sample antique -art", from: "39") == between(["99", "97"], ["toy"])
  expect outcome(headings, "sample antique -art toy", from: "39") == :filed("97")
}

fn chapters(third: Str = "C") -> List<Heading> {
  [
    referring(named("A", "a"), "x", "Z"),
    referring(named("B", "b"), "y", third),
    named(third, "c"),
    other("Z"),
  ]
}

test "each code in contention is a heading's, and can be started from" {
  third = each("C", "the top")
  :in_contention(open) = outcome(chapters(third), "x", from: "A") else panic("facts are missing")
  expect open.codes == ["Z", "B", third]
  for code in open.codes {
    expect ruling(chapters(third), "x", from: code).started_at == code
  }
}

test "the top is printed after the codes, and the reasoning still names it" {
  given = ruling(chapters(), "x", from: "A")
  expect "{given.outcome}"
    == "In contention: Z, B, C, or back to the top (needs the flag b, the flag y, the flag c)"
  expect "{given}".contains("\n  Z may give way to the top\n")
  expect json.encode(given).contains(`"codes":["Z","B","C"],"may_go_back_to_top":true,`)
  expect json.decode_strict<Ruling>(json.encode(given)) == given
}

test "the top may be all that's in contention" {
  var headings = chapters()
  headings[0] = excluding(headings[0], "w")
  given = outcome(headings, "w b y -c", from: "A")
  expect given is :in_contention(open) and open.codes.is_empty()
  expect "{given}" == "In contention: back to the top (needs the flag x)"
  expect json.decode_strict<Outcome>(json.encode(given)) == given
}

test "JSON says nothing of the top if the item can't go there" {
  expect json.encode(outcome(chapters(), "x -y -c", from: "A"))
    == `{"in_contention":{"codes":["Z","B"],"missing":[{"flag":"b"}]}}`
}

test "a ruling that was saved with the top among its codes still reads" {
  saved = `{"outcome":{"in_contention":{"codes":["the top"],"missing":[{"flag":"x"}]}},`
    + `"started_at":"A","detour":{"obstacle":{"code":"A","title":"","verdict":{"excluded":""},`
    + `"grounds":[{"flag":["w",true]}]},"referrals":[{"referral":{"from":"Z","to":"the top"},`
    + `"is_certain":false}],"defeats":[]},"reasoning":[]}`
  expect json.encode(json.decode_strict<Ruling>(saved)) == saved
}
