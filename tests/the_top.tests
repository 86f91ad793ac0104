// An item that was started at a heading may be sent back to the top, which has no code.

import filing { Heading, Outcome, Ruling }
import json
import ./helpers { excluding, named, other, outcome, referring, ruling }

fn chapters(third: Str = "C") -> List<Heading> {
  [
    referring(named("A", "a"), "x", "Z"),
    referring(named("B", "b"), "y", third),
    named(third, "c"),
    other("Z"),
  ]
}

test "each code in contention is a heading's, and can be started from" {
  third = each("C", "the top")
  :in_contention(open) = outcome(chapters(third), "x", from: "A") else panic("facts are missing")
  expect open.codes == ["Z", "B", third]
  for code in open.codes {
    expect ruling(chapters(third), "x", from: code).started_at == code
  }
}

test "the top is printed after the codes, and the reasoning still names it" {
  given = ruling(chapters(), "x", from: "A")
  expect "{given.outcome}"
    == "In contention: Z, B, C, or back to the top (needs the flag b, the flag y, the flag c)"
  expect "{given}".contains("\n  Z may give way to the top\n")
  expect json.encode(given).contains(`"codes":["Z","B","C"],"may_go_back_to_top":true,`)
  expect json.decode_strict<Ruling>(json.encode(given)) == given
}

test "the top may be all that's in contention" {
  var headings = chapters()
  headings[0] = excluding(headings[0], "w")
  given = outcome(headings, "w b y -c", from: "A")
  expect given is :in_contention(open) and open.codes.is_empty()
  expect "{given}" == "In contention: back to the top (needs the flag x)"
  expect json.decode_strict<Outcome>(json.encode(given)) == given
}

test "JSON says nothing of the top if the item can't go there" {
  expect json.encode(outcome(chapters(), "x -y -c", from: "A"))
    == `{"in_contention":{"codes":["Z","B"],"missing":[{"flag":"b"}]}}`
}

test "a ruling that was saved with the top among its codes still reads" {
  saved = `{"outcome":{"in_contention":{"codes":["the top"],"missing":[{"flag":"x"}]}},`
    + `"started_at":"A","detour":{"obstacle":{"code":"A","title":"","verdict":{"excluded":""},`
    + `"grounds":[{"flag":["w",true]}]},"referrals":[{"referral":{"from":"Z","to":"the top"},`
    + `"is_certain":false}],"defeats":[]},"reasoning":[]}`
  expect json.encode(json.decode_strict<Ruling>(saved)) == saved
}
