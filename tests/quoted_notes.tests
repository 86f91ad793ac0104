// A heading is shown as excluded by one note. A referral by another one quotes its own.

import filing { Definition, Heading, Note, Outline, Ruling }
import json
import ./helpers { between, excluding, flagged, named, outcome, referring, ruling, ruling_in }

fn chapters() -> List<Heading> {
  notes: List<Note> = [
    Note { excludes: :flag("used"), text: "No used goods" },
    Note { excludes: :flag("toy"), see: "95", text: "Toys go in 95" },
    Note { excludes: :flag("jewel"), see: "71", text: "Jewellery goes in 71" },
  ]

  [Heading { ..named("39", "plastic"), notes }, named("71", "gold"), named("95", "play")]
}

// A flag that's given again after these overrides them.
const used_toy = "plastic used toy -jewel -gold -play"

fn referrals(headings: [Heading], flags: Str) -> List<Text> {
  ruling(headings, flags).reasoning[0].referrals.map(followed => "{followed}")
}

test "a referral gives its own note, if its heading is shown as excluded by another" {
  expect "{ruling(chapters(), used_toy)}" == """
    Filed under 95
    At the top:
      39: excluded by "No used goods" (used is true)
      71: doesn't match (gold is false)
      95: doesn't match (play is false)
      39 has to refer the item to 95, by "Toys go in 95" (toy is true)
      So it goes to 95
    """
  expect json.decode_strict<Ruling>(json.encode(ruling(chapters(), used_toy)))
    == ruling(chapters(), used_toy)
}

test "a referral doesn't repeat the note that its heading is shown as excluded by" {
  expect referrals(chapters(), "{used_toy} -used") == ["39 has to refer the item to 95"]
  expect json.encode(ruling(chapters(), "{used_toy} -used").reasoning[0].referrals)
    == `[{"referral":{"from":"39","to":"95","note":"Toys go in 95"},"is_certain":true}]`
}

test "of two referrals, the second gives its note once that's known to apply" {
  expect outcome(chapters(), "{used_toy} -used jewel") == between(["95", "71"])
  expect referrals(chapters(), "{used_toy} -used jewel") == [
    "39 has to refer the item to 95",
    `39 has to refer the item to 71, by "Jewellery goes in 71" (jewel is true)`,
  ]
  expect referrals(chapters(), "plastic -used toy -gold -play")
    == ["39 has to refer the item to 95", "39 may refer the item to 71"]
}

test "a note that's known to apply is given, though the item may not match its heading" {
  expect referrals(chapters(), "used toy -jewel -gold -play")
    == [`39 may refer the item to 95, by "Toys go in 95" (toy is true)`]
}

test "a detour gives the note too" {
  headings = chapters() + [referring(named("42", "bag"), "plastic", "39")]
  from_bags = ruling(headings, used_toy, from: "42")
  expect "{from_bags}" == """
    Filed under 95
    Started at 42
    On the way there:
      42: excluded by "plastic" (plastic is true)
      42 has to refer the item to 39, but it's stopped at 39: excluded by "No used goods" (used is true)
      39 has to refer the item to 95, by "Toys go in 95" (toy is true)
      So it goes to 95
    """
}

test "the note comes before what stopped the referral" {
  var headings = chapters()
  headings[2] = excluding(headings[2], "used")
  expect referrals(headings, used_toy) == [
    `39 has to refer the item to 95, by "Toys go in 95" (toy is true), but it's stopped at 95: `
      + "excluded (used is true)",
  ]
}

test "a note with no text gives only the brackets, even if the other has none either" {
  var headings = chapters()
  headings[0].notes[0].text = each("No used goods", "")
  headings[0].notes[1].text = ""
  expect referrals(headings, used_toy) == ["39 has to refer the item to 95 (toy is true)"]
}

test "a note that needs no facts gives only its text" {
  var headings = chapters()
  headings[0].notes[1].excludes = :all_of([])
  given = ruling(headings, used_toy)
  expect referrals(headings, used_toy) == [`39 has to refer the item to 95, by "Toys go in 95"`]
  expect json.decode_strict<Ruling>(json.encode(given)) == given
}

test "the referral that closes a ring isn't listed, so it gives no grounds" {
  headings: List<Heading> = [
    referring(named("A", "a"), "x", "B"),
    referring(named("B", "b"), "y", "C"),
    Heading {
      ..named("C", "c"),
      notes: [
        Note { excludes: :flag("used"), text: "used" },
        Note { excludes: :flag("z"), see: "B", text: "z" },
      ],
    },
  ]

  given = ruling(headings, "a x y used z -b -c")
  expect "{given}" == """
    Circular referrals: B to C, C to B
    At the top:
      A: excluded by "x" (x is true)
      B: doesn't match (b is false)
      C: doesn't match (c is false)
      A has to refer the item to B, but it's stopped at B: excluded by "y" (y is true)
      B has to refer the item to C, but it's stopped at C: excluded by "used" (used is true)
    """
  expect not json.encode(given).contains(`["z",true]`)
}

test "a referral's note gives the term and the number that it rests on" {
  plastics = Heading {
    ..named("39", "plastic"),
    definitions: [Definition { term: "toy", means: :number("cm", :under, 30) }],
    notes: [
      Note { excludes: :flag("used"), text: "used" },
      Note { excludes: :term("toy"), see: "95", text: "Toys go in 95" },
    ],
  }

  item = flagged("plastic used -play").number("cm", 12.5)
  given = ruling_in(Outline { headings: [plastics, named("95", "play")] }, item)
  expect given.outcome == :filed("95")
  expect "{given}".lines().has(
    `  39 has to refer the item to 95, by "Toys go in 95" `
      + `("toy", as 39 defines it, applies; cm is 12.5)`
  )
  expect json.decode_strict<Ruling>(json.encode(given)) == given
}
