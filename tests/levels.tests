// Going down a level at a time, with a catch-all as the last resort.

import filing { Heading, Outline, Scheme }
import ./helpers { between, named, other, outcome }

fn goods() -> List<Heading> {
  [
    other("99"),
    named("39", "plastic", [named("3923", "box"), named("3924", "cup"), other("3926")]),
    named("44", "wood", [named("4415", "box")]),
  ]
}

test "an item goes down to the one heading that fits at each level" {
  expect outcome(goods(), "plastic -wood cup -box") == :filed("3924")
  expect outcome(goods(), "-plastic wood box") == :filed("4415")
}

test "siblings that both fit stay in contention, without the catch-all" {
  expect outcome(goods(), "plastic -wood cup box") == between(["3923", "3924"])
}

test "a sibling that might fit holds back one that does" {
  expect outcome(goods(), "plastic cup -box") == between(["39", "44"], ["wood"])
}

test "a catch-all wins once every named sibling is ruled out, wherever it's listed" {
  expect outcome(goods(), "-plastic -wood") == :filed("99")
  expect outcome(goods(), "plastic -wood -cup -box") == :filed("3926")
}

test "a catch-all waits for a sibling that isn't ruled out" {
  expect outcome(goods(), "plastic -wood -cup") == between(["3923", "3926"], ["box"])
}

test "the last heading left still has to be shown to fit" {
  expect outcome(goods(), "-plastic wood") == between(["4415"], ["box"])
}

test "a subheading that fits exactly doesn't help its parent" {
  expect outcome(goods(), "plastic wood cup -box") == between(["39", "44"])
  expect outcome(goods(), "-plastic -wood cup") == :filed("99")
}

test "a branch with no place for the item doesn't hand it to a catch-all above" {
  expect outcome(goods(), "-plastic wood -box") == :no_heading("44")
}

test "a scheme may have no heading for an item, or none at all" {
  expect outcome([named("39", "plastic")], "-plastic") == :no_heading(none)
  expect outcome([], "") == :no_heading(none)
}

test "a code can be used only once" {
  headings: List<Heading> = [named("1", "a", [named("2", "b")]), named("2", "c")]
  expect Scheme(Outline { headings }) fails :repeated_code("2")
}

test "a level can have only one catch-all" {
  pair: List<Heading> = [other("8"), named("1", "a"), other("9")]
  expect Scheme(Outline { headings: pair }) fails :two_catch_alls("8", "9")
  expect Scheme(Outline { headings: [other("0", pair)] }) fails :two_catch_alls("8", "9")
}
