// Notes that keep an item out of a heading, and refer it nowhere.

import filing { Heading }
import ./helpers { between, excluding, named, other, outcome }

fn goods() -> List<Heading> {
  [
    excluding(excluding(named("39", "plastic", [named("3924", "cup")]), "toy"), "waste"),
    named("95", "toy"),
    excluding(other("99"), "waste"),
  ]
}

test "a note that doesn't apply changes nothing" {
  expect outcome(goods(), "plastic cup -toy -waste") == :filed("3924")
}

test "an excluded heading leaves the field to its rival, however well a subheading fits" {
  expect outcome(goods(), "plastic cup toy") == :filed("95")
}

test "nothing is filed beneath a note that might apply" {
  expect outcome(goods(), "plastic cup -toy") == between(["39", "99"], ["waste"])
}

test "a note rules a heading out even if its condition is unknown" {
  expect outcome(goods(), "toy") == :filed("95")
}

test "an excluded heading leaves the item to the catch-all" {
  headings: List<Heading> = [excluding(named("39", "plastic"), "toy"), other("99")]
  expect outcome(headings, "plastic toy") == :filed("99")
}

test "a catch-all's own notes bind it too" {
  expect outcome(goods(), "plastic -toy waste") == :no_heading(none)
  expect outcome(goods(), "-plastic -toy") == between(["99"], ["waste"])
}
