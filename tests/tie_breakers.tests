// How ranks, shares and the order of headings break a tie.

import filing { Contention, Heading, Item, Number, Outcome, Outline, TieBreaker }
import ./fabrics { blend, fabric, made_of, tariff, with_toys }
import ./helpers { between, excluding, flagged, named, other, outcome_in, referring }

test "a blend is filed under the fibre that weighs most, or else the last" {
  expect outcome_in(tariff(), blend()) == :filed("52")
  expect outcome_in(tariff(), fabric(cotton: 50, polyester: 50)) == :filed("55")
  expect outcome_in(tariff(), fabric(wool: 25, hair: 15, cotton: 35, polyester: 25)) == :filed("51")
}

test "shares are added exactly, however large" {
  expect outcome_in(tariff(), fabric(wool: 0.1, hair: 0.2, cotton: 0.3)) == :filed("52")
  vast: Number = 9_000_000_000_000
  expect outcome_in(tariff(), fabric(wool: vast, hair: vast, cotton: vast)) == :filed("51")
}

test "a list that runs out leaves a tie, without the headings that it beat" {
  item = fabric(wool: 20, cotton: 40, polyester: 40)
  expect outcome_in(Outline { ..tariff(), tie_breakers: [:rank, :share] }, item)
    == between(["52", "55"])
  expect outcome_in(Outline { ..tariff(), tie_breakers: [] }, item) == between(["51", "52", "55"])
}

test "a certain heading beats those that hang on missing facts, but isn't beaten by them" {
  expect outcome_in(tariff(), flagged("carpet")) == :filed("57")
  var item = blend()
  _ = item.flags.swap_remove("carpet")
  expect outcome_in(tariff(), item) == between(["52", "57"], ["carpet"])
}

test "a rank doesn't get a heading past its own notes" {
  var outline = tariff()
  outline.headings[3] = excluding(outline.headings[3], "bath_mat")
  carpet = blend().flag("carpet", true)
  expect outcome_in(outline, carpet.flag("bath_mat", true)) == :filed("52")
  expect outcome_in(outline, carpet) == between(["52", "57"], ["bath_mat"])
}

test "a referral's target is compared as the heading where its way parts from its rival's" {
  toy = blend().flag("toy", true)
  expect outcome_in(with_toys(rank: 0), toy) == :filed("55")
  expect outcome_in(with_toys(rank: 1), toy) == :filed("9503")
}

test "a referral's target loses on share if it has none" {
  headings: List<Heading> = [
    referring(made_of("52", ["cotton"]), "coated", "59"),
    made_of("55", ["polyester"]),
    named("59", "coated"),
  ]

  item = flagged("coated").number("cotton", 95).number("polyester", 5)
  expect outcome_in(Outline { headings, tie_breakers: [:share] }, item) == :filed("55")
}

fn with_finishes(tie_breakers: List<TieBreaker>?) -> Outline {
  var outline = tariff()
  outline.headings[1].subheadings = [named("5201", "dyed"), named("5202", "printed")]
  outline.headings[1].tie_breakers = tie_breakers
  outline
}

fn finished(take item: Item) -> Item { item.flag("dyed", true).flag("printed", true) }

test "the nearest list governs the levels beneath its heading" {
  expect outcome_in(with_finishes(none), finished(blend())) == :filed("5202")
  expect outcome_in(with_finishes([:first]), finished(blend())) == :filed("5201")
  expect outcome_in(with_finishes([:first]), finished(fabric(cotton: 50, polyester: 50)))
    == :filed("55")
  expect outcome_in(with_finishes([]), finished(blend())) == between(["5201", "5202"])
}

test "a beaten heading gets no second turn" {
  expect outcome_in(with_finishes(none), blend().flag("dyed", false).flag("printed", false))
    == :no_heading("52")
}

test "a named sibling beats a catch-all, if their level has any tie-breaker" {
  from = referring(referring(named("A", "a"), "toy", "9503"), "toy", "9509")
  var games = named("95", "game", [named("9503", "doll"), other("9509")])
  item = flagged("a toy -game -doll")
  expect outcome_in(Outline { headings: [from, games], tie_breakers: [:last] }, item)
    == :filed("9503")
  games.tie_breakers = []
  expect outcome_in(Outline { headings: [from, games], tie_breakers: [:last] }, item)
    == between(["9503", "9509"])
}

test "a ring that a beaten heading starts still holds the item back, or is reported" {
  outline = Outline {
    headings: [
      named("C", "c"),
      referring(named("A", "a"), "toy", "B"),
      referring(named("B", "b"), "toy", "A"),
    ],
    tie_breakers: [:first],
  }

  expect outcome_in(outline, flagged("c -toy")) == :filed("C")
  expect outcome_in(outline, flagged("c toy -b")) == between(["C"], ["a"])
  expect outcome_in(outline, flagged("c toy a -b")) is :circular(_)
}

test "a sibling's note has had its turn if the heading that it names is beaten" {
  toys = named("95", "toy", [
    referring(named("9503", "doll"), "antique", "97"),
    referring(named("9504", "game"), "antique", "9509"),
    other("9509"),
  ])

  outline = Outline { headings: [toys, named("97", "art")], tie_breakers: [:first] }
  expect outcome_in(outline, flagged("toy doll game antique -art")) == :filed("9509")
}

fn awaiting(codes: List<Text>, numbers: [Text]) -> Outcome {
  :in_contention(Contention { codes, missing: numbers.map(name => :number(name)) })
}

test "the number at which a comparison stops is asked for" {
  var item = fabric(wool: 30, cotton: 40)
  _ = item.numbers.swap_remove("hair")
  expect outcome_in(tariff(), item) == awaiting(["51", "52"], ["hair"])
  expect outcome_in(tariff(), item.number("hair", 10)) == :filed("52")
  expect outcome_in(tariff(), item.number("hair", 10.000001)) == :filed("51")
}

// It covers the items with the flag of its own name, and its share is the number of that name.
fn weighed(code: Str, rank: Int = 0) -> Heading {
  Heading { ..named(code, code), rank, share: [code] }
}

test "both headings' numbers are asked for, and not those of one that's beaten" {
  headings: List<Heading> = [weighed("A"), weighed("B"), weighed("C", rank: -1)]
  expect outcome_in(Outline { headings, tie_breakers: [:rank, :share] }, flagged("A B C"))
    == awaiting(["A", "B"], ["A", "B"])
  expect outcome_in(Outline { headings, tie_breakers: [:share, :rank] }, flagged("A B C"))
    == awaiting(["A", "B", "C"], ["A", "B", "C"])
}

test "a share isn't asked for if no comparison gets as far as it" {
  outline = Outline {
    headings: [weighed("A"), weighed("B", rank: 1), other("Z")],
    tie_breakers: [:rank, :share],
  }

  expect outcome_in(outline, flagged("A")) == between(["A", "B"], ["B"])
  expect outcome_in(outline, flagged("-B")) == between(["A", "Z"], ["A"])
}

test "a heading that lacks a number doesn't keep the others from beating one another" {
  var headings: List<Heading> = [weighed("A"), weighed("B"), weighed("C")]
  if each(false, true) { headings.reverse() }
  item = flagged("A B C").number("B", 1).number("C", 2)
  expect outcome_in(Outline { headings, tie_breakers: [:share, :last] }, item)
    == awaiting(headings.map(heading => heading.code).filter(code => code != "B"), ["A"])
}
