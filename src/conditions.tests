import ../tests/helpers { outcome_in }
import ./outline { Heading, Outline }
import ./truth { Fact }

fn evaluate(condition: Condition, item: Item) -> Truth {
  Subject { item, terms: [] }.meets(Clause { condition })
}

fn waiting_for(facts: [Fact]) -> Truth { :unknown(Set.of(facts)) }

test "a number is compared exactly, on both sides of its limit" {
  cases: List<(Comparison, List<Truth>)> = [
    (:under, [:yes, :no, :no]),
    (:at_most, [:yes, :yes, :no]),
    (:exactly, [:no, :yes, :no]),
    (:at_least, [:no, :yes, :yes]),
    (:over, [:no, :no, :yes]),
  ]

  weights: List<Number> = [0.299999, 0.3, 0.300001]
  for (comparison, expected) in cases {
    condition: Condition = :number("kg", comparison, 0.3)
    expect weights.map(kg => evaluate(condition, Item {}.number("kg", kg))) == expected
  }
}

test "a word has to be one of the choices, as it's spelled" {
  metal: Condition = :word("material", ["iron", "tin"])
  expect evaluate(metal, Item {}.word("material", "tin")) == :yes
  expect evaluate(metal, Item {}.word("material", "Tin")) == :no
  expect evaluate(metal, Item {}) == waiting_for([:word("material")])
}

test "a misspelled or blank word gets the catch-all's code" {
  plastics = Heading { code: "39", covers: :when(:word("material", ["plastic"])) }
  catch_all = Heading { code: "99", covers: :other }
  item = Item {}.word("material", each("Plastic", ""))
  expect outcome_in(Outline { headings: [plastics, catch_all] }, item) == :filed("99")
}

test "a fact of the wrong kind is still missing" {
  expect evaluate(:number("kg", :over, 1), Item {}.word("kg", "2")) == waiting_for([:number("kg")])
}

test "a missing fact matters only if the others leave the question open" {
  parts: List<Condition> = [:flag("a"), :flag("b")]
  given = each("a", "b")
  other = waiting_for([:flag(if given == "a" { "b" } else { "a" })])
  with_true = Item {}.flag(given, true)
  with_false = Item {}.flag(given, false)
  expect evaluate(:all_of(parts), with_true) == other
  expect evaluate(:all_of(parts), with_false) == :no
  expect evaluate(:any_of(parts), with_true) == :yes
  expect evaluate(:any_of(parts), with_false) == other
  expect evaluate(:none_of(parts), with_true) == :no
  expect evaluate(:none_of(parts), with_false) == other
  expect evaluate(:all_of(parts), Item {}) == waiting_for([:flag("a"), :flag("b")])
}

test "only the facts of the open parts are asked for" {
  condition: Condition = :any_of([:all_of([:flag("a"), :flag("b")]), :flag("c")])
  expect evaluate(condition, Item {}.flag("b", false)) == waiting_for([:flag("c")])
}

expect evaluate(:all_of([]), Item {}) == :yes
expect evaluate(:any_of([]), Item {}) == :no
expect evaluate(:none_of([]), Item {}) == :yes
