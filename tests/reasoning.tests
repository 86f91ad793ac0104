// What a ruling says of each sibling and referral, and how it prints.

import filing { Condition, Definition, Heading, Item, Note, Outline, Scheme }
import ./helpers { excluding, flagged, named, other, referring, ruling }

test "the reasoning gives each sibling's verdict, and the facts and definitions that settled it" {
  plastics = Heading {
    code: "39",
    title: "Plastics",
    covers: :when(:word("material", ["plastic"])),
    notes: [Note { excludes: :term("toy"), see: "95", text: "Toys go in 95" }],
    definitions: [Definition { term: "toy", means: :any_of([:flag("doll"), :flag("for_play")]) }],
  }

  small = Heading { code: "9501", covers: :when(:number("kg", :under, 1)) }
  toys = named("95", "doll", [small, other("9509")])
  scheme = Scheme(Outline { headings: [plastics, toys, other("99")] })
  item = flagged("for_play -doll").word("material", "plastic").number("kg", 2.5)
  expect "{scheme.classify(item)}" == """
    Filed under 9509
    At the top:
      39 Plastics: excluded by "Toys go in 95" ("toy", as 39 defines it, applies; for_play is true)
      95: doesn't match (doll is false)
      99: passed over, as a last resort
      39 has to refer the item to 95
      So it goes to 95
    Under 95:
      9501: doesn't match (kg is 2.5)
      9509: fits
      So it goes to 9509
    """
}

test "a heading that fits rests on its whole condition and its notes" {
  heading = Heading { code: "A", covers: :when(:all_of([:flag("a"), :none_of([:flag("b")])])) }
  scheme = Scheme(Outline { headings: [excluding(heading, "x")] })
  expect scheme.classify(flagged("a -b -x -unused")).reasoning[0].findings[0].grounds
    == [:flag("a", true), :flag("b", false), :flag("x", false)]
}

test "a term that doesn't apply is said not to" {
  scheme = Scheme(Outline {
    headings: [Heading { code: "A", covers: :when(:term("toy")) }],
    definitions: [Definition { term: "toy", means: :flag("doll") }],
  })

  expect "{scheme.classify(flagged("-doll")).reasoning[0].findings[0]}"
    == `A: doesn't match ("toy" doesn't apply; doll is false)`
}

test "an open question shows what it's waiting for" {
  expect "{ruling([referring(named("A", "a"), "x", "B"), named("B", "b"), other("Z")], "a -b")}"
    == """
      In contention: A, B, Z (needs the flag x)
      At the top:
        A: undecided (the flag x is missing)
        B: doesn't match (b is false)
        Z: undecided (the flag x is missing)
        A may refer the item to B
      """
}

test "a referral that leads nowhere shows what stopped it" {
  closed = excluding(named("B", "b", [other("B9")]), "y")
  expect "{ruling([referring(named("A", "a"), "x", "B9"), closed], "a x y -b")}" == """
    No heading takes the item
    At the top:
      A: excluded by "x" (x is true)
      B: doesn't match (b is false)
      A has to refer the item to B9, but it's stopped at B: excluded (y is true)
    """
}

test "a circle comes with the referrals that led to it" {
  headings: List<Heading> = [
    referring(named("A", "a"), "x", "B"),
    referring(named("B", "b"), "x", "B"),
  ]
  expect "{ruling(headings, "a b x")}" == """
    Circular referrals: B to B
    At the top:
      A: excluded by "x" (x is true)
      B: excluded by "x" (x is true)
      A has to refer the item to B, but it's stopped at B: excluded by "x" (x is true)
    """
}

test "a tie and an empty branch are put in words" {
  expect "{ruling([named("A", "a"), named("B", "a")], "a")}".starts_with(
    "In contention: A, B (a tie)\n"
  )
  expect "{ruling([other("Z", [named("Z1", "a")])], "-a")}".starts_with(
    "No heading under Z takes the item\n"
  )
}

test "a missing word or number is named as such" {
  both: Condition = :all_of([:word("kind", ["show"]), :number("kg", :over, 1)])
  expect "{ruling([Heading { code: "A", covers: :when(both) }], "")}" == """
    In contention: A (needs the word kind, the number kg)
    At the top:
      A: undecided (the word kind is missing; the number kg is missing)
    """
}

test "a catch-all that a referral can't enter gives way to its sibling" {
  toys = named("B", "b", [named("B1", "doll"), other("B9")])
  expect "{ruling([referring(named("A", "a"), "x", "B9"), toys], "a x -b doll")}" == """
    Filed under B1
    At the top:
      A: excluded by "x" (x is true)
      B: doesn't match (b is false)
      A has to refer the item to B9, but it's stopped at B9: passed over, as a last resort
      B9 has to give way to B1
      So it goes to B1
    """
}

test "two referrals to one heading are both in the reasoning" {
  headings: List<Heading> = [
    referring(named("A", "a"), "x", "C"),
    referring(named("B", "b"), "x", "C"),
    named("C", "c"),
  ]

  expect "{ruling(headings, "x -c")}" == """
    In contention: C (needs the flag a, the flag b)
    At the top:
      A: excluded by "x" (x is true)
      B: excluded by "x" (x is true)
      C: doesn't match (c is false)
      A may refer the item to C
      B may refer the item to C
    """
  expect "{ruling(headings, "a b x -c")}".ends_with(
    "A has to refer the item to C\n  B has to refer the item to C\n  So it goes to C"
  )
}

test "an item's word can't pass for more of the reasoning" {
  meals = Heading { code: "A", covers: :when(:word("kind", ["lunch"])) }
  item = Item {}.word("kind", "café\")\n  So it goes to A")
  expect "{Scheme(Outline { headings: [meals, other("Z")] }).classify(item)}".lines() == [
    "Filed under Z",
    "At the top:",
    `  A: doesn't match (kind is "café\")\n  So it goes to A")`,
    "  Z: fits",
    "  So it goes to Z",
  ]
}
