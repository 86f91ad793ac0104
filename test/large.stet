// Classifies against schemes that are larger, wider, deeper and more tangled than real ones.

import filing { Condition, Definition, Heading, Item, Note, Outcome, Outline, Scheme }
import filing { TieBreaker }
import random
import ../tests/tariffs { Shape, Tariff }

data WrongAnswer { scheme: Text }

fn check(name: Str, is_right: fn() -> Bool fails filing.SchemeError | filing.UnknownCode) {
  start = Clock.monotonic()
  if not is_right() { fail WrongAnswer { scheme: name } }
  Console.print("{name}: {Clock.monotonic() - start}")
}

const fan_outs: List<Int> = [100, 20, 10, 5]

// Each heading covers one value of its level's number, by way of a term that's defined in the
// chapter. Every chapter sends toys to chapter 0, and the last heading of each level is a
// catch-all.
fn tariff_headings(parent: Str, level: Int) -> List<Heading> {
  count = fan_outs.get(level) else return []
  List.filled_by(count, n => {
    code = "{parent}.{n}"
    condition: Condition = :all_of([:number("{level}", :exactly, filing.Number(n)), :term("goods")])
    var heading = Heading {
      code,
      covers: if n == count - 1 { :other } else { :when(condition) },
      // allow(may-not-terminate): it stops at the end of fan_outs.
      subheadings: tariff_headings(code, level + 1),
    }

    if level == 0 {
      heading.definitions.push(Definition { term: "goods", means: :flag("goods") })
      if n > 0 {
        heading.notes.push(Note { excludes: :flag("toy"), see: ".0" })
      }
    }

    heading
  })
}

fn tariff_is_right(tie_breakers: [TieBreaker]) -> Bool {
  scheme = Scheme(Outline { headings: tariff_headings("", 0), tie_breakers })
  for n in 0..10_000 {
    is_toy = n % 7 == 0
    var item = Item {}.flag("goods", true).flag("toy", is_toy), expected = ""
    for level, count in fan_outs {
      value = n / (level + 1) % count
      item.numbers["{level}"] = filing.Number(value)
      expected += ".{if is_toy and level == 0 { 0 } else { value }}"
    }

    if scheme.classify(item).outcome != :filed(expected) { return false }
  }

  true
}

const size = 100_000

fn outcome(headings: [Heading], item: Item, tie_breakers: [TieBreaker] = []) -> Outcome {
  Scheme(Outline { headings, tie_breakers }).classify(item).outcome
}

// Every heading matches, and refers to the next. The last refers to the first, if there's a circle.
fn chain(is_circle: Bool) -> List<Heading> {
  List.filled_by(size, n => Heading {
    code: "{n}",
    covers: :when(:all_of([])),
    notes: if n < size - 1 or is_circle {
      [Note { excludes: :all_of([]), see: "{(n + 1) % size}" }]
    } else {
      []
    },
  })
}

// Any heading may be the one that matches, so the end of the chain hangs on every flag.
fn doubtful_chain(is_circle: Bool) -> List<Heading> {
  var headings = chain(is_circle)
  for n, edit heading in headings { heading.covers = :when(:flag("{n}")) }
  headings
}

// Nothing is known, so each of a tariff's 11,155 cross-references may apply, and lead to more.
fn tangled_tariff() -> List<Heading> {
  var rng = random.new(1)
  levels: List<Shape> = [
    Shape { named: 97, notes_each: 15, has_catch_all: false },
    Shape { named: 49, notes_each: 2 },
  ]

  Tariff { levels }.headings((_, _) => "{rng.below(97)}.{rng.below(50)}")
}

fn open_siblings() -> List<Heading> {
  named = List.filled_by(size, n => Heading { code: "{n}", covers: :when(:flag("{n}")) })
  named + [Heading { code: "other", covers: :other }]
}

// The item may be sent to a catch-all, and each of its siblings may have a note that comes first.
fn disputed_catch_all() -> List<Heading> {
  var siblings = open_siblings()
  for edit sibling in siblings[..size] {
    sibling.notes.push(Note { excludes: :flag("note to {sibling.code}"), see: "elsewhere" })
  }

  [
    Heading {
      code: "from",
      covers: :when(:all_of([])),
      notes: [Note { excludes: :all_of([]), see: "other" }],
    },
    Heading { code: "parent", covers: :when(:any_of([])), subheadings: siblings },
    Heading { code: "elsewhere", covers: :when(:any_of([])) },
  ]
}

fn nested(depth: Int) -> List<Heading> {
  var headings = List<Heading>()
  for n in reverse 1..=depth {
    headings = [Heading { code: "{n}", covers: :other, subheadings: headings }]
  }

  headings
}

// Every sibling fits, and has a number of its own as its share.
fn tied_siblings() -> List<Heading> {
  List.filled_by(size, n => Heading { code: "{n}", covers: :when(:all_of([])), share: ["{n}"] })
}

fn ones() -> Item {
  var item = Item {}
  for n in 0..size { item.numbers["{n}"] = 1 }

  item
}

// The first sibling's share has every number, and each of the others is compared with it.
fn one_long_share() -> List<Heading> {
  var headings = tied_siblings()
  headings[0].share = headings.map(heading => heading.code)
  headings
}

// Each level has a tie, which the heading that leads on down wins by coming last.
fn nested_ties(depth: Int) -> List<Heading> {
  var headings = List<Heading>()
  for n in reverse 1..=depth {
    var level: List<Heading> = [Heading { code: "not {n}", covers: :when(:all_of([])) }]
    level.push(Heading { code: "{n}", covers: :when(:all_of([])), subheadings: headings })
    headings = level
  }

  headings
}

fn check_tie_breakers() {
  usual: List<TieBreaker> = [:rank, :share, :last]
  check("10,000 items in 122,100 headings with tie-breakers", () => tariff_is_right(usual))
  check("a wide tie with no tie-breakers", () => {
    outcome(tied_siblings(), ones()) is :in_contention(open) and open.codes.size == size
  })

  check("a wide tie that the last one wins", () => {
    outcome(tied_siblings(), ones(), [:share, :last]) == :filed("{size - 1}")
  })

  check("a wide tie that stays one", () => {
    outcome(tied_siblings(), ones(), [:share]) is :in_contention(open)
      and open.codes.size == size
      and open.missing.is_empty()
  })

  check("a wide tie with every share missing", () => {
    outcome(tied_siblings(), Item {}, usual) is :in_contention(open) and open.missing.size == size
  })

  check("a wide tie with one long share", () => {
    outcome(one_long_share(), ones(), usual) == :filed("0")
  })

  check("a tangled tariff with tie-breakers and nothing known", () => {
    outcome(tangled_tariff(), Item {}, usual) == outcome(tangled_tariff(), Item {})
  })

  check(
    "a deep scheme of ties",
    () => outcome(nested_ties(5_000), Item {}, usual) == :filed("5000"),
  )
}

fn outcome_from(code: Str, headings: [Heading], item: Item) -> Outcome {
  Scheme(Outline { headings }).classify_from(code, item).outcome
}

// Each item starts at a heading of the third level, and gives only what's asked beneath it.
fn tariff_is_right_from_starts() -> Bool {
  scheme = Scheme(Outline { headings: tariff_headings("", 0) })
  for n in 0..10_000 {
    start = ".{n % 99}.{n % 19}.{n % 9}"
    item = Item {}.flag("goods", true).flag("toy", false).number("3", filing.Number(n % 5))
    if scheme.classify_from(start, item).outcome != :filed("{start}.{n % 5}") { return false }
  }

  true
}

fn check_starts() {
  check("10,000 items from their starts in 122,100 headings", () => tariff_is_right_from_starts())
  check("a start on a long chain", () => {
    outcome_from("0", chain(false), Item {}) == :filed("{size - 1}")
  })

  check("a start on a long circle", () => {
    outcome_from("0", chain(true), Item {}) is :circular(hops) and hops.size == size
  })

  check("a start at a wide level's catch-all with nothing known", () => {
    outcome_from("other", disputed_catch_all(), Item {}) is :in_contention(open)
      and open.missing.size == 2 * size
  })

  check("a start in a tangled tariff with nothing known", () => {
    outcome_from("50.7", tangled_tariff(), Item {}) is :in_contention(open)
      and open.missing.has(:flag("note 14 to 50"))
  })

  check("a deep start", () => outcome_from("4999", nested(5_000), Item {}) == :filed("5000"))
}

fn main() {
  check("10,000 items in 122,100 headings", () => tariff_is_right([]))
  check("a long chain", () => outcome(chain(false), Item {}) == :filed("{size - 1}"))
  check(
    "a long circle",
    () => outcome(chain(true), Item {}) is :circular(hops) and hops.size == size,
  )
  check("a wide level with nothing known", () => {
    outcome(open_siblings(), Item {}) is :in_contention(open) and open.missing.size == size
  })

  check("a long chain with nothing known", () => {
    outcome(doubtful_chain(false), Item {}) is :in_contention(open) and open.missing.size == size
  })

  check("a long circle with nothing known", () => {
    headings = doubtful_chain(true) + [Heading { code: "other", covers: :other }]
    outcome(headings, Item {}) is :in_contention(open)
      and open.codes == ["other"]
      and open.missing.size == size
  })

  check("a tangled tariff with nothing known", () => {
    outcome(tangled_tariff(), Item {}) is :in_contention(open)
      and every chapter in 0..97 { open.missing.has(:flag("note 14 to {chapter}")) }
  })

  check("a referral to a wide level's catch-all with nothing known", () => {
    outcome(disputed_catch_all(), Item {}) is :in_contention(open) and open.missing.size == 2 * size
  })

  check("a deep scheme", () => outcome(nested(5_000), Item {}) == :filed("5000"))
  check_tie_breakers()
  check_starts()
}
