// Asks about an item with no facts in large schemes with catch-alls, within limits on time and
// memory. The process's peak never falls, so the cases with the lower limit come first.

import filing { Contention, Heading, Item, Outline, Scheme }
import unix { Process }
import ../tests/tariffs { Shape, Tariff }

data Limits { time: Duration, megabytes: Int }
data Missed { case: Text, why: Text }

// The time that this process has run for, which other work on the machine doesn't add to, and its
// peak of memory.
fn usage() -> Limits {
  :ok(user, system, peak) = Process.resource_usage() else panic("a process knows its own usage")
  Limits { time: Duration.from_ms((user + system) / 1000), megabytes: peak / 1_000_000 }
}

fn check(
  case: Str,
  limits: Limits,
  is_right: fn() -> Bool fails filing.SchemeError | filing.UnknownCode,
) {
  before = usage()
  if not is_right() { fail Missed { case, why: "the answer is wrong" } }
  after = usage()
  time = after.time - before.time
  cost = "{time}, {after.megabytes} MB"
  if time >= limits.time or after.megabytes >= limits.megabytes { fail Missed { case, why: cost } }
  Console.print("{case}: {cost}")
}

// For each level, how many siblings it has and how many notes each of them has. The last sibling is
// a catch-all, and the notes' targets are spread over all of the headings.
fn cross_referenced(levels: [(Size, Size)]) -> Scheme {
  shapes = levels.map(((siblings, notes_each)) => Shape { named: siblings - 1, notes_each })
  var notes = 0
  headings = Tariff { levels: shapes }.headings((_, codes) => {
    notes += 1
    codes[7919 * notes % codes.size]
  })

  Scheme(Outline { headings })
}

// The item starts at this chapter, or else comes from the top.
fn ask(levels: [(Size, Size)], chapter: Str?) -> Contention? {
  scheme = cross_referenced(levels)
  ruling = if chapter is some(code) {
    scheme.classify_from(code, Item {})
  } else {
    scheme.classify(Item {})
  }

  if ruling.outcome is :in_contention(open) { open } else { none }
}

fn chapters_beside(catch_all: Str, subheadings: [Heading]) -> List<Heading> {
  named = List.filled_by(2000, n => {
    Heading { code: "{catch_all}-{n}", covers: :when(:flag("{catch_all}-{n}")) }
  })

  named + [Heading { code: catch_all, covers: :other, subheadings }]
}

fn main() {
  tariff: List<(Size, Size)> = [(97, 15), (12, 2), (5, 1), (4, 0)]
  small = Limits { time: 2s, megabytes: 500 }
  check("30,361 headings from the top", small, () => {
    ask(tariff, none) is some(open) and open.codes.size == 15_249 and open.missing.size == 18_172
  })

  check("30,361 headings from a chapter", small, () => {
    ask(tariff, "5") is some(open)
      and open.codes.size == 15_249
      and open.may_go_back_to_top
      and open.missing.size == 18_171
  })

  check("a catch-all within a catch-all", small, () => {
    scheme = Scheme(Outline { headings: chapters_beside("Z", chapters_beside("ZZ", [])) })
    scheme.classify_from("ZZ", Item {}).outcome is :in_contention(open)
      and open.codes.size == 4001
      and open.missing.size == 4000
  })

  larger: List<(Size, Size)> = [(100, 15), (20, 2), (10, 1), (5, 1)]
  large = Limits { time: 10s, megabytes: 2000 }
  check("122,100 headings from the top", large, () => ask(larger, none) is not none)
  check("122,100 headings from a chapter", large, () => ask(larger, "5") is not none)
}
