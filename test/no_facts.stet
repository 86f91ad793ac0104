// Asks about an item with no facts in large schemes with catch-alls, within limits on time and
// memory. The process's peak never falls, so the cases with the lower limit come first.

import filing { Contention, Heading, Item, Note, Outline, Scheme }
import unix { Process }

data Limits { time: Duration, megabytes: Int }
data Missed { case: Text, why: Text }

// The time that this process has run for, which other work on the machine doesn't add to, and its
// peak of memory.
fn usage() -> Limits {
  :ok(user, system, peak) = Process.resource_usage() else panic("a process knows its own usage")
  Limits { time: Duration.from_ms((user + system) / 1000), megabytes: peak / 1_000_000 }
}

fn check(
  case: Str,
  limits: Limits,
  is_right: fn() -> Bool fails filing.SchemeError | filing.UnknownCode,
) {
  before = usage()
  if not is_right() { fail Missed { case, why: "the answer is wrong" } }
  after = usage()
  time = after.time - before.time
  cost = "{time}, {after.megabytes} MB"
  if time >= limits.time or after.megabytes >= limits.megabytes { fail Missed { case, why: cost } }
  Console.print("{case}: {cost}")
}

// For each level, how many siblings it has and how many notes each of them has. The last sibling is
// a catch-all.
data Tariff { levels: List<(Int, Int)> }

// The number of headings at this level and beneath it, under one parent.
fn Tariff.size(self, level: Int = 0) -> Int {
  var size = 0
  for (siblings, _) in reverse @levels[level..] { size = siblings * (1 + size) }

  size
}

data Counts { headings: Int = 0, notes: Int = 0 }

// A heading's code is its number in written order.
fn Tariff.headings(self, level: Int, edit counts: Counts) -> List<Heading> {
  (siblings, notes) = @levels.get(level) else return []
  List.filled_by(siblings, position => {
    code = "{counts.headings}"
    counts.headings += 1
    Heading {
      code,
      covers: if position == siblings - 1 { :other } else { :when(:flag(code)) },
      notes: List.filled_by(notes, _ => {
        counts.notes += 1
        Note { excludes: :flag("note {counts.notes}"), see: "{7919 * counts.notes % @size()}" }
      }),
      // allow(may-not-terminate): it stops at the end of the levels.
      subheadings: @headings(level + 1, edit counts),
    }
  })
}

// The chapters are counted from 1, and none starts from the top.
fn Tariff.ask(self, chapter: Int?) -> Contention? {
  var counts = Counts {}
  scheme = Scheme(Outline { headings: @headings(0, edit counts) })
  ruling = if chapter is some(n) {
    scheme.classify_from("{(n - 1) * (1 + @size(1))}", Item {})
  } else {
    scheme.classify(Item {})
  }

  if ruling.outcome is :in_contention(open) { open } else { none }
}

fn chapters_beside(catch_all: Str, subheadings: [Heading]) -> List<Heading> {
  named = List.filled_by(2000, n => {
    Heading { code: "{catch_all}-{n}", covers: :when(:flag("{catch_all}-{n}")) }
  })

  named + [Heading { code: catch_all, covers: :other, subheadings }]
}

fn main() {
  tariff = Tariff { levels: [(97, 15), (12, 2), (5, 1), (4, 0)] }
  small = Limits { time: 2s, megabytes: 500 }
  check("30,361 headings from the top", small, () => {
    tariff.ask(none) is some(open) and open.codes.size == 15_249 and open.missing.size == 18_172
  })

  check("30,361 headings from a chapter", small, () => {
    tariff.ask(6) is some(open)
      and open.codes.size == 15_249
      and open.may_go_back_to_top
      and open.missing.size == 18_171
  })

  check("a catch-all within a catch-all", small, () => {
    scheme = Scheme(Outline { headings: chapters_beside("Z", chapters_beside("ZZ", [])) })
    scheme.classify_from("ZZ", Item {}).outcome is :in_contention(open)
      and open.codes.size == 4001
      and open.missing.size == 4000
  })

  larger = Tariff { levels: [(100, 15), (20, 2), (10, 1), (5, 1)] }
  large = Limits { time: 10s, megabytes: 2000 }
  check("122,100 headings from the top", large, () => larger.ask(none) is not none)
  check("122,100 headings from a chapter", large, () => larger.ask(6) is not none)
}
