# filing
This package files an item under the right heading of a classification scheme, such as a customs
tariff, a records plan or a chart of expenses. You supply the headings, their conditions, their notes
and the terms that each branch defines. It works down one level at a time, and returns the code with
its reasoning, or the headings still in contention and the facts that would settle them.

Add it to a Stet project with `stet add DIR local/filing`, where DIR is this folder. It uses no files,
network or clock.

## Classifying an item
Build a `Scheme` once, and call `classify` for each item. An `Item` has flags, words and numbers.
**A fact that's left out is unknown, and not false.**

```stet
import local/filing { Definition, Heading, Item, Note, Outline, Scheme }

fn main() {
  scheme = Scheme(Outline {
    definitions: [Definition { term: "lavish", means: :number("amount", :over, 75) }],
    headings: [
      Heading {
        code: "10",
        title: "Meals",
        covers: :when(:word("kind", ["lunch", "dinner"])),
        notes: [Note { excludes: :term("lavish"), see: "20", text: "Banquets are entertainment" }],
      },
      Heading {
        code: "20",
        title: "Entertainment",
        covers: :when(:word("kind", ["show"])),
        subheadings: [
          Heading { code: "21", title: "Of clients", covers: :when(:flag("with_client")) },
          Heading { code: "29", title: "Other", covers: :other },
        ],
      },
      Heading { code: "90", title: "Sundries", covers: :other },
    ],
  })

  dinner = Item {}.word("kind", "dinner").number("amount", 120.50)
  match scheme.classify(dinner).outcome {
    :filed(code) => Console.print("Book it to {code}")
    :in_contention(open) => Console.print(
      "{open.codes.join(" or ")}? Missing: {open.missing.map(fact => "{fact}").join(", ")}"
    )
    :no_heading(_) | :circular(_) => Console.print("The scheme needs mending")
  }

  Console.print("{scheme.classify(dinner.flag("with_client", true))}")
}
```
```text
21 or 29? Missing: the flag with_client
Filed under 21
At the top:
  10 Meals: excluded by "Banquets are entertainment" ("lavish" applies; amount is 120.5)
  20 Entertainment: doesn't match (kind is "dinner")
  90 Sundries: passed over, as a last resort
  10 has to refer the item to 20
  So it goes to 20
Under 20:
  21 Of clients: fits (with_client is true)
  29 Other: passed over, as a last resort
  So it goes to 21
```

| `ruling.outcome` | What it means |
|-|-|
| `:filed(code)` | This is the item's heading. |
| `:in_contention(open)` | `open.codes` could still take it. Supply `open.missing` and ask again. If nothing is missing it's a tie, which a note or a tie-breaker can break, or you can start from the one that you pick. |
| `:no_heading(under)` | Everything under that heading was ruled out. |
| `:circular(referrals)` | These referrals send the item round in a circle. |

`ruling.reasoning` has each sibling's verdict, the facts and definitions behind it, the referrals that
were followed, and who beat whom in a tie-break. A ruling prints as text, and items and rulings work
with `json`. demo/main.stet is a second program, which reads its scheme from demo/tariff.json.

## Writing a scheme
| Part | What it says |
|-|-|
| `Heading` | `covers` is `:when(condition)`, or `:other` for a catch-all. It may have `notes`, `definitions` and `subheadings`, and for breaking ties a `rank`, a `share` and `tie_breakers`. |
| `Note` | Items that meet `excludes` are kept out of the heading and all that's beneath it. With `see`, those that matched the heading are sent to that code. |
| `Definition` | What a term means in this heading and beneath it, or in the whole outline. The nearest one counts. |
| `Condition` | `:flag(name)`, `:word(name, choices)`, `:number(name, comparison, limit)`, `:term(name)`, `:all_of(parts)`, `:any_of(parts)` or `:none_of(parts)`. |
| `Comparison` | `:under`, `:at_most`, `:exactly`, `:at_least` or `:over`. Numbers are exact decimals with six places. |

`Scheme(outline)` checks an `Outline`, and `Scheme.from_json(bytes)` reads one first. Both refuse a
repeated code, two catch-alls at one level, a referral to no heading, and a term that's undefined,
defined twice in one place or defined in a circle. They also refuse a list of tie-breakers that repeats
one or goes on after `:first` or `:last`, a share that repeats a name, and a catch-all with a share or
a rank other than 0.

### Things to watch for
- **A misspelled or blank word matches nothing, so it can get the catch-all's code.** "Plastic" and ""
  aren't "plastic", and the ruling looks like any other. Check your words before you classify, and leave
  out one that you don't know.
- **A referral's target can lose on share if it has none.** If 52 refers coated cotton to 59, and 59 has
  no `share`, a coated fabric of 95 cotton and 5 polyester goes to 55, by 5 against 0. Give the target,
  or the heading above it that's compared, a share or a rank.
- **A branch's definition doesn't reach a term that was built on it further up.** If the outline builds
  "canvas" on "heavy", and 52 defines "heavy" again, "canvas" under 52 still uses the outline's "heavy".
  Define "canvas" again there too.
- **A fact may be asked for that can't change the code.** If A covers `a`, and the catch-all beside it
  refers the item to A, `a` is asked for though the item gets A either way.

## How an item is filed
At each level, the contenders are the named siblings that aren't ruled out, and the headings that
their notes refer the item to. The catch-all gets its turn only if there are none. A contender that
lies within another beats it, and only tie-breakers decide between others. If a certain contender beats
every other, the item goes there, until it reaches a heading with no subheadings. It never goes back
to try another, even if nothing under the winner takes it.

A referral names its heading outright, so the item needn't meet the conditions of that heading or of
those above it, and it isn't compared with their siblings. Their notes still apply, and a catch-all
among them still gives way to a named sibling that fits.

A circle is reported if referrals turn the item aside in a ring, or bring it back to a level where it
has been compared. If missing facts could send it into a ring, it stays in contention and they're asked
for, even if just one heading would have won. If no heading could take it, the outcome is still
`no_heading`, and nothing is asked.

## Breaking ties
This scheme prefers the more specific heading, and then the fibre that weighs most. An even blend still
ties, so the caller picks cotton and starts from there.

```stet
import local/filing { Heading, Item, Outline, Scheme }

fn chapter(code: Text, title: Text, fibre: Text) -> Heading {
  Heading { code, title, covers: :when(:number(fibre, :over, 0)), share: [fibre] }
}

fn main() {
  scheme = Scheme(Outline {
    tie_breakers: [:rank, :share],
    headings: [
      Heading {
        ..chapter("52", "Cotton", "cotton"),
        subheadings: [
          Heading { code: "5208", title: "Light", covers: :when(:number("gsm", :at_most, 200)) },
          Heading { code: "5209", title: "Heavy", covers: :when(:number("gsm", :over, 200)) },
        ],
      },
      chapter("55", "Man-made fibres", "polyester"),
      Heading { code: "57", title: "Carpets", covers: :when(:flag("carpet")), rank: 1 },
    ],
  })

  cloth = Item {}.flag("carpet", false).number("gsm", 80)
  Console.print("{scheme.classify(cloth.number("cotton", 40).number("polyester", 60))}\n")

  even = cloth.number("cotton", 50).number("polyester", 50)
  Console.print("{scheme.classify(even).outcome}")
  Console.print("{scheme.classify_from("52", even)}")
}
```
```text
Filed under 55
At the top:
  52 Cotton: fits (cotton is 40)
  55 Man-made fibres: fits (polyester is 60)
  57 Carpets: doesn't match (carpet is false)
  55 beat 52 by share, 60 against 40
  So it goes to 55

In contention: 52, 55 (a tie)
Filed under 5208
Started at 52
Under 52:
  5208 Light: fits (gsm is 80)
  5209 Heavy: doesn't match (gsm is 80)
  So it goes to 5208
```

| Tie-breaker | Which sibling wins |
|-|-|
| `:rank` | The one with the higher `rank`, a whole number that may be negative and is 0 if it's left out. |
| `:share` | The one with the greater share, which is the exact sum of the item's numbers that its `share` names, or 0 if it names none. |
| `:first`, `:last` | The one that's written first, or last. |

The outline and any heading may have `tie_breakers`. A heading's list governs the levels beneath it,
and the nearest one counts. An empty list breaks no ties, and nor does a scheme with none. In JSON they
look like `"tie_breakers": ["rank", "share", "last"]`, `"rank": 1` and `"share": ["wool", "hair"]`.

Unless one lies within the other, two contenders are compared as the two siblings where their ways
from the top part, by that level's list. So when 9503 contends with chapter 55, only chapter 95's rank
and share count. If the list isn't empty, a named sibling beats a catch-all. Between named siblings, the
first tie-breaker that separates them decides. A comparison that reaches a share with a missing number
stops there, and the number is asked for.

## Starting from a heading
`scheme.classify_from(code, item)` starts at a heading that you already know, at any depth. It takes
your word that the item meets the conditions of that heading and of those above it, and doesn't compare
it with their siblings. From there it works down as usual. `ruling.started_at` has your code, and a code
that no heading has fails with `UnknownCode`.

**Your word doesn't outrank a note, or let a catch-all past a named sibling.** The item goes to your
heading as a referral would send it, and if missing facts could turn it aside, they're asked for first.
If it doesn't go straight there, `ruling.detour` says why, and where it went.

A tie never offers the heading that you started from, since that's reported as a circle. **A loop
through two different picks isn't detected:** if A leads to a tie that offers B, and B to one that
offers A, your program has to remember what it has picked.

## What's proved
These hold for every item and every outline that `Scheme(outline)` accepts, in each call that returns.
If you name a start, they take your word for its condition and those above it.

**The scheme is the one that you wrote** (src/written.stet).
- It has your headings, conditions, notes, definitions, ranks and shares in their places, and no others.
  No code is repeated, and no level has two catch-alls.
- A term means what its nearest definition says, and the nearest list of tie-breakers governs a level.
- A condition is true or false just when the item's facts settle it, part by part.

**The rules hold** (src/descent.stet and src/guarantees.stet).
- An item is filed only if it's known not to be excluded by any note of its heading, or of one above.
- It's filed at or beneath a catch-all only if all of that catch-all's named siblings are ruled out. If
  one of those may refer it elsewhere, it was compared among them first, unless you started at or
  beneath either that sibling or the catch-all.
- When the item moves on from a comparison, each named sibling that it leaves behind is ruled out or
  beaten in a tie-break. Neither depends on a sibling's subheadings.
- An item that has a code keeps it whatever facts are added.
- It also keeps it if you add tie-breakers to the end of the list that governs a level, or give a list
  to a level that none governed, and leave alone the ranks and shares that were in use. A list that
  overrides one from further up can change a code.
- Classifying always ends. A circle is reported when the item is sure to be led into a ring, or comes
  back to a level. Otherwise it's reported only if the item doesn't move on from a level where its start
  is a certain contender. Its referrals apply to the item, and lead in order back to where they began.

**The answer is the one that this page describes** (src/routes.stet and src/beats.stet).
- Unless it meets a circle, the item moves on from a level just when a heading wins there and no
  missing fact could send it into a ring, and it goes to that heading.
- `no_heading` means that nothing could take it from the place where it stopped.
- `open.codes` has just the headings that are contenders there, and that no certain one beats.
  `open.may_go_back_to_top` says the same of the top. Each condition is judged by itself, so a code may
  be listed that no facts could make the winner.
- For each named sibling in `open.codes`, `open.missing` has every fact that its condition and notes
  need, unless a referral is sure to send the item to it anyway.
- Each level of the reasoning has a finding for each sibling. Its verdict is true, and so are the facts
  and terms that it gives as grounds. An undecided named heading lists just the facts that it needs.
- Unless a ring cuts it short, each level has one defeat for each contender that a certain one beats in
  a tie-break, and no others. The winner is certain, and what's said to have decided it is true.

**A start works as this page describes** (src/approach.stet).
- A code is refused just when no heading has it, and the error or else the ruling names it. A ruling
  from the top names no start, and has no detour.
- The item goes straight to the start just when every note at or above it is known not to apply, and
  the named siblings of each catch-all there are ruled out. Otherwise the headings where it may end up
  are contenders, as in any comparison. Each level from there on is compared by the usual rules.
- No comparison of siblings ends in a tie that offers the start.

It isn't proved that no call panics. Indexes are checked as the package runs, and so is the start's
being certain when a tie offers it. The proof about terms relies on the claims of Stet's `graph` library.

## What's only tested
- The tests check that a sound outline is accepted, that faulty tie-breakers, ranks and shares are
  refused, and which error each fault gets.
- The proof about adding tie-breakers assumes that they don't change how the headings and terms are
  built, which is only tested.
- The rest of `open.missing` is only tested: the facts of referrals, rings, catch-alls and shares, and
  all that's asked on the way to a start. So it isn't proved that supplying it ends the comparison, that
  an empty one means a true tie, or that a contender or a ring hangs on each fact in it.
- The list of referrals in the reasoning is only tested, with their notes and what stopped each. So are
  the grounds of an undecided catch-all, and that a finding's grounds are enough and all relevant.
- The tests check that a circle is made of the very referrals that the item followed. They also check
  that offering the start makes a circle only if nothing is missing, and that no tie on the way to the
  start offers it.
- Detours are only tested. So is that any heading of a tie can be picked, and that an item gets the same
  comparisons beneath its start as if it had come straight down from the top.
- The tests check that the order of headings, notes and definitions decides nothing, except through
  `:first` and `:last`.
- JSON, the wording of rulings and errors, time and memory are only tested.

Besides examples, the tests draw random schemes, and try each on every item that can be made from a few
values of its facts, known or missing, from the top and from every heading. They compare the rulings
with plain models (tests/model.tests and tests/doubts.tests). The models and the claims are both
readings of this page, and neither has been compared with a real tariff's rulings.

## What's slow
Most large schemes are quick. Filing 10,000 items in 122,100 headings takes about half a second, with or
without tie-breakers, and less from starting headings. A ring of 100,000 referrals or a level of 100,000
siblings takes as long or less (test/large.stet). Asking about an item with no facts costs the most, in
a cross-referenced tariff with a catch-all at every level. With loading, 30,361 headings take about
0.2 s and 60 MB, and 122,100 take 1 to 3 s and 0.55 GB (test/no_facts.stet).

These cases are slow:
- Each item is tested against every definition in the scheme, which takes about 0.1 ms for each
  thousand.
- A term's missing facts are copied for each definition or note that uses it. For an item that lacks a
  term's 200 flags, 10,000 definitions that build on it take up to 0.1 s and 0.2 GB, even if the item
  meets none of them. A tariff whose 11,155 cross-references all use it takes about 1 s and 0.4 GB.
- A condition that's nested one part at a time, as in `c = :any_of([c, part])`, takes time by the square
  of its size: 0.4 s for 5,000 parts, and five minutes for 100,000. Write one flat list instead.
- Memory grows with the square of a chain's length in two cases: definitions that each add a missing
  fact to the one before, and referrals that all apply and fork at each step. Either takes up to about a
  gigabyte at 5,000 links.
- It also grows with the square of a level's width, if its headings are undecided and each refers to a
  different heading beneath its catch-all. That takes 60 MB for 1,500, and 0.6 GB for 5,000.
- Comparing contenders takes time in proportion to their number times the number of levels between
  them, which only shows if both are in the thousands. So does testing the headings at a level above a
  start, by their number times the start's depth.

## Fine points of catch-alls
To send some of a heading's items to the catch-all beside it, **put the note on that heading, and not
on one of its subheadings.** A subheading's note leaves the parent fitting, so the catch-all hands the
item back to it, and that's reported as a circle.

The notes of a catch-all's siblings get their turn before it does. So a referral that leads to or
through a catch-all counts as one to the catch-all's parent when both of these are so:
- A named sibling of the catch-all matches the item, and has a note that applies and names a heading
  that's neither the catch-all nor beneath it. If missing facts could make that so, they're asked for.
- The item hasn't been compared among those siblings, in this comparison or an earlier one. The top
  level always has been, for an item that came from there.

The notes and catch-alls above that catch-all still come first, and its own notes come after. The
reasoning gives the facts on which the sibling's note applies, and says that the catch-all gave way
to its parent.

## Fine points of starts
A start with no subheadings isn't always the item's code, and an item with few facts may be asked about
much of the scheme on its way there. If a note keeps it out and no referral takes it elsewhere, the
outcome is `no_heading` under your heading, even if the catch-all beside that would have taken it.

A referral can lead back to a level above your heading, which is then compared. Your word still stands,
so the heading on your way fits there with no grounds for its condition.

A catch-all at a level that you skipped doesn't wait for its siblings' notes, unless a note excludes the
item from the heading on your way there. So you can pick a catch-all from a tie.

If a catch-all at the top does wait, it gives way to the top itself, which the reasoning calls
`filing.top` ("the top"). `open.codes` only has headings' codes, so you can start from any of them. If
missing facts could send the item to the top, `open.may_go_back_to_top` is true, and there may be no
codes at all. It prints as "In contention: 99, or back to the top".
