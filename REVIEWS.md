# Reviews

## 2027-01-09, at f645aa4
**No bug was found.** Six cases are left for the owner to decide.

### What was tried
All of it went through a built caller that reads schemes and items from JSON.
- 1.2 million questions to 8,000 random schemes of up to four levels, with facts missing, from the top
  and from any heading. Reversing the headings and notes changed no outcome. Supplying `open.missing`
  always ended that comparison, a tie stayed a tie with more facts, and any heading of a tie could be
  picked. Every ruling read back from JSON unchanged.
- Repeated, null and misspelled JSON fields, empty and non-ASCII codes, numbers with too many places,
  the extreme numbers and ranks, and negative shares. Each was read exactly, or refused.
- 100,000 tied siblings, 240 nested levels, tariffs of up to 122,100 headings, and README.md's three
  examples. The gigabyte cases under "What's slow" cost about what it says.

### For the owner to decide, worst first
1. **An item with few facts can take gigabytes, if a cross-referenced tariff has a catch-all chapter.**
   "What's slow" doesn't name this case. In these schemes each heading and each note has a flag of its
   own, each note refers to a heading at any depth, and the last subheading of each level is a
   catch-all. The figures are for one `classify` of an item with no facts.

   | Siblings at each level | Notes on each heading, by level | Last chapter is named | It's a catch-all |
   |-|-|-|-|
   | 97, 50 | 15, 2 | 0.2 s, 84 MB | 1.2 s, 0.5 GB |
   | 97, 12, 5, 4 | 15, 2, 1, 0 | 0.5 s, 0.3 GB | 3.7 s, 1.8 GB |
   | 100, 20, 10, 5 | 15, 2, 1, 1 | 8 s, 3.2 GB | stopped by hand at 12 GB, after 22 s |

   Starting at one chapter of the last scheme took 13 s and 8.3 GB. So too, with no notes at all,
   starting at a catch-all inside a catch-all, each with 2,000 undecided siblings, took 3 s and 1.5 GB.
2. **Starting at a catch-all skips a sibling's "see" note, and the ruling doesn't say so** (NOTES.md's
   second question). 9503 covers `doll` and excludes `leather`, see 42, and 9509 is the catch-all beside
   it. A leather doll gets 42 from the top, but from 9509 the whole ruling is "Filed under 9509, Started
   at 9509". A doll that isn't leather is moved from 9509 to 9503, so only one of the two wrong starts
   is put right.
3. **Carrying on from a heading that a referral led to can lose the item its code.** 39 covers `plastic`
   and excludes `toy`, see 95. 95 covers `play`, and has 9503 (`doll`) and 9504 (`game`). Under 9503,
   950310 covers and excludes `worn`, see 99, the catch-all chapter. An item is `plastic`, `toy`, `doll`
   and `worn`, and not `play` or `game`. From the top it passes through 9503 and gets 99. From 9503 it's
   "Circular referrals: 950310 to 99, 99 to 95", since the caller is taken to say that it meets 95's
   condition. With `game` true it ties between 9503 and 9504, and picking 9503 gives the same tie again.
4. **A start can still ask about the whole tariff** (NOTES.md's first question), which the ticket wanted
   to avoid. In the first scheme of the table, with its catch-all chapter, an item with no facts that
   starts at the sixth chapter is in contention among 4,948 codes, with 16,003 facts missing. One of the
   codes is "the top", which `classify_from` refuses.
5. **A start can give `no_heading` where the catch-all beside it would take the item.** 5512 covers
   `dyed` and excludes `coated`, with no referral, and 5599 is the catch-all. A dyed, coated item gets
   5599 from 55. From 5512, which has no subheadings, it's "No heading under 5512 takes the item".
6. **Two kinds of circle go unreported,** as README.md and NOTES.md allow.
   - A covers `a`, B covers `b`, and each excludes `x`, see the other. An item with only `x` gets "No
     heading takes the item", and isn't asked for `a`, which would show the ring.
   - A1 says "see B", B's only subheading says "see A", and A2 fits. The item ties between A2 and B, and
     picking B gives that same tie every time.

## 2027-01-09, second review, at 5fefbbb
**No bug was found.** Seven more cases are left for the owner to decide.

### What was tried
All of it went through callers in other projects, which got the package by `stet add`. The first review
compared the package's answers with one another, so this one checked them against the facts.
- 2.4 million questions to 40,000 random schemes of up to seven levels, with redefined terms, empty
  lists of conditions and tie-breakers, from the top and from any start. Every code, tie, circle and
  `no_heading` agreed with a separate model in Python. Every ground, referral, obstacle and defeat was
  true, each settled verdict followed from its grounds alone, and each circle was made of the listed
  referrals and one to close it.
- 62,000 questions to small schemes, each checked against every value of its missing facts.
- 52 odd JSON schemes, with misplaced braces, two cases in one condition, extra arguments, exponents,
  quoted numbers, a byte order mark, and two documents in one. Each was read exactly, or refused.
- One scheme shared by 5,000 jobs in `tasks.map`, 500,000 words in lists, 2,000 notes on a heading, a
  chain of 100,000 terms, and the gaps in NOTES.md that the first review didn't list.

### For the owner to decide, worst first
NOTES.md or README.md allows each of the first four.
1. **A misspelled or blank word gets the catch-all's code.** In demo/tariff.json, packaging that isn't
   for play or tableware gets 3923 if `material` is "plastic". If it's "Plastic", or "" from an empty
   cell, it gets 99. A scheme can't say which words are allowed, so it looks like any other ruling.
2. **A referral's target loses on share, unless it's given one.** The list is "share". 52 has the share
   `cotton` and excludes `coated`, see 59. 55 has the share `polyester`, and 59 has none. A coated fabric
   of 95 cotton and 5 polyester is filed under 55: "55 beat 59 by share, 5 against 0".
3. **A branch's definition doesn't reach a term that's built on it.** The outline defines "heavy" as
   `gsm` over 200, and "canvas" as "heavy" and `plain`. 52 defines "heavy" as over 100, and under it 5209
   covers "canvas". Plain cotton of 150 gsm gets 52's catch-all, since `"heavy" doesn't apply`. README.md
   says "the nearest one counts", and the exception is easy to miss there.
4. **A circle that no missing fact could avoid can go unreported.** 95 covers `play` and excludes
   `waste`, see 3915. 3915 excludes `printed`, and its parent 39 excludes `toy`, and both say "see 95". An
   item that's `play`, `waste` and `printed`, and doesn't match 39, gets "No heading takes the item", and
   isn't asked for `toy`. With `toy` either true or false, it's a circle.
5. **A printed ruling can seem to give the wrong reason for a referral.** 39 has the notes "No used
   goods", with no referral, and "Toys go in 95". A used toy prints `39: excluded by "No used goods"
   (used is true)` and then "39 has to refer the item to 95". The note on toys is only in the data, and
   the fact `toy` is in neither. Also, an item that's referred to 9901, beneath the catch-all 99, prints
   "99: passed over, as a last resort" and is then filed under 9901.
6. **Three slow cases aren't in "What's slow".** They aren't counted as bugs, since they take seconds at
   most on any scheme that seems likely.
   - A condition that's built in code one part at a time, as `c = :any_of([c, part])`, takes time by the
     square of its size. One `classify` took 0.4 s for 5,000 parts, 9 s for 20,000, 62 s for 50,000 and
     five minutes for 100,000. One flat list of 50,000 took 6 ms.
   - In a tariff of 97 by 50 headings with 11,155 cross-references, each note also uses one term of 200
     flags. An item that gives none of those flags or the notes' own took 3.8 s and 1.5 GB.
   - 10,000 definitions that build on such a term cost 50 ms for an item that lacks its flags, even one
     that's filed in a chapter which uses no term. README.md's figure would be 1 ms.
7. **A fact can be asked for that can't change the code.** A covers `a`, and the catch-all beside it
   excludes `x`, see A. An item with only `x` is "In contention: A (needs the flag a)", and gets A either
   way. README.md lists "asks for nothing needless" as tested.
