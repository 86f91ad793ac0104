# Notes

## Rules that must always hold
1. An item is never filed at or beneath a heading whose notes exclude it, even by a referral or from a
   starting heading.
2. A catch-all wins only when every named sibling has been ruled out, even by a referral or from a
   starting heading.
3. A detailed subheading never helps its parent beat a rival.
4. Referrals that go round in a circle are reported, and never followed forever.
5. A term means what the nearest heading that defines it says, and nothing outside that branch.
6. A code is never a guess. An item moves on only to a heading that's sure to be a contender, and sure
   to beat every other. So it keeps its code whatever facts are added, and that never turns into a
   report of a circle.
7. An item never gets a catch-all's code by a referral while a named sibling's note, which hasn't had
   its turn, would send it elsewhere.
8. Giving tie-breakers to levels that had none or an empty list, or adding to the end of a list, never
   changes a code that the scheme already gave.
9. A large tariff is as quick to use with tie-breakers as without, and so is a level where very many
   headings tie.
10. Beneath a starting heading, siblings are compared by the same rules as for an item that came from
    the top.
11. Starting headings add nothing to a ruling from the top, in print or in JSON, or to its time.
12. Asking about an item with no facts is cheap, from the top or from a start, even with catch-alls at
    every level: under 2 seconds and 0.5 GB for a cross-referenced tariff of 30,361 headings, and under
    10 seconds and 2 GB for one of 122,100, with loading included.
13. If a note is known to apply and its referral is listed, the ruling shows that note and the facts
    behind it.
14. A caller can start from any code in contention, and a tie never offers the heading that the item
    was started from.

## Other rules
These are the ones that neither SPEC.md nor README.md gives.

### Facts and terms
- Codes, words and the names of facts and terms are compared exactly as they're spelled. Flags, words
  and numbers have separate names, so a fact of the wrong kind is missing. Facts that the scheme doesn't
  ask about are ignored.
- "a or not a" is unknown until `a` is given. Each referral is judged by itself in the same way, so a
  ring that needs `a` at one step and "not a" at another is asked about.
- A definition that uses its own term builds on the meaning from further up.

### Referrals and circles
- If several notes apply, all of their referrals are followed. One to a heading that excludes the item
  follows that heading's own referral. If it has none, the referral is dropped, and the other contenders
  or the catch-all may take the item.
- A referral that goes to a catch-all's parent loses its own target. If the catch-all takes the item
  after all, its subheadings are compared as usual.
- A sibling's note has had its turn even if the heading that it names is beaten, and so have the notes
  of the headings on the way to a start. A catch-all doesn't wait for them again.
- A ring counts even if another sibling fits, or beats the heading that starts it. A circle through
  subheadings is reported only if the item goes round it: if A1 says "see A" and A2 fits, the item is
  filed under A2, and if A1 says "see B", whose subheading leads back, A2 and B tie.
- `missing` has the facts of every route to a heading that's in contention, and of every route into or
  round a ring.

### Ties
- A list of tie-breakers is checked even if its heading has no subheadings.
- A comparison stops at a missing number even if both shares name it, and neither heading wins. The
  missing numbers of both are asked for, unless a certain contender beats either of them. On the way to
  a start, none is asked for to compare the start with another heading, since the item can't go to both.

### Starts
- The caller's word doesn't change the item's facts, which notes, terms, shares and other headings read
  as they're given. It does vouch for conditions that a referral would only waive, so an item that gets
  a code from the top may get a circle from the heading that a referral led it to.
- When a tie at any level offers the start, the circle has the referrals from the start back to it, and
  the comparison is in the reasoning in full. If the start both fits there as a sibling and is referred
  to there, that referral is left out. A tie that offers only a heading above or beneath the start is
  still a tie.

### What a ruling shows
- The order of headings and notes decides how codes and facts are listed, which note is quoted, which of
  several tied headings is said to beat another, and which circle is reported if there are several.
- Each referral that the item meets at a level is listed once, with the certain ones first. The list
  stops when a ring is found. The referral that closes it is only in the outcome, so it gives no grounds.
- A heading is shown as excluded by the first of its notes that's known to apply. If a later one is too,
  its referral has that note's `grounds`, even if the referral isn't certain or the two have the same
  text. It prints as `39 has to refer the item to 95, by "Toys go in 95" (toy is true)`, without the text
  or the brackets if they'd be empty.
- A catch-all is "passed over" if a referral takes the item to a heading beneath it. If the caller starts
  at or beneath it, the ruling doesn't mention its siblings' notes.
- A contender that loses a tie-break has one defeat, whether or not the item moves on, and its winner is
  certain and unbeaten. A `Share` can be larger than a `Number`, so it's a count of `millionths`, which
  JSON has as text such as `"60.5"`.
- A printed ruling quotes the item's words as JSON strings. The scheme's own text is printed as it is.

### JSON
- A ruling leaves out `started_at`, `detour` and a referral's `grounds` if they're none, a level's
  `defeats` if there are none, and `may_go_back_to_top` if it's false.
- JSON that's nested many hundreds of levels deep is refused. Conditions built in code can nest as deep
  as the stack allows.
