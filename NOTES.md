# Notes

## Rules that must always hold
1. An item is never filed at or beneath a heading whose notes exclude it, even by a referral or from a
   starting heading.
2. A catch-all wins only when every named sibling has been ruled out, even by a referral or from a
   starting heading.
3. A detailed subheading never helps its parent beat a rival.
4. Referrals that go round in a circle are reported, and never followed forever.
5. A term means what the nearest heading that defines it says, and nothing outside that branch.
6. A code is never a guess: an item that has one keeps it whatever facts are added, and it never
   turns into a report of a circle.
7. An item never gets a catch-all's code by a referral while a named sibling's note, which hasn't had
   its turn, would send it elsewhere.
8. An item moves on only to a heading that's sure to be a contender, and sure to beat every other,
   whatever the missing facts turn out to be.
9. Giving tie-breakers to levels that had none or an empty list, or adding to the end of a list, never
   changes a code that the scheme already gave.
10. A large tariff is as quick to use with tie-breakers as without, and so is a level where very many
    headings tie.
11. Beneath a starting heading, siblings are compared by the same rules as for an item that came from
    the top.
12. Starting headings add nothing to a ruling from the top, in print or in JSON, or to its time.
13. Asking about an item with no facts is cheap, from the top or from a start, even with catch-alls at
    every level: under 2 seconds and 0.5 GB for a cross-referenced tariff of 30,361 headings, and under
    10 seconds and 2 GB for one of 122,100, with loading included.
14. If a note is known to apply and its referral is listed, the ruling shows that note and the facts
    behind it.
15. A caller can start from any code in contention, and a tie never offers the heading that the item
    was started from.

## Other rules
- A referral's target needn't match the item. "See 95" stands in for the conditions of 95 and of the
  headings above it, and settles it against their siblings. It never stands in for their notes, and
  never lets a catch-all past a named sibling.
- The caller's word never outranks a note, or a catch-all's named sibling, and the facts that those hang
  on are asked for. So a starting heading with no subheadings isn't always the item's code, and an item
  with few facts may be asked about much of the scheme.
- A catch-all that the caller starts at or beneath doesn't wait for its siblings' notes, and the ruling
  doesn't mention them. A sibling that its note excludes is ruled out, so the catch-all takes the item.
- A referral to a level above the starting heading isn't yet a circle. The item is compared there, with
  the caller's word still standing, and it's a circle if that brings it back.
- Starting from a heading that a referral led to vouches for the conditions that the referral waived. So
  an item that gets a code from the top may get a circle from there.
- If a start's note excludes the item and refers it nowhere, the outcome is `no_heading`, even if the
  catch-all beside the start would have taken it.
- The caller's word about a starting heading doesn't change the item's facts. Notes, terms, shares and
  other headings read them as they're given.
- The notes of the headings on the way to a start have had their turn, so a catch-all beside one of
  those headings never waits for them.
- On the way to a start, no share is asked for to compare it with a heading that the item may be turned
  aside to, since the item can't go to both.
- Two siblings that both fit are in contention, unless the scheme's author breaks the tie, with a note
  or with tie-breakers. The length of their conditions never breaks it.
- Two contenders are compared as the siblings where their ways from the top part, by the nearest list
  of tie-breakers above those siblings. A rank or a share further down plays no part.
- A comparison that reaches a share with a missing number stops there, even if both shares name that
  number. The missing numbers of both are asked for, if neither heading is beaten by a certain one.
- A contender that's beaten by a tie-breaker or as a catch-all is in the reasoning once, whether or not
  the item moves on. The one that's said to beat it is certain, and isn't beaten itself.
- A nearer list that overrides one from further up can change a code, as "first" under 52 does when the
  outline says "last". So can a new rank or share where a list already uses them.
- A sibling's note has had its turn even if the heading that it names is beaten. Say that 9503 says
  "see 97", and 9504 says "see 9509", the catch-all beside them. If both notes apply and 95 beats 97,
  the item gets 9509.
- A list of tie-breakers is checked even if its heading has no subheadings.
- A sibling's note that leads back to a level that the item has been through is a circle, as any return
  to a level is. If 3909 says "see 9509", and 9503, beside that catch-all, says "see 39", the item goes
  from 39 to 95 and back, and that's reported.
- A fact that's left out is unknown. A heading that hangs on it isn't ruled out, and the answer names
  the fact.
- A term within a definition means what it does where that definition is written, and not where it's
  used.
- A circle through subheadings isn't reported while another sibling fits, since the item never goes
  round it. If A1 says "see A" and A2 fits, the item is filed under A2, and if A1 says "see B", whose
  subheading leads back, A2 and B tie. If a tie-breaker picks B, the item does go round, and so it does
  if the caller starts from B.
- A tie that offers the start is reported as a circle, and its comparison is in the reasoning in full.
  If the start both fits there as a sibling and is referred to there, the circle leaves that referral
  out. A tie that offers only a heading above or beneath the start is still a tie.
- Codes, words and the names of facts and terms are compared exactly as they're spelled.
- Flags, words and numbers have separate names, so a fact of the wrong kind is reported as missing.
  Facts that the scheme doesn't ask about are ignored.
- Each part of a condition is judged by itself, so "a or not a" is unknown until `a` is given. So is
  each referral: a ring that needs `a` at one step and "not a" at another is asked about too.
- A definition that uses its own term builds on the meaning from further up.
- The order of headings decides an outcome only through "first" and "last", and that of notes and
  definitions never does. If several notes apply, all of their referrals are followed. Order does
  decide how codes and facts are listed, which note is quoted, which of several tied headings is said
  to beat another, and which circle is reported if there are several.
- The walk never goes back. If nothing under a heading takes the item, the outcome is `no_heading`,
  and neither a heading that it beat nor a catch-all further up gets it.
- A referral to a heading that excludes the item follows that heading's own referral. If it has none,
  the referral is dropped, and the other contenders or the catch-all may take the item.
- A referral and a sibling that fits are both contenders. If one lies within the other, the narrower
  one beats it, whatever the tie-breakers say.
- A referral to a catch-all that doesn't go to the catch-all's parent goes on to any named sibling
  that fits. So a subheading that refers to the catch-all beside its own parent makes a circle, if
  that parent fits.
- A referral that goes to a catch-all's parent loses its own target. If the catch-all takes the item
  after all, its subheadings are compared as usual.
- `missing` has the facts of every route to a heading that's in contention, and of every route into
  or round a ring, so supplying them all ends that comparison.
- The reasoning lists each referral that the item meets at a level once, with the certain ones first.
  The list stops when a ring is found. The referral that closes it is only in the outcome, so it gives
  no grounds.
- A referral gives its own note even if the referral isn't certain, or the quoted note has the same
  text. If the note has no text it prints only the brackets, and if it needs no facts, only the text.
- A ring of referrals, in which each turns the item aside before it gets to the last one's target, is
  reported even if another sibling fits, or beats the heading that starts it.
- A ruling that was saved with "the top" among its codes reads back as it was written.
- A catch-all's finding is "passed over" if a referral takes the item to a heading beneath it.
- An item that no heading could take gets `no_heading` and is asked nothing, even if every value of a
  missing fact would show a circle.
- A printed ruling quotes the item's words as JSON strings. The scheme's own text is printed as it is.
- JSON that's nested many hundreds of levels deep is refused. Conditions built in code can nest as
  deep as the stack allows.
