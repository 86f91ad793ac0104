# Notes

## Open questions
SPEC.md is silent on these. Each has the answer that the package gives today.

- **Does a referral's target have to match the item too?** No. "See 95" stands in for the conditions
  of 95 and of the headings above it, and settles it against their siblings. It never stands in for
  their notes, and never lets a catch-all past a named sibling.
- **What if two siblings both fit?** Both are returned as in contention. Neither their order nor the
  length of their conditions breaks the tie. The scheme's author breaks it, with a note.
- **Is a fact that the item doesn't give false?** No, it's unknown. A heading that hangs on it isn't
  ruled out, and the answer names the fact.
- **When a definition uses another term, whose meaning counts?** The one in force where that
  definition is written, and not where it's used.

## Rules that must always hold
1. An item is never filed at or beneath a heading whose notes exclude it, even by a referral.
2. A catch-all wins only when every named sibling has been ruled out, even by a referral.
3. A detailed subheading never helps its parent beat a rival.
4. Referrals that go round in a circle are reported, and never followed forever.
5. A term means what the nearest heading that defines it says, and nothing outside that branch.
6. A code is never a guess: telling the package more about an item never gives a different code.
