// The answer that a scheme gives for an item.

import ./truth { Fact }

// The headings that could still take the item, and the facts that the comparison lacked. If none
// is missing then it's a tie, which only a change to the scheme can break.
pub data Contention { codes: List<Text>, missing: List<Fact> }

// One heading sends the item to another, by the note with this text. If there's no note, then the
// item was sent to a catch-all, which gave way to a named sibling.
pub data Referral { from: Text, to: Text, note: Text? }

pub type Outcome =
  | filed(code: Text)
  | in_contention(Contention)
  // Everything under this heading was ruled out. It's none at the top of the scheme.
  | no_heading(under: Text?)
  // These referrals, in order, bring the item back to where it has already been.
  | circular(List<Referral>)

pub data Ruling { outcome: Outcome }
