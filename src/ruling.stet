// The answer that a scheme gives for an item.

import ./truth { Fact }

// The headings that could still take the item, and the facts that the comparison lacked. If none
// is missing then it's a tie, which only a change to the scheme can break.
pub data Contention { codes: List<Text>, missing: List<Fact> }

pub type Outcome =
  | filed(code: Text)
  | in_contention(Contention)
  // Everything under this heading was ruled out. It's none at the top of the scheme.
  | no_heading(under: Text?)

pub data Ruling { outcome: Outcome }
