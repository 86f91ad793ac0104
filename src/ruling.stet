// The answer that a scheme gives for an item.

import json { Json }
import ./reasoning { Detour, Level, Referral }
import ./truth { Fact }

// The headings that could still take the item, and the facts that the comparison lacked. If none
// is missing then it's a tie. A note or a tie-breaker could break it, or the caller can pick one of
// the codes and start from there.
pub data Contention {
  codes: List<Text>,
  // An item that was started at a heading may be sent to the top, which has no code.
  may_go_back_to_top: Bool = false,
  missing: List<Fact>,
}

pub type Outcome =
  | filed(code: Text)
  | in_contention(Contention)
  // Everything under this heading was ruled out. It's none at the top of the scheme.
  | no_heading(under: Text?)
  // These referrals, in order, bring the item back to where it has already been.
  | circular(List<Referral>)

// The reasoning has each comparison that was made, in order, whatever the outcome. `started_at` is
// the code that the caller named, or none for an item that came from the top. There's a detour
// only if the item didn't go straight there.
pub data Ruling {
  outcome: Outcome,
  started_at: Text? = none,
  detour: Detour? = none,
  reasoning: List<Level>,
}

// The caller asked to start at a code that no heading has.
pub data UnknownCode { code: Text }

pub Ruling is Json
pub Outcome is Json
pub Contention is Json { omits_defaults = true }

Outcome is Shown {
  fn text(self) -> Text {
    match self {
      :filed(code) => "Filed under {code}"
      :in_contention(Contention { codes, may_go_back_to_top, missing }) => {
        var places = copy codes
        if may_go_back_to_top {
          places.push(if codes.is_empty() { "back to the top" } else { "or back to the top" })
        }

        needed = missing.map(fact => "{fact}").join(", ")
        "In contention: {places.join(", ")} ({if missing.is_empty() { "a tie" } else { "needs {needed}" }})"
      }
      :no_heading(some(code)) => "No heading under {code} takes the item"
      :no_heading(none) => "No heading takes the item"
      :circular(referrals) => {
        "Circular referrals: {referrals.map(step => "{step.from} to {step.to}").join(", ")}"
      }
    }
  }
}

Ruling is Shown {
  fn text(self) -> Text {
    var lines = "{@outcome}"
    if @started_at is some(code) { lines += "\nStarted at {code}" }
    if @detour is some(detour) { lines += "\n{detour}" }
    for level in @reasoning { lines += "\n{level}" }
    lines
  }
}

UnknownCode is Shown {
  fn text(self) -> Text { "no heading has the code {json.quote(@code)}" }
}
