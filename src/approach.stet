// Takes an item to the heading that its caller named. It goes as a referral would, so the notes and
// catch-alls on the way can still turn it aside.

part proofs/approach

import ./contest { Contest, decide, is_stop }
import ./descent { has_true_contenders, is_undisputed, is_walk_of, skips_no_note }
import ./inquiry { Inquiry }
import ./proofs/stable_codes { sure_is_possible }
import ./routes {
  Hop, contends, defers, diverts, ends_at, gets_into, moves_to, passes, sends_on, starts_circle,
}
import ./ruling { Outcome }
import ./tie_break { are_losses }
import ./tree { Id, root }
import ./truth { Degree }
import ./walk { Walk, no_hop_disputes, walk }

// The item gets into the start or a heading that it's turned aside to, or else its ruling ends
// here.
pub type End = at(Id) | stopped(Outcome)

// What happened on the way. The first attempt of its search is the caller's own.
pub data Approach { contest: Contest, end: End }

// The end is what the rules make of the way to the start, where nothing has been compared yet.
pub spec fn is_end_of(inquiry: Inquiry, end: End) -> Bool {
  (end is :stopped(:circular(_))) == starts_circle(inquiry, Set(), none, :surely) and match end {
    :at(id) => moves_to(inquiry, Set(), none, id)
      and inquiry.is_open(id)
      and skips_no_note(inquiry, [], id)
      and (id == inquiry.start or not inquiry.is_open(inquiry.start))
    :stopped(outcome) => is_stop(inquiry, Set(), none, outcome)
  }
}

pub fn approach(inquiry: Inquiry) -> Approach {
  claim is_end_of(inquiry, result.end)

  // Only a note or a catch-all's named sibling can keep the item from the start. No condition on
  // the way can, and no other sibling.
  claim (result.end == :at(inquiry.start)) == inquiry.is_open(inquiry.start)

  proof if inquiry.is_open(inquiry.start) { goes_straight(inquiry) }
  (contest, decision) = decide(inquiry, Set(), none)
  proof if decision is :goes_to(next) { skips_none_on_way(inquiry, next.id) }
  end: End = match take decision {
    :goes_to(next) => :at(next.id)
    :stops(outcome) => :stopped(outcome)
  }

  Approach { contest, end }
}

pub spec fn is_walk_on(inquiry: Inquiry, end: End, walked: Walk) -> Bool {
  match end {
    :stopped(outcome) => walked.steps.is_empty() and walked.outcome == outcome
    :at(id) if inquiry.tree.has_subheadings(id) => is_walk_of(inquiry, id, walked)
    :at(id) =>
      walked.steps.is_empty() and walked.outcome is :filed(code) and inquiry.tree.has_code(id, code)
  }
}

// The rest of the item's way, from where the approach ended.
pub fn walk_on(inquiry: Inquiry, end: End) -> Walk {
  proved require is_end_of(inquiry, end)
  claim is_walk_on(inquiry, end, result)
  claim every step in result.steps { has_true_contenders(inquiry, step) }
  claim every step in result.steps {
    are_losses(inquiry, step.contest.contenders, step.contest.losses)
  }

  claim every step in result.steps {
    if starts_circle(inquiry, step.compared, step.under, :surely) { result.outcome is :circular(_) }
  }

  claim if result.outcome is :filed(code) {
    any id, entry in inquiry.tree.entries {
      entry.code == code
        and inquiry.tree.children[id].is_empty()
        and inquiry.is_open(id)
        and skips_no_note(inquiry, result.steps, id)
    }
  }

  match end {
    :stopped(outcome) => Walk { outcome, steps: [] }
    :at(id) if inquiry.tree.children[id].is_empty() => Walk {
      outcome: :filed(inquiry.tree.entries[id].code),
      steps: [],
    }
    :at(id) => walk(inquiry, id)
  }
}
