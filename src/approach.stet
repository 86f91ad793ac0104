// Takes an item to the heading that its caller named. It goes as a referral would, so the notes and
// catch-alls on the way can still turn it aside.

part proofs/approach

import ./contenders { Contender, includes }
import ./descent { has_true_contenders, is_undisputed, is_walk_of, skips_no_note }
import ./inquiry { Inquiry }
import ./level { contention, winner }
import ./more_facts { sure_is_possible }
import ./reasoning { Referral }
import ./referrals { Lead, names, referral }
import ./routes {
  Hop, contends, defers, diverts, ends_at, gets_into, is_contention, is_ring, moves_to, passes,
  sends_on, starts_circle,
}
import ./ruling { Outcome }
import ./search { Search, follow, has_ring }
import ./tie_break { Loss, are_losses, losses_among }
import ./tree { Id, root }
import ./truth { Degree }
import ./walk { Walk, live_unless_beaten, no_hop_disputes, walk, wins_if_rest_lost }

// The item gets into the start or a heading that it's turned aside to, or else its ruling ends
// here.
pub type End = at(Id) | stopped(Outcome)

// What happened on the way. The first attempt is the caller's own.
pub data Approach {
  search: Search,
  contenders: List<Contender> = [],
  losses: Map<Id, Loss> = Map(),
  end: End,
}

spec fn names_ring(inquiry: Inquiry, referrals: [Referral]) -> Bool {
  any hops: List<Hop> {
    is_ring(inquiry, Set(), hops)
      and hops.size == referrals.size
      and every position, hop in hops { names(inquiry.tree, referrals[position], hop) }
  }
}

// The end is what the rules make of the way to the start, where nothing has been compared yet.
pub spec fn is_end_of(inquiry: Inquiry, end: End) -> Bool {
  (end is :stopped(:circular(_))) == starts_circle(inquiry, Set(), none, :surely) and match end {
    :at(id) => moves_to(inquiry, Set(), none, id)
      and inquiry.is_open(id)
      and skips_no_note(inquiry, [], id)
      and (id == inquiry.start or not inquiry.is_open(inquiry.start))
    :stopped(:filed(_)) => false
    :stopped(:in_contention(open)) => (every id: Id { not moves_to(inquiry, Set(), none, id) })
      and (any id: Id { contends(inquiry, Set(), none, id, :perhaps) })
      and is_contention(inquiry, Set(), none, open)
    :stopped(:no_heading(under)) => (every id: Id {
      not contends(inquiry, Set(), none, id, :perhaps)
    })
      and under is some(code)
      and inquiry.tree.has_code(inquiry.start, code)
    :stopped(:circular(referrals)) => names_ring(inquiry, referrals)
  }
}

pub fn approach(inquiry: Inquiry) -> Approach {
  claim is_end_of(inquiry, result.end)

  // Only a note or a catch-all's named sibling can keep the item from the start. No condition on
  // the way can, and no other sibling.
  claim (result.end == :at(inquiry.start)) == inquiry.is_open(inquiry.start)

  proof if inquiry.is_open(inquiry.start) { goes_straight(inquiry) }
  tree = inquiry.tree
  lead = Lead { hop: Hop { from: root, to: inquiry.start, note: none }, applies: :yes }
  var search = Search {}
  contenders = follow(inquiry, Set(), [lead], edit search) catch circle {
    referrals = circle.hops.map(hop => referral(tree, hop))
    return Approach { search, end: :stopped(:circular(referrals)) }
  }

  prove every id: Id {
    every degree: Degree {
      includes(contenders, id, degree) == contends(inquiry, Set(), none, id, degree)
    }
  }

  losses = losses_among(inquiry, contenders)
  proof wins_if_rest_lost(inquiry, Set(), none, contenders, losses)
  proof live_unless_beaten(inquiry, Set(), none, contenders, losses)
  end: End = if not has_ring(search.attempts) and winner(tree, contenders, losses) is some(next) {
    proof skips_none_on_way(inquiry, next.id)
    :at(next.id)
  } else if contenders.is_empty() {
    :stopped(:no_heading(tree.entries[inquiry.start].code))
  } else {
    prove contends(inquiry, Set(), none, contenders[0].id, :perhaps)
    :stopped(:in_contention(contention(inquiry, contenders, losses, search, inquiry.start)))
  }

  Approach { search, contenders, losses, end }
}

pub spec fn is_walk_on(inquiry: Inquiry, end: End, walked: Walk) -> Bool {
  match end {
    :stopped(outcome) => walked.steps.is_empty() and walked.outcome == outcome
    :at(id) if inquiry.tree.has_subheadings(id) => is_walk_of(inquiry, id, walked)
    :at(id) =>
      walked.steps.is_empty() and walked.outcome is :filed(code) and inquiry.tree.has_code(id, code)
  }
}

// The rest of the item's way, from where the approach ended.
pub fn walk_on(inquiry: Inquiry, end: End) -> Walk {
  proved require is_end_of(inquiry, end)
  claim is_walk_on(inquiry, end, result)
  claim every step in result.steps { has_true_contenders(inquiry, step) }
  claim every step in result.steps { are_losses(inquiry, step.contenders, step.losses) }
  claim every step in result.steps {
    if starts_circle(inquiry, step.compared, step.under, :surely) { result.outcome is :circular(_) }
  }

  claim if result.outcome is :filed(code) {
    any id, entry in inquiry.tree.entries {
      entry.code == code
        and inquiry.tree.children[id].is_empty()
        and inquiry.is_open(id)
        and skips_no_note(inquiry, result.steps, id)
    }
  }

  match end {
    :stopped(outcome) => Walk { outcome, steps: [] }
    :at(id) if inquiry.tree.children[id].is_empty() => Walk {
      outcome: :filed(inquiry.tree.entries[id].code),
      steps: [],
    }
    :at(id) => walk(inquiry, id)
  }
}
