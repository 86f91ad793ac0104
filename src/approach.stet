// Takes an item to the heading that its caller named. It goes as a referral would, so the notes and
// catch-alls on the way can still turn it aside.

import ./inquiry { Inquiry }
import ./level { contention, winner }
import ./referrals { Attempt, Contender, Lead, follow, has_ring, referral }
import ./routes { Hop }
import ./ruling { Outcome }
import ./tie_break { Loss, losses_among }
import ./tree { Id, root }
import ./walk { Walk, walk }

// The item gets into the start or a heading that it's turned aside to, or else its ruling ends
// here.
pub type End = at(Id) | stopped(Outcome)

// What happened on the way. The first attempt is the caller's own.
pub data Approach {
  attempts: List<Attempt>,
  contenders: List<Contender> = [],
  losses: Map<Id, Loss> = Map(),
  end: End,
}

pub fn approach(inquiry: Inquiry) -> Approach {
  tree = inquiry.tree
  lead = Lead { hop: Hop { from: root, to: inquiry.start, note: none }, applies: :yes }
  var attempts = List<Attempt>()
  contenders = follow(inquiry, Set(), [lead], edit attempts) catch circle {
    referrals = circle.hops.map(hop => referral(tree, hop))
    return Approach { attempts, end: :stopped(:circular(referrals)) }
  }

  losses = losses_among(inquiry, contenders)
  end: End = if not has_ring(attempts) and winner(tree, contenders, losses) is some(next) {
    :at(next.id)
  } else if contenders.is_empty() {
    :stopped(:no_heading(tree.entries[inquiry.start].code))
  } else {
    :stopped(:in_contention(contention(inquiry, contenders, losses, attempts, inquiry.start)))
  }

  Approach { attempts, contenders, losses, end }
}

// The rest of the item's way, from where the approach ended.
pub fn walk_on(inquiry: Inquiry, approached: Approach) -> Walk {
  match approached.end {
    :stopped(outcome) => Walk { outcome, steps: [] }
    :at(id) if inquiry.tree.children[id].is_empty() => Walk {
      outcome: :filed(inquiry.tree.entries[id].code),
      steps: [],
    }
    :at(id) => walk(inquiry, id)
  }
}
