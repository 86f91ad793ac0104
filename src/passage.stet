// Takes an item from the top of the scheme to a referral's target, through the gate of each heading
// on the way.

part proofs/passage

import ./gates { Gate, Obstacle, gate_at }
import ./inquiry { Inquiry }
import ./ledger { Ledger, Prospect }
import ./referrals { Lead, offers }
import ./routes { Hop, diverts, gets_into, passes }
import ./tree { Id }
import ./truth { Degree }

// Whether the item gets all the way into a target, where it may be turned aside to, and what's sure
// to stop it.
pub data Passage { arrives: Prospect, onward: List<Lead>, obstacle: Obstacle? = none }

// The item is sure to be sent through this heading, or else only may be.
pub data Arrival { at: Id, is_certain: Bool }

// A heading is on the way to many targets, so its gate is worked out once for each kind of arrival.
// The leads that are `spent` have nothing more to show, and are left out of later passages.
pub data Gates { known: Map<Arrival, Gate> = Map(), spent: Set<Lead> = Set() }

// Takes the item from the top of the scheme to a lead's target. The referral stands in for the
// conditions on the way, but any note or catch-all there can still turn the item aside.
pub fn passage(
  inquiry: Inquiry,
  compared: Set<Id>,
  lead: Lead,
  edit gates: Gates,
  edit ledger: Ledger,
) -> Passage {
  require lead.hop.to < inquiry.tree.entries.size
  proved require are_gates(inquiry, compared, gates)

  claim are_gates(inquiry, compared, gates) and identical(gates.spent, old gates.spent)
  claim if result.arrives is :yes { inquiry.is_open(lead.hop.to) }
  claim every degree: Degree {
    result.arrives.holds(degree)
      == (lead.applies.holds(degree) and gets_into(inquiry, compared, lead.hop.to, degree))
  }

  claim every hop: Hop {
    every degree: Degree {
      offers_unless_spent(
        result.onward,
        gates.spent,
        hop,
        degree,
        lead.applies.holds(degree) and diverts(inquiry, compared, lead.hop.to, hop, degree),
      )
    }
  }

  // The lead's own facts aren't handed on, since other leads share the gates.
  is_certain = lead.applies is :yes
  var arrives: Prospect = if is_certain { :yes } else { :unknown(none) }
  var onward = List<Lead>()
  path = inquiry.tree.path_to(lead.hop.to)
  for done, id in path {
    invariant are_gates(inquiry, compared, gates) and identical(gates.spent, old gates.spent)
    invariant every degree: Degree {
      arrives.holds(degree)
        == (lead.applies.holds(degree)
          and every passed in path[..done] { passes(inquiry, compared, passed, degree) })
    }

    invariant every hop: Hop {
      every degree: Degree {
        is_made = lead.applies.holds(degree)
          and diverts(inquiry, compared, lead.hop.to, hop, degree)
          and path[..done].has(hop.from)
        offers_unless_spent(onward, gates.spent, hop, degree, is_made)
      }
    }

    prove every above in 1..id {
      inquiry.tree.descends(lead.hop.to, above) == path[..done].has(above)
    }

    prove every passed in path[..done] { 0 < passed < id }
    proof way_goes_through(inquiry, compared, lead.hop.to, id)
    prove every degree: Degree {
      arrives.holds(degree)
        == (lead.applies.holds(degree) and every above in 1..id {
          if inquiry.tree.descends(id, above) { passes(inquiry, compared, above, degree) }
        })
    }

    edit gate = gates.known.get_or_insert_by(Arrival { at: id, is_certain }, () => {
      gate_at(inquiry, compared, id, arrives, edit ledger)
    })

    prove is_gate(inquiry, compared, gates.spent, id, is_certain, gate)
    drop_spent(edit gate.onward, gates.spent)
    prove is_gate(inquiry, compared, gates.spent, id, is_certain, gate)
    prove every degree: Degree {
      gate.lets_through.holds(degree)
        == (arrives.holds(degree) and passes(inquiry, compared, id, degree))
    }

    // If this heading stops the item, then nothing further down can turn it aside.
    prove every hop: Hop {
      every degree: Degree {
        if diverts(inquiry, compared, lead.hop.to, hop, degree) and hop.from != id {
          path[..done].has(hop.from) or passes(inquiry, compared, id, degree)
        }
      }
    }

    onward.extend(gate.onward)
    arrives = gate.lets_through
    if arrives is :no { return Passage { arrives, onward, obstacle: gate.obstacle } }
  }

  Passage { arrives, onward }
}

// Drops the leads that are spent, so that later passages through this gate don't read them.
fn drop_spent(edit leads: List<Lead>, spent: Set<Lead>) {
  proved require every lead in spent { lead.applies is not :yes }
  claim every hop: Hop {
    every degree: Degree {
      offers_unless_spent(leads, spent, hop, degree, offers(old leads, hop, degree))
    }
  }

  leads.retain(lead => not spent.has(lead))
}
