// Takes an item from the top of the scheme to a referral's target, through the gate of each heading
// on the way.

part proofs/passage

import ./gates { Passage, gate_at }
import ./inquiry { Inquiry }
import ./ledger { Ledger, Prospect }
import ./referrals { Lead, offers }
import ./routes { Hop, diverts, gets_into, passes }
import ./tree { Id }
import ./truth { Degree }

// What each heading does with an item that's sure to be sent through it, or that only may be. A
// heading is on the way to many targets, so that's worked out once.
pub type Gates = Map<(Id, Bool), Passage>

// Takes the item from the top of the scheme to a lead's target. The referral stands in for the
// conditions on the way, but any note or catch-all there can still turn the item aside. The leads
// that are `spent` are left out.
pub fn passage(
  inquiry: Inquiry,
  compared: Set<Id>,
  lead: Lead,
  spent: Set<Lead>,
  edit gates: Gates,
  edit ledger: Ledger,
) -> Passage {
  require lead.hop.to < inquiry.tree.entries.size
  proved require are_gates(inquiry, compared, spent, gates)
  proved require every each in spent { each.applies is not :yes }

  claim are_gates(inquiry, compared, spent, gates)
  claim if result.arrives is :yes { inquiry.is_open(lead.hop.to) }
  claim every degree: Degree {
    result.arrives.holds(degree)
      == (lead.applies.holds(degree) and gets_into(inquiry, compared, lead.hop.to, degree))
  }

  claim every hop: Hop {
    every degree: Degree {
      offers_unless_spent(
        result.onward,
        spent,
        hop,
        degree,
        lead.applies.holds(degree) and diverts(inquiry, compared, lead.hop.to, hop, degree),
      )
    }
  }

  // The lead's own facts aren't handed on, since other leads share the gates.
  is_certain = lead.applies is :yes
  var arrives: Prospect = if is_certain { :yes } else { :unknown(none) }
  var onward = List<Lead>()
  path = inquiry.tree.path_to(lead.hop.to)
  for done, id in path {
    invariant are_gates(inquiry, compared, spent, gates)
    invariant every degree: Degree {
      arrives.holds(degree)
        == (lead.applies.holds(degree)
          and every passed in path[..done] { passes(inquiry, compared, passed, degree) })
    }

    invariant every hop: Hop {
      every degree: Degree {
        is_made = lead.applies.holds(degree)
          and diverts(inquiry, compared, lead.hop.to, hop, degree)
          and path[..done].has(hop.from)
        offers_unless_spent(onward, spent, hop, degree, is_made)
      }
    }

    prove every above in 1..id {
      inquiry.tree.descends(lead.hop.to, above) == path[..done].has(above)
    }

    prove every passed in path[..done] { 0 < passed < id }
    proof way_goes_through(inquiry, compared, lead.hop.to, id)
    prove every degree: Degree {
      arrives.holds(degree)
        == (lead.applies.holds(degree) and every above in 1..id {
          if inquiry.tree.descends(id, above) { passes(inquiry, compared, above, degree) }
        })
    }

    edit gate = gates.get_or_insert_by((id, is_certain), () => {
      gate_at(inquiry, compared, id, arrives, edit ledger)
    })

    prove is_gate(inquiry, compared, spent, id, is_certain, gate)
    drop_spent(edit gate.onward, spent)
    prove is_gate(inquiry, compared, spent, id, is_certain, gate)
    prove every degree: Degree {
      gate.arrives.holds(degree)
        == (arrives.holds(degree) and passes(inquiry, compared, id, degree))
    }

    // If this heading stops the item, then nothing further down can turn it aside.
    prove every hop: Hop {
      every degree: Degree {
        if diverts(inquiry, compared, lead.hop.to, hop, degree) and hop.from != id {
          path[..done].has(hop.from) or passes(inquiry, compared, id, degree)
        }
      }
    }

    onward.extend(gate.onward)
    arrives = gate.arrives
    if arrives is :no { return Passage { arrives, onward, obstacle: gate.obstacle } }
  }

  Passage { arrives, onward }
}

// Drops the leads that are spent, so that later passages through this gate don't read them.
fn drop_spent(edit leads: List<Lead>, spent: Set<Lead>) {
  proved require every lead in spent { lead.applies is not :yes }
  claim every hop: Hop {
    every degree: Degree {
      offers_unless_spent(leads, spent, hop, degree, offers(old leads, hop, degree))
    }
  }

  leads.retain(lead => not spent.has(lead))
}
