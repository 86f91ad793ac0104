// Why a gate that was worked out for one target is right for any other.

part of passage

// The leads offer the hop only if the item makes it, and do then unless it's spent.
pub spec fn offers_unless_spent(
  leads: [Lead],
  spent: Set<Lead>,
  hop: Hop,
  degree: Degree,
  is_made: Bool,
) -> Bool {
  if offers(leads, hop, degree) {
    is_made
  } else {
    not is_made or degree is :perhaps and any lead in spent { lead.hop == hop }
  }
}

// Each is what its heading does with an item that's sent there, and no certain lead is left out.
pub spec fn are_gates(inquiry: Inquiry, compared: Set<Id>, gates: Gates) -> Bool {
  (every lead in gates.spent { lead.applies is not :yes }) and every arrival, gate in gates.known {
    is_gate(inquiry, compared, gates.spent, arrival.at, arrival.is_certain, gate)
  }
}

spec fn is_gate(
  inquiry: Inquiry,
  compared: Set<Id>,
  spent: Set<Lead>,
  id: Id,
  is_certain: Bool,
  gate: Gate,
) -> Bool {
  opaque

  every degree: Degree {
    is_sent = is_certain or degree is :perhaps
    gate.lets_through.holds(degree) == (is_sent and gets_into(inquiry, compared, id, degree))
      and every hop: Hop {
        is_made = is_sent and hop.from == id and diverts(inquiry, compared, id, hop, degree)
        offers_unless_spent(gate.onward, spent, hop, degree, is_made)
      }
  }
}

// The way to a target is the same, as far as this heading, as the way to the heading itself.
proof fn way_goes_through(inquiry: Inquiry, compared: Set<Id>, target: Id, id: Id) {
  require 0 < id < inquiry.tree.entries.size, inquiry.tree.descends(target, id)
  claim every above in 1..id {
    inquiry.tree.descends(target, above) == inquiry.tree.descends(id, above)
  }

  claim every hop: Hop {
    every degree: Degree {
      if hop.from == id {
        diverts(inquiry, compared, target, hop, degree)
          == diverts(inquiry, compared, id, hop, degree)
      }
    }
  }
}

pub proof fn spending_keeps_gates(
  inquiry: Inquiry,
  compared: Set<Id>,
  before: Gates,
  after: Gates,
) {
  require are_gates(inquiry, compared, before), identical(after.known, before.known)
  require every lead in before.spent { after.spent.has(lead) }
  require every lead in after.spent { lead.applies is not :yes }
  claim are_gates(inquiry, compared, after)
}
