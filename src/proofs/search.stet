// What's true each time around the search in `follow`, and why that's enough.

part of search

// A spent lead has nothing more to show: its target was tried, and a ring was found if it leads to
// one.
spec fn are_spent(
  inquiry: Inquiry,
  compared: Set<Id>,
  spent: Set<Lead>,
  perhaps_tried: Set<Id>,
  found_ring: Bool,
) -> Bool {
  every lead in spent {
    lead.applies is not :yes
      and perhaps_tried.has(lead.hop.to)
      and (found_ring or not is_endless(inquiry, compared, lead.hop.to, :perhaps))
  }
}

// Each pending lead carries on from some of the route, and the latest from the most of it.
spec fn is_stacked(route: [Hop], pending: [Pending]) -> Bool {
  every later in 0..pending.size {
    pending[later].depth <= route.size
      and every earlier in 0..later { pending[earlier].depth <= pending[later].depth }
  }
}

spec fn are_indexed(route: [Hop], positions: Map<Id, Size>) -> Bool {
  every later, hop in route {
    positions.get(hop.to) is some(at) and at <= later and route[at].to == hop.to
  }
}

spec fn is_trail(
  inquiry: Inquiry,
  compared: Set<Id>,
  leads: [Lead],
  route: [Hop],
  degree: Degree,
) -> Bool {
  opaque

  is_route(inquiry, compared, route, degree) and offers(leads, route[0], degree)
}

// The item does, or might, come to each pending lead by the route so far.
spec fn are_on_trail(
  inquiry: Inquiry,
  compared: Set<Id>,
  leads: [Lead],
  route: [Hop],
  pending: [Pending],
) -> Bool {
  every next in pending {
    next.depth <= route.size and every degree: Degree {
      if next.lead.applies.holds(degree) {
        is_trail(inquiry, compared, leads, route[..next.depth] + [next.lead.hop], degree)
      }
    }
  }
}

spec fn is_tried(surely_tried: Set<Id>, perhaps_tried: Set<Id>, id: Id, degree: Degree) -> Bool {
  surely_tried.has(id) or degree is :perhaps and perhaps_tried.has(id)
}

spec fn is_pending(pending: [Pending], id: Id, degree: Degree) -> Bool {
  any next in pending { next.lead.hop.to == id and next.lead.applies.holds(degree) }
}

// The targets of the first leads, and of all that lead on from a tried heading, are tried or
// pending. Each tried heading that can take the item is among the ends.
spec fn misses_nothing(
  inquiry: Inquiry,
  compared: Set<Id>,
  leads: [Lead],
  surely_tried: Set<Id>,
  perhaps_tried: Set<Id>,
  pending: [Pending],
  ends: [Contender],
) -> Bool {
  (every hop: Hop {
    every degree: Degree {
      if offers(leads, hop, degree) {
        is_tried(surely_tried, perhaps_tried, hop.to, degree) or is_pending(pending, hop.to, degree)
      }
    }
  })
    and every id: Id {
      every degree: Degree {
        if is_tried(surely_tried, perhaps_tried, id, degree) {
          (if gets_into(inquiry, compared, id, degree) { includes(ends, id, degree) })
            and every hop: Hop {
              if diverts(inquiry, compared, id, hop, degree) {
                is_tried(surely_tried, perhaps_tried, hop.to, degree)
                  or is_pending(pending, hop.to, degree)
              }
            }
        }
      }
    }
}

proof fn finds_every_end(
  inquiry: Inquiry,
  compared: Set<Id>,
  leads: [Lead],
  surely_tried: Set<Id>,
  perhaps_tried: Set<Id>,
  ends: [Contender],
) {
  require misses_nothing(inquiry, compared, leads, surely_tried, perhaps_tried, [], ends)
  claim has_every_end(inquiry, compared, leads, ends)

  prove every hops: List<Hop> {
    every degree: Degree {
      if is_route(inquiry, compared, hops, degree) and offers(leads, hops[0], degree) {
        every i in 0..hops.size { is_tried(surely_tried, perhaps_tried, hops[i].to, degree) }
      }
    }
  }
}

// The route passes this heading on its way to a pending lead that goes round in a circle.
spec fn is_under_way(
  inquiry: Inquiry,
  compared: Set<Id>,
  route: [Hop],
  pending: [Pending],
  id: Id,
  degree: Degree,
) -> Bool {
  any next in pending {
    next.lead.applies.holds(degree)
      and is_endless(inquiry, compared, next.lead.hop.to, degree)
      and any i in 0..min(next.depth, route.size) { route[i].to == id }
  }
}

// The search never backs out of a heading that leads round in a circle.
spec fn keeps_circles(
  inquiry: Inquiry,
  compared: Set<Id>,
  route: [Hop],
  pending: [Pending],
  tried: Set<Id>,
  degree: Degree,
) -> Bool {
  every id in tried {
    if is_endless(inquiry, compared, id, degree) {
      is_under_way(inquiry, compared, route, pending, id, degree)
    }
  }
}

proof fn trail_closes(
  inquiry: Inquiry,
  compared: Set<Id>,
  leads: [Lead],
  route: [Hop],
  degree: Degree,
) {
  require is_trail(inquiry, compared, leads, route, degree)
  require any i in 0..route.size - 1 { route[i].to == route[route.size - 1].to }
  claim enters_ring(inquiry, compared, leads, degree)

  // The route itself goes round, so its first hop is the lead that enters the ring.
  prove goes_round(inquiry, compared, route, degree)
    and offers(leads, route[0], degree)
    and is_endless(inquiry, compared, route[0].to, degree)
}
