// What's true each time around the search in `follow`, and why that's enough.

part of search

// What holds between one step of the search and the next. A lead that's `in_hand` has been taken
// from those that are pending, and hasn't been followed yet.
spec fn is_sound(
  inquiry: Inquiry,
  compared: Set<Id>,
  leads: [Lead],
  pursuit: Pursuit,
  in_hand: Lead?,
  found_ring: Bool,
) -> Bool {
  (route, pending, tried) = (pursuit.trail.hops, pursuit.pending, pursuit.tried)
  tried.is_within(inquiry.tree)
    and (every end in pursuit.ends {
      if end.standing is :certain { inquiry.is_open(end.id) }
    })
    and is_stacked(route, pending)
    and are_on_trail(inquiry, compared, leads, route, pending)
    and (if in_hand is some(lead) { is_on_trail(inquiry, compared, leads, route, lead) })
    and are_ends(inquiry, compared, leads, pursuit.ends)
    and misses_nothing(inquiry, compared, leads, tried, pending, in_hand, pursuit.ends)
    and are_gates(inquiry, compared, pursuit.gates)
    and are_spent(inquiry, compared, pursuit.gates.spent, tried.perhaps, found_ring)
    and keeps_circles(inquiry, compared, route, pending, in_hand, tried.surely, :surely)
    and (found_ring
      or keeps_circles(inquiry, compared, route, pending, in_hand, tried.surely, :perhaps)
        and keeps_circles(inquiry, compared, route, pending, in_hand, tried.perhaps, :perhaps))
}

spec fn Tried.is_within(self, tree: Tree) -> Bool {
  (every id in @surely { id < tree.entries.size })
    and every id in @perhaps { id < tree.entries.size }
}

// Each heading is tried twice at most.
spec fn Tried.room_in(self, tree: Tree) -> Int {
  2 * tree.entries.size - @surely.size - @perhaps.size
}

// A spent lead has nothing more to show: its target was tried, and a ring was found if it leads to
// one.
spec fn are_spent(
  inquiry: Inquiry,
  compared: Set<Id>,
  spent: Set<Lead>,
  perhaps_tried: Set<Id>,
  found_ring: Bool,
) -> Bool {
  every lead in spent {
    lead.applies is not :yes
      and perhaps_tried.has(lead.hop.to)
      and (found_ring or not is_endless(inquiry, compared, lead.hop.to, :perhaps))
  }
}

// Each pending lead carries on from some of the route, and the latest from the most of it.
spec fn is_stacked(route: [Hop], pending: [Pending]) -> Bool {
  every later in 0..pending.size {
    pending[later].depth <= route.size
      and every earlier in 0..later { pending[earlier].depth <= pending[later].depth }
  }
}

spec fn is_trail(
  inquiry: Inquiry,
  compared: Set<Id>,
  leads: [Lead],
  route: [Hop],
  degree: Degree,
) -> Bool {
  opaque

  is_route(inquiry, compared, route, degree) and offers(leads, route[0], degree)
}

// The item does, or might, come to this lead by the route.
spec fn is_on_trail(
  inquiry: Inquiry,
  compared: Set<Id>,
  leads: [Lead],
  route: [Hop],
  lead: Lead,
) -> Bool {
  every degree: Degree {
    if lead.applies.holds(degree) {
      is_trail(inquiry, compared, leads, route + [lead.hop], degree)
    }
  }
}

spec fn are_on_trail(
  inquiry: Inquiry,
  compared: Set<Id>,
  leads: [Lead],
  route: [Hop],
  pending: [Pending],
) -> Bool {
  every next in pending {
    next.depth <= route.size
      and is_on_trail(inquiry, compared, leads, route[..next.depth], next.lead)
  }
}

spec fn Tried.has(self, id: Id, degree: Degree) -> Bool {
  @surely.has(id) or degree is :perhaps and @perhaps.has(id)
}

spec fn is_pending(pending: [Pending], in_hand: Lead?, id: Id, degree: Degree) -> Bool {
  (in_hand is some(lead) and lead.hop.to == id and lead.applies.holds(degree))
    or any next in pending { next.lead.hop.to == id and next.lead.applies.holds(degree) }
}

// The targets of the first leads, and of all that lead on from a tried heading, are tried or
// pending. Each tried heading that can take the item is among the ends.
spec fn misses_nothing(
  inquiry: Inquiry,
  compared: Set<Id>,
  leads: [Lead],
  tried: Tried,
  pending: [Pending],
  in_hand: Lead?,
  ends: [Contender],
) -> Bool {
  (every hop: Hop {
    every degree: Degree {
      if offers(leads, hop, degree) {
        tried.has(hop.to, degree) or is_pending(pending, in_hand, hop.to, degree)
      }
    }
  })
    and every id: Id {
      every degree: Degree {
        if tried.has(id, degree) {
          (if gets_into(inquiry, compared, id, degree) { includes(ends, id, degree) })
            and every hop: Hop {
              if diverts(inquiry, compared, id, hop, degree) {
                tried.has(hop.to, degree) or is_pending(pending, in_hand, hop.to, degree)
              }
            }
        }
      }
    }
}

proof fn finds_every_end(
  inquiry: Inquiry,
  compared: Set<Id>,
  leads: [Lead],
  tried: Tried,
  ends: [Contender],
) {
  require misses_nothing(inquiry, compared, leads, tried, [], none, ends)
  claim has_every_end(inquiry, compared, leads, ends)

  prove every hops: List<Hop> {
    every degree: Degree {
      if is_route(inquiry, compared, hops, degree) and offers(leads, hops[0], degree) {
        every i in 0..hops.size { tried.has(hops[i].to, degree) }
      }
    }
  }
}

// The route passes this heading on its way to a pending lead that goes round in a circle.
spec fn is_under_way(
  inquiry: Inquiry,
  compared: Set<Id>,
  route: [Hop],
  pending: [Pending],
  id: Id,
  degree: Degree,
) -> Bool {
  any next in pending {
    next.lead.applies.holds(degree)
      and is_endless(inquiry, compared, next.lead.hop.to, degree)
      and any i in 0..min(next.depth, route.size) { route[i].to == id }
  }
}

// The search never backs out of a heading that leads round in a circle.
spec fn keeps_circles(
  inquiry: Inquiry,
  compared: Set<Id>,
  route: [Hop],
  pending: [Pending],
  in_hand: Lead?,
  tried: Set<Id>,
  degree: Degree,
) -> Bool {
  every id in tried {
    if is_endless(inquiry, compared, id, degree) {
      is_under_way(inquiry, compared, route, pending, id, degree)
        or in_hand is some(lead)
          and lead.applies.holds(degree)
          and is_endless(inquiry, compared, lead.hop.to, degree)
          and is_on_route(route, id)
    }
  }
}

proof fn taking_is_sound(
  inquiry: Inquiry,
  compared: Set<Id>,
  leads: [Lead],
  before: Pursuit,
  lead: Lead,
  after: Pursuit,
  found_ring: Bool,
) {
  require is_sound(inquiry, compared, leads, before, none, found_ring)
  require before.pending.last() is some(next)
    and next.lead == lead
    and after.pending == before.pending[..before.pending.size - 1]
    and after.trail.hops == before.trail.hops[..next.depth]
  require identical(after, Pursuit { ..before, pending: after.pending, trail: after.trail })
  claim is_sound(inquiry, compared, leads, after, lead, found_ring)
}

// What `explore` does: the lead's target is an end if the item may get in, and the hops that may
// turn it aside are pending unless they're spent.
spec fn is_explored(
  inquiry: Inquiry,
  compared: Set<Id>,
  before: Pursuit,
  lead: Lead,
  after: Pursuit,
) -> Bool {
  (target, route) = (lead.hop.to, after.trail.hops)
  target < inquiry.tree.entries.size
    and are_gates(inquiry, compared, after.gates)
    and identical(after.gates.spent, before.gates.spent)
    and adds_end(inquiry, compared, lead, route, before.ends, after.ends)
    and before.pending.is_prefix_of(after.pending)
    and (every next in after.pending[before.pending.size..] {
      next.depth == route.size and every degree: Degree {
        if next.lead.applies.holds(degree) {
          lead.applies.holds(degree) and diverts(inquiry, compared, target, next.lead.hop, degree)
        }
      }
    })
    and every hop: Hop {
      every degree: Degree {
        if lead.applies.holds(degree) and diverts(inquiry, compared, target, hop, degree) {
          is_stacked_at(after.pending, route.size, hop, degree)
            or degree is :perhaps and any spent in before.gates.spent { spent.hop == hop }
        }
      }
    }
}

spec fn is_stacked_at(pending: [Pending], depth: Int, hop: Hop, degree: Degree) -> Bool {
  any next in pending {
    next.depth == depth and next.lead.hop == hop and next.lead.applies.holds(degree)
  }
}

spec fn adds_end(
  inquiry: Inquiry,
  compared: Set<Id>,
  lead: Lead,
  route: [Hop],
  before: [Contender],
  after: [Contender],
) -> Bool {
  is_certain = lead.applies is :yes and gets_into(inquiry, compared, lead.hop.to, :surely)
  if not gets_into(inquiry, compared, lead.hop.to, :perhaps) {
    return identical(after, before) and not is_certain
  }

  end = after.last() else return false
  identical(after, before + [end])
    and end.id == lead.hop.to
    and (end.standing is :certain) == is_certain
    and if end.standing is :certain { end.route == route and inquiry.is_open(end.id) }
}

// The lead has been added to the trail, and its target to those that were tried.
spec fn is_taken_up(before: Pursuit, lead: Lead, after: Pursuit) -> Bool {
  after.trail.hops == before.trail.hops + [lead.hop] and every id: Id {
    is_target = id == lead.hop.to
    after.tried.surely.has(id)
        == (before.tried.surely.has(id) or is_target and lead.applies is :yes)
      and after.tried.perhaps.has(id)
        == (before.tried.perhaps.has(id) or is_target and lead.applies is not :yes)
  }
}

spec fn is_on_route(route: [Hop], id: Id) -> Bool {
  any hop in route { hop.to == id }
}

proof fn exploring_is_sound(
  inquiry: Inquiry,
  compared: Set<Id>,
  leads: [Lead],
  before: Pursuit,
  lead: Lead,
  after: Pursuit,
  had_ring: Bool,
) {
  require is_sound(inquiry, compared, leads, before, lead, had_ring)
  require is_taken_up(before, lead, after), is_explored(inquiry, compared, before, lead, after)

  spec found_ring = had_ring or is_on_route(before.trail.hops, lead.hop.to)
  claim is_sound(inquiry, compared, leads, after, none, found_ring)
  claim after.tried.room_in(inquiry.tree) >= 0

  (route, target) = (after.trail.hops, lead.hop.to)
  pigeonhole_in_range(after.tried.surely.keys(), id => id, 0, inquiry.tree.entries.size)
  pigeonhole_in_range(after.tried.perhaps.keys(), id => id, 0, inquiry.tree.entries.size)

  // If the target leads round in a circle, then so does a lead that's now pending.
  prove every degree: Degree {
    if lead.applies.holds(degree)
        and is_endless(inquiry, compared, target, degree)
        and (degree is :surely or not had_ring) {
      any next in after.pending {
        next.depth == route.size
          and next.lead.applies.holds(degree)
          and is_endless(inquiry, compared, next.lead.hop.to, degree)
      }
    }
  } by {
    endless_goes_on(inquiry, compared, target, degree)
  }

  prove every id: Id {
    every degree: Degree {
      if is_under_way(inquiry, compared, before.trail.hops, before.pending, id, degree) {
        is_under_way(inquiry, compared, route, after.pending, id, degree)
      }
    }
  }

  prove keeps_circles(inquiry, compared, route, after.pending, none, after.tried.surely, :surely)
  prove found_ring
    or keeps_circles(inquiry, compared, route, after.pending, none, after.tried.surely, :perhaps)
  prove found_ring
    or keeps_circles(inquiry, compared, route, after.pending, none, after.tried.perhaps, :perhaps)
}

// Only the trail and the spent leads change when a lead's target has been tried. One that was spent
// already shows no new ring.
proof fn revisiting_is_sound(
  inquiry: Inquiry,
  compared: Set<Id>,
  leads: [Lead],
  before: Pursuit,
  lead: Lead,
  after: Pursuit,
  had_ring: Bool,
) {
  require is_sound(inquiry, compared, leads, before, lead, had_ring),
    is_taken_up(before, lead, after)
  require if lead.applies is :yes {
    before.tried.surely.has(lead.hop.to) and not is_on_route(before.trail.hops, lead.hop.to)
  } else {
    before.tried.perhaps.has(lead.hop.to)
  }

  require identical(after.pending, before.pending), identical(after.ends, before.ends)
  require identical(after.gates.known, before.gates.known),
    every each: Lead {
      after.gates.spent.has(each)
        == (before.gates.spent.has(each) or each == lead and lead.applies is not :yes)
    }

  spec closes_ring =
    is_on_route(before.trail.hops, lead.hop.to) and not before.gates.spent.has(lead)
  claim is_sound(inquiry, compared, leads, after, none, had_ring or closes_ring)

  (route, pending, tried) = (after.trail.hops, after.pending, after.tried)
  prove every next in pending { route[..next.depth] == before.trail.hops[..next.depth] }
  prove are_on_trail(inquiry, compared, leads, route, pending)
  prove misses_nothing(inquiry, compared, leads, tried, pending, none, after.ends)
  spending_keeps_gates(inquiry, compared, before.gates, after.gates)
  prove every id: Id {
    every degree: Degree {
      if is_under_way(inquiry, compared, before.trail.hops, before.pending, id, degree) {
        is_under_way(inquiry, compared, route, pending, id, degree)
      }
    }
  }

  // The target was tried, so it leads round in a circle only if it's on the route.
  prove if lead.applies is :yes { not is_endless(inquiry, compared, lead.hop.to, :surely) }
  prove had_ring or closes_ring or not is_endless(inquiry, compared, lead.hop.to, :perhaps)
  prove are_spent(inquiry, compared, after.gates.spent, tried.perhaps, had_ring or closes_ring)
  prove keeps_circles(inquiry, compared, route, pending, none, tried.surely, :surely)
  prove had_ring
    or closes_ring
    or keeps_circles(inquiry, compared, route, pending, none, tried.surely, :perhaps)
  prove had_ring
    or closes_ring
    or keeps_circles(inquiry, compared, route, pending, none, tried.perhaps, :perhaps)
}

// The route's last hop is the lead, and has the same target as the one at `start`.
proof fn ring_closes(
  inquiry: Inquiry,
  compared: Set<Id>,
  leads: [Lead],
  route: [Hop],
  lead: Lead,
  start: Size,
) {
  require start < route.size - 1 and route[start].to == route[route.size - 1].to
  require every degree: Degree {
    if lead.applies.holds(degree) { is_trail(inquiry, compared, leads, route, degree) }
  }

  claim every degree: Degree {
    if lead.applies.holds(degree) { enters_ring(inquiry, compared, leads, degree) }
  }

  claim if lead.applies is :yes { is_ring(inquiry, compared, route[start + 1..]) }

  // The route itself goes round, so its first hop is the lead that enters the ring.
  prove every degree: Degree {
    if lead.applies.holds(degree) {
      goes_round(inquiry, compared, route, degree)
        and offers(leads, route[0], degree)
        and is_endless(inquiry, compared, route[0].to, degree)
    }
  }
}
