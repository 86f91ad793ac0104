// Follows "see that heading" from one heading to the next, until the item can rest.

part proofs/search

import ./contenders { Contender, includes }
import ./gates { Obstacle }
import ./inquiry { Inquiry }
import ./ledger { DoubtId, Ledger }
import ./passage { Gates, Passage, are_gates, passage }
import ./referrals { Lead, offers }
import ./routes {
  Hop, diverts, endless_goes_on, ends_at, gets_into, goes_round, is_endless, is_ring, is_route,
}
import ./tree { Id }
import ./truth { Degree }

// A lead that was met, and the heading that turns the item aside on the way to its target, if one
// does. An onward one came from the way to another's target, and any other from the siblings that
// were being compared. It closes a ring if the item may have been sent to its target already, on
// the way here.
pub data Attempt { lead: Lead, is_onward: Bool, obstacle: Obstacle?, closes_ring: Bool }

// Whether missing facts could send the item into a ring of referrals.
pub fn has_ring(attempts: [Attempt]) -> Bool { attempts.any(attempt => attempt.closes_ring) }

// The referrals that were followed in one comparison. For each target that the item may or may not
// get into, `entrances` has what that hangs on.
pub data Search {
  attempts: List<Attempt> = [],
  entrances: Map<Id, DoubtId> = Map(),
  ledger: Ledger = Ledger(),
}

pub data Circle { hops: List<Hop> }

// A lead that's still to be followed, and the number of hops that came before it.
data Pending { lead: Lead, depth: Size }

// Stacks some leads, so that the first of them is followed first.
fn stack(edit pending: List<Pending>, take leads: List<Lead>, depth: Size) {
  claim (old pending).is_prefix_of(pending)
  claim every next in pending[old pending.size..] {
    next.depth == depth and (old leads).has(next.lead)
  }

  claim every hop: Hop {
    every degree: Degree {
      if offers(old leads, hop, degree) {
        any next in pending {
          next.depth == depth and next.lead.hop == hop and next.lead.applies.holds(degree)
        }
      }
    }
  }

  while leads.pop() is some(lead) { pending.push(Pending { lead, depth }) }
}

// Where the route first sends the item to this heading. `positions` has that for each heading on
// the route, and may have stale entries for others.
fn position_on(route: [Hop], positions: Map<Id, Size>, id: Id) -> Size? {
  proved require are_indexed(route, positions)
  claim if result is some(at) {
    positions.get(id) == at and at < route.size and route[at].to == id
  } else {
    every hop in route { hop.to != id }
  }

  at = try positions.get(id)
  if route.get(at)?.to == id { at } else { none }
}

// Each end has a route that starts with one of these leads, and a certain end has kept it.
pub spec fn are_ends(
  inquiry: Inquiry,
  compared: Set<Id>,
  leads: [Lead],
  ends: [Contender],
) -> Bool {
  every end in ends {
    (any route: List<Hop> {
      ends_at(inquiry, compared, route, end.id, :perhaps) and offers(leads, route[0], :perhaps)
    })
      and if end.standing is :yes {
        ends_at(inquiry, compared, end.route, end.id, :surely)
          and offers(leads, end.route[0], :surely)
      }
  }
}

pub spec fn has_every_end(
  inquiry: Inquiry,
  compared: Set<Id>,
  leads: [Lead],
  ends: [Contender],
) -> Bool {
  every hops: List<Hop> {
    every degree: Degree {
      if is_route(inquiry, compared, hops, degree)
          and offers(leads, hops[0], degree)
          and gets_into(inquiry, compared, hops[hops.size - 1].to, degree) {
        includes(ends, hops[hops.size - 1].to, degree)
      }
    }
  }
}

// One of these leads sends the item to a heading from which it goes round in a circle.
pub spec fn enters_ring(
  inquiry: Inquiry,
  compared: Set<Id>,
  leads: [Lead],
  degree: Degree,
) -> Bool {
  any hop: Hop {
    offers(leads, hop, degree) and is_endless(inquiry, compared, hop.to, degree)
  }
}

// Returns the headings where these leads end. The search is depth first, with a stack of its own,
// since a chain of referrals can be as long as the scheme.
pub fn follow(
  inquiry: Inquiry,
  compared: Set<Id>,
  leads: [Lead],
  edit search: Search,
) -> List<Contender> fails Circle {
  claim if succeeds {
    every end in result {
      if end.standing is :yes { inquiry.is_open(end.id) }
    }
  }

  claim if succeeds {
    are_ends(inquiry, compared, leads, result) and has_every_end(inquiry, compared, leads, result)
  }

  claim if fails circle { is_ring(inquiry, compared, circle.hops) }
  claim fails == enters_ring(inquiry, compared, leads, :surely)
  claim if succeeds {
    has_ring(search.attempts)
      == (has_ring(old search.attempts) or enters_ring(inquiry, compared, leads, :perhaps))
  }

  spec heading_count = inquiry.tree.entries.size
  var ends = List<Contender>(), route = List<Hop>(), pending = List<Pending>()

  // A heading that the item might be sent to is looked at again if it's then sent there for sure.
  var surely_tried = Set<Id>(), perhaps_tried = Set<Id>()
  var obstacles_by_target = Map<Id, Obstacle>(), positions = Map<Id, Size>()

  // An uncertain lead is spent once it has been followed to a heading that was already tried. It
  // has shown any ring by then, so it isn't followed again from the way to each other target.
  var gates = Gates {}
  stack(edit pending, leads, 0)
  while pending.pop() is some(next) {
    decreases (2 * heading_count - surely_tried.size - perhaps_tried.size, pending.size)
    invariant every id in surely_tried { id < heading_count }
    invariant every id in perhaps_tried { id < heading_count }
    invariant every end in ends {
      if end.standing is :yes { inquiry.is_open(end.id) }
    }

    invariant is_stacked(route, pending)
    invariant are_on_trail(inquiry, compared, leads, route, pending)
    invariant are_ends(inquiry, compared, leads, ends)
    invariant misses_nothing(inquiry, compared, leads, surely_tried, perhaps_tried, pending, ends)
    invariant are_indexed(route, positions)
    invariant are_gates(inquiry, compared, gates)
    invariant are_spent(inquiry, compared, gates.spent, perhaps_tried, has_ring(search.attempts))
    invariant keeps_circles(inquiry, compared, route, pending, surely_tried, :surely)
    invariant if has_ring(old search.attempts) { has_ring(search.attempts) }
    invariant if has_ring(search.attempts) {
      has_ring(old search.attempts) or enters_ring(inquiry, compared, leads, :perhaps)
    }

    invariant has_ring(search.attempts)
      or keeps_circles(inquiry, compared, route, pending, surely_tried, :perhaps)
    invariant has_ring(search.attempts)
      or keeps_circles(inquiry, compared, route, pending, perhaps_tried, :perhaps)

    proof pigeonhole_in_range(surely_tried.keys(), id => id, 0, heading_count)
    proof pigeonhole_in_range(perhaps_tried.keys(), id => id, 0, heading_count)
    hop = next.lead.hop
    spec applies = next.lead.applies
    route.truncate(next.depth)
    prove every id in surely_tried {
      if is_endless(inquiry, compared, id, :surely) {
        (any earlier in route { earlier.to == id })
          and (is_under_way(inquiry, compared, route, pending, id, :surely)
            or applies is :yes and is_endless(inquiry, compared, hop.to, :surely))
      }
    }

    prove every id: Id {
      if not has_ring(search.attempts)
          and (surely_tried.has(id) or perhaps_tried.has(id))
          and is_endless(inquiry, compared, id, :perhaps) {
        (any earlier in route { earlier.to == id })
          and (is_under_way(inquiry, compared, route, pending, id, :perhaps)
            or is_endless(inquiry, compared, hop.to, :perhaps))
      }
    }

    is_onward = not route.is_empty()
    ring_start = position_on(route, positions, hop.to)
    closes_ring = ring_start is not none
    is_certain = next.lead.applies is :yes
    is_new = if is_certain { surely_tried.add(hop.to) } else { perhaps_tried.add(hop.to) }
    if not is_new {
      if ring_start is some(start) {
        route.push(hop)
        proof trail_closes(
          inquiry,
          compared,
          leads,
          route,
          if is_certain { :surely } else { :perhaps },
        )
        if is_certain { fail Circle { hops: route[start + 1..] } }
      }

      if not is_certain and not gates.spent.add(next.lead) { continue }
      obstacle = obstacles_by_target.get(hop.to)
      search.attempts.push(Attempt { lead: next.lead, is_onward, obstacle, closes_ring })
      continue
    }

    if not closes_ring { positions[hop.to] = route.size }
    route.push(hop)
    prove every degree: Degree {
      if applies.holds(degree) { is_trail(inquiry, compared, leads, route, degree) }
    }

    proof if closes_ring { trail_closes(inquiry, compared, leads, route, :perhaps) }
    Passage { arrives, onward, obstacle } =
      passage(inquiry, compared, next.lead, edit gates, edit search.ledger)
    search.attempts.push(Attempt { lead: next.lead, is_onward, obstacle, closes_ring })
    if obstacle is some(found) { obstacles_by_target[hop.to] = found }
    match arrives {
      :yes => ends.push(Contender { id: hop.to, standing: :yes, route })
      :unknown(entrance) => {
        ends.push(Contender { id: hop.to, standing: :unknown(Set()) })
        if entrance is some(doubt) { search.entrances[hop.to] = doubt }
      }
      :no => {}
    }

    spec waiting = pending
    spec offered = onward
    stack(edit pending, onward, route.size)
    prove every id: Id {
      every degree: Degree {
        if is_pending(waiting, id, degree) { is_pending(pending, id, degree) }
      }
    }

    prove every later: Hop {
      every degree: Degree {
        if applies.holds(degree) and diverts(inquiry, compared, hop.to, later, degree) {
          offers(offered, later, degree) and is_pending(pending, later.to, degree)
            or degree is :perhaps and perhaps_tried.has(later.to)
        }
      }
    }

    prove every degree: Degree {
      if applies.holds(degree)
          and is_endless(inquiry, compared, hop.to, degree)
          and (degree is :surely or not has_ring(search.attempts)) {
        any each in pending {
          each.depth == route.size
            and each.lead.applies.holds(degree)
            and is_endless(inquiry, compared, each.lead.hop.to, degree)
        }
      }
    } by {
      endless_goes_on(inquiry, compared, hop.to, degree)
    }
  }

  proof finds_every_end(inquiry, compared, leads, surely_tried, perhaps_tried, ends)
  ends
}
