// Follows "see that heading" from one heading to the next, until the item can rest.

part proofs/search

import ./contenders { Contender, includes }
import ./gates { Obstacle }
import ./inquiry { Inquiry }
import ./ledger { DoubtId, Ledger }
import ./passage { Gates, Passage, are_gates, passage, spending_keeps_gates }
import ./referrals { Lead, offers }
import ./routes {
  Hop, diverts, endless_goes_on, ends_at, gets_into, goes_round, is_endless, is_ring, is_route,
}
import ./trail { Trail }
import ./tree { Id, Tree }
import ./truth { Degree }

// A lead that was met, and the heading that turns the item aside on the way to its target, if one
// does. An onward one came from the way to another's target, and any other from the siblings that
// were being compared. It closes a ring if the item may have been sent to its target already, on
// the way here.
pub data Attempt { lead: Lead, is_onward: Bool, obstacle: Obstacle?, closes_ring: Bool }

// Whether missing facts could send the item into a ring of referrals.
pub fn has_ring(attempts: [Attempt]) -> Bool { attempts.any(attempt => attempt.closes_ring) }

// The referrals that were followed in one comparison. For each target that the item may or may not
// get into, `entrances` has what that hangs on.
pub data Search {
  attempts: List<Attempt> = [],
  entrances: Map<Id, DoubtId> = Map(),
  ledger: Ledger = Ledger(),
}

pub data Circle { hops: List<Hop> }

// Returns the headings where these leads end. The search is depth first, with a stack of its own,
// since a chain of referrals can be as long as the scheme.
pub fn follow(
  inquiry: Inquiry,
  compared: Set<Id>,
  leads: [Lead],
  edit search: Search,
) -> List<Contender> fails Circle {
  claim if succeeds {
    every end in result {
      if end.standing is :certain { inquiry.is_open(end.id) }
    }
  }

  claim if succeeds {
    are_ends(inquiry, compared, leads, result) and has_every_end(inquiry, compared, leads, result)
  }

  claim if fails circle { is_ring(inquiry, compared, circle.hops) }
  claim fails == enters_ring(inquiry, compared, leads, :surely)
  claim if succeeds {
    has_ring(search.attempts)
      == (has_ring(old search.attempts) or enters_ring(inquiry, compared, leads, :perhaps))
  }

  var pursuit = Pursuit {}
  stack(edit pursuit.pending, leads, 0)
  loop {
    decreases (pursuit.tried.room_in(inquiry.tree), pursuit.pending.size)
    invariant is_sound(inquiry, compared, leads, pursuit, none, has_ring(search.attempts))
    invariant if has_ring(old search.attempts) { has_ring(search.attempts) }
    invariant if has_ring(search.attempts) {
      has_ring(old search.attempts) or enters_ring(inquiry, compared, leads, :perhaps)
    }

    spec had_ring = has_ring(search.attempts)
    spec at_rest = pursuit
    lead = pursuit.take_next() else break
    spec before = pursuit
    proof taking_is_sound(inquiry, compared, leads, at_rest, lead, before, had_ring)

    ring_start = pursuit.trail.add(lead.hop)
    proof if ring_start is some(start) {
      ring_closes(inquiry, compared, leads, pursuit.trail.hops, lead, start)
    }

    if pursuit.tried.add(lead) {
      pursuit.explore(inquiry, compared, lead, edit search)
      search.attempts.push(pursuit.attempt(lead, ring_start))
      proof exploring_is_sound(inquiry, compared, leads, before, lead, pursuit, had_ring)
      continue
    }

    // The target has been tried, so all that this lead can show is a ring. An uncertain one is then
    // spent, and isn't met again on the way to each other target.
    if lead.applies is :yes and ring_start is some(start) {
      fail Circle { hops: pursuit.trail.hops[start + 1..] }
    }

    if lead.applies is :yes or pursuit.gates.spent.add(lead) {
      search.attempts.push(pursuit.attempt(lead, ring_start))
    }

    proof revisiting_is_sound(inquiry, compared, leads, before, lead, pursuit, had_ring)
  }

  proof finds_every_end(inquiry, compared, leads, pursuit.tried, pursuit.ends)
  pursuit.ends
}

// A search that's under way. `obstacles` has what stopped the item on the way to each tried target.
data Pursuit {
  pending: List<Pending> = [],
  trail: Trail = Trail(),
  tried: Tried = Tried {},
  gates: Gates = Gates {},
  obstacles: Map<Id, Obstacle> = Map(),
  ends: List<Contender> = [],
}

// A lead that's still to be followed, and the number of hops that came before it.
data Pending { lead: Lead, depth: Size }

// A heading that the item might be sent to is looked at again if it's then sent there for sure.
data Tried { surely: Set<Id> = Set(), perhaps: Set<Id> = Set() }

// Returns false if the lead's target has been tried already.
fn Tried.add(edit self, lead: Lead) -> Bool {
  if lead.applies is :yes { @surely.add(lead.hop.to) } else { @perhaps.add(lead.hop.to) }
}

// Takes the latest pending lead, and goes back along the trail to where it was met.
fn Pursuit.take_next(edit self) -> Lead? {
  Pending { lead, depth } = try @pending.pop()
  @trail.go_back_to(depth)
  lead
}

// Follows the lead at the end of the trail to a new target. That's an end if the item may get in,
// and the leads that may turn it aside on the way are followed next.
fn Pursuit.explore(
  edit self,
  inquiry: Inquiry,
  compared: Set<Id>,
  lead: Lead,
  edit search: Search,
) {
  proved require are_gates(inquiry, compared, @gates)
  claim is_explored(inquiry, compared, old self, lead, self)
  claim identical(@tried, old @tried) and identical(@trail, old @trail)
  claim identical(search.attempts, old search.attempts)

  target = lead.hop.to
  Passage { arrives, onward, obstacle } =
    passage(inquiry, compared, lead, edit @gates, edit search.ledger)
  if obstacle is some(found) { @obstacles[target] = found }
  match arrives {
    :yes => @ends.push(Contender { id: target, standing: :certain, route: @trail.hops })
    :unknown(entrance) => {
      @ends.push(Contender { id: target, standing: :perhaps_referred })
      if entrance is some(doubt) { search.entrances[target] = doubt }
    }
    :no => {}
  }

  stack(edit @pending, onward, @trail.hops.size)
}

// The record of the lead at the end of the trail.
fn Pursuit.attempt(self, lead: Lead, ring_start: Size?) -> Attempt {
  Attempt {
    lead,
    is_onward: @trail.hops.size > 1,
    obstacle: @obstacles.get(lead.hop.to),
    closes_ring: ring_start is not none,
  }
}

// Stacks some leads, so that the first of them is followed first.
fn stack(edit pending: List<Pending>, take leads: List<Lead>, depth: Size) {
  claim (old pending).is_prefix_of(pending)
  claim every next in pending[old pending.size..] {
    next.depth == depth and (old leads).has(next.lead)
  }

  claim every hop: Hop {
    every degree: Degree {
      if offers(old leads, hop, degree) {
        any next in pending {
          next.depth == depth and next.lead.hop == hop and next.lead.applies.holds(degree)
        }
      }
    }
  }

  while leads.pop() is some(lead) { pending.push(Pending { lead, depth }) }
}

// Each end has a route that starts with one of these leads, and a certain end has kept it.
pub spec fn are_ends(
  inquiry: Inquiry,
  compared: Set<Id>,
  leads: [Lead],
  ends: [Contender],
) -> Bool {
  every end in ends {
    (any route: List<Hop> {
      ends_at(inquiry, compared, route, end.id, :perhaps) and offers(leads, route[0], :perhaps)
    })
      and if end.standing is :certain {
        ends_at(inquiry, compared, end.route, end.id, :surely)
          and offers(leads, end.route[0], :surely)
      }
  }
}

pub spec fn has_every_end(
  inquiry: Inquiry,
  compared: Set<Id>,
  leads: [Lead],
  ends: [Contender],
) -> Bool {
  every hops: List<Hop> {
    every degree: Degree {
      if is_route(inquiry, compared, hops, degree)
          and offers(leads, hops[0], degree)
          and gets_into(inquiry, compared, hops[hops.size - 1].to, degree) {
        includes(ends, hops[hops.size - 1].to, degree)
      }
    }
  }
}

// One of these leads sends the item to a heading from which it goes round in a circle.
pub spec fn enters_ring(
  inquiry: Inquiry,
  compared: Set<Id>,
  leads: [Lead],
  degree: Degree,
) -> Bool {
  any hop: Hop {
    offers(leads, hop, degree) and is_endless(inquiry, compared, hop.to, degree)
  }
}
