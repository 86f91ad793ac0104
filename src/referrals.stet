// Follows "see that heading" from one heading to the next, until the item can rest.

part proofs/referrals

import ./inquiry { Inquiry }
import ./reasoning { Referral }
import ./routes {
  Hop, cites, defers, disputes, diverts, ends_at, gets_into, gives_way, goes_round, is_endless,
  is_ring, endless_goes_on, is_route, passes, sends_on,
}
import ./tree { Id, Tree }
import ./truth { Degree, Fact, Truth, both, either, opposite, without_facts }

// The referral has the hop's codes, and the text of its note.
pub spec fn names(tree: Tree, written: Referral, hop: Hop) -> Bool {
  tree.has_code(hop.from, written.from)
    and tree.has_code(hop.to, written.to)
    and if hop.note is some(position) {
      tree.entries[hop.from].notes.get(position) is some(note) and written.note == note.text
    } else {
      written.note is none
    }
}

pub fn referral(tree: Tree, hop: Hop) -> Referral {
  claim names(tree, result, hop)

  from = tree.entries[hop.from]
  Referral {
    from: from.code,
    to: tree.entries[hop.to].code,
    note: hop.note.map(position => from.notes[position].text),
  }
}

// A hop that the item does make, or might. It waits for only the facts that were missing since the
// hop before it, and `facts_behind` gathers those of the rest of the route.
pub data Lead { hop: Hop, applies: Truth } where applies is not :no

pub spec fn offers(leads: [Lead], hop: Hop, degree: Degree) -> Bool {
  any lead in leads { lead.hop == hop and lead.applies.holds(degree) }
}

// A heading that could take the item. Its standing is yes, or waits for the facts that were missing
// since the last hop. Only a certain one can win, so only that keeps the referrals that led to it.
pub data Contender { id: Id, standing: Truth, route: List<Hop> = [] } where standing is not :no

pub spec fn includes(contenders: [Contender], id: Id, degree: Degree) -> Bool {
  any contender in contenders { contender.id == id and contender.standing.holds(degree) }
}

// A heading that turns the item aside. If it's a catch-all that gives way to its parent, then the
// dispute is the sibling's referral that's owed a turn there.
pub data Obstacle { id: Id, dispute: Hop? = none }

// A lead that was met, and the heading that turns the item aside on the way to its target, if one
// does. It came from the way to the heading `after`, or else from the siblings that were being
// compared. One hop can be met on the way to many headings. It closes a ring if the item may have
// been sent to its target already, on the way here.
pub data Attempt { lead: Lead, after: Id?, obstacle: Obstacle?, closes_ring: Bool }

// Whether missing facts could send the item into a ring of referrals.
pub fn has_ring(attempts: [Attempt]) -> Bool { attempts.any(attempt => attempt.closes_ring) }

pub data Circle { hops: List<Hop> }

// Where a heading's notes send an item that gets as far as that heading.
pub fn leads_from(inquiry: Inquiry, id: Id, gets_here: Truth) -> List<Lead> {
  claim every hop: Hop {
    every degree: Degree {
      offers(result, hop, degree)
        == (gets_here.holds(degree) and hop.from == id and cites(inquiry, hop, degree))
    }
  }

  var leads = List<Lead>()
  for position, note in inquiry.tree.entries[id].notes {
    invariant every hop: Hop {
      every degree: Degree {
        offers(leads, hop, degree)
          == (gets_here.holds(degree)
            and hop.from == id
            and cites(inquiry, hop, degree)
            and hop.note is some(done)
            and done < position)
      }
    }

    to = note.see else continue
    applies = both(gets_here, inquiry.subject.meets(note.condition))
    if applies is not :no {
      leads.push(Lead { hop: Hop { from: id, to, note: position }, applies })
    }
  }

  leads
}

fn leads_to_named_siblings(inquiry: Inquiry, catch_all: Id, gets_here: Truth) -> List<Lead> {
  proved require catch_all < inquiry.tree.entries.size
    and inquiry.tree.entries[catch_all].condition is none
  claim every hop: Hop {
    every degree: Degree {
      offers(result, hop, degree)
        == (gets_here.holds(degree) and hop.from == catch_all and gives_way(inquiry, hop, degree))
    }
  }

  var leads = List<Lead>()
  siblings = inquiry.tree.children[inquiry.tree.parents[catch_all]]
  for done, to in siblings {
    invariant every hop: Hop {
      every degree: Degree {
        offers(leads, hop, degree)
          == (gets_here.holds(degree)
            and hop.from == catch_all
            and gives_way(inquiry, hop, degree)
            and siblings[..done].has(hop.to))
      }
    }

    if inquiry.tree.is_catch_all(to) { continue }
    applies = both(gets_here, inquiry.fits(to))
    if applies is not :no {
      leads.push(Lead { hop: Hop { from: catch_all, to, note: none }, applies })
    }
  }

  leads
}

// Whether a note of a named sibling would send the item somewhere other than this catch-all, and
// one that's sure to, if there is one. A heading on the way to the start has had its turn.
fn dispute_of(inquiry: Inquiry, catch_all: Id) -> (Truth, Hop?) {
  claim every degree: Degree {
    result.0.holds(degree) == any hop: Hop { disputes(inquiry, catch_all, hop, degree) }
  }

  var is_disputed: Truth = :no
  siblings = inquiry.tree.children[inquiry.tree.parents[catch_all]]
  for done, named in siblings {
    invariant is_disputed is not :yes
    invariant every degree: Degree {
      is_disputed.holds(degree) == any hop: Hop {
        disputes(inquiry, catch_all, hop, degree) and siblings[..done].has(hop.from)
      }
    }

    if inquiry.tree.is_catch_all(named) or inquiry.is_on_way(named) { continue }
    leads = leads_from(inquiry, named, inquiry.matches(named))
    spec before = is_disputed
    spec offered = leads
    prove every lead in offered {
      every degree: Degree {
        offers(offered, lead.hop, degree) or not lead.applies.holds(degree)
      }
    }

    for seen, lead in take leads {
      invariant is_disputed is not :yes
      invariant every degree: Degree {
        is_disputed.holds(degree)
          == (before.holds(degree) or any each in offered[..seen] {
            each.applies.holds(degree) and not inquiry.tree.descends(each.hop.to, catch_all)
          })
      }

      if inquiry.tree.is_within(lead.hop.to, catch_all) { continue }
      if lead.applies is :yes { return (:yes, lead.hop) }
      is_disputed = either(is_disputed, lead.applies)
    }
  }

  (is_disputed, none)
}

// Whether this catch-all gives way to its parent, and for which note, if that's certain.
fn deferral_of(inquiry: Inquiry, compared: Set<Id>, catch_all: Id) -> (Truth, Hop?) {
  proved require catch_all < inquiry.tree.entries.size
    and inquiry.tree.entries[catch_all].condition is none
  claim every degree: Degree {
    result.0.holds(degree) == defers(inquiry, compared, catch_all, degree)
  }

  parent = inquiry.tree.parents[catch_all]
  if compared.has(parent) { return (:no, none) }
  (is_disputed, dispute) = dispute_of(inquiry, catch_all)
  (both(is_disputed, opposite(inquiry.skips(parent))), dispute)
}

data Passage { arrives: Truth, onward: List<Lead>, obstacle: Obstacle? = none }

// Takes the item from the top of the scheme to a lead's target. The referral stands in for the
// conditions on the way, but any note or catch-all there can still turn the item aside.
fn passage(inquiry: Inquiry, compared: Set<Id>, lead: Lead) -> Passage {
  require lead.hop.to < inquiry.tree.entries.size

  claim if result.arrives is :yes { inquiry.is_open(lead.hop.to) }
  claim every degree: Degree {
    result.arrives.holds(degree)
      == (lead.applies.holds(degree) and gets_into(inquiry, compared, lead.hop.to, degree))
  }

  claim every hop: Hop {
    every degree: Degree {
      offers(result.onward, hop, degree)
        == (lead.applies.holds(degree) and diverts(inquiry, compared, lead.hop.to, hop, degree))
    }
  }

  // The lead's own facts aren't handed on, or each hop of a long route would hold a copy of them.
  var arrives = without_facts(lead.applies)
  var onward = List<Lead>()
  path = inquiry.tree.path_to(lead.hop.to)
  for done, id in path {
    invariant if arrives is :yes {
      every passed in path[..done] { inquiry.admits(passed) }
    }

    invariant every degree: Degree {
      arrives.holds(degree)
        == (lead.applies.holds(degree)
          and every passed in path[..done] { passes(inquiry, compared, passed, degree) })
    }

    invariant every hop: Hop {
      every degree: Degree {
        offers(onward, hop, degree)
          == (lead.applies.holds(degree)
            and diverts(inquiry, compared, lead.hop.to, hop, degree)
            and path[..done].has(hop.from))
      }
    }

    prove every above in 1..id {
      inquiry.tree.descends(lead.hop.to, above) == path[..done].has(above)
    }

    prove every passed in path[..done] { 0 < passed < id }
    prove every hop: Hop {
      every degree: Degree {
        if hop.from == id {
          (lead.applies.holds(degree) and diverts(inquiry, compared, lead.hop.to, hop, degree))
            == (arrives.holds(degree) and sends_on(inquiry, compared, hop, degree))
        }
      }
    }

    // If this heading stops the item, then nothing further down can turn it aside.
    prove every hop: Hop {
      every degree: Degree {
        if diverts(inquiry, compared, lead.hop.to, hop, degree) and hop.from != id {
          path[..done].has(hop.from) or passes(inquiry, compared, id, degree)
        }
      }
    }

    if inquiry.tree.is_catch_all(id) {
      parent = inquiry.tree.parents[id]
      (is_disputed, dispute) = deferral_of(inquiry, compared, id)
      if is_disputed is not :no {
        applies = both(copy arrives, is_disputed)
        onward.push(Lead { hop: Hop { from: id, to: parent, note: none }, applies })
      }

      if is_disputed is :yes {
        return Passage { arrives: :no, onward, obstacle: Obstacle { id, dispute } }
      }

      // A copy of the dispute's facts for each sibling would grow with the square of their number,
      // so `facts_behind` takes them from the lead to the parent.
      stays = both(copy arrives, opposite(without_facts(is_disputed)))
      onward.append(leads_to_named_siblings(inquiry, id, stays))
      arrives = both(arrives, opposite(either(inquiry.has_named_fit(parent), is_disputed)))
    }

    onward.append(leads_from(inquiry, id, arrives))
    arrives = both(arrives, opposite(inquiry.is_excluded(id)))
    if arrives is :no {
      return Passage { arrives, onward, obstacle: Obstacle { id } }
    }
  }

  Passage { arrives, onward }
}

// A lead that's still to be followed, and the number of hops that came before it.
data Pending { lead: Lead, depth: Size }

// Stacks some leads, so that the first of them is followed first.
fn stack(edit pending: List<Pending>, take leads: List<Lead>, depth: Size) {
  claim (old pending).is_prefix_of(pending)
  claim every next in pending[old pending.size..] {
    next.depth == depth and (old leads).has(next.lead)
  }

  claim every hop: Hop {
    every degree: Degree {
      if offers(old leads, hop, degree) {
        any next in pending {
          next.depth == depth and next.lead.hop == hop and next.lead.applies.holds(degree)
        }
      }
    }
  }

  while leads.pop() is some(lead) { pending.push(Pending { lead, depth }) }
}

// Where the route first sends the item to this heading. `positions` has that for each heading on
// the route, and may have stale entries for others.
fn position_on(route: [Hop], positions: Map<Id, Size>, id: Id) -> Size? {
  proved require are_indexed(route, positions)
  claim if result is some(at) {
    positions.get(id) == at and at < route.size and route[at].to == id
  } else {
    every hop in route { hop.to != id }
  }

  at = try positions.get(id)
  if route.get(at)?.to == id { at } else { none }
}

// Each end has a route that starts with one of these leads, and a certain end has kept it.
pub spec fn are_ends(
  inquiry: Inquiry,
  compared: Set<Id>,
  leads: [Lead],
  ends: [Contender],
) -> Bool {
  every end in ends {
    (any route: List<Hop> {
      ends_at(inquiry, compared, route, end.id, :perhaps) and offers(leads, route[0], :perhaps)
    })
      and if end.standing is :yes {
        ends_at(inquiry, compared, end.route, end.id, :surely)
          and offers(leads, end.route[0], :surely)
      }
  }
}

pub spec fn has_every_end(
  inquiry: Inquiry,
  compared: Set<Id>,
  leads: [Lead],
  ends: [Contender],
) -> Bool {
  every hops: List<Hop> {
    every degree: Degree {
      if is_route(inquiry, compared, hops, degree)
          and offers(leads, hops[0], degree)
          and gets_into(inquiry, compared, hops[hops.size - 1].to, degree) {
        includes(ends, hops[hops.size - 1].to, degree)
      }
    }
  }
}

// One of these leads sends the item to a heading from which it goes round in a circle.
pub spec fn enters_ring(
  inquiry: Inquiry,
  compared: Set<Id>,
  leads: [Lead],
  degree: Degree,
) -> Bool {
  any hop: Hop {
    offers(leads, hop, degree) and is_endless(inquiry, compared, hop.to, degree)
  }
}

// Returns the headings where these leads end. The search is depth first, with a stack of its own,
// since a chain of referrals can be as long as the scheme.
pub fn follow(
  inquiry: Inquiry,
  compared: Set<Id>,
  leads: [Lead],
  edit attempts: List<Attempt>,
) -> List<Contender> fails Circle {
  claim if succeeds {
    every end in result {
      if end.standing is :yes { inquiry.is_open(end.id) }
    }
  }

  claim if succeeds {
    are_ends(inquiry, compared, leads, result) and has_every_end(inquiry, compared, leads, result)
  }

  claim if fails circle { is_ring(inquiry, compared, circle.hops) }
  claim fails == enters_ring(inquiry, compared, leads, :surely)
  claim if succeeds {
    has_ring(attempts)
      == (has_ring(old attempts) or enters_ring(inquiry, compared, leads, :perhaps))
  }

  spec heading_count = inquiry.tree.entries.size
  var ends = List<Contender>(), route = List<Hop>(), pending = List<Pending>()

  // A heading that the item might be sent to is looked at again if it's then sent there for sure.
  var surely_tried = Set<Id>(), perhaps_tried = Set<Id>()
  var obstacles_by_target = Map<Id, Obstacle>(), positions = Map<Id, Size>()
  stack(edit pending, leads, 0)
  while pending.pop() is some(next) {
    decreases (2 * heading_count - surely_tried.size - perhaps_tried.size, pending.size)
    invariant every id in surely_tried { id < heading_count }
    invariant every id in perhaps_tried { id < heading_count }
    invariant every end in ends {
      if end.standing is :yes { inquiry.is_open(end.id) }
    }

    invariant is_stacked(route, pending)
    invariant are_on_trail(inquiry, compared, leads, route, pending)
    invariant are_ends(inquiry, compared, leads, ends)
    invariant misses_nothing(inquiry, compared, leads, surely_tried, perhaps_tried, pending, ends)
    invariant are_indexed(route, positions)
    invariant keeps_circles(inquiry, compared, route, pending, surely_tried, :surely)
    invariant if has_ring(old attempts) { has_ring(attempts) }
    invariant if has_ring(attempts) {
      has_ring(old attempts) or enters_ring(inquiry, compared, leads, :perhaps)
    }

    invariant has_ring(attempts)
      or keeps_circles(inquiry, compared, route, pending, surely_tried, :perhaps)
    invariant has_ring(attempts)
      or keeps_circles(inquiry, compared, route, pending, perhaps_tried, :perhaps)

    proof pigeonhole_in_range(surely_tried.keys(), id => id, 0, heading_count)
    proof pigeonhole_in_range(perhaps_tried.keys(), id => id, 0, heading_count)
    hop = next.lead.hop
    spec applies = next.lead.applies
    route.truncate(next.depth)
    prove every id in surely_tried {
      if is_endless(inquiry, compared, id, :surely) {
        (any earlier in route { earlier.to == id })
          and (is_under_way(inquiry, compared, route, pending, id, :surely)
            or applies is :yes and is_endless(inquiry, compared, hop.to, :surely))
      }
    }

    prove every id: Id {
      if not has_ring(attempts)
          and (surely_tried.has(id) or perhaps_tried.has(id))
          and is_endless(inquiry, compared, id, :perhaps) {
        (any earlier in route { earlier.to == id })
          and (is_under_way(inquiry, compared, route, pending, id, :perhaps)
            or is_endless(inquiry, compared, hop.to, :perhaps))
      }
    }

    after = route.last()?.to
    ring_start = position_on(route, positions, hop.to)
    closes_ring = ring_start is not none
    is_certain = next.lead.applies is :yes
    is_new = if is_certain { surely_tried.add(hop.to) } else { perhaps_tried.add(hop.to) }
    if not is_new {
      if ring_start is some(start) {
        route.push(hop)
        proof trail_closes(
          inquiry,
          compared,
          leads,
          route,
          if is_certain { :surely } else { :perhaps },
        )
        if is_certain { fail Circle { hops: route[start + 1..] } }
      }

      obstacle = obstacles_by_target.get(hop.to)
      attempts.push(Attempt { lead: next.lead, after, obstacle, closes_ring })
      continue
    }

    if not closes_ring { positions[hop.to] = route.size }
    route.push(hop)
    prove every degree: Degree {
      if applies.holds(degree) { is_trail(inquiry, compared, leads, route, degree) }
    }

    proof if closes_ring { trail_closes(inquiry, compared, leads, route, :perhaps) }
    Passage { arrives, onward, obstacle } = passage(inquiry, compared, next.lead)
    attempts.push(Attempt { lead: next.lead, after, obstacle, closes_ring })
    if obstacle is some(found) { obstacles_by_target[hop.to] = found }
    match arrives {
      :yes => ends.push(Contender { id: hop.to, standing: arrives, route })
      :unknown(_) => ends.push(Contender { id: hop.to, standing: arrives })
      :no => {}
    }

    spec waiting = pending
    spec offered = onward
    stack(edit pending, onward, route.size)
    prove every id: Id {
      every degree: Degree {
        if is_pending(waiting, id, degree) { is_pending(pending, id, degree) }
      }
    }

    prove every later: Hop {
      every degree: Degree {
        if applies.holds(degree) and diverts(inquiry, compared, hop.to, later, degree) {
          offers(offered, later, degree) and is_pending(pending, later.to, degree)
        }
      }
    }

    prove every degree: Degree {
      if applies.holds(degree) and is_endless(inquiry, compared, hop.to, degree) {
        any each in pending {
          each.depth == route.size
            and each.lead.applies.holds(degree)
            and is_endless(inquiry, compared, each.lead.hop.to, degree)
        }
      }
    } by {
      endless_goes_on(inquiry, compared, hop.to, degree)
    }
  }

  proof finds_every_end(inquiry, compared, leads, surely_tried, perhaps_tried, ends)
  ends
}

// The missing facts of the leads that may bring the item to any of these headings, by any route.
pub fn facts_behind(tree: Tree, attempts: [Attempt], ids: [Id]) -> Set<Fact> {
  var doubts_into = Map<Id, List<Size>>(), disputes_by_catch_all = Map<Id, read Set<Fact>>()
  for position, Attempt { lead: Lead { hop, applies }, .. } in attempts {
    :unknown(facts) = applies else continue
    doubts_into.get_or_insert(hop.to, []).push(position)
    if hop.note is none and hop.to == tree.parents[hop.from] {
      disputes_by_catch_all[hop.from] = facts
    }
  }

  var missing = Set<Fact>(), pending = ids.reversed()
  while pending.pop() is some(id) {
    decreases (doubts_into.size, pending.size)

    doubts = doubts_into.swap_remove(id) else continue
    for position in doubts {
      attempt = attempts[position]
      if attempt.lead.applies is :unknown(facts) { missing.add_all(facts) }
      if attempt.after is some(earlier) { pending.push(earlier) }

      // A catch-all gives way to a sibling only if it doesn't give way to its parent.
      hop = attempt.lead.hop
      if hop.note is none and disputes_by_catch_all.swap_remove(hop.from) is some(facts) {
        missing.add_all(facts)
      }
    }
  }

  missing
}
