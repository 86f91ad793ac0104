// Follows "see that heading" from one heading to the next, until the item can rest.

part proofs/referrals

import ./inquiry { Inquiry }
import ./ledger { DoubtId, Ledger, Prospect }
import ./reasoning { Referral }
import ./routes {
  Hop, cites, defers, disputes, diverts, ends_at, gets_into, gives_way, goes_round, is_endless,
  is_ring, endless_goes_on, is_route, passes, sends_on,
}
import ./tree { Id, Tree }
import ./truth { Degree, Fact, Truth, both, either, opposite }

// The referral has the hop's codes, and the text of its note.
pub spec fn names(tree: Tree, written: Referral, hop: Hop) -> Bool {
  tree.has_code(hop.from, written.from)
    and tree.has_code(hop.to, written.to)
    and if hop.note is some(position) {
      tree.entries[hop.from].notes.get(position) is some(note) and written.note == note.text
    } else {
      written.note is none
    }
}

pub fn referral(tree: Tree, hop: Hop) -> Referral {
  claim names(tree, result, hop)

  from = tree.entries[hop.from]
  Referral {
    from: from.code,
    to: tree.entries[hop.to].code,
    note: hop.note.map(position => from.notes[position].text),
  }
}

// A hop that the item does make, or might. It waits for only the facts that were missing since the
// hop before it, and `facts_behind` gathers those of the rest of the route.
pub data Lead { hop: Hop, applies: Prospect } where applies is not :no

pub spec fn offers(leads: [Lead], hop: Hop, degree: Degree) -> Bool {
  any lead in leads { lead.hop == hop and lead.applies.holds(degree) }
}

// A heading that could take the item. Its standing has the facts that it waits for as a sibling,
// and `facts_behind` gathers those of referrals. Only a certain one can win, so only that keeps the
// referrals that led to it.
pub data Contender { id: Id, standing: Truth, route: List<Hop> = [] } where standing is not :no

pub spec fn includes(contenders: [Contender], id: Id, degree: Degree) -> Bool {
  any contender in contenders { contender.id == id and contender.standing.holds(degree) }
}

// A heading that turns the item aside. If it's a catch-all that gives way to its parent, then the
// dispute is the sibling's referral that's owed a turn there.
pub data Obstacle { id: Id, dispute: Hop? = none }

// A lead that was met, and the heading that turns the item aside on the way to its target, if one
// does. An onward one came from the way to another's target, and any other from the siblings that
// were being compared. It closes a ring if the item may have been sent to its target already, on
// the way here.
pub data Attempt { lead: Lead, is_onward: Bool, obstacle: Obstacle?, closes_ring: Bool }

// Whether missing facts could send the item into a ring of referrals.
pub fn has_ring(attempts: [Attempt]) -> Bool { attempts.any(attempt => attempt.closes_ring) }

// The referrals that were followed in one comparison. For each target that the item may or may not
// get into, `entrances` has what that hangs on.
pub data Search {
  attempts: List<Attempt> = [],
  entrances: Map<Id, DoubtId> = Map(),
  ledger: Ledger = Ledger(),
}

pub data Circle { hops: List<Hop> }

// Where a heading's notes send an item that gets as far as that heading.
pub fn leads_from(
  inquiry: Inquiry,
  id: Id,
  gets_here: Prospect,
  edit ledger: Ledger,
) -> List<Lead> {
  claim every hop: Hop {
    every degree: Degree {
      offers(result, hop, degree)
        == (gets_here.holds(degree) and hop.from == id and cites(inquiry, hop, degree))
    }
  }

  var leads = List<Lead>()
  for position, note in inquiry.tree.entries[id].notes {
    invariant every hop: Hop {
      every degree: Degree {
        offers(leads, hop, degree)
          == (gets_here.holds(degree)
            and hop.from == id
            and cites(inquiry, hop, degree)
            and hop.note is some(done)
            and done < position)
      }
    }

    to = note.see else continue
    applies = ledger.both(gets_here, inquiry.subject.meets(note.condition))
    if applies is not :no {
      leads.push(Lead { hop: Hop { from: id, to, note: position }, applies })
    }
  }

  leads
}

fn leads_to_named_siblings(
  inquiry: Inquiry,
  catch_all: Id,
  gets_here: Prospect,
  edit ledger: Ledger,
) -> List<Lead> {
  proved require catch_all < inquiry.tree.entries.size
    and inquiry.tree.entries[catch_all].condition is none
  claim every hop: Hop {
    every degree: Degree {
      offers(result, hop, degree)
        == (gets_here.holds(degree) and hop.from == catch_all and gives_way(inquiry, hop, degree))
    }
  }

  var leads = List<Lead>()
  siblings = inquiry.tree.children[inquiry.tree.parents[catch_all]]
  for done, to in siblings {
    invariant every hop: Hop {
      every degree: Degree {
        offers(leads, hop, degree)
          == (gets_here.holds(degree)
            and hop.from == catch_all
            and gives_way(inquiry, hop, degree)
            and siblings[..done].has(hop.to))
      }
    }

    if inquiry.tree.is_catch_all(to) { continue }
    applies = ledger.both(gets_here, inquiry.fits(to))
    if applies is not :no {
      leads.push(Lead { hop: Hop { from: catch_all, to, note: none }, applies })
    }
  }

  leads
}

// Whether a note of a named sibling would send the item somewhere other than this catch-all, and
// one that's sure to, if there is one. A heading on the way to the start has had its turn.
fn dispute_of(inquiry: Inquiry, catch_all: Id) -> (Truth, Hop?) {
  claim every degree: Degree {
    result.0.holds(degree) == any hop: Hop { disputes(inquiry, catch_all, hop, degree) }
  }

  var is_disputed: Truth = :no
  siblings = inquiry.tree.children[inquiry.tree.parents[catch_all]]
  for done, named in siblings {
    invariant is_disputed is not :yes

    if inquiry.tree.is_catch_all(named) or inquiry.is_on_way(named) { continue }
    matches = inquiry.matches(named)
    for position, note in inquiry.tree.entries[named].notes {
      invariant every degree: Degree {
        is_disputed.holds(degree) == any hop: Hop {
          disputes(inquiry, catch_all, hop, degree)
            and (siblings[..done].has(hop.from)
              or hop.from == named and hop.note is some(seen) and seen < position)
        }
      }

      to = note.see else continue
      if inquiry.tree.is_within(to, catch_all) { continue }
      applies = both(matches, inquiry.subject.meets(note.condition))
      if applies is :yes { return (:yes, Hop { from: named, to, note: position }) }
      is_disputed = either(is_disputed, applies)
    }
  }

  (is_disputed, none)
}

// Whether this catch-all gives way to its parent, and for which note, if that's certain.
fn deferral_of(inquiry: Inquiry, compared: Set<Id>, catch_all: Id) -> (Truth, Hop?) {
  proved require catch_all < inquiry.tree.entries.size
    and inquiry.tree.entries[catch_all].condition is none
  claim every degree: Degree {
    result.0.holds(degree) == defers(inquiry, compared, catch_all, degree)
  }

  parent = inquiry.tree.parents[catch_all]
  if compared.has(parent) { return (:no, none) }
  (is_disputed, dispute) = dispute_of(inquiry, catch_all)
  (both(is_disputed, opposite(inquiry.skips(parent))), dispute)
}

// Whether the item gets into a heading, where it may be turned aside to, and what's sure to stop
// it.
data Passage { arrives: Prospect, onward: List<Lead>, obstacle: Obstacle? = none }

// What one heading's notes, or its named siblings, do with an item that's on its way through.
fn gate_at(
  inquiry: Inquiry,
  compared: Set<Id>,
  id: Id,
  gets_here: Prospect,
  edit ledger: Ledger,
) -> Passage {
  claim every degree: Degree {
    result.arrives.holds(degree)
      == (gets_here.holds(degree) and passes(inquiry, compared, id, degree))
  }

  claim every hop: Hop {
    every degree: Degree {
      offers(result.onward, hop, degree)
        == (gets_here.holds(degree) and hop.from == id and sends_on(inquiry, compared, hop, degree))
    }
  }

  var arrives = gets_here, onward = List<Lead>()
  if inquiry.tree.is_catch_all(id) {
    parent = inquiry.tree.parents[id]
    (is_disputed, dispute) = deferral_of(inquiry, compared, id)
    applies = ledger.both(arrives, is_disputed)
    if applies is not :no {
      onward.push(Lead { hop: Hop { from: id, to: parent, note: none }, applies })
    }

    if is_disputed is :yes {
      return Passage { arrives: :no, onward, obstacle: Obstacle { id, dispute } }
    }

    arrives = ledger.both(arrives, opposite(is_disputed))
    onward.append(leads_to_named_siblings(inquiry, id, arrives, edit ledger))
    arrives = ledger.both(arrives, opposite(inquiry.has_named_fit(parent)))
  }

  onward.append(leads_from(inquiry, id, arrives, edit ledger))
  arrives = ledger.both(arrives, opposite(inquiry.is_excluded(id)))
  Passage { arrives, onward, obstacle: if arrives is :no { Obstacle { id } } else { none } }
}

// What each heading does with an item that's sure to be sent through it, or that only may be. A
// heading is on the way to many targets, so that's worked out once.
type Gates = Map<(Id, Bool), Passage>

// Drops the leads that are spent, so that later passages through this gate don't read them.
fn drop_spent(edit leads: List<Lead>, spent: Set<Lead>) {
  proved require every lead in spent { lead.applies is not :yes }
  claim every hop: Hop {
    every degree: Degree {
      offers_unless_spent(leads, spent, hop, degree, offers(old leads, hop, degree))
    }
  }

  leads.retain(lead => not spent.has(lead))
}

// Takes the item from the top of the scheme to a lead's target. The referral stands in for the
// conditions on the way, but any note or catch-all there can still turn the item aside. The leads
// that are `spent` are left out.
fn passage(
  inquiry: Inquiry,
  compared: Set<Id>,
  lead: Lead,
  spent: Set<Lead>,
  edit gates: Gates,
  edit ledger: Ledger,
) -> Passage {
  require lead.hop.to < inquiry.tree.entries.size
  proved require are_gates(inquiry, compared, spent, gates)
  proved require every each in spent { each.applies is not :yes }

  claim are_gates(inquiry, compared, spent, gates)
  claim if result.arrives is :yes { inquiry.is_open(lead.hop.to) }
  claim every degree: Degree {
    result.arrives.holds(degree)
      == (lead.applies.holds(degree) and gets_into(inquiry, compared, lead.hop.to, degree))
  }

  claim every hop: Hop {
    every degree: Degree {
      offers_unless_spent(
        result.onward,
        spent,
        hop,
        degree,
        lead.applies.holds(degree) and diverts(inquiry, compared, lead.hop.to, hop, degree),
      )
    }
  }

  // The lead's own facts aren't handed on, since other leads share the gates.
  is_certain = lead.applies is :yes
  var arrives: Prospect = if is_certain { :yes } else { :unknown(none) }
  var onward = List<Lead>()
  path = inquiry.tree.path_to(lead.hop.to)
  for done, id in path {
    invariant are_gates(inquiry, compared, spent, gates)
    invariant every degree: Degree {
      arrives.holds(degree)
        == (lead.applies.holds(degree)
          and every passed in path[..done] { passes(inquiry, compared, passed, degree) })
    }

    invariant every hop: Hop {
      every degree: Degree {
        is_made = lead.applies.holds(degree)
          and diverts(inquiry, compared, lead.hop.to, hop, degree)
          and path[..done].has(hop.from)
        offers_unless_spent(onward, spent, hop, degree, is_made)
      }
    }

    prove every above in 1..id {
      inquiry.tree.descends(lead.hop.to, above) == path[..done].has(above)
    }

    prove every passed in path[..done] { 0 < passed < id }
    proof way_goes_through(inquiry, compared, lead.hop.to, id)
    prove every degree: Degree {
      arrives.holds(degree)
        == (lead.applies.holds(degree) and every above in 1..id {
          if inquiry.tree.descends(id, above) { passes(inquiry, compared, above, degree) }
        })
    }

    edit gate = gates.get_or_insert_by((id, is_certain), () => {
      gate_at(inquiry, compared, id, arrives, edit ledger)
    })

    prove is_gate(inquiry, compared, spent, id, is_certain, gate)
    drop_spent(edit gate.onward, spent)
    prove is_gate(inquiry, compared, spent, id, is_certain, gate)
    prove every degree: Degree {
      gate.arrives.holds(degree)
        == (arrives.holds(degree) and passes(inquiry, compared, id, degree))
    }

    // If this heading stops the item, then nothing further down can turn it aside.
    prove every hop: Hop {
      every degree: Degree {
        if diverts(inquiry, compared, lead.hop.to, hop, degree) and hop.from != id {
          path[..done].has(hop.from) or passes(inquiry, compared, id, degree)
        }
      }
    }

    onward.extend(gate.onward)
    arrives = gate.arrives
    if arrives is :no { return Passage { arrives, onward, obstacle: gate.obstacle } }
  }

  Passage { arrives, onward }
}

// A lead that's still to be followed, and the number of hops that came before it.
data Pending { lead: Lead, depth: Size }

// Stacks some leads, so that the first of them is followed first.
fn stack(edit pending: List<Pending>, take leads: List<Lead>, depth: Size) {
  claim (old pending).is_prefix_of(pending)
  claim every next in pending[old pending.size..] {
    next.depth == depth and (old leads).has(next.lead)
  }

  claim every hop: Hop {
    every degree: Degree {
      if offers(old leads, hop, degree) {
        any next in pending {
          next.depth == depth and next.lead.hop == hop and next.lead.applies.holds(degree)
        }
      }
    }
  }

  while leads.pop() is some(lead) { pending.push(Pending { lead, depth }) }
}

// Where the route first sends the item to this heading. `positions` has that for each heading on
// the route, and may have stale entries for others.
fn position_on(route: [Hop], positions: Map<Id, Size>, id: Id) -> Size? {
  proved require are_indexed(route, positions)
  claim if result is some(at) {
    positions.get(id) == at and at < route.size and route[at].to == id
  } else {
    every hop in route { hop.to != id }
  }

  at = try positions.get(id)
  if route.get(at)?.to == id { at } else { none }
}

// Each end has a route that starts with one of these leads, and a certain end has kept it.
pub spec fn are_ends(
  inquiry: Inquiry,
  compared: Set<Id>,
  leads: [Lead],
  ends: [Contender],
) -> Bool {
  every end in ends {
    (any route: List<Hop> {
      ends_at(inquiry, compared, route, end.id, :perhaps) and offers(leads, route[0], :perhaps)
    })
      and if end.standing is :yes {
        ends_at(inquiry, compared, end.route, end.id, :surely)
          and offers(leads, end.route[0], :surely)
      }
  }
}

pub spec fn has_every_end(
  inquiry: Inquiry,
  compared: Set<Id>,
  leads: [Lead],
  ends: [Contender],
) -> Bool {
  every hops: List<Hop> {
    every degree: Degree {
      if is_route(inquiry, compared, hops, degree)
          and offers(leads, hops[0], degree)
          and gets_into(inquiry, compared, hops[hops.size - 1].to, degree) {
        includes(ends, hops[hops.size - 1].to, degree)
      }
    }
  }
}

// One of these leads sends the item to a heading from which it goes round in a circle.
pub spec fn enters_ring(
  inquiry: Inquiry,
  compared: Set<Id>,
  leads: [Lead],
  degree: Degree,
) -> Bool {
  any hop: Hop {
    offers(leads, hop, degree) and is_endless(inquiry, compared, hop.to, degree)
  }
}

// Returns the headings where these leads end. The search is depth first, with a stack of its own,
// since a chain of referrals can be as long as the scheme.
pub fn follow(
  inquiry: Inquiry,
  compared: Set<Id>,
  leads: [Lead],
  edit search: Search,
) -> List<Contender> fails Circle {
  claim if succeeds {
    every end in result {
      if end.standing is :yes { inquiry.is_open(end.id) }
    }
  }

  claim if succeeds {
    are_ends(inquiry, compared, leads, result) and has_every_end(inquiry, compared, leads, result)
  }

  claim if fails circle { is_ring(inquiry, compared, circle.hops) }
  claim fails == enters_ring(inquiry, compared, leads, :surely)
  claim if succeeds {
    has_ring(search.attempts)
      == (has_ring(old search.attempts) or enters_ring(inquiry, compared, leads, :perhaps))
  }

  spec heading_count = inquiry.tree.entries.size
  var ends = List<Contender>(), route = List<Hop>(), pending = List<Pending>()

  // A heading that the item might be sent to is looked at again if it's then sent there for sure.
  var surely_tried = Set<Id>(), perhaps_tried = Set<Id>()
  var obstacles_by_target = Map<Id, Obstacle>(), positions = Map<Id, Size>()

  // An uncertain lead is spent once it has been followed to a heading that was already tried. It
  // has shown any ring by then, so it isn't followed again from the way to each other target.
  var spent = Set<Lead>(), gates = Gates()
  stack(edit pending, leads, 0)
  while pending.pop() is some(next) {
    decreases (2 * heading_count - surely_tried.size - perhaps_tried.size, pending.size)
    invariant every id in surely_tried { id < heading_count }
    invariant every id in perhaps_tried { id < heading_count }
    invariant every end in ends {
      if end.standing is :yes { inquiry.is_open(end.id) }
    }

    invariant is_stacked(route, pending)
    invariant are_on_trail(inquiry, compared, leads, route, pending)
    invariant are_ends(inquiry, compared, leads, ends)
    invariant misses_nothing(inquiry, compared, leads, surely_tried, perhaps_tried, pending, ends)
    invariant are_indexed(route, positions)
    invariant are_gates(inquiry, compared, spent, gates)
    invariant are_spent(inquiry, compared, spent, perhaps_tried, has_ring(search.attempts))
    invariant keeps_circles(inquiry, compared, route, pending, surely_tried, :surely)
    invariant if has_ring(old search.attempts) { has_ring(search.attempts) }
    invariant if has_ring(search.attempts) {
      has_ring(old search.attempts) or enters_ring(inquiry, compared, leads, :perhaps)
    }

    invariant has_ring(search.attempts)
      or keeps_circles(inquiry, compared, route, pending, surely_tried, :perhaps)
    invariant has_ring(search.attempts)
      or keeps_circles(inquiry, compared, route, pending, perhaps_tried, :perhaps)

    proof pigeonhole_in_range(surely_tried.keys(), id => id, 0, heading_count)
    proof pigeonhole_in_range(perhaps_tried.keys(), id => id, 0, heading_count)
    hop = next.lead.hop
    spec applies = next.lead.applies
    route.truncate(next.depth)
    prove every id in surely_tried {
      if is_endless(inquiry, compared, id, :surely) {
        (any earlier in route { earlier.to == id })
          and (is_under_way(inquiry, compared, route, pending, id, :surely)
            or applies is :yes and is_endless(inquiry, compared, hop.to, :surely))
      }
    }

    prove every id: Id {
      if not has_ring(search.attempts)
          and (surely_tried.has(id) or perhaps_tried.has(id))
          and is_endless(inquiry, compared, id, :perhaps) {
        (any earlier in route { earlier.to == id })
          and (is_under_way(inquiry, compared, route, pending, id, :perhaps)
            or is_endless(inquiry, compared, hop.to, :perhaps))
      }
    }

    is_onward = not route.is_empty()
    ring_start = position_on(route, positions, hop.to)
    closes_ring = ring_start is not none
    is_certain = next.lead.applies is :yes
    is_new = if is_certain { surely_tried.add(hop.to) } else { perhaps_tried.add(hop.to) }
    if not is_new {
      if ring_start is some(start) {
        route.push(hop)
        proof trail_closes(
          inquiry,
          compared,
          leads,
          route,
          if is_certain { :surely } else { :perhaps },
        )
        if is_certain { fail Circle { hops: route[start + 1..] } }
      }

      if not is_certain and not spent.add(next.lead) { continue }
      obstacle = obstacles_by_target.get(hop.to)
      search.attempts.push(Attempt { lead: next.lead, is_onward, obstacle, closes_ring })
      continue
    }

    if not closes_ring { positions[hop.to] = route.size }
    route.push(hop)
    prove every degree: Degree {
      if applies.holds(degree) { is_trail(inquiry, compared, leads, route, degree) }
    }

    proof if closes_ring { trail_closes(inquiry, compared, leads, route, :perhaps) }
    Passage { arrives, onward, obstacle } =
      passage(inquiry, compared, next.lead, spent, edit gates, edit search.ledger)
    search.attempts.push(Attempt { lead: next.lead, is_onward, obstacle, closes_ring })
    if obstacle is some(found) { obstacles_by_target[hop.to] = found }
    match arrives {
      :yes => ends.push(Contender { id: hop.to, standing: :yes, route })
      :unknown(entrance) => {
        ends.push(Contender { id: hop.to, standing: :unknown(Set()) })
        if entrance is some(doubt) { search.entrances[hop.to] = doubt }
      }
      :no => {}
    }

    spec waiting = pending
    spec offered = onward
    stack(edit pending, onward, route.size)
    prove every id: Id {
      every degree: Degree {
        if is_pending(waiting, id, degree) { is_pending(pending, id, degree) }
      }
    }

    prove every later: Hop {
      every degree: Degree {
        if applies.holds(degree) and diverts(inquiry, compared, hop.to, later, degree) {
          offers(offered, later, degree) and is_pending(pending, later.to, degree)
            or degree is :perhaps and perhaps_tried.has(later.to)
        }
      }
    }

    prove every degree: Degree {
      if applies.holds(degree)
          and is_endless(inquiry, compared, hop.to, degree)
          and (degree is :surely or not has_ring(search.attempts)) {
        any each in pending {
          each.depth == route.size
            and each.lead.applies.holds(degree)
            and is_endless(inquiry, compared, each.lead.hop.to, degree)
        }
      }
    } by {
      endless_goes_on(inquiry, compared, hop.to, degree)
    }
  }

  proof finds_every_end(inquiry, compared, leads, surely_tried, perhaps_tried, ends)
  ends
}

// The missing facts of the referrals that may bring the item into any of the `ends`, or send it
// toward any of the `targets`, by any route.
pub fn Search.facts_behind(self, tree: Tree, ends: [Id], targets: [Id] = []) -> Set<Fact> {
  var attempts_into = Map<Id, List<Size>>()
  for position, Attempt { lead, .. } in @attempts {
    if lead.applies is not :yes { attempts_into.get_or_insert(lead.hop.to, []).push(position) }
  }

  var ways = tree.ways_to(attempts_into.keys())
  var doubts = ends.filter_map(id => @entrances.get(id)), pending = (ends + targets).reversed()
  while pending.pop() is some(id) {
    decreases (attempts_into.size, pending.size)

    positions = attempts_into.swap_remove(id) else continue
    for position in positions {
      Attempt { lead, is_onward, .. } = @attempts[position]
      if lead.applies is :unknown(some(doubt)) { doubts.push(doubt) }

      // The item meets an onward lead on its way to any target at or beneath that lead's heading.
      if is_onward { pending.append(take_branch(edit ways, lead.hop.from)) }
    }
  }

  @ledger.facts_of(doubts)
}

// Returns this heading and those beneath it, and removes the ways down so that none is taken twice.
fn take_branch(edit ways: Map<Id, Set<Id>>, branch: Id) -> List<Id> {
  var taken = List<Id>(), pending: List<Id> = [branch]
  while pending.pop() is some(id) {
    decreases (ways.size, pending.size)

    taken.push(id)
    if ways.swap_remove(id) is some(children) { pending.append(children.keys()) }
  }

  taken
}
