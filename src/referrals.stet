// Follows "see that heading" from one heading to the next, until the item can rest.

import ./inquiry { Inquiry }
import ./reasoning { Referral }
import ./routes {
  Hop, cites, diverts, ends_at, gets_into, gives_way, is_circle, is_route, sends_on,
}
import ./tree { Id, Tree }
import ./truth { Degree, Fact, Truth, both, opposite }

// The referral has the hop's codes, and the text of its note.
pub spec fn names(tree: Tree, written: Referral, hop: Hop) -> Bool {
  tree.has_code(hop.from, written.from)
    and tree.has_code(hop.to, written.to)
    and if hop.note is some(position) {
      tree.entries[hop.from].notes.get(position) is some(note) and written.note == note.text
    } else {
      written.note is none
    }
}

pub fn referral(tree: Tree, hop: Hop) -> Referral {
  claim names(tree, result, hop)

  from = tree.entries[hop.from]
  Referral {
    from: from.code,
    to: tree.entries[hop.to].code,
    note: hop.note.map(position => from.notes[position].text),
  }
}

// A hop that the item does make, or might.
pub data Lead { hop: Hop, applies: Truth } where applies is not :no

pub spec fn offers(leads: [Lead], hop: Hop, degree: Degree) -> Bool {
  any lead in leads { lead.hop == hop and lead.applies.holds(degree) }
}

// A heading that could take the item, and the referrals that led there, if any did. Its standing
// is yes or unknown.
pub data Contender { id: Id, standing: Truth, route: List<Hop> = [] } where standing is not :no

pub spec fn includes(contenders: [Contender], id: Id, degree: Degree) -> Bool {
  any contender in contenders { contender.id == id and contender.standing.holds(degree) }
}

// A lead that was followed, and the heading that turned the item aside, if one did. It came from
// the way to the heading `after`, or else from the siblings that were being compared. A repeat
// wasn't followed any further, since the item might already have been sent to its target.
pub data Attempt { lead: Lead, after: Id?, obstacle: Id? = none, is_repeat: Bool = false }

pub data Circle { hops: List<Hop> }

// Where a heading's notes send an item that gets as far as that heading.
pub fn leads_from(inquiry: Inquiry, id: Id, gets_here: Truth) -> List<Lead> {
  claim every hop: Hop {
    every degree: Degree {
      offers(result, hop, degree)
        == (gets_here.holds(degree) and hop.from == id and cites(inquiry, hop, degree))
    }
  }

  var leads = List<Lead>()
  for position, note in inquiry.tree.entries[id].notes {
    invariant every hop: Hop {
      every degree: Degree {
        offers(leads, hop, degree)
          == (gets_here.holds(degree)
            and hop.from == id
            and cites(inquiry, hop, degree)
            and hop.note is some(done)
            and done < position)
      }
    }

    to = note.see else continue
    applies = both(gets_here, inquiry.subject.meets(note.condition))
    if applies is not :no {
      leads.push(Lead { hop: Hop { from: id, to, note: position }, applies })
    }
  }

  leads
}

fn leads_to_named_siblings(inquiry: Inquiry, catch_all: Id, gets_here: Truth) -> List<Lead> {
  proved require catch_all < inquiry.tree.entries.size
    and inquiry.tree.entries[catch_all].condition is none
  claim every hop: Hop {
    every degree: Degree {
      offers(result, hop, degree)
        == (gets_here.holds(degree) and hop.from == catch_all and gives_way(inquiry, hop, degree))
    }
  }

  var leads = List<Lead>()
  siblings = inquiry.tree.children[inquiry.tree.parents[catch_all]]
  for done, to in siblings {
    invariant every hop: Hop {
      every degree: Degree {
        offers(leads, hop, degree)
          == (gets_here.holds(degree)
            and hop.from == catch_all
            and gives_way(inquiry, hop, degree)
            and siblings[..done].has(hop.to))
      }
    }

    if inquiry.tree.is_catch_all(to) { continue }
    applies = both(gets_here, inquiry.fits(to))
    if applies is not :no {
      leads.push(Lead { hop: Hop { from: catch_all, to, note: none }, applies })
    }
  }

  leads
}

data Passage { arrives: Truth, onward: List<Lead>, obstacle: Id? = none }

// Takes the item from the top of the scheme to a lead's target. The referral stands in for the
// conditions on the way, but any note or catch-all there can still turn the item aside.
fn passage(inquiry: Inquiry, lead: Lead) -> Passage {
  require lead.hop.to < inquiry.tree.entries.size

  claim if result.arrives is :yes { inquiry.is_open(lead.hop.to) }
  claim every degree: Degree {
    result.arrives.holds(degree)
      == (lead.applies.holds(degree) and gets_into(inquiry, lead.hop.to, degree))
  }

  claim every hop: Hop {
    every degree: Degree {
      offers(result.onward, hop, degree)
        == (lead.applies.holds(degree) and diverts(inquiry, lead.hop.to, hop, degree))
    }
  }

  var arrives = lead.applies, onward = List<Lead>()
  path = inquiry.tree.path_to(lead.hop.to)
  for done, id in path {
    invariant if arrives is :yes {
      every passed in path[..done] { inquiry.admits(passed) }
    }

    invariant every degree: Degree {
      arrives.holds(degree)
        == (lead.applies.holds(degree)
          and every passed in path[..done] { inquiry.lets_by(passed, degree) })
    }

    invariant every hop: Hop {
      every degree: Degree {
        offers(onward, hop, degree)
          == (lead.applies.holds(degree)
            and diverts(inquiry, lead.hop.to, hop, degree)
            and path[..done].has(hop.from))
      }
    }

    prove every above in 1..id {
      inquiry.tree.descends(lead.hop.to, above) == path[..done].has(above)
    }

    prove every passed in path[..done] { 0 < passed < id }
    prove every hop: Hop {
      every degree: Degree {
        if hop.from == id {
          (lead.applies.holds(degree) and diverts(inquiry, lead.hop.to, hop, degree))
            == (arrives.holds(degree) and sends_on(inquiry, hop, degree))
        }
      }
    }

    if inquiry.tree.is_catch_all(id) {
      onward.append(leads_to_named_siblings(inquiry, id, arrives))
      arrives = both(arrives, opposite(inquiry.has_named_fit(inquiry.tree.parents[id])))
    }

    onward.append(leads_from(inquiry, id, arrives))
    arrives = both(arrives, opposite(inquiry.is_excluded(id)))
    if arrives is :no { return Passage { arrives, onward, obstacle: id } }
  }

  Passage { arrives, onward }
}

// A lead that's still to be followed, and the number of hops that came before it.
data Pending { lead: Lead, depth: Size }

spec fn is_trail(inquiry: Inquiry, leads: [Lead], route: [Hop], degree: Degree) -> Bool {
  opaque

  is_route(inquiry, route, degree) and offers(leads, route[0], degree)
}

spec fn is_tried(surely_tried: Set<Id>, perhaps_tried: Set<Id>, id: Id, degree: Degree) -> Bool {
  surely_tried.has(id) or degree is :perhaps and perhaps_tried.has(id)
}

spec fn is_pending(pending: [Pending], id: Id, degree: Degree) -> Bool {
  any next in pending { next.lead.hop.to == id and next.lead.applies.holds(degree) }
}

// Returns the headings where these leads end. The search is depth first, with a stack of its own,
// since a chain of referrals can be as long as the scheme.
pub fn follow(inquiry: Inquiry, leads: [Lead], edit attempts: List<Attempt>) -> List<Contender>
    fails Circle {
  claim if succeeds {
    every end in result {
      if end.standing is :yes { inquiry.is_open(end.id) }
    }
  }

  // The ends are those of the routes that start with these leads, no more and no fewer.
  claim if succeeds {
    every end in result {
      every degree: Degree {
        if end.standing.holds(degree) {
          ends_at(inquiry, end.route, end.id, degree) and offers(leads, end.route[0], degree)
        }
      }
    }
  }

  claim if succeeds {
    every hops: List<Hop> {
      every degree: Degree {
        if is_route(inquiry, hops, degree)
            and offers(leads, hops[0], degree)
            and gets_into(inquiry, hops[hops.size - 1].to, degree) {
          includes(result, hops[hops.size - 1].to, degree)
        }
      }
    }
  }

  claim if fails circle { is_circle(inquiry, circle.hops) }

  spec heading_count = inquiry.tree.entries.size
  var ends = List<Contender>(), route = List<Hop>(), pending = List<Pending>()

  // A heading that the item might be sent to is looked at again if it's then sent there for sure.
  var surely_tried = Set<Id>(), perhaps_tried = Set<Id>()
  for lead in reverse leads { pending.push(Pending { lead, depth: 0 }) }
  while pending.pop() is some(next) {
    decreases (2 * heading_count - surely_tried.size - perhaps_tried.size, pending.size)
    invariant every id in surely_tried { id < heading_count }
    invariant every id in perhaps_tried { id < heading_count }
    invariant every end in ends {
      if end.standing is :yes { inquiry.is_open(end.id) }
    }

    invariant every each in pending { each.depth <= route.size }
    invariant every later in 0..pending.size {
      every earlier in 0..later { pending[earlier].depth <= pending[later].depth }
    }

    invariant every each in pending {
      every degree: Degree {
        if each.lead.applies.holds(degree) {
          is_trail(inquiry, leads, route[..each.depth] + [each.lead.hop], degree)
        }
      }
    }

    invariant every end in ends {
      every degree: Degree {
        if end.standing.holds(degree) {
          is_trail(inquiry, leads, end.route, degree)
            and end.route.last()?.to == end.id
            and gets_into(inquiry, end.id, degree)
        }
      }
    }

    invariant every hop: Hop {
      every degree: Degree {
        if offers(leads, hop, degree) {
          is_tried(surely_tried, perhaps_tried, hop.to, degree)
            or is_pending(pending, hop.to, degree)
        }
      }
    }

    invariant every id: Id {
      every degree: Degree {
        if is_tried(surely_tried, perhaps_tried, id, degree) {
          (if gets_into(inquiry, id, degree) { includes(ends, id, degree) }) and every hop: Hop {
            if diverts(inquiry, id, hop, degree) {
              is_tried(surely_tried, perhaps_tried, hop.to, degree)
                or is_pending(pending, hop.to, degree)
            }
          }
        }
      }
    }

    proof pigeonhole_in_range(surely_tried.keys(), id => id, 0, heading_count)
    proof pigeonhole_in_range(perhaps_tried.keys(), id => id, 0, heading_count)
    hop = next.lead.hop
    route.truncate(next.depth)
    after = route.last()?.to
    if next.lead.applies is :yes {
      if not surely_tried.add(hop.to) {
        start = route.find_where(earlier => earlier.to == hop.to) else continue
        prove is_route(inquiry, route + [hop], :surely)
        fail Circle { hops: route[start + 1..] + [hop] }
      }
    } else if not perhaps_tried.add(hop.to) {
      attempts.push(Attempt { lead: next.lead, after, is_repeat: true })
      continue
    }

    route.push(hop)
    spec waiting = pending
    spec applies = next.lead.applies
    Passage { arrives, onward, obstacle } = passage(inquiry, next.lead)
    attempts.push(Attempt { lead: next.lead, after, obstacle })
    if arrives is not :no {
      ends.push(Contender { id: hop.to, standing: arrives, route })
    }

    for lead in reverse onward { pending.push(Pending { lead, depth: route.size }) }
    prove every id: Id {
      every degree: Degree {
        if is_pending(waiting, id, degree) { is_pending(pending, id, degree) }
      }
    }

    prove every later: Hop {
      every degree: Degree {
        if offers(onward, later, degree) { is_pending(pending, later.to, degree) }
      }
    }

    prove every later: Hop {
      every degree: Degree {
        if applies.holds(degree) and diverts(inquiry, hop.to, later, degree) {
          is_pending(pending, later.to, degree)
        }
      }
    }
  }

  prove every hops: List<Hop> {
    every degree: Degree {
      if is_route(inquiry, hops, degree) and offers(leads, hops[0], degree) {
        every i in 0..hops.size { is_tried(surely_tried, perhaps_tried, hops[i].to, degree) }
      }
    }
  }

  ends
}

// The missing facts of the leads that may bring the item to any of these headings. A contender's
// standing has only those of the first route that was found, and this adds the other routes'.
pub fn facts_behind(attempts: [Attempt], ids: [Id]) -> Set<Fact> {
  var doubts_into = Map<Id, List<Size>>()
  for position, attempt in attempts {
    if attempt.lead.applies is :unknown(_) {
      doubts_into.get_or_insert(attempt.lead.hop.to, []).push(position)
    }
  }

  var missing = Set<Fact>(), pending = ids.reversed()
  while pending.pop() is some(id) {
    decreases (doubts_into.size, pending.size)

    doubts = doubts_into.swap_remove(id) else continue
    for position in doubts {
      attempt = attempts[position]
      if attempt.lead.applies is :unknown(facts) { missing.add_all(facts) }
      if attempt.after is some(earlier) { pending.push(earlier) }
    }
  }

  missing
}
