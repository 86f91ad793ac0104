// Follows "see that heading" from one heading to the next, until the item can rest.

import ./inquiry { Inquiry }
import ./reasoning { Referral }
import ./tree { Id, Tree }
import ./truth { Fact, Truth, both, opposite }

// One step of a referral, by the note at this position in `from`. If there's no note, then `from`
// is a catch-all that's giving way to a named sibling.
pub data Hop { from: Id, to: Id, note: Size? }

pub fn referral(tree: Tree, hop: Hop) -> Referral {
  from = tree.entries[hop.from]
  Referral {
    from: from.code,
    to: tree.entries[hop.to].code,
    note: hop.note.map(position => from.notes[position].text),
  }
}

// A hop that the item does make, or might.
pub data Lead { hop: Hop, applies: Truth }

// A heading that could take the item, and the referrals that led there, if any did. Its standing
// is yes or unknown.
pub data Contender { id: Id, standing: Truth, route: List<Hop> = [] }

// A lead that was followed, and the heading that turned the item aside, if one did. It came from
// the way to the heading `after`, or else from the siblings that were being compared. A repeat
// wasn't followed any further, since the item might already have been sent to its target.
pub data Attempt { lead: Lead, after: Id?, obstacle: Id? = none, is_repeat: Bool = false }

pub data Circle { hops: List<Hop> }

// Where a heading's notes send an item that gets as far as that heading.
pub fn leads_from(inquiry: Inquiry, id: Id, gets_here: Truth) -> List<Lead> {
  var leads = List<Lead>()
  for position, note in inquiry.tree.entries[id].notes {
    to = note.see else continue
    applies = both(gets_here, inquiry.subject.meets(note.condition))
    if applies is not :no {
      leads.push(Lead { hop: Hop { from: id, to, note: position }, applies })
    }
  }

  leads
}

fn leads_to_named_siblings(inquiry: Inquiry, catch_all: Id, gets_here: Truth) -> List<Lead> {
  var leads = List<Lead>()
  for to in inquiry.tree.children[inquiry.tree.parents[catch_all]] {
    if inquiry.tree.is_catch_all(to) { continue }
    applies = both(gets_here, inquiry.fits(to))
    if applies is not :no {
      leads.push(Lead { hop: Hop { from: catch_all, to, note: none }, applies })
    }
  }

  leads
}

data Passage { arrives: Truth, onward: List<Lead>, obstacle: Id? = none }

// Takes the item from the top of the scheme to a lead's target. The referral stands in for the
// conditions on the way, but any note or catch-all there can still turn the item aside.
fn passage(inquiry: Inquiry, lead: Lead) -> Passage {
  require lead.hop.to < inquiry.tree.entries.size

  claim if result.arrives is :yes { inquiry.is_open(lead.hop.to) }

  var arrives = lead.applies, onward = List<Lead>()
  path = inquiry.tree.path_to(lead.hop.to)
  for done, id in path {
    invariant if arrives is :yes {
      every passed in path[..done] { inquiry.admits(passed) }
    }

    if inquiry.tree.is_catch_all(id) {
      onward.append(leads_to_named_siblings(inquiry, id, arrives))
      arrives = both(arrives, opposite(inquiry.has_named_fit(inquiry.tree.parents[id])))
    }

    onward.append(leads_from(inquiry, id, arrives))
    arrives = both(arrives, opposite(inquiry.is_excluded(id)))
    if arrives is :no { return Passage { arrives, onward, obstacle: id } }
  }

  Passage { arrives, onward }
}

// A lead that's still to be followed, and the number of hops that came before it.
data Pending { lead: Lead, depth: Size }

// Returns the headings where these leads end. The search is depth first, with a stack of its own,
// since a chain of referrals can be as long as the scheme.
pub fn follow(inquiry: Inquiry, leads: [Lead], edit attempts: List<Attempt>) -> List<Contender>
    fails Circle {
  claim if succeeds {
    every end in result {
      if end.standing is :yes { inquiry.is_open(end.id) }
    }
  }

  spec heading_count = inquiry.tree.entries.size
  var ends = List<Contender>(), route = List<Hop>(), pending = List<Pending>()

  // A heading that the item might be sent to is looked at again if it's then sent there for sure.
  var surely_tried = Set<Id>(), perhaps_tried = Set<Id>()
  for lead in reverse leads { pending.push(Pending { lead, depth: 0 }) }
  while pending.pop() is some(next) {
    decreases (2 * heading_count - surely_tried.size - perhaps_tried.size, pending.size)
    invariant every id in surely_tried { id < heading_count }
    invariant every id in perhaps_tried { id < heading_count }
    invariant every end in ends {
      if end.standing is :yes { inquiry.is_open(end.id) }
    }

    proof pigeonhole_in_range(surely_tried.keys(), id => id, 0, heading_count)
    proof pigeonhole_in_range(perhaps_tried.keys(), id => id, 0, heading_count)
    hop = next.lead.hop
    route.truncate(next.depth)
    after = route.last()?.to
    if next.lead.applies is :yes {
      if not surely_tried.add(hop.to) {
        start = route.find_where(earlier => earlier.to == hop.to) else continue
        fail Circle { hops: route[start + 1..] + [hop] }
      }
    } else if not perhaps_tried.add(hop.to) {
      attempts.push(Attempt { lead: next.lead, after, is_repeat: true })
      continue
    }

    route.push(hop)
    Passage { arrives, onward, obstacle } = passage(inquiry, next.lead)
    attempts.push(Attempt { lead: next.lead, after, obstacle })
    if arrives is not :no {
      ends.push(Contender { id: hop.to, standing: arrives, route })
    }

    for lead in reverse onward { pending.push(Pending { lead, depth: route.size }) }
  }

  ends
}

// The missing facts of the leads that may bring the item to any of these headings. A contender's
// standing has only those of the first route that was found, and this adds the other routes'.
pub fn facts_behind(attempts: [Attempt], ids: [Id]) -> Set<Fact> {
  var doubts_into = Map<Id, List<Size>>()
  for position, attempt in attempts {
    if attempt.lead.applies is :unknown(_) {
      doubts_into.get_or_insert(attempt.lead.hop.to, []).push(position)
    }
  }

  var missing = Set<Fact>(), pending = ids.reversed()
  while pending.pop() is some(id) {
    decreases (doubts_into.size, pending.size)

    doubts = doubts_into.swap_remove(id) else continue
    for position in doubts {
      attempt = attempts[position]
      if attempt.lead.applies is :unknown(facts) { missing.add_all(facts) }
      if attempt.after is some(earlier) { pending.push(earlier) }
    }
  }

  missing
}
