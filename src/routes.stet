// Says where a scheme's referrals take an item, in terms that only claims use. It's the rules from
// README.md, without the search that applies them.

import ./inquiry { Inquiry }
import ./tree { Id, root }
import ./truth { Degree }

// One step of a referral, by the note at this position in `from`. If there's no note, then `from`
// is a catch-all that's giving way to a named sibling.
pub data Hop { from: Id, to: Id, note: Size? }

// The hop is a cross-reference of its heading, and the item is what that note excludes.
pub spec fn cites(inquiry: Inquiry, hop: Hop, degree: Degree) -> Bool {
  hop.from < inquiry.tree.entries.size
    and hop.note is some(position)
    and inquiry.tree.entries[hop.from].notes.get(position) is some(note)
    and note.see == hop.to
    and inquiry.subject.allows(note.condition, true, degree)
}

// The hop is from a catch-all to a named sibling that fits.
pub spec fn gives_way(inquiry: Inquiry, hop: Hop, degree: Degree) -> Bool {
  hop.note is none
    and hop.from < inquiry.tree.entries.size
    and inquiry.tree.entries[hop.from].condition is none
    and inquiry.tree.children[inquiry.tree.parents[hop.from]].has(hop.to)
    and inquiry.tree.entries[hop.to].condition is not none
    and inquiry.does_fit(hop.to, degree)
}

// An item that gets as far as `hop.from` is sent on by this hop.
pub spec fn sends_on(inquiry: Inquiry, hop: Hop, degree: Degree) -> Bool {
  gives_way(inquiry, hop, degree)
    or cites(inquiry, hop, degree) and inquiry.is_uncontested(hop.from, degree)
}

// Neither a note nor a named sibling stops the item at this heading, or at any above it.
pub spec fn gets_into(inquiry: Inquiry, id: Id, degree: Degree) -> Bool {
  opaque

  id < inquiry.tree.entries.size and every above in 1..inquiry.tree.entries.size {
    if inquiry.tree.descends(id, above) { inquiry.lets_by(above, degree) }
  }
}

// An item that's on its way to `target` is turned aside by this hop.
pub spec fn diverts(inquiry: Inquiry, target: Id, hop: Hop, degree: Degree) -> Bool {
  opaque

  hop.from != root
    and inquiry.tree.descends(target, hop.from)
    and sends_on(inquiry, hop, degree)
    and every above in 1..hop.from {
      if inquiry.tree.descends(target, above) { inquiry.lets_by(above, degree) }
    }
}

// Each hop turns the item aside on its way to the target of the one before.
pub spec fn is_route(inquiry: Inquiry, route: [Hop], degree: Degree) -> Bool {
  route.size > 0
    and every i in 1..route.size { diverts(inquiry, route[i - 1].to, route[i], degree) }
}

// The route takes the item to this heading, and nothing keeps it out.
pub spec fn ends_at(inquiry: Inquiry, route: [Hop], id: Id, degree: Degree) -> Bool {
  is_route(inquiry, route, degree)
    and route[route.size - 1].to == id
    and gets_into(inquiry, id, degree)
}
