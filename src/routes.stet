// Says where a scheme's referrals take an item, in terms that only claims use. It's the rules from
// README.md, without the search that applies them. Throughout, `compared` has each heading whose
// children the item has been compared among, in this comparison or an earlier one. A `level` is the
// parent of the siblings that are being compared, or none while the item is on its way to the
// start.

import ./beats { defeats }
import ./inquiry { Inquiry }
import ./ruling { Contention }
import ./tree { Id, root }
import ./truth { Degree, Fact }

// One step of a referral, by the note at this position in `from`. If there's no note, then `from`
// is a catch-all that's giving way to a named sibling, or to its parent.
pub data Hop { from: Id, to: Id, note: Size? }

// The hop is a cross-reference of its heading, and the item is what that note excludes.
pub spec fn cites(inquiry: Inquiry, hop: Hop, degree: Degree) -> Bool {
  hop.from < inquiry.tree.entries.size
    and hop.note is some(position)
    and inquiry.tree.entries[hop.from].notes.get(position) is some(note)
    and note.see == hop.to
    and inquiry.subject.allows(note.condition, true, degree)
}

// The hop is from a catch-all to a named sibling that fits.
pub spec fn gives_way(inquiry: Inquiry, hop: Hop, degree: Degree) -> Bool {
  hop.note is none
    and hop.from < inquiry.tree.entries.size
    and inquiry.tree.entries[hop.from].condition is none
    and inquiry.tree.children[inquiry.tree.parents[hop.from]].has(hop.to)
    and inquiry.tree.entries[hop.to].condition is not none
    and inquiry.does_fit(hop.to, degree)
}

// The hop takes the item from a named sibling that it matches, to somewhere outside the catch-all.
// That sibling isn't one whose notes the item met on its way to the start.
pub spec fn disputes(inquiry: Inquiry, catch_all: Id, hop: Hop, degree: Degree) -> Bool {
  catch_all < inquiry.tree.entries.size
    and inquiry.tree.children[inquiry.tree.parents[catch_all]].has(hop.from)
    and inquiry.tree.entries[hop.from].condition is not none
    and not inquiry.is_vouched_for(hop.from)
    and inquiry.does_match(hop.from, degree)
    and cites(inquiry, hop, degree)
    and not inquiry.tree.descends(hop.to, catch_all)
}

// The heading is a catch-all, and a sibling's note that disputes it hasn't had its turn. It isn't
// owed one at a level that the caller has settled.
pub spec fn defers(inquiry: Inquiry, compared: Set<Id>, id: Id, degree: Degree) -> Bool {
  opaque

  id < inquiry.tree.entries.size
    and inquiry.tree.entries[id].condition is none
    and not compared.has(inquiry.tree.parents[id])
    and not inquiry.does_skip(inquiry.tree.parents[id], degree.flipped())
    and any hop: Hop { disputes(inquiry, id, hop, degree) }
}

// An item that gets as far as `hop.from` is sent on by this hop.
pub spec fn sends_on(inquiry: Inquiry, compared: Set<Id>, hop: Hop, degree: Degree) -> Bool {
  (defers(inquiry, compared, hop.from, degree)
      and hop.note is none
      and inquiry.tree.parents.get(hop.from) == hop.to)
    or not defers(inquiry, compared, hop.from, degree.flipped())
      and (gives_way(inquiry, hop, degree)
        or cites(inquiry, hop, degree) and inquiry.is_uncontested(hop.from, degree))
}

// An item that gets as far as this heading isn't stopped there.
pub spec fn passes(inquiry: Inquiry, compared: Set<Id>, id: Id, degree: Degree) -> Bool {
  inquiry.lets_by(id, degree) and not defers(inquiry, compared, id, degree.flipped())
}

// Neither a note nor a named sibling stops the item at this heading, or at any above it.
pub spec fn gets_into(inquiry: Inquiry, compared: Set<Id>, id: Id, degree: Degree) -> Bool {
  opaque

  id < inquiry.tree.entries.size and every above in 1..inquiry.tree.entries.size {
    if inquiry.tree.descends(id, above) { passes(inquiry, compared, above, degree) }
  }
}

// An item that's on its way to `target` is turned aside by this hop.
pub spec fn diverts(
  inquiry: Inquiry,
  compared: Set<Id>,
  target: Id,
  hop: Hop,
  degree: Degree,
) -> Bool {
  opaque

  hop.from != root
    and inquiry.tree.descends(target, hop.from)
    and sends_on(inquiry, compared, hop, degree)
    and every above in 1..hop.from {
      if inquiry.tree.descends(target, above) { passes(inquiry, compared, above, degree) }
    }
}

// Each hop turns the item aside on its way to the target of the one before.
pub spec fn is_route(inquiry: Inquiry, compared: Set<Id>, route: [Hop], degree: Degree) -> Bool {
  route.size > 0 and every i in 1..route.size {
    diverts(inquiry, compared, route[i - 1].to, route[i], degree)
  }
}

// The route takes the item to this heading, and nothing keeps it out.
pub spec fn ends_at(
  inquiry: Inquiry,
  compared: Set<Id>,
  route: [Hop],
  id: Id,
  degree: Degree,
) -> Bool {
  is_route(inquiry, compared, route, degree)
    and route[route.size - 1].to == id
    and gets_into(inquiry, compared, id, degree)
}

// The route is the way to `id` from a child of `parent`. It's empty if `id` is that child.
pub spec fn is_way(inquiry: Inquiry, compared: Set<Id>, parent: Id, route: [Hop], id: Id) -> Bool {
  opaque

  siblings = inquiry.tree.children.get(parent) else return false
  first = route.first() else return siblings.has(id)
  siblings.has(first.from)
    and cites(inquiry, first, :surely)
    and ends_at(inquiry, compared, route, id, :surely)
}

// One of this heading's notes starts a route that ends at `id`.
pub spec fn refers(inquiry: Inquiry, compared: Set<Id>, from: Id, id: Id, degree: Degree) -> Bool {
  opaque

  any route: List<Hop> {
    ends_at(inquiry, compared, route, id, degree)
      and route[0].from == from
      and cites(inquiry, route[0], degree)
  }
}

// A named child of `parent` fits and is this heading, or matches and refers the item to it.
pub spec fn contends_by_name(
  inquiry: Inquiry,
  compared: Set<Id>,
  parent: Id,
  id: Id,
  degree: Degree,
) -> Bool {
  opaque

  parent < inquiry.tree.children.size and any named in inquiry.tree.children[parent] {
    inquiry.tree.entries[named].condition is not none
      and (named == id and inquiry.does_fit(named, degree)
        or inquiry.does_match(named, degree) and refers(inquiry, compared, named, id, degree))
  }
}

// The named children of `parent` take the item nowhere, unless it's to the catch-all.
pub spec fn is_left(
  inquiry: Inquiry,
  compared: Set<Id>,
  parent: Id,
  catch_all: Id,
  degree: Degree,
) -> Bool {
  opaque

  every rival: Id {
    rival == catch_all or not contends_by_name(inquiry, compared, parent, rival, degree.flipped())
  }
}

// An item that's sent to the start comes to rest at this heading.
pub spec fn reaches(inquiry: Inquiry, compared: Set<Id>, id: Id, degree: Degree) -> Bool {
  opaque

  any route: List<Hop> {
    ends_at(inquiry, compared, route, id, degree)
      and route[0] == Hop { from: root, to: inquiry.start, note: none }
  }
}

// The heading is in the running at this level.
pub spec fn contends(
  inquiry: Inquiry,
  compared: Set<Id>,
  level: Id?,
  id: Id,
  degree: Degree,
) -> Bool {
  opaque

  parent = level else return reaches(inquiry, compared, id, degree)
  contends_by_name(inquiry, compared, parent, id, degree)
    or inquiry.tree.last_resort(parent) is some(catch_all)
      and is_left(inquiry, compared, parent, catch_all, degree)
      and (catch_all == id and inquiry.does_fit(catch_all, degree)
        or refers(inquiry, compared, catch_all, id, degree))
}

// The heading is sure to be in the running, and any other that might be lies above it or loses to
// it.
pub spec fn wins(inquiry: Inquiry, compared: Set<Id>, level: Id?, id: Id) -> Bool {
  opaque

  contends(inquiry, compared, level, id, :surely) and every rival: Id {
    if contends(inquiry, compared, level, rival, :perhaps) {
      inquiry.tree.descends(id, rival) or defeats(inquiry, id, rival)
    }
  }
}

// The heading wins, and no missing fact could send the item into a ring instead.
pub spec fn moves_to(inquiry: Inquiry, compared: Set<Id>, level: Id?, id: Id) -> Bool {
  wins(inquiry, compared, level, id) and not starts_circle(inquiry, compared, level, :perhaps)
}

// The heading might be in the running, and none that lies beneath it or defeats it is sure to be.
pub spec fn is_live(inquiry: Inquiry, compared: Set<Id>, level: Id?, id: Id) -> Bool {
  opaque

  contends(inquiry, compared, level, id, :perhaps) and every better: Id {
    if better != id and inquiry.tree.descends(better, id) or defeats(inquiry, better, id) {
      not contends(inquiry, compared, level, better, :surely)
    }
  }
}

// The codes are those of the live headings, which the root isn't one of. The missing facts have all
// that's needed by any named sibling there that's live and uncertain. What a referral needs is only
// tested.
pub spec fn is_contention(
  inquiry: Inquiry,
  compared: Set<Id>,
  level: Id?,
  open: Contention,
) -> Bool {
  (every id: Id {
    if id != root and is_live(inquiry, compared, level, id) {
      any code in open.codes { inquiry.tree.has_code(id, code) }
    }
  })
    and (every code in open.codes {
      any id: Id {
        id != root and inquiry.tree.has_code(id, code) and is_live(inquiry, compared, level, id)
      }
    })
    and open.may_go_back_to_top == is_live(inquiry, compared, level, root)
    and if level is some(parent) {
      parent < inquiry.tree.children.size and every id in inquiry.tree.children[parent] {
        if inquiry.is_rival(id)
            and is_live(inquiry, compared, level, id)
            and not contends(inquiry, compared, level, id, :surely) {
          every fact: Fact {
            if inquiry.needs(id, fact) { open.missing.has(fact) }
          }
        }
      }
    }
}

// Each hop turns the item aside on its way to the target of the one before, and the first does so
// on the way to the target of the last.
pub spec fn is_ring(inquiry: Inquiry, compared: Set<Id>, hops: [Hop]) -> Bool {
  is_route(inquiry, compared, hops, :surely)
    and diverts(inquiry, compared, hops[hops.size - 1].to, hops[0], :surely)
}

// The route sends the item to a heading that it has already sent it to.
pub spec fn goes_round(inquiry: Inquiry, compared: Set<Id>, route: [Hop], degree: Degree) -> Bool {
  is_route(inquiry, compared, route, degree)
    and any i in 0..route.size - 1 { route[i].to == route[route.size - 1].to }
}

// An item that's sent to this heading goes round in a circle.
pub spec fn is_endless(inquiry: Inquiry, compared: Set<Id>, target: Id, degree: Degree) -> Bool {
  opaque

  any route: List<Hop> {
    goes_round(inquiry, compared, route, degree) and route[0].to == target
  }
}

pub proof fn endless_goes_on(inquiry: Inquiry, compared: Set<Id>, target: Id, degree: Degree) {
  claim if is_endless(inquiry, compared, target, degree) {
    any hop: Hop {
      diverts(inquiry, compared, target, hop, degree)
        and is_endless(inquiry, compared, hop.to, degree)
    }
  }

  prove every route: List<Hop> {
    if goes_round(inquiry, compared, route, degree) and route[0].to == target {
      route.size > 1
        and diverts(inquiry, compared, target, route[1], degree)
        and is_endless(inquiry, compared, route[1].to, degree)
    }
  } by {
    if route[route.size - 1].to == target {
      prove goes_round(inquiry, compared, route[1..] + [route[1]], degree)
    } else {
      prove goes_round(inquiry, compared, route[1..], degree)
    }
  }
}

// A sibling at this level, or the caller, sends the item to a heading from which it goes round in a
// circle.
pub spec fn starts_circle(inquiry: Inquiry, compared: Set<Id>, level: Id?, degree: Degree) -> Bool {
  opaque

  parent = level else return is_endless(inquiry, compared, inquiry.start, degree)
  parent < inquiry.tree.children.size and any hop: Hop {
    inquiry.tree.children[parent].has(hop.from)
      and cites(inquiry, hop, degree)
      and is_endless(inquiry, compared, hop.to, degree)
      and if inquiry.tree.entries[hop.from].condition is none {
        inquiry.tree.last_resort(parent) == hop.from
          and is_left(inquiry, compared, parent, hop.from, degree)
      } else {
        inquiry.does_match(hop.from, degree)
      }
  }
}
