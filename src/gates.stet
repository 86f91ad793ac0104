// What one heading does with an item that a referral sends to it or through it.

import ./inquiry { Inquiry }
import ./ledger { Ledger, Prospect }
import ./referrals { Lead, leads_from, offers }
import ./routes { Hop, defers, disputes, gives_way, passes, sends_on }
import ./tree { Id }
import ./truth { Degree, Truth, both, either, opposite }

// A heading that turns the item aside. If it's a catch-all that gives way to its parent, then the
// dispute is the sibling's referral that's owed a turn there.
pub data Obstacle { id: Id, dispute: Hop? = none }

// Whether the item gets through one heading, where that heading may send it instead, and whether
// it's sure to stop it.
pub data Gate { lets_through: Prospect, onward: List<Lead>, obstacle: Obstacle? }

// What one heading's notes, or its named siblings, do with an item that's on its way through.
pub fn gate_at(
  inquiry: Inquiry,
  compared: Set<Id>,
  id: Id,
  gets_here: Prospect,
  edit ledger: Ledger,
) -> Gate {
  claim every degree: Degree {
    result.lets_through.holds(degree)
      == (gets_here.holds(degree) and passes(inquiry, compared, id, degree))
  }

  claim every hop: Hop {
    every degree: Degree {
      offers(result.onward, hop, degree)
        == (gets_here.holds(degree) and hop.from == id and sends_on(inquiry, compared, hop, degree))
    }
  }

  var gets_past = gets_here, onward = List<Lead>()
  if inquiry.tree.is_catch_all(id) {
    parent = inquiry.tree.parents[id]
    (is_disputed, dispute) = deferral_of(inquiry, compared, id)
    applies = ledger.both(gets_past, is_disputed)
    if applies is not :no {
      onward.push(Lead { hop: Hop { from: id, to: parent, note: none }, applies })
    }

    if is_disputed is :yes {
      return Gate { lets_through: :no, onward, obstacle: Obstacle { id, dispute } }
    }

    gets_past = ledger.both(gets_past, opposite(is_disputed))
    onward.append(leads_to_named_siblings(inquiry, id, gets_past, edit ledger))
    gets_past = ledger.both(gets_past, opposite(inquiry.has_named_fit(parent)))
  }

  onward.append(leads_from(inquiry, id, gets_past, edit ledger))
  gets_past = ledger.both(gets_past, opposite(inquiry.is_excluded(id)))
  obstacle = if gets_past is :no { Obstacle { id } } else { none }
  Gate { lets_through: gets_past, onward, obstacle }
}

// Whether this catch-all gives way to its parent, and for which note, if that's certain.
fn deferral_of(inquiry: Inquiry, compared: Set<Id>, catch_all: Id) -> (Truth, Hop?) {
  proved require catch_all < inquiry.tree.entries.size
    and inquiry.tree.entries[catch_all].condition is none
  claim every degree: Degree {
    result.0.holds(degree) == defers(inquiry, compared, catch_all, degree)
  }

  parent = inquiry.tree.parents[catch_all]
  if compared.has(parent) { return (:no, none) }
  (is_disputed, dispute) = dispute_of(inquiry, catch_all)
  (both(is_disputed, opposite(inquiry.skips(parent))), dispute)
}

// Whether a note of a named sibling would send the item somewhere other than this catch-all, and
// one that's sure to, if there is one. A heading on the way to the start has had its turn.
fn dispute_of(inquiry: Inquiry, catch_all: Id) -> (Truth, Hop?) {
  claim every degree: Degree {
    result.0.holds(degree) == any hop: Hop { disputes(inquiry, catch_all, hop, degree) }
  }

  var is_disputed: Truth = :no
  siblings = inquiry.tree.children[inquiry.tree.parents[catch_all]]
  for done, named in siblings {
    invariant is_disputed is not :yes

    if inquiry.tree.is_catch_all(named) or inquiry.is_on_way(named) { continue }
    matches = inquiry.matches(named)
    for position, note in inquiry.tree.entries[named].notes {
      invariant every degree: Degree {
        is_disputed.holds(degree) == any hop: Hop {
          disputes(inquiry, catch_all, hop, degree)
            and (siblings[..done].has(hop.from)
              or hop.from == named and hop.note is some(seen) and seen < position)
        }
      }

      to = note.see else continue
      if inquiry.tree.is_within(to, catch_all) { continue }
      applies = both(matches, inquiry.subject.meets(note.condition))
      if applies is :yes { return (:yes, Hop { from: named, to, note: position }) }
      is_disputed = either(is_disputed, applies)
    }
  }

  (is_disputed, none)
}

fn leads_to_named_siblings(
  inquiry: Inquiry,
  catch_all: Id,
  gets_here: Prospect,
  edit ledger: Ledger,
) -> List<Lead> {
  proved require catch_all < inquiry.tree.entries.size
    and inquiry.tree.entries[catch_all].condition is none
  claim every hop: Hop {
    every degree: Degree {
      offers(result, hop, degree)
        == (gets_here.holds(degree) and hop.from == catch_all and gives_way(inquiry, hop, degree))
    }
  }

  var leads = List<Lead>()
  siblings = inquiry.tree.children[inquiry.tree.parents[catch_all]]
  for done, to in siblings {
    invariant every hop: Hop {
      every degree: Degree {
        offers(leads, hop, degree)
          == (gets_here.holds(degree)
            and hop.from == catch_all
            and gives_way(inquiry, hop, degree)
            and siblings[..done].has(hop.to))
      }
    }

    if inquiry.tree.is_catch_all(to) { continue }
    applies = ledger.both(gets_here, inquiry.fits(to))
    if applies is not :no {
      leads.push(Lead { hop: Hop { from: catch_all, to, note: none }, applies })
    }
  }

  leads
}
