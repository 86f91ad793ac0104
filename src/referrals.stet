// A scheme's referrals, as an item meets them and as a ruling names them.

import ./inquiry { Inquiry }
import ./ledger { Ledger, Prospect }
import ./reasoning { Referral }
import ./routes { Hop, cites }
import ./tree { Id, Tree }
import ./truth { Degree }

// The referral has the hop's codes, and the text of its note.
pub spec fn names(tree: Tree, written: Referral, hop: Hop) -> Bool {
  tree.has_code(hop.from, written.from)
    and tree.has_code(hop.to, written.to)
    and if hop.note is some(position) {
      tree.entries[hop.from].notes.get(position) is some(note) and written.note == note.text
    } else {
      written.note is none
    }
}

pub spec fn names_all(tree: Tree, written: [Referral], hops: [Hop]) -> Bool {
  hops.size == written.size and every position, hop in hops { names(tree, written[position], hop) }
}

pub fn referral(tree: Tree, hop: Hop) -> Referral {
  claim names(tree, result, hop)

  from = tree.entries[hop.from]
  Referral {
    from: from.code,
    to: tree.entries[hop.to].code,
    note: hop.note.map(position => from.notes[position].text),
  }
}

// A hop that the item does make, or might. It waits for only the facts that were missing since the
// hop before it, and `facts_awaited` gathers those of the rest of the route.
pub data Lead { hop: Hop, applies: Prospect } where applies is not :no

pub spec fn offers(leads: [Lead], hop: Hop, degree: Degree) -> Bool {
  any lead in leads { lead.hop == hop and lead.applies.holds(degree) }
}

// Where a heading's notes send an item that gets as far as that heading.
pub fn leads_from(
  inquiry: Inquiry,
  id: Id,
  gets_here: Prospect,
  edit ledger: Ledger,
) -> List<Lead> {
  claim every hop: Hop {
    every degree: Degree {
      offers(result, hop, degree)
        == (gets_here.holds(degree) and hop.from == id and cites(inquiry, hop, degree))
    }
  }

  var leads = List<Lead>()
  for position, note in inquiry.tree.entries[id].notes {
    invariant every hop: Hop {
      every degree: Degree {
        offers(leads, hop, degree)
          == (gets_here.holds(degree)
            and hop.from == id
            and cites(inquiry, hop, degree)
            and hop.note is some(done)
            and done < position)
      }
    }

    to = note.see else continue
    applies = ledger.both(gets_here, inquiry.subject.meets(note.condition))
    if applies is not :no {
      leads.push(Lead { hop: Hop { from: id, to, note: position }, applies })
    }
  }

  leads
}
