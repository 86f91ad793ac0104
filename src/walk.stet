// Takes an item from the top of a scheme down to its heading.

import ./inquiry { Inquiry }
import ./level { contenders_under, contention, winner }
import ./referrals { Hop }
import ./ruling { Outcome, Referral }
import ./tree { Id, Tree, root }

fn referral(tree: Tree, hop: Hop) -> Referral {
  from = tree.entries[hop.from]
  Referral {
    from: from.code,
    to: tree.entries[hop.to].code,
    note: hop.note.map(position => from.notes[position].text),
  }
}

fn circular(tree: Tree, hops: [Hop]) -> Outcome { :circular(hops.map(hop => referral(tree, hop))) }

pub fn walk(inquiry: Inquiry) -> Outcome {
  tree = inquiry.tree
  var at = root, hops = List<Hop>()

  // For each heading that the item has entered, how many hops it had made by then.
  var entered = Map<Id, Size>()
  loop {
    if entered.get(at) is some(hops_before) { return circular(tree, hops[hops_before..]) }
    entered[at] = hops.size

    contenders = contenders_under(inquiry, at) catch circle { return circular(tree, circle.hops) }

    // The walk doesn't go back to try a rival, or the subheadings would decide between their
    // parents.
    if contenders.is_empty() { return :no_heading(tree.code(at)) }

    next = winner(tree, contenders) else return :in_contention(contention(tree, contenders))
    at = next.id
    hops.extend(next.route)
    if tree.children[at].is_empty() { return :filed(tree.entries[at].code) }
  }
}
