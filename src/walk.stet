// Takes an item from the top of a scheme down to its heading.

import ./inquiry { Inquiry }
import ./level { contenders_under, missing_facts, winner }
import ./ruling { Contention, Outcome }
import ./tree { root }

pub fn walk(inquiry: Inquiry) -> Outcome {
  tree = inquiry.tree
  var at = root
  loop {
    contenders = contenders_under(inquiry, at)

    // The walk doesn't go back to try a rival, or the subheadings would decide between their
    // parents.
    if contenders.is_empty() { return :no_heading(tree.code(at)) }

    at = winner(contenders) else return :in_contention(Contention {
      codes: contenders.map(contender => tree.entries[contender.id].code),
      missing: missing_facts(contenders),
    })

    if tree.children[at].is_empty() { return :filed(tree.entries[at].code) }
  }
}
