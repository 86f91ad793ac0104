// Takes an item from the top of a scheme down to its heading.

import ./inquiry { Inquiry }
import ./level { contenders_under, contention, winner }
import ./referrals { Attempt, Contender, referral }
import ./routes { Hop }
import ./ruling { Outcome }
import ./tree { Id, Tree, root }

// What happened at one level.
pub data Step {
  under: Id,
  attempts: List<Attempt>,
  contenders: List<Contender> = [],
  chosen: Id? = none,
}

pub data Walk { outcome: Outcome, steps: List<Step> }

fn circular(tree: Tree, hops: [Hop]) -> Outcome { :circular(hops.map(hop => referral(tree, hop))) }

pub fn walk(inquiry: Inquiry) -> Walk {
  // The steps lead from the top of the scheme to the heading, and none of them passes over a rival.
  claim every position, step in result.steps {
    (if position == 0 {
      step.under == root
    } else {
      result.steps[position - 1].chosen == step.under
    }) and (if step.chosen is some(id) { inquiry.is_fair(step.under, id) })
  }

  claim if result.outcome is :filed(code) {
    result.steps.last()?.chosen is some(id)
      and inquiry.is_open(id)
      and inquiry.tree.entries[id].code == code
      and inquiry.tree.children[id].is_empty()
  }

  tree = inquiry.tree
  var at = root, hops = List<Hop>(), steps = List<Step>()

  // For each heading that the item has entered, how many hops it had made by then.
  var entered = Map<Id, Size>()
  loop {
    decreases tree.entries.size - entered.size
    invariant inquiry.is_open(at)
    invariant if steps.last() is some(step) { step.chosen == at } else { at == root }

    if entered.get(at) is some(hops_before) {
      return Walk { outcome: circular(tree, hops[hops_before..]), steps }
    }

    entered[at] = hops.size
    proof pigeonhole_in_range(entered.keys(), id => id, 0, tree.entries.size)
    var attempts = List<Attempt>()
    contenders = contenders_under(inquiry, at, edit attempts) catch circle {
      steps.push(Step { under: at, attempts })
      return Walk { outcome: circular(tree, circle.hops), steps }
    }

    // The walk doesn't go back to try a rival, or the subheadings would decide between their
    // parents.
    next = winner(tree, contenders) else {
      outcome: Outcome = if contenders.is_empty() {
        :no_heading(tree.code(at))
      } else {
        :in_contention(contention(tree, contenders, attempts))
      }

      steps.push(Step { under: at, attempts, contenders })
      return Walk { outcome, steps }
    }

    steps.push(Step { under: at, attempts, contenders, chosen: next.id })
    at = next.id
    hops.extend(next.route)
    if tree.children[at].is_empty() {
      return Walk { outcome: :filed(tree.entries[at].code), steps }
    }
  }
}
