// Takes an item down to its heading, from the top of a scheme or from a heading that it has got
// into.

part proofs/walk

import ./contenders { Contender, includes }
import ./contest { Contest, decide }
import ./descent {
  has_true_contenders, is_circle, is_descent, is_fair, is_tie_with_start, is_undisputed, is_walk_of,
  names_circle, skips_no_note,
}
import ./inquiry { Inquiry }
import ./level { is_traced }
import ./referrals { referral }
import ./routes { Hop, defers, disputes, is_way, moves_to, starts_circle, wins }
import ./ruling { Outcome }
import ./tie_break { are_losses }
import ./tree { Id, root }

// What happened at one level. `compared` has `under`, and that of each step before. `route` has
// the referrals that took the item to `chosen`.
pub data Step {
  under: Id,
  compared: ProofOnly<Set<Id>>,
  contest: Contest,
  chosen: Id? = none,
  route: List<Hop> = [],
}

pub data Walk { outcome: Outcome, steps: List<Step> }

pub fn walk(inquiry: Inquiry, from: Id = root) -> Walk {
  proved require from == root or inquiry.is_open(from) and skips_no_note(inquiry, [], from)
  proved require from == inquiry.start or not inquiry.is_open(inquiry.start)
  claim is_walk_of(inquiry, from, result)
  claim every step in result.steps { has_true_contenders(inquiry, step) }
  claim every step in result.steps {
    are_losses(inquiry, step.contest.contenders, step.contest.losses)
  }

  claim every step in result.steps {
    if starts_circle(inquiry, step.compared, step.under, :surely) { result.outcome is :circular(_) }
  }

  // The steps lead from `from` to the heading, and none of them passes over a rival.
  claim every position, step in result.steps {
    (if position == 0 {
      step.under == from
    } else {
      result.steps[position - 1].chosen == step.under
    }) and (if step.chosen is some(id) { is_fair(inquiry, step.under, id) })
  }

  claim if result.outcome is :filed(code) {
    result.steps.last()?.chosen is some(id)
      and inquiry.is_open(id)
      and inquiry.tree.entries[id].code == code
      and inquiry.tree.children[id].is_empty()
  }

  // "Other" is the last resort, however the item gets there.
  claim if result.outcome is :filed(_) {
    result.steps.last()?.chosen is some(id) and skips_no_note(inquiry, result.steps, id)
  }

  tree = inquiry.tree
  var at = from, steps = List<Step>(), compared = Set<Id>()

  // For each heading that the item has entered, the position of the step there.
  var entered = Map<Id, Size>()
  loop {
    decreases tree.entries.size - entered.size
    invariant inquiry.is_open(at)
    invariant if steps.last() is some(step) { step.chosen == at } else { at == from }
    invariant is_descent(inquiry, from, steps)
    invariant every step in steps {
      if step.chosen is some(id) { is_fair(inquiry, step.under, id) }
    }

    invariant compared.keys() == steps.map(step => step.under)
    invariant every id in compared { entered.has(id) }
    invariant skips_no_note(inquiry, steps, at)
    invariant if steps.size > 0 { tree.has_subheadings(at) } else { entered.is_empty() }
    invariant every step in steps {
      not starts_circle(inquiry, step.compared, step.under, :surely)
    }

    invariant every step in steps { has_true_contenders(inquiry, step) }
    invariant every step in steps {
      are_losses(inquiry, step.contest.contenders, step.contest.losses)
    }

    invariant every id, position in entered {
      position < steps.size and steps[position].under == id
    }

    // Without a referral the item only goes further down, so it takes one to bring it back.
    invariant every position, step in steps {
      step.under < at or any later in position..steps.size { steps[later].route.size > 0 }
    }

    if entered.get(at) is some(start) {
      hops = steps[start..].flat_map(step => step.route)
      return Walk { outcome: circular(inquiry, steps, hops), steps }
    }

    entered[at] = steps.size
    compared.add(at)
    proof descent_goes_on(inquiry, from, steps, at, compared)
    proof pigeonhole_in_range(entered.keys(), id => id, 0, tree.entries.size)

    // The walk doesn't go back to try a rival, or the subheadings would decide between their
    // parents.
    (contest, decision) = decide(inquiry, compared, at)
    var this_step = Step { under: at, compared: proof_only(compared), contest }
    next = match take decision {
      :goes_to(won) => won
      :stops(outcome) => {
        steps.push(this_step)
        prove is_descent(inquiry, from, steps)
        if not ties_with_start(inquiry, outcome) { return Walk { outcome, steps } }
        return Walk { outcome: circle_back_to_start(inquiry, steps), steps }
      }
    }

    proof winning_is_fair(inquiry, compared, at, next.id)
    prove is_traced(inquiry, compared, at, next)
    prove is_way(inquiry, compared, at, next.route, next.id)
    prove if next.route.is_empty() { at < next.id }
    this_step.chosen = next.id
    this_step.route = copy next.route
    steps.push(this_step)
    prove skips_no_note(inquiry, steps, at)
    proof skips_none_to(inquiry, compared, steps, at, next)
    at = next.id
    if tree.children[at].is_empty() {
      return Walk { outcome: :filed(tree.entries[at].code), steps }
    }
  }
}

fn circular(inquiry: Inquiry, steps: [Step], hops: [Hop]) -> Outcome {
  proved require is_circle(inquiry, steps, hops)
  claim result is :circular(referrals) and names_circle(inquiry, steps, referrals)

  :circular(hops.map(hop => referral(inquiry.tree, hop)))
}

// Nothing is missing, and the caller's own heading is among those to pick from.
fn ties_with_start(inquiry: Inquiry, outcome: Outcome) -> Bool {
  claim result == is_tie_with_start(inquiry, outcome)

  outcome is :in_contention(open)
    and open.missing.is_empty()
    and inquiry.tree.code(inquiry.start) is some(code)
    and open.codes.has(code)
}

// The caller would pick the start again and get the same tie for ever, so that's reported as a
// circle.
fn circle_back_to_start(inquiry: Inquiry, steps: [Step]) -> Outcome {
  proved require has_way_back(inquiry, steps)
  claim result is :circular(referrals) and names_circle(inquiry, steps, referrals)
  claim includes(steps[steps.size - 1].contest.contenders, inquiry.start, :surely)

  last = steps[steps.size - 1]
  back = last.contest.contenders.first_where(
    each => each.id == inquiry.start and each.standing is :certain
  ) else panic("each heading of a tie is certain")
  circular(inquiry, steps, steps.flat_map(step => step.route) + back.route)
}
