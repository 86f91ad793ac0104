// Says what it is for a walk to follow the rules from one level to the next, in terms that only
// claims use. routes.stet has the rules of each comparison.

import ./beats { defeats }
import ./contest { are_contenders, is_stop }
import ./inquiry { Inquiry }
import ./reasoning { Referral }
import ./referrals { names_all }
import ./routes { Hop, contends, is_ring, is_way, moves_to, starts_circle }
import ./ruling { Outcome }
import ./tree { Id, root }
import ./walk { Step, Walk }

pub spec fn is_walk_of(inquiry: Inquiry, from: Id, walked: Walk) -> Bool {
  is_descent(inquiry, from, walked.steps)
    and concludes(inquiry, walked.steps, walked.outcome)
    // A circle elsewhere in the scheme never costs the item its code.
    and if walked.outcome is :circular(_) { ends_in_circle(inquiry, walked.steps) }
}

// Each step starts where the one before it went, which is the heading that won there, and its
// route is the way to the next. No level is compared twice.
pub spec fn is_descent(inquiry: Inquiry, from: Id, steps: [Step]) -> Bool {
  every position, step in steps {
    (if position == 0 {
      step.under == from
    } else {
      steps[position - 1].chosen == step.under and inquiry.tree.has_subheadings(step.under)
    })
      and step.compared.keys() == steps[..position + 1].map(each => each.under)
      and (if step.chosen is some(id) {
        moves_to(inquiry, step.compared, step.under, id)
          and is_way(inquiry, step.compared, step.under, step.route, id)
      } else {
        step.route.is_empty()
      })
      and every earlier in steps[..position] { earlier.under != step.under }
  }
}

// Going to `chosen` passes over no named child of `parent` that's still in the running, unless that
// child is outranked. Only a heading at or above that child's level can do that, so a subheading
// never helps its parent.
pub spec fn is_fair(inquiry: Inquiry, parent: Id, chosen: Id) -> Bool {
  opaque

  parent < inquiry.tree.children.size and every id in inquiry.tree.children[parent] {
    not inquiry.is_rival(id) or inquiry.tree.descends(chosen, id) or defeats(inquiry, chosen, id)
  }
}

pub spec fn has_true_contenders(inquiry: Inquiry, step: Step) -> Bool {
  are_contenders(inquiry, step.compared, step.under, step.contest.contenders)
}

// The outcome is what the rules make of the last comparison.
pub spec fn concludes(inquiry: Inquiry, steps: [Step], outcome: Outcome) -> Bool {
  last = steps.last() else return false
  match outcome {
    :filed(code) => last.chosen is some(id)
      and inquiry.tree.has_code(id, code)
      and not inquiry.tree.has_subheadings(id)
    :in_contention(_) | :no_heading(_) => last.chosen is none
      and is_stop(inquiry, last.compared, last.under, outcome)
      and not is_tie_with_start(inquiry, outcome)
    :circular(referrals) => names_circle(inquiry, steps, referrals)
  }
}

pub spec fn is_tie_with_start(inquiry: Inquiry, outcome: Outcome) -> Bool {
  inquiry.start != root
    and outcome is :in_contention(open)
    and open.missing.is_empty()
    and any code in open.codes { inquiry.tree.has_code(inquiry.start, code) }
}

// The last comparison starts a circle, offers the start again, or sends the item back to one that
// it has been through.
spec fn ends_in_circle(inquiry: Inquiry, steps: [Step]) -> Bool {
  steps.last() is some(last)
    and (starts_circle(inquiry, last.compared, last.under, :surely)
      or offers_start(inquiry, last)
      or any step in steps {
        last.chosen == step.under and inquiry.tree.has_subheadings(step.under)
      })
}

// No heading wins at this step, and the start is one of those in contention there.
spec fn offers_start(inquiry: Inquiry, step: Step) -> Bool {
  inquiry.start != root
    and step.chosen is none
    and (every id: Id { not moves_to(inquiry, step.compared, step.under, id) })
    and contends(inquiry, step.compared, step.under, inquiry.start, :surely)
}

// The hops are a ring in the last comparison, or else all that the item has made since it was at
// the level that it has come back to, or since it left the start that it's offered again. Each is
// judged by the levels that had been compared by then.
pub spec fn is_circle(inquiry: Inquiry, steps: [Step], hops: [Hop]) -> Bool {
  last = steps.last() else return false
  back = last.chosen
    else return is_ring(inquiry, last.compared, hops) or is_round_trip(inquiry, steps, hops)

  hops.size > 0
    and is_way(inquiry, last.compared, last.under, last.route, back)
    and any start, step in steps {
      step.under == back and hops == steps[start..].flat_map(each => each.route)
    }
}

// The hops are all that the item has made since it left the start, and then a way back there from
// the last comparison.
pub spec fn is_round_trip(inquiry: Inquiry, steps: [Step], hops: [Hop]) -> Bool {
  last = steps.last() else return false
  hops.size > 0 and steps[0].under == inquiry.start and any back in last.contest.contenders {
    is_way(inquiry, last.compared, last.under, back.route, inquiry.start)
      and hops == steps.flat_map(step => step.route) + back.route
  }
}

pub spec fn names_circle(inquiry: Inquiry, steps: [Step], referrals: [Referral]) -> Bool {
  opaque

  any hops: List<Hop> {
    is_circle(inquiry, steps, hops) and names_all(inquiry.tree, referrals, hops)
  }
}

// Each catch-all at or above this heading was compared with its siblings, or had no need to be.
pub spec fn skips_no_note(inquiry: Inquiry, steps: [Step], id: Id) -> Bool {
  every above in 1..inquiry.tree.entries.size {
    if inquiry.tree.descends(id, above) and inquiry.tree.entries[above].condition is none {
      is_undisputed(inquiry, above)
        or inquiry.does_skip(inquiry.tree.parents[above], :surely)
        or any step in steps { step.under == inquiry.tree.parents[above] }
    }
  }
}

// Each note of the catch-all's named siblings is known not to send the item anywhere else, unless
// the item met it on its way to the start.
pub spec fn is_undisputed(inquiry: Inquiry, catch_all: Id) -> Bool {
  tree = inquiry.tree
  catch_all < tree.entries.size and every named in tree.children[tree.parents[catch_all]] {
    every note in tree.entries[named].notes {
      if tree.entries[named].condition is some(condition)
          and not inquiry.is_vouched_for(named)
          and note.see is some(elsewhere)
          and not tree.descends(elsewhere, catch_all) {
        inquiry.subject.shows(condition, false) or inquiry.subject.shows(note.condition, false)
      }
    }
  }
}
