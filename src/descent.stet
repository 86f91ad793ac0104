// Says what it is for a walk to follow the rules from one level to the next, in terms that only
// claims use. routes.stet has the rules of each comparison.

import ./beats { defeats }
import ./contenders { includes }
import ./inquiry { Inquiry }
import ./reasoning { Referral }
import ./referrals { names }
import ./routes { Hop, contends, is_contention, is_ring, is_way, moves_to, starts_circle }
import ./ruling { Contention, Outcome }
import ./tree { Id, root }
import ./truth { Degree }
import ./walk { Step, Walk }

pub spec fn is_walk_of(inquiry: Inquiry, from: Id, walked: Walk) -> Bool {
  is_descent(inquiry, from, walked.steps)
    and concludes(inquiry, walked.steps, walked.outcome)
    // A circle elsewhere in the scheme never costs the item its code.
    and if walked.outcome is :circular(_) { ends_in_circle(inquiry, walked.steps) }
}

// Each step starts where the one before it went, which is the heading that won there, and its
// route is the way to the next. No level is compared twice.
pub spec fn is_descent(inquiry: Inquiry, from: Id, steps: [Step]) -> Bool {
  every position, step in steps {
    (if position == 0 {
      step.under == from
    } else {
      steps[position - 1].chosen == step.under and inquiry.tree.has_subheadings(step.under)
    })
      and step.compared.keys() == steps[..position + 1].map(each => each.under)
      and (if step.chosen is some(id) {
        moves_to(inquiry, step.compared, step.under, id)
          and is_way(inquiry, step.compared, step.under, step.route, id)
      })
      and every earlier in steps[..position] { earlier.under != step.under }
  }
}

// Going to `chosen` passes over no named child of `parent` that's still in the running, unless that
// child is outranked. Only a heading at or above that child's level can do that, so a subheading
// never helps its parent.
pub spec fn is_fair(inquiry: Inquiry, parent: Id, chosen: Id) -> Bool {
  opaque

  parent < inquiry.tree.children.size and every id in inquiry.tree.children[parent] {
    not inquiry.is_rival(id) or inquiry.tree.descends(chosen, id) or defeats(inquiry, chosen, id)
  }
}

// The step has the contenders that the rules give, unless a circle cut it short.
pub spec fn has_true_contenders(inquiry: Inquiry, step: Step) -> Bool {
  opaque

  if starts_circle(inquiry, step.compared, step.under, :surely) {
    return step.contenders.is_empty()
  }

  every id: Id {
    every degree: Degree {
      includes(step.contenders, id, degree)
          == contends(inquiry, step.compared, step.under, id, degree)
        and if id != root and includes(step.contenders, id, :surely) {
          inquiry.is_clear_of_notes(id)
        }
    }
  }
}

// The outcome is what the rules make of the last comparison.
pub spec fn concludes(inquiry: Inquiry, steps: [Step], outcome: Outcome) -> Bool {
  last = steps.last() else return false
  match outcome {
    :filed(code) => last.chosen is some(id)
      and inquiry.tree.has_code(id, code)
      and not inquiry.tree.has_subheadings(id)
    :in_contention(open) => last.chosen is none
      and (every id: Id { not moves_to(inquiry, last.compared, last.under, id) })
      and (any id: Id { contends(inquiry, last.compared, last.under, id, :perhaps) })
      and is_contention(inquiry, last.compared, last.under, open)
      and not is_tie_with_start(inquiry, open)
    :no_heading(under) => last.chosen is none
      and (every id: Id {
        not contends(inquiry, last.compared, last.under, id, :perhaps)
      })
      and if under is some(code) {
        last.under != root and inquiry.tree.has_code(last.under, code)
      } else {
        last.under == root
      }
    :circular(referrals) => names_circle(inquiry, steps, referrals)
  }
}

pub spec fn is_tie_with_start(inquiry: Inquiry, open: Contention) -> Bool {
  inquiry.start != root
    and open.missing.is_empty()
    and any code in open.codes { inquiry.tree.has_code(inquiry.start, code) }
}

// The last comparison starts a circle, offers the start again, or sends the item back to one that
// it has been through.
spec fn ends_in_circle(inquiry: Inquiry, steps: [Step]) -> Bool {
  steps.last() is some(last)
    and (starts_circle(inquiry, last.compared, last.under, :surely)
      or offers_start(inquiry, last)
      or any step in steps {
        last.chosen == step.under and inquiry.tree.has_subheadings(step.under)
      })
}

// No heading wins at this step, and the start is one of those in contention there.
spec fn offers_start(inquiry: Inquiry, step: Step) -> Bool {
  inquiry.start != root
    and step.chosen is none
    and (every id: Id { not moves_to(inquiry, step.compared, step.under, id) })
    and contends(inquiry, step.compared, step.under, inquiry.start, :surely)
}

// The hops are a ring in the last comparison, or else all that the item has made since it was at
// the level that it has come back to, or since it left the start that it's offered again. Each is
// judged by the levels that had been compared by then.
pub spec fn is_circle(inquiry: Inquiry, steps: [Step], hops: [Hop]) -> Bool {
  last = steps.last() else return false
  if last.chosen is none and is_ring(inquiry, last.compared, hops) { return true }
  back = last.chosen else inquiry.start
  hops.size > 0
    and is_way(inquiry, last.compared, last.under, last.route, back)
    and any start, step in steps {
      step.under == back and hops == steps[start..].flat_map(each => each.route)
    }
}

pub spec fn names_circle(inquiry: Inquiry, steps: [Step], referrals: [Referral]) -> Bool {
  opaque

  any hops: List<Hop> {
    is_circle(inquiry, steps, hops)
      and hops.size == referrals.size
      and every position, hop in hops { names(inquiry.tree, referrals[position], hop) }
  }
}

// Each catch-all at or above this heading was compared with its siblings, or had no need to be.
pub spec fn skips_no_note(inquiry: Inquiry, steps: [Step], id: Id) -> Bool {
  every above in 1..inquiry.tree.entries.size {
    if inquiry.tree.descends(id, above) and inquiry.tree.entries[above].condition is none {
      is_undisputed(inquiry, above)
        or inquiry.does_skip(inquiry.tree.parents[above], :surely)
        or any step in steps { step.under == inquiry.tree.parents[above] }
    }
  }
}

// Each note of the catch-all's named siblings is known not to send the item anywhere else, unless
// the item met it on its way to the start.
pub spec fn is_undisputed(inquiry: Inquiry, catch_all: Id) -> Bool {
  tree = inquiry.tree
  catch_all < tree.entries.size and every named in tree.children[tree.parents[catch_all]] {
    every note in tree.entries[named].notes {
      if tree.entries[named].condition is some(condition)
          and not inquiry.is_vouched_for(named)
          and note.see is some(elsewhere)
          and not tree.descends(elsewhere, catch_all) {
        inquiry.subject.shows(condition, false) or inquiry.subject.shows(note.condition, false)
      }
    }
  }
}
