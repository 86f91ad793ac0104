// Why no step of a walk takes an item into a catch-all past a note that hasn't had its turn, and
// why each step carries on a descent.

part of walk

proof fn skips_none_to(
  inquiry: Inquiry,
  compared: Set<Id>,
  steps: [Step],
  parent: Id,
  won: Contender,
) {
  require won.standing is :certain and is_traced(inquiry, compared, parent, won)
  require compared.has(parent) and skips_no_note(inquiry, steps, parent)
  require every id in compared {
    any step in steps { step.under == id }
  }

  claim skips_no_note(inquiry, steps, won.id)

  prove every id in 1..inquiry.tree.entries.size {
    if inquiry.tree.entries[id].condition is none
        and not compared.has(inquiry.tree.parents[id])
        and not inquiry.does_skip(inquiry.tree.parents[id], :surely)
        and not defers(inquiry, compared, id, :perhaps) {
      is_undisputed(inquiry, id)
    }
  } by {
    no_hop_disputes(inquiry, id)
  }
}

pub proof fn no_hop_disputes(inquiry: Inquiry, catch_all: Id) {
  require catch_all < inquiry.tree.entries.size
  require every hop: Hop { not disputes(inquiry, catch_all, hop, :perhaps) }
  claim is_undisputed(inquiry, catch_all)

  prove every from in inquiry.tree.children[inquiry.tree.parents[catch_all]] {
    every position, note in inquiry.tree.entries[from].notes {
      if note.see is some(to) {
        not disputes(inquiry, catch_all, Hop { from, to, note: position }, :perhaps)
      }
    }
  }
}

proof fn winning_is_fair(inquiry: Inquiry, compared: Set<Id>, parent: Id, id: Id) {
  require wins(inquiry, compared, parent, id), parent < inquiry.tree.children.size
  claim is_fair(inquiry, parent, id)
}

// A descent is still one with a step added where it has got to.
proof fn descent_goes_on(inquiry: Inquiry, from: Id, steps: [Step], at: Id, compared: Set<Id>) {
  require is_descent(inquiry, from, steps), every step in steps { step.under != at }
  require if steps.last() is some(step) {
    step.chosen == at and inquiry.tree.has_subheadings(at)
  } else {
    at == from
  }

  require compared.keys() == steps.map(step => step.under) + [at]
  claim every step: Step {
    if step.under == at
        and step.compared.keys() == compared.keys()
        and (if step.chosen is some(id) {
          moves_to(inquiry, step.compared, at, id)
            and is_way(inquiry, step.compared, at, step.route, id)
        } else {
          step.route.is_empty()
        }) {
      is_descent(inquiry, from, steps + [step])
    }
  }
}

// If the start is a certain contender at the last step, then the walk began there, and it took at
// least one referral to bring the item back.
spec fn has_way_back(inquiry: Inquiry, steps: [Step]) -> Bool {
  last = steps.last() else return false
  last.chosen is none and every back in last.contest.contenders {
    if back.id == inquiry.start and back.standing is :certain {
      steps[0].under == inquiry.start
        and is_way(inquiry, last.compared, last.under, back.route, back.id)
        and (back.route.size > 0 or any step in steps { step.route.size > 0 })
    }
  }
}
