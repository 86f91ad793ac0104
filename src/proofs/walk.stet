// Why no step of a walk takes an item into a catch-all past a note that hasn't had its turn, and
// why the losses say who wins.

part of walk

proof fn skips_none_to(
  inquiry: Inquiry,
  compared: Set<Id>,
  steps: [Step],
  parent: Id,
  won: Contender,
) {
  require won.standing is :certain and is_traced(inquiry, compared, parent, won)
  require compared.has(parent) and skips_no_note(inquiry, steps, parent)
  require every id in compared {
    any step in steps { step.under == id }
  }

  claim skips_no_note(inquiry, steps, won.id)

  prove every id in 1..inquiry.tree.entries.size {
    if inquiry.tree.entries[id].condition is none
        and not compared.has(inquiry.tree.parents[id])
        and not inquiry.does_skip(inquiry.tree.parents[id], :surely)
        and not defers(inquiry, compared, id, :perhaps) {
      is_undisputed(inquiry, id)
    }
  } by {
    no_hop_disputes(inquiry, id)
  }
}

pub proof fn no_hop_disputes(inquiry: Inquiry, catch_all: Id) {
  require catch_all < inquiry.tree.entries.size
  require every hop: Hop { not disputes(inquiry, catch_all, hop, :perhaps) }
  claim is_undisputed(inquiry, catch_all)

  prove every from in inquiry.tree.children[inquiry.tree.parents[catch_all]] {
    every position, note in inquiry.tree.entries[from].notes {
      if note.see is some(to) {
        not disputes(inquiry, catch_all, Hop { from, to, note: position }, :perhaps)
      }
    }
  }
}

// It's certain and hasn't lost, and every other contender has lost or lies above it.
pub spec fn outlasts(
  inquiry: Inquiry,
  contenders: [Contender],
  losses: Map<Id, Loss>,
  id: Id,
) -> Bool {
  includes(contenders, id, :surely)
    and not losses.has(id)
    and every rival in contenders { losses.has(rival.id) or inquiry.tree.descends(id, rival.id) }
}

pub proof fn wins_if_rest_lost(
  inquiry: Inquiry,
  compared: Set<Id>,
  level: Id?,
  contenders: [Contender],
  losses: Map<Id, Loss>,
) {
  require are_losses(inquiry, contenders, losses)
  require every id: Id {
    every degree: Degree {
      includes(contenders, id, degree) == contends(inquiry, compared, level, id, degree)
    }
  }

  claim every id: Id {
    wins(inquiry, compared, level, id) == outlasts(inquiry, contenders, losses, id)
  }

  prove every id: Id {
    if outlasts(inquiry, contenders, losses, id) { wins(inquiry, compared, level, id) }
  } by {
    prove every loser, loss in losses { defeats(inquiry, id, loser) } by {
      defeat_goes_down(inquiry, id, loss.winner, loser)
    }
  }

  prove every id: Id {
    if wins(inquiry, compared, level, id) { outlasts(inquiry, contenders, losses, id) }
  } by {
    prove every rival in contenders { not defeats(inquiry, rival.id, id) } by {
      defeat_is_one_way(inquiry, rival.id, id)
    }
  }
}

pub proof fn live_unless_beaten(
  inquiry: Inquiry,
  compared: Set<Id>,
  level: Id?,
  contenders: [Contender],
  losses: Map<Id, Loss>,
) {
  require are_losses(inquiry, contenders, losses)
  require every id: Id {
    every degree: Degree {
      includes(contenders, id, degree) == contends(inquiry, compared, level, id, degree)
    }
  }

  claim every id: Id {
    is_live(inquiry, compared, level, id)
      == (includes(contenders, id, :perhaps)
        and not is_outdone(inquiry.tree, contenders, id)
        and not losses.has(id))
  }
}

proof fn winning_is_fair(inquiry: Inquiry, compared: Set<Id>, parent: Id, id: Id) {
  require wins(inquiry, compared, parent, id), parent < inquiry.tree.children.size
  claim is_fair(inquiry, parent, id)
}

// A descent is still one with a step added where it has got to.
proof fn descent_goes_on(inquiry: Inquiry, from: Id, steps: [Step], at: Id, compared: Set<Id>) {
  require is_descent(inquiry, from, steps), every step in steps { step.under != at }
  require if steps.last() is some(step) {
    step.chosen == at and inquiry.tree.has_subheadings(at)
  } else {
    at == from
  }

  require compared.keys() == steps.map(step => step.under) + [at]
  claim every step: Step {
    if step.under == at
        and step.compared.keys() == compared.keys()
        and (if step.chosen is some(id) {
          moves_to(inquiry, step.compared, at, id)
            and is_way(inquiry, step.compared, at, step.route, id)
        }) {
      is_descent(inquiry, from, steps + [step])
    }
  }
}

proof fn routes_add_up(steps: [Step]) {
  require any step in steps { step.route.size > 0 }
  claim steps.flat_map(step => step.route).size > 0
  claim steps.flat_map(step => step.route) == steps[0..].flat_map(step => step.route)
}
