// Why the losses say who wins, and who is still in contention.

part of contest

// It's certain and hasn't lost, and every other contender has lost or lies above it.
spec fn outlasts(inquiry: Inquiry, contenders: [Contender], losses: Map<Id, Loss>, id: Id) -> Bool {
  includes(contenders, id, :surely)
    and not losses.has(id)
    and every rival in contenders { losses.has(rival.id) or inquiry.tree.descends(id, rival.id) }
}

proof fn wins_if_rest_lost(
  inquiry: Inquiry,
  compared: Set<Id>,
  level: Id?,
  contenders: [Contender],
  losses: Map<Id, Loss>,
) {
  require are_losses(inquiry, contenders, losses)
  require every id: Id {
    every degree: Degree {
      includes(contenders, id, degree) == contends(inquiry, compared, level, id, degree)
    }
  }

  claim every id: Id {
    wins(inquiry, compared, level, id) == outlasts(inquiry, contenders, losses, id)
  }

  prove every id: Id {
    if outlasts(inquiry, contenders, losses, id) { wins(inquiry, compared, level, id) }
  } by {
    prove every loser, loss in losses { defeats(inquiry, id, loser) } by {
      defeat_goes_down(inquiry, id, loss.winner, loser)
    }
  }

  prove every id: Id {
    if wins(inquiry, compared, level, id) { outlasts(inquiry, contenders, losses, id) }
  } by {
    prove every rival in contenders { not defeats(inquiry, rival.id, id) } by {
      defeat_is_one_way(inquiry, rival.id, id)
    }
  }
}

proof fn live_unless_beaten(
  inquiry: Inquiry,
  compared: Set<Id>,
  level: Id?,
  contenders: [Contender],
  losses: Map<Id, Loss>,
) {
  require are_losses(inquiry, contenders, losses)
  require every id: Id {
    every degree: Degree {
      includes(contenders, id, degree) == contends(inquiry, compared, level, id, degree)
    }
  }

  claim every id: Id {
    is_live(inquiry, compared, level, id)
      == (includes(contenders, id, :perhaps)
        and not is_outdone(inquiry.tree, contenders, id)
        and not losses.has(id))
  }
}
