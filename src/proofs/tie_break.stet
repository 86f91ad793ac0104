// Why comparing each side with its leader finds just the contenders that a certain one defeats.

part of tie_break

spec fn are_sides(tree: Tree, fork: Id, ids: [Id], sides: [Id]) -> Bool {
  every side: Id {
    sides.has(side) == (side > fork and any id in ids { tree.descends(id, side) })
  }
}

spec fn are_headings(tree: Tree, ids: [Id]) -> Bool {
  every id in ids { root < id < tree.entries.size }
}

// Each is listed under its parent, with its true share.
spec fn are_entrants(inquiry: Inquiry, leaders: Map<Id, Entrant>) -> Bool {
  every parent, leader in leaders {
    root < leader.id < inquiry.tree.entries.size
      and inquiry.tree.parents[leader.id] == parent
      and leader.is_true_of(inquiry)
  }
}

// The leaders are among these sides, and outrank all that any of the sides do.
spec fn are_leaders(inquiry: Inquiry, sides: [Id], leaders: Map<Id, Entrant>) -> Bool {
  (every _, leader in leaders { sides.has(leader.id) }) and every side in sides {
    side < inquiry.tree.parents.size
      and leaders.get(inquiry.tree.parents[side]) is some(leader)
      and every other: Id {
        if outranks(inquiry, side, other) { outranks(inquiry, leader.id, other) }
      }
  }
}

spec fn leader_beside(tree: Tree, leaders: Map<Id, Entrant>, side: Id) -> Id? {
  leaders.get(try tree.parents.get(side))?.id
}

spec fn is_behind(inquiry: Inquiry, leaders: Map<Id, Entrant>, side: Id) -> Bool {
  leader_beside(inquiry.tree, leaders, side) is some(leader) and outranks(inquiry, leader, side)
}

// Each heading on the way from `side` down to `id` is a leader.
spec fn leads_down(tree: Tree, leaders: Map<Id, Entrant>, side: Id, id: Id) -> Bool {
  tree.descends(id, side) and every between: Id {
    if between >= side and tree.descends(id, between) {
      leader_beside(tree, leaders, between) == between
    }
  }
}

spec fn is_loss_to_leader(
  inquiry: Inquiry,
  leaders: Map<Id, Entrant>,
  side: Id,
  loss: Loss,
) -> Bool {
  loss.losing_side == side
    and is_decided_by(inquiry, loss.winning_side, side, loss.decider)
    and outranks(inquiry, loss.winning_side, side)
    and leads_down(inquiry.tree, leaders, loss.winning_side, loss.winner)
    and not leaders.has(loss.winner)
}

// A side on the way to this heading is behind its leader.
spec fn falls_behind(inquiry: Inquiry, leaders: Map<Id, Entrant>, fork: Id, id: Id) -> Bool {
  opaque

  any side: Id {
    side > fork and inquiry.tree.descends(id, side) and is_behind(inquiry, leaders, side)
  }
}

// The leaders are those of the ways from `fork` to the certain contenders.
spec fn lead_for(inquiry: Inquiry, certain: [Id], fork: Id, leaders: Map<Id, Entrant>) -> Bool {
  are_entrants(inquiry, leaders)
    and (every _, leader in leaders {
      leader.id > fork and any id in certain { inquiry.tree.descends(id, leader.id) }
    })
    and every id in certain {
      inquiry.tree.descends(id, fork) and every side: Id {
        if side > fork and inquiry.tree.descends(id, side) {
          leader_beside(inquiry.tree, leaders, side) is some(leader) and every other: Id {
            if outranks(inquiry, side, other) { outranks(inquiry, leader, other) }
          }
        }
      }
    }
}

proof fn defeated_if_behind(
  inquiry: Inquiry,
  certain: [Id],
  fork: Id,
  leaders: Map<Id, Entrant>,
  id: Id,
) {
  require lead_for(inquiry, certain, fork, leaders), inquiry.tree.descends(id, fork)
  claim falls_behind(inquiry, leaders, fork, id)
    == any sure in certain { defeats(inquiry, sure, id) }

  prove every sure in certain {
    every side: Id {
      every other: Id {
        if inquiry.tree.descends(sure, side)
            and inquiry.tree.descends(id, other)
            and outranks(inquiry, side, other) {
          other > fork and is_behind(inquiry, leaders, other)
        }
      }
    }
  } by {
    sides_are_beneath(inquiry, sure, id, side, other, fork)
  }
}

proof fn champion_is_certain(
  inquiry: Inquiry,
  certain: [Id],
  fork: Id,
  leaders: Map<Id, Entrant>,
  id: Id,
) {
  require lead_for(inquiry, certain, fork, leaders)
  require leader_beside(inquiry.tree, leaders, id) == id, not leaders.has(id)
  claim certain.has(id)

  prove every sure in certain {
    if inquiry.tree.descends(sure, id) { sure == id }
  } by {
    inquiry.tree.descent_has_a_first_step(sure, id)
  }
}

// The winner at the highest level where a heading falls behind doesn't fall behind anywhere.
proof fn champion_stays_ahead(
  inquiry: Inquiry,
  leaders: Map<Id, Entrant>,
  fork: Id,
  id: Id,
  loss: Loss,
) {
  require is_loss_to_leader(inquiry, leaders, loss.losing_side, loss)
  require inquiry.tree.descends(id, loss.losing_side)
  require every above: Id {
    if fork < above < loss.losing_side and inquiry.tree.descends(id, above) {
      not is_behind(inquiry, leaders, above)
    }
  }

  claim not falls_behind(inquiry, leaders, fork, loss.winner)

  outranking_is_one_way(inquiry, loss.winning_side, loss.losing_side)
  prove every side: Id {
    if side > fork and inquiry.tree.descends(loss.winner, side) {
      not is_behind(inquiry, leaders, side)
    }
  } by {
    inquiry.tree.ancestors_line_up(loss.winner, loss.winning_side, side)
    inquiry.tree.descent_is_transitive(id, loss.losing_side, side)
  }
}

proof fn no_list_no_defeat(inquiry: Inquiry, fork: Id, a: Id, b: Id) {
  require inquiry.tree.descends(a, fork), inquiry.tree.descends(b, fork)
  require every side: Id {
    if side > fork and inquiry.tree.descends(a, side) { list_for(inquiry, side).size == 0 }
  }

  claim not defeats(inquiry, a, b)

  prove every side: Id {
    every other: Id {
      if inquiry.tree.descends(a, side) and inquiry.tree.descends(b, other) {
        not outranks(inquiry, side, other)
      }
    }
  } by {
    if outranks(inquiry, side, other) { sides_are_beneath(inquiry, a, b, side, other, fork) }
  }
}
