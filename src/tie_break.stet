// Finds the contenders that tie-breakers put out of the running. It doesn't compare every pair:
// each group of siblings has one leader, which beats all that any of the certain ones there beat.

part proofs/tie_break

import ./beats {
  are_siblings, defeat_is_one_way, defeats, is_decided_by, list_for, outranking_carries_over,
  outranking_is_one_way, outranks, sides_are_beneath,
}
import ./contenders { Contender, includes }
import ./entrant { Entrant }
import ./inquiry { Inquiry }
import ./reasoning { Decider }
import ./tree { Id, Tree, root }
import ./truth { Fact }

// A certain contender beats another one, because of the two siblings where their ways part.
pub data Loss { winner: Id, winning_side: Id, losing_side: Id, decider: Decider }

// The two sides are on the ways to the two headings, and were compared as the loss says.
pub spec fn is_loss(inquiry: Inquiry, loser: Id, loss: Loss) -> Bool {
  inquiry.tree.descends(loss.winner, loss.winning_side)
    and inquiry.tree.descends(loser, loss.losing_side)
    and is_decided_by(inquiry, loss.winning_side, loss.losing_side, loss.decider)
}

// There's a true loss for just those contenders that a certain one defeats, and its winner is
// certain and undefeated.
pub spec fn are_losses(inquiry: Inquiry, contenders: [Contender], losses: Map<Id, Loss>) -> Bool {
  opaque

  (every id: Id {
    losses.has(id)
      == (includes(contenders, id, :perhaps)
        and any sure in contenders { sure.standing is :certain and defeats(inquiry, sure.id, id) })
  })
    and every loser, loss in losses {
      is_loss(inquiry, loser, loss)
        and defeats(inquiry, loss.winner, loser)
        and includes(contenders, loss.winner, :surely)
        and not losses.has(loss.winner)
    }
}

// Whether any level between `fork` and this heading has tie-breakers. Asking this first keeps a
// scheme that has none from paying for the rest.
fn meets_tie_breakers(inquiry: Inquiry, fork: Id, id: Id) -> Bool {
  claim result or every side: Id {
    if side > fork and inquiry.tree.descends(id, side) { list_for(inquiry, side).size == 0 }
  }

  var side = id
  while side > fork {
    if not inquiry.tie_breakers_for(side).is_empty() { return true }
    side = inquiry.tree.parents[side]
  }

  false
}

// The headings beneath `fork` on the ways to these ones.
fn sides_of(tree: Tree, fork: Id, ids: [Id]) -> List<Id> {
  claim are_sides(tree, fork, ids, result) and are_headings(tree, result)

  var sides = Set<Id>()
  for done, id in ids {
    invariant are_sides(tree, fork, ids[..done], sides.keys()) and are_headings(tree, sides.keys())

    sides.extend(tree.path_to(id, below: fork))
  }

  sides.keys()
}

// Whether a sibling should take the lead. If neither beats the other, one with a share can still
// beat others by it, and one that lacks a number can't.
fn takes_lead(inquiry: Inquiry, entrant: Entrant, leader: Entrant) -> Bool {
  proved require entrant.is_true_of(inquiry) and leader.is_true_of(inquiry)
  proved require are_siblings(inquiry, entrant.id, leader.id)
  spec ahead = if result { entrant.id } else { leader.id }
  spec behind = if result { leader.id } else { entrant.id }
  claim every other: Id {
    if outranks(inquiry, behind, other) { outranks(inquiry, ahead, other) }
  } by {
    outranking_carries_over(inquiry, ahead, behind)
  }

  entrant.edge_over(leader, inquiry) is not none
    or leader.edge_over(entrant, inquiry) is none
      and leader.share is none
      and entrant.share is not none
}

// The leader of each group of siblings among these sides, by their parent.
fn leaders_of(inquiry: Inquiry, sides: [Id]) -> Map<Id, Entrant> {
  proved require are_headings(inquiry.tree, sides)
  claim are_entrants(inquiry, result) and are_leaders(inquiry, sides, result)

  var leaders = Map<Id, Entrant>()
  for done, side in sides {
    invariant are_entrants(inquiry, leaders) and are_leaders(inquiry, sides[..done], leaders)

    (parent, entrant) = (inquiry.tree.parents[side], Entrant(inquiry, side))
    if leaders.get(parent) is some(leader) and not takes_lead(inquiry, entrant, leader) { continue }
    leaders[parent] = entrant
  }

  leaders
}

// Follows the leaders down from this side, to a certain contender that nothing beneath it beats.
fn champion_of(inquiry: Inquiry, leaders: Map<Id, Entrant>, side: Id) -> Id {
  proved require are_entrants(inquiry, leaders)
    and leader_beside(inquiry.tree, leaders, side) == side
  claim leads_down(inquiry.tree, leaders, side, result) and not leaders.has(result)

  var at = side
  while leaders.get(at) is some(leader) {
    decreases inquiry.tree.entries.size - at

    at = leader.id
  }

  at
}

// Each of these sides that its leader beats, and how.
fn beaten_sides(inquiry: Inquiry, leaders: Map<Id, Entrant>, sides: [Id]) -> Map<Id, Loss> {
  proved require are_entrants(inquiry, leaders) and are_headings(inquiry.tree, sides)
  claim every side: Id {
    result.has(side) == (sides.has(side) and is_behind(inquiry, leaders, side))
  }

  claim every side, loss in result { is_loss_to_leader(inquiry, leaders, side, loss) }

  var beaten = Map<Id, Loss>()
  for done, side in sides {
    invariant every each: Id {
      beaten.has(each) == (sides[..done].has(each) and is_behind(inquiry, leaders, each))
    }

    invariant every each, loss in beaten { is_loss_to_leader(inquiry, leaders, each, loss) }

    leader = leaders.get(inquiry.tree.parents[side]) else continue
    decider = leader.edge_over(Entrant(inquiry, side), inquiry) else continue
    winner = champion_of(inquiry, leaders, leader.id)
    beaten[side] = Loss { winner, winning_side: leader.id, losing_side: side, decider }
  }

  beaten
}

// A heading may lose at several levels. The winner at the highest of them isn't beaten itself.
fn highest_beaten(tree: Tree, fork: Id, id: Id, beaten: Map<Id, Loss>) -> Id? {
  claim if result is some(side) { side > fork and tree.descends(id, side) and beaten.has(side) }
  claim every side: Id {
    if side > fork and tree.descends(id, side) and beaten.has(side) {
      result is some(highest) and highest <= side
    }
  }

  tree.path_to(id, below: fork).first_where(side => beaten.has(side))
}

// Each contender that a certain one beats where their ways part.
pub fn losses_among(inquiry: Inquiry, contenders: [Contender]) -> Map<Id, Loss> {
  claim are_losses(inquiry, contenders, result)

  var losses = Map<Id, Loss>()
  if contenders.size < 2 {
    proof if contenders is [only] { defeat_is_one_way(inquiry, only.id, only.id) }
    return losses
  }

  tree = inquiry.tree
  ids = contenders.map(contender => contender.id)
  prove every id: Id { ids.has(id) == includes(contenders, id, :perhaps) }
  fork = tree.fork_of(ids)
  if not ids.any(id => meets_tie_breakers(inquiry, fork, id)) {
    prove every a in ids {
      every b in ids { not defeats(inquiry, a, b) }
    } by {
      no_list_no_defeat(inquiry, fork, a, b)
    }

    return losses
  }

  certain = contenders.filter_map(sure => if sure.standing is :certain { sure.id } else { none })
  prove every id: Id { certain.has(id) == includes(contenders, id, :surely) }
  leaders = leaders_of(inquiry, sides_of(tree, fork, certain))
  prove lead_for(inquiry, certain, fork, leaders)
  beaten = beaten_sides(inquiry, leaders, sides_of(tree, fork, ids))
  for done, id in ids {
    invariant every each: Id {
      losses.has(each) == (ids[..done].has(each) and falls_behind(inquiry, leaders, fork, each))
    }

    invariant every loser, loss in losses {
      is_loss(inquiry, loser, loss)
        and defeats(inquiry, loss.winner, loser)
        and certain.has(loss.winner)
        and not falls_behind(inquiry, leaders, fork, loss.winner)
    }

    highest = highest_beaten(tree, fork, id, beaten)
    prove (highest is not none) == falls_behind(inquiry, leaders, fork, id)
    side = highest else continue
    prove is_loss_to_leader(inquiry, leaders, side, beaten[side])
    proof champion_is_certain(inquiry, certain, fork, leaders, beaten[side].winner)
    proof champion_stays_ahead(inquiry, leaders, fork, id, beaten[side])
    losses[id] = beaten[side]
  }

  prove every id in ids {
    losses.has(id) == any sure in certain { defeats(inquiry, sure, id) }
  } by {
    defeated_if_behind(inquiry, certain, fork, leaders, id)
  }

  losses
}

// The missing numbers at which a comparison of two of these headings stops.
pub fn numbers_awaited(inquiry: Inquiry, ids: [Id]) -> List<Fact> {
  tree = inquiry.tree
  fork = tree.fork_of(ids)
  if not ids.any(id => meets_tie_breakers(inquiry, fork, id)) { return [] }

  // Two named siblings get as far as their shares unless their ranks come first, and differ.
  var peers = Map<(Id, Int), List<Id>>()
  for side in sides_of(tree, fork, ids) {
    list = inquiry.tie_breakers_for(side)
    before_share = list[..list.find(:share) else continue]
    if tree.is_catch_all(side) { continue }
    rank = if before_share.has(:rank) { inquiry.precedences[side].rank } else { 0 }
    peers.get_or_insert((tree.parents[side], rank), []).push(side)
  }

  var awaited = List<Fact>()
  for _, sides in peers {
    if sides.size < 2 { continue }
    for side in sides {
      for name in inquiry.precedences[side].share {
        if not inquiry.subject.item.numbers.has(name) { awaited.push(:number(name)) }
      }
    }
  }

  awaited
}
