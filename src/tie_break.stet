// Finds the contenders that tie-breakers put out of the running. It doesn't compare every pair:
// each group of siblings has one leader, which beats all that any of the certain ones there beat.

import ./beats { are_siblings, defeats, is_decided_by, outranks }
import ./entrant { Entrant }
import ./inquiry { Inquiry }
import ./reasoning { Decider }
import ./referrals { Contender, includes }
import ./tree { Id, Tree }
import ./truth { Fact }

// A certain contender beats another one, because of the two siblings where their ways part.
pub data Loss { winner: Id, winning_side: Id, losing_side: Id, decider: Decider }

// Whether any level between `fork` and this heading has tie-breakers. Asking this first keeps a
// scheme that has none from paying for the rest.
fn meets_tie_breakers(inquiry: Inquiry, fork: Id, id: Id) -> Bool {
  var side = id
  while side > fork {
    if not inquiry.tie_breakers_for(side).is_empty() { return true }
    side = inquiry.tree.parents[side]
  }

  false
}

// The headings beneath `fork` on the ways to these ones.
fn sides_of(tree: Tree, fork: Id, ids: [Id]) -> Set<Id> {
  var sides = Set<Id>()
  for id in ids { sides.extend(tree.path_to(id, below: fork)) }

  sides
}

// Whether a sibling should take the lead. If neither beats the other, one with a share can still
// beat others by it, and one that lacks a number can't.
fn takes_lead(inquiry: Inquiry, entrant: Entrant, leader: Entrant) -> Bool {
  entrant.edge_over(leader, inquiry) is not none
    or leader.edge_over(entrant, inquiry) is none
      and leader.share is none
      and entrant.share is not none
}

// The leader of each group of siblings among these sides, by their parent.
fn leaders_of(inquiry: Inquiry, sides: [Id]) -> Map<Id, Entrant> {
  var leaders = Map<Id, Entrant>()
  for side in sides {
    (parent, entrant) = (inquiry.tree.parents[side], Entrant(inquiry, side))
    if leaders.get(parent) is some(leader) and not takes_lead(inquiry, entrant, leader) { continue }
    leaders[parent] = entrant
  }

  leaders
}

// Follows the leaders down from this side, to a certain contender that nothing beneath it beats.
fn champion_of(leaders: Map<Id, Entrant>, side: Id) -> Id {
  var at = side
  while leaders.get(at) is some(leader) { at = leader.id }

  at
}

// Each of these sides that its leader beats, and how.
fn beaten_sides(inquiry: Inquiry, leaders: Map<Id, Entrant>, sides: [Id]) -> Map<Id, Loss> {
  var beaten = Map<Id, Loss>()
  for side in sides {
    leader = leaders.get(inquiry.tree.parents[side]) else continue
    decider = leader.edge_over(Entrant(inquiry, side), inquiry) else continue
    winner = champion_of(leaders, leader.id)
    beaten[side] = Loss { winner, winning_side: leader.id, losing_side: side, decider }
  }

  beaten
}

// Each contender that a certain one beats where their ways part. It's given its loss at the highest
// level, since the winner there isn't beaten itself.
pub fn losses_among(inquiry: Inquiry, contenders: [Contender]) -> Map<Id, Loss> {
  var losses = Map<Id, Loss>()
  if contenders.size < 2 { return losses }
  tree = inquiry.tree
  ids = contenders.map(contender => contender.id)
  fork = tree.fork_of(ids)
  if not ids.any(id => meets_tie_breakers(inquiry, fork, id)) { return losses }

  certain = contenders.filter_map(sure => if sure.standing is :yes { sure.id } else { none })
  leaders = leaders_of(inquiry, sides_of(tree, fork, certain).keys())
  beaten = beaten_sides(inquiry, leaders, sides_of(tree, fork, ids).keys())
  for id in ids {
    side = tree.path_to(id, below: fork).first_where(side => beaten.has(side)) else continue
    losses[id] = beaten[side]
  }

  losses
}

// The missing numbers at which a comparison of two of these headings stops.
pub fn numbers_awaited(inquiry: Inquiry, ids: [Id]) -> List<Fact> {
  tree = inquiry.tree
  fork = tree.fork_of(ids)
  if not ids.any(id => meets_tie_breakers(inquiry, fork, id)) { return [] }

  // Two named siblings get as far as their shares unless their ranks come first, and differ.
  var peers = Map<(Id, Int), List<Id>>()
  for side in sides_of(tree, fork, ids) {
    list = inquiry.tie_breakers_for(side)
    before_share = list[..list.find(:share) else continue]
    if tree.is_catch_all(side) { continue }
    rank = if before_share.has(:rank) { inquiry.precedences[side].rank } else { 0 }
    peers.get_or_insert((tree.parents[side], rank), []).push(side)
  }

  var awaited = List<Fact>()
  for _, sides in peers {
    if sides.size < 2 { continue }
    for side in sides {
      for name in inquiry.precedences[side].share {
        if not inquiry.subject.item.numbers.has(name) { awaited.push(:number(name)) }
      }
    }
  }

  awaited
}
