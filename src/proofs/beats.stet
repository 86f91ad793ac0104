// Why one heading's beating another is an order: it goes one way, and carries over from sibling to
// sibling and down to subheadings.

part of beats

proof fn favoring_is_one_way(inquiry: Inquiry, list: [TieBreaker], a: Id, b: Id) {
  claim favoring(inquiry, list, a, b) is none or favoring(inquiry, list, b, a) is none
}

pub proof fn outranking_is_one_way(inquiry: Inquiry, a: Id, b: Id) {
  claim if outranks(inquiry, a, b) {
    are_siblings(inquiry, a, b) and a != b and not outranks(inquiry, b, a)
  }

  favoring_is_one_way(inquiry, list_for(inquiry, a), a, b)
}

proof fn favoring_carries_over(inquiry: Inquiry, list: [TieBreaker], a: Id, b: Id, c: Id) {
  require favoring(inquiry, list, a, b) is not none
    or favoring(inquiry, list, b, a) is none
      and (has_share(inquiry, a) or not has_share(inquiry, b))
  decreases list.size
  claim if favoring(inquiry, list, b, c) is not none { favoring(inquiry, list, a, c) is not none }
}

// A sibling outranks all that `b` does if it outranks `b`, or else if it doesn't lose to `b`, and
// doesn't lack a number while `b` has all of its own.
pub proof fn outranking_carries_over(inquiry: Inquiry, a: Id, b: Id) {
  require are_siblings(inquiry, a, b)
  require outranks(inquiry, a, b)
    or not outranks(inquiry, b, a) and (has_share(inquiry, a) or not has_share(inquiry, b))
  claim every c: Id {
    if outranks(inquiry, b, c) { outranks(inquiry, a, c) }
  }

  prove every c: Id {
    if outranks(inquiry, b, c) { outranks(inquiry, a, c) }
  } by {
    favoring_carries_over(inquiry, list_for(inquiry, a), a, b, c)
  }
}

// The ways to two headings part at these siblings, and nowhere else.
proof fn ways_part_once(inquiry: Inquiry, a: Id, b: Id, side: Id, other: Id) {
  require inquiry.tree.descends(a, side), inquiry.tree.descends(b, other)
  require are_siblings(inquiry, side, other), side != other
  claim every id: Id {
    if inquiry.tree.descends(a, id) { inquiry.tree.descends(b, id) == (id < side) }
  }
}

// The two siblings that are compared lie beneath any heading that has both of the contenders.
pub proof fn sides_are_beneath(inquiry: Inquiry, a: Id, b: Id, side: Id, other: Id, fork: Id) {
  require inquiry.tree.descends(a, side), inquiry.tree.descends(b, other)
  require outranks(inquiry, side, other)
  require inquiry.tree.descends(a, fork), inquiry.tree.descends(b, fork)
  claim fork < side and fork < other

  ways_part_once(inquiry, a, b, side, other)
}

proof fn no_way_back(inquiry: Inquiry, a: Id, b: Id, side: Id, other: Id) {
  require inquiry.tree.descends(a, side), inquiry.tree.descends(b, other)
  require outranks(inquiry, side, other)
  claim not defeats(inquiry, b, a)
  claim not inquiry.tree.descends(a, b) and not inquiry.tree.descends(b, a)

  // The two ways part at just one place, whichever of them it's seen from.
  ways_part_once(inquiry, a, b, side, other)
  ways_part_once(inquiry, b, a, other, side)
  prove every b_side: Id {
    every a_side: Id {
      if inquiry.tree.descends(b, b_side) and inquiry.tree.descends(a, a_side) {
        not outranks(inquiry, b_side, a_side)
      }
    }
  } by {
    if outranks(inquiry, b_side, a_side) {
      outranking_is_one_way(inquiry, b_side, a_side)
      ways_part_once(inquiry, a, b, a_side, b_side)
      ways_part_once(inquiry, b, a, b_side, a_side)

      // It would be the same two siblings, and only one of them outranks the other.
      prove a_side == side and b_side == other
    }
  }
}

// Two headings never beat each other.
pub proof fn defeat_is_one_way(inquiry: Inquiry, a: Id, b: Id) {
  claim if defeats(inquiry, a, b) {
    not defeats(inquiry, b, a)
      and not inquiry.tree.descends(a, b)
      and not inquiry.tree.descends(b, a)
  }

  prove every side: Id {
    every other: Id {
      if inquiry.tree.descends(a, side)
          and inquiry.tree.descends(b, other)
          and outranks(inquiry, side, other) {
        not defeats(inquiry, b, a)
          and not inquiry.tree.descends(a, b)
          and not inquiry.tree.descends(b, a)
      }
    }
  } by {
    no_way_back(inquiry, a, b, side, other)
  }
}

pub proof fn defeat_goes_down(inquiry: Inquiry, below: Id, a: Id, b: Id) {
  claim if inquiry.tree.descends(below, a) and defeats(inquiry, a, b) { defeats(inquiry, below, b) }
}
