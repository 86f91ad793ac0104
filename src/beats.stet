// Says which of two headings beats the other, in terms that only claims use. It's the rules from
// README.md, one pair at a time.

part proofs/beats

import ./inquiry { Inquiry }
import ./outline { TieBreaker }
import ./reasoning { Decider }
import ./tree { Id, root }

pub spec fn rank_of(inquiry: Inquiry, id: Id) -> Int { inquiry.precedences.get(id)?.rank else 0 }

pub spec fn names_in_share(inquiry: Inquiry, id: Id) -> [Text] {
  precedence = inquiry.precedences.get(id) else return []
  precedence.share
}

// The item gives every number in the heading's share.
pub spec fn has_share(inquiry: Inquiry, id: Id) -> Bool {
  every name in names_in_share(inquiry, id) { inquiry.subject.item.numbers.has(name) }
}

// In millionths.
pub spec fn share_of(inquiry: Inquiry, id: Id) -> Int {
  names_in_share(inquiry, id).sum(name => inquiry.subject.item.numbers.get(name)?.units else 0)
}

// The list by which this heading is compared with its siblings.
pub spec fn list_for(inquiry: Inquiry, id: Id) -> [TieBreaker] {
  parent = inquiry.tree.parents.get(id) else return []
  precedence = inquiry.precedences.get(parent) else return []
  precedence.tie_breakers
}

// The first tie-breaker that separates two named siblings, if it favors `a` and no missing number
// stops the comparison. Siblings' ids are in the order that they're written in.
pub spec fn favoring(inquiry: Inquiry, list: [TieBreaker], a: Id, b: Id) -> TieBreaker? {
  tie_breaker = try list.first()
  if tie_breaker is :share and not (has_share(inquiry, a) and has_share(inquiry, b)) { return none }
  lead = match tie_breaker {
    :rank => rank_of(inquiry, a) - rank_of(inquiry, b)
    :share => share_of(inquiry, a) - share_of(inquiry, b)
    :first => b - a
    :last => a - b
  }

  if lead > 0 { tie_breaker } else if lead < 0 { none } else { favoring(inquiry, list[1..], a, b) }
}

pub spec fn are_siblings(inquiry: Inquiry, a: Id, b: Id) -> Bool {
  parents = inquiry.tree.parents
  root < a < parents.size and root < b < parents.size and parents[a] == parents[b]
}

// The two are siblings, and `a` beats `b`. Nothing beneath either of them plays a part.
pub spec fn outranks(inquiry: Inquiry, a: Id, b: Id) -> Bool {
  opaque

  are_siblings(inquiry, a, b)
    and list_for(inquiry, a).size > 0
    and inquiry.tree.entries[a].condition is not none
    and (inquiry.tree.entries[b].condition is none
      or favoring(inquiry, list_for(inquiry, a), a, b) is not none)
}

// This is what makes `a` outrank `b`, with their real ranks or shares.
pub spec fn is_decided_by(inquiry: Inquiry, a: Id, b: Id, decider: Decider) -> Bool {
  opaque

  if not outranks(inquiry, a, b) { return false }
  if inquiry.tree.entries[b].condition is none { return decider is :named }
  deciding = favoring(inquiry, list_for(inquiry, a), a, b)
  match decider {
    :named => false
    :rank(higher, lower) =>
      deciding == :rank and higher == rank_of(inquiry, a) and lower == rank_of(inquiry, b)
    :share(greater, less) => deciding == :share
      and greater.millionths == share_of(inquiry, a)
      and less.millionths == share_of(inquiry, b)
    :first => deciding == :first
    :last => deciding == :last
  }
}

// Where the ways to two headings part, the sibling on the way to `a` outranks the other.
pub spec fn defeats(inquiry: Inquiry, a: Id, b: Id) -> Bool {
  opaque

  any side: Id {
    any other: Id {
      inquiry.tree.descends(a, side)
        and inquiry.tree.descends(b, other)
        and outranks(inquiry, side, other)
    }
  }
}
