// Compares two siblings by their level's tie-breakers.

import ./beats { are_siblings, favoring, has_share, is_decided_by, outranks, rank_of, share_of }
import ./inquiry { Inquiry }
import ./reasoning { Decider }
import ./share { Share }
import ./tree { Id }

// A heading with its share, which is added up once since it may be compared with many siblings.
// That's none if one of its numbers is missing.
pub data Entrant { id: Id, share: Share? }

pub spec fn Entrant.is_true_of(self, inquiry: Inquiry) -> Bool {
  if @share is some(share) {
    has_share(inquiry, @id) and share.millionths == share_of(inquiry, @id)
  } else {
    not has_share(inquiry, @id)
  }
}

pub fn Entrant.new(inquiry: Inquiry, id: Id) -> Entrant {
  claim result.id == id and result.is_true_of(inquiry)

  var millionths: i128 = 0
  for name in inquiry.precedences[id].share {
    number = inquiry.subject.item.numbers.get(name) else return Entrant { id, share: none }
    millionths += number.units
  }

  Entrant { id, share: Share { millionths } }
}

// What makes this heading beat its sibling. It's none if it loses, if they tie, or if a missing
// number stops the comparison.
pub fn Entrant.edge_over(self, rival: Entrant, inquiry: Inquiry) -> Decider? {
  proved require @is_true_of(inquiry) and rival.is_true_of(inquiry)
  proved require are_siblings(inquiry, @id, rival.id)
  claim (result is not none) == outranks(inquiry, @id, rival.id)
  claim if result is some(decider) { is_decided_by(inquiry, @id, rival.id, decider) }

  list = inquiry.tie_breakers_for(@id)
  if list.is_empty() or inquiry.tree.is_catch_all(@id) { return none }
  if inquiry.tree.is_catch_all(rival.id) { return :named }

  for done, tie_breaker in list {
    invariant favoring(inquiry, list, @id, rival.id)
      == favoring(inquiry, list[done..], @id, rival.id)

    match tie_breaker {
      :rank => {
        (mine, theirs) = (inquiry.precedences[@id].rank, inquiry.precedences[rival.id].rank)
        if mine > theirs { return :rank(mine, theirs) }
        if mine < theirs { return none }
      }
      :share => {
        (mine, theirs) = (try @share, try rival.share)
        if mine.millionths > theirs.millionths { return :share(mine, theirs) }
        if mine.millionths < theirs.millionths { return none }
      }
      :first => if @id != rival.id {
        return if @id < rival.id { :first } else { none }
      }
      :last => if @id != rival.id {
        return if @id > rival.id { :last } else { none }
      }
    }
  }

  none
}
