// Compares the siblings of one level, and decides where the item goes next.

import ./inquiry { Inquiry }
import ./tree { Id }
import ./truth { Fact, Truth, both, opposite }

// A heading that could take the item. Its standing is yes or unknown.
pub data Contender { id: Id, standing: Truth }

pub fn contenders_under(inquiry: Inquiry, parent: Id) -> List<Contender> {
  var contenders = List<Contender>()
  for id in inquiry.tree.children[parent] {
    if inquiry.tree.is_catch_all(id) { continue }
    standing = inquiry.fits(id)
    if standing is not :no { contenders.push(Contender { id, standing }) }
  }

  if inquiry.tree.catch_all_under(parent) is some(id) {
    standing = both(is_left_to_catch_all(contenders), inquiry.fits(id))
    if standing is not :no { contenders.push(Contender { id, standing }) }
  }

  contenders
}

fn is_left_to_catch_all(rivals: [Contender]) -> Truth {
  var is_left: Truth = :yes
  for rival in rivals { is_left = both(is_left, opposite(rival.standing)) }
  is_left
}

pub fn winner(contenders: [Contender]) -> Id? {
  if contenders is [only] and only.standing is :yes { only.id } else { none }
}

pub fn missing_facts(contenders: [Contender]) -> List<Fact> {
  var missing = Set<Fact>()
  for contender in contenders {
    if contender.standing is :unknown(facts) { missing.add_all(facts) }
  }

  missing.keys()
}
