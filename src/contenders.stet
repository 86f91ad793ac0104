// The headings that could take an item.

import ./routes { Hop }
import ./tree { Id }
import ./truth { Degree, Truth }

// A heading that could take the item. Its standing has the facts that it waits for as a sibling,
// and `facts_behind` gathers those of referrals. Only a certain one can win, so only that keeps the
// referrals that led to it.
pub data Contender { id: Id, standing: Truth, route: List<Hop> = [] } where standing is not :no

pub spec fn includes(contenders: [Contender], id: Id, degree: Degree) -> Bool {
  any contender in contenders { contender.id == id and contender.standing.holds(degree) }
}
