// The headings that could take an item, and how sure each is of it.

import ./routes { Hop }
import ./tree { Id }
import ./truth { Degree, Fact, Truth }

// An uncertain heading may contend twice over, as a sibling and as a referral's target, so ask
// `facts_awaited` for all that it waits for.
pub type Standing =
  | certain
  // It's one of the siblings, and whether it takes the item hangs on these facts.
  | undecided(Set<Fact>)
  // A referral may bring the item there, and the search has the facts that this hangs on.
  | perhaps_referred

// Returns none for a sibling that can't take the item.
pub fn sibling_standing(take takes_item: Truth) -> Standing? {
  match take takes_item {
    :yes => :certain
    :no => none
    :unknown(facts) => :undecided(facts)
  }
}

pub spec fn Standing.holds(self, degree: Degree) -> Bool { degree is :perhaps or self is :certain }

pub spec fn Standing.awaits(self, fact: Fact) -> Bool {
  self is :undecided(facts) and facts.has(fact)
}

// Only a certain contender can win, so only that keeps the referrals that led to it.
pub data Contender { id: Id, standing: Standing, route: List<Hop> = [] }

pub spec fn includes(contenders: [Contender], id: Id, degree: Degree) -> Bool {
  any contender in contenders { contender.id == id and contender.standing.holds(degree) }
}
