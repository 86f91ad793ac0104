// The referrals that have brought an item to where a search has got to.

import ./routes { Hop }
import ./tree { Id }

// `positions` says where the hops first send the item to each heading on the trail. It may have
// stale entries for other headings, so that going back costs nothing.
pub type Trail { pub readonly hops: List<Hop>, positions: Map<Id, Size> }
  claim every later, hop in @hops {
    @positions.get(hop.to) is some(at) and at <= later and @hops[at].to == hop.to
  }

pub fn Trail.new() -> Trail { Trail { hops: [], positions: Map() } }

// If an earlier hop has the same target, then this one closes a ring. Returns that hop's position.
pub fn Trail.add(edit self, hop: Hop) -> Size? {
  claim @hops == old @hops + [hop]
  claim if result is some(at) {
    at < old @hops.size and @hops[at].to == hop.to
  } else {
    every earlier in old @hops { earlier.to != hop.to }
  }

  edit first = @positions.get_or_insert(hop.to, @hops.size)
  closes_ring = @hops.get(first)?.to == hop.to
  if not closes_ring { first = @hops.size }
  @hops.push(hop)
  if closes_ring { first } else { none }
}

pub fn Trail.go_back_to(edit self, depth: Size) {
  claim @hops == (old @hops)[..min(depth, old @hops.size)]

  @hops.truncate(depth)
}
