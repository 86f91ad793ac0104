// What a scheme says about breaking ties, heading by heading.

import ./outline { Heading, SchemeError, TieBreaker }
import ./tree { Tree }

// The rank and the share count when a heading is compared with its siblings. The tie-breakers are
// for its subheadings, and are those of the nearest list at or above it.
pub data Precedence { rank: Int = 0, share: List<Text> = [], tie_breakers: List<TieBreaker> }

// The code is that of the heading which has the list, or none for the outline.
pub fn check_tie_breakers(tie_breakers: [TieBreaker], code: Text?) {
  for position, tie_breaker in tie_breakers {
    earlier = tie_breakers[..position]
    if earlier.has(tie_breaker) { fail SchemeError.repeated_tie_breaker(tie_breaker, code) }
    if earlier.last() is some(:first | :last) {
      fail SchemeError.unreachable_tie_breaker(tie_breaker, code)
    }
  }
}

fn check_share(heading: Heading) {
  var names = Set<Str>()
  for name in heading.share {
    if not names.add(name) { fail SchemeError.repeated_share_name(name, heading.code) }
  }
}

pub fn Precedence.new(heading: Heading, parent: Precedence) -> Precedence {
  claim if succeeds { is_precedence_of(result, heading, parent) }

  if heading.covers is :other {
    if heading.rank != 0 { fail SchemeError.catch_all_with_rank(heading.code) }
    if not heading.share.is_empty() { fail SchemeError.catch_all_with_share(heading.code) }
  }

  check_share(heading)
  if heading.tie_breakers is some(own) { check_tie_breakers(own, heading.code) }
  Precedence {
    rank: heading.rank,
    share: heading.share,
    tie_breakers: heading.tie_breakers else parent.tie_breakers,
  }
}

pub spec fn is_precedence_of(precedence: Precedence, heading: Heading, parent: Precedence) -> Bool {
  precedence.rank == heading.rank
    and precedence.share == heading.share
    and if heading.tie_breakers is some(own) {
      precedence.tie_breakers == own
    } else {
      precedence.tie_breakers == parent.tie_breakers
    }
}

// Each level's list in `more` starts with its list in `less`, which may be empty. The ranks and
// shares that the shorter lists use are left alone.
pub spec fn adds_tie_breakers(tree: Tree, more: [Precedence], less: [Precedence]) -> Bool {
  more.size == less.size and every id, before in less {
    before.tie_breakers.is_prefix_of(more[id].tie_breakers)
      and if tree.parents.get(id) is some(parent) and less.get(parent) is some(level) {
        (if level.tie_breakers.has(:rank) { more[id].rank == before.rank })
          and (if level.tie_breakers.has(:share) { more[id].share == before.share })
      }
  }
}
