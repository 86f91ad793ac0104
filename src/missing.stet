// Gathers the missing facts that contenders and rings hang on.

import ./search { Attempt, Search }
import ./tree { Id, Tree }
import ./truth { Fact }

// The missing facts of the referrals that may bring the item into any of the `ends`, or send it
// toward any of the `targets`, by any route.
pub fn facts_behind(tree: Tree, search: Search, ends: [Id], targets: [Id] = []) -> Set<Fact> {
  var attempts_into = Map<Id, List<Size>>()
  for position, Attempt { lead, .. } in search.attempts {
    if lead.applies is not :yes { attempts_into.get_or_insert(lead.hop.to, []).push(position) }
  }

  var ways = tree.ways_to(attempts_into.keys())
  var doubts = ends.filter_map(id => search.entrances.get(id))
  var pending = (ends + targets).reversed()
  while pending.pop() is some(id) {
    decreases (attempts_into.size, pending.size)

    positions = attempts_into.swap_remove(id) else continue
    for position in positions {
      Attempt { lead, is_onward, .. } = search.attempts[position]
      if lead.applies is :unknown(some(doubt)) { doubts.push(doubt) }

      // The item meets an onward lead on its way to any target at or beneath that lead's heading.
      if is_onward { pending.append(take_branch(edit ways, lead.hop.from)) }
    }
  }

  search.ledger.facts_of(doubts)
}

// Returns this heading and those beneath it, and removes the ways down so that none is taken twice.
fn take_branch(edit ways: Map<Id, Set<Id>>, branch: Id) -> List<Id> {
  var taken = List<Id>(), pending: List<Id> = [branch]
  while pending.pop() is some(id) {
    decreases (ways.size, pending.size)

    taken.push(id)
    if ways.swap_remove(id) is some(children) { pending.append(children.keys()) }
  }

  taken
}
