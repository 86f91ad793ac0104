// Gathers the missing facts that contenders and rings hang on.

import ./contenders { Contender }
import ./ledger { DoubtId }
import ./search { Attempt, Search }
import ./tree { Id, Tree }
import ./truth { Degree, Fact, Truth }

// Whether any of the headings that `is_meant` picks out is in the running.
pub fn any_contends(
  tree: Tree,
  search: Search,
  contenders: [Contender],
  is_meant: pure fn(Id) -> Bool,
) -> Truth {
  claim every degree: Degree {
    result.holds(degree)
      == any each in contenders { is_meant(each.id) and each.standing.holds(degree) }
  }

  if contenders.any(each => each.standing is :certain and is_meant(each.id)) { return :yes }
  if not contenders.any(each => is_meant(each.id)) { return :no }
  :unknown(facts_awaited(tree, search, contenders, is_meant))
}

// All that the headings which `is_meant` picks out wait for: first as siblings, and then by any
// route of referrals. It also has the facts of every route toward the `targets`.
pub fn facts_awaited(
  tree: Tree,
  search: Search,
  contenders: [Contender],
  is_meant: pure fn(Id) -> Bool,
  targets: [Id] = [],
) -> Set<Fact> {
  claim every each in contenders {
    every fact: Fact {
      if is_meant(each.id) and each.standing.awaits(fact) { result.has(fact) }
    }
  }

  var missing = Set<Fact>(), ids = List<Id>()
  for Contender { id, standing, .. } in contenders {
    if not is_meant(id) { continue }
    ids.push(id)
    if standing is :undecided(facts) { missing.add_all(facts) }
  }

  search.ledger.add_facts(doubts_behind(tree, search, ids, targets), edit missing)
  missing
}

// Each ring has one of these headings, so every lead in it or into it is behind one of them.
pub fn ring_targets(search: Search) -> List<Id> {
  search.attempts.filter_map(attempt => if attempt.closes_ring {
    attempt.lead.hop.to
  } else {
    none
  })
}

// The doubts about the referrals that may bring the item into any of the `ends`, or send it
// toward any of the `targets`, by any route.
fn doubts_behind(tree: Tree, search: Search, ends: [Id], targets: [Id]) -> List<DoubtId> {
  var attempts_into = Map<Id, List<Size>>()
  for position, Attempt { lead, .. } in search.attempts {
    if lead.applies is not :yes { attempts_into.get_or_insert(lead.hop.to, []).push(position) }
  }

  var ways = tree.ways_to(attempts_into.keys())
  var doubts = ends.filter_map(id => search.entrances.get(id))
  var pending = (ends + targets).reversed()
  while pending.pop() is some(id) {
    decreases (attempts_into.size, pending.size)

    positions = attempts_into.swap_remove(id) else continue
    for position in positions {
      Attempt { lead, is_onward, .. } = search.attempts[position]
      if lead.applies is :unknown(some(doubt)) { doubts.push(doubt) }

      // The item meets an onward lead on its way to any target at or beneath that lead's heading.
      if is_onward { pending.append(take_branch(edit ways, lead.hop.from)) }
    }
  }

  doubts
}

// Returns this heading and those beneath it, and removes the ways down so that none is taken twice.
fn take_branch(edit ways: Map<Id, Set<Id>>, branch: Id) -> List<Id> {
  var taken = List<Id>(), pending: List<Id> = [branch]
  while pending.pop() is some(id) {
    decreases (ways.size, pending.size)

    taken.push(id)
    if ways.swap_remove(id) is some(children) { pending.append(children.keys()) }
  }

  taken
}
