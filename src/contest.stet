// Decides where an item goes from one comparison. That's of the siblings under a heading, or of the
// headings where the item may end up on its way to the start.

part proofs/contest

import ./beats { defeat_goes_down, defeat_is_one_way, defeats }
import ./contenders { Contender, includes }
import ./inquiry { Inquiry }
import ./level { contenders_for_start, contenders_under, is_traced }
import ./missing { facts_awaited, ring_targets }
import ./referrals { names_all, referral }
import ./routes { Hop, contends, is_contention, is_live, is_ring, moves_to, starts_circle, wins }
import ./ruling { Contention, Outcome }
import ./search { Search, has_ring }
import ./tie_break { Loss, are_losses, losses_among, numbers_awaited }
import ./tree { Id, Tree, root }
import ./truth { Degree, Fact }

// The referrals that were followed, the headings that could take the item and those that lost a
// tie-break. There are no contenders if a circle cut the comparison short.
pub data Contest { search: Search, contenders: List<Contender> = [], losses: Map<Id, Loss> = Map() }

pub type Decision = goes_to(Contender) | stops(Outcome)

// The `level` is the parent of the siblings, or none on the way to the start.
pub fn decide(inquiry: Inquiry, compared: Set<Id>, level: Id?) -> (Contest, Decision) {
  proved require if level is some(parent) { inquiry.is_open(parent) }
  claim are_contenders(inquiry, compared, level, result.0.contenders)
  claim are_losses(inquiry, result.0.contenders, result.0.losses)
  claim every contender in result.0.contenders {
    (if contender.standing is :certain { inquiry.is_open(contender.id) })
      and if level is some(parent) { is_traced(inquiry, compared, parent, contender) }
  }

  claim (result.1 is :stops(:circular(_))) == starts_circle(inquiry, compared, level, :surely)
  claim match result.1 {
    :goes_to(next) => result.0.contenders.has(next)
      and next.standing is :certain
      and moves_to(inquiry, compared, level, next.id)
    :stops(outcome) => is_stop(inquiry, compared, level, outcome)
  }

  var search = Search {}
  contenders = (if level is some(parent) {
    contenders_under(inquiry, compared, parent, edit search)
  } else {
    contenders_for_start(inquiry, compared, edit search)
  }) catch circle {
    referrals = circle.hops.map(hop => referral(inquiry.tree, hop))
    return (Contest { search }, :stops(:circular(referrals)))
  }

  prove every each in contenders { contends(inquiry, compared, level, each.id, :perhaps) }
  prove every each in contenders {
    if each.id != root and each.standing is :certain { inquiry.is_clear_of_notes(each.id) }
  }

  losses = losses_among(inquiry, contenders)
  proof wins_if_rest_lost(inquiry, compared, level, contenders, losses)
  proof live_unless_beaten(inquiry, compared, level, contenders, losses)

  // The item doesn't go on past a ring, since one more fact could then take its code away.
  decision: Decision = if contenders.is_empty() {
    :stops(:no_heading(inquiry.tree.code(level else inquiry.start)))
  } else if not has_ring(search.attempts)
      and winner(inquiry.tree, contenders, losses) is some(next) {
    :goes_to(next)
  } else {
    prove contends(inquiry, compared, level, contenders[0].id, :perhaps)
    prove every id: Id { not moves_to(inquiry, compared, level, id) }
    open = contention(inquiry, level, contenders, losses, search)
    prove is_contention(inquiry, compared, level, open)
    :stops(:in_contention(open))
  }

  (Contest { search, contenders, losses }, decision)
}

// A contender wins if it's certain, and every other one has lost, is the same heading or lies above
// it. So "see 9503" agrees with a chapter 95 that fits, but doesn't help 95 against any other
// chapter.
fn winner(tree: Tree, contenders: [Contender], losses: Map<Id, Loss>) -> Contender? {
  claim if result is some(won) {
    (any sure in contenders { sure.id == won.id and sure.standing is :certain })
      and not losses.has(won.id)
      and every rival in contenders { losses.has(rival.id) or tree.descends(won.id, rival.id) }
  }

  claim if result is some(won) { contenders.has(won) and won.standing is :certain }
  claim if result is none {
    every sure in contenders {
      sure.standing is not :certain or losses.has(sure.id) or any rival in contenders {
        not losses.has(rival.id) and not tree.descends(sure.id, rival.id)
      }
    }
  }

  // A heading's id is greater than those of the headings above it.
  unbeaten = contenders.filter(each => each.standing is :certain and not losses.has(each.id))
  deepest = try unbeaten.max_by(sure => sure.id)
  is_alone = contenders.all(rival => losses.has(rival.id) or tree.is_within(deepest.id, rival.id))
  if is_alone { deepest } else { none }
}

// Describes contenders that have no winner, or whose winner is held back by a ring. It leaves out
// those that a certain one beats.
fn contention(
  inquiry: Inquiry,
  level: Id?,
  contenders: [Contender],
  losses: Map<Id, Loss>,
  search: Search,
) -> Contention {
  claim every contender in contenders {
    is_outdone(inquiry.tree, contenders, contender.id)
      or losses.has(contender.id)
      or contender.id == root
      or any code in result.codes { inquiry.tree.has_code(contender.id, code) }
  }

  claim result.may_go_back_to_top
    == (includes(contenders, root, :perhaps)
      and not is_outdone(inquiry.tree, contenders, root)
      and not losses.has(root))

  claim every code in result.codes {
    any contender in contenders {
      contender.id != root
        and inquiry.tree.has_code(contender.id, code)
        and not is_outdone(inquiry.tree, contenders, contender.id)
        and not losses.has(contender.id)
    }
  }

  claim every contender in contenders {
    is_outdone(inquiry.tree, contenders, contender.id)
      or losses.has(contender.id)
      or is_certain(contenders, contender.id)
      or every fact: Fact {
        if contender.standing.awaits(fact) { result.missing.has(fact) }
      }
  }

  tree = inquiry.tree
  var certain = Set<Id>(), above_certain = Set<Id>()
  for done, contender in contenders {
    invariant every id: Id { certain.has(id) == is_certain(contenders[..done], id) }
    invariant every id: Id {
      above_certain.has(id) == is_outdone(tree, contenders[..done], id)
    }

    if contender.standing is :certain {
      certain.add(contender.id)
      proof tree.root_has_all(contender.id)
      if contender.id != root { above_certain.add(root) }
      above_certain.extend(tree.path_to(tree.parents[contender.id]))
    }
  }

  var ids = Set<Id>()
  for done, Contender { id, .. } in contenders {
    invariant every each: Id {
      ids.has(each)
        == (not above_certain.has(each)
          and not losses.has(each)
          and any c in contenders[..done] { c.id == each })
    }

    if not above_certain.has(id) and not losses.has(id) { ids.add(id) }
  }

  var missing = facts_awaited(
    tree,
    search,
    contenders,
    id => ids.has(id) and not certain.has(id),
    ring_targets(search),
  )
  spec of_contenders = missing

  // On the way there, the start takes the item alone or not at all, so it's compared with no other.
  var rivals = ids.keys()
  if level is none { rivals.retain(id => id != inquiry.start) }
  missing.extend(numbers_awaited(inquiry, rivals))
  prove every fact in of_contenders { missing.keys().has(fact) }
  codes = ids.filter_map(id => tree.code(id))
  prove every code in codes {
    any id in ids { id != root and tree.has_code(id, code) }
  }

  Contention { codes, may_go_back_to_top: ids.has(root), missing: missing.keys() }
}

// These are the contenders that the rules give, unless a circle cut the comparison short.
pub spec fn are_contenders(
  inquiry: Inquiry,
  compared: Set<Id>,
  level: Id?,
  contenders: [Contender],
) -> Bool {
  opaque

  if starts_circle(inquiry, compared, level, :surely) { return contenders.is_empty() }
  every id: Id {
    every degree: Degree {
      includes(contenders, id, degree) == contends(inquiry, compared, level, id, degree)
        and if id != root and includes(contenders, id, :surely) { inquiry.is_clear_of_notes(id) }
    }
  }
}

// The outcome is what the rules make of a comparison that the item doesn't move on from.
pub spec fn is_stop(inquiry: Inquiry, compared: Set<Id>, level: Id?, outcome: Outcome) -> Bool {
  at = level else inquiry.start
  match outcome {
    :filed(_) => false
    :in_contention(open) => (every id: Id { not moves_to(inquiry, compared, level, id) })
      and (any id: Id { contends(inquiry, compared, level, id, :perhaps) })
      and is_contention(inquiry, compared, level, open)
    :no_heading(under) => (every id: Id { not contends(inquiry, compared, level, id, :perhaps) })
      and if under is some(code) {
        at != root and inquiry.tree.has_code(at, code)
      } else {
        at == root
      }
    :circular(referrals) => any hops: List<Hop> {
      is_ring(inquiry, compared, hops) and names_all(inquiry.tree, referrals, hops)
    }
  }
}

spec fn is_certain(contenders: [Contender], id: Id) -> Bool {
  any sure in contenders { sure.id == id and sure.standing is :certain }
}

// A certain contender lies beneath this heading.
spec fn is_outdone(tree: Tree, contenders: [Contender], id: Id) -> Bool {
  any sure in contenders {
    sure.standing is :certain and sure.id != id and tree.descends(sure.id, id)
  }
}
