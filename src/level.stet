// Compares the siblings of one level, and decides where the item goes next.

import ./contenders { Contender, includes, sibling_standing }
import ./inquiry { Inquiry }
import ./missing { any_contends, facts_awaited, ring_targets }
import ./referrals { Lead, leads_from, offers }
import ./routes {
  Hop, cites, contends, contends_by_name, is_left, is_ring, is_way, refers, starts_circle,
}
import ./ruling { Contention }
import ./search { Circle, Search, follow, has_ring }
import ./tie_break { Loss, numbers_awaited }
import ./tree { Id, Tree, root }
import ./truth { Degree, Fact, both, opposite }

// Returns the named siblings that aren't ruled out, the headings that their notes send the item
// to, and the catch-all if it's possible that none of those takes the item.
pub fn contenders_under(
  inquiry: Inquiry,
  compared: Set<Id>,
  parent: Id,
  edit search: Search,
) -> List<Contender> fails Circle {
  claim if succeeds and inquiry.is_open(parent) {
    every contender in result {
      if contender.standing is :certain { inquiry.is_open(contender.id) }
    }
  }

  claim if succeeds { keeps_rivals(inquiry, inquiry.tree.children[parent], result) }
  claim if succeeds {
    every id: Id {
      every degree: Degree {
        includes(result, id, degree) == contends(inquiry, compared, parent, id, degree)
      }
    }
  }

  claim if succeeds {
    every contender in result { is_traced(inquiry, compared, parent, contender) }
  }

  claim if fails circle { is_ring(inquiry, compared, circle.hops) }
  claim fails == starts_circle(inquiry, compared, parent, :surely)
  claim if succeeds and (old search.attempts).is_empty() {
    has_ring(search.attempts) == starts_circle(inquiry, compared, parent, :perhaps)
  }

  var contenders = List<Contender>(), leads = List<Lead>()
  siblings = inquiry.tree.children[parent]
  for done, id in siblings {
    invariant keeps_rivals(inquiry, siblings[..done], contenders)
    invariant every contender in contenders {
      if contender.standing is :certain and inquiry.is_open(parent) {
        inquiry.is_open(contender.id)
      }
    }

    invariant every contender in contenders { is_traced(inquiry, compared, parent, contender) }
    invariant every each: Id {
      every degree: Degree {
        includes(contenders, each, degree)
          == (siblings[..done].has(each)
            and inquiry.tree.entries[each].condition is not none
            and inquiry.does_fit(each, degree))
      }
    }

    invariant every hop: Hop {
      every degree: Degree {
        offers(leads, hop, degree)
          == (siblings[..done].has(hop.from)
            and inquiry.tree.entries[hop.from].condition is not none
            and inquiry.does_match(hop.from, degree)
            and cites(inquiry, hop, degree))
      }
    }

    if inquiry.tree.is_catch_all(id) { continue }
    if sibling_standing(inquiry.fits(id)) is some(standing) {
      contenders.push(Contender { id, standing })
    }

    matches = search.ledger.enter(inquiry.matches(id))
    leads.append(leads_from(inquiry, id, matches, edit search.ledger))
  }

  referred = follow(inquiry, compared, leads, edit search)
  prove every id: Id {
    every degree: Degree {
      includes(referred, id, degree) == any named in siblings {
        inquiry.tree.entries[named].condition is not none
          and inquiry.does_match(named, degree)
          and refers(inquiry, compared, named, id, degree)
      }
    }
  }

  contenders.append(referred)
  prove every id: Id {
    every degree: Degree {
      includes(contenders, id, degree) == contends_by_name(inquiry, compared, parent, id, degree)
    }
  }

  prove keeps_rivals(inquiry, siblings, contenders)
  if inquiry.tree.catch_all_under(parent) is some(id) {
    gets_turn = opposite(any_contends(inquiry.tree, search, contenders, rival => rival != id))
    prove every degree: Degree {
      gets_turn.holds(degree) == is_left(inquiry, compared, parent, id, degree)
    }

    if sibling_standing(both(gets_turn, inquiry.fits(id))) is some(standing) {
      prove if standing is :certain and inquiry.is_open(parent) { inquiry.is_open(id) }
      contenders.push(Contender { id, standing })
    }

    gets_here = search.ledger.enter(gets_turn)
    last_leads = leads_from(inquiry, id, gets_here, edit search.ledger)
    passed_on = follow(inquiry, compared, last_leads, edit search)
    prove every end: Id {
      every degree: Degree {
        includes(passed_on, end, degree)
          == (is_left(inquiry, compared, parent, id, degree)
            and refers(inquiry, compared, id, end, degree))
      }
    }

    contenders.append(passed_on)
  }

  contenders
}

// A certain contender is a child of `parent`, or its route is the way there from one of those.
pub spec fn is_traced(
  inquiry: Inquiry,
  compared: Set<Id>,
  parent: Id,
  contender: Contender,
) -> Bool {
  opaque

  contender.standing is not :certain
    or is_way(inquiry, compared, parent, contender.route, contender.id)
}

// Each of these siblings that's named, and hasn't been ruled out, is among the contenders, and
// waits for just the facts that it needs.
pub spec fn keeps_rivals(inquiry: Inquiry, siblings: [Id], contenders: [Contender]) -> Bool {
  every id in siblings {
    not inquiry.is_rival(id) or any contender in contenders {
      contender.id == id
        and every fact: Fact { contender.standing.awaits(fact) == inquiry.needs(id, fact) }
    }
  }
}

// A contender wins if it's certain, and every other one has lost, is the same heading or lies above
// it. So "see 9503" agrees with a chapter 95 that fits, but doesn't help 95 against any other
// chapter.
pub fn winner(tree: Tree, contenders: [Contender], losses: Map<Id, Loss>) -> Contender? {
  claim if result is some(won) {
    (any sure in contenders { sure.id == won.id and sure.standing is :certain })
      and not losses.has(won.id)
      and every rival in contenders { losses.has(rival.id) or tree.descends(won.id, rival.id) }
  }

  claim if result is some(won) { contenders.has(won) and won.standing is :certain }
  claim if result is none {
    every sure in contenders {
      sure.standing is not :certain or losses.has(sure.id) or any rival in contenders {
        not losses.has(rival.id) and not tree.descends(sure.id, rival.id)
      }
    }
  }

  // A heading's id is greater than those of the headings above it.
  unbeaten = contenders.filter(each => each.standing is :certain and not losses.has(each.id))
  deepest = try unbeaten.max_by(sure => sure.id)
  is_alone = contenders.all(rival => losses.has(rival.id) or tree.is_within(deepest.id, rival.id))
  if is_alone { deepest } else { none }
}

pub spec fn is_certain(contenders: [Contender], id: Id) -> Bool {
  any sure in contenders { sure.id == id and sure.standing is :certain }
}

// A certain contender lies beneath this heading.
pub spec fn is_outdone(tree: Tree, contenders: [Contender], id: Id) -> Bool {
  any sure in contenders {
    sure.standing is :certain and sure.id != id and tree.descends(sure.id, id)
  }
}

// Describes contenders that have no winner, or whose winner is held back by a ring. It leaves out
// those that a certain one beats. The `unrivaled` one takes the item alone or not at all, so no
// numbers are asked for to compare it with the others.
pub fn contention(
  inquiry: Inquiry,
  contenders: [Contender],
  losses: Map<Id, Loss>,
  search: Search,
  unrivaled: Id? = none,
) -> Contention {
  claim every contender in contenders {
    is_outdone(inquiry.tree, contenders, contender.id)
      or losses.has(contender.id)
      or contender.id == root
      or any code in result.codes { inquiry.tree.has_code(contender.id, code) }
  }

  claim result.may_go_back_to_top
    == (includes(contenders, root, :perhaps)
      and not is_outdone(inquiry.tree, contenders, root)
      and not losses.has(root))

  claim every code in result.codes {
    any contender in contenders {
      contender.id != root
        and inquiry.tree.has_code(contender.id, code)
        and not is_outdone(inquiry.tree, contenders, contender.id)
        and not losses.has(contender.id)
    }
  }

  claim every contender in contenders {
    is_outdone(inquiry.tree, contenders, contender.id)
      or losses.has(contender.id)
      or is_certain(contenders, contender.id)
      or every fact: Fact {
        if contender.standing.awaits(fact) { result.missing.has(fact) }
      }
  }

  tree = inquiry.tree
  var certain = Set<Id>(), above_certain = Set<Id>()
  for done, contender in contenders {
    invariant every id: Id { certain.has(id) == is_certain(contenders[..done], id) }
    invariant every id: Id {
      above_certain.has(id) == is_outdone(tree, contenders[..done], id)
    }

    if contender.standing is :certain {
      certain.add(contender.id)
      proof tree.root_has_all(contender.id)
      if contender.id != root { above_certain.add(root) }
      above_certain.extend(tree.path_to(tree.parents[contender.id]))
    }
  }

  var ids = Set<Id>()
  for done, Contender { id, .. } in contenders {
    invariant every each: Id {
      ids.has(each)
        == (not above_certain.has(each)
          and not losses.has(each)
          and any c in contenders[..done] { c.id == each })
    }

    if not above_certain.has(id) and not losses.has(id) { ids.add(id) }
  }

  var missing = facts_awaited(
    tree,
    search,
    contenders,
    id => ids.has(id) and not certain.has(id),
    ring_targets(search),
  )
  spec of_contenders = missing
  missing.extend(numbers_awaited(inquiry, ids.keys(), unrivaled))
  prove every fact in of_contenders { missing.keys().has(fact) }
  Contention {
    codes: ids.filter_map(id => tree.code(id)),
    may_go_back_to_top: ids.has(root),
    missing: missing.keys(),
  }
}
