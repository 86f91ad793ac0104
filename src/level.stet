// Finds the contenders of one comparison.

import ./contenders { Contender, includes, sibling_standing }
import ./inquiry { Inquiry }
import ./missing { any_contends }
import ./referrals { Lead, leads_from, offers }
import ./routes {
  Hop, cites, contends, contends_by_name, is_left, is_ring, is_way, refers, starts_circle,
}
import ./search { Circle, Search, follow, has_ring }
import ./tree { Id, Tree, root }
import ./truth { Degree, Fact, Truth, both, opposite }

// Returns the named siblings that aren't ruled out, the headings that their notes send the item
// to, and the catch-all if it's possible that none of those takes the item.
pub fn contenders_under(
  inquiry: Inquiry,
  compared: Set<Id>,
  parent: Id,
  edit search: Search,
) -> List<Contender> fails Circle {
  claim if succeeds and inquiry.is_open(parent) {
    every contender in result {
      if contender.standing is :certain { inquiry.is_open(contender.id) }
    }
  }

  claim if succeeds { keeps_rivals(inquiry, inquiry.tree.children[parent], result) }
  claim if succeeds {
    every id: Id {
      every degree: Degree {
        includes(result, id, degree) == contends(inquiry, compared, parent, id, degree)
      }
    }
  }

  claim if succeeds {
    every contender in result { is_traced(inquiry, compared, parent, contender) }
  }

  claim if fails circle { is_ring(inquiry, compared, circle.hops) }
  claim fails == starts_circle(inquiry, compared, parent, :surely)
  claim if succeeds and (old search.attempts).is_empty() {
    has_ring(search.attempts) == starts_circle(inquiry, compared, parent, :perhaps)
  }

  var contenders = List<Contender>(), leads = List<Lead>()
  siblings = inquiry.tree.children[parent]
  for done, id in siblings {
    invariant keeps_rivals(inquiry, siblings[..done], contenders)
    invariant every contender in contenders {
      if contender.standing is :certain and inquiry.is_open(parent) {
        inquiry.is_open(contender.id)
      }
    }

    invariant every contender in contenders { is_traced(inquiry, compared, parent, contender) }
    invariant every each: Id {
      every degree: Degree {
        includes(contenders, each, degree)
          == (siblings[..done].has(each)
            and inquiry.tree.entries[each].condition is not none
            and inquiry.does_fit(each, degree))
      }
    }

    invariant every hop: Hop {
      every degree: Degree {
        offers(leads, hop, degree)
          == (siblings[..done].has(hop.from)
            and inquiry.tree.entries[hop.from].condition is not none
            and inquiry.does_match(hop.from, degree)
            and cites(inquiry, hop, degree))
      }
    }

    if inquiry.tree.is_catch_all(id) { continue }
    if sibling_standing(inquiry.fits(id)) is some(standing) {
      contenders.push(Contender { id, standing })
    }

    matches = search.ledger.enter(inquiry.matches(id))
    leads.append(leads_from(inquiry, id, matches, edit search.ledger))
  }

  referred = follow(inquiry, compared, leads, edit search)
  prove every id: Id {
    every degree: Degree {
      includes(referred, id, degree) == any named in siblings {
        inquiry.tree.entries[named].condition is not none
          and inquiry.does_match(named, degree)
          and refers(inquiry, compared, named, id, degree)
      }
    }
  }

  contenders.append(referred)
  prove every id: Id {
    every degree: Degree {
      includes(contenders, id, degree) == contends_by_name(inquiry, compared, parent, id, degree)
    }
  }

  prove keeps_rivals(inquiry, siblings, contenders)
  if inquiry.tree.catch_all_under(parent) is some(id) {
    gets_turn = is_left_to(inquiry.tree, search, contenders, id)
    prove every degree: Degree {
      gets_turn.holds(degree) == is_left(inquiry, compared, parent, id, degree)
    }

    if sibling_standing(both(gets_turn, inquiry.fits(id))) is some(standing) {
      prove if standing is :certain and inquiry.is_open(parent) { inquiry.is_open(id) }
      contenders.push(Contender { id, standing })
    }

    gets_here = search.ledger.enter(gets_turn)
    last_leads = leads_from(inquiry, id, gets_here, edit search.ledger)
    passed_on = follow(inquiry, compared, last_leads, edit search)
    prove every end: Id {
      every degree: Degree {
        includes(passed_on, end, degree)
          == (is_left(inquiry, compared, parent, id, degree)
            and refers(inquiry, compared, id, end, degree))
      }
    }

    contenders.append(passed_on)
  }

  contenders
}

// The catch-all gets its turn only if no other heading is in the running.
fn is_left_to(tree: Tree, search: Search, contenders: [Contender], catch_all: Id) -> Truth {
  claim every degree: Degree {
    result.holds(degree) == every rival: Id {
      rival == catch_all or not includes(contenders, rival, degree.flipped())
    }
  }

  opposite(any_contends(tree, search, contenders, rival => rival != catch_all))
}

// Returns the headings where the item may end up if it's sent to the start, as a referral would
// send it. The first attempt of the search is the caller's own.
pub fn contenders_for_start(
  inquiry: Inquiry,
  compared: Set<Id>,
  edit search: Search,
) -> List<Contender> fails Circle {
  claim if succeeds {
    every id: Id {
      every degree: Degree {
        includes(result, id, degree) == contends(inquiry, compared, none, id, degree)
      }
    }
  }

  lead = Lead { hop: Hop { from: root, to: inquiry.start, note: none }, applies: :yes }
  follow(inquiry, compared, [lead], edit search)
}

// A certain contender is a child of `parent`, or its route is the way there from one of those.
pub spec fn is_traced(
  inquiry: Inquiry,
  compared: Set<Id>,
  parent: Id,
  contender: Contender,
) -> Bool {
  opaque

  contender.standing is not :certain
    or is_way(inquiry, compared, parent, contender.route, contender.id)
}

// Each of these siblings that's named, and hasn't been ruled out, is among the contenders, and
// waits for just the facts that it needs.
pub spec fn keeps_rivals(inquiry: Inquiry, siblings: [Id], contenders: [Contender]) -> Bool {
  every id in siblings {
    not inquiry.is_rival(id) or any contender in contenders {
      contender.id == id
        and every fact: Fact { contender.standing.awaits(fact) == inquiry.needs(id, fact) }
    }
  }
}
