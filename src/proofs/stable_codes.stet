// Proves that an item keeps its code when more is told about it, or tie-breakers are added.
// Whatever was certain stays certain, whatever is still possible was possible before, and whatever
// was beaten stays beaten, so the same heading wins at each level.

import ../approach { End, is_end_of, is_walk_on }
import ../beats {
  defeat_is_one_way, defeats, favoring, has_share, list_for, names_in_share, outranks, rank_of,
  share_of,
}
import ../conditions { Clause, Condition, Subject, TermId }
import ../descent { is_descent, is_walk_of }
import ../inquiry { Inquiry }
import ../outline { TieBreaker }
import ../precedence { adds_tie_breakers }
import ../routes {
  Hop, contends, contends_by_name, diverts, gets_into, moves_to, refers, starts_circle, wins,
}
import ../tree { Id }
import ../truth { Degree }
import ../walk { Walk }

// Whatever is sure or possible in `a`, as its degree says, is sure or possible in `b`.
pub spec fn entails(a: Inquiry, a_degree: Degree, b: Inquiry, b_degree: Degree) -> Bool {
  identical(a.tree, b.tree) and a.start == b.start and every clause: Clause {
    (if a.subject.allows(clause, true, a_degree) { b.subject.allows(clause, true, b_degree) })
      and (if a.subject.allows(clause, false, a_degree) {
        b.subject.allows(clause, false, b_degree)
      })
  }
}

proof fn fit_carries_over(a: Inquiry, a_degree: Degree, b: Inquiry, b_degree: Degree) {
  require entails(a, a_degree, b, b_degree)
  claim every id: Id {
    (if a.does_match(id, a_degree) { b.does_match(id, b_degree) })
      and (if a.escapes_notes(id, a_degree) { b.escapes_notes(id, b_degree) })
      and (if a.does_fit(id, a_degree) { b.does_fit(id, b_degree) })
  }
}

proof fn passage_carries_over(
  a: Inquiry,
  a_degree: Degree,
  b: Inquiry,
  b_degree: Degree,
  compared: Set<Id>,
) {
  require entails(a, a_degree, b, b_degree)
  claim every id: Id {
    if gets_into(a, compared, id, a_degree) { gets_into(b, compared, id, b_degree) }
  }

  claim every target: Id {
    every hop: Hop {
      if diverts(a, compared, target, hop, a_degree) { diverts(b, compared, target, hop, b_degree) }
    }
  }

  fit_carries_over(a, a_degree, b, b_degree)
  fit_carries_over(b, b_degree.flipped(), a, a_degree.flipped())
}

proof fn referral_carries_over(
  a: Inquiry,
  a_degree: Degree,
  b: Inquiry,
  b_degree: Degree,
  compared: Set<Id>,
) {
  require entails(a, a_degree, b, b_degree)
  claim every from: Id {
    every id: Id {
      if refers(a, compared, from, id, a_degree) { refers(b, compared, from, id, b_degree) }
    }
  }

  passage_carries_over(a, a_degree, b, b_degree, compared)
}

proof fn named_contender_carries_over(
  a: Inquiry,
  a_degree: Degree,
  b: Inquiry,
  b_degree: Degree,
  compared: Set<Id>,
  parent: Id,
) {
  require entails(a, a_degree, b, b_degree)
  claim every id: Id {
    if contends_by_name(a, compared, parent, id, a_degree) {
      contends_by_name(b, compared, parent, id, b_degree)
    }
  }

  referral_carries_over(a, a_degree, b, b_degree, compared)
}

proof fn contender_carries_over(
  a: Inquiry,
  a_degree: Degree,
  b: Inquiry,
  b_degree: Degree,
  compared: Set<Id>,
  level: Id?,
) {
  require entails(a, a_degree, b, b_degree)
  claim every id: Id {
    if contends(a, compared, level, id, a_degree) { contends(b, compared, level, id, b_degree) }
  }

  if level is some(parent) {
    referral_carries_over(a, a_degree, b, b_degree, compared)

    // The named contenders carry over directly.
    named_contender_carries_over(a, a_degree, b, b_degree, compared, parent)

    // A catch-all needs there to be none of them, so for its sake they're carried the other way.
    named_contender_carries_over(b, b_degree.flipped(), a, a_degree.flipped(), compared, parent)
  } else {
    passage_carries_over(a, a_degree, b, b_degree, compared)
  }
}

proof fn never_both(subject: Subject, condition: Condition, terms: Map<Text, TermId>) {
  claim not (subject.settles(condition, terms, true) and subject.settles(condition, terms, false))
}

pub proof fn sure_is_possible(inquiry: Inquiry) {
  claim entails(inquiry, :surely, inquiry, :perhaps)

  prove every clause: Clause {
    not (inquiry.subject.shows(clause, true) and inquiry.subject.shows(clause, false))
  } by {
    never_both(inquiry.subject, clause.condition, clause.terms)
  }
}

pub spec fn knows_more(more: Inquiry, less: Inquiry) -> Bool {
  identical(more.tree, less.tree)
    and more.start == less.start
    and more.subject.shows_all_of(less.subject)
    and more.subject.item.tells_all_of(less.subject.item)
    and adds_tie_breakers(less.tree, more.precedences, less.precedences)
}

// A rank or a share that this list uses is the same in both, once it's known.
spec fn keeps_scores(less: Inquiry, more: Inquiry, list: [TieBreaker], id: Id) -> Bool {
  (if list.has(:rank) { rank_of(more, id) == rank_of(less, id) })
    and if list.has(:share) and has_share(less, id) {
      has_share(more, id) and share_of(more, id) == share_of(less, id)
    }
}

proof fn scores_stay(less: Inquiry, more: Inquiry, id: Id) {
  require knows_more(more, less), id < less.tree.entries.size
  claim keeps_scores(less, more, list_for(less, id), id)
  claim list_for(less, id).is_prefix_of(list_for(more, id))

  prove if list_for(less, id).has(:share) { names_in_share(more, id) == names_in_share(less, id) }
}

proof fn favoring_stays(
  less: Inquiry,
  more: Inquiry,
  list: [TieBreaker],
  longer: [TieBreaker],
  a: Id,
  b: Id,
) {
  require list.is_prefix_of(longer),
    keeps_scores(less, more, list, a),
    keeps_scores(less, more, list, b)
  decreases list.size
  claim if favoring(less, list, a, b) is not none { favoring(more, longer, a, b) is not none }

  if list.size > 0 { favoring_stays(less, more, list[1..], longer[1..], a, b) }
}

proof fn defeats_stay(less: Inquiry, more: Inquiry, winner: Id) {
  require knows_more(more, less)
  claim every loser: Id {
    if defeats(less, winner, loser) { defeats(more, winner, loser) }
  }

  prove every a: Id {
    every b: Id {
      if outranks(less, a, b) { outranks(more, a, b) }
    }
  } by {
    scores_stay(less, more, a)
    scores_stay(less, more, b)
    favoring_stays(less, more, list_for(less, a), list_for(more, a), a, b)
  }
}

proof fn winner_stays(less: Inquiry, more: Inquiry, compared: Set<Id>, level: Id?, id: Id) {
  require knows_more(more, less), wins(less, compared, level, id)
  claim wins(more, compared, level, id) and contends(more, compared, level, id, :perhaps)
  claim every other: Id {
    if wins(more, compared, level, other) { other == id }
  }

  sure_is_possible(more)
  contender_carries_over(less, :surely, more, :surely, compared, level)
  contender_carries_over(more, :perhaps, less, :perhaps, compared, level)
  contender_carries_over(more, :surely, more, :perhaps, compared, level)
  defeats_stay(less, more, id)
  prove every other: Id {
    if wins(more, compared, level, other) { other == id }
  } by {
    defeat_is_one_way(more, id, other)
  }
}

proof fn circle_carries_over(
  a: Inquiry,
  a_degree: Degree,
  b: Inquiry,
  b_degree: Degree,
  compared: Set<Id>,
  level: Id?,
) {
  require entails(a, a_degree, b, b_degree)
  claim if starts_circle(a, compared, level, a_degree) {
    starts_circle(b, compared, level, b_degree)
  }

  passage_carries_over(a, a_degree, b, b_degree, compared)

  // A catch-all starts a circle only if it gets its turn, so its rivals are carried the other way.
  if level is some(parent) {
    named_contender_carries_over(b, b_degree.flipped(), a, a_degree.flipped(), compared, parent)
  }
}

proof fn move_stays(less: Inquiry, more: Inquiry, compared: Set<Id>, level: Id?, id: Id) {
  require knows_more(more, less), moves_to(less, compared, level, id)
  claim moves_to(more, compared, level, id) and not starts_circle(more, compared, level, :surely)

  winner_stays(less, more, compared, level, id)
  sure_is_possible(more)
  circle_carries_over(more, :surely, more, :perhaps, compared, level)
  circle_carries_over(more, :perhaps, less, :perhaps, compared, level)
}

// The two walks go the same way, for as long as they both go on.
proof fn walks_agree(
  less: Inquiry,
  first: Walk,
  more: Inquiry,
  second: Walk,
  from: Id,
  position: Size,
) {
  require knows_more(more, less),
    is_descent(less, from, first.steps),
    is_descent(more, from, second.steps)
  require position < first.steps.size and position < second.steps.size
  decreases position
  claim every i in 0..position + 1 { first.steps[i].under == second.steps[i].under }
  claim identical(first.steps[position].compared, second.steps[position].compared)

  maps_go_by_entries()
  if position > 0 {
    walks_agree(less, first, more, second, from, position - 1)
    before = first.steps[position - 1]
    winner_stays(less, more, before.compared, before.under, first.steps[position].under)
  }

  prove first.steps[position].under == second.steps[position].under
  prove first.steps[position].compared.keys() == second.steps[position].compared.keys()
}

pub proof fn code_stays(less: Inquiry, first: Walk, more: Inquiry, second: Walk, from: Id) {
  require knows_more(more, less), is_walk_of(less, from, first), is_walk_of(more, from, second)
  claim if first.outcome is :filed(_) { second.outcome == first.outcome }

  last = min(first.steps.size, second.steps.size) - 1
  walks_agree(less, first, more, second, from, last)
  if first.steps[last].chosen is some(id) {
    winner_stays(less, more, first.steps[last].compared, first.steps[last].under, id)
    move_stays(less, more, first.steps[last].compared, first.steps[last].under, id)
  }
}

// If the item got to a heading on its way to the start, it gets to the same one.
pub proof fn end_stays(less: Inquiry, first: End, more: Inquiry, second: End) {
  require knows_more(more, less), is_end_of(less, first), is_end_of(more, second)
  claim if first is :at(_) { second == first }

  if first is :at(id) {
    winner_stays(less, more, Set(), none, id)
    move_stays(less, more, Set(), none, id)
  }
}

pub proof fn code_stays_from_start(
  less: Inquiry,
  first_end: End,
  first: Walk,
  more: Inquiry,
  second_end: End,
  second: Walk,
) {
  require knows_more(more, less), is_end_of(less, first_end), is_end_of(more, second_end)
  require is_walk_on(less, first_end, first), is_walk_on(more, second_end, second)
  claim if first.outcome is :filed(_) { second.outcome == first.outcome }

  end_stays(less, first_end, more, second_end)
  if first_end is :at(id) and less.tree.has_subheadings(id) {
    code_stays(less, first, more, second, id)
  }
}
