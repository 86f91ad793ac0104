// Why settling one term leaves those before it settled, and why more facts unsettle none.

part of glossary

spec fn agree_on(a: Subject, b: Subject, id: TermId) -> Bool {
  id < a.terms.size
    and id < b.terms.size
    and (a.terms[id] is :yes) == (b.terms[id] is :yes)
    and (a.terms[id] is :no) == (b.terms[id] is :no)
    and every fact: Fact { a.terms[id].awaits(fact) == b.terms[id].awaits(fact) }
}

proof fn settles_alike(a: Subject, b: Subject, condition: Condition, terms: Map<Text, TermId>) {
  require identical(a.item, b.item), every _, id in terms { agree_on(a, b, id) }
  claim a.settles(condition, terms, true) == b.settles(condition, terms, true)
    and a.settles(condition, terms, false) == b.settles(condition, terms, false)
}

proof fn hangs_alike(a: Subject, b: Subject, condition: Condition, terms: Map<Text, TermId>) {
  require identical(a.item, b.item), every _, id in terms { agree_on(a, b, id) }
  claim every fact: Fact {
    a.hangs_on(condition, terms, fact) == b.hangs_on(condition, terms, fact)
  }

  settles_alike(a, b, condition, terms)
  if condition is :all_of(parts) | :any_of(parts) | :none_of(parts) {
    prove every part in parts {
      every fact: Fact {
        a.hangs_on(part, terms, fact) == b.hangs_on(part, terms, fact)
      }
    } by {
      hangs_alike(a, b, part, terms)
    }
  }
}

spec fn keeps_term(less: Subject, more: Subject, id: TermId) -> Bool {
  id >= less.terms.size
    or less.terms[id] is :unknown(_)
    or id < more.terms.size
      and (less.terms[id] is :yes) == (more.terms[id] is :yes)
      and more.terms[id] is not :unknown(_)
}

proof fn stays_settled(
  less: Subject,
  more: Subject,
  condition: Condition,
  terms: Map<Text, TermId>,
) {
  require more.item.tells_all_of(less.item), every _, id in terms { keeps_term(less, more, id) }
  claim (if less.settles(condition, terms, true) { more.settles(condition, terms, true) })
    and (if less.settles(condition, terms, false) { more.settles(condition, terms, false) })
}

proof fn Glossary.terms_stay_settled(self, less: Subject, more: Subject, count: Size) {
  require more.item.tells_all_of(less.item),
    @has_settled(less),
    @has_settled(more),
    count <= @order.size
  decreases count
  claim every id in @order[..count] { keeps_term(less, more, id) }

  if count > 0 {
    @terms_stay_settled(less, more, count - 1)
    meaning = @terms[@order[count - 1]].meaning
    stays_settled(less, more, meaning.condition, meaning.terms)
  }
}

pub proof fn Glossary.more_facts_show_more(self, less: Subject, more: Subject) {
  require more.item.tells_all_of(less.item), @has_settled(less), @has_settled(more)
  claim more.shows_all_of(less)

  @terms_stay_settled(less, more, @order.size)
  prove every id: TermId { keeps_term(less, more, id) }
  prove every clause: Clause {
    (if less.shows(clause, true) { more.shows(clause, true) })
      and (if less.shows(clause, false) { more.shows(clause, false) })
  } by {
    stays_settled(less, more, clause.condition, clause.terms)
  }
}
