// Why settling one term leaves those before it settled.

part of glossary

spec fn agree_on(a: Subject, b: Subject, id: TermId) -> Bool {
  id < a.terms.size
    and id < b.terms.size
    and (a.terms[id] is :yes) == (b.terms[id] is :yes)
    and (a.terms[id] is :no) == (b.terms[id] is :no)
    and every fact: Fact { a.terms[id].awaits(fact) == b.terms[id].awaits(fact) }
}

proof fn settles_alike(a: Subject, b: Subject, condition: Condition, terms: Map<Text, TermId>) {
  require identical(a.item, b.item), every _, id in terms { agree_on(a, b, id) }
  claim a.settles(condition, terms, true) == b.settles(condition, terms, true)
    and a.settles(condition, terms, false) == b.settles(condition, terms, false)
}

proof fn hangs_alike(a: Subject, b: Subject, condition: Condition, terms: Map<Text, TermId>) {
  require identical(a.item, b.item), every _, id in terms { agree_on(a, b, id) }
  claim every fact: Fact {
    a.hangs_on(condition, terms, fact) == b.hangs_on(condition, terms, fact)
  }

  settles_alike(a, b, condition, terms)
  if condition is :all_of(parts) | :any_of(parts) | :none_of(parts) {
    prove every part in parts {
      every fact: Fact {
        a.hangs_on(part, terms, fact) == b.hangs_on(part, terms, fact)
      }
    } by {
      hangs_alike(a, b, part, terms)
    }
  }
}
