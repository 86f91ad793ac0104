// Works out which definition each use of a term refers to.

part proofs/glossary

import graph { Graph }
import ./conditions { Clause, Condition, Item, Subject, TermId, terms_in }
import ./outline { Definition, Place, SchemeError }
import ./tree { Id, root }
import ./truth { Fact }

// The part of a scheme that's at or beneath one heading, or the whole scheme for the root.
pub data Branch { parent: Id, code: Text?, definitions: read List<Definition> }

// The code is that of the heading which defines the term, or none for the whole scheme.
pub data Term { name: Text, code: Text?, meaning: Clause }

pub type Glossary { pub readonly terms: List<Term>, order: List<TermId> }
  // Each term is in `order`, after those that its meaning uses.
  claim every id in 0..@terms.size { @order.has(id) }
  claim every position, id in @order {
    id < @terms.size and every _, used in @terms[id].meaning.terms { @order[..position].has(used) }
  }

// The term is true, false or waiting for facts, just as its definition is.
pub spec fn Glossary.is_settled(self, subject: Subject, id: TermId) -> Bool {
  id < @terms.size
    and id < subject.terms.size
    and (subject.terms[id] is :yes) == subject.shows(@terms[id].meaning, true)
    and (subject.terms[id] is :no) == subject.shows(@terms[id].meaning, false)
    and every fact: Fact {
      subject.terms[id].awaits(fact) == subject.needs(@terms[id].meaning, fact)
    }
}

pub spec fn Glossary.has_settled(self, subject: Subject) -> Bool {
  subject.terms.size == @terms.size and every id in 0..@terms.size { @is_settled(subject, id) }
}

// Settles every term once, since terms that build on one another would otherwise be worked out an
// exponential number of times.
pub fn Glossary.subject(self, item: Item) -> Subject {
  claim identical(result.item, item) and @has_settled(result)

  var subject = Subject { item, terms: List.filled(@terms.size, :unknown(Set())) }
  for done, id in @order {
    invariant identical(subject.item, item) and subject.terms.size == @terms.size
    invariant every earlier in @order[..done] { @is_settled(subject, earlier) }

    spec before = subject
    subject.terms[id] = subject.meets(@terms[id].meaning)
    prove every used in @order[..done] { agree_on(before, subject, used) }
    prove every each in @order[..done + 1] { @is_settled(subject, each) } by {
      prove every _, used in @terms[each].meaning.terms { @order[..done].has(used) }
      settles_alike(before, subject, @terms[each].meaning.condition, @terms[each].meaning.terms)
      hangs_alike(before, subject, @terms[each].meaning.condition, @terms[each].meaning.terms)
    }
  }

  subject
}

// The branches are indexed by Id.
pub type Scopes { branches: [Branch], ids: Map<(Id, Text), TermId> }

pub fn Scopes.new(branches: [Branch]) -> Scopes {
  var ids = Map<(Id, Text), TermId>()
  for id, branch in branches {
    for definition in branch.definitions {
      key: (Id, Text) = (id, definition.term)
      if ids.has(key) {
        fail SchemeError.repeated_term(Place { term: key.1, code: branch.code })
      }

      ids[key] = ids.size
    }
  }

  Scopes { branches, ids }
}

// Finds the nearest definition of a name, apart from the one that's being written.
fn Scopes.find(self, name: Str, from: Id, defining: TermId?) -> TermId? {
  var at = from
  loop {
    if @ids.get((at, Text(name))) is some(term) and term != defining { return term }
    if at == root { return none }
    at = @branches[at].parent
  }
}

// Ties a condition's terms to the definitions that are in force at a heading.
pub fn Scopes.bind(self, condition: Condition, at: Id, defining: TermId? = none) -> Clause {
  var terms = Map<Text, TermId>()
  for name in terms_in(condition) {
    terms[name] = @find(name, at, defining)
      else fail SchemeError.undefined_term(Place { term: name, code: @branches[at].code })
  }

  Clause { condition, terms }
}

pub fn Scopes.glossary(self) -> Glossary {
  var terms = List<Term>()
  for id, branch in @branches {
    for definition in branch.definitions {
      meaning = @bind(definition.means, id, defining: terms.size)
      terms.push(Term { name: definition.term, code: branch.code, meaning })
    }
  }

  ordered(terms)
}

fn ordered(take terms: List<Term>) -> Glossary {
  claim if succeeds { identical(result.terms, old terms) }

  var edges = List<(Int, Int)>()
  for id, term in terms {
    invariant every user in 0..id {
      every _, used in terms[user].meaning.terms { edges.has((user, used)) }
    }

    for _, used in term.meaning.terms { edges.push((id, used)) }
  }

  dependencies = Graph.from_edges(terms.size, edges) else panic("terms use only one another")
  order = dependencies.reverse_toposort() catch cycle {
    places = cycle.nodes.map(id => Place { term: terms[id].name, code: terms[id].code })
    fail SchemeError.circular_terms(places)
  }

  Glossary { terms, order: order.map(id => TermId(id)) }
}
