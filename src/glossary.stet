// Works out which definition each use of a term refers to.

import graph { Graph }
import ./conditions { Clause, Condition, Item, Subject, TermId, terms_in }
import ./outline { Definition, Place, SchemeError }
import ./tree { Id, root }

// The part of a scheme that's at or beneath one heading, or the whole scheme for the root.
pub data Branch { parent: Id, code: Text?, definitions: read List<Definition> }

// The code is that of the heading which defines the term, or none for the whole scheme.
pub data Term { name: Text, code: Text?, meaning: Clause }

// Each term is in `order` after those that its meaning uses.
pub data Glossary { terms: List<Term>, order: List<TermId> }

// Settles every term once, since terms that build on one another would otherwise be worked out an
// exponential number of times.
pub fn Glossary.subject(self, item: Item) -> Subject {
  var subject = Subject { item, terms: List.filled(@terms.size, :unknown(Set())) }
  for id in @order { subject.terms[id] = subject.meets(@terms[id].meaning) }
  subject
}

// The branches are indexed by Id.
pub type Scopes { branches: [Branch], ids: Map<(Id, Text), TermId> }

pub fn Scopes.new(branches: [Branch]) -> Scopes {
  var ids = Map<(Id, Text), TermId>()
  for id, branch in branches {
    for definition in branch.definitions {
      key: (Id, Text) = (id, definition.term)
      if ids.has(key) {
        fail SchemeError.repeated_term(Place { term: key.1, code: branch.code })
      }

      ids[key] = ids.size
    }
  }

  Scopes { branches, ids }
}

// Finds the nearest definition of a name, apart from the one that's being written.
fn Scopes.find(self, name: Str, from: Id, defining: TermId?) -> TermId? {
  var at = from
  loop {
    if @ids.get((at, Text(name))) is some(term) and term != defining { return term }
    if at == root { return none }
    at = @branches[at].parent
  }
}

// Ties a condition's terms to the definitions that are in force at a heading.
pub fn Scopes.bind(self, condition: Condition, at: Id, defining: TermId? = none) -> Clause {
  var terms = Map<Text, TermId>()
  for name in terms_in(condition) {
    terms[name] = @find(name, at, defining)
      else fail SchemeError.undefined_term(Place { term: name, code: @branches[at].code })
  }

  Clause { condition, terms }
}

pub fn Scopes.glossary(self) -> Glossary {
  var terms = List<Term>()
  for id, branch in @branches {
    for definition in branch.definitions {
      meaning = @bind(definition.means, id, defining: terms.size)
      terms.push(Term { name: definition.term, code: branch.code, meaning })
    }
  }

  dependencies = Graph.of_lists(terms.map(term => term.meaning.terms.map((_, id) => Int(id))))
  order = dependencies.reverse_toposort() catch cycle {
    places = cycle.nodes.map(id => Place { term: terms[id].name, code: terms[id].code })
    fail SchemeError.circular_terms(places)
  }

  Glossary { terms, order: order.map(id => TermId(id)) }
}
