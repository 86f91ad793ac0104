// Works out which definition each use of a term refers to.

part proofs/glossary

import graph { Graph }
import ./conditions { Clause, Condition, Item, Subject, TermId, mentions, terms_in }
import ./outline { Definition, Place, SchemeError }
import ./tree { Id, lies_within, root }
import ./truth { Fact }

// The part of a scheme that's at or beneath one heading, or the whole scheme for the root.
pub data Branch { parent: Id, code: Text?, definitions: read List<Definition> }

// A term's name, in one branch.
pub data Site { at: Id, name: Text }

// The code is that of the heading which defines the term, or none for the whole scheme.
pub data Term { site: Site, code: Text?, meaning: Clause }

pub type Glossary { pub readonly terms: List<Term>, order: List<TermId> }
  // Each term is in `order`, after those that its meaning uses.
  claim every id in 0..@terms.size { @order.has(id) }
  claim every position, id in @order {
    id < @terms.size and every _, used in @terms[id].meaning.terms { @order[..position].has(used) }
  }

// The term is true, false or waiting for facts, just as its definition is.
pub spec fn Glossary.is_settled(self, subject: Subject, id: TermId) -> Bool {
  id < @terms.size
    and id < subject.terms.size
    and (subject.terms[id] is :yes) == subject.shows(@terms[id].meaning, true)
    and (subject.terms[id] is :no) == subject.shows(@terms[id].meaning, false)
    and every fact: Fact {
      subject.terms[id].awaits(fact) == subject.needs(@terms[id].meaning, fact)
    }
}

pub spec fn Glossary.has_settled(self, subject: Subject) -> Bool {
  subject.terms.size == @terms.size and every id in 0..@terms.size { @is_settled(subject, id) }
}

pub spec fn Glossary.sites(self) -> [Site] { @terms.map(term => term.site) }

// The terms of this branch are these definitions, no more and no fewer.
pub spec fn Glossary.defines(self, at: Id, definitions: [Definition]) -> Bool {
  opaque

  (every written in definitions {
    any term in @terms { term.site.at == at and term.is_written_as(written) }
  })
    and every term in @terms {
      if term.site.at == at {
        any written in definitions { term.is_written_as(written) }
      }
    }
}

pub spec fn Term.is_written_as(self, written: Definition) -> Bool {
  @site.name == written.term and identical(@meaning.condition, written.means)
}

// The terms inside each definition mean what they do where it's written.
pub spec fn Glossary.has_bound_meanings(self, parents: [Id]) -> Bool {
  every id, term in @terms { is_bound(parents, @sites(), term.meaning, term.site.at, id) }
}

// The definition `id` has the name that's used, and is at or above the place of use. A definition
// isn't in force inside itself.
pub spec fn is_in_force(
  parents: [Id],
  sites: [Site],
  use: Site,
  defining: TermId?,
  id: TermId,
) -> Bool {
  id < sites.size
    and id != defining
    and sites[id].name == use.name
    and lies_within(parents, use.at, sites[id].at)
}

// Any other definition that's in force is further up.
pub spec fn is_nearest(
  parents: [Id],
  sites: [Site],
  use: Site,
  defining: TermId?,
  id: TermId,
) -> Bool {
  is_in_force(parents, sites, use, defining, id) and every other in 0..sites.size {
    if other != id and is_in_force(parents, sites, use, defining, other) {
      sites[other].at != sites[id].at and lies_within(parents, sites[id].at, sites[other].at)
    }
  }
}

// Each term that the clause uses is tied to its nearest definition.
pub spec fn is_bound(
  parents: [Id],
  sites: [Site],
  clause: Clause,
  at: Id,
  defining: TermId?,
) -> Bool {
  opaque

  (every name: Text {
    if mentions(clause.condition, name) { clause.terms.has(name) }
  })
    and every name, id in clause.terms {
      is_nearest(parents, sites, Site { at, name }, defining, id)
    }
}

// Settles every term once, since terms that build on one another would otherwise be worked out an
// exponential number of times.
pub fn Glossary.subject(self, item: Item) -> Subject {
  claim identical(result.item, item) and @has_settled(result)

  var subject = Subject { item, terms: List.filled(@terms.size, :unknown(Set())) }
  for done, id in @order {
    invariant every earlier in @order[..done] { @is_settled(subject, earlier) }

    spec before = subject
    subject.terms[id] = subject.meets(@terms[id].meaning)
    prove every used in @order[..done] { agree_on(before, subject, used) }
    prove every each in @order[..done + 1] { @is_settled(subject, each) } by {
      settles_alike(before, subject, @terms[each].meaning.condition, @terms[each].meaning.terms)
      hangs_alike(before, subject, @terms[each].meaning.condition, @terms[each].meaning.terms)
    }
  }

  subject
}

// A definition, and the branch that it's written in.
type Defined { site: Site, means: read Condition }

// The branches are indexed by Id, and the definitions by TermId.
pub type Scopes { pub readonly branches: [Branch], defined: List<Defined>, ids: Map<Site, TermId> }
  claim every site, id in @ids { id < @defined.size and @defined[id].site == site }
  claim every id, each in @defined { @ids.get(each.site) == id }
  claim every id in 1..@branches.size { @branches[id].parent < id }
  claim has_every_definition(@branches, @defined) and are_written(@branches, @defined)

spec fn has_every_definition(branches: [Branch], defined: [Defined]) -> Bool {
  every at, branch in branches {
    every written in branch.definitions { lists(defined, at, written) }
  }
}

spec fn lists(defined: [Defined], at: Id, written: Definition) -> Bool {
  any each in defined {
    each.site.at == at and each.site.name == written.term and identical(each.means, written.means)
  }
}

spec fn are_written(branches: [Branch], defined: [Defined]) -> Bool {
  every each in defined {
    each.site.at < branches.size and any written in branches[each.site.at].definitions {
      each.site.name == written.term and identical(each.means, written.means)
    }
  }
}

pub spec fn Scopes.parents(self) -> [Id] { @branches.map(branch => branch.parent) }

pub spec fn Scopes.sites(self) -> [Site] { @defined.map(each => each.site) }

pub fn Scopes.new(branches: [Branch]) -> Scopes {
  proved require every id in 1..branches.size { branches[id].parent < id }
  claim if succeeds { identical(result.branches, branches) }

  var defined = List<Defined>(), ids = Map<Site, TermId>()
  for at, branch in branches {
    invariant every site, id in ids { id < defined.size and defined[id].site == site }
    invariant has_every_definition(branches[..at], defined) and are_written(branches, defined)

    for done, definition in branch.definitions {
      invariant every id, each in defined { ids.get(each.site) == id }
      invariant has_every_definition(branches[..at], defined) and are_written(branches, defined)
      invariant every written in branch.definitions[..done] { lists(defined, at, written) }

      site = Site { at, name: definition.term }
      if ids.has(site) {
        fail SchemeError.repeated_term(Place { term: site.name, code: branch.code })
      }

      ids[site] = defined.size
      defined.push(Defined { site, means: definition.means })
    }
  }

  Scopes { branches, defined, ids }
}

// Finds the nearest definition of a name, apart from the one that's being written.
fn Scopes.find(self, name: Str, from: Id, defining: TermId?) -> TermId? {
  claim if result is some(id) {
    is_nearest(@parents(), @sites(), Site { at: from, name }, defining, id)
  }

  claim if result is none {
    every id in 0..@defined.size {
      not is_in_force(@parents(), @sites(), Site { at: from, name }, defining, id)
    }
  }

  var at = from
  loop {
    invariant every above: Id {
      if lies_within(@parents(), at, above) { lies_within(@parents(), from, above) }
    }

    invariant every id in 0..@defined.size {
      if is_in_force(@parents(), @sites(), Site { at: from, name }, defining, id) {
        lies_within(@parents(), at, @defined[id].site.at)
      }
    }

    if @ids.get(Site { at, name }) is some(term) and term != defining { return term }
    if at == root { return none }
    at = @branches[at].parent
  }
}

// Ties a condition's terms to the definitions that are in force at a heading.
pub fn Scopes.bind(self, condition: Condition, at: Id, defining: TermId? = none) -> Clause {
  claim if succeeds {
    identical(result.condition, condition) and is_bound(@parents(), @sites(), result, at, defining)
  }

  var terms = Map<Text, TermId>()
  names = terms_in(condition)
  for done, name in names {
    invariant every earlier in names[..done] { terms.has(earlier) }

    terms[name] = @find(name, at, defining)
      else fail SchemeError.undefined_term(Place { term: name, code: @branches[at].code })
  }

  Clause { condition, terms }
}

pub fn Scopes.glossary(self) -> Glossary {
  claim if succeeds {
    result.sites() == @sites() and result.has_bound_meanings(@parents())
  }

  claim if succeeds {
    every at, branch in @branches { result.defines(at, branch.definitions) }
  }

  claim if succeeds {
    every term in result.terms {
      term.site.at < @branches.size and term.code == @branches[term.site.at].code
    }
  }

  var terms = List<Term>()
  for id, Defined { site, means } in @defined {
    invariant terms.size == id
    invariant every earlier, term in terms {
      term.site == @defined[earlier].site
        and identical(term.meaning.condition, @defined[earlier].means)
        and term.code == @branches[term.site.at].code
        and is_bound(@parents(), @sites(), term.meaning, term.site.at, earlier)
    }

    meaning = @bind(means, site.at, defining: id)
    terms.push(Term { site, code: @branches[site.at].code, meaning })
  }

  ordered(terms)
}

fn ordered(take terms: List<Term>) -> Glossary {
  claim if succeeds { identical(result.terms, old terms) }

  var edges = List<(Int, Int)>()
  for id, term in terms {
    invariant every user in 0..id {
      every _, used in terms[user].meaning.terms { edges.has((user, used)) }
    }

    for _, used in term.meaning.terms { edges.push((id, used)) }
  }

  dependencies = Graph.from_edges(terms.size, edges) else panic("terms use only one another")
  order = dependencies.reverse_toposort() catch cycle {
    places = cycle.nodes.map(id => Place { term: terms[id].site.name, code: terms[id].code })
    fail SchemeError.circular_terms(places)
  }

  Glossary { terms, order: order.map(id => TermId(id)) }
}
