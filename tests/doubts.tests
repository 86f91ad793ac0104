// A slow, plain account of one comparison, for items that may lack some facts. Like the model, it's
// written from README.md and NOTES.md, and calls nothing of the package's.

import filing { Condition, Definition, Fact, Referral }
import ./drawn { gives }
import ./model { Model, lineage, parent_of }

pub type Belief = yes | no | hangs_on(Set<Fact>)

fn Belief.facts(self) -> List<Fact> {
  if self is :hangs_on(facts) { facts.keys() } else { [] }
}

pub fn denied(belief: Belief) -> Belief {
  if belief is :yes { :no } else if belief is :no { :yes } else { belief }
}

pub fn all_of(parts: [Belief]) -> Belief {
  if parts.has(:no) { return :no }
  if parts.all(part => part is :yes) { return :yes }
  :hangs_on(Set.of(parts.flat_map(part => part.facts())))
}

pub fn any_of(parts: [Belief]) -> Belief { denied(all_of(parts.map(denied))) }

// The definition that a term has at a heading, and the code of the heading that gives it.
pub fn meaning(model: Model, term: Str, at: Str, defining: Str) -> (Definition, Text) {
  from = if term == defining { parent_of(at) } else { at }
  for code in reverse [Text("")] + lineage(from) {
    if model.definitions(code).first_where(each => each.term == term) is some(definition) {
      return (definition, code)
    }
  }

  panic("a drawn scheme defines each term")
}

pub fn belief(model: Model, condition: Condition, at: Str, defining: Str = "") -> Belief {
  fact: Fact = match condition {
    :flag(name) => :flag(name)
    :word(name, _) => :word(name)
    :number(name, _, _) => :number(name)
    :term(name) => {
      (definition, code) = meaning(model, name, at, defining)
      return belief(model, definition.means, code, defining: name)
    }
    :all_of(parts) => return all_of(parts.map(part => belief(model, part, at, defining)))
    :any_of(parts) => return any_of(parts.map(part => belief(model, part, at, defining)))
    :none_of(parts) => return denied(belief(model, :any_of(parts), at, defining))
  }

  if not gives(model.item, fact) { return :hangs_on(Set.of([fact])) }
  if model.holds(condition, at) { :yes } else { :no }
}

pub fn matches(model: Model, code: Str) -> Belief {
  if model.is_vouched_for(code) { return :yes }
  if model.heading(code).covers is :when(condition) { belief(model, condition, code) } else { :yes }
}

pub fn is_excluded(model: Model, code: Str) -> Belief {
  any_of(model.heading(code).notes.map(note => belief(model, note.excludes, code)))
}

pub fn fits(model: Model, code: Str) -> Belief {
  all_of([matches(model, code), denied(is_excluded(model, code))])
}

pub fn named_under(model: Model, parent: Str) -> List<Text> {
  model.children(parent).filter(child => child.covers is not :other).map(child => child.code)
}

// Whether a referral that gets as far as this catch-all counts as one to its parent.
pub fn goes_to_parent(model: Model, catch_all: Str) -> Belief {
  if model.compared.has(parent_of(catch_all)) { return :no }
  ways = named_under(model, parent_of(catch_all))
    .filter(named => not model.is_vouched_for(named))
    .flat_map(named => cross_references(model, named, matches(model, named)))
  leads_out = any_of(ways.filter(way => not way.code.starts_with(catch_all)).map(way => way.belief))
  next = model.next_on_way(parent_of(catch_all)) else return leads_out
  all_of([leads_out, is_excluded(model, next)])
}

// Whether the scheme has this referral, and it applies to the item.
pub fn applies(model: Model, referral: Referral) -> Belief {
  from = model.heading(referral.from)
  text = referral.note else {
    if from.covers is not :other { return :no }
    if referral.to == parent_of(from.code) { return goes_to_parent(model, from.code) }
    is_sibling = named_under(model, parent_of(from.code)).has(referral.to)
    return if is_sibling { fits(model, referral.to) } else { :no }
  }

  note =
    from.notes.first_where(note => note.text == text and note.see == referral.to) else return :no
  belief(model, note.excludes, from.code)
}

// One way for the item to get to a heading, and whether it does go that way.
pub data Way { code: Text, belief: Belief }

fn cross_references(model: Model, code: Str, gets_here: Belief) -> List<Way> {
  model.heading(code).notes.filter_map(note => Way {
    code: try note.see,
    belief: all_of([gets_here, belief(model, note.excludes, code)]),
  })
}

// Whether an item that's sent this way gets in, and where it may be turned aside to.
fn send(model: Model, way: Way) -> (Way, List<Way>) {
  var gets_here = copy way.belief, onward = List<Way>()
  for code in lineage(way.code) {
    if model.heading(code).covers is :other {
      goes_up = goes_to_parent(model, code)
      onward.push(Way { code: parent_of(code), belief: all_of([gets_here, goes_up]) })
      gets_here = all_of([gets_here, denied(goes_up)])
      named = named_under(model, parent_of(code))
      onward += named.map(to => Way { code: to, belief: all_of([gets_here, fits(model, to)]) })
      gets_here = all_of([gets_here] + named.map(to => denied(fits(model, to))))
    }

    onward += cross_references(model, code, gets_here)
    gets_here = all_of([gets_here, denied(is_excluded(model, code))])
  }

  (Way { code: way.code, belief: gets_here }, onward.filter(next => next.belief is not :no))
}

// These ways, and every way that follows from them.
fn followed(model: Model, first: [Way]) -> List<Way> {
  var sent = first.filter(way => way.belief is not :no), done = 0
  while sent.get(done) is some(way) {
    for next in send(model, way).1 { sent.push_unique(next) }
    done += 1
  }

  sent
}

// Where the item may come to rest, if it's offered to a heading. Every way is followed to its end.
fn offer(model: Model, offered: Way) -> List<Way> {
  stays = Way {
    ..offered,
    belief: all_of([offered.belief, denied(is_excluded(model, offered.code))]),
  }

  sent = followed(model, cross_references(model, offered.code, offered.belief))
  ([stays] + sent.map(way => send(model, way).0)).filter(end => end.belief is not :no)
}

// Whether the item is offered to a heading, when that's compared with its siblings.
pub fn gets_turn(model: Model, code: Str) -> Belief {
  if model.heading(code).covers is not :other { return matches(model, code) }
  ways = named_under(model, parent_of(code))
    .flat_map(named => offer(model, Way { code: named, belief: matches(model, named) }))
  denied(any_of(ways.filter(way => way.code != code).map(way => way.belief)))
}

fn to_start(model: Model) -> List<Way> { [Way { code: model.start, belief: :yes }] }

// Each way that the item may go from the comparison under a heading, or on its way to the start.
pub fn ways_from(model: Model, level: Str?) -> List<Way> {
  under = level else {
    sent = followed(model, to_start(model))
    return sent.map(way => send(model, way).0).filter(end => end.belief is not :no)
  }

  model.children(under)
    .flat_map(child => offer(model, Way { code: child.code, belief: gets_turn(model, child.code) }))
}

// Each way from this comparison to a heading that the item may be sent to again, and whether it's
// sure to be.
fn ways_into_rings(model: Model, level: Str?) -> List<(Way, Bool)> {
  first = if level is some(under) {
    model.children(under)
      .flat_map(child => cross_references(model, child.code, gets_turn(model, child.code)))
  } else {
    to_start(model)
  }

  followed(model, first).filter_map(way => {
    returns = followed(model, send(model, way).1).filter(later => later.code == way.code)
    if returns.is_empty() { none } else { (way, returns.any(later => later.belief is :yes)) }
  })
}

pub fn facts_of_rings(model: Model, level: Str?) -> List<Fact> {
  ways_into_rings(model, level).flat_map(((way, _)) => way.belief.facts())
}

pub fn has_certain_ring(model: Model, level: Str?) -> Bool {
  ways_into_rings(model, level).any(((_, is_certain)) => is_certain)
}

// The codes that could still take the item there, and the facts that they hang on.
pub fn open_question(model: Model, under: Str?) -> (Set<Text>, Set<Fact>) {
  ways = ways_from(model, under)
  certain = ways.filter(way => way.belief is :yes).map(way => way.code)
  live = ways.filter(way => not certain.any(code => model.beats(code, way.code)))
  var missing = live.filter(way => not certain.has(way.code)).flat_map(way => way.belief.facts())

  // If the item gets into the start, it's sent nowhere else, so the start has no duel on the way.
  rivals = live.filter(way => under is not none or way.code != model.start)
  for one in rivals {
    for another in rivals {
      if model.duel(one.code, another.code) is :stopped(numbers) { missing += numbers }
    }
  }

  (Set.of(live.map(way => way.code)), Set.of(missing + facts_of_rings(model, under)))
}
