// Items, and the conditions that a scheme tests them against.

import json { Json }
import ./truth { Degree, Fact, Truth, both, either, known, lacking, opposite }

// Numbers are exact, so that an item at a threshold is always on the same side of it.
pub type Number = Decimal(6)

// What's known about the thing to be filed. A fact that's left out is unknown, and not false.
pub data Item {
  flags: Map<Text, Bool> = Map(),
  words: Map<Text, Text> = Map(),
  numbers: Map<Text, Number> = Map(),
}

pub Item is Json

pub fn Item.flag(take self, name: Str, value: Bool) -> Item {
  @flags[name] = value
  self
}

pub fn Item.word(take self, name: Str, value: Str) -> Item {
  @words[name] = value
  self
}

pub fn Item.number(take self, name: Str, value: Number) -> Item {
  @numbers[name] = value
  self
}

// This item gives every fact that the other does, with the same value.
pub spec fn Item.tells_all_of(self, other: Item) -> Bool {
  (every name, value in other.flags { @flags.get(name) == value })
    and (every name, value in other.words { @words.get(name) == value })
    and (every name, value in other.numbers { @numbers.get(name) == value })
}

pub type Comparison = under | at_most | exactly | at_least | over

// The first three test the item's fact of that name. A word has to be one of those listed.
pub type Condition =
  | flag(Text)
  | word(Text, List<Text>)
  | number(Text, Comparison, Number)
  | term(Text)
  | all_of(List<Condition>)
  | any_of(List<Condition>)
  | none_of(List<Condition>)

pub type TermId = Size

// A condition, with the definition that each of its terms has in the place where it's written.
pub data Clause { condition: Condition, terms: Map<Text, TermId> = Map() }

// An item, and whether each of a scheme's defined terms is true of it.
pub data Subject { item: read Item, terms: List<Truth> }

pub spec fn mentions(condition: Condition, term: Text) -> Bool {
  match condition {
    :flag(_) | :word(_, _) | :number(_, _, _) => false
    :term(name) => name == term
    :all_of(parts) | :any_of(parts) | :none_of(parts) => any part in parts { mentions(part, term) }
  }
}

pub fn terms_in(condition: Condition) -> List<Text> {
  claim every name: Text { result.has(name) == mentions(condition, name) }

  match condition {
    :flag(_) | :word(_, _) | :number(_, _, _) => []
    :term(name) => [name]
    :all_of(parts) | :any_of(parts) | :none_of(parts) => parts.flat_map(part => terms_in(part))
  }
}

fn Comparison.accepts(self, value: Number, limit: Number) -> Bool {
  match self {
    :under => value < limit
    :at_most => value <= limit
    :exactly => value == limit
    :at_least => value >= limit
    :over => value > limit
  }
}

pub fn Subject.meets(self, clause: Clause) -> Truth { @evaluate(clause.condition, clause.terms) }

pub fn Subject.evaluate(self, condition: Condition, terms: Map<Text, TermId>) -> Truth {
  claim (result is :yes) == @settles(condition, terms, true)
  claim (result is :no) == @settles(condition, terms, false)
  claim every fact: Fact { result.awaits(fact) == @hangs_on(condition, terms, fact) }

  match condition {
    :flag(name) => known(@item.flags.get(name) else return lacking(:flag(name)))
    :word(name, choices) => {
      word = @item.words.get(name) else return lacking(:word(name))
      known(choices.has(word))
    }
    :number(name, comparison, limit) => {
      number = @item.numbers.get(name) else return lacking(:number(name))
      known(comparison.accepts(number, limit))
    }
    :term(name) => @terms[terms.get(name) else panic("a clause has each of its terms")]
    :all_of(parts) => {
      var all: Truth = :yes
      for done, part in parts {
        invariant every fact: Fact {
          all.awaits(fact)
            == (all is not :no and any each in parts[..done] { @hangs_on(each, terms, fact) })
        }

        all = both(all, @evaluate(part, terms))
      }

      all
    }
    :any_of(parts) | :none_of(parts) => {
      var some_part: Truth = :no
      for done, part in parts {
        invariant (some_part is :yes) == any each in parts[..done] { @settles(each, terms, true) }
        invariant (some_part is :no) == every each in parts[..done] { @settles(each, terms, false) }
        invariant every fact: Fact {
          some_part.awaits(fact)
            == (some_part is not :yes
              and any each in parts[..done] { @hangs_on(each, terms, fact) })
        }

        some_part = either(some_part, @evaluate(part, terms))
      }

      if condition is :any_of(_) { some_part } else { opposite(some_part) }
    }
  }
}

// Whether what's known of the item shows that a clause is true, or that it's false.
pub spec fn Subject.shows(self, clause: Clause, answer: Bool) -> Bool {
  @settles(clause.condition, clause.terms, answer)
}

pub spec fn Subject.shows_all_of(self, other: Subject) -> Bool {
  every clause: Clause {
    (if other.shows(clause, true) { @shows(clause, true) })
      and (if other.shows(clause, false) { @shows(clause, false) })
  }
}

pub spec fn Subject.allows(self, clause: Clause, answer: Bool, degree: Degree) -> Bool {
  if degree is :surely { @shows(clause, answer) } else { not @shows(clause, not answer) }
}

pub spec fn Subject.settles(
  self,
  condition: Condition,
  terms: Map<Text, TermId>,
  answer: Bool,
) -> Bool {
  match condition {
    :flag(name) => @item.flags.get(name) is some(flag) and flag == answer
    :word(name, choices) => @item.words.get(name) is some(word) and choices.has(word) == answer
    :number(name, comparison, limit) => @item.numbers.get(name) is some(number)
      and answer
        == if number < limit {
          comparison is :under | :at_most
        } else if number > limit {
          comparison is :over | :at_least
        } else {
          comparison is :at_most | :exactly | :at_least
        }
    :term(name) => terms.get(name) is some(id)
      and id < @terms.size
      and if answer { @terms[id] is :yes } else { @terms[id] is :no }
    :all_of(parts) if answer => every part in parts { @settles(part, terms, true) }
    :all_of(parts) => any part in parts { @settles(part, terms, false) }
    :any_of(parts) if answer => any part in parts { @settles(part, terms, true) }
    :any_of(parts) => every part in parts { @settles(part, terms, false) }
    :none_of(parts) if answer => every part in parts { @settles(part, terms, false) }
    :none_of(parts) => any part in parts { @settles(part, terms, true) }
  }
}

// Whether a condition is open, and this fact is missing from a part of it that's still open.
pub spec fn Subject.hangs_on(
  self,
  condition: Condition,
  terms: Map<Text, TermId>,
  fact: Fact,
) -> Bool {
  match condition {
    :flag(name) => fact == :flag(name) and not @item.flags.has(name)
    :word(name, _) => fact == :word(name) and not @item.words.has(name)
    :number(name, _, _) => fact == :number(name) and not @item.numbers.has(name)
    :term(name) => terms.get(name) is some(id) and id < @terms.size and @terms[id].awaits(fact)
    :all_of(parts) | :any_of(parts) | :none_of(parts) => not @settles(condition, terms, true)
      and not @settles(condition, terms, false)
      and any part in parts { @hangs_on(part, terms, fact) }
  }
}

pub spec fn Subject.needs(self, clause: Clause, fact: Fact) -> Bool {
  @hangs_on(clause.condition, clause.terms, fact)
}
