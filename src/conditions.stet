// Items, and the conditions that a scheme tests them against.

import ./truth { Truth, both, either, known, lacking, opposite }

// Numbers are exact, so that an item at a threshold is always on the same side of it.
pub type Number = Decimal(6)

// What's known about the thing to be filed. A fact that's left out is unknown, and not false.
pub data Item {
  flags: Map<Text, Bool> = Map(),
  words: Map<Text, Text> = Map(),
  numbers: Map<Text, Number> = Map(),
}

pub fn Item.flag(take self, name: Str, value: Bool) -> Item {
  @flags[name] = value
  self
}

pub fn Item.word(take self, name: Str, value: Str) -> Item {
  @words[name] = value
  self
}

pub fn Item.number(take self, name: Str, value: Number) -> Item {
  @numbers[name] = value
  self
}

pub type Comparison = under | at_most | exactly | at_least | over

// The first three test the item's fact of that name. A word has to be one of those listed.
pub type Condition =
  | flag(Text)
  | word(Text, List<Text>)
  | number(Text, Comparison, Number)
  | all_of(List<Condition>)
  | any_of(List<Condition>)
  | none_of(List<Condition>)

fn Comparison.accepts(self, value: Number, limit: Number) -> Bool {
  match self {
    :under => value < limit
    :at_most => value <= limit
    :exactly => value == limit
    :at_least => value >= limit
    :over => value > limit
  }
}

pub fn evaluate(condition: Condition, item: Item) -> Truth {
  match condition {
    :flag(name) => known(item.flags.get(name) else return lacking(:flag(name)))
    :word(name, choices) => {
      word = item.words.get(name) else return lacking(:word(name))
      known(choices.has(word))
    }
    :number(name, comparison, limit) => {
      number = item.numbers.get(name) else return lacking(:number(name))
      known(comparison.accepts(number, limit))
    }
    :all_of(parts) => {
      var all: Truth = :yes
      for part in parts { all = both(all, evaluate(part, item)) }
      all
    }
    :any_of(parts) | :none_of(parts) => {
      var some_part: Truth = :no
      for part in parts { some_part = either(some_part, evaluate(part, item)) }
      if condition is :any_of(_) { some_part } else { opposite(some_part) }
    }
  }
}
