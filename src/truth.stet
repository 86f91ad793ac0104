// Logic with a third value, for questions that an item's facts don't settle.

import json { Json }

// Names something that an item can say about itself. Each kind has its own names, so a weight that
// was given as a word is reported as a missing number, and doesn't rule anything out.
pub type Fact = flag(Text) | word(Text) | number(Text)

pub Fact is Json

Fact is Shown {
  fn text(self) -> Text {
    match self {
      :flag(name) => "the flag {name}"
      :word(name) => "the word {name}"
      :number(name) => "the number {name}"
    }
  }
}

// An unknown answer holds the facts that it's waiting for.
pub type Truth = yes | no | unknown(Set<Fact>)

// Claims speak of what the facts show, and of what they leave possible.
pub type Degree = surely | perhaps

// Something is surely false if it isn't even perhaps true, and the other way round.
pub spec fn Degree.flipped(self) -> Degree {
  if self is :surely { :perhaps } else { :surely }
}

pub spec fn Truth.holds(self, degree: Degree) -> Bool {
  if degree is :surely { self is :yes } else { self is not :no }
}

pub spec fn Truth.awaits(self, fact: Fact) -> Bool { self is :unknown(facts) and facts.has(fact) }

pub fn known(is_true: Bool) -> Truth {
  if is_true { :yes } else { :no }
}

pub fn lacking(take fact: Fact) -> Truth { :unknown(Set.of([fact])) }

pub fn opposite(take truth: Truth) -> Truth {
  match take truth {
    :yes => :no
    :no => :yes
    :unknown(facts) => :unknown(facts)
  }
}

pub fn both(take first: Truth, take second: Truth) -> Truth {
  claim (result is :yes) == (old first is :yes and old second is :yes)
  claim (result is :no) == (old first is :no or old second is :no)
  claim every fact: Fact {
    result.awaits(fact)
      == (result is not :no and ((old first).awaits(fact) or (old second).awaits(fact)))
  }

  if second is :no { return :no }
  match take first {
    :yes => second
    :no => :no
    :unknown(facts) => {
      var missing = facts
      if second is :unknown(more) { missing.add_all(more) }
      :unknown(missing)
    }
  }
}

pub fn either(take first: Truth, take second: Truth) -> Truth {
  opposite(both(opposite(first), opposite(second)))
}
