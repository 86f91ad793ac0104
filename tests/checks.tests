// What the drawn tests check of a ruling, whether it's from the top or from a start.

import filing { Item, Outcome, Referral, Ruling }
import ./doubts { all_of, applies, belief, matches, named_under }
import ./drawn { gives }
import ./model { Answer, Model, lineage, parent_of }

pub fn as_answer(outcome: Outcome) -> Answer {
  match outcome {
    :filed(code) => :filed(code)
    :in_contention(contention) => :tie(Set.of(contention.codes))
    :no_heading(under) => :no_heading(under else "")
    :circular(_) => :circular
  }
}

// Checks what was said of a partly known item against one way that the item could really be.
pub fn check_against_truth(outcome: Outcome, item: Item, truth: Model) {
  real = truth.answer()
  match outcome {
    :filed(code) => {
      expect real == :filed(code)
      for above in lineage(code) {
        expect not truth.is_excluded(above)
        if truth.heading(above).covers is :other {
          expect truth.fitting(parent_of(above)).is_empty()
        }
      }
    }
    :in_contention(contention) => {
      expect contention.missing.all(fact => not gives(item, fact))
      if contention.missing.is_empty() { expect real == as_answer(outcome) }
    }
    :no_heading(_) => expect real == as_answer(outcome) or real == :circular
    :circular(referrals) => {
      expect real == :circular and not referrals.is_empty()
      expect referrals.all(step => step.note is none or truth.is_excluded(step.from))
    }
  }
}

// The catch-alls at or above the item's code that it was neither compared at nor started within.
pub fn uncompared_catch_alls(model: Model, ruling: Ruling) -> List<Text> {
  :filed(code) = ruling.outcome else return []
  lineage(code).filter(above => {
    model.heading(above).covers is :other
      and not model.is_vouched_for(above)
      and not ruling.reasoning.any(level => (level.under else "") == parent_of(above))
  })
}

// No sibling of those has a note that may send the item elsewhere, unless the item met it on its
// way to the start.
pub fn check_no_note_skipped(model: Model, ruling: Ruling) {
  for catch_all in uncompared_catch_alls(model, ruling) {
    for from in named_under(model, parent_of(catch_all)) {
      if model.is_vouched_for(from) { continue }
      for note in model.heading(from).notes {
        to = note.see else continue
        sends = all_of([matches(model, from), belief(model, note.excludes, from)])
        expect sends is :no or to.starts_with(catch_all)
      }
    }
  }
}

// The referrals apply to the item, and join up and come back.
pub fn check_circle(model: Model, referrals: [Referral]) {
  expect not referrals.is_empty()
  for position, referral in referrals {
    expect applies(model, referral) == :yes

    // The next one is met on the way to this one's target, or further down from there.
    next = referrals[(position + 1) % referrals.size]
    expect referral.to.starts_with(next.from) or next.from.starts_with(referral.to)
  }
}
