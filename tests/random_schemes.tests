// Tries small random schemes on every item that can be made from their facts.

import filing { Heading, Item, Outcome, Scheme }
import ./drawn { Vocabulary, gives, variations }
import ./model { Answer, Model, lineage, parent_of }

fn as_answer(outcome: Outcome) -> Answer {
  match outcome {
    :filed(code) => :filed(code)
    :in_contention(contention) => :tie(Set.of(contention.codes))
    :no_heading(under) => :no_heading(under else "")
    :circular(_) => :circular
  }
}

test "with every fact known, the package agrees with the model" {
  set_time_limit(120s)
  vocabulary = each(Vocabulary.all)
  var kinds = Map<Text, Int>()
  for seed in 0..1500 {
    outline = vocabulary.outline(seed)
    scheme = Scheme(outline)
    for item in variations(Item {}, vocabulary.facts) {
      ruling = scheme.classify(item)
      expect (seed, as_answer(ruling.outcome)) == (seed, Model { outline, item }.answer())
      was_referred = ruling.reasoning.any(level => not level.referrals.is_empty())
      kinds.increment("{"{ruling.outcome}"[..2]} {was_referred}")
    }
  }

  // All four outcomes came up, with referrals and without, except that a circle needs them.
  expect kinds.size == 7 and kinds.all((_, count) => count >= 100)
}

// Checks what was said of a partly known item against one way that the item could really be.
fn check_against_truth(outcome: Outcome, item: Item, truth: Model) {
  real = truth.answer()
  match outcome {
    :filed(code) => {
      expect real == :filed(code) or real == :circular
      for above in lineage(code) {
        expect not truth.is_excluded(above)
        if truth.heading(above).covers is :other {
          expect truth.fitting(parent_of(above)).is_empty()
        }
      }
    }
    :in_contention(contention) => {
      expect contention.missing.all(fact => not gives(item, fact))
      if contention.missing.is_empty() { expect real == as_answer(outcome) or real == :circular }
    }
    :no_heading(_) => expect real == as_answer(outcome) or real == :circular
    :circular(referrals) => {
      expect real == :circular and not referrals.is_empty()
      expect referrals.all(step => step.note is none or truth.is_excluded(step.from))
    }
  }
}

test "with facts missing, no answer is a guess" {
  set_time_limit(120s)
  vocabulary = each(Vocabulary.all)
  for seed in 0..300 {
    outline = vocabulary.outline(seed)
    scheme = Scheme(outline)
    for item in vocabulary.every_item() {
      outcome = scheme.classify(item).outcome
      for whole in variations(item, vocabulary.facts) {
        check_against_truth(outcome, item, Model { outline, item: whole })
      }
    }
  }
}

test "one more fact never changes a code, except to report a circle" {
  vocabulary = each(Vocabulary.all)
  for seed in 0..300 {
    scheme = Scheme(vocabulary.outline(seed))
    for item in vocabulary.every_item() {
      :filed(code) = scheme.classify(item).outcome else continue
      for fuller in vocabulary.facts.flat_map(fact => variations(item, [fact])) {
        outcome = scheme.classify(fuller).outcome
        expect outcome == :filed(code) or outcome is :circular(_)
      }
    }
  }
}

fn reverse_everything(edit headings: List<Heading>) {
  headings.reverse()
  for edit heading in headings {
    heading.notes.reverse()
    heading.definitions.reverse()
    reverse_everything(edit heading.subheadings)
  }
}

test "the order of headings, notes and definitions decides nothing" {
  vocabulary = each(Vocabulary.all)
  for seed in 0..300 {
    var outline = vocabulary.outline(seed)
    scheme = Scheme(outline)
    reverse_everything(edit outline.headings)
    reversed = Scheme(outline)
    for item in vocabulary.every_item() {
      expect as_answer(scheme.classify(item).outcome) == as_answer(reversed.classify(item).outcome)
    }
  }
}
