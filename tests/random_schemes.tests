// Tries small random schemes on every item that can be made from four flags.

import filing { Condition, Definition, Heading, Item, Note, Outcome, Outline, Scheme }
import random { Rng }
import ./model { Answer, Model, lineage, parent_of }

const flag_names: List<Text> = ["a", "b", "c", "d"]

fn pick(edit rng: Rng, choices: [Text]) -> Text { rng.choice(choices) else panic("no choices") }

fn random_condition(edit rng: Rng, terms: [Text], depth: Int = 2) -> Condition {
  kind = rng.below(if depth == 0 { 4 } else { 7 })
  if kind == 0 and not terms.is_empty() { return :term(pick(edit rng, terms)) }
  if kind < 4 { return :flag(pick(edit rng, flag_names)) }
  parts = List.filled_by(1 + rng.below(2), _ => random_condition(edit rng, terms, depth - 1))
  if kind == 4 { :all_of(parts) } else if kind == 5 { :any_of(parts) } else { :none_of(parts) }
}

// "t" may use "s" and not the other way round, so no definitions go in a circle.
fn random_definitions(edit rng: Rng) -> List<Definition> {
  var definitions = List<Definition>()
  if rng.below(4) == 0 {
    definitions.push(Definition { term: "t", means: random_condition(edit rng, ["s", "t"]) })
  }

  if rng.below(4) == 0 {
    definitions.push(Definition { term: "s", means: random_condition(edit rng, ["s"]) })
  }

  definitions
}

fn random_headings(edit rng: Rng, parent: Str, edit codes: List<Text>) -> List<Heading> {
  if parent.size == 3 or (parent.size > 0 and rng.below(2) == 0) { return [] }
  count = 1 + rng.below(3)
  catch_all = rng.below(count + 1)
  List.filled_by(count, position => {
    code = "{parent}{position}"
    codes.push(code)
    Heading {
      code,
      covers: if position == catch_all {
        :other
      } else {
        :when(random_condition(edit rng, ["s", "t"]))
      },
      definitions: random_definitions(edit rng),
      subheadings: random_headings(edit rng, code, edit codes),
    }
  })
}

fn add_notes(edit rng: Rng, edit headings: List<Heading>, codes: [Text]) {
  for edit heading in headings {
    while rng.below(3) == 0 {
      see: Text? = if rng.below(4) == 0 { none } else { pick(edit rng, codes) }
      heading.notes.push(Note { excludes: random_condition(edit rng, ["s", "t"]), see })
    }

    add_notes(edit rng, edit heading.subheadings, codes)
  }
}

fn random_outline(seed: Int) -> Outline {
  var rng = random.new(u64(seed)), codes = List<Text>()
  var headings = random_headings(edit rng, "", edit codes)
  add_notes(edit rng, edit headings, codes)
  Outline {
    headings,
    definitions: [
      Definition { term: "t", means: random_condition(edit rng, ["s"]) },
      Definition { term: "s", means: random_condition(edit rng, []) },
    ],
  }
}

// The item with each of its unknown flags made true and false, and perhaps also left unknown.
fn variations(item: Item, keeps_unknown: Bool = false) -> List<Item> {
  var items: List<Item> = [item]
  for name in flag_names {
    if item.flags.has(name) { continue }
    told = items.flat_map(each => [each.flag(name, true), each.flag(name, false)])
    items = if keeps_unknown { items + told } else { told }
  }

  items
}

fn as_answer(outcome: Outcome) -> Answer {
  match outcome {
    :filed(code) => :filed(code)
    :in_contention(contention) => :tie(Set.of(contention.codes))
    :no_heading(under) => :no_heading(under else "")
    :circular(_) => :circular
  }
}

test "with every fact known, the package agrees with the model" {
  var kinds = Map<Text, Int>()
  for seed in 0..1500 {
    outline = random_outline(seed)
    scheme = Scheme(outline)
    for item in variations(Item {}) {
      ruling = scheme.classify(item)
      expect (seed, as_answer(ruling.outcome))
        == (seed, Model { outline, flags: item.flags }.answer())
      was_referred = ruling.reasoning.any(level => not level.referrals.is_empty())
      kinds.increment("{"{ruling.outcome}"[..2]} {was_referred}")
    }
  }

  // All four outcomes came up, with referrals and without, except that a circle needs them.
  expect kinds.size == 7 and kinds.all((_, count) => count >= 100)
}

// Checks what was said of a partly known item against one way that the item could really be.
fn check_against_truth(outcome: Outcome, item: Item, truth: Model) {
  real = truth.answer()
  match outcome {
    :filed(code) => {
      expect real == :filed(code) or real == :circular
      for above in lineage(code) {
        expect not truth.is_excluded(above)
        if truth.heading(above).covers is :other {
          expect truth.fitting(parent_of(above)).is_empty()
        }
      }
    }
    :in_contention(contention) => {
      expect contention.missing.all(fact => fact is :flag(name) and not item.flags.has(name))
      if contention.missing.is_empty() { expect real == as_answer(outcome) or real == :circular }
    }
    :no_heading(_) => expect real == as_answer(outcome) or real == :circular
    :circular(referrals) => {
      expect real == :circular and not referrals.is_empty()
      expect referrals.all(step => step.note is none or truth.is_excluded(step.from))
    }
  }
}

test "with facts missing, no answer is a guess" {
  set_time_limit(120s)
  for seed in 0..300 {
    outline = random_outline(seed)
    scheme = Scheme(outline)
    for item in variations(Item {}, keeps_unknown: true) {
      outcome = scheme.classify(item).outcome
      for whole in variations(item) {
        check_against_truth(outcome, item, Model { outline, flags: whole.flags })
      }
    }
  }
}

fn reverse_everything(edit headings: List<Heading>) {
  headings.reverse()
  for edit heading in headings {
    heading.notes.reverse()
    heading.definitions.reverse()
    reverse_everything(edit heading.subheadings)
  }
}

test "the order of headings, notes and definitions decides nothing" {
  for seed in 0..300 {
    var outline = random_outline(seed)
    scheme = Scheme(outline)
    reverse_everything(edit outline.headings)
    reversed = Scheme(outline)
    for item in variations(Item {}, keeps_unknown: true) {
      expect as_answer(scheme.classify(item).outcome) == as_answer(reversed.classify(item).outcome)
    }
  }
}
