// Checks the codes in contention and the missing facts, in the rulings of small random schemes.

import filing { Scheme }
import ./doubts { facts_of_rings, open_question, ways_from }
import ./drawn { Family, variations }
import ./model { Model }

test "the codes in contention and the missing facts are the plain account's" {
  set_time_limit(120s)
  family = each(Family.all)
  for seed in 0..600 / family.cost {
    outline = family.outline(seed)
    scheme = Scheme(outline)
    for item in family.every_item() {
      ruling = scheme.classify(item)
      :in_contention(open) = ruling.outcome else continue
      compared = ruling.reasoning.map(level => Text(level.under else ""))
      (codes, missing) =
        open_question(Model { outline, item, compared }, compared[compared.size - 1])
      expect (seed, item, Set.of(open.codes), Set.of(open.missing)) == (seed, item, codes, missing)
      expect open.codes.size == codes.size and open.missing.size == missing.size
    }
  }
}

test "a heading that would win is held back just when the plain account has a ring" {
  set_time_limit(120s)
  family = each(Family.all)
  var held_back = 0
  for seed in 0..600 / family.cost {
    outline = family.outline(seed)
    scheme = Scheme(outline)
    for item in family.every_item() {
      ruling = scheme.classify(item)
      var model = Model { outline, item }
      for level in ruling.reasoning {
        under = level.under else ""
        model.compared.push(under)
        if level.chosen is not none {
          expect (seed, item, facts_of_rings(model, under)) == (seed, item, [])
        } else if ruling.outcome is :in_contention(open) and open.codes.size == 1 {
          if ways_from(model, under).any(way => way.code == open.codes[0] and way.belief is :yes) {
            expect not facts_of_rings(model, under).is_empty()
            held_back += 1
          }
        }
      }
    }
  }

  expect held_back >= 100
}

// This asks nothing of a model. It's what a caller who supplies `missing` is counting on.
test "the missing facts are enough to end the comparison, in favor of a listed code" {
  set_time_limit(120s)
  family = each(Family.all)
  for seed in 0..300 {
    scheme = Scheme(family.outline(seed))
    for item in family.every_item() {
      ruling = scheme.classify(item)
      :in_contention(open) = ruling.outcome else continue
      for fuller in variations(item, open.missing) {
        next = scheme.classify(fuller)
        if next.outcome is :circular(_) { continue }
        if next.reasoning[ruling.reasoning.size - 1].chosen is some(code) {
          expect open.codes.has(code)
        } else if next.outcome is :in_contention(tie) {
          expect (seed, fuller, tie.missing) == (seed, fuller, [])
          expect tie.codes.size > 1 and tie.codes.all(code => open.codes.has(code))
        }
      }
    }
  }
}
