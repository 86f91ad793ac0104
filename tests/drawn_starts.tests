// Starts from every heading of small random schemes, with every item that they can tell apart.

import filing { Followed, Item, Ruling, Scheme }
import json
import ./checks { as_answer, check_against_truth, check_circle, check_no_note_skipped }
import ./doubts { fits, is_excluded, named_under, open_question }
import ./drawn { Family, variations }
import ./model { Model, lineage, parent_of }
import ./tariffs { codes_of }

// The models call the top "", so this renames it wherever the item may be sent there.
fn ruling_from(scheme: Scheme, start: Str, item: Item) -> Ruling {
  var ruling = scheme.classify_from(start, item) catch e { panic("{e}") }
  if edit ruling.detour is some(detour) { rename_top_in(edit detour.referrals, edit detour.chosen) }
  for edit level in ruling.reasoning { rename_top_in(edit level.referrals, edit level.chosen) }
  if edit ruling.outcome is :circular(circle) {
    for edit referral in circle { rename_top(edit referral.to) }
  }

  ruling
}

fn rename_top_in(edit referrals: List<Followed>, edit chosen: Text?) {
  for edit followed in referrals { rename_top(edit followed.referral.to) }
  if edit chosen is some(code) { rename_top(edit code) }
}

fn rename_top(edit code: Text) {
  if code == filing.top { code = "" }
}

// Checks the ruling from each start for each item, beside a model of the same question.
pub fn for_each_start(
  family: Family,
  seeds: Int,
  check: fn(Scheme, Model, Ruling) fails filing.UnknownCode,
) {
  for seed in 0..seeds / family.cost {
    outline = family.outline(seed)
    scheme = Scheme(outline)
    for start in codes_of(outline.headings) {
      var model = Model { outline, item: Item {}, start }
      for item in family.every_item() {
        model.item = item
        check(scheme, model, ruling_from(scheme, start, item))
      }
    }
  }
}

test "from any start, with every fact known, the package agrees with the model" {
  set_time_limit(120s)
  family = each(Family.all)
  var kinds = Map<(Text, Bool), Int>()
  for seed in 0..400 / family.cost {
    outline = family.outline(seed)
    scheme = Scheme(outline)
    for start in codes_of(outline.headings) {
      for item in variations(Item {}, family.facts) {
        ruling = ruling_from(scheme, start, item)
        expect (seed, start, as_answer(ruling.outcome))
          == (seed, start, Model { outline, item, start }.answer())
        kinds.increment((Text("{ruling.outcome}"[..2]), ruling.detour is none))
      }
    }
  }

  // All four outcomes came up, with a detour and without.
  expect kinds.size == 8 and kinds.all((_, count) => count >= 20)
}

test "from any start, no answer is a guess, and no code gets past a note or a named sibling" {
  set_time_limit(120s)
  family = each(Family.all)
  for_each_start(family, 40, (_, model, ruling) => {
    for whole in variations(model.item, family.facts) {
      check_against_truth(ruling.outcome, model.item, Model { ..model, item: whole })
    }
  })
}

test "from any start, a referral doesn't get past a sibling's note into a catch-all" {
  set_time_limit(120s)
  for_each_start(each(Family.all), 150, (_, model, ruling) => check_no_note_skipped(model, ruling))
}

test "from any start, the codes in contention and the missing facts are the plain account's" {
  set_time_limit(120s)
  for_each_start(each(Family.all), 60, (_, model, ruling) => {
    :in_contention(open) = ruling.outcome else return
    compared = ruling.reasoning.map(level => Text(level.under else ""))
    (places, missing) = open_question(Model { ..model, compared }, compared.last())
    expect Set.of(open.codes) == places.difference(Set.of([Text("")]))
    expect open.may_go_back_to_top == places.has("")
    expect Set.of(open.missing) == missing
  })
}

test "the item goes straight to the start unless a note or a named sibling may be in the way" {
  set_time_limit(120s)
  for_each_start(each(Family.all), 150, (_, model, ruling) => {
    is_open = lineage(model.start).all(code => {
      is_excluded(model, code) is :no
        and (model.heading(code).covers is not :other
          or named_under(model, parent_of(code)).all(named => fits(model, named) is :no))
    })

    expect (ruling.detour is none) == is_open
    if not is_open { return }
    if ruling.reasoning.first() is some(level) {
      expect level.under == model.start
    } else {
      expect ruling.outcome == :filed(model.start)
    }
  })
}

// The rest ask nothing of a model.
test "beneath the start, the comparisons are those of an item that came down from the top" {
  set_time_limit(120s)
  for_each_start(each(Family.all), 150, (scheme, model, _) => {
    (whole, depth) = (scheme.classify(model.item), model.start.size)
    way = whole.reasoning.first_items(depth)
    if way.map(level => Text(level.chosen else "")) != lineage(model.start) { return }
    if way.any(
      level => level.findings.any(
        found => found.code == level.chosen and found.verdict is not :fits
      )
    ) {
      return
    }

    ruling = scheme.classify_from(model.start, model.item)
    expect ruling.reasoning.first_items(whole.reasoning.size - depth) == whole.reasoning[depth..]

    // A return to a level above the start is put off, and a tie that offers the start is a circle.
    if ruling.reasoning.size > whole.reasoning.size - depth {
      expect whole.outcome is :circular(_)
    } else if whole.outcome is :in_contention(tie)
        and tie.missing.is_empty()
        and tie.codes.has(model.start) {
      expect ruling.outcome is :circular(_)
    } else {
      expect ruling.outcome == whole.outcome
    }
  })
}

test "any heading of a tie can be picked, and the item goes straight there" {
  set_time_limit(120s)
  for_each_start(each(Family.all), 150, (scheme, model, ruling) => {
    :in_contention(tie) = ruling.outcome else return
    if not tie.missing.is_empty() { return }
    for code in tie.codes { expect scheme.classify_from(code, model.item).detour is none }
  })
}

test "a tie never offers the start, and a circle is made of referrals that lead back" {
  set_time_limit(120s)
  for_each_start(each(Family.all), 150, (_, model, ruling) => {
    if ruling.outcome is :in_contention(tie) and tie.missing.is_empty() {
      expect not tie.codes.has(model.start)
    }

    if ruling.outcome is :circular(referrals) { check_circle(model, referrals) }
  })
}

test "a ruling that sends the item to the top reads back from JSON" {
  set_time_limit(120s)
  for_each_start(each(Family.all), 150, (scheme, model, ruling) => {
    followed =
      (ruling.detour?.referrals else []) + ruling.reasoning.flat_map(each => each.referrals)
    if not followed.any(each => each.referral.to == "") { return }
    given = scheme.classify_from(model.start, model.item)
    expect json.try_decode<Ruling>(json.encode(given)) == given
  })
}
