// The terms in which `classify` and `classify_from` make their claims, and the guarantees that
// compare two calls.

part of filing

// The ruling has the walk's outcome, and an account of each of its steps.
spec fn is_ruling_on(inquiry: Inquiry, glossary: Glossary, walked: Walk, given: Ruling) -> Bool {
  given.outcome == walked.outcome
    and given.reasoning.size == walked.steps.size
    and every position, step in walked.steps {
      is_account_of(inquiry, glossary, step, given.reasoning[position])
    }
}

// An item is filed only under a heading that has no subheadings, and that no note or named sibling
// keeps it out of.
spec fn files_only_if_open(inquiry: Inquiry, outcome: Outcome) -> Bool {
  if outcome is :filed(code) {
    any id, entry in inquiry.tree.entries {
      entry.code == code and inquiry.tree.children[id].is_empty() and inquiry.is_open(id)
    }
  }
}

// Each code in contention is a heading's, so `classify_from` takes it.
spec fn Scheme.has_codes_of(self, outcome: Outcome) -> Bool {
  if outcome is :in_contention(open) {
    every code in open.codes {
      any id in 1..@tree.entries.size { @tree.has_code(id, code) }
    }
  }
}

// A code is never a guess. With more facts the item gets the same one.
pub proof fn more_facts_keep_the_code(scheme: Scheme, item: Item, fuller: Item) {
  require fuller.tells_all_of(item)
  claim if scheme.classify(item) returns first {
    if scheme.classify(fuller) returns second {
      if first.outcome is :filed(_) { second.outcome == first.outcome }
    }
  }

  (less, more) = (scheme.inquiry_into(item), scheme.inquiry_into(fuller))
  scheme.glossary.more_facts_show_more(less.subject, more.subject)
  code_stays(less, walk(less), more, walk(more), root)
}

// An item keeps its code if the scheme's only change is to give some levels tie-breakers, or more
// of them.
pub proof fn tie_breakers_keep_the_code(scheme: Scheme, sharper: Scheme, item: Item) {
  require identical(sharper.tree, scheme.tree), identical(sharper.glossary, scheme.glossary)
  require adds_tie_breakers(scheme.tree, sharper.precedences, scheme.precedences)
  claim if scheme.classify(item) returns first {
    if sharper.classify(item) returns second {
      if first.outcome is :filed(_) { second.outcome == first.outcome }
    }
  }

  (less, more) = (scheme.inquiry_into(item), sharper.inquiry_into(item))
  code_stays(less, walk(less), more, walk(more), root)
}

// Both of those hold from any starting heading too.
pub proof fn a_start_keeps_its_code(
  scheme: Scheme,
  sharper: Scheme,
  code: Str,
  item: Item,
  fuller: Item,
) {
  require identical(sharper.tree, scheme.tree), identical(sharper.glossary, scheme.glossary)
  require adds_tie_breakers(scheme.tree, sharper.precedences, scheme.precedences)
  require fuller.tells_all_of(item)
  claim if scheme.classify_from(code, item) returns first {
    if sharper.classify_from(code, fuller) returns second {
      if first.outcome is :filed(_) { second.outcome == first.outcome }
    }
  }

  if scheme.ids.get(code) is some(start) {
    (less, more) = (scheme.inquiry_into(item, start), sharper.inquiry_into(fuller, start))
    scheme.glossary.more_facts_show_more(less.subject, more.subject)
    (first, second) = (approach(less).end, approach(more).end)
    code_stays_from_start(less, first, walk_on(less, first), more, second, walk_on(more, second))
  }
}
