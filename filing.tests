// What a walk keeps in memory while it follows referrals that hang on missing facts.

import ./src/truth { Truth }
import ./tests/helpers { named, referring }

fn facts_in(answer: Truth) -> Int {
  if answer is :unknown(facts) { facts.size } else { 0 }
}

// How many facts and hops the walk keeps for each referral that it tries, and for each contender.
fn record_sizes(headings: [Heading], item: Item) -> List<Int> {
  scheme = Scheme(Outline { headings })
  walk(scheme.inquiry_into(item)).steps.flat_map(step => {
    step.attempts.map(attempt => facts_in(attempt.lead.applies))
      + step.contenders.map(contender => facts_in(contender.standing) + contender.route.size)
  })
}

test "a chain of referrals that may apply takes room in proportion to its length" {
  length = 300
  var headings = List.filled_by(length, n => referring(named("{n}", "a{n}"), "x{n}", "{n + 1}"))
  headings.push(named("{length}", "last"))
  expect record_sizes(headings, Item {}).sum() <= 10 * length
}
