// Schemes whose tie-breakers, ranks or shares can't be what their author meant.

import filing { Heading, Outline, Scheme, TieBreaker }
import json
import ./helpers { named, other }

fn beneath(heading: Heading) -> Outline { Outline { headings: [named("A", "a", [heading])] } }

test "a list can't repeat a tie-breaker" {
  expect Scheme(Outline { headings: [], tie_breakers: [:rank, :rank] }) fails :repeated_tie_breaker(
    :rank, none,
  )
  expect Scheme(beneath(Heading {
    ..named("B", "b"),
    tie_breakers: [:share, :rank, :share],
  })) fails :repeated_tie_breaker(:share, some("B"))
}

test "a list can't go on after first or last" {
  expect Scheme(Outline {
    headings: [],
    tie_breakers: [:last, :share],
  }) fails :unreachable_tie_breaker(:share, none)

  expect Scheme(beneath(Heading {
    ..other("B"),
    tie_breakers: [:rank, :first, :last],
  })) fails :unreachable_tie_breaker(:last, some("B"))
}

test "a share can't repeat a name" {
  expect Scheme(beneath(Heading {
    ..named("B", "b"),
    share: ["wool", "hair", "wool"],
  })) fails :repeated_share_name("wool", "B")
}

test "a catch-all can't have a rank or a share" {
  expect Scheme(beneath(Heading { ..other("Z"), rank: each(1, -1) })) fails :catch_all_with_rank(
    "Z"
  )
  expect Scheme(beneath(Heading { ..other("Z"), share: ["wool"] })) fails :catch_all_with_share("Z")
}

test "every other list is accepted, on the outline or any heading" {
  start: List<TieBreaker> = each([], [:rank], [:share], [:rank, :share], [:share, :rank])
  end: List<TieBreaker> = each([], [:first], [:last])
  tie_breakers = start + end
  wool = Heading { ..named("A", "a"), rank: -1, share: ["wool", "Wool"], tie_breakers }
  _ = Scheme(Outline { headings: [wool, Heading { ..other("Z"), tie_breakers }], tie_breakers })
}

fn refusal(list: Str, covers: Str, fields: Str) -> Text {
  heading = `{"code": "A", "covers": ` + "{covers}, {fields}}"
  _ = Scheme.from_json(`{"tie_breakers": ` + "{list}, \"headings\": [{heading}]}") catch e {
    return "{e}"
  }

  "accepted"
}

test "each refusal says where the fault is" {
  flag = `{"when": {"flag": "a"}}`
  expect refusal(`["rank", "rank"]`, flag, `"rank": -2`)
    == `the tie-breakers for the whole scheme have "rank" twice`
  expect refusal("[]", flag, `"tie_breakers": ["last", "share"]`)
    == `the tie-breakers at A have "share" after "first" or "last", which leave no tie to break`
  expect refusal("[]", flag, `"share": ["wool", "wool"]`) == `the share of A names "wool" twice`
  expect refusal("[]", `"other"`, `"rank": 1`) == "the catch-all A has a rank other than 0"
  expect refusal("[]", `"other"`, `"share": ["wool"]`) == "the catch-all A has a share"
  expect refusal(`["first"]`, `"other"`, `"rank": 0, "share": [], "tie_breakers": []`) == "accepted"
}

test "an unknown tie-breaker, or a rank that isn't whole, is refused" {
  expect Scheme.from_json(`{"tie_breakers": ["weight"], "headings": []}`) fails json.Error { .. }
  expect Scheme.from_json(
    `{"headings": [{"code": "A", "covers": {"when": {"flag": "a"}}, "rank": 1.5}]}`
  ) fails json.Error { .. }
}
