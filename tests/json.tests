// Reading schemes and items from JSON, and writing rulings as JSON.

import filing { Item, Outline, Scheme }
import json
import ./helpers { between }

const expenses = """
  \{
    "definitions": [\{"term": "costly", "means": \{"number": ["amount", "over", 75.50]}}],
    "headings": [
      \{
        "code": "meals",
        "covers": \{"when": \{"word": ["kind", ["lunch", "dinner"]]}},
        "notes": [\{"excludes": \{"all_of": [\{"term": "costly"}, \{"flag": "guest"}]}, "see": "fun"}]
      },
      \{"code": "fun", "covers": \{"when": \{"any_of": []}}},
      \{"code": "sundry", "covers": "other"}
    ]
  }
  """

test "a scheme and an item are read from JSON" {
  item = json.decode_strict<Item>(
    `{"words": {"kind": "dinner"}, "numbers": {"amount": 75.51}, "flags": {"guest": true}}`
  )

  scheme = Scheme.from_json(expenses)
  expect scheme.classify(item).outcome == :filed("fun")
  expect scheme.classify(item.number("amount", 75.5)).outcome == :filed("meals")
}

test "a ruling is written as JSON" {
  ruling = Scheme.from_json(`{"headings": [{"code": "Z", "covers": "other"}]}`).classify(Item {})
  expect json.encode(ruling)
    == `{"outcome":{"filed":"Z"},"reasoning":[{"findings":[{"code":"Z",`
      + `"title":"","verdict":"fits","grounds":[]}],"referrals":[],"chosen":"Z"}]}`
}

fn refusal(source: Str) -> Text {
  _ = Scheme.from_json(source) catch e { return "{e}" }
  "accepted"
}

test "a faulty scheme is refused with a message that says where" {
  expect refusal(expenses.replace(`"see": "fun"`, `"see": "fin"`))
    == "a note of meals refers to fin, which no heading has as its code"
  expect refusal(expenses.replace("sundry", "fun")) == "two headings have the code fun"
  expect refusal(expenses.replace(`{"term": "costly"}`, `{"term": "dear"}`))
    == `there's no definition of "dear" at meals`
  expect refusal(expenses.replace(`{"when": {"any_of": []}}`, `"other"`))
    == "the siblings fun and sundry are both catch-alls"
}

fn refusal_of_terms(definitions: Str) -> Text {
  refusal(`{"headings": [], "definitions": [` + definitions + "]}")
}

test "faulty definitions are refused with a message that names them" {
  big = `{"term": "big", "means": {"term": "large"}}`
  large = `{"term": "large", "means": {"term": "big"}}`
  expect refusal_of_terms("{big}, {big}")
    == `there are two definitions of "big" for the whole scheme`
  expect refusal_of_terms("{big}, {large}")
    == `these are defined by one another: "big" for the whole scheme, "large" for the whole scheme`
}

test "a misspelled field is refused" {
  expect Scheme.from_json(expenses.replace("notes", "note")) fails json.Error { .. }
}

test "a heading with no condition isn't taken for a catch-all" {
  expect Scheme.from_json(`{"headings": [{"code": "A"}]}`) fails json.Error { .. }
}

test "a limit that can't be held exactly is refused, and not rounded" {
  expect Scheme.from_json(expenses.replace("75.50", "75.5000001")) fails json.Error { .. }
}

test "nesting without end is refused, and doesn't overflow the stack" {
  condition = `{"all_of": [`.repeat(100_000) + "]}".repeat(100_000)
  source = `{"headings": [{"code": "A", "covers": {"when": ` + condition + "}}]}"
  expect Scheme.from_json(source) fails json.Error { .. }
}

const yarns = """
  \{
    "tie_breakers": ["rank", "share", "last"],
    "headings": [
      \{"code": "wool", "covers": \{"when": \{"all_of": []}}, "share": ["wool", "hair"]},
      \{"code": "waste", "covers": \{"when": \{"all_of": []}}, "rank": -1},
      \{
        "code": "cotton", "covers": \{"when": \{"all_of": []}}, "share": ["cotton"],
        "tie_breakers": [],
        "subheadings": [
          \{"code": "combed", "covers": \{"when": \{"all_of": []}}},
          \{"code": "carded", "covers": \{"when": \{"all_of": []}}}
        ]
      }
    ]
  }
  """

test "ranks, shares and tie-breakers are read from JSON, and an empty list isn't a missing one" {
  source = each(yarns, json.encode_deep(json.decode_strict<Outline>(yarns)))
  item = Item {}.number("wool", 25).number("hair", 15).number("cotton", 40)
  expect Scheme.from_json(source).classify(item.number("cotton", 35)).outcome == :filed("wool")
  expect Scheme.from_json(source).classify(item).outcome == between(["combed", "carded"])
  expect Scheme.from_json(yarns.replace(`"tie_breakers": [],`, "")).classify(item).outcome
    == :filed("carded")
}
