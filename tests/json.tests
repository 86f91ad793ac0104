import filing { Item, Scheme }
import json

const expenses = """
  \{
    "definitions": [\{"term": "costly", "means": \{"number": ["amount", "over", 75.50]}}],
    "headings": [
      \{
        "code": "meals",
        "covers": \{"when": \{"word": ["kind", ["lunch", "dinner"]]}},
        "notes": [\{"excludes": \{"all_of": [\{"term": "costly"}, \{"flag": "guest"}]}, "see": "fun"}]
      },
      \{"code": "fun", "covers": \{"when": \{"any_of": []}}},
      \{"code": "sundry", "covers": "other"}
    ]
  }
  """

test "a scheme and an item are read from JSON" {
  item = json.decode_strict<Item>(
    `{"words": {"kind": "dinner"}, "numbers": {"amount": 75.51}, "flags": {"guest": true}}`
  )

  scheme = Scheme.from_json(expenses)
  expect scheme.classify(item).outcome == :filed("fun")
  expect scheme.classify(item.number("amount", 75.5)).outcome == :filed("meals")
}

test "a ruling is written as JSON" {
  ruling = Scheme.from_json(`{"headings": [{"code": "Z", "covers": "other"}]}`).classify(Item {})
  expect json.encode(ruling)
    == `{"outcome":{"filed":"Z"},"reasoning":[{"findings":[{"code":"Z",`
      + `"title":"","verdict":"fits","grounds":[]}],"referrals":[],"chosen":"Z"}]}`
}

fn refusal(source: Str) -> Text {
  _ = Scheme.from_json(source) catch e { return "{e}" }
  "accepted"
}

test "a faulty scheme is refused with a message that says where" {
  expect refusal(expenses.replace(`"see": "fun"`, `"see": "fin"`))
    == "a note of meals refers to fin, which no heading has as its code"
  expect refusal(expenses.replace("sundry", "fun")) == "two headings have the code fun"
  expect refusal(expenses.replace(`{"term": "costly"}`, `{"term": "dear"}`))
    == `there's no definition of "dear" at meals`
  expect refusal(expenses.replace(`{"when": {"any_of": []}}`, `"other"`))
    == "the siblings fun and sundry are both catch-alls"
}

fn refusal_of_terms(definitions: Str) -> Text {
  refusal(`{"headings": [], "definitions": [` + definitions + "]}")
}

test "faulty definitions are refused with a message that names them" {
  big = `{"term": "big", "means": {"term": "large"}}`
  large = `{"term": "large", "means": {"term": "big"}}`
  expect refusal_of_terms("{big}, {big}")
    == `there are two definitions of "big" for the whole scheme`
  expect refusal_of_terms("{big}, {large}")
    == `these are defined by one another: "big" for the whole scheme, "large" for the whole scheme`
}

test "a misspelled field is refused" {
  expect Scheme.from_json(expenses.replace("notes", "note")) fails json.Error { .. }
}

test "a heading with no condition isn't taken for a catch-all" {
  expect Scheme.from_json(`{"headings": [{"code": "A"}]}`) fails json.Error { .. }
}

test "a limit that can't be held exactly is refused, and not rounded" {
  expect Scheme.from_json(expenses.replace("75.50", "75.5000001")) fails json.Error { .. }
}

test "nesting without end is refused, and doesn't overflow the stack" {
  condition = `{"all_of": [`.repeat(100_000) + "]}".repeat(100_000)
  source = `{"headings": [{"code": "A", "covers": {"when": ` + condition + "}}]}"
  expect Scheme.from_json(source) fails json.Error { .. }
}
