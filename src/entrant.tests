import ./build { Built, build }
import ./conditions { Item }
import ./outline { Heading, Outline, TieBreaker }

const siblings: List<Heading> = [
  Heading { code: "A", covers: :when(:all_of([])), share: ["wool", "hair"] },
  Heading { code: "B", covers: :when(:all_of([])), share: ["cotton"] },
  Heading { code: "C", covers: :when(:all_of([])), rank: -1 },
  Heading { code: "Z", covers: :other },
]

// Each pair in which one sibling beats another, and what decides it.
fn wins(tie_breakers: [TieBreaker], item: Item) -> Text {
  Built { tree, glossary, precedences, .. } = build(Outline { headings: siblings, tie_breakers })
  inquiry = Inquiry { tree, precedences, subject: glossary.subject(item) }
  entrants = tree.children[0].map(id => Entrant(inquiry, id))
  var lines = List<Text>()
  for a in entrants {
    for b in entrants {
      decider = a.edge_over(b, inquiry) else continue
      if b.id == 4 {
        expect decider == :named
        continue
      }

      lines.push("{tree.entries[a.id].code}{tree.entries[b.id].code} {decider}")
    }

    expect (a.edge_over(entrants[3], inquiry) is none) == (a.id == 4 or tie_breakers.is_empty())
  }

  lines.join("; ")
}

const even: Item = Item {}.number("wool", 0.1).number("hair", 0.2).number("cotton", 0.3)

test "an empty list breaks no ties" { expect wins([], even) == "" }

test "the first tie-breaker that separates two siblings decides" {
  expect wins([:rank], even) == "AC by rank, 0 against -1; BC by rank, 0 against -1"
  expect wins([:share, :rank], even) == "AC by share, 0.3 against 0; BC by share, 0.3 against 0"
  expect wins([:share, :last], even).starts_with("AC by share, 0.3 against 0; BA by coming last;")
  expect wins([:first], even) == "AB by coming first; AC by coming first; BC by coming first"
}

test "a comparison stops at a share with a missing number" {
  item = Item {}.number("wool", 30).number("cotton", -40)
  expect wins([:share, :rank, :last], item) == "CB by share, 0 against -40"
  expect wins([:rank, :share, :last], item) == "AC by rank, 0 against -1; BC by rank, 0 against -1"
}
