// What the reasoning says about each contender that a tie-breaker beats.

import filing { Defeat, Heading, Item, Number, Outline, Ruling, Scheme, Share }
import json
import ./fabrics { blend, fabric, tariff, with_toys }
import ./helpers { flagged, named, other, referring }

fn defeats(outline: Outline, item: Item) -> List<Text> {
  Scheme(outline).classify(item).reasoning[0].defeats.map(defeat => "{defeat}")
}

test "the reasoning says that cotton beat polyester, and by how much" {
  ruling = Scheme(tariff()).classify(blend())
  by: filing.Decider = :share(Share { millionths: 60_000_000 }, Share { millionths: 40_000_000 })
  expect ruling.reasoning[0].defeats
    == [Defeat { winner: "52", loser: "55", winning_side: "52", losing_side: "55", by }]
  expect "{ruling}" == """
    Filed under 52
    At the top:
      51: doesn't match (wool is 0; hair is 0)
      52: fits (cotton is 60)
      55: fits (polyester is 40)
      57: doesn't match (carpet is false)
      99: passed over, as a last resort
      52 beat 55 by share, 60 against 40
      So it goes to 52
    """
}

test "each beaten contender is said to lose to one that isn't beaten itself" {
  expect defeats(tariff(), fabric(wool: 20, cotton: 40, polyester: 40))
    == ["55 beat 51 by share, 40 against 20", "55 beat 52 by coming last"]
}

test "a contender that's beaten is listed even if it's uncertain, or the item doesn't move on" {
  expect defeats(tariff(), flagged("carpet"))
    == ["51", "52", "55"].map(code => "57 beat {code} by rank, 1 against 0")
  tied = Outline { ..tariff(), tie_breakers: [:share] }
  expect defeats(tied, fabric(wool: 20, cotton: 40, polyester: 40))
    == ["52 beat 51 by share, 40 against 20"]
}

test "a defeat names the two siblings that were compared" {
  toy = blend().flag("toy", true)
  expect defeats(with_toys(rank: 0), toy)
    == ["55 beat 95 by share, 40 against 0", "55 beat 9503, as 55 beat 95 by share, 40 against 0"]

  // 9503 beats 95 by lying within it, which isn't a tie-break.
  expect defeats(with_toys(rank: 1), toy) == ["9503 beat 55, as 95 beat 55 by rank, 1 against 0"]
}

test "a catch-all is said to lose as one, and only once" {
  from = referring(referring(referring(named("A", "a"), "x", "Z"), "x", "Z"), "x", "B")
  headings: List<Heading> = [other("Z"), from, named("B", "b")]
  expect defeats(Outline { headings, tie_breakers: [:first] }, flagged("a x -b"))
    == ["B beat Z by not being a catch-all"]
}

test "a share that's too large for a Number is written in full, and read back from JSON" {
  vast: Number = 9_000_000_000_000
  ruling = Scheme(tariff()).classify(fabric(wool: vast, hair: vast, cotton: vast))
  expect "{ruling}".contains("51 beat 52 by share, 18000000000000 against 9000000000000\n")
  expect json.encode(ruling).contains(
    `"defeats":[{"winner":"51","loser":"52","winning_side":"51","losing_side":"52",`
      + `"by":{"share":["18000000000000","9000000000000"]}}]`
  )

  expect json.decode_strict<Ruling>(json.encode(ruling)) == ruling
}

test "a ruling with no defeats is read from JSON that doesn't mention them" {
  ruling = Scheme(tariff()).classify(fabric(cotton: 100))
  expect not json.encode(ruling).contains("defeats")
  expect json.decode_strict<Ruling>(json.encode(ruling)) == ruling
}
