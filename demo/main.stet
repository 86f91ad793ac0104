// Files three items under a made-up tariff. Its notes on toys disagree, so one goes in a circle.

import filing { Item, Scheme }

const tariff: [u8] = embed "tariff.json"

fn main() {
  scheme = Scheme.from_json(tariff)
  plastic = Item {}.word("material", "plastic")
  items: List<(Text, Item)> = [
    ("A plastic doll", plastic.flag("for_play", true).flag("for_pets", false).number("cm", 25)),
    ("A plastic tub", plastic.flag("for_play", false).flag("packaging", false)),
    ("A dog's plastic ball", plastic.flag("for_play", true).flag("for_pets", true)),
  ]

  for (name, item) in items { Console.print("== {name}\n{scheme.classify(item)}\n") }
}
