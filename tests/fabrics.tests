// A small tariff for blended fabrics, and items to file in it.

import filing { Heading, Item, Number, Outline }
import ./helpers { flagged, named, other, referring }

// A heading that covers the items with any of these fibres, and has them as its share.
pub fn made_of(code: Str, fibres: [Text]) -> Heading {
  covers = fibres.map(fibre => filing.Condition.number(fibre, :over, 0))
  Heading { code, covers: :when(:any_of(covers)), share: fibres }
}

pub fn tariff() -> Outline {
  Outline {
    headings: [
      made_of("51", ["wool", "hair"]),
      made_of("52", ["cotton"]),
      made_of("55", ["polyester"]),
      Heading { ..named("57", "carpet"), rank: 1 },
      other("99"),
    ],
    tie_breakers: [:rank, :share, :last],
  }
}

// Chapter 52 sends toys to 9503, which has a higher rank than any chapter. `rank` is chapter 95's.
pub fn with_toys(rank: Int) -> Outline {
  var outline = tariff()
  dolls = Heading { ..named("9503", "doll"), rank: 9 }
  outline.headings.insert(4, Heading { ..named("95", "toy", [dolls, other("9509")]), rank })
  outline.headings[1] = referring(outline.headings[1], "toy", "9503")
  outline
}

pub fn fabric(
  wool: Number = 0,
  hair: Number = 0,
  cotton: Number = 0,
  polyester: Number = 0,
) -> Item {
  flagged("-carpet -toy -doll")
    .number("wool", wool)
    .number("hair", hair)
    .number("cotton", cotton)
    .number("polyester", polyester)
}

pub fn blend() -> Item { fabric(cotton: 60, polyester: 40) }
