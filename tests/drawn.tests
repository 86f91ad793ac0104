// Draws small random schemes, and lists every item that they can tell apart.

import filing { Comparison, Condition, Definition, Fact, Heading, Item, Note, Number, Outline }
import filing { TieBreaker }
import random { Rng }

// The facts that a drawn scheme asks about. The mixed ones share a name, which mustn't matter.
// Each time that a heading might get another note, it does in one case out of `note_odds`. Only the
// last family has tie-breakers. Its schemes are larger, so the slowest tests divide their number of
// seeds by `cost`.
pub table Family | facts: List<Fact>                                    | note_odds: Int | cost: Int {
  flags          | [:flag("a"), :flag("b"), :flag("c"), :flag("d")]     | 3              | 1
  mixed          | [:flag("a"), :flag("b"), :word("a"), :number("a")]   | 3              | 1
  tangled        | [:flag("a"), :flag("b"), :flag("c"), :flag("d")]     | 2              | 1
  ranked         | [:flag("a"), :flag("b"), :number("a"), :number("b")] | 3              | 3
}

const words: List<Text> = ["tin", "Tin", ""]
const numbers: List<Number> = [-0.000001, 0, 2.5]

type Drawing { rng: Rng, family: Family, codes: List<Text> = [] }

fn pick<T: Copy + Owned>(edit rng: Rng, choices: [T]) -> T {
  rng.choice(choices) else panic("no choices")
}

fn Drawing.test_of(edit self, fact: Fact) -> Condition {
  match fact {
    :flag(name) => :flag(name)
    :word(name) => :word(name, words.filter(_ => @rng.below(2) == 0))
    :number(name) => :number(name, pick(edit @rng, Comparison.all), pick(edit @rng, numbers))
  }
}

fn Drawing.condition(edit self, terms: [Text], depth: Int = 2) -> Condition {
  kind = @rng.below(if depth == 0 { 4 } else { 7 })
  if kind == 0 and not terms.is_empty() { return :term(pick(edit @rng, terms)) }
  if kind < 4 { return @test_of(pick(edit @rng, @family.facts)) }
  parts = List.filled_by(1 + @rng.below(2), _ => @condition(terms, depth - 1))
  if kind == 4 { :all_of(parts) } else if kind == 5 { :any_of(parts) } else { :none_of(parts) }
}

// "t" may use "s" and not the other way round, so no definitions go in a circle.
fn Drawing.definitions(edit self) -> List<Definition> {
  var definitions = List<Definition>()
  if @rng.below(4) == 0 {
    definitions.push(Definition { term: "t", means: @condition(["s", "t"]) })
  }

  if @rng.below(4) == 0 {
    definitions.push(Definition { term: "s", means: @condition(["s"]) })
  }

  definitions
}

fn Drawing.headings(edit self, parent: Str) -> List<Heading> {
  if parent.size == 3 or (parent.size > 0 and @rng.below(2) == 0) { return [] }
  count = 1 + @rng.below(if @family is :ranked { 4 } else { 3 })
  catch_all = @rng.below(count + 1)
  List.filled_by(count, position => {
    code = "{parent}{position}"
    @codes.push(code)
    Heading {
      code,
      title: "Heading {code}",
      covers: if position == catch_all { :other } else { :when(@condition(["s", "t"])) },
      definitions: @definitions(),
      subheadings: @headings(code),
    }
  })
}

// No two notes have the same text, so a ruling that quotes one can be checked against it.
fn Drawing.add_notes(edit self, edit headings: List<Heading>) {
  for edit heading in headings {
    while @rng.below(@family.note_odds) == 0 {
      // A referral within a chapter tends to close a circle at once, and so hides the longer ones.
      targets = @codes.filter(code => @family is not :tangled or code[0] != heading.code[0])
      see: Text? = if @rng.below(4) == 0 { none } else { @rng.choice(targets) }
      text = "Note {heading.notes.size} to {heading.code}"
      heading.notes.push(Note { excludes: @condition(["s", "t"]), see, text })
    }

    @add_notes(edit heading.subheadings)
  }
}

fn Drawing.tie_breakers(edit self) -> List<TieBreaker> {
  starts: List<List<TieBreaker>> = [[], [:rank], [:share], [:rank, :share], [:share, :rank]]
  ends: List<List<TieBreaker>> = [[], [:first], [:last]]
  pick(edit @rng, starts) + pick(edit @rng, ends)
}

// Some headings are made to cover everything, so that there are many ties to break.
fn Drawing.add_tie_breakers(edit self, edit headings: List<Heading>) {
  names: List<Text> = ["a", "b"]
  for edit heading in headings {
    if @rng.below(3) == 0 { heading.tie_breakers = @tie_breakers() }
    @add_tie_breakers(edit heading.subheadings)
    if heading.covers is :other { continue }
    if @rng.below(3) == 0 { heading.covers = :when(:all_of([])) }
    heading.rank = pick(edit @rng, [-1, 0, 0, 0, 1])
    heading.share = names.filter(_ => @rng.below(2) == 0)
  }
}

// A chapter that may send the item to several headings at once, so that they meet across branches.
fn Drawing.signpost(edit self) -> Heading {
  notes = List.filled_by(4, n => Note {
    excludes: :flag(if n == 0 { "b" } else { "a" }),
    see: pick(edit @rng, @codes),
    text: "Note {n} to 9",
  })

  Heading { code: "9", title: "Heading 9", covers: :when(:flag("a")), notes }
}

pub fn Family.outline(self, seed: Int) -> Outline {
  var drawing = Drawing { rng: random.new(u64(seed)), family: self }
  var headings = drawing.headings("")
  drawing.add_notes(edit headings)
  var tie_breakers = List<TieBreaker>()
  if self is :ranked {
    if drawing.rng.below(2) == 0 { headings.push(drawing.signpost()) }
    tie_breakers = drawing.tie_breakers()
    drawing.add_tie_breakers(edit headings)
  }

  Outline {
    headings,
    tie_breakers,
    definitions: [
      Definition { term: "t", means: drawing.condition(["s"]) },
      Definition { term: "s", means: drawing.condition([]) },
    ],
  }
}

pub fn gives(item: Item, fact: Fact) -> Bool {
  match fact {
    :flag(name) => item.flags.has(name)
    :word(name) => item.words.has(name)
    :number(name) => item.numbers.has(name)
  }
}

fn with_each_value(item: Item, fact: Fact) -> List<Item> {
  match fact {
    :flag(name) => [item.flag(name, true), item.flag(name, false)]
    :word(name) => words.map(word => item.word(name, word))
    :number(name) => numbers.map(number => item.number(name, number))
  }
}

// The item with each value for those of these facts that it lacks, and perhaps also without them.
pub fn variations(item: Item, facts: [Fact], keeps_unknown: Bool = false) -> List<Item> {
  var items: List<Item> = [item]
  for fact in facts {
    if gives(item, fact) { continue }
    told = items.flat_map(each => with_each_value(each, fact))
    items = if keeps_unknown { items + told } else { told }
  }

  items
}

pub fn Family.every_item(self) -> List<Item> { variations(Item {}, @facts, keeps_unknown: true) }
