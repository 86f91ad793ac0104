// Files an item under the right heading of a classification scheme.

pub module

part src/guarantees

import json
import ./src/approach { approach, walk_on }
import ./src/build { build }
import ./src/conditions
import ./src/explain { Explainer, is_account_of }
import ./src/glossary { Glossary }
import ./src/inquiry { Inquiry }
import ./src/outline
import ./src/precedence { Precedence, adds_tie_breakers }
import ./src/proofs/stable_codes { code_stays, code_stays_from_start }
import ./src/reasoning
import ./src/ruling
import ./src/share
import ./src/tree { Id, Tree, root }
import ./src/truth
import ./src/walk { Walk, walk }
import ./src/written { is_built_from, is_index_of }

// What a scheme is made from.
pub type Outline = outline.Outline
pub type Heading = outline.Heading
pub type Coverage = outline.Coverage
pub type Note = outline.Note
pub type Definition = outline.Definition
pub type Condition = conditions.Condition
pub type Comparison = conditions.Comparison
pub type TieBreaker = outline.TieBreaker
pub type SchemeError = outline.SchemeError
pub type Place = outline.Place

// What's filed.
pub type Item = conditions.Item
pub type Number = conditions.Number
pub type Fact = truth.Fact

// What comes back.
pub type Ruling = ruling.Ruling
pub type Outcome = ruling.Outcome
pub type Contention = ruling.Contention
pub type Level = reasoning.Level
pub type Detour = reasoning.Detour
pub type Finding = reasoning.Finding
pub type Verdict = reasoning.Verdict
pub type Ground = reasoning.Ground
pub type Followed = reasoning.Followed
pub type Referral = reasoning.Referral
pub type Defeat = reasoning.Defeat
pub type Decider = reasoning.Decider
pub type Share = share.Share
pub type UnknownCode = ruling.UnknownCode

// Stands in place of a code in a referral or the reasoning, where a catch-all at the top gives way
// to its parent. That can't happen to an item that came from the top.
pub const top: Str = tree.top

// A checked outline. Build it once, and classify any number of items with it.
pub type Scheme {
  tree: Tree,
  glossary: Glossary,
  precedences: List<Precedence>,
  ids: Map<Text, Id>,
}
  claim is_index_of(@tree, @ids)

pub fn Scheme.new(written: Outline) -> Scheme fails SchemeError {
  claim if succeeds {
    is_built_from(result.tree, result.glossary, result.precedences, written)
  }

  built = build(written)
  Scheme {
    tree: built.tree,
    glossary: built.glossary,
    precedences: built.precedences,
    ids: built.ids,
  }
}

// Reads an Outline. A field that an outline doesn't have is refused, since a misspelled "notes"
// would otherwise drop a heading's exclusions without a word.
pub fn Scheme.from_json(source: [u8]) -> Scheme fails json.Error | SchemeError {
  Scheme(json.decode_strict<Outline>(source))
}

// Works down the scheme a level at a time, and returns the item's code or why it has none yet.
pub fn Scheme.classify(self, item: Item) -> Ruling {
  claim terminates
  claim result.started_at is none and result.detour is none
  claim is_ruling_on(@inquiry_into(item), @glossary, walk(@inquiry_into(item)), result)
  claim files_only_if_open(@inquiry_into(item), result.outcome)
  claim @has_codes_of(result.outcome)

  asked = @inquiry_into(item)
  walked = walk(asked)
  explainer = Explainer(asked, @glossary)
  Ruling { outcome: walked.outcome, reasoning: walked.steps.map(step => explainer.level(step)) }
}

// Takes the caller's word that the item meets the conditions of this heading and of those above it,
// and works down from there. Their notes still apply, and a catch-all still comes last.
pub fn Scheme.classify_from(self, code: Str, item: Item) -> Ruling fails UnknownCode {
  claim terminates
  claim succeeds == any id in 1..@tree.entries.size { @tree.has_code(id, code) }
  claim if fails unknown { unknown.code == code }
  claim if succeeds { result.started_at == code }
  claim if succeeds and @ids.get(code) is some(start) {
    inquiry = @inquiry_into(item, start)
    is_ruling_on(inquiry, @glossary, walk_on(inquiry, approach(inquiry).end), result)
      and files_only_if_open(inquiry, result.outcome)
  }

  claim if succeeds { @has_codes_of(result.outcome) }

  // No comparison hands the caller's own pick back as a tie, to be picked again for ever.
  claim if succeeds and result.outcome is :in_contention(open) and result.reasoning.size > 0 {
    not (open.missing.is_empty() and open.codes.has(code))
  }

  // If nothing on the way can keep the item out, it goes straight there.
  claim if succeeds
      and @ids.get(code) is some(start)
      and @inquiry_into(item, start).is_open(start) {
    if @tree.has_subheadings(start) {
      result.reasoning.first()?.under == code
    } else {
      result.outcome == :filed(code)
    }
  }

  start = @ids.get(code) else fail UnknownCode { code }
  asked = @inquiry_into(item, start)
  approached = approach(asked)
  walked = walk_on(asked, approached.end)
  explainer = Explainer(asked, @glossary)
  Ruling {
    outcome: walked.outcome,
    started_at: code,
    detour: explainer.detour(approached),
    reasoning: walked.steps.map(step => explainer.level(step)),
  }
}

fn Scheme.inquiry_into(self, item: Item, start: Id = root) -> Inquiry {
  claim identical(result.tree, @tree) and identical(result.subject.item, item)
  claim result.start == start
  claim identical(result.precedences, @precedences) and @glossary.has_settled(result.subject)

  Inquiry { tree: @tree, precedences: @precedences, subject: @glossary.subject(item), start }
}
