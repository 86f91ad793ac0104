// The record of how a ruling was reached, as data and as text.

import json { Json }
import ./conditions { Number }
import ./outline { Place }
import ./share { Share }
import ./truth { Fact }

// Something about the item that a verdict rests on.
pub type Ground =
  | flag(Text, Bool)
  | word(Text, Text)
  | number(Text, Number)
  // The place is where the term was defined.
  | term(Place, applies: Bool)
  | missing(Fact)

pub type Verdict =
  | fits
  | no_match
  | excluded(note: Text)
  | undecided
  // A catch-all that the item wasn't left to.
  | passed_over

pub data Finding { code: Text, title: Text, verdict: Verdict, grounds: List<Ground> }

// One heading sends the item to another, by the note with this text. If there's no note, then the
// item was sent to a catch-all, which gave way to a named sibling, or to its parent so that a
// sibling's note could have its turn.
pub data Referral { from: Text, to: Text, note: Text? }

// A referral that was followed. It isn't certain if it hangs on a missing fact. The obstacle is the
// heading, at or above its target, that turned the item aside. If that's a catch-all which gave way
// to its parent, its grounds are why the sibling matches and why its note applies.
pub data Followed {
  referral: Referral,
  is_certain: Bool,
  // Why its note applies, if that's known and its heading is shown as excluded by another note.
  grounds: List<Ground>? = none,
  obstacle: Finding?,
}

// What made one sibling beat another. The winner's rank or share comes first.
pub type Decider =
  // The other is a catch-all.
  | named
  | rank(Int, Int)
  | share(Share, Share)
  | first
  | last

// A certain contender beat another one. Each side is the sibling that stood for one of them where
// their ways from the top part, which is that heading itself or one above it.
pub data Defeat { winner: Text, loser: Text, winning_side: Text, losing_side: Text, by: Decider }

// One comparison of siblings. `under` is their parent, or none at the top of the scheme. `chosen`
// is where the item went next, which after a referral may be in another branch.
pub data Level {
  under: Text?,
  findings: List<Finding>,
  referrals: List<Followed>,
  defeats: List<Defeat> = [],
  chosen: Text?,
}

// Why the item didn't go straight to the heading that the caller named. The obstacle is the
// heading, at or above that one, that turned it aside. If none is sure to, it's the named one,
// undecided.
pub data Detour {
  obstacle: Finding,
  referrals: List<Followed>,
  defeats: List<Defeat>,
  chosen: Text?,
}

pub Ground is Json
pub Finding is Json
pub Followed is Json
pub Decider is Json
pub Defeat is Json
pub Detour is Json
pub Level is Json { omits_defaults = true }

Ground is Shown {
  fn text(self) -> Text {
    match self {
      :flag(name, value) => "{name} is {value}"
      :word(name, value) => "{name} is {json.quote(value)}"
      :number(name, value) => "{name} is {value.text().without_trailing_zeros()}"
      :term(Place { term, code }, applies) => {
        source = if code is some(heading) { ", as {heading} defines it," } else { "" }
        "\"{term}\"{source} {if applies { "applies" } else { "doesn't apply" }}"
      }
      :missing(fact) => "{fact} is missing"
    }
  }
}

fn in_brackets(grounds: [Ground]) -> Text {
  if grounds.is_empty() { "" } else { " ({grounds.map(ground => "{ground}").join("; ")})" }
}

Finding is Shown {
  fn text(self) -> Text {
    var line = if @title.is_empty() { "{@code}: " } else { "{@code} {@title}: " }
    line += match @verdict {
      :fits => "fits"
      :no_match => "doesn't match"
      :excluded(note) => if note.is_empty() { "excluded" } else { "excluded by \"{note}\"" }
      :undecided => "undecided"
      :passed_over => "passed over, as a last resort"
    }

    line + in_brackets(@grounds)
  }
}

Followed is Shown {
  fn text(self) -> Text {
    verb = if @referral.note is none { "give way" } else { "refer the item" }
    mood = if @is_certain { "has to" } else { "may" }
    var line = "{@referral.from} {mood} {verb} to {@referral.to}"
    if @grounds is some(grounds) {
      if @referral.note is some(text) and not text.is_empty() { line += ", by \"{text}\"" }
      line += in_brackets(grounds)
    }

    if @obstacle is some(finding) { "{line}, but it's stopped at {finding}" } else { line }
  }
}

pub Decider is Shown {
  fn text(self) -> Text {
    match self {
      :named => "by not being a catch-all"
      :rank(higher, lower) => "by rank, {higher} against {lower}"
      :share(greater, less) => "by share, {greater} against {less}"
      :first => "by coming first"
      :last => "by coming last"
    }
  }
}

Defeat is Shown {
  fn text(self) -> Text {
    sides = "{@winning_side} beat {@losing_side} {@by}"
    if @winner == @winning_side and @loser == @losing_side { return sides }
    "{@winner} beat {@loser}, as {sides}"
  }
}

Level is Shown {
  fn text(self) -> Text {
    var lines = if @under is some(code) { "Under {code}:" } else { "At the top:" }
    for finding in @findings { lines += "\n  {finding}" }
    add_moves(edit lines, @referrals, @defeats, @chosen)
    lines
  }
}

Detour is Shown {
  fn text(self) -> Text {
    var lines = "On the way there:\n  {@obstacle}"
    add_moves(edit lines, @referrals, @defeats, @chosen)
    lines
  }
}

fn add_moves(edit lines: Text, referrals: [Followed], defeats: [Defeat], chosen: Text?) {
  for followed in referrals { lines += "\n  {followed}" }
  for defeat in defeats { lines += "\n  {defeat}" }
  if chosen is some(code) { lines += "\n  So it goes to {code}" }
}
