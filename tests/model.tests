// A slow, plain classifier for items whose every fact is known. It's written from SPEC.md,
// README.md and NOTES.md, and calls nothing of the package's. A heading's code has to be its
// parent's plus one character, and "" stands for the scheme.

import filing {
  Condition, Decider, Defeat, Definition, Fact, Heading, Item, Outline, Share, TieBreaker,
}

pub type Answer = filed(Text) | tie(Set<Text>) | no_heading(Text) | circular

// `compared` has the codes whose children the item has been compared among so far. `start` is the
// code that the caller named.
pub data Model { outline: Outline, item: Item, compared: List<Text> = [], start: Text = "" }

data WentRound {}

const needs_facts = "the model needs every fact"

pub fn parent_of(code: Str) -> Str { code[..code.size - 1] }

// The codes from the top of the scheme down to this one.
pub fn lineage(code: Str) -> List<Text> {
  List.filled_by(code.size, last => Text(code[..last + 1]))
}

pub fn Model.children(self, code: Str) -> read List<Heading> {
  if code.is_empty() { @outline.headings } else { @heading(code).subheadings }
}

pub fn Model.heading(self, code: Str) -> read Heading {
  @children(parent_of(code)).first_where(child => child.code == code) else panic("no such code")
}

pub fn Model.definitions(self, code: Str) -> List<Definition> {
  if code.is_empty() { @outline.definitions } else { @heading(code).definitions }
}

fn Model.term_holds(self, name: Str, at: Str) -> Bool {
  definition = @definitions(at).first_where(definition => definition.term == name)
    else return @term_holds(name, parent_of(at))
  @holds(definition.means, at, defining: name)
}

pub fn Model.holds(self, condition: Condition, at: Str, defining: Str = "") -> Bool {
  match condition {
    :flag(name) => @item.flags.get(name) else panic(needs_facts)
    :word(name, choices) => choices.has(@item.words.get(name) else panic(needs_facts))
    :number(name, comparison, limit) => {
      number = @item.numbers.get(name) else panic(needs_facts)
      (number < limit and comparison is :under | :at_most)
        or (number == limit and comparison is :at_most | :exactly | :at_least)
        or (number > limit and comparison is :at_least | :over)
    }
    :term(name) => if name == defining {
      @term_holds(name, parent_of(at))
    } else {
      @term_holds(name, at)
    }
    :all_of(parts) => parts.all(part => @holds(part, at, defining))
    :any_of(parts) => parts.any(part => @holds(part, at, defining))
    :none_of(parts) => not parts.any(part => @holds(part, at, defining))
  }
}

pub fn Model.is_excluded(self, code: Str) -> Bool {
  @heading(code).notes.any(note => @holds(note.excludes, code))
}

pub fn Model.is_vouched_for(self, code: Str) -> Bool { @start.starts_with(code) }

// The child of this heading that's on the way to the start.
pub fn Model.next_on_way(self, parent: Str) -> Text? {
  lineage(@start).first_where(code => parent_of(code) == parent)
}

fn Model.matching(self, parent: Str) -> List<Text> {
  @children(parent)
    .filter(
      child => child.covers is :when(condition)
        and (@is_vouched_for(child.code) or @holds(condition, child.code))
    )
    .map(child => child.code)
}

pub fn Model.fitting(self, parent: Str) -> List<Text> {
  @matching(parent).filter(code => not @is_excluded(code))
}

fn Model.cross_references(self, code: Str) -> List<Text> {
  @heading(code).notes.filter(note => @holds(note.excludes, code)).filter_map(note => note.see)
}

fn Model.goes_to_parent(self, code: Str) -> Bool {
  @heading(code).covers is :other
    and not @compared.has(parent_of(code))
    and not (@next_on_way(parent_of(code)) is some(next) and not @is_excluded(next))
    and @matching(parent_of(code))
      .filter(named => not @is_vouched_for(named))
      .any(named => @cross_references(named).any(to => not to.starts_with(code)))
}

// Where an item comes to rest if it's sent to each of these codes.
fn Model.send(self, targets: [Text], trail: List<Text>) -> List<Text> fails WentRound {
  var ends = List<Text>()
  for target in targets {
    if trail.has(target) { fail WentRound {} }
    var onward: List<Text>? = none
    for code in lineage(target) {
      named = @fitting(parent_of(code))
      if @goes_to_parent(code) {
        onward = [Text(parent_of(code))]
      } else if @heading(code).covers is :other and not named.is_empty() {
        onward = named
      } else if @is_excluded(code) {
        onward = @cross_references(code)
      }

      if onward is not none { break }
    }

    if onward is some(next) { ends += @send(next, trail + [target]) } else { ends.push(target) }
  }

  ends
}

fn Model.offer(self, code: Str) -> List<Text> fails WentRound {
  if @is_excluded(code) { @send(@cross_references(code), []) } else { [code] }
}

fn Model.tie_breakers_under(self, code: Str) -> List<TieBreaker> {
  if code.is_empty() { return @outline.tie_breakers }
  @heading(code).tie_breakers else @tie_breakers_under(parent_of(code))
}

// How one contender does against another. Only this much of the model allows for missing numbers.
pub type Duel = won(Defeat) | stopped(List<Fact>) | not_won

pub fn Model.duel(self, winner: Str, loser: Str) -> Duel {
  if winner.starts_with(loser) or loser.starts_with(winner) { return :not_won }
  var depth = 1
  while winner[..depth] == loser[..depth] { depth += 1 }

  (a, b) = (@heading(winner[..depth]), @heading(loser[..depth]))
  list = @tie_breakers_under(parent_of(a.code))
  if list.is_empty() or a.covers is :other { return :not_won }
  won = Defeat { winner, loser, winning_side: a.code, losing_side: b.code, by: :named }
  if b.covers is :other { return :won(won) }

  order = @children(parent_of(a.code)).map(child => child.code)
  is_earlier = order.first_where(code => code == a.code or code == b.code) == a.code
  for tie_breaker in list {
    (is_ahead, by): (Bool, Decider) = match tie_breaker {
      :rank if a.rank == b.rank => continue
      :rank => (a.rank > b.rank, :rank(a.rank, b.rank))
      :share => {
        missing = (a.share + b.share).filter(name => not @item.numbers.has(name))
        if not missing.is_empty() { return :stopped(missing.map(name => :number(name))) }
        mine = a.share.sum(name => @item.numbers[name]).units
        theirs = b.share.sum(name => @item.numbers[name]).units
        if mine == theirs { continue }
        (mine > theirs, :share(Share { millionths: mine }, Share { millionths: theirs }))
      }
      :first => (is_earlier, :first)
      :last => (not is_earlier, :last)
    }

    return if is_ahead { :won(Defeat { ..won, by }) } else { :not_won }
  }

  :not_won
}

pub fn Model.beats(self, winner: Str, loser: Str) -> Bool {
  (winner != loser and winner.starts_with(loser)) or @duel(winner, loser) is :won(_)
}

fn Model.descend(edit self, at: Str) -> Answer fails WentRound {
  if @compared.has(at) { fail WentRound {} }
  @compared.push(at)
  if not at.is_empty() and @children(at).is_empty() { return :filed(at) }

  var ends = @matching(at).flat_map(code => @offer(code))
  if ends.is_empty() {
    ends =
      @children(at).filter(child => child.covers is :other).flat_map(child => @offer(child.code))
  }

  @choose(ends, at)
}

fn Model.choose(edit self, ends: [Text], at: Str) -> Answer fails WentRound {
  if ends.is_empty() { return :no_heading(at) }
  if ends.first_where(code => ends.all(end => end == code or @beats(code, end))) is some(winner) {
    return @descend(winner)
  }

  tied = Set.of(ends.filter(code => not ends.any(end => @beats(end, code))))
  if tied.has(@start) { :circular } else { :tie(tied) }
}

pub fn Model.answer(take self) -> Answer {
  @choose(@send([@start], []), copy @start) catch _ { :circular }
}
