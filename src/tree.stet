// A scheme's headings, numbered so that a walk can go up, down and across.

import ./conditions { Clause }

pub type Id = Size

// The root stands for the scheme itself, and its children are the top headings.
pub const root: Id = 0

// What a ruling calls the root, if a catch-all at the top gives way to it.
pub const top = "the top"

pub data Exclusion { condition: Clause, see: Id?, text: Text }

// A heading, apart from its place in the tree. A catch-all has no condition.
pub data Entry { code: Text, title: Text, condition: Clause?, notes: List<Exclusion> }

// The lists are indexed by Id. The root is its own parent.
pub type Tree {
  pub readonly entries: List<Entry>,
  pub readonly parents: List<Id>,
  pub readonly children: List<List<Id>>,
}
  claim @entries.size > 0 and @parents.size == @entries.size and @children.size == @entries.size
  claim @parents[root] == root

  // A heading comes after its parent, which lists it, and nothing else lists it.
  claim every id in 1..@parents.size { @parents[id] < id and @children[@parents[id]].has(id) }
  claim every parent, ids in @children {
    every id in ids { 0 < id < @parents.size and @parents[id] == parent }
  }

  // Siblings' ids are in the order that they're listed in, which "first" and "last" go by.
  claim every ids in @children {
    every later in 0..ids.size {
      every earlier in 0..later { ids[earlier] < ids[later] }
    }
  }

pub fn Tree.new() -> Tree {
  always = Clause { condition: :all_of([]) }
  everything = Entry { code: top, title: "", condition: always, notes: [] }
  Tree { entries: [everything], parents: [root], children: [[]] }
}

pub fn Tree.add(edit self, parent: Id, take entry: Entry) {
  require parent < @entries.size

  @children[parent].push(@entries.size)
  @entries.push(entry)
  @parents.push(parent)
  @children.push([])
}

pub fn Tree.is_catch_all(self, id: Id) -> Bool { @entries[id].condition is none }

pub fn Tree.catch_all_under(self, parent: Id) -> Id? {
  claim if result is some(id) { @children[parent].has(id) and @entries[id].condition is none }
  claim result == @last_resort(parent)

  @children[parent].first_where(child => @is_catch_all(child))
}

pub spec fn Tree.last_resort(self, parent: Id) -> Id? {
  siblings = try @children.get(parent)
  siblings.first_where(id => id < @entries.size and @entries[id].condition is none)
}

// Returns none for the root.
pub fn Tree.code(self, id: Id) -> Text? {
  if id == root { none } else { @entries[id].code }
}

pub spec fn Tree.has_subheadings(self, id: Id) -> Bool {
  id < @children.size and @children[id].size > 0
}

pub spec fn Tree.has_code(self, id: Id, code: Text) -> Bool {
  id < @entries.size and @entries[id].code == code
}

// The headings on the way down to this one from `below`, which isn't among them.
pub fn Tree.path_to(self, id: Id, below: Id = root) -> List<Id> {
  claim every above: Id {
    result.has(above) == (above > below and @descends(id, above))
  }

  claim every above in result { above < @entries.size }
  claim every later in 0..result.size {
    every earlier in 0..later { result[earlier] < result[later] }
  }

  var path = List<Id>(), at = id
  while at > below {
    invariant every passed in path { at < passed < @entries.size }
    invariant every above: Id {
      (path.has(above) or above > below and @descends(at, above))
        == (above > below and @descends(id, above))
    }

    path.push(at)
    at = @parents[at]
  }

  path.reverse()
  path
}

// For each heading above any of these, its children that are on the way down to them.
pub fn Tree.ways_to(self, ids: [Id]) -> Map<Id, Set<Id>> {
  var ways = Map<Id, Set<Id>>()
  for id in ids {
    var at = id
    while at != root and ways.get_or_insert(@parents[at], Set()).add(at) { at = @parents[at] }
  }

  ways
}

// Whether a heading is `branch` itself, or lies beneath it.
pub fn Tree.is_within(self, id: Id, branch: Id) -> Bool {
  claim result == @descends(id, branch)

  var at = id
  while at > branch { at = @parents[at] }

  at == branch
}

// The lowest heading that has all of these at or beneath it.
pub fn Tree.fork_of(self, ids: [Id]) -> Id {
  claim every id in ids { @descends(id, result) }

  var fork = ids.first() else root
  for done, id in ids {
    var at = id
    while at != fork {
      decreases at + fork
      invariant @descends(id, at) and every earlier in ids[..done] { @descends(earlier, fork) }

      proof if at < @parents.size { @descent_is_transitive(id, at, @parents[at]) }
      if at > fork { at = @parents[at] } else { fork = @parents[fork] }
    }
  }

  fork
}

pub proof fn Tree.descent_is_transitive(self, id: Id, middle: Id, branch: Id) {
  claim if @descends(id, middle) and @descends(middle, branch) { @descends(id, branch) }
}

pub proof fn Tree.root_has_all(self, id: Id) {
  claim if id < @entries.size { @descends(id, root) }
}

// Of two headings above this one, the later lies within the earlier.
pub proof fn Tree.ancestors_line_up(self, id: Id, a: Id, b: Id) {
  claim if @descends(id, a) and @descends(id, b) {
    if a >= b { @descends(a, b) } else { @descends(b, a) }
  }
}

pub proof fn Tree.descent_has_a_first_step(self, id: Id, branch: Id) {
  claim if id != branch and @descends(id, branch) {
    any child in 1..@parents.size { @parents[child] == branch and @descends(id, child) }
  }
}

pub spec fn Tree.descends(self, id: Id, branch: Id) -> Bool { lies_within(@parents, id, branch) }

pub spec fn lies_within(parents: [Id], id: Id, branch: Id) -> Bool {
  decreases id
  claim if result { branch <= id }

  id == branch
    or 0 < id < parents.size and parents[id] < id and lies_within(parents, parents[id], branch)
}
