// What a heading's own text says about one item. Nothing here looks at a subheading.

import ./conditions { Subject }
import ./outline { TieBreaker }
import ./precedence { Precedence }
import ./tree { Id, Tree, root }
import ./truth { Degree, Fact, Truth, both, either, opposite }

// The precedences are indexed by Id. The start is the heading that the caller named, or the root.
pub data Inquiry {
  tree: read Tree,
  precedences: read List<Precedence>,
  subject: Subject,
  start: Id = root,
}

// The list by which this heading is compared with its siblings.
pub fn Inquiry.tie_breakers_for(self, id: Id) -> [TieBreaker] {
  @precedences[@tree.parents[id]].tie_breakers
}

// Whether the heading is the start or lies above it, so that the caller vouches for its condition.
pub fn Inquiry.is_on_way(self, id: Id) -> Bool {
  claim result == @is_vouched_for(id)

  @tree.is_within(@start, id)
}

// Whether the item meets the heading's condition. A catch-all has none to meet.
pub fn Inquiry.matches(self, id: Id) -> Truth {
  claim every degree: Degree { result.holds(degree) == @does_match(id, degree) }

  condition = @tree.entries[id].condition else return :yes
  if @is_on_way(id) { :yes } else { @subject.meets(condition) }
}

pub fn Inquiry.is_excluded(self, id: Id) -> Truth {
  claim (result is :no) == @is_clear_of_notes(id)
  claim (result is :yes) == @is_barred(id)
  claim every fact: Fact {
    result.awaits(fact)
      == (not @is_barred(id)
        and any note in @tree.entries[id].notes { @subject.needs(note.condition, fact) })
  }

  var is_excluded: Truth = :no
  for note in @tree.entries[id].notes {
    is_excluded = either(is_excluded, @subject.meets(note.condition))
  }

  is_excluded
}

// Whether the heading could take the item, if it had no rivals.
pub fn Inquiry.fits(self, id: Id) -> Truth {
  claim (result is :no) == @is_ruled_out(id)
  claim if result is :yes { @is_clear_of_notes(id) }
  claim every degree: Degree { result.holds(degree) == @does_fit(id, degree) }
  claim every fact: Fact {
    result.awaits(fact) == (not @is_ruled_out(id) and @needs(id, fact))
  }

  both(@matches(id), opposite(@is_excluded(id)))
}

// Whether any named child of this heading fits. A catch-all there has to wait for a no.
pub fn Inquiry.has_named_fit(self, parent: Id) -> Truth {
  claim (result is :no) == @rules_out_named(parent)
  claim every degree: Degree { result.holds(degree) == @has_named(parent, degree) }

  var has_fit: Truth = :no
  for id in @tree.children[parent] {
    if not @tree.is_catch_all(id) { has_fit = either(has_fit, @fits(id)) }
  }

  has_fit
}

// Whether a child of this heading is on the way to the start, and no note excludes the item from
// it. The caller has then settled this level, as a comparison would have.
pub fn Inquiry.skips(self, parent: Id) -> Truth {
  claim every degree: Degree { result.holds(degree) == @does_skip(parent, degree) }

  var skips: Truth = :no
  for id in @tree.children[parent] {
    if @is_on_way(id) { skips = either(skips, @fits(id)) }
  }

  skips
}

// The rules are stated in these terms. A missing fact never clears a heading or rules one out.

pub spec fn Inquiry.is_vouched_for(self, id: Id) -> Bool { @tree.descends(@start, id) }

// The item is known not to be what any of the heading's notes exclude.
pub spec fn Inquiry.is_clear_of_notes(self, id: Id) -> Bool {
  id < @tree.entries.size
    and every note in @tree.entries[id].notes { @subject.shows(note.condition, false) }
}

pub spec fn Inquiry.is_barred(self, id: Id) -> Bool {
  id < @tree.entries.size
    and any note in @tree.entries[id].notes { @subject.shows(note.condition, true) }
}

// Only the heading's own condition and notes can rule it out, and never its subheadings.
pub spec fn Inquiry.is_ruled_out(self, id: Id) -> Bool {
  opaque

  id < @tree.entries.size
    and (@is_barred(id)
      or @tree.entries[id].condition is some(condition)
        and not @is_vouched_for(id)
        and @subject.shows(condition, false))
}

// The heading's condition or one of its notes is open for want of this fact.
pub spec fn Inquiry.needs(self, id: Id, fact: Fact) -> Bool {
  opaque

  id < @tree.entries.size
    and ((any note in @tree.entries[id].notes { @subject.needs(note.condition, fact) })
      or @tree.entries[id].condition is some(condition)
        and not @is_vouched_for(id)
        and @subject.needs(condition, fact))
}

// A named heading that's still in the running.
pub spec fn Inquiry.is_rival(self, id: Id) -> Bool {
  id < @tree.entries.size and @tree.entries[id].condition is not none and not @is_ruled_out(id)
}

pub spec fn Inquiry.rules_out_named(self, parent: Id) -> Bool {
  parent < @tree.children.size and every id in @tree.children[parent] { not @is_rival(id) }
}

// None of the heading's notes excludes the item, and if it's a catch-all then every named sibling
// has been ruled out.
pub spec fn Inquiry.admits(self, id: Id) -> Bool {
  @is_clear_of_notes(id)
    and (@tree.entries[id].condition is not none or @rules_out_named(@tree.parents[id]))
}

// The heading admits the item, and so does every heading above it.
pub spec fn Inquiry.is_open(self, id: Id) -> Bool {
  opaque

  id < @tree.entries.size and every above in 1..@tree.entries.size {
    if @tree.descends(id, above) { @admits(above) }
  }
}

// These say the same of what's certain and of what's possible.

pub spec fn Inquiry.does_match(self, id: Id, degree: Degree) -> Bool {
  id < @tree.entries.size
    and if @tree.entries[id].condition is some(condition) {
      @is_vouched_for(id) or @subject.allows(condition, true, degree)
    }
}

pub spec fn Inquiry.escapes_notes(self, id: Id, degree: Degree) -> Bool {
  id < @tree.entries.size
    and if degree is :surely { @is_clear_of_notes(id) } else { not @is_barred(id) }
}

pub spec fn Inquiry.does_fit(self, id: Id, degree: Degree) -> Bool {
  opaque

  @does_match(id, degree) and @escapes_notes(id, degree)
}

pub spec fn Inquiry.has_named(self, parent: Id, degree: Degree) -> Bool {
  parent < @tree.children.size and any id in @tree.children[parent] {
    @tree.entries[id].condition is not none and @does_fit(id, degree)
  }
}

pub spec fn Inquiry.does_skip(self, parent: Id, degree: Degree) -> Bool {
  parent < @tree.children.size
    and any id in @tree.children[parent] { @is_vouched_for(id) and @does_fit(id, degree) }
}

// The heading is named, or else none of its named siblings fits.
pub spec fn Inquiry.is_uncontested(self, id: Id, degree: Degree) -> Bool {
  id < @tree.entries.size
    and (@tree.entries[id].condition is not none
      or not @has_named(@tree.parents[id], degree.flipped()))
}

pub spec fn Inquiry.lets_by(self, id: Id, degree: Degree) -> Bool {
  opaque

  @is_uncontested(id, degree) and @escapes_notes(id, degree)
}
