// What a heading's own text says about one item. Nothing here looks at a subheading.

import ./conditions { Subject }
import ./tree { Id, Tree }
import ./truth { Truth, both, either, opposite }

pub data Inquiry { tree: read Tree, subject: Subject }

// Whether the item meets the heading's condition. A catch-all has none to meet.
pub fn Inquiry.matches(self, id: Id) -> Truth {
  if @tree.entries[id].condition is some(condition) { @subject.meets(condition) } else { :yes }
}

pub fn Inquiry.is_excluded(self, id: Id) -> Truth {
  var is_excluded: Truth = :no
  for note in @tree.entries[id].notes {
    is_excluded = either(is_excluded, @subject.meets(note.condition))
  }

  is_excluded
}

// Whether the heading could take the item, if it had no rivals.
pub fn Inquiry.fits(self, id: Id) -> Truth { both(@matches(id), opposite(@is_excluded(id))) }

// Whether any named child of this heading fits. A catch-all there has to wait for a no.
pub fn Inquiry.has_named_fit(self, parent: Id) -> Truth {
  var has_fit: Truth = :no
  for id in @tree.children[parent] {
    if not @tree.is_catch_all(id) { has_fit = either(has_fit, @fits(id)) }
  }

  has_fit
}
