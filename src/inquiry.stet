// What a heading's own text says about one item. Nothing here looks at a subheading.

import ./conditions { Item, evaluate }
import ./tree { Id, Tree }
import ./truth { Truth }

pub data Inquiry { tree: read Tree, item: read Item }

// Whether the heading could take the item, if it had no rivals.
pub fn Inquiry.fits(self, id: Id) -> Truth {
  if @tree.entries[id].condition is some(condition) { evaluate(condition, @item) } else { :yes }
}
