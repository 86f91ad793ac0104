// Files an item under the right heading of a classification scheme.

pub module

import ./src/build { build_tree }
import ./src/conditions
import ./src/inquiry { Inquiry }
import ./src/outline
import ./src/ruling
import ./src/tree { Tree }
import ./src/truth
import ./src/walk { walk }

// What a scheme is made from.
pub type Outline = outline.Outline
pub type Heading = outline.Heading
pub type Coverage = outline.Coverage
pub type Note = outline.Note
pub type Condition = conditions.Condition
pub type Comparison = conditions.Comparison
pub type SchemeError = outline.SchemeError

// What's filed.
pub type Item = conditions.Item
pub type Number = conditions.Number
pub type Fact = truth.Fact

// What comes back.
pub type Ruling = ruling.Ruling
pub type Outcome = ruling.Outcome
pub type Contention = ruling.Contention

// A checked outline. Build it once, and classify any number of items with it.
pub type Scheme { tree: Tree }

pub fn Scheme.new(written: Outline) -> Scheme fails SchemeError {
  Scheme { tree: build_tree(written) }
}

// Works down the scheme a level at a time, and returns the item's code or why it has none yet.
pub fn Scheme.classify(self, item: Item) -> Ruling {
  Ruling { outcome: walk(Inquiry { tree: @tree, item }) }
}
