// Files an item under the right heading of a classification scheme.

pub module

import ./src/conditions
import ./src/truth

pub type Item = conditions.Item
pub type Number = conditions.Number
pub type Fact = truth.Fact
pub type Condition = conditions.Condition
pub type Comparison = conditions.Comparison
