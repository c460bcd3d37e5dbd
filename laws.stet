// Checks that a type's equality, comparison and hash agree with each other, and names the few
// values that show each broken law.

pub module

import ./definitions
import ./ordering

pub type Law = definitions.Law
pub type Ordering = ordering.Ordering
