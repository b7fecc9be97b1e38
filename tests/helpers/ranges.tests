// The ranges that several files draw their inputs from.

pub type Failures = Int where 1 <= it <= 40
pub type HotKeys = Int where 1 <= it <= 4
pub type Percent = Int where 0 <= it <= 100
pub type Wait = Duration where it >= 0s

// One conflict in this many names any key.
pub type NamedOneIn = Int where 1 <= it <= 10
