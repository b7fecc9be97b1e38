// Decides, for each key, whether work should proceed optimistically or wait its turn.
//
// Ask an Advisor for a `plan` before each attempt at an operation, and reserve the keys that it
// lists, in that order. The Advisor holds no locks and reads no clock, so it fits any store.

pub module

must only panic explicitly

pub data Options {
  // An operation that has failed this many times is told to reserve all of its keys.
  allowed_failures: Size = 3,
}

// K is the type of the keys. Its `<` is the one global order in which they're reserved.
pub type Advisor<K: Key + Ordered + Copy + Owned> { pub readonly options: Options }

pub fn Advisor.new(options: Options = Options {}) -> Advisor<K> { Advisor { options } }

// Returns the keys to reserve before an attempt, in the order in which to reserve them. `keys` are
// all that the operation uses, in any order, and `failures` is how often it has failed so far.
pub fn Advisor.plan(self, keys: [K], failures: Size) -> List<K> {
  claim every i in 0..result.size {
    every j in 0..i { result[j] < result[i] }
  }

  claim every key in result { keys.has(key) }
  claim if failures >= @options.allowed_failures {
    every key in keys { result.has(key) }
  }

  if failures >= @options.allowed_failures { in_order(keys) } else { [] }
}

// Returns each of the keys once, in the global order.
fn in_order<K: Ordered + Copy>(keys: [K]) -> List<K> {
  var ordered = keys.sorted()
  ordered.dedup()
  ordered
}
