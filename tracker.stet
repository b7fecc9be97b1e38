// Keeps a value for each of the most contended keys, in fixed space.
//
// This is the weighted Misra-Gries summary. Each key has a weight, and when there's no room for a
// new key, the median weight is taken off them all, and those with none left are forgotten. That
// takes the median from at least half of the table, so a key is always kept if it has had more than
// 2 / capacity of all the weight. Unlike in Space-Saving, a newcomer inherits nothing from the key
// that it replaces, so it can't be blamed for that key's conflicts.

must only panic explicitly

pub type Capacity = Int where it >= 1
pub type Span = Duration where it >= 0s

pub data Entry<V: Copy + Owned> { weight: Span, value: V }

pub type Tracker<K: Key + Copy + Owned, V: Copy + Owned> {
  pub readonly capacity: Capacity,
  pub readonly entries: Map<K, Entry<V>>,
}
  claim @entries.size <= @capacity

pub fn Tracker.new(capacity: Capacity) -> Tracker<K, V> { Tracker { capacity, entries: Map() } }

pub fn Tracker.get(self, key: K) -> read V? { (try @entries.get(key)).value }

// Orders keys by their weights. Untracked keys go last, and those that tie stay in order.
pub fn Tracker.heaviest_first(self, keys: [K]) -> List<K> {
  keys.sorted_by(key => -(@entries.get(key)?.weight else 0s))
}

// Starts to track a key with the value `blank`, unless it's tracked already, and adds to its
// weight.
pub fn Tracker.admit(edit self, key: K, weight: Span, take blank: V) {
  claim @capacity == old @capacity and @entries.size <= old @entries.size + 1
  claim @entries.has(key)
    and identical(@entries[key].value, (old @entries).get(key)?.value else old blank)
  claim every other, entry in @entries {
    other == key
      or ((old @entries).has(other) and identical(entry.value, (old @entries)[other].value))
  }

  claim if old @entries.size < @capacity {
    every other, _ in old @entries { @entries.has(other) }
  }

  if not @entries.has(key) and @entries.size == @capacity { forget_lighter_half(edit @entries) }
  @entries.get_or_insert(key, Entry { weight: 0s, value: blank }).weight += weight
}

// Changes a key's entry, if it's tracked.
pub inline fn Tracker.update(edit self, key: K, change: fn(edit Entry<V>)) {
  if edit @entries.get(key) is some(entry) { change(edit entry) }
}

// Halves every weight, lets `halve_value` age each value, and forgets the keys that weigh nothing.
pub inline fn Tracker.halve(edit self, halve_value: fn(edit V)) {
  for _, edit entry in @entries {
    entry.weight /= 2
    halve_value(edit entry.value)
  }

  @entries.retain((_, entry) => entry.weight > 0s)
}

fn forget_lighter_half<K: Key + Copy + Owned, V: Copy + Owned>(edit entries: Map<K, Entry<V>>) {
  require entries.size > 0

  claim entries.size < old entries.size
  claim every key, entry in entries {
    (old entries).has(key) and identical(entry.value, (old entries)[key].value)
  }

  weights = entries.map((_, entry) => entry.weight).sorted()
  median = weights[(weights.size - 1) / 2]
  entries.retain((_, entry) => entry.weight > median)
  for _, edit entry in entries { entry.weight -= median }
}
