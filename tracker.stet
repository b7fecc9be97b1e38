// Keeps a value for each of the most contended keys, in fixed space.
//
// This is the weighted Misra-Gries summary. Each key has a weight, and when there's no room for a
// new key, the median weight is taken off them all, and those with none left are forgotten. That
// takes the median from at least half of the table, so a key is always kept if it has had more than
// 2 / capacity of all the weight. Unlike in Space-Saving, a newcomer inherits nothing from the key
// that it replaces, so it can't be blamed for that key's conflicts.

must only panic explicitly

part proofs/tracker

pub type Capacity = Int where it >= 1
pub type Span = Duration where it >= 0s

pub data Entry<V: Copy + Owned> { weight: Span, value: V }

pub type Tracker<K: Key + Copy + Owned, V: Copy + Owned> {
  pub readonly capacity: Capacity,
  pub readonly entries: Map<K, Entry<V>>,
}
  claim @entries.size <= @capacity

pub fn Tracker.new(capacity: Capacity) -> Tracker<K, V> { Tracker { capacity, entries: Map() } }

pub fn Tracker.get(self, key: K) -> read V? { (try @entries.get(key)).value }

// Orders keys by their weights. Untracked keys go last, and those that tie stay in order.
pub fn Tracker.heaviest_first(self, keys: [K]) -> List<K> {
  keys.sorted_by(key => -(@entries.get(key)?.weight else 0s))
}

// Starts to track a key with the value `blank`, unless it's tracked already, and adds to its
// weight.
pub fn Tracker.admit(edit self, key: K, weight: Span, take blank: V) {
  claim @capacity == old @capacity and @entries.size <= old @entries.size + 1
  claim @entries.has(key)
    and identical(@entries[key].value, (old @entries).get(key)?.value else old blank)
  claim every other, entry in @entries {
    other == key
      or ((old @entries).has(other) and identical(entry.value, (old @entries)[other].value))
  }

  claim if old @entries.size < @capacity {
    every other, _ in old @entries { @entries.has(other) }
  }

  // Making room takes nothing off any key's lead, so a key that has one is kept.
  claim every other: K { (old self).lead(other) <= 0 or @entries.has(other) }
  claim @total() <= (old self).total() + weight.micros()
  claim every other: K {
    gained = if other == key and (old self).total() + weight.micros() <= max_micros {
      weight.micros()
    } else {
      0
    }

    @lead(other) >= (old self).lead(other) + @capacity * gained - 2 * weight.micros()
  }

  if not @entries.has(key) and @entries.size == @capacity { forget_lighter_half(edit @entries) }
  spec roomy = self
  prove every other: K { roomy.lead(other) >= (old self).lead(other) }
  prove roomy.weight(key) <= roomy.total() <= (old self).total()
  @entries.get_or_insert(key, Entry { weight: 0s, value: blank }).weight += weight
  spec added = @weight(key) - roomy.weight(key)
  prove 0 <= added <= weight.micros() and @total() == roomy.total() + added
  prove added == weight.micros() or roomy.total() + weight.micros() > max_micros
  prove every other: K { other == key or @weight(other) == roomy.weight(other) }
}

// Changes a key's entry, if it's tracked.
pub inline fn Tracker.update(edit self, key: K, change: fn(edit Entry<V>)) {
  if edit @entries.get(key) is some(entry) { change(edit entry) }
}

// Halves every weight, lets `halve_value` age each value, and forgets the keys that weigh nothing.
pub inline fn Tracker.halve(edit self, halve_value: fn(edit V)) {
  for _, edit entry in @entries { halve_value(edit entry.value) }
  halve_weights(edit @entries)
}

fn halve_weights<K: Key + Copy + Owned, V: Copy + Owned>(edit entries: Map<K, Entry<V>>) {
  claim entries.size <= old entries.size and 2 * total_of(entries) <= total_of(old entries)
  claim every key: K {
    weight_in(entries, key) == weight_in(old entries, key) / 2
      and entries.has(key) == (weight_in(entries, key) > 0)
  }

  claim every key, entry in entries { identical(entry.value, (old entries)[key].value) }

  for _, edit entry in entries { entry.weight /= 2 }
  proof total_halves((old entries).entry_list(), entries.entry_list())
  entries.retain((_, entry) => entry.weight > 0s)
}

fn forget_lighter_half<K: Key + Copy + Owned, V: Copy + Owned>(edit entries: Map<K, Entry<V>>) {
  require entries.size > 0

  claim entries.size < old entries.size
  claim every key, entry in entries {
    (old entries).has(key) and identical(entry.value, (old entries)[key].value)
  }

  claim total_of(entries) <= total_of(old entries)
  claim every key: K {
    (old entries.size) * (weight_in(old entries, key) - weight_in(entries, key))
      <= 2 * (total_of(old entries) - total_of(entries))
  }

  weights = entries.map((_, entry) => entry.weight).sorted()
  median = weights[(weights.size - 1) / 2]
  entries.retain((_, entry) => entry.weight > median)
  spec kept = entries
  proof median_lowers_total((old entries).entry_list(), kept.entry_list(), weights, median)
  prove every key, entry in kept {
    (old entries).has(key) and identical(entry.value, (old entries)[key].value)
  }

  prove every key: K {
    weight_in(old entries, key) <= median.micros()
      or weight_in(kept, key) == weight_in(old entries, key)
  }

  for _, edit entry in entries { entry.weight -= median }
  prove every key, entry in kept {
    weight_in(entries, key) == entry.weight.micros() - median.micros()
  }

  prove entries.size == kept.size and every i in 0..kept.size {
    entries.entry_list()[i].value.weight.micros()
      == kept.entry_list()[i].value.weight.micros() - median.micros()
  }

  proof total_falls(kept.entry_list(), entries.entry_list(), median)

  // No key lost more than the median, and the total lost at least that for half of the keys.
  prove (old entries.size) * median.micros() <= 2 * (total_of(old entries) - total_of(entries))
  prove every key: K {
    (old entries.size) * (weight_in(old entries, key) - weight_in(entries, key))
      <= (old entries.size) * median.micros()
  } by {
    prove weight_in(old entries, key) - weight_in(entries, key) <= median.micros()
  }
}

// The rest is for claims, and counts time in microseconds.

// The longest Duration, which is about 36,000 years. A weight stops growing there.
pub const max_micros = 1 << 60

spec fn weight_in<K: Key + Copy + Owned, V: Copy + Owned>(
  entries: Map<K, Entry<V>>,
  key: K,
) -> Int {
  if entries.get(key) is some(entry) { entry.weight.micros() } else { 0 }
}

spec fn total_of<K: Key + Copy + Owned, V: Copy + Owned>(entries: Map<K, Entry<V>>) -> Int {
  sum_of(entries.entry_list())
}

pub spec fn Tracker.weight(self, key: K) -> Int { weight_in(@entries, key) }
pub spec fn Tracker.total(self) -> Int { total_of(@entries) }

// This is positive if a key has more than 2 / capacity of the weight.
pub spec fn Tracker.lead(self, key: K) -> Int { @capacity * @weight(key) - 2 * @total() }

spec fn sum_of<K: Key + Copy + Owned, V: Copy + Owned>(rows: [MapEntry<K, Entry<V>>]) -> Int {
  rows.sum(row => row.value.weight.micros())
}
