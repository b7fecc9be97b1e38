// Finds the keys that clash together.
//
// Two keys are linked if each has had several conflicts, and the other was in most of the
// operations that they failed. Since that has to hold both ways, a bystander is never linked, and
// nor is a key that's used with everything. A group is a set of keys that links connect.

must only panic explicitly

// The counts are halved when a key has this many conflicts, so that links follow the workload.
const window = 32

// It takes this many shared conflicts to rule out a coincidence.
const min_shared = 3

type Count = Int where 0 <= it <= window

// The other keys that were in use when one key caused its conflicts. A partner's count begins when
// it gets a place here, so it may be too low, but is never too high.
pub type Partners<K: Key + Copy + Owned> { conflicts: Count, shared: Map<K, Int> }
  claim every _, count in @shared { 0 <= count <= @conflicts }

pub fn Partners.new() -> Partners<K> { Partners { conflicts: 0, shared: Map() } }

pub fn Partners.size(self) -> Size { @shared.size }

// Notes a conflict in an operation that also used `others`, and keeps at most `limit` partners.
pub fn Partners.add(edit self, others: Set<K>, limit: Size) {
  claim @size() <= limit

  if @conflicts == window { @halve() }

  // This conflict's keys go first, so that on a tie they replace those that were seen earlier.
  var counts = others.map(other => (other, (@shared.get(other) else 0) + 1))
  for other, count in @shared {
    invariant counts.all(((_, n)) => 0 <= n <= @conflicts + 1)

    if not others.has(other) { counts.push((other, count)) }
  }

  counts.sort_by(((_, count)) => -count)
  counts.truncate(limit)
  self = Partners { conflicts: @conflicts + 1, shared: Map.of_pairs(counts) }
}

pub fn Partners.halve(edit self) {
  claim @size() <= (old self).size() and @conflicts == old @conflicts / 2

  for _, edit count in @shared { count /= 2 }
  @conflicts /= 2
}

// Returns the keys that were in most of this one's conflicts.
pub fn Partners.usual(self) -> List<K> {
  @shared.filter_map((other, _) => if @is_usual(other) { other } else { none })
}

pub fn Partners.is_usual(self, other: K) -> Bool {
  @shared.get(other) is some(count) and count >= min_shared and 2 * count > @conflicts
}

// Splits keys into the groups that their links connect, with a group of its own for a key that has
// none. Links to any other keys are ignored.
pub fn connect<K: Key + Copy + Owned>(keys: [K], links: fn(K) -> List<K>) -> List<List<K>> {
  var ungrouped = Set.of(keys), groups = List<List<K>>()
  for first in keys {
    if not ungrouped.swap_remove(first) { continue }

    var group: List<K> = [first], done = 0
    while done < group.size {
      decreases ungrouped.size + group.size - done

      for other in links(group[done]) {
        if ungrouped.swap_remove(other) { group.push(other) }
      }

      done += 1
    }

    groups.push(group)
  }

  groups
}
