// Finds the keys that clash together.
//
// Two keys are linked if each has had several conflicts, and the other was in most of the
// operations that they failed. Since that has to hold both ways, a bystander is never linked, and
// nor is a key that's used with everything. A group is a set of keys that links connect.

must only panic explicitly

// The counts are halved when a key has this many conflicts, so that links follow the workload.
const window = 32

// It takes this many shared conflicts to rule out a coincidence.
const min_shared = 3

type Count = Int where 0 <= it <= window

// The other keys that were in use when one key caused its conflicts. A partner's count begins when
// it gets a place here, so it may be too low, but is never too high.
pub type Partners<K: Key + Copy + Owned> { conflicts: Count, shared: Map<K, Int> }
  claim every _, count in @shared { 0 <= count <= @conflicts }

pub fn Partners.new() -> Partners<K> { Partners { conflicts: 0, shared: Map() } }

pub fn Partners.size(self) -> Size { @shared.size }

// Notes a conflict in an operation that also used `others`, and keeps at most `limit` partners.
// `quiet` are the operation's keys that have no conflicts of their own on record.
pub fn Partners.add(edit self, others: Set<K>, quiet: Set<K>, limit: Size) {
  claim @size() <= limit

  // A partner's count only rises if the operation used it, and none is dropped while there's room.
  spec divisor = if old @conflicts == 32 { 2 } else { 1 }
  claim @conflicts == old @conflicts / divisor + 1
  claim every other, count in @shared {
    count == (old self).shared_with(other) / divisor + Int(others.has(other))
  }

  claim if others.size + (old self).size() <= limit {
    every other: K {
      @shared.has(other) == (others.has(other) or (old @shared).has(other))
    }
  }

  claim every other: K {
    others.has(other) or not @follows(other) or (old self).follows(other)
  }

  if @conflicts == window { @halve() }

  // This conflict's keys go first, so that on a tie they replace those that were seen earlier.
  var counts = others.keys().map(other => (other, (@shared.get(other) else 0) + 1))
  for other, count in @shared {
    invariant counts.all(
      ((key, n)) => n == @shared_with(key) + Int(others.has(key))
        and (others.has(key) or @shared.has(key))
    )
    invariant every key: K {
      if others.has(key) or (@shared.has(key) and not _rest.has(key)) {
        counts.any(pair => pair.0 == key)
      }
    }

    if not others.has(other) { counts.push((other, count)) }
  }

  counts.sort_by(((_, count)) => -count)

  // A quiet key can't be linked yet, so it mustn't keep out one that can.
  last_linkable = counts.find_last_where(((key, _)) => others.has(key) and not quiet.has(key))
  if last_linkable is some(at) and at >= limit { counts.sort_by(((key, _)) => quiet.has(key)) }

  counts.truncate(limit)
  prove counts.all(
    ((key, n)) => n == @shared_with(key) + Int(others.has(key))
      and (others.has(key) or @shared.has(key))
  )

  self = Partners { conflicts: @conflicts + 1, shared: Map.of_pairs(counts) }
}

pub fn Partners.halve(edit self) {
  claim @size() <= (old self).size() and @conflicts == old @conflicts / 2
  claim every other: K {
    @shared.has(other) == (old @shared).has(other)
      and @shared_with(other) == (old self).shared_with(other) / 2
  }

  claim every other: K { not @follows(other) or (old self).follows(other) }

  for _, edit count in @shared { count /= 2 }
  @conflicts /= 2
}

// Returns the keys that were in most of this one's conflicts.
pub fn Partners.usual(self) -> List<K> {
  claim every other: K { result.has(other) == @follows(other) }

  @shared.filter_map((other, _) => if @is_usual(other) { other } else { none })
}

pub fn Partners.is_usual(self, other: K) -> Bool {
  claim result == @follows(other)

  @shared.get(other) is some(count) and count >= min_shared and 2 * count > @conflicts
}

spec fn Partners.shared_with(self, other: K) -> Int { @shared.get(other) else 0 }

// Whether another key was in at least three of the recent conflicts, and in more than it missed.
pub spec fn Partners.follows(self, other: K) -> Bool {
  @shared_with(other) >= 3 and @shared_with(other) > @conflicts - @shared_with(other)
}

// Splits keys into the groups that their links connect, with a group of its own for a key that has
// none. Links to any other keys are ignored.
pub fn connect<K: Key + Copy + Owned>(keys: [K], links: fn(K) -> List<K>) -> List<List<K>> {
  claim every key in keys {
    any group in result { group.has(key) }
  }

  claim every group in result {
    group.size > 0 and every key in group { keys.has(key) }
  }

  claim are_apart(result)

  // No group is too small, since no link leads from it to a later one.
  claim every j in 0..result.size {
    every i in 0..j {
      every key in result[i] {
        every other in result[j] { not links(key).has(other) }
      }
    }
  }

  // None is too large, since each key but its first was reached from an earlier one.
  claim every group in result {
    every j in 1..group.size {
      any i in 0..j { links(group[i]).has(group[j]) }
    }
  }

  var ungrouped = Set.of(keys), groups = List<List<K>>()
  for at, first in keys {
    invariant every key in keys[..at] { not ungrouped.has(key) }
    invariant every key in ungrouped { keys.has(key) }
    invariant every key in keys {
      ungrouped.has(key) or any group in groups { group.has(key) }
    }

    invariant every group in groups {
      group.size > 0 and every key in group { keys.has(key) and not ungrouped.has(key) }
    }

    invariant are_apart(groups)
    invariant every group in groups {
      every key in group {
        every other in links(key) { not ungrouped.has(other) }
      }
    }

    invariant every j in 0..groups.size {
      every i in 0..j {
        every key in groups[i] {
          every other in groups[j] { not links(key).has(other) }
        }
      }
    }

    invariant every group in groups {
      every j in 1..group.size {
        any i in 0..j { links(group[i]).has(group[j]) }
      }
    }

    if ungrouped.has(first) { groups.push(take_group(first, edit ungrouped, links)) }
  }

  groups
}

// Takes out `first`, and all the keys that links lead to from there.
fn take_group<K: Key + Copy + Owned>(
  first: K,
  edit ungrouped: Set<K>,
  links: fn(K) -> List<K>,
) -> List<K> {
  proved require ungrouped.has(first)

  claim result.size > 0 and result[0] == first
  claim is_taken_out(result, old ungrouped, ungrouped)
  claim every key in result {
    every other in links(key) { not ungrouped.has(other) }
  }

  claim every j in 1..result.size {
    any i in 0..j { links(result[i]).has(result[j]) }
  }

  _ = ungrouped.swap_remove(first)
  var group: List<K> = [first], done = 0
  while done < group.size {
    invariant group.size > 0 and group[0] == first and is_taken_out(group, old ungrouped, ungrouped)
    invariant every key in group[..done] {
      every other in links(key) { not ungrouped.has(other) }
    }

    invariant every j in 1..group.size {
      any i in 0..j { links(group[i]).has(group[j]) }
    }

    decreases ungrouped.size + group.size - done

    spec before = group
    linked = links(group[done])
    for at, other in linked {
      invariant before.is_prefix_of(group) and is_taken_out(group, old ungrouped, ungrouped)
      invariant every key in before[..done] {
        every other in links(key) { not ungrouped.has(other) }
      }

      invariant every key in linked[..at] { not ungrouped.has(key) }
      invariant every j in before.size..group.size { linked.has(group[j]) }

      if ungrouped.swap_remove(other) { group.push(other) }
    }

    prove every j in before.size..group.size { links(group[done]).has(group[j]) }
    done += 1
  }

  group
}

// Whether `group` lists, once each, the keys that were in `before` and aren't in `after`.
spec fn is_taken_out<K: Key + Copy + Owned>(group: [K], before: Set<K>, after: Set<K>) -> Bool {
  (every key: K { before.has(key) == (after.has(key) or group.has(key)) })
    and (every key in group { not after.has(key) })
    and every j in 0..group.size {
      every i in 0..j { group[i] != group[j] }
    }
}

// Whether no key is in two groups, or twice in one.
pub spec fn are_apart<K: Key + Copy + Owned>(groups: [List<K>]) -> Bool {
  (every j in 0..groups.size {
    every i in 0..j {
      every key in groups[i] { not groups[j].has(key) }
    }
  })
    and every group in groups {
      every j in 0..group.size {
        every i in 0..j { group[i] != group[j] }
      }
    }
}
