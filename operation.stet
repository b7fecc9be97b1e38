// An operation's keys, in the one shape that planning and learning both use.

part of contention

// `writes` and `reads` are as the caller gave them, so they may overlap and have repeats.
type Operation<K: Key + Copy + Owned> { writes: [K], reads: [K], only_read: Set<K> }
  claim every key: K {
    @only_read.has(key) == (@reads.has(key) and not @writes.has(key))
  }

fn Operation.new(writes: [K], reads: [K]) -> Operation<K> {
  only_read: Set<K> = if reads.is_empty() {
    Set()
  } else {
    Set.of(reads).difference(Set.of(writes))
  }

  Operation { writes, reads, only_read }
}

// Returns all of its keys, written or read, with any repeats.
fn Operation.keys(self) -> List<K> {
  if @reads.is_empty() { copy @writes } else { @writes + @reads }
}

fn Operation.key_set(self) -> Set<K> {
  var keys = Set.of(@writes)
  keys.extend(@reads)
  keys
}

fn Operation.keys_where(self, is_wanted: fn(K) -> Bool) -> List<K> {
  @writes.filter(is_wanted) + @reads.filter(is_wanted)
}

// A key that's both read and written counts as written.
fn Operation.access(self, key: K) -> Access {
  claim result == if @reads.has(key) and not @writes.has(key) { :reading } else { :writing }

  if @only_read.has(key) { :reading } else { :writing }
}

fn Operation.reservation(self, key: K) -> Reservation<K> {
  Reservation { key, mode: if @access(key) == :reading { :shared } else { :exclusive } }
}
