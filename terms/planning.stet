// The terms for the claims on plans and groups.

part of contention

spec fn Operation.uses(self, key: K) -> Bool { @writes.has(key) or @reads.has(key) }

// Whether a reservation is held already, or its key is held exclusively.
spec fn is_covered<K: Key + Copy + Owned>(step: Reservation<K>, held: [Reservation<K>]) -> Bool {
  any hold in held {
    hold.key == step.key and (hold.mode == step.mode or hold.mode == :exclusive)
  }
}

// The work that an attempt which writes `writes` can expect to lose by doing without these steps.
spec fn Advisor.total_risk(self, steps: [Reservation<K>], writes: [K]) -> Duration {
  steps.sum(step => @risk(step.key, if writes.has(step.key) { :writing } else { :reading }))
}

spec fn Advisor.follows(self, key: K, other: K) -> Bool {
  @tracker.entries.get(key) is some(entry) and entry.value.partners.follows(other)
}

spec fn Advisor.are_linked(self, key: K, other: K) -> Bool {
  @follows(key, other) and @follows(other, key)
}

// Whether each key but the first is linked to an earlier one, so that links connect them all.
spec fn Advisor.is_chain(self, keys: [K]) -> Bool {
  every j in 1..keys.size {
    any i in 0..j { @are_linked(keys[i], keys[j]) }
  }
}

// Whether a key pays by itself, with its group, or with the others that are in a rush.
spec fn Advisor.is_worth_reserving(self, key: K, tracked: [K], operation: Operation<K>) -> Bool {
  @pays_alone(key, operation)
    or (any group in @split(tracked) { group.has(key) and @pays(group, operation) })
    or (@is_in_rush(key, operation) and @pays(@failing(tracked, operation), operation))
}

spec fn Advisor.pays_alone(self, key: K, operation: Operation<K>) -> Bool {
  @costs(key, operation.access(key)) is some(costs)
    and costs.retrying - costs.reserving > @options.min_saving * costs.attempt
}

spec fn Advisor.saves_anything(self, key: K, operation: Operation<K>) -> Bool {
  @costs(key, operation.access(key)) is some(costs) and costs.retrying > costs.reserving
}

spec fn Advisor.is_in_rush(self, key: K, operation: Operation<K>) -> Bool {
  @estimate(key, operation.access(key)) is some(seen) and seen.is_in_rush()
}

// Whether a key is in a rush, and reserving would save enough lost work. Waiting has no part in it.
spec fn Advisor.is_in_costly_rush(self, key: K, operation: Operation<K>) -> Bool {
  seen = @estimate(key, operation.access(key)) else return false
  saved = seen.lost_by_retrying() - seen.lost_though_reserved()
  seen.is_in_rush() and saved > @options.min_saving * seen.mean_duration()
}

// Whether a key has credit, and half of its queue outweighs its retries, with room for rounding.
spec fn Advisor.has_credit_and_long_queue(self, key: K, operation: Operation<K>) -> Bool {
  seen = @estimate(key, operation.access(key)) else return false
  seen.credit_left() > 0
    and @options.wait_weight <= 1e30
    and seen.lost_by_retrying() <= 0.499 * @options.wait_weight * seen.queue() - 1e-30
}

// Whether another of the keys is linked to this one, or is in a rush along with it.
spec fn Advisor.has_company(self, key: K, keys: [K], operation: Operation<K>) -> Bool {
  any other in keys {
    other != key
      and (@are_linked(key, other)
        or (@is_in_rush(key, operation) and @is_in_rush(other, operation)))
  }
}
