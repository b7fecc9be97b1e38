// Chooses the keys that an operation should reserve.

part of contention

// Returns a plan that says how to reserve each key.
fn Advisor.reservations(self, operation: Operation<K>, failures: Size) -> List<Reservation<K>> {
  @choose(operation, failures).map(key => operation.reservation(key))
}

// Picks the keys of either sort of plan. One that's only read is weighed by its readers' estimate,
// and any other by its writers'.
fn Advisor.choose(self, operation: Operation<K>, failures: Size) -> List<K> {
  spec keys = operation.writes + operation.reads

  claim every i in 0..result.size {
    every j in 0..i { result[j] < result[i] }
  }

  claim every key in result { keys.has(key) }
  claim if failures >= @options.allowed_failures {
    every key in keys { result.has(key) }
  } else {
    every key in result { @stats(key) is not none }
  }

  // Before that, the costs decide.
  claim failures >= @options.allowed_failures or every key in keys {
    result.has(key) == @is_worth_reserving(key, @tracked(operation), operation)
  }

  // So a key whose retries cost clearly more than its queue is always listed. One whose retries
  // don't is only listed for the sake of others, and no list is made that saves nothing on any key.
  claim every key in keys { not @pays_alone(key, operation) or result.has(key) }
  claim failures >= @options.allowed_failures or every key in result {
    @pays_alone(key, operation) or @has_company(key, keys, operation)
  }

  claim failures >= @options.allowed_failures
    or result.is_empty()
    or any key in result { @saves_anything(key, operation) }

  // No queue, however long, keeps a key that's in a rush from being listed.
  claim every key in keys { not @is_in_costly_rush(key, operation) or result.has(key) }

  // A burst doesn't send operations into a long queue, except for the sake of other keys.
  claim failures >= @options.allowed_failures or every key in result {
    not @has_credit_and_long_queue(key, operation) or @has_company(key, keys, operation)
  }

  prove every key in keys {
    not @is_in_costly_rush(key, operation) or @pays_alone(key, operation)
  } by {
    rush_and_burst(self, key, operation)
  }

  prove every key in keys {
    failures >= @options.allowed_failures
      or not (@has_credit_and_long_queue(key, operation) and @pays_alone(key, operation))
  } by {
    rush_and_burst(self, key, operation)
  }

  if failures >= @options.allowed_failures { return in_order(operation.keys()) }
  tracked = @tracked(operation)
  chosen = @worth_reserving(tracked, operation)
  prove every key in keys {
    tracked.has(key) or not @is_worth_reserving(key, tracked, operation)
  }

  prove every key in keys {
    chosen.has(key) == @is_worth_reserving(key, tracked, operation)
  }

  prove every key in keys {
    not @has_company(key, tracked, operation) or @has_company(key, keys, operation)
  }

  ordered = tracked.filter(key => chosen.has(key))
  proof filter_keeps_order(tracked, key => chosen.has(key))
  prove every key: K { ordered.has(key) == chosen.has(key) }
  ordered
}

// Returns an operation's tracked keys, once each and in the global order. A sum of costs is
// rounded at each step, so if they kept the request's order, that could decide a tie.
fn Advisor.tracked(self, operation: Operation<K>) -> List<K> {
  claim every key: K {
    result.has(key) == (operation.uses(key) and @history(key) is not none)
  }

  claim every i in 0..result.size {
    every j in 0..i { result[j] < result[i] }
  }

  in_order(operation.keys_where(key => @tracker.entries.has(key)))
}

// Keys that clash together are weighed together, since it's no use to queue for one and then fail
// on the next. If that doesn't pay, each still has its own chance.
fn Advisor.worth_reserving(self, tracked: [K], operation: Operation<K>) -> Set<K> {
  claim every key in tracked {
    result.has(key) == @is_worth_reserving(key, tracked, operation)
  }

  claim every key in result {
    tracked.has(key) and (@pays_alone(key, operation) or @has_company(key, tracked, operation))
  }

  claim result.is_empty() or any key in result { @saves_anything(key, operation) }

  var chosen = Set<K>()
  groups = @split(tracked)
  for at, group in groups {
    invariant every key: K {
      chosen.has(key) == any done in groups[..at] {
        done.has(key) and (@pays(done, operation) or @pays_alone(key, operation))
      }
    }

    invariant every key in chosen {
      tracked.has(key) and (@pays_alone(key, operation) or @has_company(key, tracked, operation))
    }

    invariant chosen.is_empty() or any key in chosen { @saves_anything(key, operation) }

    prove every key in group { group.size == 1 or @has_company(key, tracked, operation) } by {
      chain_has_company(self, group, key, tracked, operation)
    }

    chosen.extend(@paying_part(group, operation))
  }

  // The operation can't get through while any of these is unreserved. So they're weighed together
  // too, whatever their links, and without the queues of their partners.
  failing = @failing(tracked, operation)
  if @pays(failing, operation) { chosen.extend(failing) }
  chosen
}

fn Advisor.paying_part(self, group: [K], operation: Operation<K>) -> List<K> {
  claim every key: K {
    result.has(key) == (group.has(key) and (@pays(group, operation) or @pays_alone(key, operation)))
  }

  claim result.is_empty() or any key in result { @saves_anything(key, operation) }
  claim every key in result { group.size > 1 or @pays_alone(key, operation) }

  if @pays(group, operation) { copy group } else { group.filter(key => @pays([key], operation)) }
}

// Returns those of an operation's tracked keys that are in a rush, once each and in the global
// order.
fn Advisor.failing(self, tracked: [K], operation: Operation<K>) -> List<K> {
  claim every key: K {
    result.has(key) == (tracked.has(key) and @is_in_rush(key, operation))
  }

  claim every j in 0..result.size {
    every i in 0..j { result[i] < result[j] }
  }

  claim every key in result { result.size == 1 or @has_company(key, tracked, operation) } by {
    prove result.size == 1 or result[0] != key or result[1] != key
  }

  in_order(
    tracked.filter(
      key => @tracker.get(key) is some(seen)
        and seen.history.estimate(operation.access(key)).always_fails()
    )
  )
}

// Whether it pays an operation to reserve all of a group of its keys.
fn Advisor.pays(self, group: [K], operation: Operation<K>) -> Bool {
  spec all = group.filter_map(key => @costs(key, operation.access(key)))
  claim result == (total_saving(all) > @options.min_saving * longest_attempt(all))
  claim if group.size == 1 { result == @pays_alone(group[0], operation) }
  claim if result {
    any key in group { @saves_anything(key, operation) }
  }

  costs = group.filter_map(key => @costs(key, operation.access(key)))
  prove if group.size == 1 {
    if @costs(group[0], operation.access(group[0])) is some(only) {
      costs.size == 1 and identical(costs[0], only)
    } else {
      costs.size == 0
    }
  }

  favor_reserving(costs, @options.min_saving)
}

fn Advisor.costs(self, key: K, access: Access) -> Costs? {
  @tracker.get(key)?.history.estimate(access).costs(@options.wait_weight, @options.allowed_failures)
}

// Splits keys into the groups that the links between them connect.
fn Advisor.split(self, keys: [K]) -> List<List<K>> {
  claim every key in keys {
    any group in result { group.has(key) }
  }

  claim every group in result {
    @is_chain(group) and every key in group { keys.has(key) }
  }

  claim are_apart(result)
  claim every group in result {
    every key in group {
      every other in keys { not @are_linked(key, other) or group.has(other) }
    }
  }

  groups = connect(keys, key => @links(key))
  prove every i, group in groups {
    every j, others in groups {
      i == j or every key in group {
        every other in others { not @are_linked(key, other) }
      }
    }
  }

  groups
}

fn Advisor.links(self, key: K) -> List<K> {
  claim every other: K { result.has(other) == @are_linked(key, other) }

  evidence = @tracker.get(key) else return []
  evidence.partners.usual()
    .filter(other => @tracker.get(other) is some(theirs) and theirs.partners.is_usual(key))
}

fn without_held<K: Key + Copy + Owned>(
  plan: [Reservation<K>],
  held: [Reservation<K>],
) -> List<Reservation<K>> {
  claim result == plan.filter(step => not is_covered(step, held))

  holding = Set.of(held.map(hold => hold.key))
  exclusive = Set.of(held.filter(hold => hold.mode == :exclusive).map(hold => hold.key))
  prove every key: K {
    exclusive.has(key) == any hold in held { hold.key == key and hold.mode == :exclusive }
  }

  plan.filter(step => match step.mode {
    :shared => not holding.has(step.key)
    :exclusive => not exclusive.has(step.key)
  })
}

// The work that an attempt can expect to lose by leaving a key unreserved.
fn Advisor.risk(self, key: K, access: Access) -> Span {
  @tracker.get(key)?.history.estimate(access).risk() else 0s
}

// Returns each of the keys once, in the global order.
fn in_order<K: Ordered + Copy>(take keys: List<K>) -> List<K> {
  keys.sort()
  keys.dedup()
  keys
}
