// Chooses the keys that an operation should reserve.

part of contention

// A key that's both read and written counts as written.
fn keys_only_read<K: Key + Copy + Owned>(writes: [K], reads: [K]) -> Set<K> {
  claim every key: K { result.has(key) == (reads.has(key) and not writes.has(key)) }

  if reads.is_empty() { Set() } else { Set.of(reads).difference(Set.of(writes)) }
}

fn access_to<K: Key + Copy + Owned>(key: K, only_read: Set<K>) -> Access {
  if only_read.has(key) { :reading } else { :writing }
}

// Picks the keys of either sort of plan. `keys` are all of the operation's. Those in `only_read`
// are weighed by their readers' estimates, and the rest by their writers'.
fn Advisor.choose(self, keys: [K], only_read: Set<K>, failures: Size) -> List<K> {
  claim every i in 0..result.size {
    every j in 0..i { result[j] < result[i] }
  }

  claim every key in result { keys.has(key) }
  claim if failures >= @options.allowed_failures {
    every key in keys { result.has(key) }
  } else {
    every key in result { @stats(key) is not none }
  }

  // Before that, the costs decide.
  claim failures >= @options.allowed_failures or every key in keys {
    result.has(key) == @is_worth_reserving(key, @tracked(keys), only_read)
  }

  // So a key whose retries cost clearly more than its queue is always listed. One whose retries
  // don't is only listed for the sake of others, and no list is made that saves nothing on any key.
  claim every key in keys { not @pays_alone(key, only_read) or result.has(key) }
  claim failures >= @options.allowed_failures or every key in result {
    @pays_alone(key, only_read) or @has_company(key, keys, only_read)
  }

  claim failures >= @options.allowed_failures
    or result.is_empty()
    or any key in result { @saves_anything(key, only_read) }

  // No queue, however long, keeps a key that's in a rush from being listed.
  claim every key in keys { not @is_in_costly_rush(key, only_read) or result.has(key) }

  // A burst doesn't send operations into a long queue, except for the sake of other keys.
  claim failures >= @options.allowed_failures or every key in result {
    not @has_credit_and_long_queue(key, only_read) or @has_company(key, keys, only_read)
  }

  prove every key in keys {
    not @is_in_costly_rush(key, only_read) or @pays_alone(key, only_read)
  } by {
    rush_and_burst(self, key, only_read)
  }

  prove every key in keys {
    failures >= @options.allowed_failures
      or not (@has_credit_and_long_queue(key, only_read) and @pays_alone(key, only_read))
  } by {
    rush_and_burst(self, key, only_read)
  }

  if failures >= @options.allowed_failures { return in_order(keys) }
  tracked = @tracked(keys)
  chosen = @worth_reserving(tracked, only_read)
  prove every key in keys {
    tracked.has(key) or not @is_worth_reserving(key, tracked, only_read)
  }

  prove every key in keys {
    chosen.has(key) == @is_worth_reserving(key, tracked, only_read)
  }

  prove every key in keys {
    not @has_company(key, tracked, only_read) or @has_company(key, keys, only_read)
  }

  ordered = tracked.filter(key => chosen.has(key))
  proof filter_keeps_order(tracked, key => chosen.has(key))
  prove every key: K { ordered.has(key) == chosen.has(key) }
  ordered
}

// Returns the tracked ones among the keys, once each and in the global order. A sum of costs is
// rounded at each step, so if they kept the request's order, that could decide a tie.
fn Advisor.tracked(self, keys: [K]) -> List<K> {
  claim every key: K {
    result.has(key) == (keys.has(key) and @history(key) is not none)
  }

  claim every i in 0..result.size {
    every j in 0..i { result[j] < result[i] }
  }

  in_order(keys.filter(key => @tracker.entries.has(key)))
}

// Keys that clash together are weighed together, since it's no use to queue for one and then fail
// on the next. If that doesn't pay, each still has its own chance.
fn Advisor.worth_reserving(self, keys: [K], only_read: Set<K>) -> Set<K> {
  claim every key in keys { result.has(key) == @is_worth_reserving(key, keys, only_read) }
  claim every key in result {
    keys.has(key) and (@pays_alone(key, only_read) or @has_company(key, keys, only_read))
  }

  claim result.is_empty() or any key in result { @saves_anything(key, only_read) }

  var chosen = Set<K>()
  groups = @split(keys)
  for at, group in groups {
    invariant every key: K {
      chosen.has(key) == any done in groups[..at] {
        done.has(key) and (@pays(done, only_read) or @pays_alone(key, only_read))
      }
    }

    invariant every key in chosen {
      keys.has(key) and (@pays_alone(key, only_read) or @has_company(key, keys, only_read))
    }

    invariant chosen.is_empty() or any key in chosen { @saves_anything(key, only_read) }

    prove every key in group { group.size == 1 or @has_company(key, keys, only_read) } by {
      chain_has_company(self, group, key, keys, only_read)
    }

    chosen.extend(@paying_part(group, only_read))
  }

  // The operation can't get through while any of these is unreserved. So they're weighed together
  // too, whatever their links, and without the queues of their partners.
  failing = @failing(keys, only_read)
  if @pays(failing, only_read) { chosen.extend(failing) }
  chosen
}

fn Advisor.paying_part(self, group: [K], only_read: Set<K>) -> List<K> {
  claim every key: K {
    result.has(key) == (group.has(key) and (@pays(group, only_read) or @pays_alone(key, only_read)))
  }

  claim result.is_empty() or any key in result { @saves_anything(key, only_read) }
  claim every key in result { group.size > 1 or @pays_alone(key, only_read) }

  if @pays(group, only_read) { copy group } else { group.filter(key => @pays([key], only_read)) }
}

// Returns those of the keys that are in a rush, once each and in the global order.
fn Advisor.failing(self, keys: [K], only_read: Set<K>) -> List<K> {
  claim every key: K {
    result.has(key) == (keys.has(key) and @is_in_rush(key, only_read))
  }

  claim every j in 0..result.size {
    every i in 0..j { result[i] < result[j] }
  }

  claim every key in result { result.size == 1 or @has_company(key, keys, only_read) } by {
    prove result.size == 1 or result[0] != key or result[1] != key
  }

  in_order(
    keys.filter(
      key => @tracker.get(key) is some(seen)
        and seen.history.estimate(access_to(key, only_read)).always_fails()
    )
  )
}

fn Advisor.pays(self, keys: [K], only_read: Set<K>) -> Bool {
  spec all = keys.filter_map(key => @costs(key, access_to(key, only_read)))
  claim result == (total_saving(all) > @options.min_saving * longest_attempt(all))
  claim if keys.size == 1 { result == @pays_alone(keys[0], only_read) }
  claim if result {
    any key in keys { @saves_anything(key, only_read) }
  }

  costs = keys.filter_map(key => @costs(key, access_to(key, only_read)))
  prove if keys.size == 1 {
    if @costs(keys[0], access_to(keys[0], only_read)) is some(only) {
      costs.size == 1 and identical(costs[0], only)
    } else {
      costs.size == 0
    }
  }

  favor_reserving(costs, @options.min_saving)
}

fn Advisor.costs(self, key: K, access: Access) -> Costs? {
  @tracker.get(key)?.history.estimate(access).costs(@options.wait_weight, @options.allowed_failures)
}

// Splits keys into the groups that the links between them connect.
fn Advisor.split(self, keys: [K]) -> List<List<K>> {
  claim every key in keys {
    any group in result { group.has(key) }
  }

  claim every group in result {
    @is_chain(group) and every key in group { keys.has(key) }
  }

  claim are_apart(result)
  claim every group in result {
    every key in group {
      every other in keys { not @are_linked(key, other) or group.has(other) }
    }
  }

  groups = connect(keys, key => @links(key))
  prove every i, group in groups {
    every j, others in groups {
      i == j or every key in group {
        every other in others { not @are_linked(key, other) }
      }
    }
  }

  groups
}

fn Advisor.links(self, key: K) -> List<K> {
  claim every other: K { result.has(other) == @are_linked(key, other) }

  evidence = @tracker.get(key) else return []
  evidence.partners.usual()
    .filter(other => @tracker.get(other) is some(theirs) and theirs.partners.is_usual(key))
}

fn without_held<K: Key + Copy + Owned>(
  plan: [Reservation<K>],
  held: [Reservation<K>],
) -> List<Reservation<K>> {
  claim result == plan.filter(step => not is_covered(step, held))

  holding = Set.of(held.map(hold => hold.key))
  exclusive = Set.of(held.filter(hold => hold.mode == :exclusive).map(hold => hold.key))
  prove every key: K {
    exclusive.has(key) == any hold in held { hold.key == key and hold.mode == :exclusive }
  }

  plan.filter(step => match step.mode {
    :shared => not holding.has(step.key)
    :exclusive => not exclusive.has(step.key)
  })
}

// The work that an attempt can expect to lose by doing without a reservation.
fn Advisor.risk(self, step: Reservation<K>) -> Span {
  access: Access = if step.mode == :shared { :reading } else { :writing }
  @tracker.get(step.key)?.history.estimate(access).risk() else 0s
}

// Returns each of the keys once, in the global order.
fn in_order<K: Ordered + Copy>(keys: [K]) -> List<K> {
  var ordered = keys.sorted()
  ordered.dedup()
  ordered
}
