// Lemmas about plans and groups.

part of contention

proof fn rush_and_burst<K: Key + Ordered + Copy + Owned>(
  advisor: Advisor<K>,
  key: K,
  operation: Operation<K>,
) {
  claim if advisor.is_in_costly_rush(key, operation) { advisor.pays_alone(key, operation) }
  claim if advisor.has_credit_and_long_queue(key, operation)
      and advisor.options.allowed_failures >= 1 {
    not advisor.pays_alone(key, operation)
  }
}

proof fn chain_has_company<K: Key + Ordered + Copy + Owned>(
  advisor: Advisor<K>,
  group: [K],
  key: K,
  keys: [K],
  operation: Operation<K>,
) {
  require advisor.is_chain(group), group.has(key), every other in group { keys.has(other) }
  require every j in 0..group.size {
    every i in 0..j { group[i] != group[j] }
  }

  claim group.size == 1 or advisor.has_company(key, keys, operation)

  prove group.size == 1 or advisor.are_linked(group[0], group[1])
}

proof fn filter_keeps_order<K: Key + Ordered + Copy + Owned>(keys: [K], keeps: fn(K) -> Bool) {
  require every i in 0..keys.size {
    every j in 0..i { keys[j] < keys[i] }
  }

  spec kept = keys.filter(keeps)
  claim every i in 0..kept.size {
    every j in 0..i { kept[j] < kept[i] }
  }
}

proof fn risks_add_up<K: Key + Ordered + Copy + Owned>(
  advisor: Advisor<K>,
  steps: [Reservation<K>],
  operation: Operation<K>,
) {
  require every step in steps { operation.uses(step.key) }

  claim steps.sum(step => advisor.risk(step.key, operation.access(step.key)))
    == advisor.total_risk(steps, operation.writes)

  if steps.size > 0 { risks_add_up(advisor, steps[..steps.size - 1], operation) }
}

proof fn same_choice<K: Key + Ordered + Copy + Owned>(
  advisor: Advisor<K>,
  operation: Operation<K>,
  same: Operation<K>,
  failures: Size,
) {
  require every key: K { operation.uses(key) == same.uses(key) }

  require every key: K { operation.access(key) == same.access(key) }
  require advisor.choose(operation, failures) returns _, advisor.choose(same, failures) returns _

  claim advisor.choose(operation, failures) == advisor.choose(same, failures)

  if failures < advisor.options.allowed_failures {
    spec tracked = advisor.tracked(operation)
    prove every key: K { tracked.has(key) == advisor.tracked(same).has(key) }
    same_members_sorted(tracked, advisor.tracked(same), (a, b) => a < b)
    prove every key: K {
      advisor.is_in_rush(key, operation) == advisor.is_in_rush(key, same)
    }

    same_members_sorted(
      advisor.failing(tracked, operation),
      advisor.failing(tracked, same),
      (a, b) => a < b,
    )
    prove every group in advisor.split(tracked) {
      advisor.pays(group, operation) == advisor.pays(group, same)
    }

    same_pay(advisor, advisor.failing(tracked, operation), operation, same)
    prove every key: K {
      advisor.is_worth_reserving(key, tracked, operation)
        == advisor.is_worth_reserving(key, tracked, same)
    }
  }

  prove every key: K {
    (operation.writes + operation.reads).has(key) == (same.writes + same.reads).has(key)
  }

  prove every key: K {
    advisor.choose(operation, failures).has(key) == advisor.choose(same, failures).has(key)
  }

  same_members_sorted(
    advisor.choose(operation, failures),
    advisor.choose(same, failures),
    (a, b) => a < b,
  )
}

proof fn same_pay<K: Key + Ordered + Copy + Owned>(
  advisor: Advisor<K>,
  group: [K],
  operation: Operation<K>,
  same: Operation<K>,
) {
  require every key: K { operation.access(key) == same.access(key) }

  claim advisor.pays(group, operation) == advisor.pays(group, same)

  prove identical(
    group.filter_map(key => advisor.costs(key, operation.access(key))),
    group.filter_map(key => advisor.costs(key, same.access(key))),
  )
}

// In a chain of three keys, one has two partners.
proof fn few_partners_make_small_groups<K: Key + Ordered + Copy + Owned>(
  advisor: Advisor<K>,
  group: [K],
) {
  require advisor.is_chain(group),
    every j in 0..group.size {
      every i in 0..j { group[i] != group[j] }
    }

  claim group.size < 2 or advisor.options.max_partners >= 1
  claim group.size < 3 or advisor.options.max_partners >= 2
}
