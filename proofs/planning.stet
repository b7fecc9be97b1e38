// Lemmas about plans and groups.

part of contention

proof fn rush_and_burst<K: Key + Ordered + Copy + Owned>(
  advisor: Advisor<K>,
  key: K,
  only_read: Set<K>,
) {
  claim if advisor.is_in_costly_rush(key, only_read) { advisor.pays_alone(key, only_read) }
  claim if advisor.has_credit_and_long_queue(key, only_read)
      and advisor.options.allowed_failures >= 1 {
    not advisor.pays_alone(key, only_read)
  }
}

proof fn chain_has_company<K: Key + Ordered + Copy + Owned>(
  advisor: Advisor<K>,
  group: [K],
  key: K,
  keys: [K],
  only_read: Set<K>,
) {
  require advisor.is_chain(group), group.has(key), every other in group { keys.has(other) }
  require every j in 0..group.size {
    every i in 0..j { group[i] != group[j] }
  }

  claim group.size == 1 or advisor.has_company(key, keys, only_read)

  prove group.size == 1 or advisor.are_linked(group[0], group[1])
}

proof fn filter_keeps_order<K: Key + Ordered + Copy + Owned>(keys: [K], keeps: fn(K) -> Bool) {
  require every i in 0..keys.size {
    every j in 0..i { keys[j] < keys[i] }
  }

  spec kept = keys.filter(keeps)
  claim every i in 0..kept.size {
    every j in 0..i { kept[j] < kept[i] }
  }
}

proof fn same_choice<K: Key + Ordered + Copy + Owned>(
  advisor: Advisor<K>,
  keys: [K],
  only_read: Set<K>,
  same_keys: [K],
  same_read: Set<K>,
  failures: Size,
) {
  require every key: K {
    keys.has(key) == same_keys.has(key) and only_read.has(key) == same_read.has(key)
  }

  require advisor.choose(keys, only_read, failures) returns _,
    advisor.choose(same_keys, same_read, failures) returns _

  claim advisor.choose(keys, only_read, failures) == advisor.choose(same_keys, same_read, failures)

  if failures < advisor.options.allowed_failures {
    spec tracked = advisor.tracked(keys)
    same_members_sorted(tracked, advisor.tracked(same_keys), (a, b) => a < b)
    same_members_sorted(
      advisor.failing(tracked, only_read),
      advisor.failing(tracked, same_read),
      (a, b) => a < b,
    )
    prove every group in advisor.split(tracked) {
      advisor.pays(group, only_read) == advisor.pays(group, same_read)
    } by {
      same_pay(advisor, group, only_read, same_read)
    }

    same_pay(advisor, advisor.failing(tracked, only_read), only_read, same_read)
    prove every key in keys {
      advisor.is_worth_reserving(key, tracked, only_read)
        == advisor.is_worth_reserving(key, tracked, same_read)
    }
  }

  same_members_sorted(
    advisor.choose(keys, only_read, failures),
    advisor.choose(same_keys, same_read, failures),
    (a, b) => a < b,
  )
}

proof fn same_pay<K: Key + Ordered + Copy + Owned>(
  advisor: Advisor<K>,
  keys: [K],
  only_read: Set<K>,
  same_read: Set<K>,
) {
  require every key: K { only_read.has(key) == same_read.has(key) }

  claim advisor.pays(keys, only_read) == advisor.pays(keys, same_read)

  prove identical(
    keys.filter_map(key => advisor.costs(key, access_to(key, only_read))),
    keys.filter_map(key => advisor.costs(key, access_to(key, same_read))),
  )
}

// In a chain of three keys, one has two partners.
proof fn few_partners_make_small_groups<K: Key + Ordered + Copy + Owned>(
  advisor: Advisor<K>,
  group: [K],
) {
  require advisor.is_chain(group),
    every j in 0..group.size {
      every i in 0..j { group[i] != group[j] }
    }

  claim group.size < 2 or advisor.options.max_partners >= 1
  claim group.size < 3 or advisor.options.max_partners >= 2
}
