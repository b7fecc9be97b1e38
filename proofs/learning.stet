// Lemmas about reports.

part of contention

proof fn same_visits<K: Key + Ordered + Copy + Owned>(
  now: Advisor<K>,
  before: Advisor<K>,
  attempt: Attempt<K>,
  report: Report<K>,
) {
  require report.held() returns _, Set.of(report.conflicts) returns _
  require attempt.is_of(report)
  require every key: K { (now.history(key) is none) == (before.history(key) is none) }

  claim every key: K {
    now.visit(key, report, attempt.advised) == before.visit_in(key, attempt)
  }

  prove every key: K {
    now.tracker.entries.has(key) == before.tracker.entries.has(key)
  }
}

proof fn is_no_blame<K: Key + Ordered + Copy + Owned>(
  now: Advisor<K>,
  before: Advisor<K>,
  key: K,
  report: Report<K>,
  advised: Set<K>,
) {
  claim if not report.conflicts.has(key)
      and (now.history(key) is none
        or now.has_learned(key, report, advised, before.aged_history(key))) {
    now.is_spared(key, before)
  }
}

proof fn is_own_waiting<K: Key + Ordered + Copy + Owned>(
  now: Advisor<K>,
  before: Advisor<K>,
  key: K,
  report: Report<K>,
  advised: Set<K>,
) {
  require now.has_learned_if_tracked(key, report, advised, before), report.own_waiting(key) >= 0

  claim report.waited_for.is_empty()
    or now.waiting(key) <= before.waiting(key) + report.own_waiting(key)
}

proof fn is_no_reserved_write<K: Key + Ordered + Copy + Owned>(
  now: Advisor<K>,
  before: Advisor<K>,
  key: K,
  report: Report<K>,
  advised: Set<K>,
) {
  require now.has_learned_if_tracked(key, report, advised, before)

  claim report.protects(key) or now.has_no_more_reserved_writes(key, before)
}

proof fn others_are_left_alone<K: Key + Ordered + Copy + Owned>(
  now: Advisor<K>,
  before: Advisor<K>,
  key: K,
  report: Report<K>,
  advised: Set<K>,
) {
  require now.has_learned_if_tracked(key, report, advised, before)

  claim now.has_left_others_alone(key, report, before)
}

proof fn charges_add_up<K: Key + Ordered + Copy + Owned>(
  a: Advisor<K>,
  b: Advisor<K>,
  c: Advisor<K>,
  first: Int,
  second: Int,
  total: Int,
  f: fn(K) -> Int,
  g: fn(K) -> Int,
) {
  require b.options.capacity == c.options.capacity, first >= 0, second >= 0, first + second <= total
  require b.has_charged(a, first, f), c.has_charged(b, second, g)
  require every key: K { f(key) >= 0 and g(key) >= 0 }

  claim c.has_charged(a, total, key => f(key) + g(key))
}

proof fn fewer_than_counted<K: Key + Copy + Owned>(
  keys: [K],
  among: Set<K>,
  counts: fn(K) -> Bool,
) {
  require keys.all_distinct(key => key), every key in keys { among.has(key) and counts(key) }

  claim keys.size <= among.count(counts)

  pigeonhole(keys, key => key, among.keys().filter(counts))
}

// Distinct keys are charged no more in all than the attempt waited, with room for rounding.
proof fn waiting_adds_up<K: Key + Copy + Owned>(attempt: Attempt<K>, keys: [K], queues: Size) {
  require keys.all_distinct(key => key), keys.size <= queues <= attempt.held.size

  claim keys.sum(key => attempt.waiting(key, queues).micros()) <= attempt.most_waiting()

  if not attempt.waited_for.is_empty() {
    spec rows = attempt.waited_for.entry_list()
    prove every key in keys { attempt.waiting(key, queues).micros() <= time_in(rows, key) }
    some_times_add_up(rows, keys)
  }
}

proof fn some_times_add_up<K: Key + Copy + Owned>(rows: [MapEntry<K, Span>], keys: [K]) {
  require keys.all_distinct(key => key)

  claim keys.sum(key => time_in(rows, key)) <= rows.sum(row => row.value.micros())
}
