// Lemmas about reports.

part of contention

// What `record`'s steps come to together. They lead from `before` to `aged`, `admitted` and `now`.
proof fn steps_add_up<K: Key + Ordered + Copy + Owned>(
  before: Advisor<K>,
  aged: Advisor<K>,
  admitted: Advisor<K>,
  now: Advisor<K>,
  report: Report<K>,
  attempt: Attempt<K>,
  advised: Set<K>?,
) {
  require report.held() returns _, Set.of(report.conflicts) returns _
  require report.is_valid(), attempt.is_of(report)
  require identical(aged.options, before.options),
    identical(admitted.options, before.options),
    identical(now.options, before.options)
  require aged.has_aged(before)
  require admitted.has_admitted(
    aged,
    attempt.named.size,
    attempt.lost_each,
    key => attempt.named.has(key),
  )
  require now.has_visited(admitted, attempt, advised, key => attempt.counted.has(key))
  require now.has_charged(
    admitted,
    attempt.most_waiting(),
    key => admitted.waiting_of(key, attempt),
  )

  claim every key: K { now.has_learned_if_tracked(key, report, advised, before) }
  claim if before.has_room(Set.of(report.conflicts).size) {
    every key: K {
      if before.aged_history(key) is some(history) {
        now.has_learned(key, report, advised, history)
      } else if report.conflicts.has(key) {
        now.has_learned(key, report, advised, History.new())
      }
    }
  }

  claim every key: K {
    if before.aged_lead(key) > 2 * report.cost() {
      now.has_learned(key, report, advised, before.aged_history(key))
    }
  }

  claim report.conflicts.is_empty() or any key in report.conflicts { now.history(key) is not none }
  claim now.has_charged(aged, report.cost(), key => now.charge(key, report))

  prove report.cost() >= 0
  prove every key: K { aged.lead(key) <= 0 or aged.history(key) is not none }
  prove report.conflicts.is_empty()
    or any key in report.conflicts { admitted.history(key) is not none }

  same_visits(now, admitted, attempt, report, advised)

  // Admitting the named keys costs no more than the report, so it spares a key with such a lead.
  prove attempt.named.size * attempt.lost_each.micros() + attempt.most_waiting() <= report.cost()
  prove every key: K {
    if before.aged_lead(key) > 2 * report.cost() {
      aged.history(key) is not none and admitted.history(key) == aged.history(key)
    }
  }

  charges_add_up(
    aged,
    admitted,
    now,
    attempt.named.size * attempt.lost_each.micros(),
    attempt.most_waiting(),
    report.cost(),
    key => attempt.lost_by(key),
    key => admitted.waiting_of(key, attempt),
  )
}

// A key that only learns what the report says of it is never charged for anything else.
proof fn nobody_is_wronged<K: Key + Ordered + Copy + Owned>(
  before: Advisor<K>,
  now: Advisor<K>,
  report: Report<K>,
  advised: Set<K>?,
) {
  require report.is_valid()
  require every key: K { now.has_learned_if_tracked(key, report, advised, before) }

  claim every key: K { report.conflicts.has(key) or now.is_spared(key, before) } by {
    is_no_blame(now, before, key, report, advised)
  }

  claim every key: K {
    report.waited_for.is_empty()
      or now.waiting(key) <= before.waiting(key) + report.own_waiting(key)
  } by {
    is_own_waiting(now, before, key, report, advised)
  }

  claim every key in report.held_shared {
    not report.keys.has(key) or now.has_no_more_reserved_writes(key, before)
  } by {
    is_no_reserved_write(now, before, key, report, advised)
  }

  claim every key: K { now.has_left_others_alone(key, report, before) }
}

proof fn same_visits<K: Key + Ordered + Copy + Owned>(
  now: Advisor<K>,
  before: Advisor<K>,
  attempt: Attempt<K>,
  report: Report<K>,
  advised: Set<K>?,
) {
  require report.held() returns _, Set.of(report.conflicts) returns _
  require attempt.is_of(report)
  require every key: K { (now.history(key) is none) == (before.history(key) is none) }

  claim every key: K {
    now.visit(key, report, advised) == before.visit_in(key, attempt, advised)
  }

  prove every key: K {
    now.tracker.entries.has(key) == before.tracker.entries.has(key)
  }
}

proof fn is_no_blame<K: Key + Ordered + Copy + Owned>(
  now: Advisor<K>,
  before: Advisor<K>,
  key: K,
  report: Report<K>,
  advised: Set<K>?,
) {
  claim if not report.conflicts.has(key)
      and (now.history(key) is none
        or now.has_learned(key, report, advised, before.aged_history(key))) {
    now.is_spared(key, before)
  }
}

proof fn is_own_waiting<K: Key + Ordered + Copy + Owned>(
  now: Advisor<K>,
  before: Advisor<K>,
  key: K,
  report: Report<K>,
  advised: Set<K>?,
) {
  require now.has_learned_if_tracked(key, report, advised, before), report.own_waiting(key) >= 0

  claim report.waited_for.is_empty()
    or now.waiting(key) <= before.waiting(key) + report.own_waiting(key)
}

proof fn is_no_reserved_write<K: Key + Ordered + Copy + Owned>(
  now: Advisor<K>,
  before: Advisor<K>,
  key: K,
  report: Report<K>,
  advised: Set<K>?,
) {
  require now.has_learned_if_tracked(key, report, advised, before)

  claim report.protects(key) or now.has_no_more_reserved_writes(key, before)
}

proof fn charges_add_up<K: Key + Ordered + Copy + Owned>(
  a: Advisor<K>,
  b: Advisor<K>,
  c: Advisor<K>,
  first: Int,
  second: Int,
  total: Int,
  f: fn(K) -> Int,
  g: fn(K) -> Int,
) {
  require b.options.capacity == c.options.capacity, first >= 0, second >= 0, first + second <= total
  require b.has_charged(a, first, f), c.has_charged(b, second, g)
  require every key: K { f(key) >= 0 and g(key) >= 0 }

  claim c.has_charged(a, total, key => f(key) + g(key))
}

proof fn fewer_than_counted<K: Key + Copy + Owned>(
  keys: [K],
  among: Set<K>,
  counts: fn(K) -> Bool,
) {
  require keys.all_distinct(key => key), every key in keys { among.has(key) and counts(key) }

  claim keys.size <= among.count(counts)

  pigeonhole(keys, key => key, among.keys().filter(counts))
}

// Distinct keys are charged no more in all than the attempt waited, with room for rounding.
proof fn waiting_adds_up<K: Key + Copy + Owned>(attempt: Attempt<K>, keys: [K], queues: Size) {
  require keys.all_distinct(key => key), keys.size <= queues <= attempt.held.size

  claim keys.sum(key => attempt.waiting(key, queues).micros()) <= attempt.most_waiting()

  if not attempt.waited_for.is_empty() {
    spec rows = attempt.waited_for.entry_list()
    prove every key in keys { attempt.waiting(key, queues).micros() <= time_in(rows, key) }
    some_times_add_up(rows, keys)
  }
}

proof fn some_times_add_up<K: Key + Copy + Owned>(rows: [MapEntry<K, Span>], keys: [K]) {
  require keys.all_distinct(key => key)

  claim keys.sum(key => time_in(rows, key)) <= rows.sum(row => row.value.micros())
}
