// Lemmas, and the terms that only the private helpers' claims use.

part of contention

// Whether no key has begun to follow another since `before`.
spec fn Advisor.has_no_new_partner(self, before: Advisor<K>) -> Bool {
  every key: K {
    every other: K { not @follows(key, other) or before.follows(key, other) }
  }
}

// Whether no more than `total` has been added to the weights since `before`, and each key's lead
// shows its part of that.
spec fn Advisor.has_charged(self, before: Advisor<K>, total: Int, part: fn(K) -> Int) -> Bool {
  @total_weight() <= before.total_weight() + total and every key: K {
    gained = if before.total_weight() + total <= max_micros { part(key) } else { 0 }
    @lead(key) >= before.lead(key) + @options.capacity * gained - 2 * total
  }
}

// Whether `count` keys, which `is_done` picks out, have been admitted since `before`.
spec fn Advisor.has_admitted(
  self,
  before: Advisor<K>,
  count: Int,
  lost: Span,
  is_done: fn(K) -> Bool,
) -> Bool {
  added = count * lost.micros()
  @has_charged(before, added, key => Int(is_done(key)) * lost.micros())
    and @tracker.entries.size <= before.tracker.entries.size + count
    and (count == 0 or any key: K { is_done(key) and @history(key) is not none })
    and every key: K {
      if before.has_room(count) or before.lead(key) > 2 * added {
        @history(key)
          == if is_done(key) { before.history(key) else History.new() } else { before.history(key) }
      } else {
        @history(key) is none
          or @history(key) == before.history(key)
          or (is_done(key) and @history(key) == History.new())
      }
    }
}

// Whether the keys that `is_done` picks out have had their visits since `before`, and no others.
spec fn Advisor.has_visited(
  self,
  before: Advisor<K>,
  attempt: Attempt<K>,
  is_done: fn(K) -> Bool,
) -> Bool {
  every key: K {
    seen = before.history(key)
    @history(key) == if is_done(key) { seen?.after(before.visit_in(key, attempt)) } else { seen }
  }
}

spec fn Advisor.visit_in(self, key: K, attempt: Attempt<K>) -> Visit {
  queues = attempt.held.count(other => @tracker.entries.has(other))
  Visit {
    access: access_to(key, attempt.only_read),
    was_reserved: attempt.has_reserved(key),
    got_through: attempt.named.is_empty(),
    duration: attempt.work,
    waited: if attempt.has_reserved(key) { attempt.waiting(key, queues) } else { 0s },
    lost: if attempt.named.has(key) { attempt.lost_each } else { none },
    queues,
    is_against_advice: attempt.advised.has(key) != attempt.has_reserved(key),
  }
}

spec fn Advisor.is_queue(self, key: K, attempt: Attempt<K>) -> Bool {
  attempt.keys.has(key) and attempt.has_reserved(key) and @history(key) is not none
}

spec fn Advisor.waiting_of(self, key: K, attempt: Attempt<K>) -> Int {
  if @is_queue(key, attempt) { @visit_in(key, attempt).waited.micros() } else { 0 }
}

spec fn Attempt.lost_by(self, key: K) -> Int { Int(@named.has(key)) * @lost_each.micros() }

spec fn Attempt.most_waiting(self) -> Int {
  if not @waited_for.is_empty() { return @waited_for.values().sum(time => time.micros()) }
  if @held.is_empty() { 0 } else { @waited.micros() + @held.size }
}

spec fn Attempt.is_of(self, report: Report<K>) -> Bool {
  identical(@held, report.held())
    and (every key: K { @has_reserved(key) == report.protects(key) })
    and identical(@named, Set.of(report.conflicts))
    and (every key: K {
      @only_read.has(key) == (report.reads.has(key) and not report.keys.has(key))
    })
    and report.duration >= 0s
    and @work == max(report.duration, 1us)
    and @lost_each == share(@work, @named.size)
    and @waited == report.waited
    and are_totals_of(@waited_for, report.waited_for)
}

// Whether `totals` has the sum of each key's times. A sum stops growing at the longest Duration.
spec fn are_totals_of<K: Key + Copy + Owned>(totals: Map<K, Span>, times: [(K, Duration)]) -> Bool {
  totals.is_empty() == times.is_empty()
    and totals.values().sum(time => time.micros()) <= times.sum(((_, time)) => time.micros())
    and every key: K {
      (totals.get(key) else 0s).micros() == min(time_for(key, times), max_micros)
    }
}

proof fn fewer_than_counted<K: Key + Copy + Owned>(
  keys: [K],
  among: Set<K>,
  counts: fn(K) -> Bool,
) {
  require keys.all_distinct(key => key), every key in keys { among.has(key) and counts(key) }

  claim keys.size <= among.count(counts)

  pigeonhole(keys, key => key, among.keys().filter(counts))
}

// Distinct keys are charged no more in all than the attempt waited, with room for rounding.
proof fn waiting_adds_up<K: Key + Copy + Owned>(attempt: Attempt<K>, keys: [K], queues: Size) {
  require keys.all_distinct(key => key), keys.size <= queues <= attempt.held.size

  claim keys.sum(key => attempt.waiting(key, queues).micros()) <= attempt.most_waiting()

  if not attempt.waited_for.is_empty() {
    spec rows = attempt.waited_for.entry_list()
    prove every key in keys { attempt.waiting(key, queues).micros() <= time_in(rows, key) }
    some_times_add_up(rows, keys)
  }
}

spec fn time_in<K: Key + Copy + Owned>(rows: [MapEntry<K, Span>], key: K) -> Int {
  rows.sum(row => if row.key == key { row.value.micros() } else { 0 })
}

proof fn some_times_add_up<K: Key + Copy + Owned>(rows: [MapEntry<K, Span>], keys: [K]) {
  require keys.all_distinct(key => key)

  claim keys.sum(key => time_in(rows, key)) <= rows.sum(row => row.value.micros())
}

proof fn rush_and_burst<K: Key + Ordered + Copy + Owned>(
  advisor: Advisor<K>,
  key: K,
  only_read: Set<K>,
) {
  claim if advisor.is_in_costly_rush(key, only_read) { advisor.pays_alone(key, only_read) }
  claim if advisor.has_credit_and_long_queue(key, only_read)
      and advisor.options.allowed_failures >= 1 {
    not advisor.pays_alone(key, only_read)
  }
}

proof fn chain_has_company<K: Key + Ordered + Copy + Owned>(
  advisor: Advisor<K>,
  group: [K],
  key: K,
  keys: [K],
  only_read: Set<K>,
) {
  require advisor.is_chain(group), group.has(key), every other in group { keys.has(other) }
  require every j in 0..group.size {
    every i in 0..j { group[i] != group[j] }
  }

  claim group.size == 1 or advisor.has_company(key, keys, only_read)

  prove group.size == 1 or advisor.are_linked(group[0], group[1])
}

proof fn same_visits<K: Key + Ordered + Copy + Owned>(
  now: Advisor<K>,
  before: Advisor<K>,
  attempt: Attempt<K>,
  report: Report<K>,
) {
  require report.held() returns _, Set.of(report.conflicts) returns _
  require attempt.is_of(report)
  require every key: K { (now.history(key) is none) == (before.history(key) is none) }

  claim every key: K {
    now.visit(key, report, attempt.advised) == before.visit_in(key, attempt)
  }

  prove every key: K {
    now.tracker.entries.has(key) == before.tracker.entries.has(key)
  }
}

proof fn is_no_blame<K: Key + Ordered + Copy + Owned>(
  now: Advisor<K>,
  before: Advisor<K>,
  key: K,
  report: Report<K>,
  advised: Set<K>,
) {
  claim if not report.conflicts.has(key)
      and (now.history(key) is none
        or now.has_learned(key, report, advised, before.aged_history(key))) {
    now.is_spared(key, before)
  }
}

spec fn Advisor.has_learned_if_tracked(
  self,
  key: K,
  report: Report<K>,
  advised: Set<K>,
  before: Advisor<K>,
) -> Bool {
  @history(key) is none
    or @has_learned(key, report, advised, before.aged_history(key))
    or (report.conflicts.has(key) and @has_learned(key, report, advised, History.new()))
}

proof fn is_own_waiting<K: Key + Ordered + Copy + Owned>(
  now: Advisor<K>,
  before: Advisor<K>,
  key: K,
  report: Report<K>,
  advised: Set<K>,
) {
  require now.has_learned_if_tracked(key, report, advised, before), report.own_waiting(key) >= 0

  claim report.waited_for.is_empty()
    or now.waiting(key) <= before.waiting(key) + report.own_waiting(key)
}

proof fn is_no_reserved_write<K: Key + Ordered + Copy + Owned>(
  now: Advisor<K>,
  before: Advisor<K>,
  key: K,
  report: Report<K>,
  advised: Set<K>,
) {
  require now.has_learned_if_tracked(key, report, advised, before)

  claim report.protects(key) or now.has_no_more_reserved_writes(key, before)
}

proof fn others_are_left_alone<K: Key + Ordered + Copy + Owned>(
  now: Advisor<K>,
  before: Advisor<K>,
  key: K,
  report: Report<K>,
  advised: Set<K>,
) {
  require now.has_learned_if_tracked(key, report, advised, before)

  claim now.has_left_others_alone(key, report, before)
}

proof fn filter_keeps_order<K: Key + Ordered + Copy + Owned>(keys: [K], keeps: fn(K) -> Bool) {
  require every i in 0..keys.size {
    every j in 0..i { keys[j] < keys[i] }
  }

  spec kept = keys.filter(keeps)
  claim every i in 0..kept.size {
    every j in 0..i { kept[j] < kept[i] }
  }
}

proof fn same_choice<K: Key + Ordered + Copy + Owned>(
  advisor: Advisor<K>,
  keys: [K],
  only_read: Set<K>,
  same_keys: [K],
  same_read: Set<K>,
  failures: Size,
) {
  require every key: K {
    keys.has(key) == same_keys.has(key) and only_read.has(key) == same_read.has(key)
  }

  require advisor.choose(keys, only_read, failures) returns _,
    advisor.choose(same_keys, same_read, failures) returns _

  claim advisor.choose(keys, only_read, failures) == advisor.choose(same_keys, same_read, failures)

  if failures < advisor.options.allowed_failures {
    spec tracked = advisor.tracked(keys)
    same_members_sorted(tracked, advisor.tracked(same_keys), (a, b) => a < b)
    same_members_sorted(
      advisor.failing(tracked, only_read),
      advisor.failing(tracked, same_read),
      (a, b) => a < b,
    )
    prove every group in advisor.split(tracked) {
      advisor.pays(group, only_read) == advisor.pays(group, same_read)
    } by {
      same_pay(advisor, group, only_read, same_read)
    }

    same_pay(advisor, advisor.failing(tracked, only_read), only_read, same_read)
    prove every key in keys {
      advisor.is_worth_reserving(key, tracked, only_read)
        == advisor.is_worth_reserving(key, tracked, same_read)
    }
  }

  same_members_sorted(
    advisor.choose(keys, only_read, failures),
    advisor.choose(same_keys, same_read, failures),
    (a, b) => a < b,
  )
}

proof fn same_pay<K: Key + Ordered + Copy + Owned>(
  advisor: Advisor<K>,
  keys: [K],
  only_read: Set<K>,
  same_read: Set<K>,
) {
  require every key: K { only_read.has(key) == same_read.has(key) }

  claim advisor.pays(keys, only_read) == advisor.pays(keys, same_read)

  prove identical(
    keys.filter_map(key => advisor.costs(key, access_to(key, only_read))),
    keys.filter_map(key => advisor.costs(key, access_to(key, same_read))),
  )
}

proof fn charges_add_up<K: Key + Ordered + Copy + Owned>(
  a: Advisor<K>,
  b: Advisor<K>,
  c: Advisor<K>,
  first: Int,
  second: Int,
  total: Int,
  f: fn(K) -> Int,
  g: fn(K) -> Int,
) {
  require b.options.capacity == c.options.capacity, first >= 0, second >= 0, first + second <= total
  require b.has_charged(a, first, f), c.has_charged(b, second, g)
  require every key: K { f(key) >= 0 and g(key) >= 0 }

  claim c.has_charged(a, total, key => f(key) + g(key))
}

// In a chain of three keys, one has two partners.
proof fn few_partners_make_small_groups<K: Key + Ordered + Copy + Owned>(
  advisor: Advisor<K>,
  group: [K],
) {
  require advisor.is_chain(group),
    every j in 0..group.size {
      every i in 0..j { group[i] != group[j] }
    }

  claim group.size < 2 or advisor.options.max_partners >= 1
  claim group.size < 3 or advisor.options.max_partners >= 2
}
