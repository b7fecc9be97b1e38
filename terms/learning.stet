// The terms for the claims on reports.

part of contention

// What a report says.

spec fn Report.is_valid<K: Key + Copy + Owned>(self) -> Bool {
  @duration >= 0s
    and @waited >= 0s
    and (every key in @reserved { @uses_key(key) })
    and (every key in @held_shared { @uses_key(key) })
    and (every key in @conflicts { @uses_key(key) })
    and (every (key, time) in @waited_for { time >= 0s and @holds_key(key) })
}

pub spec fn Report.uses_key<K: Key + Copy + Owned>(self, key: K) -> Bool {
  @keys.has(key) or @reads.has(key)
}

pub spec fn Report.holds_key<K: Key + Copy + Owned>(self, key: K) -> Bool {
  @reserved.has(key) or @held_shared.has(key)
}

// Whether a key counts as reserved. One that was written has to have been held exclusively.
pub spec fn Report.protects<K: Key + Copy + Owned>(self, key: K) -> Bool {
  if @held_shared.has(key) { not @keys.has(key) } else { @reserved.has(key) }
}

spec fn Report.counts_for<K: Key + Copy + Owned>(self, key: K) -> Bool {
  @uses_key(key) and (@protects(key) or not @has_unnamed_conflict or not @conflicts.is_empty())
}

// The microseconds that a report says it queued for this very key.
pub spec fn Report.own_waiting<K: Key + Copy + Owned>(self, key: K) -> Int {
  time_for(key, @waited_for)
}

spec fn time_for<K: Key + Copy + Owned>(key: K, times: [(K, Duration)]) -> Int {
  times.sum(((other, time)) => if other == key { time.micros() } else { 0 })
}

// An attempt's lost work and waiting, with a microsecond for each share that may be rounded up.
pub spec fn Report.cost(self) -> Int {
  lost = if @conflicts.is_empty() { 0 } else { max(@duration.micros(), 0) + @conflicts.size }
  if not @waited_for.is_empty() { return lost + @waited_for.sum(((_, time)) => time.micros()) }
  held = @reserved.size + @held_shared.size
  lost + if held == 0 { 0 } else { max(@waited.micros(), 0) + held }
}

// What a report says about one of its keys.
spec fn Advisor.visit(self, key: K, report: Report<K>, advised: Set<K>?) -> Visit {
  work = max(report.duration, 1us)
  queues = report.held().count(other => @tracker.entries.has(other))
  waited = if report.waited_for.is_empty() {
    share(max(report.waited, 0s), queues)
  } else {
    report.own_waiting(key).clamp(0, max_micros) * 1us
  }

  Visit {
    access: if report.reads.has(key) and not report.keys.has(key) { :reading } else { :writing },
    was_reserved: report.protects(key),
    got_through: report.conflicts.is_empty(),
    duration: work,
    waited: if report.protects(key) { waited } else { 0s },
    lost: if report.conflicts.has(key) { share(work, Set.of(report.conflicts).size) } else { none },
    queues,
    choice: match advised {
      none => :not_worked_out
      some(listed) if listed.has(key) == report.protects(key) => :as_advised
      else => :against_advice
    },
  }
}

// What an advisor knows.

spec fn Advisor.history(self, key: K) -> History? { @tracker.entries.get(key)?.value.history }

spec fn Advisor.estimate(self, key: K, access: Access) -> Estimate? {
  @history(key)?.estimate(access)
}

// The microseconds of waiting that a user reads for a key.
pub spec fn Advisor.waiting(self, key: K) -> Int { (@stats(key)?.waited else 0s).micros() }

spec fn Advisor.has_room(self, keys: Int) -> Bool {
  @tracker.entries.size + keys <= @options.capacity
}

// Whether the next report begins a new half-life.
pub spec fn Advisor.is_due_to_fade(self) -> Bool { @reports_since_fading == @options.half_life }

// A key's history as the next report finds it. If a half-life is up, it has faded, or is gone.
spec fn Advisor.aged_history(self, key: K) -> History? {
  entry = try @tracker.entries.get(key)
  if not @is_due_to_fade() { return entry.value.history }
  if entry.weight >= 2us { entry.value.history.faded() } else { none }
}

// Weights, costs and charges are in microseconds.
pub spec fn Advisor.total_weight(self) -> Int { @tracker.total() }

// This is positive if a key has more than 2 / capacity of the weight.
pub spec fn Advisor.lead(self, key: K) -> Int { @tracker.lead(key) }

// Limits on those two as the next report finds them. Halving rounds each weight down.
pub spec fn Advisor.aged_total(self) -> Int {
  if @is_due_to_fade() { @total_weight() / 2 } else { @total_weight() }
}

pub spec fn Advisor.aged_lead(self, key: K) -> Int {
  if @is_due_to_fade() { (@lead(key) - @options.capacity).ceil_div(2) } else { @lead(key) }
}

// A key's share of the report that was just recorded. Only a tracked key is charged for waiting.
pub spec fn Advisor.charge(self, key: K, report: Report<K>) -> Int {
  visit = @visit(key, report, advised: none)
  (visit.lost else 0s).micros() + if @history(key) is none { 0 } else { visit.waited.micros() }
}

// What a report does to an advisor.

// Whether a key has gained no blame since `before`, with its readers, its writers or both together,
// and hasn't begun to be tracked.
pub spec fn Advisor.is_spared(self, key: K, before: Advisor<K>) -> Bool {
  has_no_more_blame(@stats(key), before.stats(key))
    and has_no_more_blame(@stats_for(key, :reading), before.stats_for(key, :reading))
    and has_no_more_blame(@stats_for(key, :writing), before.stats_for(key, :writing))
}

spec fn has_no_more_blame(after: Stats?, before: Stats?) -> Bool {
  now = after else return true
  before is some(then) and now.conflicts <= then.conflicts and now.lost <= then.lost
}

// Whether a key's history is `before`, with the report added if it counts for the key. `advised`
// are the keys that the costs said to reserve, if that was worked out.
spec fn Advisor.has_learned(
  self,
  key: K,
  report: Report<K>,
  advised: Set<K>?,
  before: History?,
) -> Bool {
  before is some(history)
    and @history(key)
      == if report.counts_for(key) { history.after(@visit(key, report, advised)) } else { history }
}

// Whether a key has learned from the report, or is forgotten. A named one may have begun anew.
spec fn Advisor.has_learned_if_tracked(
  self,
  key: K,
  report: Report<K>,
  advised: Set<K>?,
  before: Advisor<K>,
) -> Bool {
  @history(key) is none
    or @has_learned(key, report, advised, before.aged_history(key))
    or (report.conflicts.has(key) and @has_learned(key, report, advised, History.new()))
}

// Whether the estimate for the way in which a report didn't use a key has only faded since
// `before`. A named key may also have been forgotten to make room, and begun anew.
spec fn Advisor.has_left_others_alone(self, key: K, report: Report<K>, before: Advisor<K>) -> Bool {
  others: Access = if report.keys.has(key) { :reading } else { :writing }
  @history(key) is none
    or @estimate(key, others) == before.aged_history(key)?.estimate(others)
    or (report.conflicts.has(key) and @estimate(key, others) == Estimate.new())
}

// Whether a key's writers have gained no reserved attempt, lost work or waiting since `before`.
spec fn Advisor.has_no_more_reserved_writes(self, key: K, before: Advisor<K>) -> Bool {
  now = @estimate(key, :writing)?.totals(is_reserved: true) else return true
  then = before.estimate(key, :writing)?.totals(is_reserved: true) else (0, 0, 0s, 0s)
  now.0 <= then.0 and now.1 <= then.1 and now.2 <= then.2 and now.3 <= then.3
}

// What a checked report says, and what each step of learning from it does.

spec fn Attempt.is_of(self, report: Report<K>) -> Bool {
  identical(@held, report.held())
    and (every key: K { @has_reserved(key) == report.protects(key) })
    and (every key: K { @counted.has(key) == report.counts_for(key) })
    and identical(@named, Set.of(report.conflicts))
    and @operation.writes == report.keys
    and @operation.reads == report.reads
    and report.duration >= 0s
    and @work == max(report.duration, 1us)
    and @lost_each == share(@work, @named.size)
    and @waited == report.waited
    and are_totals_of(@waited_for, report.waited_for)
}

// Whether `totals` has the sum of each key's times. A sum stops growing at the longest Duration.
spec fn are_totals_of<K: Key + Copy + Owned>(totals: Map<K, Span>, times: [(K, Duration)]) -> Bool {
  totals.is_empty() == times.is_empty()
    and totals.values().sum(time => time.micros()) <= times.sum(((_, time)) => time.micros())
    and every key: K {
      (totals.get(key) else 0s).micros() == min(time_for(key, times), max_micros)
    }
}

spec fn time_in<K: Key + Copy + Owned>(rows: [MapEntry<K, Span>], key: K) -> Int {
  rows.sum(row => if row.key == key { row.value.micros() } else { 0 })
}

spec fn Attempt.lost_by(self, key: K) -> Int { Int(@named.has(key)) * @lost_each.micros() }

spec fn Attempt.most_waiting(self) -> Int {
  if not @waited_for.is_empty() { return @waited_for.values().sum(time => time.micros()) }
  if @held.is_empty() { 0 } else { @waited.micros() + @held.size }
}

spec fn Advisor.visit_in(self, key: K, attempt: Attempt<K>, advice: Set<K>?) -> Visit {
  queues = attempt.held.count(other => @tracker.entries.has(other))
  Visit {
    access: attempt.operation.access(key),
    was_reserved: attempt.has_reserved(key),
    got_through: attempt.named.is_empty(),
    duration: attempt.work,
    waited: if attempt.has_reserved(key) { attempt.waiting(key, queues) } else { 0s },
    lost: if attempt.named.has(key) { attempt.lost_each } else { none },
    queues,
    choice: compare_with(advice, key, attempt.has_reserved(key)),
  }
}

spec fn Advisor.is_queue(self, key: K, attempt: Attempt<K>) -> Bool {
  attempt.counted.has(key) and attempt.has_reserved(key) and @history(key) is not none
}

spec fn Advisor.waiting_of(self, key: K, attempt: Attempt<K>) -> Int {
  if @is_queue(key, attempt) { @visit_in(key, attempt, none).waited.micros() } else { 0 }
}

// Whether no key has begun to follow another since `before`.
spec fn Advisor.has_no_new_partner(self, before: Advisor<K>) -> Bool {
  every key: K {
    every other: K { not @follows(key, other) or before.follows(key, other) }
  }
}

// Whether no more than `total` has been added to the weights since `before`, and each key's lead
// shows its part of that.
spec fn Advisor.has_charged(self, before: Advisor<K>, total: Int, part: fn(K) -> Int) -> Bool {
  @total_weight() <= before.total_weight() + total and every key: K {
    gained = if before.total_weight() + total <= max_micros { part(key) } else { 0 }
    @lead(key) >= before.lead(key) + @options.capacity * gained - 2 * total
  }
}

spec fn Advisor.has_aged(self, before: Advisor<K>) -> Bool {
  (every key: K { @history(key) == before.aged_history(key) })
    and @tracker.entries.size <= before.tracker.entries.size
    and @total_weight() <= before.aged_total()
    and every key: K { @lead(key) >= before.aged_lead(key) }
}

// Whether `count` keys, which `is_done` picks out, have been admitted since `before`.
spec fn Advisor.has_admitted(
  self,
  before: Advisor<K>,
  count: Int,
  lost: Span,
  is_done: fn(K) -> Bool,
) -> Bool {
  added = count * lost.micros()
  @has_charged(before, added, key => Int(is_done(key)) * lost.micros())
    and @tracker.entries.size <= before.tracker.entries.size + count
    and (count == 0 or any key: K { is_done(key) and @history(key) is not none })
    and every key: K {
      if before.has_room(count) or before.lead(key) > 2 * added {
        @history(key)
          == if is_done(key) { before.history(key) else History.new() } else { before.history(key) }
      } else {
        @history(key) is none
          or @history(key) == before.history(key)
          or (is_done(key) and @history(key) == History.new())
      }
    }
}

// Whether the keys that `is_done` picks out have had their visits since `before`, and no others.
spec fn Advisor.has_visited(
  self,
  before: Advisor<K>,
  attempt: Attempt<K>,
  advice: Set<K>?,
  is_done: fn(K) -> Bool,
) -> Bool {
  every key: K {
    seen = before.history(key)
    @history(key)
      == if is_done(key) { seen?.after(before.visit_in(key, attempt, advice)) } else { seen }
  }
}
