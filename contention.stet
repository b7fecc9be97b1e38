// Decides, for each key, whether work should proceed optimistically or wait its turn.
//
// Ask an Advisor for a `plan` before each attempt at an operation, and reserve the keys that it
// lists, in that order. If it only reads some of them, ask for a `plan_with_reads`, and if it finds
// another key midway, ask what's `left_to_reserve`. If that's refused, ask whether it
// `should_start_again`. Afterward, `record` how the attempt went. The Advisor holds no locks and
// reads no clock, so it fits any store.
//
// This file has the Advisor's ten public calls, with what each claims. Its parts have the rest:
// - types.stet has the types that those calls take and return.
// - operation.stet holds an operation's keys, and says how it uses each.
// - planning.stet chooses the keys to reserve.
// - learning.stet checks a report and learns from it.
// - terms/ defines every term that the claims use, and proofs/ has the lemmas. Neither is built.

pub module

must only panic explicitly

part types, operation, planning, learning
part terms/planning, terms/learning, proofs/planning, proofs/learning

import ./groups { Partners, are_apart, connect }
import ./history {
  Choice, Costs, Estimate, History, Visit, favor_reserving, longest_attempt, total_saving,
}
import ./tracker { Span, Tracker, max_micros }

// K is the type of the keys. Its `<` is the one global order in which they're reserved.
pub type Advisor<K: Key + Ordered + Copy + Owned> {
  pub readonly options: Options,
  // A key's weight is the time that it has cost, in lost work and in waiting.
  tracker: Tracker<K, Evidence<K>>,
  reports_since_fading: Int = 0,
} where 0 <= reports_since_fading <= options.half_life
  claim @tracker.entries.size <= @tracker.capacity == @options.capacity
  claim every _, entry in @tracker.entries { entry.value.partners.size() <= @options.max_partners }

pub fn Advisor.new(options: Options = Options {}) -> Advisor<K> {
  claim identical(result.options, options) and result.reports_since_fading == 0
  claim every key: K { result.stats(key) is none }
  claim result.total_weight() == 0

  Advisor { options, tracker: Tracker.new(options.capacity) }
}

// Returns the keys to reserve before an attempt, in the order in which to reserve them. `keys` are
// all that the operation uses, in any order, and `failures` is how often it has failed so far. They
// all count as written, so reserve them exclusively.
pub fn Advisor.plan(self, keys: [K], failures: Size) -> List<K> {
  claim every i in 0..result.size {
    every j in 0..i { result[j] < result[i] }
  }

  claim every key in result { keys.has(key) }
  claim if failures >= @options.allowed_failures {
    every key in keys { result.has(key) }
  } else {
    every key in result { @stats(key) is not none }
  }

  // So the claims of `choose`, on how the costs decide, hold here too.
  claim result == @choose(Operation.new(keys, reads: []), failures)

  @choose(Operation.new(keys, reads: []), failures)
}

// Like `plan`, for an operation that writes `keys` and reads `reads`. A key that's in both counts
// as written. The result is one list, which says how to reserve each key.
pub fn Advisor.plan_with_reads(
  self,
  keys: [K],
  reads: [K],
  failures: Size,
) -> List<Reservation<K>> {
  claim every i in 0..result.size {
    every j in 0..i { result[j].key < result[i].key }
  }

  // A key that's written is never shared, and one that's only read is never taken exclusively.
  claim every step in result {
    if keys.has(step.key) {
      step.mode == :exclusive
    } else {
      reads.has(step.key) and step.mode == :shared
    }
  }

  claim if failures >= @options.allowed_failures {
    every key in keys + reads {
      any step in result { step.key == key }
    }
  } else {
    every step in result { @stats(step.key) is not none }
  }

  claim result.map(step => step.key) == @choose(Operation.new(keys, reads), failures)

  @reservations(Operation.new(keys, reads), failures)
}

// Returns what an operation still has to reserve, in order, when it has found a key midway. That's
// the plan for all that it's now known to write and read, without the reservations that are `held`.
// A key that's held exclusively needs nothing more. It fails rather than risk a deadlock.
pub fn Advisor.left_to_reserve(
  self,
  keys: [K],
  reads: [K],
  failures: Size,
  held: [Reservation<K>],
) -> List<Reservation<K>> fails Refusal {
  spec plan = @plan_with_reads(keys, reads, failures)
  spec missing = plan.filter(step => not is_covered(step, held))
  spec uses_all_held = every hold in held { keys.has(hold.key) or reads.has(hold.key) }
  spec upgrades = any step in missing { held.has(Reservation { key: step.key, mode: :shared }) }
  spec goes_back = any step in missing {
    any hold in held { step.key < hold.key }
  }

  claim if not uses_all_held {
    fails Refusal.holds_unused_key
  } else if upgrades {
    fails Refusal.needs_upgrade
  } else if goes_back {
    fails Refusal.out_of_order
  } else {
    succeeds and result == missing
  }

  claim if held.is_empty() { succeeds and result == plan }

  // An operation only ever waits for a key that's after all that it holds by then. So it never
  // queues behind itself, and no ring of operations can each be waiting for the next.
  claim if succeeds {
    every i, step in result {
      (every hold in held { hold.key < step.key }) and every j in 0..i { result[j].key < step.key }
    }
  }

  // After the allowed failures, it ends up holding every key, and exclusively if it writes it.
  claim if succeeds and failures >= @options.allowed_failures {
    every key in keys + reads {
      step = Reservation { key, mode: if keys.has(key) { :exclusive } else { :shared } }
      result.has(step) or is_covered(step, held)
    }
  }

  holding = Set.of(held.map(hold => hold.key))
  if not Set.of(keys + reads).has_all(holding) { fail :holds_unused_key }

  left = without_held(@plan_with_reads(keys, reads, failures), held)
  prove left == missing
  prove every step in missing {
    holding.has(step.key) == held.has(Reservation { key: step.key, mode: :shared })
  }

  prove failures < @options.allowed_failures or every key in keys + reads {
    plan.has(Reservation { key, mode: if keys.has(key) { :exclusive } else { :shared } })
  }

  prove every step: Reservation<K> {
    left.has(step) == (plan.has(step) and not is_covered(step, held))
  }

  if left.any(step => holding.has(step.key)) { fail :needs_upgrade }
  if left.first() is some(next) and held.any(hold => next.key < hold.key) { fail :out_of_order }
  left
}

// Says whether an attempt that was refused for order or for an upgrade should be abandoned. That's
// if it has `worked` for less time than it can expect to lose by going on without what's left.
pub fn Advisor.should_start_again(
  self,
  keys: [K],
  reads: [K],
  failures: Size,
  held: [Reservation<K>],
  worked: Duration,
) -> Bool {
  spec missing = @plan_with_reads(keys, reads, failures).filter(step => not is_covered(step, held))
  claim result
    == (failures < @options.allowed_failures and max(worked, 0s) < @total_risk(missing, keys))

  // An attempt is never abandoned over a key that no conflict has named, since those aren't
  // tracked.
  claim if result {
    not missing.is_empty() and every step in missing { @stats(step.key) is not none }
  }

  // If it found a different key each time, it would otherwise start again for ever.
  if failures >= @options.allowed_failures { return false }
  operation = Operation.new(keys, reads)
  left = without_held(@reservations(operation, failures), held)
  prove left == missing
  proof risks_add_up(self, left, operation)
  max(worked, 0s) < left.sum(step => @risk(step.key, operation.access(step.key)))
}

// Learns from one attempt. A report that's refused changes nothing.
pub fn Advisor.record(edit self, report: Report<K>) fails BadReport {
  spec advised = (old self).advice_for(report.checked())

  claim succeeds == report.is_valid()
  claim if fails { identical(self, old self) } else { identical(@options, old @options) }
  claim every key: K { report.conflicts.has(key) or @is_spared(key, old self) }

  // If a report gives each key's waiting, no key is charged for another's queue.
  claim if succeeds and not report.waited_for.is_empty() {
    every key: K {
      @waiting(key) <= (old self).waiting(key) + report.own_waiting(key)
    }
  }

  // A conflict with no known key counts neither for nor against a key that it left unreserved.
  claim if succeeds and report.has_unnamed_conflict and report.conflicts.is_empty() {
    every key: K {
      report.protects(key) or @history(key) == (old self).aged_history(key)
    }
  }

  // A write under only a shared hold never counts as a writer's reserved attempt.
  claim if succeeds {
    every key in report.held_shared {
      not report.keys.has(key) or @has_no_more_reserved_writes(key, old self)
    }
  }

  // Only reading a key never counts for or against its writers, nor writing it for or against its
  // readers. Their estimate can only fade, or be forgotten along with the key.
  claim if succeeds {
    every key: K { @has_left_others_alone(key, report, old self) }
  }

  // Each key that's tracked afterward has learned from the report. A named one may have begun anew.
  claim if succeeds {
    every key: K { @has_learned_if_tracked(key, report, advised, old self) }
  }

  // While there's room, only fading forgets a key.
  claim if succeeds and (old self).has_room(Set.of(report.conflicts).size) {
    every key: K {
      if (old self).aged_history(key) is some(history) {
        @has_learned(key, report, advised, history)
      } else if report.conflicts.has(key) {
        @has_learned(key, report, advised, History.new())
      }
    }
  }

  // Two keys only become linked by a conflict on one of them, in an attempt that used both.
  claim every key: K {
    every other: K {
      if @follows(key, other) and not (old self).follows(key, other) {
        report.conflicts.has(key) and report.uses_key(other)
      }
    }
  }

  // No crowd can push out a key whose lead is more than twice what the report cost.
  claim every key: K {
    if succeeds and (old self).aged_lead(key) > 2 * report.cost() {
      @has_learned(key, report, advised, (old self).aged_history(key))
    }
  }

  // A lead only changes by the time that's charged. proved.stet follows that through many reports.
  claim if succeeds { @total_weight() <= (old self).aged_total() + report.cost() }
  claim every key: K {
    if succeeds and (old self).aged_total() + report.cost() <= max_micros {
      @lead(key)
        >= (old self).aged_lead(key) + @options.capacity * @charge(key, report) - 2 * report.cost()
    }
  }

  // A full table makes room.
  claim if succeeds and not report.conflicts.is_empty() {
    any key in report.conflicts { @history(key) is not none }
  }

  claim if succeeds {
    @reports_since_fading == (old @reports_since_fading) % @options.half_life + 1
  }

  attempt = report.checked()
  advice = @advice_for(attempt)
  @age()
  spec aged = self
  @admit(attempt.named, attempt.lost_each)
  spec admitted = self
  @note_visits(attempt, advice)
  if not attempt.named.is_empty() {
    @note_partners(attempt.counted, attempt.named, attempt.lost_each)
  }

  proof steps_add_up(old self, aged, admitted, self, report, attempt, advice)
  proof nobody_is_wronged(old self, self, report, advice)
}

// Returns the totals of a key's readers and writers together, with its writers' two costs. It's
// none if the key isn't tracked, because it has had no conflicts or has been forgotten.
pub fn Advisor.stats(self, key: K) -> Stats? {
  claim (result is none) == (@history(key) is none)
  claim if result is some(both) {
    @stats_for(key, :reading) is some(readers)
      and @stats_for(key, :writing) is some(writers)
      and identical(
        (both.retry_cost, both.reserve_cost),
        (writers.retry_cost, writers.reserve_cost),
      )
      and both.attempts == readers.attempts + writers.attempts
      and both.conflicts == readers.conflicts + writers.conflicts
      and both.lost == readers.lost + writers.lost
      and both.waited == readers.waited + writers.waited
  }

  readers = (try @tracker.get(key)).history.estimate(:reading)
  writers = try @stats_for(key, :writing)
  Stats {
    ..writers,
    attempts: readers.attempts() + writers.attempts,
    conflicts: readers.conflicts() + writers.conflicts,
    lost: readers.lost() + writers.lost,
    waited: readers.waited() + writers.waited,
  }
}

// Returns the figures of a key's readers, or of its writers. It's none if the key isn't tracked.
pub fn Advisor.stats_for(self, key: K, access: Access) -> Stats? {
  claim (result is none) == (@history(key) is none)
  claim if result is some(stats) and @costs(key, access) is some(costs) {
    identical((stats.retry_cost, stats.reserve_cost), (costs.retrying, costs.reserving))
  }

  claim if result is some(stats) and @estimate(key, access) is some(seen) {
    (stats.attempts, stats.conflicts, stats.lost, stats.waited)
      == (seen.attempts(), seen.conflicts(), seen.lost(), seen.waited())
  }

  // Retrying costs just the work that it loses. Reserving costs at most its lost work and its whole
  // queue, with room for rounding.
  claim if result is some(stats) and @estimate(key, access) is some(seen) {
    most = 1.001 * (seen.lost_though_reserved() + @options.wait_weight * seen.queue()) + 1e-30
    stats.retry_cost == seen.lost_by_retrying()
      and (@options.wait_weight > 1e30 or 0.0 <= stats.reserve_cost <= most)
  }

  estimate = (try @tracker.get(key)).history.estimate(access)
  costs = try @costs(key, access)
  Stats {
    attempts: estimate.attempts(),
    conflicts: estimate.conflicts(),
    lost: estimate.lost(),
    waited: estimate.waited(),
    retry_cost: costs.retrying,
    reserve_cost: costs.reserving,
  }
}

// Returns the tracked keys, starting with the one that has cost the most time lately.
pub fn Advisor.most_contended(self) -> List<K> {
  claim every key: K { result.has(key) == (@history(key) is not none) }
  claim result.size == @tracker.entries.size
  claim every j in 0..result.size {
    every i in 0..j { @tracker.weight(result[i]) >= @tracker.weight(result[j]) }
  }

  @tracker.heaviest_first(@tracker.entries.keys().sorted())
}

// Returns the groups of two or more keys that clash together. The keys in each, and the groups by
// their first keys, are in the global order.
pub fn Advisor.groups(self) -> List<List<K>> {
  claim are_apart(result)
  claim every group in result { group.size >= 2 and group.is_sorted() }
  claim every group in result {
    any order: List<K> { is_permutation(group, order) and @is_chain(order) }
  }

  claim every key: K {
    every other: K {
      if key != other and @are_linked(key, other) {
        any group in result { group.has(key) and group.has(other) }
      }
    }
  }

  claim @options.max_partners >= 2
    or every group in result { group.size <= @options.max_partners + 1 }

  all = @split(@tracker.entries.keys().sorted())
  prove every group in all {
    @options.max_partners >= 2 or group.size <= @options.max_partners + 1
  } by {
    few_partners_make_small_groups(self, group)
  }

  several = all.filter(group => group.size > 1)
  prove are_apart(several)
  prove every key: K {
    every other: K {
      if key != other and @are_linked(key, other) {
        any group in several { group.has(key) and group.has(other) }
      }
    }
  } by {
    prove any group in all { group.has(key) and group.has(other) }
  }

  sorted = several.map(group => group.sorted())
  prove every i, group in sorted { is_permutation(group, several[i]) and @is_chain(several[i]) }
  sorted
}

// Two requests that write the same keys and read the same keys get the same plan, whatever their
// order and their repeats.
pub proof fn order_changes_no_plan<K: Key + Ordered + Copy + Owned>(
  advisor: Advisor<K>,
  keys: [K],
  reads: [K],
  same_keys: [K],
  same_reads: [K],
  failures: Size,
) {
  require every key: K {
    keys.has(key) == same_keys.has(key) and reads.has(key) == same_reads.has(key)
  }

  claim if advisor.plan(keys, failures) returns plan
      and advisor.plan(same_keys, failures) returns same {
    plan == same
  } by {
    same_choice(advisor, Operation.new(keys, []), Operation.new(same_keys, []), failures)
  }

  claim if advisor.plan_with_reads(keys, reads, failures) returns plan
      and advisor.plan_with_reads(same_keys, same_reads, failures) returns same {
    plan == same
  } by {
    same_choice(advisor, Operation.new(keys, reads), Operation.new(same_keys, same_reads), failures)
  }
}
