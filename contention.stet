// Decides, for each key, whether work should proceed optimistically or wait its turn.
//
// Ask an Advisor for a `plan` before each attempt at an operation, and reserve the keys that it
// lists, in that order. If it only reads some of them, ask for a `plan_with_reads`, and if it finds
// another key midway, ask what's `left_to_reserve`. If that's refused, ask whether it
// `should_start_again`. Afterward, `record` how the attempt went. The Advisor holds no locks and
// reads no clock, so it fits any store.

pub module

must only panic explicitly

part proofs/contention

import ./groups { Partners, are_apart, connect }
import ./history { Costs, Estimate, History, Visit, favor_reserving, longest_attempt, total_saving }
import ./tracker { Span, Tracker, max_micros }

// `:reading` stands for the attempts that only read a key, and `:writing` for those that write it.
pub type Access = history.Access

pub type Ratio = F64 where it.is_finite() and it >= 0.0

pub data Options {
  // An operation that has failed this many times is told to reserve all of its keys.
  allowed_failures: Size = 3,
  // The most keys that are tracked at once. Allow twice as many as you expect to be contended.
  capacity: Int = 1024,
  // How bad a second of waiting is, beside a second of lost work. A waiter leaves the machine free.
  wait_weight: Ratio = 0.5,
  // The share of an attempt's duration that reserving has to save, to be worth the trouble.
  min_saving: Ratio = 0.2,
  // After this many reports, all that has been seen so far counts half as much.
  half_life: Int = 10_000,
  // The most other keys that are remembered with each tracked key, to find its group. For groups
  // of n keys, allow at least n - 1. With 1, a group is at most a pair.
  max_partners: Size = 16,
} where capacity >= 1 and half_life >= 1

// How one attempt at an operation went. Report every attempt, whether it failed or not.
pub data Report<K: Owned> {
  // The keys that the attempt wrote, in any order. With `reads`, these are all that it used.
  keys: List<K>,
  // The keys that it reserved first, in either way. They're usually those of its plan.
  reserved: List<K>,
  // How long it worked, not counting `waited`. All of this is lost if there's a conflict.
  duration: Duration,
  // How long it queued for its reservations.
  waited: Duration = 0s,
  // The keys that are known to have caused it to fail. It's empty after a success, or a failure for
  // another reason.
  conflicts: List<K> = [],
  // How long it queued for each reserved key. If any time is given, each key is charged just its
  // own, and `waited` isn't shared out. A key that's given twice is charged the sum.
  waited_for: List<(K, Duration)> = [],
  // Whether it lost to a conflict on a key that isn't known. It's ignored if `conflicts` names any.
  has_unnamed_conflict: Bool = false,
  // The keys that it read. One that's in `keys` too counts as written.
  reads: List<K> = [],
  // The keys that it only held shared, whether or not they're in `reserved` too. If it wrote one,
  // that counts as an optimistic attempt, and the key's waiting is charged to nobody.
  held_shared: List<K> = [],
}

// Any number of operations may hold a key shared at once, and one that holds it exclusively is
// alone.
pub type Mode = shared | exclusive

// One key of a plan, and how to reserve it.
pub data Reservation<K: Owned> { key: K, mode: Mode }

// Why an operation can't reserve any more while it keeps what it holds. It may go on without, or
// release all of that and start again from an ordinary plan for the keys that it now knows.
pub type Refusal =
  // It holds a key that it neither writes nor reads.
  | holds_unused_key
  // It needs a key exclusively that it holds shared. Two that did so would wait for each other.
  | needs_upgrade
  // It needs a key that comes before one that it holds. Waiting out of order could deadlock.
  | out_of_order

Refusal is Shown {
  fn text(self) -> Text {
    match self {
      :holds_unused_key => "an operation holds a key that it neither writes nor reads"
      :needs_upgrade => "an operation needs a key exclusively that it holds shared"
      :out_of_order => "an operation needs a key that comes before one that it holds"
    }
  }
}

// A key that's spelled two ways would never be reserved for the conflicts that it causes, or be
// charged for its queue, and a negative time would cancel real costs. So such reports are refused.
pub type BadReport =
  | negative_time
  | reserved_unused_key
  | conflict_on_unused_key
  | wait_for_unreserved_key

BadReport is Shown {
  fn text(self) -> Text {
    match self {
      :negative_time => "a report's duration or waiting time is negative"
      :reserved_unused_key => "a report has a reserved key that isn't among its keys"
      :conflict_on_unused_key => "a report has a conflict on a key that isn't among its keys"
      :wait_for_unreserved_key => "a report has a waiting time for a key that it didn't reserve"
    }
  }
}

// What has been seen of a tracked key lately. The totals fade, so they're not a full count.
pub data Stats {
  attempts: Int,
  conflicts: Int,
  lost: Duration,
  waited: Duration,
  // The estimated cost of each choice, in seconds of work for each operation, as `plan` weighs
  // them. Retrying costs the work that optimistic attempts lose. Reserving costs any work that's
  // lost despite it, and the waiting that retrying would have avoided. So a queue adds nothing if
  // operations would use up their allowed failures, and stand in it anyway.
  retry_cost: F64,
  reserve_cost: F64,
}

type Evidence<K: Key + Copy + Owned> {
  history: History,
  partners: Partners<K>,
  // The work that's been lost to the key. Only a half-life halves this, and it halves every key's
  // at once, so keys that always fail together keep their order by it.
  blame: Span = 0s,
}

fn Evidence.new() -> Evidence<K> {
  Evidence { history: History.new(), partners: Partners.new() }
}

fn Evidence.halve(edit self) {
  claim @history == (old @history).faded()
  claim @partners.size() <= (old @partners).size()
  claim every other: K {
    not @partners.follows(other) or (old @partners).follows(other)
  }

  @history.halve()
  @partners.halve()
  @blame /= 2
}

// K is the type of the keys. Its `<` is the one global order in which they're reserved.
pub type Advisor<K: Key + Ordered + Copy + Owned> {
  pub readonly options: Options,
  // A key's weight is the time that it has cost, in lost work and in waiting.
  tracker: Tracker<K, Evidence<K>>,
  reports_since_fading: Int = 0,
} where 0 <= reports_since_fading <= options.half_life
  claim @tracker.entries.size <= @tracker.capacity == @options.capacity
  claim every _, entry in @tracker.entries { entry.value.partners.size() <= @options.max_partners }

pub fn Advisor.new(options: Options = Options {}) -> Advisor<K> {
  claim identical(result.options, options) and result.reports_since_fading == 0
  claim every key: K { result.stats(key) is none }
  claim result.total_weight() == 0

  Advisor { options, tracker: Tracker.new(options.capacity) }
}

// Returns the keys to reserve before an attempt, in the order in which to reserve them. `keys` are
// all that the operation uses, in any order, and `failures` is how often it has failed so far. They
// all count as written, so reserve them exclusively.
pub fn Advisor.plan(self, keys: [K], failures: Size) -> List<K> {
  claim every i in 0..result.size {
    every j in 0..i { result[j] < result[i] }
  }

  claim every key in result { keys.has(key) }
  claim if failures >= @options.allowed_failures {
    every key in keys { result.has(key) }
  } else {
    every key in result { @stats(key) is not none }
  }

  // So the claims of `choose`, on how the costs decide, hold here too.
  claim result == @choose(keys, Set(), failures)

  @choose(keys, Set(), failures)
}

// Like `plan`, for an operation that writes `keys` and reads `reads`. A key that's in both counts
// as written. The result is one list, which says how to reserve each key.
pub fn Advisor.plan_with_reads(
  self,
  keys: [K],
  reads: [K],
  failures: Size,
) -> List<Reservation<K>> {
  claim every i in 0..result.size {
    every j in 0..i { result[j].key < result[i].key }
  }

  // A key that's written is never shared, and one that's only read is never taken exclusively.
  claim every step in result {
    if keys.has(step.key) {
      step.mode == :exclusive
    } else {
      reads.has(step.key) and step.mode == :shared
    }
  }

  claim if failures >= @options.allowed_failures {
    every key in keys + reads {
      any step in result { step.key == key }
    }
  } else {
    every step in result { @stats(step.key) is not none }
  }

  claim result.map(step => step.key) == @choose(keys + reads, keys_only_read(keys, reads), failures)

  only_read = keys_only_read(keys, reads)
  @choose(keys + reads, only_read, failures)
    .map(key => Reservation { key, mode: if only_read.has(key) { :shared } else { :exclusive } })
}

// Returns what an operation still has to reserve, in order, when it has found a key midway. That's
// the plan for all that it's now known to write and read, without the reservations that are `held`.
// A key that's held exclusively needs nothing more. It fails rather than risk a deadlock.
pub fn Advisor.left_to_reserve(
  self,
  keys: [K],
  reads: [K],
  failures: Size,
  held: [Reservation<K>],
) -> List<Reservation<K>> fails Refusal {
  spec plan = @plan_with_reads(keys, reads, failures)
  spec missing = plan.filter(step => not is_covered(step, held))
  spec uses_all_held = every hold in held { keys.has(hold.key) or reads.has(hold.key) }
  spec upgrades = any step in missing { held.has(Reservation { key: step.key, mode: :shared }) }
  spec goes_back = any step in missing {
    any hold in held { step.key < hold.key }
  }

  claim if not uses_all_held {
    fails Refusal.holds_unused_key
  } else if upgrades {
    fails Refusal.needs_upgrade
  } else if goes_back {
    fails Refusal.out_of_order
  } else {
    succeeds and result == missing
  }

  claim if held.is_empty() { succeeds and result == plan }

  // An operation only ever waits for a key that's after all that it holds by then. So it never
  // queues behind itself, and no ring of operations can each be waiting for the next.
  claim if succeeds {
    every i, step in result {
      (every hold in held { hold.key < step.key }) and every j in 0..i { result[j].key < step.key }
    }
  }

  // After the allowed failures, it ends up holding every key, and exclusively if it writes it.
  claim if succeeds and failures >= @options.allowed_failures {
    every key in keys + reads {
      step = Reservation { key, mode: if keys.has(key) { :exclusive } else { :shared } }
      result.has(step) or is_covered(step, held)
    }
  }

  holding = Set.of(held.map(hold => hold.key))
  if not Set.of(keys + reads).has_all(holding) { fail :holds_unused_key }

  left = without_held(@plan_with_reads(keys, reads, failures), held)
  prove left == missing
  prove every step in missing {
    holding.has(step.key) == held.has(Reservation { key: step.key, mode: :shared })
  }

  prove failures < @options.allowed_failures or every key in keys + reads {
    plan.has(Reservation { key, mode: if keys.has(key) { :exclusive } else { :shared } })
  }

  prove every step: Reservation<K> {
    left.has(step) == (plan.has(step) and not is_covered(step, held))
  }

  if left.any(step => holding.has(step.key)) { fail :needs_upgrade }
  if left.first() is some(next) and held.any(hold => next.key < hold.key) { fail :out_of_order }
  left
}

// Says whether an attempt that was refused for order or for an upgrade should be abandoned. That's
// if it has `worked` for less time than it can expect to lose by going on without what's left.
pub fn Advisor.should_start_again(
  self,
  keys: [K],
  reads: [K],
  failures: Size,
  held: [Reservation<K>],
  worked: Duration,
) -> Bool {
  spec missing = @plan_with_reads(keys, reads, failures).filter(step => not is_covered(step, held))
  claim result
    == (failures < @options.allowed_failures and max(worked, 0s) < missing.sum(step => @risk(step)))

  // An attempt is never abandoned over a key that no conflict has named, since those aren't
  // tracked.
  claim if result {
    not missing.is_empty() and every step in missing { @stats(step.key) is not none }
  }

  // If it found a different key each time, it would otherwise start again for ever.
  if failures >= @options.allowed_failures { return false }
  left = without_held(@plan_with_reads(keys, reads, failures), held)
  max(worked, 0s) < left.sum(step => @risk(step))
}

// The work that an attempt can expect to lose by doing without a reservation.
fn Advisor.risk(self, step: Reservation<K>) -> Span {
  access: Access = if step.mode == :shared { :reading } else { :writing }
  @tracker.get(step.key)?.history.estimate(access).risk() else 0s
}

fn without_held<K: Key + Copy + Owned>(
  plan: [Reservation<K>],
  held: [Reservation<K>],
) -> List<Reservation<K>> {
  claim result == plan.filter(step => not is_covered(step, held))

  holding = Set.of(held.map(hold => hold.key))
  exclusive = Set.of(held.filter(hold => hold.mode == :exclusive).map(hold => hold.key))
  prove every key: K {
    exclusive.has(key) == any hold in held { hold.key == key and hold.mode == :exclusive }
  }

  plan.filter(step => match step.mode {
    :shared => not holding.has(step.key)
    :exclusive => not exclusive.has(step.key)
  })
}

// Picks the keys of either sort of plan. `keys` are all of the operation's. Those in `only_read`
// are weighed by their readers' estimates, and the rest by their writers'.
fn Advisor.choose(self, keys: [K], only_read: Set<K>, failures: Size) -> List<K> {
  claim every i in 0..result.size {
    every j in 0..i { result[j] < result[i] }
  }

  claim every key in result { keys.has(key) }
  claim if failures >= @options.allowed_failures {
    every key in keys { result.has(key) }
  } else {
    every key in result { @stats(key) is not none }
  }

  // Before that, the costs decide.
  claim failures >= @options.allowed_failures or every key in keys {
    result.has(key) == @is_worth_reserving(key, @tracked(keys), only_read)
  }

  // So a key whose retries cost clearly more than its queue is always listed. One whose retries
  // don't is only listed for the sake of others, and no list is made that saves nothing on any key.
  claim every key in keys { not @pays_alone(key, only_read) or result.has(key) }
  claim failures >= @options.allowed_failures or every key in result {
    @pays_alone(key, only_read) or @has_company(key, keys, only_read)
  }

  claim failures >= @options.allowed_failures
    or result.is_empty()
    or any key in result { @saves_anything(key, only_read) }

  // No queue, however long, keeps a key that's in a rush from being listed.
  claim every key in keys { not @is_in_costly_rush(key, only_read) or result.has(key) }

  // A burst doesn't send operations into a long queue, except for the sake of other keys.
  claim failures >= @options.allowed_failures or every key in result {
    not @has_credit_and_long_queue(key, only_read) or @has_company(key, keys, only_read)
  }

  prove every key in keys {
    not @is_in_costly_rush(key, only_read) or @pays_alone(key, only_read)
  } by {
    rush_and_burst(self, key, only_read)
  }

  prove every key in keys {
    failures >= @options.allowed_failures
      or not (@has_credit_and_long_queue(key, only_read) and @pays_alone(key, only_read))
  } by {
    rush_and_burst(self, key, only_read)
  }

  if failures >= @options.allowed_failures { return in_order(keys) }
  tracked = @tracked(keys)
  chosen = @worth_reserving(tracked, only_read)
  prove every key in keys {
    tracked.has(key) or not @is_worth_reserving(key, tracked, only_read)
  }

  prove every key in keys {
    chosen.has(key) == @is_worth_reserving(key, tracked, only_read)
  }

  prove every key in keys {
    not @has_company(key, tracked, only_read) or @has_company(key, keys, only_read)
  }

  ordered = tracked.filter(key => chosen.has(key))
  proof filter_keeps_order(tracked, key => chosen.has(key))
  prove every key: K { ordered.has(key) == chosen.has(key) }
  ordered
}

// Returns the tracked ones among the keys, once each and in the global order. A sum of costs is
// rounded at each step, so if they kept the request's order, that could decide a tie.
fn Advisor.tracked(self, keys: [K]) -> List<K> {
  claim every key: K {
    result.has(key) == (keys.has(key) and @history(key) is not none)
  }

  claim every i in 0..result.size {
    every j in 0..i { result[j] < result[i] }
  }

  in_order(keys.filter(key => @tracker.entries.has(key)))
}

// Keys that clash together are weighed together, since it's no use to queue for one and then fail
// on the next. If that doesn't pay, each still has its own chance.
fn Advisor.worth_reserving(self, keys: [K], only_read: Set<K>) -> Set<K> {
  claim every key in keys { result.has(key) == @is_worth_reserving(key, keys, only_read) }
  claim every key in result {
    keys.has(key) and (@pays_alone(key, only_read) or @has_company(key, keys, only_read))
  }

  claim result.is_empty() or any key in result { @saves_anything(key, only_read) }

  var chosen = Set<K>()
  groups = @split(keys)
  for at, group in groups {
    invariant every key: K {
      chosen.has(key) == any done in groups[..at] {
        done.has(key) and (@pays(done, only_read) or @pays_alone(key, only_read))
      }
    }

    invariant every key in chosen {
      keys.has(key) and (@pays_alone(key, only_read) or @has_company(key, keys, only_read))
    }

    invariant chosen.is_empty() or any key in chosen { @saves_anything(key, only_read) }

    prove every key in group { group.size == 1 or @has_company(key, keys, only_read) } by {
      chain_has_company(self, group, key, keys, only_read)
    }

    chosen.extend(@paying_part(group, only_read))
  }

  // The operation can't get through while any of these is unreserved. So they're weighed together
  // too, whatever their links, and without the queues of their partners.
  failing = @failing(keys, only_read)
  if @pays(failing, only_read) { chosen.extend(failing) }
  chosen
}

fn Advisor.paying_part(self, group: [K], only_read: Set<K>) -> List<K> {
  claim every key: K {
    result.has(key) == (group.has(key) and (@pays(group, only_read) or @pays_alone(key, only_read)))
  }

  claim result.is_empty() or any key in result { @saves_anything(key, only_read) }
  claim every key in result { group.size > 1 or @pays_alone(key, only_read) }

  if @pays(group, only_read) { copy group } else { group.filter(key => @pays([key], only_read)) }
}

// Returns those of the keys that are in a rush, once each and in the global order.
fn Advisor.failing(self, keys: [K], only_read: Set<K>) -> List<K> {
  claim every key: K {
    result.has(key) == (keys.has(key) and @is_in_rush(key, only_read))
  }

  claim every j in 0..result.size {
    every i in 0..j { result[i] < result[j] }
  }

  claim every key in result { result.size == 1 or @has_company(key, keys, only_read) } by {
    prove result.size == 1 or result[0] != key or result[1] != key
  }

  in_order(
    keys.filter(
      key => @tracker.get(key) is some(seen)
        and seen.history.estimate(access_to(key, only_read)).always_fails()
    )
  )
}

fn Advisor.pays(self, keys: [K], only_read: Set<K>) -> Bool {
  spec all = keys.filter_map(key => @costs(key, access_to(key, only_read)))
  claim result == (total_saving(all) > @options.min_saving * longest_attempt(all))
  claim if keys.size == 1 { result == @pays_alone(keys[0], only_read) }
  claim if result {
    any key in keys { @saves_anything(key, only_read) }
  }

  costs = keys.filter_map(key => @costs(key, access_to(key, only_read)))
  prove if keys.size == 1 {
    if @costs(keys[0], access_to(keys[0], only_read)) is some(only) {
      costs.size == 1 and identical(costs[0], only)
    } else {
      costs.size == 0
    }
  }

  favor_reserving(costs, @options.min_saving)
}

fn Advisor.costs(self, key: K, access: Access) -> Costs? {
  @tracker.get(key)?.history.estimate(access).costs(@options.wait_weight, @options.allowed_failures)
}

// Splits keys into the groups that the links between them connect.
fn Advisor.split(self, keys: [K]) -> List<List<K>> {
  claim every key in keys {
    any group in result { group.has(key) }
  }

  claim every group in result {
    @is_chain(group) and every key in group { keys.has(key) }
  }

  claim are_apart(result)
  claim every group in result {
    every key in group {
      every other in keys { not @are_linked(key, other) or group.has(other) }
    }
  }

  groups = connect(keys, key => @links(key))
  prove every i, group in groups {
    every j, others in groups {
      i == j or every key in group {
        every other in others { not @are_linked(key, other) }
      }
    }
  }

  groups
}

fn Advisor.links(self, key: K) -> List<K> {
  claim every other: K { result.has(other) == @are_linked(key, other) }

  evidence = @tracker.get(key) else return []
  evidence.partners.usual()
    .filter(other => @tracker.get(other) is some(theirs) and theirs.partners.is_usual(key))
}

// Learns from one attempt. A report that's refused changes nothing.
pub fn Advisor.record(edit self, report: Report<K>) fails BadReport {
  spec advised = (old self).advice_for(report)

  claim succeeds
    == (report.duration >= 0s
      and report.waited >= 0s
      and (every key in report.reserved { report.uses_key(key) })
      and (every key in report.held_shared { report.uses_key(key) })
      and (every key in report.conflicts { report.uses_key(key) })
      and (every (key, time) in report.waited_for { time >= 0s and report.holds_key(key) }))

  claim if fails { identical(self, old self) } else { identical(@options, old @options) }
  claim every key: K { report.conflicts.has(key) or @is_spared(key, old self) }

  // If a report gives each key's waiting, no key is charged for another's queue.
  claim if succeeds and not report.waited_for.is_empty() {
    every key: K {
      @waiting(key) <= (old self).waiting(key) + report.own_waiting(key)
    }
  }

  // A conflict with no known key counts neither for nor against a key that it left unreserved.
  claim if succeeds and report.has_unnamed_conflict and report.conflicts.is_empty() {
    every key: K {
      report.protects(key) or @history(key) == (old self).aged_history(key)
    }
  }

  // A write under only a shared hold never counts as a writer's reserved attempt.
  claim if succeeds {
    every key in report.held_shared {
      not report.keys.has(key) or @has_no_more_reserved_writes(key, old self)
    }
  }

  // Only reading a key never counts for or against its writers, nor writing it for or against its
  // readers. Their estimate can only fade, or be forgotten along with the key.
  claim if succeeds {
    every key: K { @has_left_others_alone(key, report, old self) }
  }

  // Each key that's tracked afterward has learned from the report. A named one may have begun anew.
  claim if succeeds {
    every key: K {
      @history(key) is none
        or @has_learned(key, report, advised, (old self).aged_history(key))
        or (report.conflicts.has(key) and @has_learned(key, report, advised, History.new()))
    }
  }

  // While there's room, only fading forgets a key.
  claim if succeeds and (old self).has_room(Set.of(report.conflicts).size) {
    every key: K {
      if (old self).aged_history(key) is some(history) {
        @has_learned(key, report, advised, history)
      } else if report.conflicts.has(key) {
        @has_learned(key, report, advised, History.new())
      }
    }
  }

  // Two keys only become linked by a conflict on one of them, in an attempt that used both.
  claim every key: K {
    every other: K {
      if @follows(key, other) and not (old self).follows(key, other) {
        report.conflicts.has(key) and report.uses_key(other)
      }
    }
  }

  // No crowd can push out a key whose lead is more than twice what the report cost.
  claim every key: K {
    if succeeds and (old self).aged_lead(key) > 2 * report.cost() {
      @has_learned(key, report, advised, (old self).aged_history(key))
    }
  }

  // A lead only changes by the time that's charged. proved.stet follows that through many reports.
  claim if succeeds { @total_weight() <= (old self).aged_total() + report.cost() }
  claim every key: K {
    if succeeds and (old self).aged_total() + report.cost() <= max_micros {
      @lead(key)
        >= (old self).aged_lead(key) + @options.capacity * @charge(key, report) - 2 * report.cost()
    }
  }

  // A full table makes room.
  claim if succeeds and not report.conflicts.is_empty() {
    any key in report.conflicts { @history(key) is not none }
  }

  claim if succeeds {
    @reports_since_fading == (old @reports_since_fading) % @options.half_life + 1
  }

  duration = Span.of(report.duration) else fail :negative_time
  waited = Span.of(report.waited) else fail :negative_time
  only_read = keys_only_read(report.keys, report.reads)
  keys = Set.of(report.keys).union(only_read)
  prove every key: K { keys.has(key) == report.uses_key(key) }
  held = report.held()
  named = Set.of(report.conflicts)
  if not keys.has_all(held) { fail :reserved_unused_key }
  if not keys.has_all(named) { fail :conflict_on_unused_key }
  waited_for = report.checked_waits(held)

  // Others may hold a key shared too, so that does nothing for a write.
  shared_writes = Set.of(report.held_shared).difference(only_read)

  // A Duration counts microseconds. Faster work would seem free to repeat if it counted as none.
  work = max(duration, 1us)
  lost_each = share(work, named.size)

  // If no key is named, any that was left unreserved may or may not have caused the conflict.
  is_unnamed = report.has_unnamed_conflict and named.is_empty()
  counted = if is_unnamed { held.difference(shared_writes) } else { keys }
  attempt = Attempt {
    keys: counted,
    only_read,
    held,
    shared_writes,
    advised: @advice_for(report),
    named,
    work,
    lost_each,
    waited,
    waited_for,
  }

  prove every key: K { attempt.has_reserved(key) == report.protects(key) }
  prove every key: K { attempt.keys.has(key) == report.counts_for(key) }

  @age()
  spec aged = self
  prove report.cost() >= 0
  prove every key: K { aged.lead(key) <= 0 or aged.history(key) is not none }
  @admit(attempt.named, attempt.lost_each)
  spec admitted = self
  prove report.conflicts.is_empty()
    or any key in report.conflicts { admitted.history(key) is not none }
  @note_visits(attempt)
  if not attempt.named.is_empty() { @note_partners(attempt.keys, attempt.named, lost_each) }

  proof same_visits(self, admitted, attempt, report)
  prove every key: K { @has_learned_if_tracked(key, report, advised, old self) }
  prove every key: K { report.conflicts.has(key) or @is_spared(key, old self) } by {
    is_no_blame(self, old self, key, report, advised)
  }

  prove every key: K {
    report.waited_for.is_empty()
      or @waiting(key) <= (old self).waiting(key) + report.own_waiting(key)
  } by {
    is_own_waiting(self, old self, key, report, advised)
  }

  prove every key in report.held_shared {
    not report.keys.has(key) or @has_no_more_reserved_writes(key, old self)
  } by {
    is_no_reserved_write(self, old self, key, report, advised)
  }

  prove every key: K { @has_left_others_alone(key, report, old self) } by {
    others_are_left_alone(self, old self, key, report, advised)
  }

  // Admitting the named keys costs no more than the report, so it spares a key with such a lead.
  prove attempt.named.size * attempt.lost_each.micros() + attempt.most_waiting() <= report.cost()
  prove every key: K {
    if (old self).aged_lead(key) > 2 * report.cost() {
      aged.history(key) is not none and admitted.history(key) == aged.history(key)
    }
  }

  prove @has_charged(aged, report.cost(), key => @charge(key, report)) by {
    charges_add_up(
      aged,
      admitted,
      self,
      attempt.named.size * attempt.lost_each.micros(),
      attempt.most_waiting(),
      report.cost(),
      key => attempt.lost_by(key),
      key => admitted.waiting_of(key, attempt),
    )
  }
}

// A report that has been checked, with no key repeated.
data Attempt<K: Key + Copy + Owned> {
  // The keys that it counts for or against.
  keys: Set<K>,
  only_read: Set<K>,
  // The keys that it queued for, and those of them that it wrote but only held shared.
  held: Set<K>,
  shared_writes: Set<K>,
  // The keys that a first plan would have listed just before the report, if that matters.
  advised: Set<K>,
  named: Set<K>,
  work: Span,
  // Each named key's share of the work.
  lost_each: Span,
  waited: Span,
  waited_for: Map<K, Span>,
}

fn Attempt.has_reserved(self, key: K) -> Bool { @held.has(key) and not @shared_writes.has(key) }

// Returns the keys that a first plan for a report's operation would list now. A plan takes as long
// as the rest of a report, so it's left out if the attempt can't add to a trial.
fn Advisor.advice_for(self, report: Report<K>) -> Set<K> {
  only_read = keys_only_read(report.keys, report.reads)
  has_waited = report.waited > 0s or report.waited_for.any(((_, time)) => time > 0s)
  is_trying_queue = has_waited and (report.reserved + report.held_shared).any(key => {
    @tracker.get(key) is some(seen)
      and seen.history.estimate(access_to(key, only_read)).is_trying_queue()
  })

  if report.conflicts.is_empty() and not is_trying_queue { return Set() }
  @worth_reserving(@tracked(report.keys + report.reads), only_read)
}

fn Report.held<K: Key + Copy + Owned>(self) -> Set<K> {
  claim every key: K { result.has(key) == @holds_key(key) }

  var held = Set.of(@reserved)
  held.extend(@held_shared)
  held
}

// Adds up the times that are given for each key.
fn Report.checked_waits<K: Key + Copy + Owned>(self, reserved: Set<K>) -> Map<K, Span>
    fails BadReport {
  claim succeeds == every (key, time) in @waited_for { time >= 0s and reserved.has(key) }
  claim if succeeds { are_totals_of(result, @waited_for) }

  var totals = Map<K, Span>()
  for at, (key, time) in @waited_for {
    invariant are_totals_of(totals, @waited_for[..at])

    waited = Span.of(time) else fail :negative_time
    if not reserved.has(key) { fail :wait_for_unreserved_key }
    totals.get_or_insert(key, 0s) += waited
  }

  totals
}

// How long the attempt queued for one of the `queues` tracked keys that it held.
fn Attempt.waiting(self, key: K, queues: Size) -> Span {
  // If nothing says which key it queued for, that's unlikely to be an untracked one.
  if @waited_for.is_empty() { share(@waited, queues) } else { @waited_for.get(key) else 0s }
}

fn Advisor.admit(edit self, named: Set<K>, lost: Span) {
  claim @has_no_new_partner(old self)
  claim identical(@options, old @options) and @reports_since_fading == old @reports_since_fading
  claim @has_admitted(old self, named.size, lost, key => named.has(key))

  spec var done = 0
  for key in named {
    invariant done + _rest.size() == named.size
    invariant @has_admitted(
      old self,
      done,
      lost,
      other => named.has(other) and not _rest.has(other),
    )

    @tracker.admit(key, lost, Evidence.new())
    spec done += 1
  }
}

fn Advisor.note_visits(edit self, attempt: Attempt<K>) {
  claim @has_no_new_partner(old self)
  claim identical(@options, old @options) and @reports_since_fading == old @reports_since_fading
  claim @has_visited(old self, attempt, key => attempt.keys.has(key))
  claim @has_charged(old self, attempt.most_waiting(), key => (old self).waiting_of(key, attempt))

  queues = attempt.held.count(key => @tracker.entries.has(key))
  spec var charged = List<K>()
  for key in attempt.keys {
    invariant identical(@options, old @options)
      and @reports_since_fading == old @reports_since_fading
    invariant @has_visited(
      old self,
      attempt,
      other => attempt.keys.has(other) and not _rest.has(other),
    )
    invariant charged.all_distinct(other => other)
    invariant every other: K {
      charged.has(other) == ((old self).is_queue(other, attempt) and not _rest.has(other))
    }

    invariant @has_charged(
      old self,
      charged.sum(other => attempt.waiting(other, queues).micros()),
      other => if charged.has(other) { attempt.waiting(other, queues).micros() } else { 0 },
    )

    spec charged = if (old self).is_queue(key, attempt) { charged + [key] } else { charged }
    was_reserved = attempt.has_reserved(key)
    @note_visit(key, Visit {
      access: access_to(key, attempt.only_read),
      was_reserved,
      got_through: attempt.named.is_empty(),
      duration: attempt.work,
      waited: if was_reserved { attempt.waiting(key, queues) } else { 0s },
      lost: if attempt.named.has(key) { attempt.lost_each } else { none },
      queues,
      is_against_advice: attempt.advised.has(key) != was_reserved,
    })
  }

  prove charged.size <= queues by {
    prove every key in charged { attempt.held.has(key) and (old @tracker.entries).has(key) }
    fewer_than_counted(charged, attempt.held, key => (old @tracker.entries).has(key))
  }

  proof waiting_adds_up(attempt, charged, queues)
  prove every key: K {
    (old self).waiting_of(key, attempt)
      == if charged.has(key) { attempt.waiting(key, queues).micros() } else { 0 }
  }
}

fn Advisor.note_visit(edit self, key: K, visit: Visit) {
  claim @has_no_new_partner(old self)
  claim identical(@options, old @options) and @reports_since_fading == old @reports_since_fading
  claim every other: K { other == key or @history(other) == (old self).history(other) }
  claim @history(key) == (old self).history(key)?.after(visit)
  spec added = if old @tracker.entries.has(key) { visit.waited.micros() } else { 0 }
  claim @has_charged(old self, added, other => if other == key { added } else { 0 })

  @tracker.update(key, (edit entry) => {
    entry.weight += visit.waited
    entry.value.history.add(visit)
  })
}

// An operation may have more keys than there's room for, so the likeliest partners are picked:
// those that were named too, and then those with the most blame. An untracked key can be one, since
// its own conflicts may only come to light once the first key is reserved.
fn Advisor.note_partners(edit self, keys: Set<K>, named: Set<K>, lost: Span) {
  claim identical(@options, old @options) and @reports_since_fading == old @reports_since_fading
  claim every key: K { @history(key) == (old self).history(key) }
  claim @total_weight() == (old self).total_weight()
    and every key: K { @tracker.weight(key) == (old @tracker).weight(key) }
  claim every key: K {
    every other: K {
      not @follows(key, other)
        or (old self).follows(key, other)
        or (named.has(key) and keys.has(other))
    }
  }

  limit = @options.max_partners
  quiet = Set.of(keys.keys().filter(key => not @tracker.entries.has(key)))
  ranked = keys.keys().sorted().sorted_by(key => {
    blame = @tracker.get(key)?.blame
    (not named.has(key), blame is none, -(blame else 0s))
  })

  prove every key in ranked { keys.has(key) }
  for at, key in ranked {
    invariant every one: K {
      every other: K {
        not @follows(one, other)
          or (old self).follows(one, other)
          or (named.has(one) and keys.has(other))
      }
    }

    if not named.has(key) { break }

    // Each takes its neighbors in the ranking. If it has room for two, a chain of links can span
    // any number of keys, so long as the ranking stays the same. By weight it wouldn't, since each
    // key has its own waiting.
    others = ranked.first_items(max(limit, at + limit / 2) + 1)
      .last_items(limit + 1)
      .filter(other => other != key)

    @tracker.update(key, (edit entry) => {
      entry.value.partners.add(Set.of(others), quiet, limit)
      entry.value.blame += lost
    })
  }
}

// Reports are the only clock, so the same reports always lead to the same advice.
fn Advisor.age(edit self) {
  claim @has_no_new_partner(old self)
  claim identical(@options, old @options)
  claim every key: K { @history(key) == (old self).aged_history(key) }
  claim @tracker.entries.size <= old @tracker.entries.size
  claim @total_weight() <= (old self).aged_total()
    and every key: K { @lead(key) >= (old self).aged_lead(key) }
  claim @reports_since_fading == (old @reports_since_fading) % @options.half_life + 1

  if @reports_since_fading == @options.half_life {
    @tracker.halve((edit evidence) => evidence.halve())
    prove every key, _ in @tracker.entries { (old @tracker.entries).has(key) }
    prove every key, entry in @tracker.entries {
      entry.value.history == (old @tracker.entries)[key].value.history.faded()
    }

    prove every key, entry in @tracker.entries {
      every other: K {
        not entry.value.partners.follows(other)
          or (old @tracker.entries)[key].value.partners.follows(other)
      }
    }

    prove every key: K { 2 * @tracker.weight(key) >= (old @tracker).weight(key) - 1 }
    prove every key: K { 2 * @lead(key) >= (old self).lead(key) - @options.capacity }
    @reports_since_fading = 0
  }

  @reports_since_fading += 1
}

// Returns the totals of a key's readers and writers together, with its writers' two costs. It's
// none if the key isn't tracked, because it has had no conflicts or has been forgotten.
pub fn Advisor.stats(self, key: K) -> Stats? {
  claim (result is none) == (@history(key) is none)
  claim if result is some(both) {
    @stats_for(key, :reading) is some(readers)
      and @stats_for(key, :writing) is some(writers)
      and identical(
        (both.retry_cost, both.reserve_cost),
        (writers.retry_cost, writers.reserve_cost),
      )
      and both.attempts == readers.attempts + writers.attempts
      and both.conflicts == readers.conflicts + writers.conflicts
      and both.lost == readers.lost + writers.lost
      and both.waited == readers.waited + writers.waited
  }

  readers = (try @tracker.get(key)).history.estimate(:reading)
  writers = try @stats_for(key, :writing)
  Stats {
    ..writers,
    attempts: readers.attempts() + writers.attempts,
    conflicts: readers.conflicts() + writers.conflicts,
    lost: readers.lost() + writers.lost,
    waited: readers.waited() + writers.waited,
  }
}

// Returns the figures of a key's readers, or of its writers. It's none if the key isn't tracked.
pub fn Advisor.stats_for(self, key: K, access: Access) -> Stats? {
  claim (result is none) == (@history(key) is none)
  claim if result is some(stats) and @costs(key, access) is some(costs) {
    identical((stats.retry_cost, stats.reserve_cost), (costs.retrying, costs.reserving))
  }

  claim if result is some(stats) and @estimate(key, access) is some(seen) {
    (stats.attempts, stats.conflicts, stats.lost, stats.waited)
      == (seen.attempts(), seen.conflicts(), seen.lost(), seen.waited())
  }

  // Retrying costs just the work that it loses. Reserving costs at most its lost work and its whole
  // queue, with room for rounding.
  claim if result is some(stats) and @estimate(key, access) is some(seen) {
    most = 1.001 * (seen.lost_though_reserved() + @options.wait_weight * seen.queue()) + 1e-30
    stats.retry_cost == seen.lost_by_retrying()
      and (@options.wait_weight > 1e30 or 0.0 <= stats.reserve_cost <= most)
  }

  estimate = (try @tracker.get(key)).history.estimate(access)
  costs = try @costs(key, access)
  Stats {
    attempts: estimate.attempts(),
    conflicts: estimate.conflicts(),
    lost: estimate.lost(),
    waited: estimate.waited(),
    retry_cost: costs.retrying,
    reserve_cost: costs.reserving,
  }
}

// Returns the tracked keys, starting with the one that has cost the most time lately.
pub fn Advisor.most_contended(self) -> List<K> {
  claim every key: K { result.has(key) == (@history(key) is not none) }
  claim result.size == @tracker.entries.size
  claim every j in 0..result.size {
    every i in 0..j { @tracker.weight(result[i]) >= @tracker.weight(result[j]) }
  }

  @tracker.heaviest_first(@tracker.entries.keys().sorted())
}

// Returns the groups of two or more keys that clash together. The keys in each, and the groups by
// their first keys, are in the global order.
pub fn Advisor.groups(self) -> List<List<K>> {
  claim are_apart(result)
  claim every group in result { group.size >= 2 and group.is_sorted() }
  claim every group in result {
    any order: List<K> { is_permutation(group, order) and @is_chain(order) }
  }

  claim every key: K {
    every other: K {
      if key != other and @are_linked(key, other) {
        any group in result { group.has(key) and group.has(other) }
      }
    }
  }

  claim @options.max_partners >= 2
    or every group in result { group.size <= @options.max_partners + 1 }

  all = @split(@tracker.entries.keys().sorted())
  prove every group in all {
    @options.max_partners >= 2 or group.size <= @options.max_partners + 1
  } by {
    few_partners_make_small_groups(self, group)
  }

  several = all.filter(group => group.size > 1)
  prove are_apart(several)
  prove every key: K {
    every other: K {
      if key != other and @are_linked(key, other) {
        any group in several { group.has(key) and group.has(other) }
      }
    }
  } by {
    prove any group in all { group.has(key) and group.has(other) }
  }

  sorted = several.map(group => group.sorted())
  prove every i, group in sorted { is_permutation(group, several[i]) and @is_chain(several[i]) }
  sorted
}

// A key that's both read and written counts as written.
fn keys_only_read<K: Key + Copy + Owned>(writes: [K], reads: [K]) -> Set<K> {
  claim every key: K { result.has(key) == (reads.has(key) and not writes.has(key)) }

  if reads.is_empty() { Set() } else { Set.of(reads).difference(Set.of(writes)) }
}

fn access_to<K: Key + Copy + Owned>(key: K, only_read: Set<K>) -> Access {
  if only_read.has(key) { :reading } else { :writing }
}

// Splits a time equally between keys. It rounds up, so that many keys can't make it vanish.
fn share(time: Span, keys: Size) -> Span {
  claim keys == 0 or time.micros() <= result.micros() * keys < time.micros() + keys

  if keys == 0 { 0s } else { time.micros().ceil_div(keys) * 1us }
}

// Returns each of the keys once, in the global order.
fn in_order<K: Ordered + Copy>(keys: [K]) -> List<K> {
  var ordered = keys.sorted()
  ordered.dedup()
  ordered
}

// The rest is for claims.

// Two requests that write the same keys and read the same keys get the same plan, whatever their
// order and their repeats.
pub proof fn order_changes_no_plan<K: Key + Ordered + Copy + Owned>(
  advisor: Advisor<K>,
  keys: [K],
  reads: [K],
  same_keys: [K],
  same_reads: [K],
  failures: Size,
) {
  require every key: K {
    keys.has(key) == same_keys.has(key) and reads.has(key) == same_reads.has(key)
  }

  claim if advisor.plan(keys, failures) returns plan
      and advisor.plan(same_keys, failures) returns same {
    plan == same
  } by {
    same_choice(advisor, keys, Set(), same_keys, Set(), failures)
  }

  claim if advisor.plan_with_reads(keys, reads, failures) returns plan
      and advisor.plan_with_reads(same_keys, same_reads, failures) returns same {
    plan == same
  } by {
    same_choice(
      advisor,
      keys + reads,
      keys_only_read(keys, reads),
      same_keys + same_reads,
      keys_only_read(same_keys, same_reads),
      failures,
    )
  }
}

// Whether a reservation is held already, or its key is held exclusively.
spec fn is_covered<K: Key + Copy + Owned>(step: Reservation<K>, held: [Reservation<K>]) -> Bool {
  any hold in held {
    hold.key == step.key and (hold.mode == step.mode or hold.mode == :exclusive)
  }
}

// Whether a key has gained no blame since `before`, with its readers, its writers or both together,
// and hasn't begun to be tracked.
pub spec fn Advisor.is_spared(self, key: K, before: Advisor<K>) -> Bool {
  has_no_more_blame(@stats(key), before.stats(key))
    and has_no_more_blame(@stats_for(key, :reading), before.stats_for(key, :reading))
    and has_no_more_blame(@stats_for(key, :writing), before.stats_for(key, :writing))
}

spec fn has_no_more_blame(after: Stats?, before: Stats?) -> Bool {
  now = after else return true
  before is some(then) and now.conflicts <= then.conflicts and now.lost <= then.lost
}

// The microseconds of waiting that a user reads for a key.
pub spec fn Advisor.waiting(self, key: K) -> Int { (@stats(key)?.waited else 0s).micros() }

// The microseconds that a report says it queued for this very key.
pub spec fn Report.own_waiting<K: Key + Copy + Owned>(self, key: K) -> Int {
  time_for(key, @waited_for)
}

spec fn time_for<K: Key + Copy + Owned>(key: K, times: [(K, Duration)]) -> Int {
  times.sum(((other, time)) => if other == key { time.micros() } else { 0 })
}

spec fn Advisor.history(self, key: K) -> History? { @tracker.entries.get(key)?.value.history }

spec fn Advisor.estimate(self, key: K, access: Access) -> Estimate? {
  @history(key)?.estimate(access)
}

spec fn Advisor.follows(self, key: K, other: K) -> Bool {
  @tracker.entries.get(key) is some(entry) and entry.value.partners.follows(other)
}

spec fn Advisor.are_linked(self, key: K, other: K) -> Bool {
  @follows(key, other) and @follows(other, key)
}

// Whether a key pays by itself, with its group, or with the others that are in a rush.
spec fn Advisor.is_worth_reserving(self, key: K, tracked: [K], only_read: Set<K>) -> Bool {
  @pays_alone(key, only_read)
    or (any group in @split(tracked) { group.has(key) and @pays(group, only_read) })
    or (@is_in_rush(key, only_read) and @pays(@failing(tracked, only_read), only_read))
}

spec fn Advisor.pays_alone(self, key: K, only_read: Set<K>) -> Bool {
  @costs(key, access_to(key, only_read)) is some(costs)
    and costs.retrying - costs.reserving > @options.min_saving * costs.attempt
}

spec fn Advisor.saves_anything(self, key: K, only_read: Set<K>) -> Bool {
  @costs(key, access_to(key, only_read)) is some(costs) and costs.retrying > costs.reserving
}

spec fn Advisor.is_in_rush(self, key: K, only_read: Set<K>) -> Bool {
  @estimate(key, access_to(key, only_read)) is some(seen) and seen.is_in_rush()
}

// Whether a key is in a rush, and reserving would save enough lost work. Waiting has no part in it.
spec fn Advisor.is_in_costly_rush(self, key: K, only_read: Set<K>) -> Bool {
  seen = @estimate(key, access_to(key, only_read)) else return false
  saved = seen.lost_by_retrying() - seen.lost_though_reserved()
  seen.is_in_rush() and saved > @options.min_saving * seen.mean_duration()
}

// Whether a key has credit, and half of its queue outweighs its retries, with room for rounding.
spec fn Advisor.has_credit_and_long_queue(self, key: K, only_read: Set<K>) -> Bool {
  seen = @estimate(key, access_to(key, only_read)) else return false
  seen.credit_left() > 0
    and @options.wait_weight <= 1e30
    and seen.lost_by_retrying() <= 0.499 * @options.wait_weight * seen.queue() - 1e-30
}

// Whether another of the keys is linked to this one, or is in a rush along with it.
spec fn Advisor.has_company(self, key: K, keys: [K], only_read: Set<K>) -> Bool {
  any other in keys {
    other != key
      and (@are_linked(key, other)
        or (@is_in_rush(key, only_read) and @is_in_rush(other, only_read)))
  }
}

// Whether each key but the first is linked to an earlier one, so that links connect them all.
spec fn Advisor.is_chain(self, keys: [K]) -> Bool {
  every j in 1..keys.size {
    any i in 0..j { @are_linked(keys[i], keys[j]) }
  }
}

spec fn Advisor.has_room(self, keys: Int) -> Bool {
  @tracker.entries.size + keys <= @options.capacity
}

// Whether the next report begins a new half-life.
pub spec fn Advisor.is_due_to_fade(self) -> Bool { @reports_since_fading == @options.half_life }

// Weights, costs and charges are in microseconds.
pub spec fn Advisor.total_weight(self) -> Int { @tracker.total() }

// This is positive if a key has more than 2 / capacity of the weight.
pub spec fn Advisor.lead(self, key: K) -> Int { @tracker.lead(key) }

// Limits on those two as the next report finds them. Halving rounds each weight down.
pub spec fn Advisor.aged_total(self) -> Int {
  if @is_due_to_fade() { @total_weight() / 2 } else { @total_weight() }
}

pub spec fn Advisor.aged_lead(self, key: K) -> Int {
  if @is_due_to_fade() { (@lead(key) - @options.capacity).ceil_div(2) } else { @lead(key) }
}

// An attempt's lost work and waiting, with a microsecond for each share that may be rounded up.
pub spec fn Report.cost(self) -> Int {
  lost = if @conflicts.is_empty() { 0 } else { max(@duration.micros(), 0) + @conflicts.size }
  if not @waited_for.is_empty() { return lost + @waited_for.sum(((_, time)) => time.micros()) }
  held = @reserved.size + @held_shared.size
  lost + if held == 0 { 0 } else { max(@waited.micros(), 0) + held }
}

// A key's share of the report that was just recorded. Only a tracked key is charged for waiting.
pub spec fn Advisor.charge(self, key: K, report: Report<K>) -> Int {
  visit = @visit(key, report, advised: Set())
  (visit.lost else 0s).micros() + if @history(key) is none { 0 } else { visit.waited.micros() }
}

// A key's history as the next report finds it. If a half-life is up, it has faded, or is gone.
spec fn Advisor.aged_history(self, key: K) -> History? {
  entry = try @tracker.entries.get(key)
  if not @is_due_to_fade() { return entry.value.history }
  if entry.weight >= 2us { entry.value.history.faded() } else { none }
}

// Whether a key's history is `before`, with the report added if it counts for the key. `advised`
// are the keys that would have been listed.
spec fn Advisor.has_learned(
  self,
  key: K,
  report: Report<K>,
  advised: Set<K>,
  before: History?,
) -> Bool {
  before is some(history)
    and @history(key)
      == if report.counts_for(key) { history.after(@visit(key, report, advised)) } else { history }
}

// Whether the estimate for the way in which a report didn't use a key has only faded since
// `before`. A named key may also have been forgotten to make room, and begun anew.
spec fn Advisor.has_left_others_alone(self, key: K, report: Report<K>, before: Advisor<K>) -> Bool {
  others: Access = if report.keys.has(key) { :reading } else { :writing }
  @history(key) is none
    or @estimate(key, others) == before.aged_history(key)?.estimate(others)
    or (report.conflicts.has(key) and @estimate(key, others) == Estimate.new())
}

pub spec fn Report.uses_key<K: Key + Copy + Owned>(self, key: K) -> Bool {
  @keys.has(key) or @reads.has(key)
}

pub spec fn Report.holds_key<K: Key + Copy + Owned>(self, key: K) -> Bool {
  @reserved.has(key) or @held_shared.has(key)
}

// Whether a key counts as reserved. One that was written has to have been held exclusively.
pub spec fn Report.protects<K: Key + Copy + Owned>(self, key: K) -> Bool {
  if @held_shared.has(key) { not @keys.has(key) } else { @reserved.has(key) }
}

// Whether a key's writers have gained no reserved attempt, lost work or waiting since `before`.
spec fn Advisor.has_no_more_reserved_writes(self, key: K, before: Advisor<K>) -> Bool {
  now = @estimate(key, :writing)?.totals(is_reserved: true) else return true
  then = before.estimate(key, :writing)?.totals(is_reserved: true) else (0, 0, 0s, 0s)
  now.0 <= then.0 and now.1 <= then.1 and now.2 <= then.2 and now.3 <= then.3
}

spec fn Report.counts_for<K: Key + Copy + Owned>(self, key: K) -> Bool {
  @uses_key(key) and (@protects(key) or not @has_unnamed_conflict or not @conflicts.is_empty())
}

// What a report says about one of its keys.
spec fn Advisor.visit(self, key: K, report: Report<K>, advised: Set<K>) -> Visit {
  work = max(report.duration, 1us)
  queues = report.held().count(other => @tracker.entries.has(other))
  waited = if report.waited_for.is_empty() {
    share(max(report.waited, 0s), queues)
  } else {
    report.own_waiting(key).clamp(0, max_micros) * 1us
  }

  Visit {
    access: if report.reads.has(key) and not report.keys.has(key) { :reading } else { :writing },
    was_reserved: report.protects(key),
    got_through: report.conflicts.is_empty(),
    duration: work,
    waited: if report.protects(key) { waited } else { 0s },
    lost: if report.conflicts.has(key) { share(work, Set.of(report.conflicts).size) } else { none },
    queues,
    is_against_advice: advised.has(key) != report.protects(key),
  }
}
