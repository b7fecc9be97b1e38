// Decides, for each key, whether work should proceed optimistically or wait its turn.
//
// Ask an Advisor for a `plan` before each attempt at an operation, and reserve the keys that it
// lists, in that order. Afterward, `record` how the attempt went. The Advisor holds no locks and
// reads no clock, so it fits any store.

pub module

must only panic explicitly

import ./groups { Partners, connect }
import ./history { Costs, History, Visit, favor_reserving }
import ./tracker { Span, Tracker }

pub type Ratio = F64 where it.is_finite() and it >= 0.0

pub data Options {
  // An operation that has failed this many times is told to reserve all of its keys.
  allowed_failures: Size = 3,
  // The most keys that are tracked at once. Allow twice as many as you expect to be contended.
  capacity: Int = 1024,
  // How bad a second of waiting is, beside a second of lost work. A waiter leaves the machine free.
  wait_weight: Ratio = 0.5,
  // The share of an attempt's duration that reserving has to save, to be worth the trouble.
  min_saving: Ratio = 0.2,
  // After this many reports, all that has been seen so far counts half as much.
  half_life: Int = 10_000,
  // The most other keys that are remembered with each tracked key, to find its group. Allow one
  // fewer than the largest group has keys. With 1, a group is at most a pair.
  max_partners: Size = 16,
} where capacity >= 1 and half_life >= 1

// How one attempt at an operation went. Report every attempt, whether it failed or not.
pub data Report<K: Owned> {
  // All the keys that the attempt used, in any order.
  keys: List<K>,
  // Those that it reserved first, which is usually the list that `plan` gave.
  reserved: List<K>,
  // How long it worked, not counting `waited`. All of this is lost if there's a conflict.
  duration: Duration,
  // How long it queued for its reservations.
  waited: Duration = 0s,
  // The keys that caused it to fail. It's empty after a success, or a failure for another reason.
  conflicts: List<K> = [],
}

// A key that's spelled two ways would never be reserved for the conflicts that it causes, and a
// negative time would cancel real costs. So such reports are refused.
pub type BadReport = negative_time | reserved_unused_key | conflict_on_unused_key

BadReport is Shown {
  fn text(self) -> Text {
    match self {
      :negative_time => "a report's duration or waiting time is negative"
      :reserved_unused_key => "a report has a reserved key that isn't among its keys"
      :conflict_on_unused_key => "a report has a conflict on a key that isn't among its keys"
    }
  }
}

// What has been seen of a tracked key lately. The totals fade, so they're not a full count.
pub data Stats {
  attempts: Int,
  conflicts: Int,
  lost: Duration,
  waited: Duration,
  // The estimated cost of each choice, in seconds of work for each operation, as `plan` weighs
  // them. Retrying costs the work that optimistic attempts lose. Reserving costs any work that's
  // lost despite it, and the waiting that retrying would have avoided. So a queue adds nothing if
  // operations would use up their allowed failures, and stand in it anyway.
  retry_cost: F64,
  reserve_cost: F64,
}

type Evidence<K: Key + Copy + Owned> { history: History, partners: Partners<K> }

fn Evidence.new() -> Evidence<K> {
  Evidence { history: History.new(), partners: Partners.new() }
}

fn Evidence.halve(edit self) {
  claim @history.conflicts() <= (old @history).conflicts()
  claim @history.lost() <= (old @history).lost()
  claim @partners.size() <= (old @partners).size()

  @history.halve()
  @partners.halve()
}

// K is the type of the keys. Its `<` is the one global order in which they're reserved.
pub type Advisor<K: Key + Ordered + Copy + Owned> {
  pub readonly options: Options,
  // A key's weight is the time that it has cost, in lost work and in waiting.
  tracker: Tracker<K, Evidence<K>>,
  reports_since_fading: Int = 0,
} where 0 <= reports_since_fading <= options.half_life
  claim @tracker.entries.size <= @tracker.capacity == @options.capacity
  claim every _, entry in @tracker.entries { entry.value.partners.size() <= @options.max_partners }

pub fn Advisor.new(options: Options = Options {}) -> Advisor<K> {
  claim identical(result.options, options)
  claim every key: K { result.stats(key) is none }

  Advisor { options, tracker: Tracker.new(options.capacity) }
}

// Returns the keys to reserve before an attempt, in the order in which to reserve them. `keys` are
// all that the operation uses, in any order, and `failures` is how often it has failed so far.
pub fn Advisor.plan(self, keys: [K], failures: Size) -> List<K> {
  claim every i in 0..result.size {
    every j in 0..i { result[j] < result[i] }
  }

  claim every key in result { keys.has(key) }
  claim if failures >= @options.allowed_failures {
    every key in keys { result.has(key) }
  } else {
    every key in result { @stats(key) is not none }
  }

  if failures >= @options.allowed_failures { return in_order(keys) }
  tracked = keys.filter(key => @tracker.entries.has(key))
  chosen = @worth_reserving(tracked)
  in_order(tracked.filter(key => chosen.has(key)))
}

// Keys that clash together are weighed together, since it's no use to queue for one and then fail
// on the next. If that doesn't pay, each still has its own chance.
fn Advisor.worth_reserving(self, keys: [K]) -> Set<K> {
  var chosen = Set<K>()
  for group in connect(keys, key => @links(key)) {
    chosen.extend(if @pays(group) { group } else { group.filter(key => @pays([key])) })
  }

  // The operation can't get through while any of these is unreserved. So they're weighed together
  // too, whatever their links, and without the queues of their partners.
  failing = keys.filter(key => @tracker.get(key) is some(seen) and seen.history.always_fails())
  if @pays(in_order(failing)) { chosen.extend(failing) }
  chosen
}

fn Advisor.pays(self, keys: [K]) -> Bool {
  favor_reserving(keys.filter_map(key => @costs(key)), @options.min_saving)
}

fn Advisor.costs(self, key: K) -> Costs? {
  @tracker.get(key)?.history.costs(@options.wait_weight, @options.allowed_failures)
}

fn Advisor.links(self, key: K) -> List<K> {
  evidence = @tracker.get(key) else return []
  evidence.partners.usual()
    .filter(other => @tracker.get(other) is some(theirs) and theirs.partners.is_usual(key))
}

// Learns from one attempt. A report that's refused changes nothing.
pub fn Advisor.record(edit self, report: Report<K>) fails BadReport {
  claim succeeds
    == (report.duration >= 0s
      and report.waited >= 0s
      and (every key in report.reserved { report.keys.has(key) })
      and (every key in report.conflicts { report.keys.has(key) }))

  claim if fails { identical(self, old self) } else { identical(@options, old @options) }
  claim every key: K { report.conflicts.has(key) or @is_spared(key, old self) }

  duration = Span.of(report.duration) else fail :negative_time
  waited = Span.of(report.waited) else fail :negative_time
  keys = Set.of(report.keys)
  reserved = Set.of(report.reserved)
  named = Set.of(report.conflicts)
  if not keys.has_all(reserved) { fail :reserved_unused_key }
  if not keys.has_all(named) { fail :conflict_on_unused_key }

  // A Duration counts microseconds. Faster work would seem free to repeat if it counted as none.
  work = max(duration, 1us)
  lost_each = share(work, named.size)

  @age()
  for key in named { @admit(key, lost_each) }

  // Nothing says which key the attempt queued for, but it's unlikely to be an untracked one.
  waited_each = share(waited, reserved.count(key => @tracker.entries.has(key)))
  for key in keys {
    was_reserved = reserved.has(key)
    @note_visit(key, Visit {
      was_reserved,
      got_through: named.is_empty(),
      duration: work,
      waited: if was_reserved { waited_each } else { 0s },
      lost: if named.has(key) { lost_each } else { none },
    })
  }

  if not named.is_empty() { @note_partners(keys, named) }
}

fn Advisor.admit(edit self, key: K, lost: Span) {
  claim every other: K { other == key or @is_spared(other, old self) }

  @tracker.admit(key, lost, Evidence.new())
}

fn Advisor.note_visit(edit self, key: K, visit: Visit) {
  claim every other: K {
    (other == key and visit.lost is not none) or @is_spared(other, old self)
  }

  @tracker.update(key, (edit entry) => {
    entry.weight += visit.waited
    entry.value.history.add(visit)
  })
}

// An operation may have more keys than there's room for, so the likeliest partners are picked:
// those that were named too, and then the most contended. An untracked key can be one, since its
// own conflicts may only come to light once the first key is reserved.
fn Advisor.note_partners(edit self, keys: Set<K>, named: Set<K>) {
  claim every key: K { @is_spared(key, old self) }

  limit = @options.max_partners
  ranked = @tracker.heaviest_first(keys.keys().sorted()).sorted_by(key => not named.has(key))
  for at, key in ranked.first_items(named.size) {
    // Each takes its neighbors in the ranking. If it has room for two, a chain of links can span
    // any number of keys.
    others = ranked.first_items(max(limit, at + limit / 2) + 1)
      .last_items(limit + 1)
      .filter(other => other != key)

    @tracker.update(key, (edit entry) => entry.value.partners.add(Set.of(others), limit))
  }
}

// Reports are the only clock, so the same reports always lead to the same advice.
fn Advisor.age(edit self) {
  claim every key: K { @is_spared(key, old self) }

  if @reports_since_fading == @options.half_life {
    @tracker.halve((edit evidence) => evidence.halve())
    @reports_since_fading = 0
  }

  @reports_since_fading += 1
}

// Returns none if the key isn't tracked, because it has had no conflicts or has been forgotten.
pub fn Advisor.stats(self, key: K) -> Stats? {
  history = (try @tracker.get(key)).history
  costs = try @costs(key)
  Stats {
    attempts: history.attempts(),
    conflicts: history.conflicts(),
    lost: history.lost(),
    waited: history.waited(),
    retry_cost: costs.retrying,
    reserve_cost: costs.reserving,
  }
}

// Returns the tracked keys, starting with the one that has cost the most time lately.
pub fn Advisor.most_contended(self) -> List<K> {
  @tracker.heaviest_first(@tracker.entries.keys().sorted())
}

// Returns the groups of two or more keys that clash together. The keys in each, and the groups by
// their first keys, are in the global order.
pub fn Advisor.groups(self) -> List<List<K>> {
  connect(@tracker.entries.keys().sorted(), key => @links(key))
    .filter(group => group.size > 1)
    .map(group => group.sorted())
}

// Whether a key has gained no blame since `before`, and hasn't begun to be tracked.
pub spec fn Advisor.is_spared(self, key: K, before: Advisor<K>) -> Bool {
  if @stats(key) is some(now) {
    before.stats(key) is some(then) and now.conflicts <= then.conflicts and now.lost <= then.lost
  } else {
    true
  }
}

// Splits a time equally between keys. It rounds up, so that many keys can't make it vanish.
fn share(time: Span, keys: Size) -> Span {
  if keys == 0 { 0s } else { time.micros().ceil_div(keys) * 1us }
}

// Returns each of the keys once, in the global order.
fn in_order<K: Ordered + Copy>(keys: [K]) -> List<K> {
  var ordered = keys.sorted()
  ordered.dedup()
  ordered
}
