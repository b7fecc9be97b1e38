// Compares the package with a model after each report of a long run, so that evidence fades,
// windows fill, credit reaches its limit and keys are evicted. The model follows README.md and
// NOTES.md, and counts time in microseconds.
import contention { Access, Advisor, Options, Report, Stats }
import random

const names: List<Int> = [0, 1, 2, 3, 4, 5]

// What some of the attempts that used a key add up to.
data Totals {
  passes: Int = 0,
  conflicts: Int = 0,
  worked: Int = 0,
  lost: Int = 0,
  waited: Int = 0,
  // The work that has to be done before they can fade away, and whether a trial is adding to it.
  kept_for: Int = 0,
  is_on_trial: Bool = false,
}

fn Totals.attempts(self) -> Int { @passes + @conflicts }
fn Totals.is_spared(self) -> Bool { @kept_for > 0 and @attempts() < 64 }
fn Totals.count_down(edit self, work: Int) { @kept_for = max(@kept_for - work, 0) }

fn Totals.halved(self) -> Totals {
  if @is_spared() { return self }
  Totals {
    ..self,
    passes: @passes / 2,
    conflicts: @conflicts / 2,
    worked: @worked / 2,
    lost: @lost / 2,
    waited: @waited / 2,
  }
}

// What's known of a key's readers, or of its writers.
data Estimate {
  optimistic: Totals = Totals {},
  reserved: Totals = Totals {},
  // Whether each optimistic attempt failed, leaving out those that only failed on other keys.
  failed: List<Bool> = [],
  credit: Int = 0,
  // The reserved attempts since the latest of those, and how many of them a rush outlasts.
  reserved_since: Int = 0,
  rush_lasts: Int = 0,
}

data Tracked {
  weight: Int = 0,
  readers: Estimate = Estimate {},
  writers: Estimate = Estimate {},
  // The key's recent conflicts, and how many of them each name was in.
  clashes: Int = 0,
  clashes_with: [Int; 6] = [0; 6],
}

fn Estimate.both(self, part: fn(Totals) -> Int) -> Int { part(@optimistic) + part(@reserved) }
fn Estimate.attempts(self) -> Int { @both(totals => totals.attempts()) }

fn Estimate.halve_totals(edit self) {
  @optimistic = @optimistic.halved()
  @reserved = @reserved.halved()
}

fn Estimate.end_half_life(edit self) {
  @optimistic.count_down(256 * (@optimistic.worked / max(@optimistic.attempts(), 1)))
  @reserved.count_down(256 * (@reserved.worked / max(@reserved.attempts(), 1)))
  @halve_totals()
}

fn Tracked.halve_clashes(edit self) {
  @clashes /= 2
  for edit count in @clashes_with { count /= 2 }
}

fn Estimate.failing(self) -> F64 {
  share = F64(@failed.last_items(16).count(has_failed => has_failed)) / 16.0
  has_faded = @optimistic.conflicts == 0 and @reserved_since >= @rush_lasts
  if has_faded { 0.0 } else if @credit > 0 { min(share, 0.5) } else { share }
}

fn Estimate.retry_cost(self) -> F64 { F64(@optimistic.lost) / F64(@optimistic.passes + 12) }

fn Estimate.reserve_cost(self, options: Options) -> F64 {
  avoided = (1.0 - @failing().pow(F64(options.allowed_failures))) * F64(@reserved.waited)
  (F64(@reserved.lost) + options.wait_weight * avoided) / F64(@reserved.passes + 12)
}

// The rules that a short run never reaches.
type Event =
  | faded
  | faded_away
  | evicted
  | window_filled(Access)
  | clashes_filled
  | credit_filled(Access)
  | rush(Access)
  | trial_delayed(Access)
  | conflicts_kept(Access)
  | queue_kept(Access)
  | waste_limited(Access)

type Model {
  options: Options,
  tracked: Map<Int, Tracked> = Map(),
  reports: Int = 0,
  events: Set<Event> = Set(),
}

// `advised` is the first plan for the report's keys, from just before it.
fn Model.record(edit self, report: Report<Int>, advised: [Int]) {
  if @reports > 0 and @reports % @options.half_life == 0 { @fade() }
  @reports += 1

  worked = max(report.duration.micros(), 1)
  lost = worked.ceil_div(max(report.conflicts.size, 1))
  for key in report.conflicts {
    if not @tracked.has(key) and @tracked.size == @options.capacity { @evict() }
    @tracked.get_or_insert(key, Tracked {}).weight += lost
  }

  held = names.filter(key => report.reserved.has(key) or report.held_shared.has(key))
  queues = held.count(key => @tracked.has(key))
  used = names.filter(key => report.keys.has(key) or report.reads.has(key))
  for key in used {
    edit entry = @tracked.get(key) else continue
    is_named = report.conflicts.has(key)
    is_reserved = if report.held_shared.has(key) {
      not report.keys.has(key)
    } else {
      report.reserved.has(key)
    }

    if report.has_unnamed_conflict and report.conflicts.is_empty() and not is_reserved { continue }

    takes_a_share = is_reserved and report.waited_for.is_empty()
    own = report.waited_for
      .filter(((other, _)) => is_reserved and other == key)
      .sum(((_, time)) => time.micros())
    waited = if takes_a_share { report.waited.micros().ceil_div(queues) } else { own }
    entry.weight += waited

    access: Access = if report.keys.has(key) { :writing } else { :reading }
    edit seen = if access == :writing { entry.writers } else { entry.readers }
    is_against_advice = advised.has(key) != is_reserved
    var wasted = waited + if is_named { worked } else { 0 }
    if advised.has(key) and not is_reserved and not report.conflicts.is_empty() {
      wasted = worked + worked * queues
    }

    if seen.attempts() >= 256 {
      if seen.optimistic.is_spared() { @events.add(:conflicts_kept(access)) }
      if seen.reserved.is_spared() { @events.add(:queue_kept(access)) }
      @events.add(:window_filled(access))
      is_late = wasted > 0 and is_against_advice
      if is_late and is_reserved and seen.reserved.is_on_trial {
        seen.reserved = seen.reserved.halved()
      } else if is_late and not is_reserved and seen.optimistic.is_on_trial {
        seen.optimistic = seen.optimistic.halved()
      } else {
        seen.halve_totals()
      }
    }

    seen.optimistic.count_down(worked)
    seen.reserved.count_down(worked)
    edit totals = if is_reserved { seen.reserved } else { seen.optimistic }
    if wasted > 0 {
      if totals.is_on_trial and is_against_advice {
        added = (1000 * 50 * wasted - totals.kept_for).clamp(0, 50 * wasted)
        if added < 50 * wasted { @events.add(:waste_limited(access)) }
        totals.kept_for += added
      } else {
        totals.is_on_trial = totals.attempts() < 64 or 64 * waited > totals.waited
        if totals.is_on_trial { totals.kept_for = max(totals.kept_for, 50 * wasted) }
      }
    }

    totals.worked += worked
    totals.waited += waited
    totals.lost += if is_named { lost } else { 0 }
    if is_named { totals.conflicts += 1 } else { totals.passes += 1 }

    if not is_reserved and (is_named or report.conflicts.is_empty()) {
      seen.failed.push(is_named)
      if not is_named and seen.credit > 254 { @events.add(:credit_filled(access)) }
      seen.credit = if is_named { max(seen.credit - 1, 0) } else { min(seen.credit + 2, 256) }
      seen.reserved_since = 0
      seen.rush_lasts = if seen.failing() == 1.0 { 100 * queues } else { 0 }
      if seen.failing() == 1.0 { @events.add(:rush(access)) }
    }

    if is_reserved { seen.reserved_since += 1 }
    if seen.optimistic.conflicts == 0 and seen.failing() == 1.0 {
      @events.add(:trial_delayed(access))
    }

    if is_named {
      if entry.clashes == 32 {
        entry.halve_clashes()
        @events.add(:clashes_filled)
      }

      entry.clashes += 1
      for other in used { entry.clashes_with[other] += 1 }
    }
  }
}

fn Model.fade(edit self) {
  for _, edit seen in @tracked {
    seen.weight /= 2
    seen.readers.end_half_life()
    seen.writers.end_half_life()
    seen.halve_clashes()
    @events.add(if seen.weight == 0 { :faded_away } else { :faded })
  }

  @tracked.retain((_, seen) => seen.weight > 0)
}

// Takes the least weight off every key that leaves at least half of them with nothing.
fn Model.evict(edit self) {
  weights = @tracked.map((_, seen) => seen.weight)
  enough = weights.filter(cut => 2 * weights.count(weight => weight <= cut) >= weights.size)
  cut = enough.min() else panic("the heaviest weight is always enough")
  for _, edit seen in @tracked { seen.weight -= cut }
  @tracked.retain((_, seen) => seen.weight > 0)
  @events.add(:evicted)
}

fn Model.follows(self, key: Int, other: Int) -> Bool {
  together = @tracked[key].clashes_with[other]
  together >= 3 and together > @tracked[key].clashes - together
}

fn Model.group_of(self, key: Int, among: [Int]) -> List<Int> {
  var group: List<Int> = [key]
  loop {
    wider = among.filter(a => group.any(b => a == b or (@follows(a, b) and @follows(b, a))))
    if wider == group { return group }
    group = wider
  }
}

// The estimate that counts for a key, in an operation that writes `writes`.
fn Model.estimate(self, key: Int, writes: [Int]) -> read Estimate {
  if writes.has(key) { @tracked[key].writers } else { @tracked[key].readers }
}

// The microseconds by which reserving these keys beats the saving that's asked of it.
fn Model.margin(self, keys: [Int], writes: [Int]) -> F64 {
  var saving = 0.0, longest = 0.0
  for key in keys {
    seen = @estimate(key, writes)
    saving += seen.retry_cost() - seen.reserve_cost(@options)
    longest = max(longest, F64(seen.both(totals => totals.worked)) / F64(max(seen.attempts(), 1)))
  }

  saving - @options.min_saving * longest
}

// The totals are those of `counted`, and the costs are those of `costed`.
fn Model.expect_stats(self, found: Stats?, counted: [Estimate], costed: Estimate) {
  stats = found else panic("a key that's listed has stats")
  expect stats.attempts == counted.sum(seen => seen.attempts())
  expect stats.conflicts == counted.sum(seen => seen.both(totals => totals.conflicts))
  expect stats.lost.micros() == counted.sum(seen => seen.both(totals => totals.lost))
  expect stats.waited.micros() == counted.sum(seen => seen.reserved.waited)
  expect stats.retry_cost.is_near(costed.retry_cost() / 1e6, 1e-12)
  expect stats.reserve_cost.is_near(costed.reserve_cost(@options) / 1e6, 1e-12)
}

fn Model.expect_figures(self, advisor: Advisor<Int>) {
  tracked = names.filter(key => @tracked.has(key))
  expect advisor.most_contended() == tracked.sorted_by(key => -@tracked[key].weight)
  for key, seen in @tracked {
    @expect_stats(advisor.stats_for(key, :reading), [seen.readers], seen.readers)
    @expect_stats(advisor.stats_for(key, :writing), [seen.writers], seen.writers)
    @expect_stats(advisor.stats(key), [seen.readers, seen.writers], seen.writers)
  }

  groups = Set.of(tracked.map(key => @group_of(key, tracked))).keys()
  expect advisor.groups() == groups.filter(group => group.size > 1)
}

fn Model.expect_plan(self, advisor: Advisor<Int>, writes: [Int], reads: [Int]) {
  steps = advisor.plan_with_reads(writes, reads, failures: 0)
  expect steps.all(step => (step.mode == :exclusive) == writes.has(step.key))
  plan = steps.map(step => step.key)
  if reads.is_empty() { expect advisor.plan(writes, failures: 0) == plan }

  candidates = names.filter(key => @tracked.has(key) and (writes.has(key) or reads.has(key)))
  expect plan.all(key => candidates.has(key))
  in_a_rush = candidates.filter(key => @estimate(key, writes).failing() == 1.0)
  for key in candidates {
    var margin = max(@margin([key], writes), @margin(@group_of(key, candidates), writes))
    if in_a_rush.has(key) { margin = max(margin, @margin(in_a_rush, writes)) }

    // On an exact tie, rounding decides.
    if margin.abs() > 1e-6 { expect plan.has(key) == (margin > 0.0) }
  }
}

// A stretch of attempts that are alike. It has to be long to fill a window, or to use up credit.
data Spell {
  attempts: Int,
  keys: List<Int>,
  // Those that its attempts read, and the chance that one of them is written too.
  reads: List<Int>,
  writes_what_it_reads: F64,
  // How many attempts it makes before it begins to follow the advice, as if they were under way.
  lag: Int,
  // The most keys that a conflict names.
  most_named: Size,
  // The chance that a failure is marked as having no known key. It may then name keys or not.
  marked: F64,
  // The chance that a key fails an attempt, by whether it was reserved.
  fails_optimistic: F64,
  fails_reserved: F64,
  // The longest times, in microseconds.
  work: Int,
  wait: Int,
  // Whether reports may give a time for each reserved key, as well as the single one.
  times_each_key: Bool,
  // The chance that a report says that a key was only held shared, whether it was written or not.
  said_shared: F64,
}

fn pick<T: Copy>(edit rng: random.Rng, choices: [T]) -> T { choices[rng.below(choices.size)] }

fn Spell.draw(edit rng: random.Rng) -> Spell {
  keys = rng.sample(names, rng.between(1, 4))
  share_read = pick(edit rng, [0.0, 0.5, 1.0])
  Spell {
    attempts: rng.between(1, pick(edit rng, [30, 400])),
    keys,
    reads: keys.filter(_ => rng.chance(share_read)),
    writes_what_it_reads: pick(edit rng, [0.0, 0.0, 0.1, 0.5]),
    lag: pick(edit rng, [0, 40, 400, 400]),
    most_named: if rng.chance(0.5) { 1 } else { 4 },
    marked: pick(edit rng, [0.0, 0.0, 0.5, 1.0]),
    fails_optimistic: pick(edit rng, [0.0, 0.0, 0.1, 0.5, 1.0]),
    fails_reserved: pick(edit rng, [0.0, 0.0, 0.1]),
    work: pick(edit rng, [2, 1000, 1000]),
    wait: pick(edit rng, [0, 1000, 100_000]),
    times_each_key: rng.chance(0.5),
    said_shared: pick(edit rng, [0.0, 0.0, 0.1, 0.5]),
  }
}

fn Spell.attempt(self, advisor: Advisor<Int>, earlier: Int, edit rng: random.Rng) -> Report<Int> {
  keys = @keys.filter(_ => rng.chance(0.9))
  reads = keys.filter(key => @reads.has(key))
  writes = keys.filter(key => not reads.has(key) or rng.chance(@writes_what_it_reads))
  reserved = if earlier >= @lag {
    advisor.plan_with_reads(writes, reads, 0).map(step => step.key)
  } else {
    keys.filter(_ => rng.chance(0.1))
  }

  failed = keys.filter(key => {
    rng.chance(if reserved.has(key) { @fails_reserved } else { @fails_optimistic })
  })

  has_unnamed_conflict = not failed.is_empty() and rng.chance(@marked)
  most_named = if has_unnamed_conflict and rng.chance(0.8) { 0 } else { @most_named }
  conflicts = copy failed.first_items(most_named)
  duration = rng.between(0, @work) * 1us

  // A key may be given twice, or not at all.
  timed = (reserved + reserved).filter(_ => @times_each_key and rng.chance(0.5))
  waited_for = timed.map(key => (key, rng.between(0, @wait) * 1us))
  waited = rng.between(0, @wait) * 1us
  held_shared = reserved.filter(_ => rng.chance(@said_shared))
  Report {
    keys: writes,
    reads,
    reserved: reserved.filter(key => not held_shared.has(key) or rng.chance(0.5)),
    held_shared,
    duration,
    waited,
    conflicts,
    waited_for,
    has_unnamed_conflict,
  }
}

// Returns the events that the run reached.
fn compare(options: Options, seed: u64) -> Set<Event> {
  var advisor = Advisor<Int>.new(options), model = Model { options }, rng = random.new(seed)
  while model.reports < 1500 {
    spell = Spell.draw(edit rng)
    for earlier in 0..spell.attempts {
      report = spell.attempt(advisor, earlier, edit rng)
      advised = advisor.plan_with_reads(report.keys, report.reads, 0).map(step => step.key)
      model.expect_plan(advisor, report.keys, report.reads)
      advisor.record(report)
      model.record(report, advised)
      model.expect_figures(advisor)

      asked = rng.sample(names, rng.between(1, names.size))
      model.expect_plan(advisor, writes: asked, reads: [])
      model.expect_plan(advisor, writes: names.filter(_ => rng.chance(0.3)), reads: asked)
    }
  }

  model.events
}

type Few = Int where 1 <= it <= 6
type HalfLife = Int where 1 <= it <= 2000
type Tenths = Int where 0 <= it <= 20

test "a long run agrees with the model, whatever the options" (
  allowed_failures: Few,
  capacity: Few,
  half_life: HalfLife,
  wait_weight: Tenths,
  min_saving: Tenths,
  seed: u64,
) {
  options = Options {
    allowed_failures,
    capacity,
    half_life,
    wait_weight: F64(wait_weight) / 10.0,
    min_saving: F64(min_saving) / 10.0,
  }

  _ = compare(options, seed)
}

test "the runs that are compared with the model reach all of its rules" {
  options = Options { capacity: each(3, 4), half_life: each(400, 700) }
  var events = Set<Event>()
  for seed in 1..=40 { events.add_all(compare(options, u64(seed))) }
  expect events.has_all(Set.of([:faded, :faded_away, :evicted, :clashes_filled]))
  for access in Access.all {
    expect events.has_all(Set.of([:window_filled(access), :credit_filled(access), :rush(access)]))
    expect events.has(:conflicts_kept(access)) and events.has(:queue_kept(access))
    expect events.has(:waste_limited(access))
  }

  // With so few keys, a rush only outlasts its conflicts if they fade quickly.
  quick = Options { ..options, half_life: 20 }
  for access in Access.all {
    expect List
      .filled_by(100, n => u64(n))
      .any(seed => compare(quick, seed).has(:trial_delayed(access)))
  }
}
