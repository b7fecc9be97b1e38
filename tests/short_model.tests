// Runs generated reports through the package as a user sees it, and compares it with a model that
// keeps every report and works each answer out from scratch.
import contention { Access, Advisor, Mode, Options, Refusal, Report, Reservation }

type Name = Int where 0 <= it <= 3
type Few = Int where 1 <= it <= 6

// How an attempt involves one of the four keys.
type Role = unused | used | reserved | failed | reserved_but_failed

// Which of a report's lists a key is in, if it's used.
type Listing = written | only_read | read_and_written

data Step {
  roles: [Role; 4],
  listings: [Listing; 4],
  duration: u8,
  waited: u8,
  waited_for: List<(Name, u8)>,
  has_unnamed_conflict: Bool,
  times: Few,
}

// Five steps are too few to fill any window, so the model needs no fading.
type ShortRun = List<Step> where it.size <= 5

const names: List<Int> = [0, 1, 2, 3]

// The times are multiples of 12 us, so that they can be shared exactly.
fn Step.report(self) -> Report<Int> {
  reserved = names.filter(key => @roles[key] is :reserved | :reserved_but_failed)
  used = names.filter(key => @roles[key] != :unused).reversed()
  Report {
    keys: used.filter(key => @listings[key] != :only_read),
    reads: used.filter(key => @listings[key] != :written),
    reserved,
    duration: (Int(@duration) + 1) * 12us,
    waited: Int(@waited) * 12us,
    conflicts: names.filter(key => @roles[key] is :failed | :reserved_but_failed),
    waited_for: @waited_for
      .map(((key, time)) => (Int(key), Int(time) * 12us))
      .filter(((key, _)) => reserved.has(key)),
    has_unnamed_conflict: @has_unnamed_conflict,
  }
}

fn used_by(report: Report<Int>) -> List<Int> {
  names.filter(key => report.keys.has(key) or report.reads.has(key))
}

fn access_to(key: Int, writes: [Int]) -> Access {
  if writes.has(key) { :writing } else { :reading }
}

type Model { allowed_failures: Int, log: List<Report<Int>> = [] }

// The positions of the reports that used a key, from its first conflict on. A conflict with no
// known key is left out, unless the key was reserved.
fn Model.seen(self, key: Int) -> List<Int> {
  first = @log.find_where(report => report.conflicts.has(key)) else return []
  List.filled_by(@log.size, at => at).filter(at => {
    report = @log[at]
    is_unknown = report.has_unnamed_conflict and report.conflicts.is_empty()
    at >= first and used_by(report).has(key) and (report.reserved.has(key) or not is_unknown)
  })
}

// Those of them that only read the key, or those that wrote it.
fn Model.seen_by(self, key: Int, access: Access) -> List<Int> {
  @seen(key).filter(at => access_to(key, @log[at].keys) == access)
}

// The share of a key's latest 16 optimistic attempts that it made fail. Those that only failed on
// other keys are left out, and any that are missing count as successes. It's at most a half in a
// burst, which is when, counting back to some attempt, more than one in three got through. These
// runs are too short to reach the limit on a burst's length.
fn Model.failing(self, key: Int, access: Access) -> F64 {
  latest = @seen_by(key, access)
    .map(at => @log[at])
    .filter(report => not report.reserved.has(key))
    .filter(report => report.conflicts.is_empty() or report.conflicts.has(key))

  share = F64(latest.last_items(16).count(report => report.conflicts.has(key))) / 16.0
  is_burst = List.filled_by(latest.size, start => start).any(start => {
    3 * latest[start..].count(report => report.conflicts.is_empty()) > latest.size - start
  })

  if is_burst { min(share, 0.5) } else { share }
}

fn Model.cost(self, key: Int, access: Access, is_reserved: Bool) -> F64 {
  // Retrying avoids no waiting for an operation that uses up its allowed failures.
  var queues_anyway = 1.0
  for _ in 0..@allowed_failures { queues_anyway *= @failing(key, access) }

  var micros = 0.0, passes = 0
  for at in @seen_by(key, access) {
    report = @log[at]
    if report.reserved.has(key) != is_reserved { continue }
    if is_reserved {
      sharers = report.reserved.count(other => @seen(other).has(at))
      own = report.waited_for.filter(((other, _)) => other == key).sum(((_, time)) => time)
      waited = if report.waited_for.is_empty() { report.waited / sharers } else { own }
      micros += (1.0 - queues_anyway) * 0.5 * F64(waited.micros())
    }

    if report.conflicts.has(key) {
      micros += F64(report.duration.micros() / report.conflicts.size)
    } else {
      passes += 1
    }
  }

  micros / 1e6 / F64(passes + 12)
}

fn Model.follows(self, key: Int, other: Int) -> Bool {
  conflicts = @log.filter(report => report.conflicts.has(key))
  together = conflicts.count(report => used_by(report).has(other))
  together >= 3 and together > conflicts.size - together
}

fn Model.group_of(self, key: Int, among: [Int]) -> List<Int> {
  var group: List<Int> = [key]
  for _ in among {
    group = among.filter(a => group.any(b => a == b or (@follows(a, b) and @follows(b, a))))
  }

  group
}

// The seconds by which reserving these keys beats the saving that's asked of it.
fn Model.margin(self, keys: [Int], writes: [Int]) -> F64 {
  var saving = 0.0, longest = 0.0
  for key in keys {
    access = access_to(key, writes)
    seen = @seen_by(key, access)
    if seen.is_empty() { continue }
    saving += @cost(key, access, false) - @cost(key, access, true)
    longest = max(longest, seen.sum(at => @log[at].duration).float_seconds() / F64(seen.size))
  }

  saving - 0.2 * longest
}

test "costs, groups and plans agree with the model" (
  steps: ShortRun,
  asked: List<Name>,
  asked_reads: List<Name>,
  allowed_failures: Few,
) {
  var advisor = Advisor<Int>.new(Options { allowed_failures }), model = Model { allowed_failures }
  for step in steps {
    for _ in 0..step.times {
      advisor.record(step.report())
      model.log.push(step.report())
    }
  }

  tracked = names.filter(key => not model.seen(key).is_empty())
  expect advisor.most_contended().sorted() == tracked
  for key in tracked {
    expect advisor.stats(key) is some(stats)
      and stats.attempts == model.seen(key).size
      and stats.conflicts == model.log.count(report => report.conflicts.has(key))
      and stats.retry_cost.is_near(model.cost(key, :writing, false), 1e-12)
      and stats.reserve_cost.is_near(model.cost(key, :writing, true), 1e-12)

    for access in Access.all {
      seen = model.seen_by(key, access)
      expect advisor.stats_for(key, access) is some(part)
        and part.attempts == seen.size
        and part.conflicts == seen.count(at => model.log[at].conflicts.has(key))
        and part.retry_cost.is_near(model.cost(key, access, false), 1e-12)
        and part.reserve_cost.is_near(model.cost(key, access, true), 1e-12)
    }
  }

  groups = Set.of(tracked.map(key => model.group_of(key, tracked))).keys()
  expect advisor.groups() == groups.filter(group => group.size > 1)

  writes = asked.map(key => Int(key))
  reads = asked_reads.map(key => Int(key))
  expect advisor.plan(writes, failures: 0)
    == advisor.plan_with_reads(writes, [], failures: 0).map(listed => listed.key)

  plan = advisor.plan_with_reads(writes, reads, failures: 0).map(listed => listed.key)
  candidates = tracked.filter(key => writes.has(key) or reads.has(key))
  expect plan.all(key => candidates.has(key))
  always_failing = candidates.filter(key => model.failing(key, access_to(key, writes)) == 1.0)
  for key in candidates {
    var margin =
      max(model.margin([key], writes), model.margin(model.group_of(key, candidates), writes))
    if always_failing.has(key) { margin = max(margin, model.margin(always_failing, writes)) }

    // On an exact tie, rounding decides.
    if margin.abs() > 1e-12 { expect plan.has(key) == (margin > 0.0) }
  }
}

test "a group that saves exactly the minimum gets the same plan in all 24 orders" {
  alone = Report<Int> { keys: [1, 0], reserved: [1], duration: 120us, conflicts: [0] }
  together = Report { keys: names, reserved: names, duration: 60us, conflicts: names }
  advisors = [0.2, 0.2 - 1e-12, 0.2 + 1e-12].map(min_saving => {
    var advisor = Advisor<Int>.new(Options { half_life: 5, min_saving })
    for report in List.filled(6, alone) + List.filled(3, together) { advisor.record(report) }
    advisor
  })

  // It's a tie, since asking for a hair less or a hair more saving decides it.
  expect advisors[1].plan(names, failures: 0) == names
  expect advisors[2].plan(names, failures: 0) == [0]

  var left = copy names
  order = [left.remove(each(0..4)), left.remove(each(0..3)), left.remove(each(0..2)), left[0]]
  plan = advisors[0].plan(names, failures: 0)
  expect advisors[0].plan(order, failures: 0) == plan
  expect advisors[0].plan_with_reads(order, names, failures: 0).map(listed => listed.key) == plan
}

test "the rules hold while keys are evicted and evidence fades" (
  steps: List<Step>,
  capacity: Few,
  half_life: Few,
  max_partners: Name,
) {
  options = Options { capacity, half_life: half_life * 5, max_partners }
  var advisor = Advisor<Int>.new(options), ever_named = Set<Int>()
  for step in steps {
    report = step.report()
    ever_named.extend(report.conflicts)
    for _ in 0..step.times { advisor.record(report) }

    tracked = advisor.most_contended()
    grouped = advisor.groups().flat_map(group => group)
    expect tracked.size <= capacity and tracked.all(key => ever_named.has(key))
    expect Set.of(grouped).size == grouped.size and grouped.all(key => tracked.has(key))
    expect advisor.plan(names + names.reversed(), failures: 2) == advisor.plan(names, failures: 0)
    expect advisor.plan(names.reversed() + names, failures: 2) == advisor.plan(names, failures: 0)
    expect advisor.plan(report.keys, failures: 3) == report.keys.reversed()

    (writes, reads) = (report.keys, report.reads)
    expect advisor.plan_with_reads(
      writes.reversed() + writes,
      reads.reversed() + reads,
      failures: 2,
    ) == advisor.plan_with_reads(writes, reads, failures: 0)
    expect advisor.plan_with_reads(writes, reads, failures: 3).map(listed => listed.key)
      == used_by(report)
  }
}

test "what's left to reserve agrees with a model, in any order of the request" (
  steps: ShortRun,
  listings: [Listing?; 4],
  holds: List<(Name, Mode)>,
  failures: Name,
) {
  var advisor = Advisor<Int>.new()
  for step in steps {
    for _ in 0..step.times { advisor.record(step.report()) }
  }

  writes = names.filter(key => listings[key] is some(:written | :read_and_written))
  reads = names.filter(key => listings[key] is some(:only_read | :read_and_written))
  plan = advisor.plan_with_reads(writes, reads, failures)
  for count in 0..=holds.size {
    held = holds[..count].map(((key, mode)) => Reservation { key: Int(key), mode })
    expected = model_of_rest(plan, writes + reads, held)
    expect answer(advisor, writes, reads, failures, held) == expected
    expect answer(advisor, jumbled(writes), jumbled(reads), failures, jumbled(held)) == expected
  }
}

type Answer = left(List<Reservation<Int>>) | refused(Refusal)

fn answer(
  advisor: Advisor<Int>,
  writes: [Int],
  reads: [Int],
  failures: Size,
  held: [Reservation<Int>],
) -> Answer {
  :left(advisor.left_to_reserve(writes, reads, failures, held) catch why { return :refused(why) })
}

fn jumbled<T: Copy>(items: [T]) -> List<T> { items.reversed() + items }

fn model_of_rest(plan: [Reservation<Int>], used: [Int], held: [Reservation<Int>]) -> Answer {
  if held.any(hold => not used.has(hold.key)) { return :refused(:holds_unused_key) }

  left = plan.filter(
    step => not held.has(step) and not held.has(Reservation { ..step, mode: :exclusive })
  )
  if left.any(step => held.any(hold => hold.key == step.key)) { return :refused(:needs_upgrade) }
  if left.any(step => held.any(hold => hold.key > step.key)) { return :refused(:out_of_order) }
  :left(left)
}
