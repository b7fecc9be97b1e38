// Sends crowds of quiet keys through a small table, while evidence fades and operations queue.
import contention { Advisor, Options, Report }
import random

type Capacity = Int where 3 <= it <= 40
type HalfLife = Int where 1 <= it <= 500

// The microseconds that each key has cost, in lost work and in waiting. Nothing is ever evicted.
type Ledger { costs: Map<Int, F64> = Map(), total: F64 = 0.0 }

fn Ledger.charge(edit self, keys: [Int], time: Duration) {
  for key in keys {
    @costs.get_or_insert(key, 0.0) += F64(time.micros() / keys.size)
  }

  if not keys.is_empty() { @total += F64(time.micros()) }
}

fn Ledger.halve(edit self) {
  for _, edit cost in @costs { cost /= 2.0 }
  @total /= 2.0
}

// Keys 0 to 2 are popular, and each of the rest is used about once. The times are multiples of
// 12 us, so that they can be shared exactly.
fn any_attempt(advisor: Advisor<Int>, popular: F64, edit rng: random.Rng) -> Report<Int> {
  keys = Set.of(List.filled_by(rng.between(1, 4), _ => {
    if rng.chance(popular) { rng.below(3) } else { rng.below(100_000) }
  })).keys()

  reads = keys.filter(_ => rng.chance(0.5))
  writes = keys.filter(key => not reads.has(key) or rng.chance(0.2))
  failures = if rng.chance(0.1) { 3 } else { 0 }
  reserved = advisor.plan_with_reads(writes, reads, failures).map(step => step.key)
  timed = (reserved + reserved).filter(_ => rng.chance(0.3))
  Report {
    keys: writes,
    reads,
    reserved,
    duration: rng.between(1, 100) * 12us,
    waited: rng.between(0, 200) * 12us,
    conflicts: keys.filter(key => not reserved.has(key) and rng.chance(0.7)),
    waited_for: timed.map(key => (key, rng.between(0, 200) * 12us)),
    has_unnamed_conflict: rng.chance(0.2),
  }
}

test "a key that has lately cost more than 2 / capacity of all the time is tracked" (
  capacity: Capacity,
  half_life: HalfLife,
  seed: u64,
) {
  var advisor = Advisor<Int>.new(Options { capacity, half_life })
  var ledger = Ledger {}, rng = random.new(seed), popular = 0.0
  for n in 0..1500 {
    if n % 250 == 0 { popular = rng.float() }
    if n % half_life == 0 { ledger.halve() }

    report = any_attempt(advisor, popular, edit rng)
    advisor.record(report)
    ledger.charge(report.conflicts, report.duration)
    queues = report.reserved.filter(key => advisor.stats(key) is not none)
    if report.waited_for.is_empty() { ledger.charge(queues, report.waited) }
    for (key, time) in report.waited_for {
      if queues.has(key) { ledger.charge([key], time) }
    }

    // The advisor rounds down when it halves, which loses less than a microsecond in all.
    for key, cost in ledger.costs {
      if cost > 2.0 * ledger.total / F64(capacity) + 1.0 { expect advisor.stats(key) is not none }
    }
  }
}

test "a crowd of quiet keys changes nothing about a key that's queued for" (
  capacity: Capacity,
  half_life: HalfLife,
  seed: u64,
) {
  options = Options { capacity, half_life: half_life * capacity }
  var crowded = Advisor<Int>.new(options), alone = Advisor<Int>.new(options), rng = random.new(seed)
  var next_quiet = 1
  for _ in 0..300 {
    // Key 0 costs 10 ms each time, in waiting if it's reserved and otherwise in lost work.
    reserved = alone.plan([0], failures: 0)
    conflicts: List<Int> = if reserved.is_empty() { [0] } else { [] }
    hot = Report<Int> { keys: [0], reserved, duration: 10ms, waited: 10ms, conflicts }
    crowded.record(hot)
    alone.record(hot)

    // They fill the table, but cost too little to bring key 0's share down to 2 / capacity.
    for _ in 1..capacity {
      quiet = Report<Int> { keys: [next_quiet], reserved: [], duration: rng.between(1, 2000) * 1us }
      crowded.record(Report { ..quiet, conflicts: quiet.keys })
      alone.record(quiet)
      next_quiet += 1
    }

    expect crowded.stats(0) == alone.stats(0) and crowded.stats(0) is not none
    expect crowded.plan([0], failures: 0) == alone.plan([0], failures: 0)
  }
}
