// Runs workers that follow the advice side by side, so that one write can fail many attempts.
import contention { Advisor, Options, Report }
import random

import ./helpers/ranges { Failures, HotKeys, NamedOneIn }
import ./helpers/rounds { Crowd, Outcome, run_rounds }
import ./helpers/workload { Naming, Workload, all_but_quiet, run }

// The queue is long, and the first 200 rounds aren't judged.
const usual = Crowd { workers: 32, rounds: 1000, access: :writing, wait: 400ms, settling: 200 }

fn every_fifth(round: Int) -> Bool { round % 5 == 0 }

test "a key with a long queue stays optimistic if its conflicts come in bursts" {
  (crowd, allowed_failures, period) = each(
    (usual, 3, 5),
    (Crowd { ..usual, wait: 5s }, 3, 5),
    (Crowd { ..usual, wait: 1h }, 3, 5),
    (usual, 1, 5),
    (usual, 10, 5),
    (Crowd { ..usual, workers: 64 }, 3, 5),
    (usual, 3, 10),
    (Crowd { ..usual, workers: 15 }, 3, 4),
    (Crowd { ..usual, workers: 16 }, 3, 4),
    (Crowd { ..usual, told_one_in: 2 }, 3, 5),
  )

  var advisor = Advisor<Text>.new(Options { allowed_failures })
  expect run_rounds(edit advisor, crowd, round => round % period == 0).percent_listing_any() <= 10.0
}

test "keys that clash together in bursts stay optimistic, and a bystander is never reserved" {
  var advisor = Advisor<Text>.new()
  plans = run_rounds(edit advisor, Crowd { ..usual, keys: ["a", "b", "quiet"] }, every_fifth)
  expect plans.percent_listing_any() <= 10.0 and not plans.has_listed_quiet
}

test "a rush is noticed after a spell of bursts" {
  var advisor = Advisor<Text>.new()
  _ = run_rounds(edit advisor, usual, every_fifth)
  expect run(edit advisor, Workload { keys: ["price"] }, all_but_quiet).failures <= 400
  expect run(edit advisor, Workload { keys: ["price"] }, all_but_quiet).failures <= 100
}

test "bursts are ridden out after a rush" {
  var advisor = Advisor<Text>.new()
  _ = run(edit advisor, Workload { keys: ["price"] }, all_but_quiet)
  expect run_rounds(edit advisor, usual, every_fifth).percent_listing_any() <= 10.0
}

test "conflicts in every round are a rush" {
  var advisor = Advisor<Text>.new()
  expect run_rounds(edit advisor, usual, _ => true).percent_listing_any() >= 85.0
}

// The README's limit.
const longest_burst = 255

type Workers = Int where 1 <= it <= longest_burst
type LongWait = Duration where it >= 1s

// What the advisor saw of the keys before the bursts.
type Past = calm | nothing | rush

// Runs bursts of any length within the limit. A longer calm follows each, including the last.
fn run_bursts(edit advisor: Advisor<Text>, crowd: Crowd, edit rng: random.Rng) -> Outcome {
  var is_burst = List<Bool>()
  while is_burst.size < crowd.rounds {
    length = rng.between(1, longest_burst / crowd.workers)
    is_burst.grow_by(length, true)
    is_burst.grow_by(length + rng.between(3, 8), false)
  }

  run_rounds(edit advisor, Crowd { ..crowd, rounds: is_burst.size }, round => is_burst[round - 1])
}

test "no bursts within the limit send operations into a long queue, if most attempts get through" (
  workers: Workers,
  allowed_failures: Failures,
  hot_keys: HotKeys,
  wait: LongWait,
  naming: Naming,
  told_one_in: NamedOneIn?,
  past: Past,
  seed: u64,
) {
  set_time_limit(120s)
  var advisor = Advisor<Text>.new(Options { allowed_failures }), rng = random.new(seed)
  keys = List.filled_by(hot_keys, n => "price {n}")
  crowd = Crowd {
    ..usual,
    keys,
    workers,
    rounds: 200 + 10_000 / workers,
    wait,
    naming,
    told_one_in: told_one_in else 1,
  }

  if past == :rush {
    _ = run(edit advisor, Workload { keys, wait }, all_but_quiet)
  }

  if past == :calm {
    advisor.record(Report { keys, reserved: [], duration: 10ms, conflicts: keys })
    _ = run(edit advisor, Workload { keys, wait }, _ => [])
  } else {
    // Keys that have never been seen to get through may be misjudged for a while.
    _ = run_bursts(edit advisor, Crowd { ..crowd, rounds: 30_000 / workers }, edit rng)
  }

  expect run_bursts(edit advisor, crowd, edit rng).percent_listing_any() <= 10.0
}

// An attempt on the price, in simulated time.
data Attempt {
  is_write: Bool,
  failures: Size,
  reserved: List<Text>,
  asked: Duration,
  starts: Duration,
  ends: Duration,
  // Whether a write has committed while it worked.
  is_stale: Bool = false,
}

// Workers who share one price, which 1% of their operations write.
type Readers {
  rng: random.Rng,
  advisor: Advisor<Text> = Advisor.new(),
  attempts: List<Attempt> = [],
  now: Duration = 0s,
  // When the last of the reservations that have been asked for will end.
  free_at: Duration = 0s,
}

fn Readers.begin_operation(edit self) { @begin_attempt(@rng.chance(0.01), 0) }

fn Readers.begin_attempt(edit self, is_write: Bool, failures: Size) {
  reserved = @advisor.plan(["price"], failures)
  starts = if reserved.is_empty() { @now } else { max(@now, @free_at) }
  ends = starts + @rng.between(1600, 2400) * 1us
  if not reserved.is_empty() { @free_at = ends }
  @attempts.push(Attempt { is_write, failures, reserved, asked: @now, starts, ends })
}

// Ends an attempt, and returns whether it got through.
fn Readers.end_attempt(edit self, attempt: Attempt) -> Bool {
  @now = attempt.ends
  is_held_by_another = attempt.reserved.is_empty() and @now < @free_at
  has_failed = attempt.is_stale or (attempt.is_write and is_held_by_another)
  if attempt.is_write and not has_failed {
    for edit other in @attempts {
      if other.starts < @now { other.is_stale = true }
    }
  }

  @advisor.record(Report {
    keys: ["price"],
    reserved: attempt.reserved,
    duration: attempt.ends - attempt.starts,
    waited: attempt.starts - attempt.asked,
    conflicts: if has_failed { ["price"] } else { [] },
  })

  not has_failed
}

fn total_waiting(workers: Size, operations: Size, seed: u64) -> Duration {
  var readers = Readers { rng: random.new(seed) }, begun = workers, waited = 0s
  for _ in 0..workers { readers.begin_operation() }
  while readers.attempts.find_min_by(attempt => attempt.ends) is some(next) {
    attempt = readers.attempts.swap_remove(next)
    waited += attempt.starts - attempt.asked
    if not readers.end_attempt(attempt) {
      readers.begin_attempt(attempt.is_write, attempt.failures + 1)
    } else if begun < operations {
      readers.begin_operation()
      begun += 1
    }
  }

  waited
}

test "workers who read a price that's seldom written spend little time in its queue" {
  expect total_waiting(workers: 32, operations: 40_000, seed: each(1, 2, 3, 4, 5, 6)) < 150s
}
