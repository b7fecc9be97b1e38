// Runs workers that follow the advice side by side, so that one write can fail many attempts.
import contention { Access, Advisor, Options, Report }
import random

import ./helpers/ranges { Failures, HotKeys, NamedOneIn }
import ./helpers/rounds { Crowd, Outcome, run_rounds }
import ./helpers/shop { Day, Job, run_shop }
import ./helpers/workload { Naming, Workload, all_but_quiet, run }

// The queue is long, and the first 200 rounds aren't judged.
const usual = Crowd { workers: 32, rounds: 1000, access: :writing, wait: 400ms, settling: 200 }

fn every_fifth(round: Int) -> Bool { round % 5 == 0 }

test "a key with a long queue stays optimistic if its conflicts come in bursts" {
  (crowd, allowed_failures, period) = each(
    (usual, 3, 5),
    (Crowd { ..usual, wait: 5s }, 3, 5),
    (Crowd { ..usual, wait: 1h }, 3, 5),
    (usual, 1, 5),
    (usual, 10, 5),
    (Crowd { ..usual, workers: 64 }, 3, 5),
    (usual, 3, 10),
    (Crowd { ..usual, workers: 15 }, 3, 4),
    (Crowd { ..usual, workers: 16 }, 3, 4),
    (Crowd { ..usual, told_one_in: 2 }, 3, 5),
  )

  var advisor = Advisor<Text>.new(Options { allowed_failures })
  expect run_rounds(edit advisor, crowd, round => round % period == 0).percent_listing_any() <= 10.0
}

test "keys that clash together in bursts stay optimistic, and a bystander is never reserved" {
  var advisor = Advisor<Text>.new()
  plans = run_rounds(edit advisor, Crowd { ..usual, keys: ["a", "b", "quiet"] }, every_fifth)
  expect plans.percent_listing_any() <= 10.0 and not plans.has_listed_quiet
}

test "a rush is noticed after a spell of bursts" {
  var advisor = Advisor<Text>.new()
  _ = run_rounds(edit advisor, usual, every_fifth)
  expect run(edit advisor, Workload { keys: ["price"] }, all_but_quiet).failures <= 400
  expect run(edit advisor, Workload { keys: ["price"] }, all_but_quiet).failures <= 100
}

test "bursts are ridden out after a rush" {
  var advisor = Advisor<Text>.new()
  _ = run(edit advisor, Workload { keys: ["price"] }, all_but_quiet)
  expect run_rounds(edit advisor, usual, every_fifth).percent_listing_any() <= 10.0
}

test "conflicts in every round are a rush" {
  var advisor = Advisor<Text>.new()
  expect run_rounds(edit advisor, usual, _ => true).percent_listing_any() >= 85.0
}

// The README's limit.
const longest_burst = 255

type Workers = Int where 1 <= it <= longest_burst
type LongWait = Duration where it >= 1s

// What the advisor saw of the keys before the bursts.
type Past = calm | nothing | rush

// Runs bursts of any length within the limit. A longer calm follows each, including the last.
fn run_bursts(edit advisor: Advisor<Text>, crowd: Crowd, edit rng: random.Rng) -> Outcome {
  var is_burst = List<Bool>()
  while is_burst.size < crowd.rounds {
    length = rng.between(1, longest_burst / crowd.workers)
    is_burst.grow_by(length, true)
    is_burst.grow_by(length + rng.between(3, 8), false)
  }

  run_rounds(edit advisor, Crowd { ..crowd, rounds: is_burst.size }, round => is_burst[round - 1])
}

test "no bursts within the limit send operations into a long queue, if most attempts get through" (
  workers: Workers,
  allowed_failures: Failures,
  hot_keys: HotKeys,
  wait: LongWait,
  naming: Naming,
  told_one_in: NamedOneIn?,
  past: Past,
  seed: u64,
) {
  set_time_limit(120s)
  var advisor = Advisor<Text>.new(Options { allowed_failures }), rng = random.new(seed)
  keys = List.filled_by(hot_keys, n => "price {n}")
  crowd = Crowd {
    ..usual,
    keys,
    workers,
    rounds: 200 + 10_000 / workers,
    wait,
    naming,
    told_one_in: told_one_in else 1,
  }

  if past == :rush {
    _ = run(edit advisor, Workload { keys, wait }, all_but_quiet)
  }

  if past == :calm {
    advisor.record(Report { keys, reserved: [], duration: 10ms, conflicts: keys })
    _ = run(edit advisor, Workload { keys, wait }, _ => [])
  } else {
    // Keys that have never been seen to get through may be misjudged for a while.
    _ = run_bursts(edit advisor, Crowd { ..crowd, rounds: 30_000 / workers }, edit rng)
  }

  expect run_bursts(edit advisor, crowd, edit rng).percent_listing_any() <= 10.0
}

test "workers who read a price that's seldom written spend little time in its queue" {
  day = Day { workers: 32, seed: each(1, 2, 3, 4, 5, 6), tells_reads: false, operations: 40_000 }
  totals = run_shop(Advisor.new(), day, (_, edit rng) => {
    access: Access = if rng.chance(0.01) { :writing } else { :reading }
    Job { access, shortest: 1600, longest: 2400 }
  })

  expect totals.waited < 150s
}
