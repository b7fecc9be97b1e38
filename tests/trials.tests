// Runs many workers on one key. They're all told the same, so they all join in each trial.
import contention { Access, Advisor, Options }
import random

import ./helpers/ranges { Wait }
import ./helpers/rounds { Crowd, run_rounds }
import ./helpers/shop { Day, Job, run_shop }
import ./helpers/workload { Naming, Workload, run }

const price: List<Text> = ["price"]

// An advisor that has seen one conflict on the price, and then some attempts that got through.
fn after_a_conflict(access: Access, successes: Size = 0) -> Advisor<Text> {
  load = Workload { keys: price, access }
  var advisor = Advisor<Text>.new()
  advisor.record(load.report([], price))
  for _ in 0..successes { advisor.record(load.report([], [])) }
  advisor
}

test "workers who nearly always get through seldom try a long queue" {
  set_time_limit(120s)
  (workers, access, least): (Size, Access, Int) =
    each((64, :reading, 1_000_000), (64, :writing, 1_000_000), (32, :reading, 500_000))

  var advisor = after_a_conflict(access)
  crowd = Crowd { workers, access, rounds: 20_000, wait: 3.2s, away: 320 }
  expect run_rounds(edit advisor, crowd, round => round % 50 == 0).finished >= least
}

const quick_read = Job { access: :reading, shortest: 5_000, longest: 15_000 }

test "quick readers keep out of the queue that slow writers keep, on the demo's store" {
  set_time_limit(120s)
  slow_write = Job { access: :writing, shortest: 50_000, longest: 150_000 }
  advisor = after_a_conflict(:reading, successes: 200)
  day = Day { workers: 64 + 32, seed: each(1, 2, 3), from: 60s, until: 160s }
  finished =
    run_shop(advisor, day, (worker, edit _rng) => if worker < 64 { quick_read } else { slow_write })
  expect finished.reads >= 400_000 and finished.writes >= 900
}

test "a key that always fails is reserved for nearly every operation, however many workers it has" {
  set_time_limit(120s)
  (workers, access, wait): (Size, Access, Duration) = each(
    (64, :reading, 0s),
    (255, :reading, 0s),
    (1000, :reading, 0s),
    (255, :writing, 0s),
    (255, :reading, 400ms),
  )

  var advisor = Advisor<Text>.new()
  crowd = Crowd { workers, access, rounds: 1000, wait, settling: 500 }
  expect run_rounds(edit advisor, crowd, _ => true).percent_listing_all() >= 95.0
}

test "a thousand readers of a key that always fails try it together, once in 50 rounds" {
  var advisor = Advisor<Text>.new(), failures = Map<Int, Int>()
  _ = run_rounds(edit advisor, Crowd { workers: 1000, rounds: 200 }, round => {
    failures.increment(round)
    true
  })

  expect failures == Map.of([1, 51, 101, 151], round => (round, 1000))
}

test "few of 255 readers fail beside a writer who never rests, on the demo's store" {
  set_time_limit(120s)
  quick_write = Job { access: :writing, shortest: 1000, longest: 1000 }
  day = Day { workers: 255 + 1, seed: each(1, 2, 3), from: 5s, until: 20s }
  finished = run_shop(Advisor.new(), day, (worker, edit _rng) => if worker < 255 {
    quick_read
  } else {
    quick_write
  })

  expect finished.reads >= 100_000 and finished.reads_that_failed <= finished.reads / 20
}

// These are the limits in docs/limits.md.
type Workers = Int where 1 <= it <= 1000
type WorkersInBursts = Int where 1 <= it <= 255

type FewKeys = Int where 1 <= it <= 4
type Often = Int where 50 <= it <= 100
type Seldom = Int where 0 <= it <= 15
type Period = Int where 10 <= it <= 50

// These are in rounds. A burst from hundreds of workers outweighs a queue that's only short.
type ShortQueue = Int where 4 <= it <= 10
type LongQueue = Int where 20 <= it <= 40

// Enough rounds for a few trials, and for a few thousand attempts if there are few workers.
fn rounds_for(workers: Workers, keys: FewKeys) -> Size { 110 * keys + 3000 / workers }

test "trials of optimism are a small share of the operations, for any number of workers" (
  workers: Workers,
  key_count: FewKeys,
  access: Access,
  naming: Naming,
  percent_failing: Often?,
  wait_in_a_rush: Wait,
  seed: u64,
) {
  set_time_limit(120s)
  var advisor = Advisor<Text>.new(), rng = random.new(seed)
  rounds = rounds_for(workers, key_count)
  crowd = Crowd {
    workers,
    rounds,
    keys: List.filled_by(key_count, n => "price {n}"),
    access,
    naming,
    wait: if percent_failing is none { wait_in_a_rush } else { 0s },
    settling: rounds / 4,
  }

  outcome = run_rounds(edit advisor, crowd, _ => rng.below(100) < (percent_failing else 100))
  expect outcome.percent_listing_all() >= 90.0
}

// Runs for long enough to have a second trial. Queueing is measured by the time that it takes.
fn percent_of_time_queueing(
  workers: Workers,
  access: Access,
  away: Size,
  is_failing: fn(Int) -> Bool,
) -> F64 {
  var advisor = after_a_conflict(access, successes: 200)
  crowd = Crowd { workers, access, rounds: 60 * away + 10_000 / workers, wait: away * 10ms, away }
  outcome = run_rounds(edit advisor, crowd, is_failing)
  100.0 * F64(outcome.listing_all * away) / F64(workers * crowd.rounds)
}

test "trials of a queue take a small share of the time, if a few attempts fail by chance" (
  workers: Workers,
  access: Access,
  away: ShortQueue,
  percent_failing: Seldom,
  seed: u64,
) {
  set_time_limit(120s)
  var rng = random.new(seed)
  expect percent_of_time_queueing(workers, access, away, _ => rng.below(100) < percent_failing)
    <= 5.0
}

test "trials of a long queue take a small share of the time, if attempts fail in bursts" (
  workers: WorkersInBursts,
  access: Access,
  away: LongQueue,
  period: Period,
) {
  set_time_limit(120s)
  percent = percent_of_time_queueing(workers, access, away, round => round % period == 0)

  // If they all come back from the queue just as a burst begins, it adds up with the last one. From
  // 128 workers on, that counts as a rush, which takes a few more turns of the queue to end.
  is_rush = workers >= 128 and (away + 2) % period == 0
  expect percent <= if is_rush { 20.0 } else { 5.0 }
}

test "workers who come back from a trial into a burst don't stay in the queue for long" {
  workers = each(128, 204, 255)
  expect percent_of_time_queueing(workers, :reading, away: 32, round => round % 17 == 0) <= 20.0
}

type Rest = Int where 1 <= it <= 20
type Several = Int where 1 <= it <= 127

test "trials of a queue that comes and goes take a small share of the time" (
  workers: Several,
  resting: Rest,
  writing: LongQueue,
) {
  set_time_limit(120s)

  // A writer rests for some rounds, and then holds the price for others. Each of its writes fails
  // the readers who didn't wait for it, and those who then reserve the price find no queue at
  // first.
  var advisor = after_a_conflict(:reading, successes: 200), queueing = 0, rounds = 0
  while rounds < 120 * writing {
    _ = run_rounds(edit advisor, Crowd { workers, rounds: resting }, _ => false)
    for left in reverse 1..=writing {
      crowd = Crowd { workers, rounds: 1, wait: left * 10ms }
      if run_rounds(edit advisor, crowd, _ => left == 1).listing_all > 0 {
        queueing += left
        break
      }
    }

    rounds += resting + writing
  }

  expect queueing <= rounds / 20
}

test "a key that has cooled is released, however many workers it has" {
  set_time_limit(120s)
  var advisor = Advisor<Text>.new()
  crowd = Crowd { workers: each(64, 1000), rounds: 1000, settling: 500 }
  expect run_rounds(edit advisor, crowd, round => round <= 300).listing_all == 0
}

test "trials stay a small share for a key that's in only a tenth of the reports" {
  // It sees a tenth as many attempts in each half-life.
  var advisor = Advisor<Text>.new(Options { half_life: 1000 })
  crowd = Crowd { workers: each(64, 1000), rounds: 300, settling: 50 }
  expect run_rounds(edit advisor, crowd, _ => true).percent_listing_all() >= 95.0
}

test "regular bursts don't keep hitting the trials of a key with no past" {
  var advisor = Advisor<Text>.new()
  crowd = Crowd { workers: each(16, 48, 64, 200), rounds: 700, wait: 400ms, settling: 500 }
  period = each(3..=18)
  expect run_rounds(edit advisor, crowd, round => round % period == 0).percent_listing_all() <= 10.0
}

test "a queue that many workers have stood in is tried again after 50 times its length" {
  var advisor = after_a_conflict(:reading, successes: 200), rng = random.new(1)
  crowd = Crowd { workers: each(16, 64), rounds: 44, wait: 400ms, away: 40 }

  // They all use up their failures, and queue for 40 rounds. Then the queue goes.
  _ = run_rounds(edit advisor, crowd, _ => true)
  gone = Crowd { workers: crowd.workers, rounds: 1800 }
  expect run_rounds(edit advisor, gone, round => round % 2 == 0 and rng.chance(0.8)).listing_all
    == 0
  later = Crowd { ..gone, rounds: 600, settling: 300 }
  expect run_rounds(edit advisor, later, _ => rng.chance(0.4)).percent_listing_all() >= 90.0
}

test "a queue that has gone is noticed" {
  var advisor = Advisor<Text>.new(), attempts = 0
  load = Workload { operations: 1000 }
  _ = run(edit advisor, load, exposed => copy exposed)
  outcomes = [(2000, 400ms), (30_000, 0s), (10_000, 0s)].map(((operations, wait)) => {
    run(edit advisor, Workload { operations, wait }, exposed => {
      attempts += 1
      exposed.filter(_ => attempts % 3 == 0)
    })
  })

  expect outcomes[2].listing("hot") >= 9000
}
