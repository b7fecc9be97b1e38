// Runs readers and writers of one key side by side, on the demo's store, in simulated time. They
// aren't tasks, since the store wakes every waiting task at each release, which is too slow for
// hundreds.
import contention { Access, Advisor }
import random

import ../../demo/store { Records }
import ./workload { Workload }

const price: List<Text> = ["price"]

// What an operation does, and the fewest and the most ticks that each of its attempts works for.
pub data Job { access: Access, shortest: Int, longest: Int, tick: Duration = 1us }

pub data Day {
  workers: Size,
  seed: u64,
  // If not, the advisor is told that every operation writes, so every reservation is exclusive.
  tells_reads: Bool = true,
  // The workers stop when they've finished this many operations between them, or at `until`.
  operations: Int = Int.max_value(),
  until: Duration = 24h,
  // Attempts that end before this aren't counted.
  from: Duration = 0s,
}

pub data Totals {
  reads: Int = 0,
  writes: Int = 0,
  reads_that_failed: Int = 0,
  lost: Duration = 0s,
  waited: Duration = 0s,
}

// `next_job` is given a worker, and says what its next operation is.
pub fn run_shop(
  take advisor: Advisor<Text>,
  day: Day,
  next_job: fn(Int, edit random.Rng) -> Job,
) -> Totals {
  var shop = Shop { advisor, day, rng: random.new(day.seed) }, totals = Totals {}
  var begun = day.workers
  for worker in 0..day.workers {
    job = next_job(worker, edit shop.rng)
    shop.begin_attempt(worker, job, failures: 0)
  }

  while shop.working.pop(ends_first) is some(attempt) and attempt.ends <= day.until {
    got_through = shop.end_attempt(attempt)
    if attempt.ends >= day.from { totals.add(attempt, got_through) }
    if not got_through {
      shop.begin_attempt(attempt.worker, attempt.job, attempt.failures + 1)
    } else if begun < day.operations {
      job = next_job(attempt.worker, edit shop.rng)
      shop.begin_attempt(attempt.worker, job, failures: 0)
      begun += 1
    } else {
      shop.serve_queue()
    }
  }

  totals
}

data Attempt {
  worker: Int,
  job: Job,
  failures: Size,
  is_reserved: Bool,
  asked: Duration,
  work: Duration,
  started: Duration = 0s,
  ends: Duration = 0s,
  seen: Map<Text, Int> = Map(),
}

// Of two that end together, the one that began first commits first.
fn ends_first(a: Attempt, b: Attempt) -> Bool { (a.ends, a.asked) < (b.ends, b.asked) }

fn Totals.add(edit self, attempt: Attempt, got_through: Bool) {
  @waited += attempt.started - attempt.asked
  if not got_through {
    @lost += attempt.work
  } else if attempt.job.access == :writing {
    @writes += 1
  } else {
    @reads += 1
    if attempt.failures > 0 { @reads_that_failed += 1 }
  }
}

type Shop {
  advisor: Advisor<Text>,
  day: Day,
  rng: random.Rng,
  records: Records = Records.new(),
  queueing: Deque<Attempt> = Deque(),
  working: Heap<Attempt> = Heap(),
  now: Duration = 0s,
}

// A job as the advisor is told of it.
fn Shop.as_told(self, job: Job) -> Workload {
  Workload { keys: price, access: if @day.tells_reads { job.access } else { :writing } }
}

fn Shop.begin_attempt(edit self, worker: Int, job: Job, failures: Size) {
  step = @as_told(job).plan_with_modes(@advisor, failures).first()
  work = @rng.between(job.shortest, job.longest) * job.tick
  attempt = Attempt { worker, job, failures, is_reserved: step is not none, asked: @now, work }
  if step is some(reservation) {
    @records.join_queue(reservation.key, reservation.mode, worker)
    @queueing.push_back(attempt)
  } else {
    @start_work(attempt)
  }

  @serve_queue()
}

fn Shop.serve_queue(edit self) {
  while @queueing.first() is some(next) and @records.holds("price", next.worker) {
    @start_work(@queueing.pop_front() else panic("it has a first"))
  }
}

fn Shop.start_work(edit self, attempt: Attempt) {
  ends = @now + attempt.work
  seen = @records.versions(price)
  @working.push(Attempt { ..attempt, started: @now, ends, seen }, ends_first)
}

// Ends an attempt, and returns whether it got through.
fn Shop.end_attempt(edit self, attempt: Attempt) -> Bool {
  @now = attempt.ends
  writes = price.filter(_ => attempt.job.access == :writing)
  conflicts = @records.commit(attempt.seen, writes, attempt.worker)
  if attempt.is_reserved {
    expect conflicts.is_empty()
    @records.release("price", attempt.worker)
  }

  load = Workload {
    ..@as_told(attempt.job),
    work: attempt.work,
    queues: [("price", attempt.started - attempt.asked)],
  }

  @advisor.record(load.report(price.filter(_ => attempt.is_reserved), conflicts))
  conflicts.is_empty()
}
