// Runs many workers on one key. They're all told the same, so they all join in each trial.
import contention { Access, Advisor, Report }
import random

import ../demo/store { Records }
import ./rush { Workload }

const price: List<Text> = ["price"]

data Crowd {
  workers: Size,
  rounds: Size,
  access: Access = :reading,
  // How long a reserved attempt says that it queued, and for how many rounds its worker is away.
  wait: Duration = 0s,
  away: Size = 0,
  // First plans are only counted after this many rounds.
  settling: Size = 0,
}

data Worker { failures: Size = 0, reserved: List<Text> = [], reports_in: Int = 0 }
data Outcome { finished: Int = 0, first_plans: Int = 0, listing: Int = 0 }

fn Outcome.percent_listing(self) -> F64 { 100.0 * F64(@listing) / F64(@first_plans) }

// In each round, all who aren't queueing ask for a plan, and then they report. `is_failing` is
// given the round, and says whether an optimistic attempt fails.
fn run_rounds(edit advisor: Advisor<Text>, crowd: Crowd, is_failing: fn(Int) -> Bool) -> Outcome {
  load = Workload { keys: price, access: crowd.access, wait: crowd.wait }
  var workers = List.filled(crowd.workers, Worker {}), outcome = Outcome {}
  for round in 1..=crowd.rounds {
    for edit worker in workers {
      if worker.reports_in >= round { continue }
      worker.reserved = load.plan(advisor, worker.failures)
      worker.reports_in = round + if worker.reserved.is_empty() { 0 } else { crowd.away }
      if worker.failures == 0 and round > crowd.settling {
        outcome.first_plans += 1
        outcome.listing += worker.reserved.size
      }
    }

    for edit worker in workers {
      if worker.reports_in != round { continue }
      has_failed = worker.reserved.is_empty() and is_failing(round)
      advisor.record(load.report(worker.reserved, if has_failed { price } else { [] }))
      worker.failures = if has_failed { worker.failures + 1 } else { 0 }
      if not has_failed { outcome.finished += 1 }
    }
  }

  outcome
}

// An advisor that has seen one conflict on the price, and then some attempts that got through.
fn after_a_conflict(access: Access, successes: Size = 0) -> Advisor<Text> {
  load = Workload { keys: price, access }
  var advisor = Advisor<Text>.new()
  advisor.record(load.report([], price))
  for _ in 0..successes { advisor.record(load.report([], [])) }
  advisor
}

test "workers who nearly always get through seldom try a long queue" {
  set_time_limit(120s)
  (workers, access, least): (Size, Access, Int) =
    each((64, :reading, 1_000_000), (64, :writing, 1_000_000), (32, :reading, 500_000))

  var advisor = after_a_conflict(access)
  crowd = Crowd { workers, access, rounds: 20_000, wait: 3.2s, away: 320 }
  expect run_rounds(edit advisor, crowd, round => round % 50 == 0).finished >= least
}

// The shortest and the longest that an attempt works, in microseconds.
data Job { access: Access, shortest: Int, longest: Int }

const quick_read = Job { access: :reading, shortest: 5_000, longest: 15_000 }

data Attempt {
  worker: Int,
  failures: Size,
  is_reserved: Bool,
  asked: Duration,
  started: Duration = 0s,
  ends: Duration = 0s,
  seen: Map<Text, Int> = Map(),
}

fn ends_first(a: Attempt, b: Attempt) -> Bool { a.ends < b.ends }

data Finished { reads: Int = 0, writes: Int = 0, reads_that_failed: Int = 0 }

// Workers who each repeat a job on the demo's store. They aren't tasks, since the store wakes every
// waiting task at each release, which is too slow for hundreds.
type Shop {
  advisor: Advisor<Text>,
  jobs: List<Job>,
  rng: random.Rng,
  records: Records = Records.new(),
  queueing: Deque<Attempt> = Deque(),
  working: Heap<Attempt> = Heap(),
  now: Duration = 0s,
}

fn Shop.begin_attempt(edit self, worker: Int, failures: Size) {
  access = @jobs[worker].access
  is_reserved = not Workload { keys: price, access }.plan(@advisor, failures).is_empty()
  attempt = Attempt { worker, failures, is_reserved, asked: @now }
  if is_reserved {
    @records.join_queue("price", if access == :reading { :shared } else { :exclusive }, worker)
    @queueing.push_back(attempt)
  } else {
    @start_work(attempt)
  }

  while @queueing.first() is some(next) and @records.holds("price", next.worker) {
    @start_work(@queueing.pop_front() else panic("it has a first"))
  }
}

fn Shop.start_work(edit self, attempt: Attempt) {
  job = @jobs[attempt.worker]
  ends = @now + @rng.between(job.shortest, job.longest) * 1us
  seen = @records.versions(price)
  @working.push(Attempt { ..attempt, started: @now, ends, seen }, ends_first)
}

// Ends an attempt, and returns whether it got through.
fn Shop.end_attempt(edit self, attempt: Attempt) -> Bool {
  @now = attempt.ends
  is_write = @jobs[attempt.worker].access == :writing
  conflicts = @records.commit(attempt.seen, if is_write { price } else { [] }, attempt.worker)
  if attempt.is_reserved { @records.release("price", attempt.worker) }

  reserved = price.filter(_ => attempt.is_reserved)
  @advisor.record(Report {
    keys: price.filter(_ => is_write),
    reads: price,
    reserved,
    duration: attempt.ends - attempt.started,
    conflicts,
    waited_for: reserved.map(key => (key, attempt.started - attempt.asked)),
  })

  conflicts.is_empty()
}

// Returns the operations that finish between two times.
fn Shop.run(edit self, from: Duration, until: Duration) -> Finished {
  var finished = Finished {}
  for worker in 0..@jobs.size { @begin_attempt(worker, 0) }
  while @working.pop(ends_first) is some(attempt) and attempt.ends <= until {
    got_through = @end_attempt(attempt)
    @begin_attempt(attempt.worker, if got_through { 0 } else { attempt.failures + 1 })
    if not got_through or @now < from { continue }
    if @jobs[attempt.worker].access == :writing {
      finished.writes += 1
    } else {
      finished.reads += 1
      if attempt.failures > 0 { finished.reads_that_failed += 1 }
    }
  }

  finished
}

test "quick readers keep out of the queue that slow writers keep, on the demo's store" {
  set_time_limit(120s)
  slow_write = Job { access: :writing, shortest: 50_000, longest: 150_000 }
  var shop = Shop {
    advisor: after_a_conflict(:reading, successes: 200),
    jobs: List.filled(64, quick_read) + List.filled(32, slow_write),
    rng: random.new(each(1, 2, 3)),
  }

  finished = shop.run(from: 60s, until: 160s)
  expect finished.reads >= 400_000 and finished.writes >= 900
}

test "a key that always fails is reserved for nearly every operation, however many workers it has" {
  set_time_limit(120s)
  (workers, access, wait): (Size, Access, Duration) = each(
    (64, :reading, 0s),
    (255, :reading, 0s),
    (1000, :reading, 0s),
    (255, :writing, 0s),
    (255, :reading, 400ms),
  )

  var advisor = Advisor<Text>.new()
  crowd = Crowd { workers, access, rounds: 1000, wait, settling: 500 }
  expect run_rounds(edit advisor, crowd, _ => true).percent_listing() >= 95.0
}

test "few of 255 readers fail beside a writer who never rests, on the demo's store" {
  set_time_limit(120s)
  quick_write = Job { access: :writing, shortest: 1000, longest: 1000 }
  var shop = Shop {
    advisor: Advisor.new(),
    jobs: List.filled(255, quick_read) + [quick_write],
    rng: random.new(each(1, 2, 3)),
  }

  finished = shop.run(from: 5s, until: 20s)
  expect finished.reads >= 100_000 and finished.reads_that_failed <= finished.reads / 20
}
