// Runs readers and writers of one key side by side, in simulated time, with a queue that lets
// readers share it.
import contention { Advisor, Mode, Report }
import random

const stock: List<Text> = ["stock"]

data Attempt {
  is_write: Bool,
  failures: Size,
  // How it reserves the key, if it does.
  mode: Mode?,
  asked: Duration,
  work: Duration,
  // It's none while the attempt waits its turn.
  started: Duration? = none,
  // Whether a write has committed while it worked.
  is_stale: Bool = false,
}

type Shop {
  rng: random.Rng,
  // If not, the advisor is told that every operation writes, so every reservation is exclusive.
  tells_reads: Bool,
  advisor: Advisor<Text> = Advisor.new(),
  // These are in the order in which they began, which is also that of the queue.
  attempts: List<Attempt> = [],
  now: Duration = 0s,
  lost: Duration = 0s,
  finished: Int = 0,
}

fn Shop.writes_and_reads(self, is_write: Bool) -> (List<Text>, List<Text>) {
  if is_write or not @tells_reads { (stock, []) } else { ([], stock) }
}

fn Shop.begin_operation(edit self) { @begin_attempt(@rng.chance(0.05), 0) }

fn Shop.begin_attempt(edit self, is_write: Bool, failures: Size) {
  (writes, reads) = @writes_and_reads(is_write)
  mode = @advisor.plan_with_reads(writes, reads, failures).first()?.mode
  work = @rng.between(800, 1200) * if is_write { 10us } else { 1us }
  @attempts.push(Attempt { is_write, failures, mode, asked: @now, work })
}

// Starts the optimistic attempts, and those whose turn it is. Then it returns the next to end.
fn Shop.next_to_end(edit self) -> Int? {
  var ahead = List<Mode>()
  for edit attempt in @attempts {
    if attempt.mode is some(mode) {
      is_blocked = ahead.any(other => other == :exclusive or mode == :exclusive)
      ahead.push(mode)
      if is_blocked { continue }
    }

    if attempt.started is none { attempt.started = @now }
  }

  @attempts.find_min_by(
    attempt => (attempt.started is none, (attempt.started else 0s) + attempt.work)
  )
}

// Ends an attempt, and returns whether it got through.
fn Shop.end_attempt(edit self, attempt: Attempt) -> Bool {
  started = attempt.started else panic("every worker is waiting")
  @now = started + attempt.work
  is_held_by_another = @attempts.any(other => other.mode is not none and other.started is not none)
  has_failed = attempt.is_stale or (attempt.is_write and is_held_by_another)
  expect attempt.mode is none or not has_failed
  if has_failed { @lost += attempt.work } else { @finished += 1 }
  if attempt.is_write and not has_failed {
    for edit other in @attempts {
      if other.started is some(since) and since < @now { other.is_stale = true }
    }
  }

  (keys, reads) = @writes_and_reads(attempt.is_write)
  @advisor.record(Report {
    keys,
    reads,
    reserved: if attempt.mode is none { [] } else { stock },
    duration: attempt.work,
    waited: started - attempt.asked,
    conflicts: if has_failed { stock } else { [] },
  })

  not has_failed
}

// Has 16 workers share 20,000 operations, and returns the work that they lost.
fn work_lost(tells_reads: Bool, seed: u64) -> Duration {
  var shop = Shop { rng: random.new(seed), tells_reads }, begun = 16
  for _ in 0..begun { shop.begin_operation() }
  while shop.next_to_end() is some(next) {
    attempt = shop.attempts.remove(next)
    if not shop.end_attempt(attempt) {
      shop.begin_attempt(attempt.is_write, attempt.failures + 1)
    } else if begun < 20_000 {
      shop.begin_operation()
      begun += 1
    }
  }

  expect shop.finished == 20_000
  shop.lost
}

test "quick readers and slow writers of one key all finish, and lose little work" {
  expect work_lost(tells_reads: true, seed: each(1, 2, 3, 4, 5, 6, 7, 8)) < 8s
}

test "the same workers lose over 30 s if the readers count as writers" {
  expect work_lost(tells_reads: false, seed: each(1, 2)) > 30s
}
