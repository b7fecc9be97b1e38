// Runs a crowd of workers in step, so that they all get the same advice and can all fail at once.
import contention { Access, Advisor }
import random

import ./workload { Naming, Workload, unnamed }

pub data Crowd {
  workers: Size,
  rounds: Size,
  keys: List<Text> = ["price"],
  access: Access = :reading,
  naming: Naming = :all_of_them,
  // One worker in this many is told which keys it failed on. The others mark their reports.
  told_one_in: Int = 1,
  // How long a reserved attempt says that it queued, and for how many rounds its worker is away.
  wait: Duration = 0s,
  away: Size = 0,
  // First plans are only counted after this many rounds.
  settling: Size = 0,
}

data Worker { failures: Size = 0, reserved: List<Text> = [], reports_in: Int = 0 }

pub data Outcome {
  finished: Int = 0,
  // The first plans that were counted, and those of them that had any of the keys, or all.
  first_plans: Int = 0,
  listing_any: Int = 0,
  listing_all: Int = 0,
  // Whether any first plan had the key "quiet", even while settling.
  has_listed_quiet: Bool = false,
}

pub fn Outcome.percent_listing_any(self) -> F64 { 100.0 * F64(@listing_any) / F64(@first_plans) }
pub fn Outcome.percent_listing_all(self) -> F64 { 100.0 * F64(@listing_all) / F64(@first_plans) }

// In each round, all who aren't queueing ask for a plan, and then they report. `is_failing` is
// given the round, and says whether an attempt fails on the keys that it left unreserved, other
// than the quiet one.
pub fn run_rounds(
  edit advisor: Advisor<Text>,
  crowd: Crowd,
  is_failing: fn(Int) -> Bool,
) -> Outcome {
  load = Workload { keys: crowd.keys, access: crowd.access, wait: crowd.wait }
  var workers = List.filled(crowd.workers, Worker {}), outcome = Outcome {}, rng = random.new(1)
  for round in 1..=crowd.rounds {
    for edit worker in workers {
      if worker.reports_in >= round { continue }
      worker.reserved = load.plan(advisor, worker.failures)
      worker.reports_in = round + if worker.reserved.is_empty() { 0 } else { crowd.away }
      if worker.failures > 0 { continue }
      if worker.reserved.has("quiet") { outcome.has_listed_quiet = true }
      if round > crowd.settling {
        outcome.first_plans += 1
        if not worker.reserved.is_empty() { outcome.listing_any += 1 }
        if worker.reserved.size == crowd.keys.size { outcome.listing_all += 1 }
      }
    }

    for at, edit worker in workers {
      if worker.reports_in != round { continue }
      exposed = crowd.keys.filter(key => not worker.reserved.has(key))
      conflicts: List<Text> = if not exposed.is_empty() and is_failing(round) {
        crowd.naming.conflicts(exposed, edit rng)
      } else {
        []
      }

      has_failed = not conflicts.is_empty()
      report = load.report(worker.reserved, conflicts)
      advisor.record(
        if has_failed and at % crowd.told_one_in != 0 { unnamed(report) } else { report }
      )
      worker.failures = if has_failed { worker.failures + 1 } else { 0 }
      if not has_failed { outcome.finished += 1 }
    }
  }

  outcome
}
