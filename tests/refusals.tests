// Runs operations that find a key midway, one after another, and sees what refusals cost them.
import contention { Advisor, Options, Report, Reservation }
import random

import ./midway_workers { Known, Use }

const work = 10ms

// Past this, an operation is taken to be stuck.
const most_attempts = 1000

data Operation { first: Use, finds_after: Duration = 1ms, failures: Size = 0 }

data Outcome { attempts: Int = 0, conflicts: Int = 0, lost: Duration = 0s }

// This is README.md's loop, where nothing waits. `find` gives the use that an attempt comes upon,
// and `conflicts_of` stands for the store, which is told what the attempt holds.
fn Outcome.run(
  edit self,
  edit advisor: Advisor<Text>,
  operation: Operation,
  find: fn() -> Use,
  conflicts_of: fn([Reservation<Text>]) -> List<Text>,
) {
  var known = Known {}
  known.learn(operation.first)
  for failures in operation.failures..operation.failures + most_attempts {
    var held = advisor.plan_with_reads(known.writes, known.reads, failures), is_abandoned = false
    found = find()
    if not known.has(found) {
      known.learn(found)
      held += advisor.left_to_reserve(known.writes, known.reads, failures, held) catch _ {
        is_abandoned = true
        []
      }
    }

    conflicts: List<Text> = if is_abandoned { [] } else { conflicts_of(held) }
    duration = if is_abandoned { operation.finds_after } else { work }
    advisor.record(Report {
      keys: known.writes,
      reads: known.reads,
      reserved: held.map(step => step.key),
      duration,
      conflicts,
      has_unnamed_conflict: is_abandoned,
    })

    @attempts += 1
    if conflicts.is_empty() and not is_abandoned { return }
    @lost += duration
    if not is_abandoned { @conflicts += 1 }
  }
}

test "after its allowed failures, an operation that finds a new invoice each time finishes at once" {
  var advisor = Advisor<Text>.new(), outcome = Outcome {}, invoices = 0
  outcome.run(
    edit advisor,
    Operation { first: :write("sequence"), failures: 3 },
    () => {
      invoices += 1
      :write("invoice {invoices}")
    },
    _ => [],
  )

  expect outcome.attempts == 1
}

// Each operation writes one of five orders, and finds one of five accounts, which sort first. Each
// key has a chance of failing an attempt that ends without reserving it.
data Sales {
  operations: Size = 10_000,
  finds_after: Duration,
  order: F64,
  account: F64,
  seed: u64 = 1,
}

fn Sales.work_lost(self, options: Options = Options {}) -> Duration {
  var advisor = Advisor<Text>.new(options), outcome = Outcome {}
  for n in 0..@operations {
    // An operation has the same luck whatever the options.
    var rng = random.stream(@seed, n)
    (order, account) = ("order {rng.below(5)}", "account {rng.below(5)}")
    operation = Operation { first: :write(order), finds_after: @finds_after }
    outcome.run(
      edit advisor,
      operation,
      () => :write(account),
      held => {
        [(order, @order), (account, @account)]
          .filter(((key, chance)) => rng.chance(chance) and not held.any(step => step.key == key))
          .map(((key, _)) => key)
      },
    )
  }

  outcome.lost
}

test "little work is thrown away for a small risk, or risked on an attempt that's sure to fail" {
  expect Sales { finds_after: 9ms, order: 0.2, account: 0.2, seed: each(1, 2) }.work_lost() <= 35s
  expect Sales { finds_after: 1ms, order: 1.0, account: 1.0 }.work_lost() <= 15s
}
