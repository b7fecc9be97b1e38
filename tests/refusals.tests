// Runs operations that find a key midway, one after another, and sees what refusals cost them.
import contention { Advisor, Report, Reservation }

import ./midway_workers { Known, Use }

const work = 10ms

// Past this, an operation is taken to be stuck.
const most_attempts = 1000

data Operation { first: Use, finds_after: Duration = 1ms, failures: Size = 0 }

data Outcome { attempts: Int = 0, conflicts: Int = 0, lost: Duration = 0s }

// This is README.md's loop, where nothing waits. `find` gives the use that an attempt comes upon,
// and `conflicts_of` stands for the store, which is told what the attempt holds.
fn Outcome.run(
  edit self,
  edit advisor: Advisor<Text>,
  operation: Operation,
  find: fn() -> Use,
  conflicts_of: fn([Reservation<Text>]) -> List<Text>,
) {
  var known = Known {}
  known.learn(operation.first)
  for failures in operation.failures..operation.failures + most_attempts {
    var held = advisor.plan_with_reads(known.writes, known.reads, failures), is_abandoned = false
    found = find()
    if not known.has(found) {
      known.learn(found)
      held += advisor.left_to_reserve(known.writes, known.reads, failures, held) catch _ {
        is_abandoned = true
        []
      }
    }

    conflicts: List<Text> = if is_abandoned { [] } else { conflicts_of(held) }
    duration = if is_abandoned { operation.finds_after } else { work }
    advisor.record(Report {
      keys: known.writes,
      reads: known.reads,
      reserved: held.map(step => step.key),
      duration,
      conflicts,
      has_unnamed_conflict: is_abandoned,
    })

    @attempts += 1
    if conflicts.is_empty() and not is_abandoned { return }
    @lost += duration
    if not is_abandoned { @conflicts += 1 }
  }
}

test "after its allowed failures, an operation that finds a new invoice each time finishes at once" {
  var advisor = Advisor<Text>.new(), outcome = Outcome {}, invoices = 0
  outcome.run(
    edit advisor,
    Operation { first: :write("sequence"), failures: 3 },
    () => {
      invoices += 1
      :write("invoice {invoices}")
    },
    _ => [],
  )

  expect outcome.attempts == 1
}
