// Runs operations that find a key midway, one after another, and sees what refusals cost them.
import contention { Advisor, Options, Reservation }
import random
import tasks

import ../demo/store { Records, Store }
import ./helpers/midway_loop { Advice, Attempt, Known, Use, run_operation }
import ./helpers/reports { failed }

const work = 10ms

data Operation { first: Use, finds_after: Duration = 1ms, failures: Size = 0 }

data Totals { attempts: Int = 0, conflicts: Int = 0, lost: Duration = 0s }

// Runs an operation by itself, so nothing waits. `find` gives the use that an attempt comes upon,
// and `conflicts_of` stands for the store, which is told what the attempt holds.
fn Totals.run(
  edit self,
  operation: Operation,
  find: fn() -> Use,
  conflicts_of: fn([Reservation<Text>]) -> List<Text>,
) {
  (outcome, lost) = run_operation(
    operation.first,
    0,
    operation.failures,
    (known, edit attempt) => operation.work_on(known, attempt, find),
    (_, attempt) => conflicts_of(attempt.held),
  )

  @attempts += outcome.failures() + 1
  @conflicts += outcome.conflicts
  @lost += lost
}

fn Operation.work_on(self, known: Known, attempt: Attempt, find: fn() -> Use) -> Use? {
  if attempt.finds == 0 {
    _ = tasks.sleep(@finds_after)
    found = find()
    if not known.has(found) { return found }
  }

  _ = tasks.sleep(work - @finds_after)
  none
}

test "after its allowed failures, an operation that finds a new invoice each time finishes at once" {
  var totals = Totals {}, invoices = 0
  with Advice = Advisor<Text>.new(), Store = Records.new() {
    totals.run(
      Operation { first: :write("sequence"), failures: 3 },
      () => {
        invoices += 1
        :write("invoice {invoices}")
      },
      _ => [],
    )
  }

  expect totals.attempts == 1
}

// Each operation writes one of five orders, and finds one of five accounts, which sort first. Each
// key has a chance of failing an attempt that ends without reserving it.
data Sales {
  operations: Size = 10_000,
  finds_after: Duration,
  order: F64,
  account: F64,
  seed: u64 = 1,
}

fn Sales.work_lost(self, options: Options = Options {}) -> Duration {
  var totals = Totals {}
  with Advice = Advisor<Text>.new(options), Store = Records.new() {
    for n in 0..@operations {
      // An operation has the same luck whatever the options.
      var rng = random.stream(@seed, n)
      (order, account) = ("order {rng.below(5)}", "account {rng.below(5)}")
      operation = Operation { first: :write(order), finds_after: @finds_after }
      totals.run(
        operation,
        () => :write(account),
        held => {
          [(order, @order), (account, @account)]
            .filter(((key, chance)) => rng.chance(chance) and not held.any(step => step.key == key))
            .map(((key, _)) => key)
        },
      )
    }
  }

  totals.lost
}

test "little work is thrown away for a small risk, or risked on an attempt that's sure to fail" {
  expect Sales { finds_after: 9ms, order: 0.2, account: 0.2, seed: each(1, 2) }.work_lost() <= 35s
  expect Sales { finds_after: 1ms, order: 1.0, account: 1.0 }.work_lost() <= 15s
}

type Allowed = Int where 0 <= it <= 5
type Tenths = Int where 0 <= it <= 10

test "an operation that finds a new key on each attempt is only abandoned for named keys, and not for ever" (
  allowed_failures: Allowed,
  failures: Allowed,
  finds_after: Tenths,
  is_read: Bool,
  are_named: List<Bool>,
) {
  var advisor = Advisor<Text>.new(Options { allowed_failures }), totals = Totals {}, found = 0
  named = are_named.first_items(10)
  hot: List<Text> =
    ["sequence"] + List.filled_by(named.size, n => n).filter(n => named[n]).map(n => "invoice {n}")
  for key in hot {
    for _ in 0..20 {
      advisor.record(failed([key]))
      advisor.record(failed(reads: [key]))
    }
  }

  // No attempt fails, so all but the last are abandoned.
  operation = Operation { first: :write("sequence"), finds_after: finds_after * 1ms, failures }
  with Advice = take advisor, Store = Records.new() {
    totals.run(
      operation,
      () => {
        found += 1
        if is_read { :read("invoice {found - 1}") } else { :write("invoice {found - 1}") }
      },
      _ => [],
    )
  }

  expect totals.attempts <= max(allowed_failures - failures, 0) + 1
  expect totals.attempts <= (named.find(false) else named.size) + 1
}

// No saving is ever this large, so keys are only reserved after the allowed failures.
const plain_retrying = Options { min_saving: F64.max_value() }

test "wherever a key is found, and whatever its risk, the advice loses no more than plain retrying" (
  finds_after: Tenths,
  order: Tenths,
  account: Tenths,
  seed: u64,
) {
  sales = Sales {
    operations: 2000,
    finds_after: finds_after * 1ms,
    order: F64(order) / 10.0,
    account: F64(account) / 10.0,
    seed,
  }

  expect sales.work_lost() <= sales.work_lost(plain_retrying)
}

// `listed` counts the turns in which a writer's first plan would have had the price.
data Writers { conflicts: Int, listed: Int }

// A reader and a writer of the price take turns. The reader fails unless it reserves the price,
// and `is_failing` says whether a writer does if it doesn't hold it exclusively.
fn take_turns(
  writer: Operation,
  turns: Size,
  options: Options,
  is_failing: fn() -> Bool,
) -> Writers {
  var readers = Totals {}, writers = Totals {}, listed = 0
  with Advice = Advisor<Text>.new(options), Store = Records.new() {
    for _ in 0..turns {
      readers.run(
        Operation { first: :read("price") },
        () => :read("price"),
        held => if held.is_empty() { ["price"] } else { [] },
      )

      listed += Advice.plan(["price"], failures: 0).size
      writers.run(
        writer,
        () => :write("price"),
        held => {
          is_exposed = not held.any(step => step.mode == :exclusive)
          if is_exposed and is_failing() { ["price"] } else { [] }
        },
      )
    }
  }

  Writers { conflicts: writers.conflicts, listed }
}

test "a key is reserved for writers who first hold it shared, if a third of them fail" {
  var exposed = 0
  writer = Operation { first: :read("price"), finds_after: 100us }
  writers = take_turns(writer, 10_000, Options { allowed_failures: each(3, 1) }, () => {
    exposed += 1
    exposed % 3 == 0
  })

  expect writers.conflicts <= 500
}

type AtLeastOne = Int where 1 <= it <= 5
type Often = Int where 40 <= it <= 100

test "a key with no queue is listed for writers who often fail, however they came to write it" (
  first_reads: Bool,
  finds_after: Tenths,
  allowed_failures: AtLeastOne,
  percent_failing: Often,
  seed: u64,
) {
  var rng = random.new(seed)
  first: Use = if first_reads { :read("price") } else { :write("price") }
  writer = Operation { first, finds_after: finds_after * 1ms }
  options = Options { allowed_failures }
  expect take_turns(writer, 2000, options, () => rng.below(100) < percent_failing).listed >= 1800
}
