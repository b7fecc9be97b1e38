// Sixteen workers sell goods from a store. Most sales touch quiet records, but some are of one
// popular item. Each sale reads its item's price, which is sometimes changed. The same work is done
// three ways, to compare what each costs.
import contention { Advisor, Options, Report }
import random
import tasks

import ./store { Hold, Records, Store }

const work_time = 2ms

shared port Advice = Advisor<Text> { plan_with_reads, record, groups, most_contended }

data Day {
  workers: Size = 16,
  operations_each: Size = 60,
  // The share of the operations that are on the popular item.
  popular: F64 = 0.3,
  // The share of them that change a price. The rest are sales.
  repricing: F64 = 0.05,
  seed: u64 = 1,
}

data Operation { writes: List<Text>, reads: List<Text> = [] }

data Totals {
  conflicts: Int = 0,
  most_failures: Int = 0,
  reservations: Int = 0,
  lost: Duration = 0s,
  waited: Duration = 0s,
}

// This is the loop to copy: plan, reserve in the order given, work, release, and report.
fn run_operation(operation: Operation, worker: Int) -> List<Report<Text>> {
  Operation { writes, reads } = operation
  var attempts = List<Report<Text>>()
  loop {
    plan = Advice.plan_with_reads(writes, reads, failures: attempts.size)
    var held = List<Hold>(), waited_for = List<(Text, Duration)>()
    for step in plan {
      joined = Clock.monotonic()
      held.push(store.reserve(step.key, step.mode, worker))
      waited_for.push((step.key, Clock.monotonic() - joined))
    }

    started = Clock.monotonic()
    seen = Store.versions(writes + reads)
    _ = tasks.sleep(work_time)
    conflicts = Store.commit(seen, writes, worker)
    held.clear()

    duration = Clock.monotonic() - started
    reserved = plan.map(step => step.key)
    report = Report<Text> { keys: writes, reads, reserved, duration, conflicts, waited_for }
    Advice.record(report)
    attempts.push(report)
    if conflicts.is_empty() { return attempts }
  }
}

fn next_operation(edit rng: random.Rng, day: Day) -> Operation {
  item = if rng.chance(day.popular) { "concert" } else { "item {rng.below(1000)}" }
  if rng.chance(day.repricing) { return Operation { writes: ["price of {item}"] } }
  Operation {
    writes: ["stock of {item}", "sales of {item}", "customer {rng.below(1000)}"],
    reads: ["price of {item}"],
  }
}

fn run_shop(day: Day) -> Totals {
  var totals = Totals {}
  by_worker = with Store = Records.new() {
    tasks.map_index(day.workers, worker => {
      var rng = random.stream(day.seed, worker)
      List.filled_by(day.operations_each, _ => run_operation(next_operation(edit rng, day), worker))
    })
  }

  for operations in by_worker {
    for attempts in operations { totals.add(attempts) }
  }

  totals
}

fn Totals.add(edit self, attempts: [Report<Text>]) {
  failed = attempts.filter(report => not report.conflicts.is_empty())
  @conflicts += failed.size
  @most_failures = max(@most_failures, failed.size)
  @reservations += attempts.sum(report => report.reserved.size)
  @lost += failed.sum(report => report.duration)
  @waited += attempts.sum(report => report.waited_for.sum(((_, time)) => time))
}

fn print_totals(title: Str, totals: Totals) {
  Console.print("{title}:")
  Console.print(
    "  {totals.conflicts} conflicts, and at most {totals.most_failures} for one operation"
  )
  Console.print("  {totals.lost.ms()} ms of work lost")
  Console.print("  {totals.waited.ms()} ms in queues, for {totals.reservations} reservations")
}

// No saving is ever this large, and no operation fails this often.
const always_optimistic = Options { min_saving: F64.max_value(), allowed_failures: 1_000_000 }
const always_reserving = Options { allowed_failures: 0 }

fn main() {
  with Advice = Advisor<Text>.new(always_optimistic) {
    print_totals("Optimistic", run_shop(Day {}))
  }

  with Advice = Advisor<Text>.new(always_reserving) { print_totals("Reserving", run_shop(Day {})) }
  with Advice = Advisor<Text>.new() {
    print_totals("Advised", run_shop(Day {}))
    Console.print("  most contended: {Advice.most_contended().first_items(2).join(", ")}")
    for group in Advice.groups() { Console.print("  clash together: {group.join(", ")}") }
  }
}
