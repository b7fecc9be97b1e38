// Runs operations that find keys midway side by side, on the demo's store.
import contention { Advisor, Options }
import random
import tasks

import ../demo/store { Records, Store }
import ./helpers/midway_loop { Advice, Attempt, Known, Outcome, Use, run_operation }
import ./helpers/reports { failed }

// `work` notes the version of each key that it uses, and the store then decides what conflicts.
fn run_on_store(first: Use, worker: Int, work: fn(Known, edit Attempt) -> Use?) -> Outcome {
  (outcome, _) = run_operation(first, worker, 0, work, (known, attempt) => {
    Store.commit(attempt.seen, known.writes.filter(key => attempt.seen.has(key)), worker)
  })

  outcome
}

// Reads each key afresh, up to the first use that isn't known yet, and returns that.
fn take_steps(steps: [Use], known: Known, edit seen: Map<Text, Int>) -> Use? {
  for step in steps {
    if not known.has(step) { return step }
    :write(key) | :read(key) = step
    seen[key] = Store.versions([key])[key]
    _ = tasks.sleep(1ms)
  }

  none
}

// Gives each operation a worker, who repeats it.
fn run_workers(operations: [List<Use>], times: Size) -> List<Outcome> {
  tasks
    .map_index(operations.size, worker => {
      steps = operations[worker]
      List.filled_by(times, _ => {
        run_on_store(
          steps[0],
          worker,
          (known, edit attempt) => take_steps(steps, known, edit attempt.seen),
        )
      })
    })
    .flat_map(outcomes => outcomes)
}

// An advisor that lists these keys for readers and writers, and expects an attempt to lose 5 ms
// to each.
fn knowing_of(hot: [Text], options: Options = Options {}) -> Advisor<Text> {
  var advisor = Advisor<Text>.new(options)
  for key in hot {
    for _ in 0..12 {
      advisor.record(failed([key]))
      advisor.record(failed(reads: [key]))
    }
  }

  advisor
}

const crossing: List<List<Use>> = [[:write("a"), :write("b")], [:write("b"), :write("a")]]
const repricing: List<Use> = [:read("price"), :write("price")]

test "of two who find each other's hot key, one starts again, and both finish" {
  with Advice = knowing_of(["a", "b"]), Store = Records.new() {
    expect run_workers(crossing, times: 1)
      == [Outcome {}, Outcome { restarts: 1, refusals: [:out_of_order] }]
  }
}

test "two who share a hot key and then write it both start again, and both finish" {
  with Advice = knowing_of(["price"]), Store = Records.new() {
    expect run_workers([repricing, repricing], times: 1)
      == List.filled(2, Outcome { restarts: 1, refusals: [:needs_upgrade] })
  }
}

test "two who go on after their refusals have one conflict between them, and both finish" {
  with Advice = Advisor<Text>.new(Options { allowed_failures: 0 }), Store = Records.new() {
    expect run_workers(crossing, times: 1)
      == [Outcome {}, Outcome { conflicts: 1, refusals: [:out_of_order] }]
    expect run_workers([repricing, repricing], times: 1)
      == [1, 0].map(conflicts => Outcome { conflicts, refusals: [:needs_upgrade] })
  }
}

test "workers who find their keys in any order all finish, and no write is lost" {
  operations: List<List<Use>> = [
    [:write("a"), :write("b"), :read("c")],
    [:write("c"), :read("b"), :write("a")],
    [:read("b"), :write("b"), :read("a")],
    [:read("a"), :read("b"), :write("b")],
    [:read("c"), :write("a"), :write("c")],
  ]

  allowed_failures = each(0, 2)
  hot: List<Text> = each([], ["a", "b", "c"])
  with Advice = knowing_of(hot, Options { allowed_failures }), Store = Records.new() {
    simulate(only: [], () => {
      for outcome in run_workers(operations, times: 4) {
        // It only asks when it finds a key, and never forgets one, so each can be refused once.
        expect outcome.refusals.size <= 2 and not outcome.refusals.has(:holds_unused_key)

        // After its allowed failures, it only fails if it went on after a refusal.
        went_on = outcome.refusals.size - outcome.restarts
        expect outcome.failures() <= allowed_failures + went_on
      }
    })

    expect Store.versions(["a", "b", "c"]).values() == [12, 12, 8]
  }
}

// There are hundreds of conflicts if a key isn't read again once it's reserved, or if a refused
// attempt is reported as a success.
test "workers who all find a hot key midway seldom conflict, whichever key comes first" {
  operation: List<Use> =
    each([:write("a"), :write("b")], [:write("b"), :write("a")], [:read("a"), :write("a")])

  workers = each(4, 16, 32)
  with Advice = Advisor<Text>.new(), Store = Records.new() {
    outcomes = run_workers(List.filled(workers, operation), times: 960 / workers)
    expect outcomes.sum(outcome => outcome.conflicts) < 50
  }
}

// Reads the version n of the sequence, and so finds that it writes invoice n too.
fn write_invoice(known: Known, edit seen: Map<Text, Int>, edit rng: random.Rng) -> Use? {
  invoice = "invoice {Store.versions(["sequence"])["sequence"]}"
  if not known.has(:write(invoice)) { return :write(invoice) }
  seen = Store.versions(["sequence", invoice])
  _ = tasks.sleep(rng.between(5000, 15_000) * 1us)
  none
}

test "workers who each write the next invoice all finish, within a few turns of the queue" {
  seed = each(1, 2, 3)
  with Advice = Advisor<Text>.new(Options { allowed_failures: 1 }), Store = Records.new() {
    by_worker = tasks.map_index(16, worker => {
      var rng = random.stream(seed, worker)
      List.filled_by(100, _ => {
        run_on_store(
          :write("sequence"),
          worker,
          (known, edit attempt) => write_invoice(known, edit attempt.seen, edit rng),
        )
      })
    })

    outcomes = by_worker.flat_map(own => own)
    expect outcomes.count(outcome => outcome.failures() >= 10) == 0
    expect Store.versions(["sequence"]).values() == [1600]
  }
}
