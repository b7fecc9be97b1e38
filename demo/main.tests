import contention { Mode }
import system { FakeLog, FakeStdout }

fn totals_with(options: Options, day: Day) -> Totals {
  with Advice = Advisor<Text>.new(options) { run_shop(day) }
}

fn Totals.cost(self) -> Duration { @lost + @waited / 2 }

test "the demo finds the popular item's three records" {
  var stdout = FakeStdout.new()
  code = with Console = edit stdout, Log = FakeLog.new() { main() }
  expect code == 0
  expect stdout.out.utf8_lossy()
    .ends_with("  clash together: price of concert, sales of concert, stock of concert\n")
}

test "with a popular item, advice saves most of the lost work, and spares the quiet keys" {
  day = Day { popular: each(0.15, 0.5), seed: each(1, 2) }
  optimistic = totals_with(always_optimistic, day)
  reserving = totals_with(always_reserving, day)
  advised = totals_with(Options {}, day)
  expect advised.most_failures <= 3 < optimistic.most_failures
  expect advised.lost < optimistic.lost / 10
  expect advised.cost() < reserving.cost() * 5 / 4
  expect advised.reservations < reserving.reservations / 2
}

test "with four times the workers, and so a long queue, advice still prevents most conflicts" {
  expect totals_with(Options {}, Day { workers: 64 }).conflicts < 700
}

test "with no popular item, advice reserves next to nothing" {
  advised = totals_with(Options {}, Day { popular: 0.0, seed: each(1, 2) })
  expect advised.conflicts > 0 and advised.reservations < 30
}

test "the loop reports how long it queued for each key" {
  with Advice = Advisor<Text>.new(always_reserving), Store = Records.new() {
    // The second worker gets "a" at once, and then waits for the first to release "b".
    keys: List<List<Text>> = [["b"], ["c", "b", "a"]]
    attempts =
      tasks.map_index(2, worker => run_operation(Operation { writes: keys[worker] }, worker))
    expect attempts[1][0].waited_for == [("a", 0s), ("b", work_time), ("c", 0s)]
  }
}

test "workers that list their keys in opposite orders all finish, and no write is lost" {
  orders: List<List<Text>> = [["a", "b", "c"], ["c", "b", "a"], ["b", "a", "b"], ["c", "a"]]
  options = Options { allowed_failures: 2 }
  with Advice = Advisor<Text>.new(options), Store = Records.new() {
    simulate(only: [], () => {
      _ = tasks.map_index(orders.size, worker => {
        for _ in 0..5 {
          expect run_operation(Operation { writes: orders[worker] }, worker).size <= 3
        }
      })
    })

    expect Store.versions(["a", "b", "c"]).values() == [20, 15, 15]
  }
}

const lookup = Operation { writes: [], reads: ["price"] }
const repricing = Operation { writes: ["price"] }

test "readers who are next to each other share a key, and later ones don't overtake a writer" {
  operations = [lookup, lookup, repricing, lookup, lookup, repricing, repricing]
  with Advice = Advisor<Text>.new(always_reserving), Store = Records.new() {
    attempts = tasks.map_index(operations.size, worker => run_operation(operations[worker], worker))
    expect attempts.all(tries => tries.size == 1)
    expect attempts.map(tries => tries[0].waited_for[0].1)
      == [0, 0, 1, 2, 2, 3, 4].map(turn => turn * work_time)
  }
}

test "no write commits over another's reservation of either sort, but a read may" {
  var records = Records.new()
  seen = records.versions(["price"])
  records.join_queue("price", each(Mode.all), worker: 1)
  expect records.commit(seen, writes: ["price"], worker: 2) == ["price"]
  expect records.commit(seen, writes: [], worker: 2).is_empty()
  expect records.versions(["price"]) == seen
}

test "a read fails if its key was written meanwhile" {
  var records = Records.new()
  seen = records.versions(["order", "price"])
  expect records.commit(records.versions(["price"]), writes: ["price"], worker: 1).is_empty()
  expect records.commit(seen, writes: ["order"], worker: 2) == ["price"]
  expect records.versions(["order", "price"]).values() == [0, 1]
}

test "workers that read what the others write all finish, and no write is lost" {
  operations = [
    Operation { writes: ["a"], reads: ["b", "c"] },
    Operation { writes: ["c", "b"], reads: ["a"] },
    Operation { writes: ["b"], reads: ["c", "b", "a"] },
    Operation { writes: ["a"], reads: ["b", "a"] },
    Operation { writes: [], reads: ["c", "b", "a"] },
  ]

  allowed_failures = each(0, 2)
  with Advice = Advisor<Text>.new(Options { allowed_failures }), Store = Records.new() {
    simulate(only: [], () => {
      _ = tasks.map_index(operations.size, worker => {
        for _ in 0..5 {
          expect run_operation(operations[worker], worker).size <= allowed_failures + 1
        }
      })
    })

    expect Store.versions(["a", "b", "c"]).values() == [10, 10, 5]
  }
}
