// Runs operations that follow the advice, one after another, on keys that are in demand.
import contention { Advisor, Options, Report }

data Workload {
  keys: List<Text> = ["hot"],
  operations: Size = 1000,
  work: Duration = 10ms,
  // How long an attempt queues, if it reserves anything.
  wait: Duration = 400ms,
}

data Outcome { failures: Int = 0, first_plans: List<List<Text>> = [] }

fn Outcome.listing(self, key: Text) -> Int { @first_plans.count(plan => plan.has(key)) }

// `conflicts_of` stands for the store. It's given the keys that an attempt left unreserved.
fn run(
  edit advisor: Advisor<Text>,
  load: Workload,
  conflicts_of: fn([Text]) -> List<Text>,
) -> Outcome {
  var outcome = Outcome {}
  for _ in 0..load.operations {
    var failures = 0
    loop {
      reserved = advisor.plan(load.keys, failures)
      if failures == 0 { outcome.first_plans.push(reserved) }

      exposed = load.keys.filter(key => not reserved.has(key))
      conflicts = if exposed.is_empty() { exposed } else { conflicts_of(exposed) }
      waited = if reserved.is_empty() { 0s } else { load.wait }
      advisor.record(Report { keys: load.keys, reserved, duration: load.work, waited, conflicts })
      if conflicts.is_empty() { break }
      failures += 1
    }

    outcome.failures += failures
  }

  outcome
}

fn all_but_quiet(exposed: [Text]) -> List<Text> { exposed.filter(key => key != "quiet") }

test "a key whose optimistic attempts all fail is reserved, however long its queue is" {
  var advisor = Advisor<Text>.new(Options { allowed_failures: each(3, 1, 10) })
  outcome = run(edit advisor, Workload { wait: each(400ms, 100ms, 5s, 1h) }, all_but_quiet)
  expect outcome.failures <= 100 and outcome.listing("hot") >= 900
}

test "keys that always fail together are reserved despite their queue, and a bystander isn't" {
  var advisor = Advisor<Text>.new()
  outcome = run(edit advisor, Workload { keys: ["a", "b", "quiet"] }, all_but_quiet)
  expect outcome.failures <= 100 and outcome.first_plans.count(plan => plan == ["a", "b"]) >= 900
  expect outcome.listing("quiet") == 0
}

test "a key with a long queue stays optimistic if only every third or tenth attempt fails" {
  (period, most_listed) = each((3, 100), (10, 0))
  var advisor = Advisor<Text>.new(), attempts = 0
  outcome = run(edit advisor, Workload {}, exposed => {
    attempts += 1
    if attempts % period == 0 { copy exposed } else { [] }
  })

  expect outcome.listing("hot") <= most_listed
}

test "a key is released when its rush is over, whether or not its queue is gone" {
  var advisor = Advisor<Text>.new()
  _ = run(edit advisor, Workload {}, all_but_quiet)
  calm = run(edit advisor, Workload { operations: 2000, wait: each(400ms, 0s) }, _ => [])
  expect calm.first_plans.last_items(1000).all(plan => plan.is_empty())
}
