// Runs operations that follow the advice, on keys that each have a queue of their own.
import contention { Advisor }

import ./rush { Outcome, Workload, run }

// Attempts fail on "hot" unless they reserve it. Of those that leave just "warm" unreserved, one in
// each `period` fails on it. This returns the last 1,000 of 2,000 operations.
fn hot_and_warm(hot_wait: Duration, warm_wait: Duration, period: Int) -> Outcome {
  load = Workload { keys: ["hot", "warm"], queues: [("hot", hot_wait), ("warm", warm_wait)] }
  var advisor = Advisor<Text>.new(), outcome = Outcome {}, attempts = 0
  for _ in 0..2 {
    outcome = run(edit advisor, load, exposed => {
      if exposed.has("hot") { return ["hot"] }
      attempts += 1
      if attempts % period == 0 { ["warm"] } else { [] }
    })
  }

  outcome
}

test "a key with no queue that often fails is reserved, though it's used with a long queue" {
  outcome = hot_and_warm(hot_wait: each(400ms, 5s), warm_wait: 0s, period: 2)
  expect outcome.failures <= 50 and outcome.listing("warm") >= 950
}

test "a key with a long queue stays optimistic, though it's used with a short queue" {
  expect hot_and_warm(hot_wait: 10ms, warm_wait: 400ms, period: 3).listing("warm") <= 50
}
