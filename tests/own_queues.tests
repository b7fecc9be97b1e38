// Runs operations that follow the advice, on keys that each have a queue of their own.
import contention { Advisor, Options }
import random

import ./helpers/ranges { Percent, Wait }
import ./helpers/workload { Outcome, Workload, run }

// Attempts fail on "hot" unless they reserve it. Of those that leave just "warm" unreserved, one in
// each `period` fails on it. This returns the last 1,000 of 2,000 operations.
fn hot_and_warm(hot_wait: Duration, warm_wait: Duration, period: Int) -> Outcome {
  load = Workload { keys: ["hot", "warm"], queues: [("hot", hot_wait), ("warm", warm_wait)] }
  var advisor = Advisor<Text>.new(), outcome = Outcome {}, attempts = 0
  for _ in 0..2 {
    outcome = run(edit advisor, load, exposed => {
      if exposed.has("hot") { return ["hot"] }
      attempts += 1
      if attempts % period == 0 { ["warm"] } else { [] }
    })
  }

  outcome
}

test "a key with no queue that often fails is reserved, though it's used with a long queue" {
  outcome = hot_and_warm(hot_wait: each(400ms, 5s), warm_wait: 0s, period: 2)
  expect outcome.failures <= 50 and outcome.listing("warm") >= 950
}

test "a key with a long queue stays optimistic, though it's used with a short queue" {
  expect hot_and_warm(hot_wait: 10ms, warm_wait: 400ms, period: 3).listing("warm") <= 50
}

type FewWaits = List<Wait> where it.size <= 4

test "the other keys' queues make no difference to a key's figures, or to its own advice" (
  own_wait: Wait,
  other_waits: FewWaits,
  failing: Percent,
  has_groups: Bool,
  seed: u64,
) {
  waits = other_waits + [own_wait]
  keys = List.filled_by(waits.size, n => "key {n}")
  own = keys[other_waits.size]
  busy = Workload { keys, queues: List.filled_by(keys.size, n => (keys[n], waits[n])) }
  free = Workload { keys, queues: [(own, own_wait)] }

  // A partner's queue can turn the advice for a group, and so change which totals a trial keeps.
  // With groups, the figures are only the same until they're first halved.
  options = if has_groups { Options {} } else { Options { max_partners: 0 } }
  var beside_free = Advisor<Text>.new(options), beside_busy = copy beside_free
  var rng = random.new(seed)
  for _ in 0..if has_groups { 256 } else { 400 } {
    reserved = keys.filter(_ => rng.chance(0.5))
    conflicts = keys.filter(key => not reserved.has(key) and rng.chance(F64(failing) / 100.0))
    beside_free.record(free.report(reserved, conflicts))
    beside_busy.record(busy.report(reserved, conflicts))
    expect beside_busy.stats(own) == beside_free.stats(own)
    expect beside_busy.plan([own], failures: 0) == beside_free.plan([own], failures: 0)
  }
}
