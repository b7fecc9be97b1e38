// Runs operations that follow the advice, with a store that only sometimes says which key failed.
import contention { Advisor, Options }
import random

import ./helpers/ranges { Failures, HotKeys, NamedOneIn, Percent, Wait }
import ./helpers/workload { Naming, Workload, all_but_quiet, by_chance, run, run_naming_some }

test "a rush is reserved though only some of its conflicts name the key" {
  (named_one_in, most_failures) = each((2, 100), (10, 200))
  load = Workload { keys: ["hot", "quiet"], wait: each(400ms, 1h) }
  var advisor = Advisor<Text>.new(), conflicts = 0
  for is_late in [false, true] {
    outcome = run_naming_some(edit advisor, load, all_but_quiet, () => {
      conflicts += 1
      (conflicts - 1) % named_one_in == 0
    })

    if is_late {
      expect outcome.failures <= most_failures and outcome.listing("hot") >= 900
    }

    expect outcome.listing("quiet") == 0
  }
}

test "nothing is learned from a store that never names a key" {
  var advisor = Advisor<Text>.new()
  load = Workload { keys: ["hot", "quiet"], operations: 1 }
  for _ in 0..2000 {
    expect run_naming_some(edit advisor, load, all_but_quiet, () => false).failures == 3
    expect advisor.most_contended().is_empty()
    expect advisor.plan(load.keys, failures: 3) == ["hot", "quiet"]
  }
}

test "no queue sends operations into retries that are sure to fail, if some conflicts name a key" (
  allowed_failures: Failures,
  hot_keys: HotKeys,
  wait: Wait,
  has_own_queue: Bool,
  naming: Naming,
  named_one_in: NamedOneIn,
  failed_before: Percent,
  seed: u64,
) {
  set_time_limit(120s)
  var advisor = Advisor<Text>.new(Options { allowed_failures })
  var rng = random.stream(seed, 0), store = random.stream(seed, 1)
  hot = List.filled_by(hot_keys, n => "hot {n}")
  queues: List<(Text, Duration)> = if has_own_queue { [(hot[0], wait)] } else { [] }
  past = Workload { keys: hot, operations: 300, wait, queues }
  _ = run(edit advisor, past, keys => by_chance(keys, F64(failed_before) / 100.0, edit rng))

  // The first stretch is for noticing the rush, which may take 256 named conflicts on each key.
  outcomes = [20 * 256 * hot_keys, 2000].map(operations => {
    run_naming_some(
      edit advisor,
      Workload { ..past, keys: hot + ["quiet"], operations },
      exposed => naming.conflicts(exposed, edit rng),
      () => store.below(named_one_in) == 0,
    )
  })

  // At most one operation in 20 begins a trial, which lasts until a conflict names the key.
  expect outcomes[1].failures <= 100 * named_one_in
  expect outcomes.all(outcome => outcome.listing("quiet") == 0)
}
