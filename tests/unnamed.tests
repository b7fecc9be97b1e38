// Runs operations that follow the advice, with a store that only sometimes says which key failed.
import contention { Advisor }

import ./rush { Workload, all_but_quiet, run_naming_some }

test "a rush is reserved though only some of its conflicts name the key" {
  (named_one_in, most_failures) = each((2, 100), (10, 200))
  load = Workload { keys: ["hot", "quiet"], wait: each(400ms, 1h) }
  var advisor = Advisor<Text>.new(), conflicts = 0
  for is_late in [false, true] {
    outcome = run_naming_some(edit advisor, load, all_but_quiet, () => {
      conflicts += 1
      (conflicts - 1) % named_one_in == 0
    })

    if is_late {
      expect outcome.failures <= most_failures and outcome.listing("hot") >= 900
    }

    expect outcome.listing("quiet") == 0
  }
}

test "nothing is learned from a store that never names a key" {
  var advisor = Advisor<Text>.new()
  load = Workload { keys: ["hot", "quiet"], operations: 1 }
  for _ in 0..2000 {
    expect run_naming_some(edit advisor, load, all_but_quiet, () => false).failures == 3
    expect advisor.most_contended().is_empty()
    expect advisor.plan(load.keys, failures: 3) == ["hot", "quiet"]
  }
}
