// Runs long operations that always fail on a key, among short ones that get through.
import contention { Advisor }

import ./rush { Workload, all_but_quiet, run }

// Returns the attempts that failed, and the short operations that queued.
fn long_among_short(has_advisor_each: Bool) -> (Int, Int) {
  long = Workload { keys: ["stock"], operations: 1, work: 100ms }
  short = Workload { keys: ["stock"], operations: 9, work: 1ms }
  var advisors = List.filled(2, Advisor<Text>.new()), failures = 0, queued = 0
  for _ in 0..1000 {
    queued += run(edit advisors[0], short, _ => []).listing("stock")
    failures += run(edit advisors[Int(has_advisor_each)], long, all_but_quiet).failures
  }

  (failures, queued)
}

test "with an advisor for each kind, long operations are reserved and short ones never queue" {
  (failures, queued) = long_among_short(has_advisor_each: true)
  expect failures <= 100 and queued == 0
}

test "one advisor judges both kinds together, so the long ones use up their failures" {
  expect long_among_short(has_advisor_each: false).0 == 2999
}
