// Runs workers who read one key quickly and sometimes write it slowly.
import contention { Advisor }

import ./helpers/shop { Day, Job, run_shop }

const quick_read = Job { access: :reading, shortest: 800, longest: 1200 }
const slow_write = Job { access: :writing, shortest: 800, longest: 1200, tick: 10us }

// Has 16 workers share 20,000 operations, and returns the work that they lost.
fn work_lost(tells_reads: Bool, seed: u64) -> Duration {
  day = Day { workers: 16, seed, tells_reads, operations: 20_000 }
  totals = run_shop(Advisor.new(), day, (_, edit rng) => {
    if rng.chance(0.05) { slow_write } else { quick_read }
  })

  expect totals.reads + totals.writes == 20_000
  totals.lost
}

test "quick readers and slow writers of one key all finish, and lose little work" {
  expect work_lost(tells_reads: true, seed: each(1, 2, 3, 4, 5, 6, 7, 8)) < 8s
}

test "the same workers lose over 30 s if the readers count as writers" {
  expect work_lost(tells_reads: false, seed: each(1, 2)) > 30s
}
