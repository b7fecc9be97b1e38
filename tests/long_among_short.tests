// Runs long operations that always fail on a key, among short ones that get through.
import contention { Access, Advisor, Options }
import random

import ./helpers/ranges { Percent, Wait }
import ./helpers/workload { Workload, all_but_quiet, by_chance, run }

// Returns the attempts that failed, and the short operations that queued.
fn long_among_short(
  has_advisor_each: Bool,
  long_access: Access = :writing,
  short_access: Access = :writing,
) -> (Int, Int) {
  long = Workload { keys: ["stock"], access: long_access, operations: 1, work: 100ms }
  short = Workload { keys: ["stock"], access: short_access, operations: 9, work: 1ms }
  var advisors = List.filled(2, Advisor<Text>.new()), failures = 0, queued = 0
  for _ in 0..1000 {
    queued += run(edit advisors[0], short, _ => []).listing("stock")
    failures += run(edit advisors[Int(has_advisor_each)], long, all_but_quiet).failures
  }

  (failures, queued)
}

test "with an advisor for each kind, long operations are reserved and short ones never queue" {
  (failures, queued) = long_among_short(has_advisor_each: true)
  expect failures <= 100 and queued == 0
}

test "one advisor judges kinds that use a key alike together, so long ones use up their failures" {
  access = each(Access.all)
  expect long_among_short(has_advisor_each: false, long_access: access, short_access: access).0
    == 2999
}

test "one advisor tells long writers from short readers, and long readers from short writers" {
  (long_access, short_access): (Access, Access) = each((:writing, :reading), (:reading, :writing))
  (failures, queued) =
    long_among_short(has_advisor_each: false, long_access: long_access, short_access: short_access)
  expect failures <= 100 and queued == 0
}

// So whatever the other tests show for a key's writers holds for its readers too.
test "among the other sort, a key's readers or writers get the advice that writers would get alone" (
  is_reading: Bool,
  own_wait: Wait,
  other_wait: Wait,
  spells: List<(Percent, Percent, u8)>,
  seed: u64,
) {
  (access, other_access): (Access, Access) = if is_reading {
    (:reading, :writing)
  } else {
    (:writing, :reading)
  }

  writers = Workload { operations: 1, wait: own_wait }
  own = Workload { ..writers, access }
  others = Workload { access: other_access, operations: 1, work: 1s, wait: other_wait }

  // No half-life ends, since the others' reports would bring it sooner.
  var alone = Advisor<Text>.new(Options { half_life: Int.max_value() }), mixed = copy alone
  var alone_store = random.new(seed), mixed_store = random.new(seed), rng = random.stream(seed, 1)

  // Both track the key from the start, or the others might be the first to name it.
  alone.record(writers.report([], ["hot"]))
  mixed.record(own.report([], ["hot"]))
  for (own_failing, others_failing, operations) in spells.first_items(8) {
    chance = F64(own_failing) / 100.0
    for _ in 0..operations {
      _ = run(edit mixed, others, keys => by_chance(keys, F64(others_failing) / 100.0, edit rng))
      expect run(edit mixed, own, keys => by_chance(keys, chance, edit mixed_store))
        == run(edit alone, writers, keys => by_chance(keys, chance, edit alone_store))
      expect mixed.stats_for("hot", access) == alone.stats("hot")
    }
  }
}
