// Runs operations that follow the advice, one after another, on keys whose attempts keep failing.
import contention { Access, Advisor, Options, Ratio }
import random

import ./helpers/ranges { Failures, HotKeys, Percent, Wait }
import ./helpers/workload { Naming, Workload, all_but_quiet, by_chance, run }

test "a key whose optimistic attempts all fail is reserved, however long its queue is" {
  var advisor = Advisor<Text>.new(Options { allowed_failures: each(3, 1, 10) })
  outcome = run(edit advisor, Workload { wait: each(400ms, 100ms, 5s, 1h) }, all_but_quiet)
  expect outcome.failures <= 100 and outcome.listing("hot") >= 900
}

test "keys that always fail together are reserved despite their queue, and a bystander isn't" {
  var advisor = Advisor<Text>.new()
  outcome = run(edit advisor, Workload { keys: ["a", "b", "quiet"] }, all_but_quiet)
  expect outcome.failures <= 100 and outcome.first_plans.count(plan => plan == ["a", "b"]) >= 900
  expect outcome.listing("quiet") == 0
}

test "a key with a long queue stays optimistic if only every third or tenth attempt fails" {
  (period, most_listed) = each((3, 100), (10, 0))
  var advisor = Advisor<Text>.new(), attempts = 0
  outcome = run(edit advisor, Workload {}, exposed => {
    attempts += 1
    if attempts % period == 0 { copy exposed } else { [] }
  })

  expect outcome.listing("hot") <= most_listed
}

test "a key is released when its rush is over, whether or not its queue is gone" {
  var advisor = Advisor<Text>.new()
  _ = run(edit advisor, Workload {}, all_but_quiet)
  calm = run(edit advisor, Workload { operations: 2000, wait: each(400ms, 0s) }, _ => [])
  expect calm.first_plans.last_items(1000).all(plan => plan.is_empty())
}

type Work = Duration where 0s <= it <= 1h

// What the advisor saw of the keys before the rush.
type Past = nothing | calm | mixed

test "no queue sends operations into retries that are sure to fail" (
  allowed_failures: Failures,
  wait_weight: Ratio,
  access: Access,
  hot_keys: HotKeys,
  work: Work,
  wait: Wait,
  naming: Naming,
  past: Past,
  seed: u64,
) {
  var advisor = Advisor<Text>.new(Options { allowed_failures, wait_weight }), rng = random.new(seed)
  hot = List.filled_by(hot_keys, n => "hot {n}")
  load = Workload { keys: hot + ["quiet"], access, operations: 300, work, wait }
  if past != :nothing {
    chance = if past == :calm { 0.02 } else { 0.4 }
    _ = run(edit advisor, Workload { ..load, keys: hot }, keys => by_chance(keys, chance, edit rng))
  }

  // The advisor gets one stretch to notice the rush, and is judged on the next. Keys that used to
  // get through may pass off 256 conflicts as a burst, and that's for each if they're named singly.
  // With a short queue they're mostly reserved meanwhile, so it takes many operations to get there.
  runs = if naming == :all_of_them { 1 } else { hot_keys }
  operations = load.operations + if past == :nothing { 0 } else { 20 * 256 * runs }
  noticing = Workload { ..load, operations }
  early = run(edit advisor, noticing, exposed => naming.conflicts(exposed, edit rng))
  expect early.failures <= runs * (256 + operations / 50)

  rush = run(edit advisor, load, exposed => naming.conflicts(exposed, edit rng))
  expect rush.failures <= 30 and rush.first_plans.count(plan => plan == hot) >= 270
  expect rush.listing("quiet") == 0
}

test "a rush is noticed within 256 conflicts, whatever came before it" (
  past: List<(Bool, u8)>,
  allowed_failures: Failures,
  wait: Wait,
) {
  var advisor = Advisor<Text>.new(Options { allowed_failures })
  for (is_burst, operations) in past {
    _ = run(edit advisor, Workload { operations, wait }, keys => keys.filter(_ => is_burst))
  }

  // The rest are the trials, which are fewer than one in 50 operations.
  expect run(edit advisor, Workload { wait }, all_but_quiet).failures <= 256 + 20
}

test "a rush is reserved though an attempt gets through now and then" {
  var advisor = Advisor<Text>.new(), rng = random.new(each(1, 2, 3))
  _ = run(edit advisor, Workload {}, keys => by_chance(keys, 0.1, edit rng))
  load = Workload { operations: 5000, wait: 1h }
  rush = run(edit advisor, load, keys => by_chance(keys, 0.97, edit rng))
  expect rush.listing("hot") >= 4500
}

test "a partner's queue doesn't keep keys whose attempts all fail from being reserved" (
  wait: Wait,
) {
  // There are so many that each one's share of the lost work is too small to count by itself.
  hot = List.filled_by(30, n => "hot {n}")
  load = Workload { keys: hot + ["warm"], operations: 1, wait }
  var advisor = Advisor<Text>.new(), attempts = 0, reserved_at_once = 0
  for _ in 0..300 {
    outcome = run(edit advisor, load, exposed => {
      attempts += 1
      exposed.filter(key => key != "warm" or attempts % 3 == 0)
    })

    if hot.all(key => outcome.listing(key) == 1) { reserved_at_once += 1 }

    // Other operations get past the partner, so its own queue is worth avoiding.
    _ = run(edit advisor, Workload { ..load, keys: ["warm"] }, _ => [])
  }

  expect reserved_at_once >= 270
}

test "keys that take turns to fail every attempt are reserved, even if they outnumber max_partners" {
  var advisor = Advisor<Text>.new(), rng = random.new(1)
  load = Workload { keys: List.filled_by(24, n => "hot {n}"), operations: 300, wait: 1h }
  _ = run(edit advisor, load, exposed => rng.sample(exposed, 1))
  rush = run(edit advisor, load, exposed => rng.sample(exposed, 1))
  expect rush.first_plans.count(plan => plan.size == 24) >= 270
}

test "a hundred keys that take turns to fail every attempt are reserved" {
  var advisor = Advisor<Text>.new(), rng = random.new(1)
  naming: Naming = each(:any_one, :the_first)
  hot = List.filled_by(100, n => "hot {n}")
  load = Workload { keys: hot, operations: 1500, wait: each(400ms, 0s) }
  _ = run(edit advisor, load, exposed => naming.conflicts(exposed, edit rng))

  later = Workload { ..load, operations: 300 }
  rush = run(edit advisor, later, exposed => naming.conflicts(exposed, edit rng))
  expect rush.failures <= 30 and rush.first_plans.count(plan => plan.size == 100) >= 270
}

type ManyKeys = Int where 1 <= it <= 32

test "trials stay occasional, however many of an operation's keys are in a rush" (
  hot_keys: ManyKeys,
  allowed_failures: Failures,
  wait: Wait,
  naming: Naming,
  is_staggered: Bool,
  seed: u64,
) {
  set_time_limit(120s)
  var advisor = Advisor<Text>.new(Options { allowed_failures }), rng = random.new(seed)
  hot = List.filled_by(hot_keys, n => "hot {n}")

  // Keys that were first used apart don't come up for their trials together.
  for key in hot.filter(_ => is_staggered) {
    _ = run(edit advisor, Workload { keys: [key], operations: rng.below(128), wait }, all_but_quiet)
  }

  // Each key needs its own run of 16 conflicts. Beyond those, one operation in 25 may fail.
  load = Workload { keys: hot, operations: 2500, wait }
  rush = run(edit advisor, load, exposed => naming.conflicts(exposed, edit rng))
  expect rush.failures <= 16 * hot_keys + 100
}

test "keys that have cooled are released, however many were in the rush with them" {
  var advisor = Advisor<Text>.new(), rng = random.new(1)
  hot = List.filled_by(20, n => "hot {n}")
  load = Workload { keys: hot, wait: each(400ms, 1h) }
  _ = run(edit advisor, load, exposed => rng.sample(exposed, 1))

  // One that cools alone may have to wait 100 operations for each of the others.
  (cooled, operations) = each((1, 2000), (20, 1000))
  still_hot = hot[cooled..]
  later = run(edit advisor, Workload { ..load, operations: operations + 300 }, exposed => {
    rng.sample(exposed.filter(key => still_hot.has(key)), 1)
  })

  // Reserving has its trials too.
  expect later.first_plans.last_items(300).count(plan => plan.any(key => not still_hot.has(key)))
    <= 15
}

test "a key that has cooled is released, though its partner is still in a rush" {
  var advisor = Advisor<Text>.new()
  load = Workload { keys: ["a", "b"], wait: each(400ms, 1h) }
  _ = run(edit advisor, load, all_but_quiet)
  _ = run(edit advisor, load, exposed => exposed.filter(key => key == "a"))
  later = run(edit advisor, load, exposed => exposed.filter(key => key == "a"))
  expect later.listing("a") >= 900 and later.listing("b") == 0
}

test "a key with a long queue stays optimistic if most attempts get through, even after bad luck" {
  var advisor = Advisor<Text>.new(Options { allowed_failures: each(1, 3, 10) })
  var rng = random.new(1), attempts = 0
  unlucky = each(0, 3, 10)
  outcome = run(edit advisor, Workload { wait: each(5s, 1h) }, exposed => {
    attempts += 1
    by_chance(exposed, if attempts <= unlucky { 1.0 } else { 0.4 }, edit rng)
  })

  expect outcome.listing("hot") <= 100
}

test "a key is reserved exactly when the costs that a user reads say so" (
  allowed_failures: Failures,
  failing: Percent,
  wait: Wait,
  seed: u64,
) {
  var advisor = Advisor<Text>.new(Options { allowed_failures }), rng = random.new(seed)
  chance = F64(failing) / 100.0
  for _ in 0..300 {
    _ = run(
      edit advisor,
      Workload { operations: 1, wait },
      keys => by_chance(keys, chance, edit rng),
    )
    stats = advisor.stats("hot") else continue

    // Halving rounds the count of attempts down, so their mean may be a little over 10 ms.
    saving = stats.retry_cost - stats.reserve_cost
    if saving < 0.00199 { expect advisor.plan(["hot"], failures: 0).is_empty() }
    if saving > 0.0021 { expect advisor.plan(["hot"], failures: 0) == ["hot"] }
  }
}
