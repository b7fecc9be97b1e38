// Finds groups at the limits that docs/limits.md gives for `max_partners`.
import contention { Advisor, Options, Report }
import random

import ./helpers/reports { failed, tried }

type Several = Int where 2 <= it <= 40
type Few = Int where 0 <= it <= 20

fn numbers(count: Size) -> List<Int> { List.filled_by(count, n => n) }

test "any number of keys that each conflict names are one group, with two partners or more" (
  size: Several,
  max_partners: Several,
  bystanders: Few,
  seed: u64,
) {
  var advisor = Advisor<Int>.new(Options { max_partners }), rng = random.new(seed)
  group = numbers(size)

  // Some have failed alone, so they don't all weigh the same.
  for key in rng.sample(group, size / 2) { advisor.record(failed([key])) }
  for _ in 0..3 {
    keys = rng.sample(numbers(size + bystanders), size + bystanders)
    advisor.record(tried(keys, conflicts: keys.filter(key => key < size)))
  }

  expect advisor.groups() == [group]
}

test "keys that always fail together stay one group, though each has a queue of its own" {
  var advisor = Advisor<Int>.new(), rng = random.new(1)
  group = numbers(200)
  for _ in 0..20 {
    advisor.record(failed(group))
    advisor.record(tried(group))
    for key in group {
      advisor.record(Report { ..tried([key]), reserved: [key], waited: rng.below(20) * 1us })
    }
  }

  // Each one's share of the lost work is too small to count by itself.
  expect advisor.groups().map(found => found.size) == [200]
  expect advisor.plan(group, failures: 0) == group
}

// An attempt that gets through, and reserves some of the keys that it uses.
fn any_success(group: [Int], edit rng: random.Rng) -> Report<Int> {
  keys = rng.sample(group, rng.between(1, 2))
  reserved = keys.filter(_ => rng.chance(0.5))
  Report { keys, reserved, duration: rng.below(1000) * 1ms, waited: rng.below(1000) * 1ms }
}

test "nothing that happens between their conflicts parts keys that each conflict names" (
  size: Several,
  max_partners: Several,
  between: u8,
  seed: u64,
) {
  var advisor = Advisor<Int>.new(Options { max_partners }), rng = random.new(seed)
  group = numbers(size).map(n => 1000 * n)
  for key in rng.sample(group, size / 2) { advisor.record(failed([key])) }
  for round in 1..=30 {
    // Keys that are never seen again may be named too, and they sort among the group's.
    strays = group.filter(_ => round > 1 and rng.chance(0.3)).map(key => key + round)
    advisor.record(failed(group + strays))
    if round >= 3 { expect advisor.groups() == [group] }

    for _ in 0..between { advisor.record(any_success(group, edit rng)) }
  }
}

test "keys that are named one at a time are one group, if there's room for each one's partners" (
  size: Several,
  spare: Few,
  bystanders: Few,
  seed: u64,
) {
  var advisor = Advisor<Int>.new(Options { max_partners: size - 1 + spare }), rng = random.new(seed)

  // In the first round, a key that hasn't failed yet looks like a bystander.
  for _ in 0..4 {
    for key in rng.sample(numbers(size), size) {
      advisor.record(tried(rng.sample(numbers(size + bystanders), size + bystanders), conflicts: [
        key,
      ]))
    }
  }

  expect advisor.groups() == [numbers(size)]
}

test "a small group is found whole, though its operations use many keys that never fail" {
  var advisor = Advisor<Int>.new()
  group: List<Int> = [100, 101, 102, 103]
  keys = numbers(20) + group

  // The store names the first key that's in the way, so each only shows once those before it are
  // reserved.
  for _ in 0..3 {
    for key in group {
      for _ in 0..10 { advisor.record(tried(keys, conflicts: [key])) }
    }
  }

  expect advisor.groups() == [group]
}

test "a group that has room is found within 18 conflicts on each key, in whatever order they began" (
  size: Several,
  spare: Few,
  bystanders: Few,
  earlier: List<(u8, Few)>,
  seed: u64,
) {
  var advisor = Advisor<Int>.new(Options { max_partners: size - 1 + spare }), rng = random.new(seed)
  keys = rng.sample(numbers(size + bystanders), size + bystanders)
  group = keys[..size]
  for (which, times) in earlier.first_items(50) {
    for _ in 0..times {
      advisor.record(tried(keys, conflicts: [group[Int(which) % size]]))
    }
  }

  // The first round only makes sure that each key is tracked.
  for _ in 0..=18 {
    for key in rng.sample(group, size) { advisor.record(tried(keys, conflicts: [key])) }
  }

  expect advisor.groups() == [group.sorted()]
}

test "a partner keeps its place among passing keys, until its own conflicts show" {
  var advisor = Advisor<Int>.new()
  for round in 1..=20 {
    passing = numbers(10).map(n => 100 * round + n)
    advisor.record(tried([0, 1] + passing, conflicts: [0]))
  }

  for _ in 0..3 { advisor.record(tried([0, 1], conflicts: [1])) }
  expect advisor.groups() == [[0, 1]]
}

test "with one partner a group is only a pair, and with none there are no groups" {
  max_partners = each(0, 1)
  var advisor = Advisor<Int>.new(Options { max_partners })
  for _ in 0..20 { advisor.record(failed(numbers(6))) }
  expect advisor.groups().map(group => group.size) == List.filled(max_partners, 2)

  // Keys in a rush are weighed together whatever their links, so all six are still reserved.
  expect advisor.plan(numbers(6), failures: 0) == numbers(6)
}
