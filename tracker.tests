import random

test "a newcomer inherits nothing from the keys that it replaces" {
  var tracker = Tracker<Text, Int>.new(3)
  tracker.admit("light", 1ms, 1)
  tracker.admit("middle", 2ms, 2)
  tracker.admit("heavy", 9ms, 3)
  tracker.admit("new", 1ms, 4)
  expect tracker.entries.keys() == ["heavy", "new"]
  expect tracker.entries["heavy"] == Entry<Int> { weight: 7ms, value: 3 }
  expect tracker.entries["new"] == Entry<Int> { weight: 1ms, value: 4 }
}

test "a key that's already tracked keeps its value, and evicts nobody" {
  var tracker = Tracker<Text, Int>.new(2)
  tracker.admit("a", 1ms, 1)
  tracker.admit("b", 1ms, 2)
  tracker.admit("a", 1ms, 3)
  expect tracker.get("a") == 1 and tracker.get("b") == 2
}

test "a full table makes room even if all its weights tie" {
  capacity = each(1, 2, 5)
  var tracker = Tracker<Int, Int>.new(capacity)
  for key in 0..20 {
    tracker.admit(key, 1ms, 0)
    expect tracker.entries.has(key) and tracker.entries.size <= capacity
  }
}

type SmallCapacity = Int where 1 <= it <= 12

test "a key with more than 2 / capacity of the weight is never lost" (
  capacity: SmallCapacity,
  seed: u64,
) {
  var tracker = Tracker<Int, Int>.new(capacity), totals = Map<Int, Int>(), rng = random.new(seed)
  for _ in 0..200 {
    key = if rng.chance(0.4) { rng.below(2) } else { rng.below(100) }
    micros = rng.between(1, 50)
    tracker.admit(key, micros * 1us, 0)
    totals.get_or_insert(key, 0) += micros

    all = totals.values().sum()
    for other, total in totals {
      weight = tracker.entries.get(other)?.weight else 0s
      expect 0 <= (total - weight.micros()) * capacity <= 2 * all
    }
  }
}
