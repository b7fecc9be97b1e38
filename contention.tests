test "a new advisor is optimistic" {
  expect Advisor<Text>.new().plan(["b", "a"], failures: 0).is_empty()
}

test "all keys are reserved from the allowed number of failures on, in order and once each" {
  advisor = Advisor<Text>.new(Options { allowed_failures: 2 })
  keys: List<Text> = ["pear", "apple", "pear", "fig"]
  expect advisor.plan(keys, failures: 1).is_empty()
  expect advisor.plan(keys, failures: each(2, 3, 1000)) == ["apple", "fig", "pear"]
}

test "with no failures allowed, even a first attempt reserves everything" {
  advisor = Advisor<Int>.new(Options { allowed_failures: 0 })
  expect advisor.plan([10, -1, 9], failures: 0) == [-1, 9, 10]
  expect advisor.plan([], failures: 0).is_empty()
}

test "a key can be a tuple, such as a table and a row" {
  advisor = Advisor<(Text, Int)>.new()
  keys: List<(Text, Int)> = [("users", 2), ("orders", 7), ("users", 1)]
  expect advisor.plan(keys, failures: 3) == [("orders", 7), ("users", 1), ("users", 2)]
}
