import ./tests/helpers/reports { failed, queued, tried }

test "a new advisor is optimistic" {
  expect Advisor<Text>.new().plan(["b", "a"], failures: 0).is_empty()
}

test "all keys are reserved from the allowed number of failures on, in order and once each" {
  advisor = Advisor<Text>.new(Options { allowed_failures: 2 })
  keys: List<Text> = ["pear", "apple", "pear", "fig"]
  expect advisor.plan(keys, failures: 1).is_empty()
  expect advisor.plan(keys, failures: each(2, 3, 1000)) == ["apple", "fig", "pear"]
}

test "with no failures allowed, even a first attempt reserves everything" {
  advisor = Advisor<Int>.new(Options { allowed_failures: 0 })
  expect advisor.plan([10, -1, 9], failures: 0) == [-1, 9, 10]
  expect advisor.plan([], failures: 0).is_empty()
}

test "a key can be a tuple, such as a table and a row" {
  advisor = Advisor<(Text, Int)>.new()
  keys: List<(Text, Int)> = [("users", 2), ("orders", 7), ("users", 1)]
  expect advisor.plan(keys, failures: 3) == [("orders", 7), ("users", 1), ("users", 2)]
}

fn Advisor.repeat(edit self, times: Int, report: Report<K>) {
  for _ in 0..times { @record(report) }
}

test "only the key that a conflict names is blamed" {
  var advisor = Advisor<Text>.new()
  advisor.record(tried(["b"], conflicts: ["b"]))
  advisor.repeat(5, tried(["a", "b", "c"], conflicts: ["a"]))
  expect advisor.stats("a") is some(a) and a.conflicts == 5 and a.lost == 50ms
  expect advisor.stats("b") is some(b) and b.attempts == 6 and b.conflicts == 1 and b.lost == 10ms
  expect advisor.stats("c") is none
  expect advisor.most_contended() == ["a", "b"]
}

test "keys that one conflict names share its lost work, and repeats count once" {
  var advisor = Advisor<Text>.new()
  advisor.record(tried(["b", "a", "a"], conflicts: ["b", "a", "b"]))
  expect advisor.stats(each("a", "b")) is some(stats)
    and stats.attempts == 1
    and stats.conflicts == 1
    and stats.lost == 5ms
  expect advisor.most_contended() == ["a", "b"]
}

test "waiting is shared by the reserved keys that are tracked" {
  var advisor = Advisor<Text>.new()
  advisor.record(tried(["a", "b", "c"], conflicts: ["a", "b", "c"]))
  advisor.record(Report { ..queued(["b", "c", "quiet"], 8ms), keys: ["a", "b", "c", "quiet"] })
  expect advisor.stats("a")?.waited == 0s
  expect advisor.stats("b")?.waited == 4ms and advisor.stats("c")?.waited == 4ms
  expect advisor.most_contended() == ["b", "c", "a"]
}

test "each tracked key is charged its own waiting if a report gives it, and else an equal share" {
  (waited_for, for_a, for_b): (List<(Text, Duration)>, Duration, Duration) = each(
    ([("a", 400ms), ("c", 50ms)], 400ms, 0s),
    ([], 225ms, 225ms),
    ([("b", 1ms), ("a", 400ms), ("b", 2ms)], 400ms, 3ms),
    ([("c", 450ms)], 0s, 0s),
    ([("a", 0s)], 0s, 0s),
  )

  var advisor = Advisor<Text>.new()
  advisor.record(tried(["a", "b", "c"], conflicts: ["a", "b"]))
  advisor.record(Report { ..queued(["a", "b", "c"], 450ms), waited_for })
  expect advisor.stats("a")?.waited == for_a and advisor.stats("b")?.waited == for_b
  expect advisor.stats("c") is none
}

test "a conflict with no known key only counts for the keys that were reserved" {
  var advisor = Advisor<Text>.new()
  marked = Report { ..tried(["a", "b"]), has_unnamed_conflict: true }
  advisor.record(tried(["a", "b"], conflicts: ["a"]))
  first = advisor.stats("a") else panic("a has had a conflict")
  expect (first.attempts, first.conflicts, first.lost) == (1, 1, 10ms)

  advisor.record(marked)
  expect advisor.stats("a") == first

  advisor.record(Report { ..marked, reserved: ["a"], waited: 400ms })
  expect advisor.stats("a") is some(third)
    and (third.attempts, third.conflicts, third.lost, third.waited) == (2, 1, 10ms, 400ms)

  // The mark changes nothing if a key is named too.
  advisor.record(Report { ..marked, conflicts: ["a"] })
  expect advisor.stats("a") is some(fourth)
    and (fourth.attempts, fourth.conflicts, fourth.lost) == (3, 2, 20ms)
  expect advisor.most_contended() == ["a"]
}

test "a conflict with no known key still counts toward the half-life" {
  var advisor = Advisor<Text>.new(Options { half_life: 8 })
  advisor.repeat(4, tried(["a"], conflicts: ["a"]))
  advisor.repeat(4, Report { ..tried(["a"]), has_unnamed_conflict: true })
  expect advisor.stats("a")?.lost == 40ms
  advisor.record(Report { ..tried(["a"]), has_unnamed_conflict: true })
  expect advisor.stats("a")?.lost == 20ms
}

test "a bad report is refused, and changes nothing" {
  var advisor = Advisor<Text>.new()
  conflict = tried(["a"], conflicts: ["a"])
  expect advisor.record(Report { ..conflict, duration: -1us }) fails :negative_time
  expect advisor.record(Report { ..conflict, waited: -1us }) fails :negative_time
  expect advisor.record(Report { ..conflict, reserved: ["A"] }) fails :reserved_unused_key
  expect advisor.record(tried(["a"], conflicts: ["a", "A"])) fails :conflict_on_unused_key
  expect advisor.most_contended().is_empty()
}

test "a report with several faults is refused for the first" {
  var advisor = Advisor<Text>.new()
  var report = Report<Text> {
    keys: ["a"],
    reserved: ["a"],
    duration: -1us,
    held_shared: ["b"],
    conflicts: ["c"],
    waited_for: [("d", 1ms), ("a", -1ms)],
  }

  expect advisor.record(report) fails :negative_time
  report.duration = 10ms
  expect advisor.record(report) fails :reserved_unused_key
  report.held_shared.clear()
  expect advisor.record(report) fails :conflict_on_unused_key
  report.conflicts.clear()
  expect advisor.record(report) fails :wait_for_unreserved_key
  report.waited_for.reverse()
  expect advisor.record(report) fails :negative_time
  expect advisor.most_contended().is_empty()
}

test "a negative time for a key is refused, and so is a time for one that wasn't reserved" {
  var advisor = Advisor<Text>.new()
  success = queued(["a", "b", "c"], 450ms)
  advisor.record(tried(["a", "b", "c"], conflicts: ["a", "b"]))
  advisor.record(Report { ..success, waited_for: each([("a", 400ms), ("c", 50ms)], []) })
  before = success.keys.map(key => advisor.stats(key))

  negative: List<(Text, Duration)> = each([("a", -1ms)], [("c", -1us)], [("a", 5ms), ("a", -1ms)])
  expect advisor.record(Report { ..success, waited_for: negative }) fails :negative_time
  expect advisor.record(Report {
    ..success,
    waited: -1us,
    waited_for: [("a", 1ms)],
  }) fails :negative_time

  stray = Report {
    ..success,
    reserved: ["a"],
    waited_for: [("a", 1ms), each(("b", 1ms), ("b", 0s), ("A", 1ms))],
  }

  expect advisor.record(stray) fails :wait_for_unreserved_key
  expect success.keys.map(key => advisor.stats(key)) == before
}

test "a key's times may add up to more than the longest Duration" {
  var advisor = Advisor<Text>.new()
  longest = Duration.from_ms(Int.max_value())
  advisor.record(tried(["a"], conflicts: ["a"]))
  advisor.record(Report { ..queued(["a"], 0s), waited_for: List.filled(20, ("a", longest)) })
  expect advisor.stats("a")?.waited == longest
}

test "a hot key stays tracked while thousands of others have a conflict each" {
  var advisor = Advisor<Text>.new(Options { capacity: 16 })
  for n in 0..3000 {
    key = if n % 5 == 0 { "hot" } else { "key {n}" }
    advisor.record(tried([key], conflicts: [key]))
    expect advisor.most_contended().size <= 16 and advisor.stats("hot") is not none
  }

  expect advisor.most_contended()[0] == "hot"
}

test "keys that tie are forgotten together" {
  (named, tracked): (List<Text>, List<Text>) = each(
    (["a", "b", "c", "d"], ["a", "b", "c", "d"]),
    (["a", "b", "c", "d", "e"], ["e"]),
    (["e", "d", "c", "b", "a"], ["a"]),
  )

  var advisor = Advisor<Text>.new(Options { capacity: 4 })
  advisor.record(failed(named))
  expect advisor.most_contended() == tracked
}

test "a key is reserved after its third conflict in a row, and its bystanders aren't" {
  var advisor = Advisor<Text>.new()
  keys: List<Text> = ["quiet", "hot", "hot"]
  advisor.repeat(2, tried(keys, conflicts: ["hot"]))
  expect advisor.plan(keys, failures: 0).is_empty()
  advisor.record(tried(keys, conflicts: ["hot"]))
  expect advisor.plan(keys, failures: 0) == ["hot"]
  expect advisor.plan(["quiet"], failures: 0).is_empty()
}

test "a busy key whose conflicts are rare stays optimistic" {
  var advisor = Advisor<Text>.new()
  for _ in 0..100 {
    advisor.record(tried(["a"], conflicts: ["a"]))
    expect advisor.plan(["a"], failures: 0).is_empty()
    advisor.repeat(9, tried(["a"]))
  }
}

test "rare conflicts do matter if they throw away long work" {
  var advisor = Advisor<Text>.new()
  advisor.record(Report { ..tried(["a"], conflicts: ["a"]), duration: 1s })
  advisor.repeat(99, tried(["a"]))
  expect advisor.plan(["a"], failures: 0) == ["a"]
}

// Retrying has lost 200 ms for 8 operations, and 28 more have each queued for `waited`. Half of the
// latest 16 optimistic attempts failed, so one operation in 8 would fail three times, and queue.
fn after_trying_both(waited: Duration, options: Options = Options {}) -> Advisor<Text> {
  var advisor = Advisor<Text>.new(options)
  advisor.repeat(20, tried(["a"], conflicts: ["a"]))
  advisor.repeat(8, tried(["a"]))
  advisor.repeat(28, queued(["a"], waited))
  advisor
}

test "the costs are what each choice has cost for each operation that got through" {
  stats = after_trying_both(20ms).stats("a") else panic("a has had conflicts")
  expect stats.retry_cost.is_near(0.200 / (8.0 + 12.0), 1e-9)
  expect stats.reserve_cost.is_near(7.0 / 8.0 * 0.5 * 0.560 / (28.0 + 12.0), 1e-9)
}

test "a key is only reserved while its queue costs clearly less than its retries" {
  expect after_trying_both(26ms).plan(["a"], failures: 0) == ["a"]
  expect after_trying_both(27ms).plan(["a"], failures: 0).is_empty()
  expect after_trying_both(27ms, Options { min_saving: 0.0 }).plan(["a"], failures: 0) == ["a"]
  expect after_trying_both(1h, Options { wait_weight: 0.0 }).plan(["a"], failures: 0) == ["a"]
  expect after_trying_both(1h).plan(["a"], failures: 3) == ["a"]
}

test "a queue counts against reserving only as far as retrying would avoid it" {
  (allowed_failures, avoided) = each((0, 0.0), (1, 0.5), (2, 0.75), (1_000_000_000, 1.0))
  advisor = after_trying_both(1s, Options { allowed_failures })
  expect advisor.stats("a") is some(a) and a.reserve_cost.is_near(avoided * 0.5 * 28.0 / 40.0, 1e-9)
}

test "after 16 conflicts in a row no queue counts, until an optimistic attempt gets through" {
  var advisor = after_trying_both(Duration.from_ms(Int.max_value()))
  advisor.repeat(15, tried(["a"], conflicts: ["a"]))

  // A conflict on another key neither adds to the run nor ends it.
  advisor.record(tried(["a", "b"], conflicts: ["b"]))
  expect advisor.plan(["a"], failures: 0).is_empty()
  advisor.record(tried(["a"], conflicts: ["a"]))
  expect advisor.plan(["a"], failures: 0) == ["a"] and advisor.stats("a")?.reserve_cost == 0.0
  advisor.record(tried(["a"]))
  expect advisor.plan(["a"], failures: 0).is_empty()
}

test "each attempt that got through lets a burst be two conflicts longer, up to 255" {
  (got_through, longest_burst) = each((1, 15), (8, 15), (9, 17), (50, 99), (128, 255), (5000, 255))
  var advisor = Advisor<Text>.new(Options { allowed_failures: each(1, 3, 10) })
  advisor.record(tried(["a"], conflicts: ["a"]))
  advisor.repeat(got_through, tried(["a"]))

  // Neither a reserved attempt nor a conflict on another key changes how long a burst may be.
  for _ in 0..longest_burst {
    advisor.record(tried(["a"], conflicts: ["a"]))
    advisor.record(queued(["a"], 1h))
    advisor.record(tried(["a", "b"], conflicts: ["b"]))
    expect advisor.plan(["a"], failures: 0).is_empty()
  }

  advisor.record(tried(["a"], conflicts: ["a"]))
  expect advisor.plan(["a"], failures: 0) == ["a"] and advisor.stats("a")?.reserve_cost == 0.0
}

test "a rush outlasts its conflicts by 100 reserved attempts for each queue that it wasted" {
  var advisor = Advisor<Text>.new()
  others: List<Text> = ["b", "c", "d", "e", "f", "g", "h"]
  advisor.record(tried(others, conflicts: others))

  // These waste so little that their totals aren't kept for long.
  brief = Report { ..tried(["a"], conflicts: ["a"]), duration: 100us }
  advisor.repeat(15, brief)

  // Only the seven tracked keys count as queues.
  reserved = others + ["quiet"]
  advisor.record(Report { ..brief, keys: reserved + ["a"], reserved })
  advisor.repeat(699, queued(["a"], 1s))
  advisor.repeat(200, tried(["a", "b"], conflicts: ["b"]))
  expect advisor.stats("a") is some(a) and a.conflicts == 0 and a.reserve_cost == 0.0
  advisor.record(queued(["a"], 1s))
  expect advisor.stats("a") is some(due) and due.reserve_cost > 0.0
}

test "a burst counts as lost work, so a key with no queue is reserved for it" {
  var advisor = Advisor<Text>.new()
  advisor.record(tried(["a"], conflicts: ["a"]))
  advisor.repeat(128, tried(["a"]))
  advisor.repeat(32, tried(["a"], conflicts: ["a"]))
  advisor.repeat(32, queued(["a"], 0s))
  expect advisor.stats("a")?.lost == 330ms and advisor.plan(["a"], failures: 0) == ["a"]
}

test "a key that always fails is weighed once, however often a request repeats it" {
  var advisor = Advisor<Text>.new(Options { min_saving: 2.0 })
  advisor.repeat(16, tried(["a"], conflicts: ["a"]))
  expect advisor.plan(["a", "a", "a"], failures: 0).is_empty()
}

test "a key isn't kept reserved if that doesn't stop its conflicts" {
  var advisor = Advisor<Text>.new()
  advisor.repeat(5, tried(["a"], conflicts: ["a"]))
  advisor.repeat(5, Report { ..queued(["a"], 0s), conflicts: ["a"] })
  expect advisor.plan(["a"], failures: 0).is_empty()
}

test "a key that has cooled goes back to optimism, and stays there" {
  (workers, released_by) = each((3, 1000), (200, 11_000))
  var advisor = Advisor<Text>.new()
  advisor.repeat(workers, tried(["a"], conflicts: ["a"]))
  for n in 0..released_by + 1000 {
    reserved = advisor.plan(["a"], failures: 0)
    if n >= released_by { expect reserved.is_empty() }
    advisor.record(Report { ..tried(["a"]), reserved })
  }
}

test "a long quiet past doesn't hide a key that turns hot" {
  var advisor = Advisor<Text>.new()
  advisor.record(tried(["a"], conflicts: ["a"]))
  advisor.repeat(5000, tried(["a"]))
  advisor.repeat(50, tried(["a"], conflicts: ["a"]))
  expect advisor.plan(["a"], failures: 0) == ["a"]
}

test "work that's too quick or too slow to measure is still weighed" {
  var advisor = Advisor<Text>.new()
  duration = each(0s, 1us, Duration.from_ms(Int.max_value()))
  advisor.repeat(600, Report { ..tried(["a"], conflicts: ["a"]), duration })
  expect advisor.plan(["a"], failures: 0) == ["a"]
}

// With this, no key is listed, so no conflict goes against the advice and adds to a trial.
const never_listing = Options { min_saving: F64.max_value() }

test "what was seen counts half as much after each half-life" {
  var advisor = Advisor<Text>.new(Options { ..never_listing, half_life: 8 })
  advisor.repeat(8, tried(["a"], conflicts: ["a"]))
  expect advisor.stats("a")?.lost == 80ms
  advisor.repeat(8, tried(["b"]))
  expect advisor.stats("a")?.lost == 40ms and advisor.stats("a")?.conflicts == 4
  advisor.record(tried([]))
  expect advisor.stats("a")?.lost == 20ms
}

test "waiting counts half as much after each half-life" {
  var advisor = Advisor<Text>.new(Options { half_life: 8 })
  advisor.record(tried(["a"], conflicts: ["a"]))
  advisor.repeat(7, queued(["a"], 4ms))
  expect advisor.stats("a")?.waited == 28ms
  advisor.repeat(8, tried(["b"]))
  expect advisor.stats("a")?.waited == 14ms
  advisor.record(tried([]))
  expect advisor.stats("a")?.waited == 7ms
}

test "a half-life counts as 256 attempts' work toward the time that a trial is kept for" {
  var advisor = Advisor<Text>.new(Options { half_life: 10 })
  advisor.record(failed(["a"]))
  advisor.record(queued(["a"], 400ms))

  (reports, waited) = each((80, 400ms), (81, 200ms), (90, 200ms), (91, 100ms))
  advisor.repeat(reports - 2, tried(["b"]))
  expect advisor.stats("a")?.waited == waited
}

test "a trial goes by the costs, even if no failures are allowed and so every plan lists the key" {
  (half_life, conflicts, lost) = each((7, 3, 35ms), (8, 8, 80ms))
  var advisor = Advisor<Text>.new(Options { half_life, allowed_failures: each(3, 0) })
  advisor.repeat(half_life, failed(["a"]))
  advisor.record(tried(["b"]))
  expect advisor.stats("a") is some(a) and (a.conflicts, a.lost) == (conflicts, lost)
}

test "a busy key's totals are halved once they reach 256 attempts" {
  var advisor = Advisor<Text>.new(never_listing)
  advisor.repeat(56, tried(["a"], conflicts: ["a"]))
  advisor.repeat(200, queued(["a"], 1ms))
  expect advisor.stats("a") is some(full)
    and (full.attempts, full.conflicts, full.lost, full.waited) == (256, 56, 560ms, 200ms)

  advisor.record(tried(["a"]))
  expect advisor.stats("a") is some(half)
    and (half.attempts, half.conflicts, half.lost, half.waited) == (129, 28, 280ms, 100ms)
}

test "a queue that's long gone stops counting against reserving" {
  // The first fades by the half-life alone, and the second by the key's own attempts alone.
  // Its 28 s of waiting are kept for 1,400 s of work, and a half-life counts as 2.56 s of that.
  (half_life, kept_for) = each((100, 39_000), (1_000_000, 140_000))
  var advisor = after_trying_both(1s, Options { half_life })
  expect advisor.plan(["a"], failures: 0).is_empty()

  // Half of the attempts go on failing. That's no rush, so any queue would still count.
  for pairs in 0..kept_for / 2 + 1000 {
    if pairs < kept_for / 2 { expect advisor.plan(["a"], failures: 0).is_empty() }
    advisor.record(tried(["a"], conflicts: ["a"]))
    advisor.record(tried(["a"]))
  }

  expect advisor.plan(["a"], failures: 0) == ["a"]
}

test "a key that nobody uses any more is released, overtaken and then forgotten" {
  var advisor = Advisor<Text>.new(Options { half_life: 100 })

  // It's in steady use, so its conflicts are no trial.
  advisor.record(tried(["old"], conflicts: ["old"]))
  advisor.repeat(199, tried(["old"]))
  advisor.repeat(100, tried(["old"], conflicts: ["old"]))
  expect advisor.plan(["old"], failures: 0) == ["old"]
  advisor.repeat(700, tried(["other"]))
  advisor.record(tried(["new"], conflicts: ["new"]))
  expect advisor.plan(["old"], failures: 0).is_empty()
  expect advisor.most_contended() == ["new", "old"]
  advisor.repeat(2000, tried(["other"]))
  expect advisor.most_contended().is_empty()
}

test "a trial's conflicts are kept for 50 attempts each, for up to 1,000 workers" {
  (workers, kept_for) = each((10, 393), (1000, 48_903), (5000, 50_000))
  var advisor = Advisor<Text>.new(Options { half_life: 1_000_000 })

  // The first two don't turn the advice, and the later ones' own work counts toward the wait.
  advisor.repeat(workers, tried(["a"], conflicts: ["a"]))
  advisor.repeat(kept_for, queued(["a"], 0s))
  expect advisor.stats("a") is some(a) and a.conflicts >= min(workers, 32)
  advisor.repeat(800, queued(["a"], 0s))
  expect advisor.plan(["a"], failures: 0).is_empty()
}

test "operations that use up their failures soon show that a queue has gone" {
  var advisor = after_trying_both(1s)
  for _ in 0..300 {
    advisor.record(queued(["a"], 0s))
    for _ in 0..15 {
      advisor.record(tried(["a"], conflicts: ["a"]))
      advisor.record(tried(["a"]))
    }
  }

  expect advisor.plan(["a"], failures: 0) == ["a"]
}

test "a key that's queued for stays tracked, though reserving it has stopped its conflicts" {
  var advisor = Advisor<Text>.new(Options { capacity: 8, half_life: 100 })
  advisor.repeat(10, tried(["hot"], conflicts: ["hot"]))
  for n in 0..3000 {
    advisor.record(queued(["hot"], 20ms))
    advisor.record(tried(["key {n}"], conflicts: ["key {n}"]))
  }

  expect advisor.most_contended()[0] == "hot"
}

test "keys are grouped even if each conflict names only one of them" {
  var advisor = Advisor<Text>.new()
  for pair in List<List<Text>>.filled(3, ["y", "x"]) + List<List<Text>>.filled(3, ["b", "a"]) {
    for key in pair {
      advisor.record(tried(pair + ["bystander"], conflicts: [key]))
    }
  }

  expect advisor.groups() == [["a", "b"], ["x", "y"]]
}

test "a key that's used with everything is grouped with nothing" {
  var advisor = Advisor<Text>.new()
  for _ in 0..10 {
    for key in ["a", "b", "c"] {
      advisor.record(tried([key, "total"], conflicts: [key, "total"]))
    }
  }

  expect advisor.groups().is_empty()
}

test "keys that are only ruinous together are reserved together" {
  var advisor = Advisor<Text>.new()
  keys: List<Text> = ["d", "c", "b", "a"]
  for _ in 0..10 {
    for key in keys {
      advisor.record(tried(keys, conflicts: [key]))
      advisor.record(tried(keys))
    }
  }

  expect advisor.plan(keys + ["quiet"], failures: 0) == ["a", "b", "c", "d"]
  expect advisor.plan(["c", "a"], failures: 0) == ["a", "c"]
  expect advisor.plan(["a"], failures: 0).is_empty()
}

test "a partner with a long queue doesn't stop a hot key from being reserved" {
  var advisor = Advisor<Text>.new()
  advisor.repeat(20, tried(["a", "b"], conflicts: ["a", "b"]))
  advisor.repeat(20, queued(["b"], 1s))
  expect advisor.plan(["a", "b"], failures: 0) == ["a", "b"]

  // The partner's queue is only worth avoiding once attempts get past it.
  advisor.repeat(20, tried(["b"]))
  expect advisor.groups() == [["a", "b"]]
  expect advisor.plan(["a", "b"], failures: 0) == ["a"]
}

test "a partner is found if its conflicts only show once the first key is reserved" {
  var advisor = Advisor<Text>.new()
  advisor.repeat(20, tried(["a", "b"], conflicts: ["a"]))
  expect advisor.groups().is_empty() and advisor.plan(["a", "b"], failures: 0) == ["a"]
  advisor.repeat(3, Report { ..tried(["a", "b"], conflicts: ["b"]), reserved: ["a"] })
  expect advisor.groups() == [["a", "b"]] and advisor.plan(["b", "a"], failures: 0) == ["a", "b"]
}

test "a pair is found in operations that have more keys than max_partners" {
  var advisor = Advisor<Text>.new(Options { max_partners: 2 })
  keys = List.filled_by(50, n => "filler {n}") + ["x", "y"]
  for _ in 0..5 {
    for key in ["x", "y"] { advisor.record(tried(keys, conflicts: [key])) }
  }

  expect advisor.groups() == [["x", "y"]]
}

test "a key that lost much work long ago doesn't keep a partner's place" {
  var advisor = Advisor<Text>.new(Options { max_partners: 1, half_life: 100 })
  advisor.record(Report { ..tried(["old"], conflicts: ["old"]), duration: 1s })
  advisor.repeat(1000, tried(["other"]))
  for _ in 0..5 {
    for key in ["x", "y"] { advisor.record(tried(["old", "x", "y"], conflicts: [key])) }
  }

  expect advisor.stats("old") is not none and advisor.groups() == [["x", "y"]]
}

test "a group breaks up when its keys go separate ways, or fall quiet" {
  var advisor = Advisor<Text>.new(Options { half_life: 100 })
  advisor.repeat(20, tried(["a", "b"], conflicts: ["a", "b"]))
  expect advisor.groups() == [["a", "b"]]
  if each(true, false) {
    advisor.repeat(20, tried(["a"], conflicts: ["a"]))
  } else {
    advisor.repeat(300, tried(["a", "b"]))
  }

  expect advisor.groups().is_empty()
}

test "keys that always fail together form one group, even if they outnumber max_partners" {
  var advisor = Advisor<Text>.new()
  keys = List.filled_by(200, n => "key {n.zero_pad(3)}")
  for _ in 0..10 {
    advisor.record(tried(keys, conflicts: keys))
    advisor.record(tried(keys))
  }

  expect advisor.groups() == [keys] and advisor.plan(keys, failures: 0) == keys
}

test "a refusal says what's wrong with the report" {
  expect "{BadReport.negative_time}".contains("negative")
  expect "{BadReport.reserved_unused_key}".contains("reserved key")
  expect "{BadReport.conflict_on_unused_key}".contains("conflict on a key")
  expect "{BadReport.wait_for_unreserved_key}".contains("didn't reserve")
}

test "waiting is charged to nobody if no tracked key was reserved" {
  var advisor = Advisor<Text>.new()
  advisor.record(tried(["a"], conflicts: ["a"]))
  advisor.record(Report { ..queued(["quiet"], 1s), keys: ["a", "quiet"] })
  expect advisor.stats("a")?.waited == 0s and advisor.most_contended() == ["a"]
}
