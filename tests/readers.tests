// Tells a key's readers from its writers.
import contention { Access, Advisor, Options, Report, Stats }

// An optimistic attempt of 10 ms.
fn tried(
  writes: List<Text> = [],
  reads: List<Text> = [],
  conflicts: List<Text> = [],
) -> Report<Text> {
  Report { keys: writes, reads, reserved: [], duration: 10ms, conflicts }
}

fn totals(stats: Stats?) -> (Int, Int, Duration, Duration) {
  figures = stats else panic("the key is tracked")
  (figures.attempts, figures.conflicts, figures.lost, figures.waited)
}

fn all_figures(advisor: Advisor<Text>, key: Text) -> List<Stats?> {
  [advisor.stats(key), advisor.stats_for(key, :reading), advisor.stats_for(key, :writing)]
}

test "readers and writers each have their own figures, and the key's are the totals of both" {
  var advisor = Advisor<Text>.new()
  sale = tried(writes: ["order"], reads: ["price"])
  advisor.record(Report { ..sale, conflicts: ["price"] })
  advisor.record(Report { ..tried(writes: ["price"]), reserved: ["price"], waited: 400ms })
  advisor.record(Report { ..tried(["price"], ["price"], conflicts: ["price"]), duration: 30ms })
  expect totals(advisor.stats_for("price", :reading)) == (1, 1, 10ms, 0s)
  expect totals(advisor.stats_for("price", :writing)) == (2, 1, 30ms, 400ms)
  expect totals(advisor.stats("price")) == (3, 2, 40ms, 400ms)
  expect advisor.stats("price") is some(both) and both.retry_cost.is_near(0.0025, 1e-12)
  expect advisor.stats("price")?.reserve_cost == advisor.stats_for("price", :writing)?.reserve_cost

  before = all_figures(advisor, "price")
  advisor.record(Report { ..sale, has_unnamed_conflict: true })
  expect advisor.record(Report { ..sale, reserved: ["tax"] }) fails :reserved_unused_key
  expect advisor.record(Report { ..sale, conflicts: ["tax"] }) fails :conflict_on_unused_key
  expect all_figures(advisor, "price") == before
  expect all_figures(advisor, each("order", "tax")).all(stats => stats is none)
}

test "a key that's only read may be reserved and waited for, and its repeats count once" {
  var advisor = Advisor<Text>.new()
  lookup = tried(reads: ["price", "price"])
  advisor.record(Report { ..lookup, conflicts: ["price"] })
  advisor.record(Report { ..lookup, reserved: ["price"], waited_for: [("price", 7ms)] })
  expect totals(advisor.stats_for("price", :reading)) == (2, 1, 10ms, 7ms)
  expect totals(advisor.stats_for("price", :writing)) == (0, 0, 0s, 0s)
  expect advisor.record(Report {
    ..lookup,
    waited_for: [("price", 7ms)],
  }) fails :wait_for_unreserved_key
}

test "a key has one place in the table, and one weight that its readers and writers add to" {
  var advisor = Advisor<Text>.new(Options { capacity: 2 })
  advisor.record(tried(reads: ["b"], conflicts: ["b"]))
  advisor.record(tried(writes: ["b"], conflicts: ["b"]))
  advisor.record(Report { ..tried(writes: ["a"], conflicts: ["a"]), duration: 15ms })
  expect advisor.most_contended() == ["b", "a"]

  advisor.record(Report { ..tried(reads: ["c"], conflicts: ["c"]), duration: 1ms })
  expect advisor.most_contended() == ["b", "c"]
  expect totals(advisor.stats_for("b", each(Access.all))) == (1, 1, 10ms, 0s)
}

test "a key's two estimates fade together, and are forgotten together" {
  var advisor = Advisor<Text>.new(Options { capacity: 1, half_life: 4 })
  for _ in 0..2 {
    advisor.record(tried(reads: ["a"], conflicts: ["a"]))
    advisor.record(tried(writes: ["a"], conflicts: ["a"]))
  }

  advisor.record(tried())
  expect totals(advisor.stats_for("a", each(Access.all))) == (1, 1, 10ms, 0s)

  advisor.record(tried(writes: ["b"], conflicts: ["b"]))
  advisor.record(tried(reads: ["a"], conflicts: ["a"]))
  expect totals(advisor.stats_for("a", :reading)) == (1, 1, 10ms, 0s)
  expect totals(advisor.stats_for("a", :writing)) == (0, 0, 0s, 0s)
}

test "a key's links add up its conflicts, whichever way it was used" {
  var advisor = Advisor<Text>.new()
  both: List<Text> = ["a", "b"]
  advisor.record(tried(reads: both, conflicts: both))
  advisor.record(tried(writes: ["a"], reads: ["b"], conflicts: both))
  expect advisor.groups().is_empty()
  advisor.record(tried(writes: both, conflicts: both))
  expect advisor.groups() == [both]
}
