// Tells a key's readers from its writers.
import contention { Access, Advisor, Options, Report, Stats }

import ./helpers/reports { after_repeating, exclusive, shared, tried }

fn totals(stats: Stats?) -> (Int, Int, Duration, Duration) {
  figures = stats else panic("the key is tracked")
  (figures.attempts, figures.conflicts, figures.lost, figures.waited)
}

fn all_figures(advisor: Advisor<Text>, key: Text) -> List<Stats?> {
  [advisor.stats(key), advisor.stats_for(key, :reading), advisor.stats_for(key, :writing)]
}

test "readers and writers each have their own figures, and the key's are the totals of both" {
  var advisor = Advisor<Text>.new()
  sale = tried(writes: ["order"], reads: ["price"])
  advisor.record(Report { ..sale, conflicts: ["price"] })
  advisor.record(Report { ..tried(writes: ["price"]), reserved: ["price"], waited: 400ms })
  advisor.record(Report { ..tried(["price"], ["price"], conflicts: ["price"]), duration: 30ms })
  expect totals(advisor.stats_for("price", :reading)) == (1, 1, 10ms, 0s)
  expect totals(advisor.stats_for("price", :writing)) == (2, 1, 30ms, 400ms)
  expect totals(advisor.stats("price")) == (3, 2, 40ms, 400ms)
  expect advisor.stats("price") is some(both) and both.retry_cost.is_near(0.0025, 1e-12)
  expect advisor.stats("price")?.reserve_cost == advisor.stats_for("price", :writing)?.reserve_cost

  before = all_figures(advisor, "price")
  advisor.record(Report { ..sale, has_unnamed_conflict: true })
  expect advisor.record(Report { ..sale, reserved: ["tax"] }) fails :reserved_unused_key
  expect advisor.record(Report { ..sale, conflicts: ["tax"] }) fails :conflict_on_unused_key
  expect all_figures(advisor, "price") == before
  expect all_figures(advisor, each("order", "tax")).all(stats => stats is none)
}

test "a key that's only read may be reserved and waited for, and its repeats count once" {
  var advisor = Advisor<Text>.new()
  lookup = tried(reads: ["price", "price"])
  advisor.record(Report { ..lookup, conflicts: ["price"] })
  advisor.record(Report { ..lookup, reserved: ["price"], waited_for: [("price", 7ms)] })
  expect totals(advisor.stats_for("price", :reading)) == (2, 1, 10ms, 7ms)
  expect totals(advisor.stats_for("price", :writing)) == (0, 0, 0s, 0s)
  expect advisor.record(Report {
    ..lookup,
    waited_for: [("price", 7ms)],
  }) fails :wait_for_unreserved_key
}

test "a write under a shared hold is optimistic, and its waiting is charged to nobody" {
  var advisor = Advisor<Text>.new()
  both: List<Text> = ["price", "stock"]
  advisor.record(tried(both, conflicts: both))
  var optimistic = copy advisor

  // The price still takes its half of a single waiting time, so the stock isn't charged for it.
  (waited, waited_for): (Duration, List<(Text, Duration)>) =
    each((400ms, []), (0s, [("price", 300ms), ("stock", 200ms)]))

  (conflicts, has_unnamed_conflict): (List<Text>, Bool) =
    each(([], false), (["price"], false), ([], true))

  attempt = Report { ..tried(both, ["price"], conflicts), has_unnamed_conflict }
  reserved: List<Text> = each(["price", "stock"], ["stock"])
  advisor.record(Report { ..attempt, reserved, held_shared: ["price"], waited, waited_for })
  optimistic.record(Report { ..attempt, reserved: ["stock"], waited: 200ms })
  expect both.all(key => all_figures(advisor, key) == all_figures(optimistic, key))
  expect advisor.most_contended() == ["stock", "price"]
}

test "a shared hold reserves a key that's only read, and can't be on one that's unused" {
  var advisor = after_repeating(1, tried(reads: ["price"], conflicts: ["price"]))
  reserved: List<Text> = each(["price"], [])
  lookup = Report { ..tried(reads: ["price"]), reserved, held_shared: ["price"], waited: 7ms }
  advisor.record(lookup)
  expect advisor.record(Report { ..lookup, held_shared: ["tax"] }) fails :reserved_unused_key
  expect totals(advisor.stats_for("price", :reading)) == (2, 1, 10ms, 7ms)
}

test "a key has one place in the table, and one weight that its readers and writers add to" {
  var advisor = Advisor<Text>.new(Options { capacity: 2 })
  advisor.record(tried(reads: ["b"], conflicts: ["b"]))
  advisor.record(tried(writes: ["b"], conflicts: ["b"]))
  advisor.record(Report { ..tried(writes: ["a"], conflicts: ["a"]), duration: 15ms })
  expect advisor.most_contended() == ["b", "a"]

  advisor.record(Report { ..tried(reads: ["c"], conflicts: ["c"]), duration: 1ms })
  expect advisor.most_contended() == ["b", "c"]
  expect totals(advisor.stats_for("b", each(Access.all))) == (1, 1, 10ms, 0s)
}

test "a key's two estimates fade together, and are forgotten together" {
  var advisor = Advisor<Text>.new(Options { capacity: 1, half_life: 4 })
  for _ in 0..2 {
    advisor.record(tried(reads: ["a"], conflicts: ["a"]))
    advisor.record(tried(writes: ["a"], conflicts: ["a"]))
  }

  advisor.record(tried())
  expect totals(advisor.stats_for("a", each(Access.all))) == (1, 1, 10ms, 0s)

  advisor.record(tried(writes: ["b"], conflicts: ["b"]))
  advisor.record(tried(reads: ["a"], conflicts: ["a"]))
  expect totals(advisor.stats_for("a", :reading)) == (1, 1, 10ms, 0s)
  expect totals(advisor.stats_for("a", :writing)) == (0, 0, 0s, 0s)
}

test "a key's links add up its conflicts, whichever way it was used" {
  var advisor = Advisor<Text>.new()
  both: List<Text> = ["a", "b"]
  advisor.record(tried(reads: both, conflicts: both))
  advisor.record(tried(writes: ["a"], reads: ["b"], conflicts: both))
  expect advisor.groups().is_empty()
  advisor.record(tried(writes: both, conflicts: both))
  expect advisor.groups() == [both]
}

test "after the allowed failures, one list has all of the keys, each in its own way" {
  advisor = Advisor<Text>.new()
  writes: List<Text> = ["c", "a"]
  reads: List<Text> = ["d", "b", "a", "b"]
  expect advisor.plan_with_reads(writes, reads, failures: each(0, 2)).is_empty()
  expect advisor.plan_with_reads(writes, reads, failures: 3)
    == [exclusive("a"), shared("b"), exclusive("c"), shared("d")]
  expect advisor.plan_with_reads([], ["b"], failures: 3) == [shared("b")]
  expect advisor.plan_with_reads(["b"], [], failures: 3) == [exclusive("b")]
  expect advisor.plan_with_reads([], [], failures: 3).is_empty()
}

test "a key may be reserved for its readers while its writers stay optimistic" {
  advisor = after_repeating(3, tried(reads: ["price"], conflicts: ["price"]))
  expect advisor.plan_with_reads([], ["price"], failures: 0) == [shared("price")]
  expect advisor.plan_with_reads(["price"], [], failures: 0).is_empty()
  expect advisor.plan_with_reads(["price"], ["price"], failures: 0).is_empty()
  expect advisor.plan(["price"], failures: 0).is_empty()
}

test "a key may be reserved for its writers while its readers stay optimistic" {
  advisor = after_repeating(3, tried(writes: ["price"], conflicts: ["price"]))
  expect advisor.plan_with_reads([], ["price"], failures: 0).is_empty()
  expect advisor.plan_with_reads(["price"], [], failures: 0) == [exclusive("price")]
  expect advisor.plan_with_reads(["price"], ["price"], failures: 0) == [exclusive("price")]
}

test "each key of a group is weighed for the way that the operation uses it" {
  advisor = after_repeating(3, tried(["stock"], ["price"], conflicts: ["price", "stock"]))
  expect advisor.groups() == [["price", "stock"]]
  expect advisor.plan_with_reads(["stock"], ["price"], failures: 0)
    == [shared("price"), exclusive("stock")]

  (writes, reads): (List<Text>, List<Text>) =
    each(([], ["price"]), (["stock"], []), (["price", "stock"], []), (["price"], ["stock"]))

  expect advisor.plan_with_reads(writes, reads, failures: 0).is_empty()
}

test "a key is only among those in a rush for the way of using it that's in one" {
  // With no partners there are no groups, and each key's share of the lost work is too small alone.
  var advisor = Advisor<Text>.new(Options { max_partners: 0, min_saving: 1.0 })
  for _ in 0..16 {
    advisor.record(tried(["stock"], ["price"], conflicts: ["price", "stock"]))
  }

  expect advisor.plan_with_reads(["stock"], ["price"], failures: 0)
    == [shared("price"), exclusive("stock")]
  expect advisor.plan_with_reads(["price", "stock"], [], failures: 0).is_empty()
  expect advisor.plan_with_reads([], ["price", "stock"], failures: 0).is_empty()
}

test "readers who never fail on a key are told to share it for its group, until they meet a queue" {
  both: List<Text> = ["price", "stock"]
  var advisor = after_repeating(6, tried(writes: both, conflicts: both))
  expect advisor.plan_with_reads(["stock"], ["price"], failures: 0)
    == [shared("price"), exclusive("stock")]

  advisor.record(Report {
    ..tried(["stock"], ["price"]),
    reserved: both,
    waited_for: [("price", 400ms)],
  })

  expect advisor.plan_with_reads(["stock"], ["price"], failures: 0) == [exclusive("stock")]
}
