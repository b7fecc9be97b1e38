// Asks what's left to reserve, for an operation that finds a key midway.
import contention { Advisor, Mode, Options, Refusal, Report, Reservation }

import ./helpers/reports { after_repeating, exclusive, failed, shared, tried }

test "a hot key that's found midway is left to reserve, until it's held" {
  advisor = after_repeating(3, failed(["stock"]))
  keys: List<Text> = ["order", "stock"]
  expect advisor.left_to_reserve(keys, [], 0, held: [exclusive("order")]) == [exclusive("stock")]
  expect advisor.left_to_reserve(keys, [], 0, held: []) == [exclusive("stock")]
  expect advisor.left_to_reserve(keys, [], 0, held: keys.map(exclusive)).is_empty()
}

test "after the allowed failures, all that isn't held is left, each key in its own way" {
  advisor = Advisor<Text>.new()
  held = [shared("b"), exclusive("a"), shared("b")]
  expect advisor.left_to_reserve(["c", "a"], ["d", "b"], 0, held).is_empty()
  expect advisor.left_to_reserve(["c", "a"], ["d", "b"], 3, held) == [exclusive("c"), shared("d")]
}

test "a held key is still weighed with its group, and a reader may hold it in either way" {
  advisor = after_repeating(3, failed(["stock"], reads: ["price"]))
  held: List<Reservation<Text>> = each(
    [shared("price")],
    [exclusive("price")],
    [shared("price"), exclusive("price")],
    [exclusive("price"), shared("price")],
  )

  expect advisor.left_to_reserve(["stock"], ["price"], 0, held) == [exclusive("stock")]
  expect advisor.left_to_reserve(["stock"], [], 0, held: []).is_empty()
}

test "a held key is still weighed with the others that are in a rush" {
  var advisor = Advisor<Text>.new(Options { max_partners: 0, min_saving: 1.0 })
  both: List<Text> = ["a", "b"]
  for _ in 0..15 { advisor.record(failed(both)) }
  expect advisor.left_to_reserve(both, [], 0, held: [exclusive("a")]).is_empty()

  advisor.record(failed(both))
  expect advisor.left_to_reserve(both, [], 0, held: [exclusive("a")]) == [exclusive("b")]
  expect advisor.left_to_reserve(["b"], [], 0, held: []).is_empty()
}

test "an operation that holds a key that it doesn't use is refused" {
  advisor = Advisor<Text>.new()
  held = [exclusive("order"), shared("tax")]
  expect advisor.left_to_reserve(["order"], [], each(0, 3), held) fails :holds_unused_key
}

test "an attempt that holds an unused key can only be reported with that key among its own" {
  var advisor = Advisor<Text>.new()
  report = Report<Text> {
    ..tried(["order"]),
    reserved: ["order"],
    held_shared: ["tax"],
    has_unnamed_conflict: true,
  }

  expect advisor.record(report) fails :reserved_unused_key
  advisor.record(Report { ..report, reads: ["tax"] })
  expect advisor.most_contended().is_empty()
}

test "a key that comes before a held one is refused, in either mode, if it has to be reserved" {
  held = [Reservation<Text> { key: "stock", mode: each(Mode.all) }, exclusive("account")]
  (writes, reads): (List<Text>, List<Text>) = each((["order"], []), ([], ["order"]))
  (all_writes, all_reads) = (writes + ["account", "tax"], reads + ["stock"])
  quiet = Advisor<Text>.new()
  expect quiet.left_to_reserve(all_writes, all_reads, 0, held).is_empty()
  expect quiet.left_to_reserve(all_writes, all_reads, 3, held) fails :out_of_order

  // The held keys count though this plan doesn't list them.
  hot = after_repeating(3, failed(writes, reads))
  expect hot.left_to_reserve(all_writes, all_reads, 0, held) fails :out_of_order
}

test "writing a key that's held shared is refused, if it has to be reserved" {
  price: List<Text> = ["price"]
  quiet = Advisor<Text>.new()
  expect quiet.left_to_reserve(price, price, 0, held: [shared("price")]).is_empty()
  expect quiet.left_to_reserve(price, price, 3, held: [shared("price")]) fails :needs_upgrade

  hot = after_repeating(3, failed(price))
  expect hot.left_to_reserve(price, [], 0, held: [shared("price")]) fails :needs_upgrade
  expect hot.left_to_reserve(price, [], 0, held: [shared("price"), exclusive("price")]).is_empty()
}

test "of several reasons to refuse, an unused key comes first, and then an upgrade" {
  advisor = Advisor<Text>.new()
  keys: List<Text> = ["a", "b"]
  expect advisor.left_to_reserve(keys, [], 3, [shared("b"), shared("c")]) fails :holds_unused_key
  expect advisor.left_to_reserve(keys, [], 3, [shared("b")]) fails :needs_upgrade
  expect advisor.left_to_reserve(keys, [], 3, [exclusive("b")]) fails :out_of_order
}

test "a refused attempt starts again while it has worked for less than it can expect to lose" {
  // Each key has lost 30 ms in 3 attempts, and an estimate starts with 12 that cost nothing.
  var advisor = after_repeating(3, failed(["account"]))
  for _ in 0..3 { advisor.record(failed(reads: ["tax"])) }

  // The risks of all that's left add up, each for the way that the operation uses its key.
  (writes, reads, risk): (List<Text>, List<Text>, Duration) =
    each((["account"], [], 2ms), (["account"], ["tax"], 4ms), (["account", "tax"], [], 2ms))

  (keys, held) = (writes + ["order"], [exclusive("order")])
  expect advisor.left_to_reserve(keys, reads, 2, held) fails :out_of_order
  expect advisor.should_start_again(keys, reads, 2, held, worked: risk - 1us)
  expect not advisor.should_start_again(keys, reads, 2, held, worked: risk)
  expect not advisor.should_start_again(keys, reads, 3, held, worked: 0s)
}

test "a risk is rounded down, is the writers' own, and doesn't depend on an unused key that's held" {
  advisor = after_repeating(5, failed(["stock"]))
  held: List<Reservation<Text>> = each([], [exclusive("tax")])
  expect advisor.should_start_again(["stock"], [], 0, held, worked: 2940us)
  expect not advisor.should_start_again(["stock"], [], 0, held, worked: 2941us)
  expect not advisor.should_start_again([], ["stock"], 0, held, worked: 0s)
}

test "attempts that got through lower the risk, and a key that's held has none" {
  var advisor = Advisor<Text>.new()
  for _ in 0..4 { advisor.record(failed(["price"])) }
  for _ in 0..4 { advisor.record(tried(["price"])) }

  expect advisor.should_start_again(["price"], [], 0, [shared("price")], worked: 1999us)
  expect not advisor.should_start_again(["price"], [], 0, [shared("price")], worked: 2ms)
  expect not advisor.should_start_again(["price"], [], 0, [exclusive("price")], each(0s, -1s))
}

test "each refusal says what's wrong" {
  expect "{Refusal.holds_unused_key}".contains("neither writes nor reads")
  expect "{Refusal.needs_upgrade}".contains("holds shared")
  expect "{Refusal.out_of_order}".contains("comes before")
}

test "operations that find a second key, and fail on each that they don't reserve, seldom fail" {
  var advisor = Advisor<Text>.new(), all_failures = 0
  keys: List<Text> = ["order", "stock"]
  for _ in 0..1000 {
    var failures = 0
    loop {
      held = advisor.plan_with_reads(["order"], [], failures)
      reserved = (held + advisor.left_to_reserve(keys, [], failures, held)).map(step => step.key)
      expect Set.of(reserved).size == reserved.size

      conflicts = keys.filter(key => not reserved.has(key))
      advisor.record(Report { keys, reserved, duration: 10ms, conflicts })
      if conflicts.is_empty() { break }
      failures += 1
      all_failures += 1
      expect all_failures <= 30
    }
  }
}
