// Runs the package at a real size, and prints how long each part takes.
import contention { Advisor, Report }
import random

data Wrong { what: Text }

fn main() {
  timed("a million operations on a million keys", many_operations)
  timed("operations of 100,000 keys that all conflict", wide_operations)
  timed("marked reports that give a time for each of 100,000 keys", wide_reports)
  timed("operations that write 100,000 keys and read 100,000", wide_reads)
  timed("an operation that holds 100,000 keys and finds 100,000 more", wide_holds)
}

fn timed(title: Str, run: fn() fails Wrong | contention.BadReport | contention.Refusal) {
  started = Clock.monotonic()
  run()
  Console.print("{title}: {(Clock.monotonic() - started).ms()} ms")
}

// Each operation uses one of 100 hot keys, which fails half of the attempts that don't reserve it.
// Its other three keys are quiet, but fail often enough to fill the table many times over.
fn many_operations() {
  var advisor = Advisor<Int>.new(), rng = random.new(1), hot_reserved = 0, quiet_reserved = 0
  for _ in 0..1_000_000 {
    hot = rng.below(100)
    keys = List.filled_by(3, _ => rng.between(100, 1_000_000)) + [hot]
    reserved = advisor.plan(keys, failures: 0)
    hot_reserved += reserved.count(key => key == hot)
    quiet_reserved += reserved.count(key => key != hot)

    conflicts = keys.filter(key => {
      not reserved.has(key) and rng.chance(if key == hot { 0.5 } else { 0.02 })
    })

    waited = if reserved.is_empty() { 0s } else { 500us }
    advisor.record(Report { keys, reserved, duration: 1ms, waited, conflicts })
  }

  Console.print("reserved {hot_reserved} hot keys and {quiet_reserved} quiet ones")
  if hot_reserved < 800_000 or quiet_reserved > 100 { fail Wrong { what: "poor advice" } }
  if advisor.most_contended().first_items(100).any(key => key >= 100) {
    fail Wrong { what: "a hot key was lost" }
  }

  if not advisor.groups().is_empty() { fail Wrong { what: "keys that met by chance were grouped" } }
}

fn wide_operations() {
  var advisor = Advisor<Int>.new()
  keys = List.filled_by(100_000, n => n)
  var report = Report { keys, reserved: [], duration: 1s, conflicts: keys }
  for _ in 0..5 {
    report.reserved = advisor.plan(keys, failures: 0)
    advisor.record(report)
  }

  if advisor.plan(keys.reversed(), failures: 3) != keys { fail Wrong { what: "a wrong plan" } }
  if advisor.most_contended().size > 1024 { fail Wrong { what: "too many keys are tracked" } }
}

fn wide_reports() {
  var advisor = Advisor<Int>.new()
  keys = List.filled_by(100_000, n => n)
  tracked = copy keys.first_items(1000)
  advisor.record(Report { keys, reserved: [], duration: 1s, conflicts: tracked })

  // Each key is given twice.
  waited_for = (keys + keys).map(key => (key, key * 1us))
  report = Report { keys, reserved: keys, duration: 1s, waited_for, has_unnamed_conflict: true }
  for _ in 0..5 { advisor.record(report) }
  if tracked.any(key => advisor.stats(key)?.waited != key * 10us) {
    fail Wrong { what: "a key wasn't charged its own waiting" }
  }

  advisor.record(Report { ..report, held_shared: keys })
  if tracked.any(key => advisor.stats(key)?.waited != key * 10us) {
    fail Wrong { what: "a writer was charged for a shared hold" }
  }
}

fn wide_reads() {
  var advisor = Advisor<Int>.new()
  all = List.filled_by(150_000, n => n)

  // The keys from 50,000 to 99,999 are in both lists. Of those that conflict, a third are only
  // read.
  (writes, reads) = (all[..100_000].reversed(), all[50_000..].reversed())
  conflicts = all.filter(key => key % 150 == 0)
  report = Report<Int> { keys: writes, reads, reserved: [], duration: 1s, conflicts }
  for _ in 0..5 { advisor.record(report) }

  for (failures, expected) in [(0, conflicts), (3, all)] {
    plan = advisor.plan_with_reads(writes, reads, failures)
    if plan.map(step => step.key) != expected { fail Wrong { what: "a wrong plan" } }
    if plan.any(step => (step.mode == :shared) != (step.key >= 100_000)) {
      fail Wrong { what: "a key is reserved in the wrong way" }
    }
  }
}

fn wide_holds() {
  advisor = Advisor<Int>.new()
  all = List.filled_by(200_000, n => n)
  (writes, reads) = (all.filter(key => key % 2 == 0), all.reversed())
  plan = advisor.plan_with_reads(writes, reads, failures: 3)
  held = plan[..100_000].reversed()
  if advisor.left_to_reserve(writes, reads, failures: 3, held: held + held) != plan[100_000..] {
    fail Wrong { what: "the wrong keys are left" }
  }

  var wary = Advisor<Int>.new()
  clash = Report<Int> { keys: [0], reserved: [], duration: 10ms, conflicts: [0] }
  for _ in 0..3 { wary.record(clash) }
  if not wary.should_start_again(writes, reads, failures: 0, held: plan[100_000..], worked: 1ms) {
    fail Wrong { what: "an attempt that has barely begun goes on without a hot key" }
  }

  _ = advisor.left_to_reserve(
    writes,
    reads,
    failures: 3,
    held: plan[100_000..],
  ) catch :out_of_order {
    return
  }

  fail Wrong { what: "keys that come before held ones are left" }
}
