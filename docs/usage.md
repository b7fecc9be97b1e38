# Using the advisor
This page goes on from the first example in [README.md](../README.md), and uses the words that its "How it decides" explains.

## Readers and writers
Say which keys an operation reads, and its readers needn't queue behind each other. The keys in `keys` count as written, also if they're in `reads` too. Either list may be empty, and repeats count once. The order in which a request gives them never changes its plan.

```stet
import local/contention { Advisor, Report }

fn main() {
  var advisor = Advisor<Text>.new()
  order: List<Text> = ["order"]
  price: List<Text> = ["price"]

  // A sale reads the price and writes an order. Three in a row fail because the price changed.
  sale = Report { keys: order, reads: price, reserved: [], duration: 10ms, conflicts: price }
  for _ in 0..3 { advisor.record(sale) }

  // The reader is now told to share the price.
  for step in advisor.plan_with_reads(order, reads: price, failures: 0) {
    Console.print("A reader reserves {step.key} {step.mode}.")
  }

  // A writer of the price is still optimistic, until it fails too.
  first_plan = advisor.plan_with_reads(price, reads: [], failures: 0)
  Console.print("A writer reserves {first_plan.size} keys at first.")
  for step in advisor.plan_with_reads(price, reads: [], failures: 3) {
    Console.print("After three failures, it reserves {step.key} {step.mode}.")
  }
}
```
```text
A reader reserves price shared.
A writer reserves 0 keys at first.
After three failures, it reserves price exclusive.
```

Reserve the whole list in its order, whatever the modes, and report those keys as `reserved`. **Your store has to keep two rules:**
- **No write commits over another's reservation of either sort.** Otherwise reserving everything doesn't guarantee success.
- **A stream of readers mustn't starve a waiting writer.** [demo/store.stet](../demo/store.stet) serves each queue in order, and readers who are next to each other in it hold the key together.

A store with no shared reservations can take each one as exclusive.

A tracked key has two estimates, one from the attempts that only read it and one from those that wrote it. So it may be reserved for its writers while its readers stay optimistic, or the reverse. It's still one key, with one place in the table, one weight and one set of links, and its two estimates are forgotten together.

## Finding a key midway
A sale may only learn which stock it needs by reading its order, or find that it has to change a price that it meant only to read. Ask `left_to_reserve` then, with all of the keys that are now known and all that's held.

```stet
import local/contention { Advisor, Report, Reservation }

fn sell(edit advisor: Advisor<Text>, order: Text) {
  // The keys are kept between attempts, so that a new start plans for all that have been found.
  var keys: List<Text> = [order], failures = 0
  reads: List<Text> = ["price"]
  loop {
    started = Clock.monotonic()
    var held = advisor.plan_with_reads(keys, reads, failures)
    var waited = reserve(held), is_abandoned = false
    loop {
      // This is read again after each new key, since the order may only just have been reserved.
      written = read_order(order)
      if keys.has(written) { break }
      keys.push(written)
      left = advisor.left_to_reserve(keys, reads, failures, held) catch _ {
        worked = Clock.monotonic() - started - waited
        is_abandoned = advisor.should_start_again(keys, reads, failures, held, worked)
        if is_abandoned { break }
        []  // It goes on with what it holds, and leaves the rest optimistic.
      }

      waited += reserve(left)
      held += left
    }

    conflicts: List<Text> = if is_abandoned { [] } else { work_and_commit(keys, reads) }
    release(held)
    advisor.record(Report {
      keys: copy keys,
      reads: copy reads,
      reserved: held.map(step => step.key),
      held_shared: held.filter(step => step.mode == :shared).map(step => step.key),
      duration: Clock.monotonic() - started - waited,
      waited,
      conflicts,
      has_unnamed_conflict: is_abandoned,
    })

    if conflicts.is_empty() and not is_abandoned { return }
    failures += 1
  }
}

// These four stand for your store. `reserve` returns how long it queued, `read_order` the other key
// to write, and `work_and_commit` the keys that conflicted.
fn reserve(steps: [Reservation<Text>]) -> Duration {
  for step in steps { Console.print("{step.key} {step.mode}") }
  0s
}

fn release(_held: [Reservation<Text>]) {}
fn read_order(_order: Text) -> Text { "stock" }
fn work_and_commit(_keys: [Text], _reads: [Text]) -> List<Text> { [] }

fn main() {
  var advisor = Advisor<Text>.new()
  hot: List<Text> = ["order", "stock"]
  clash = Report { keys: hot, reserved: [], duration: 10ms, conflicts: hot }
  for _ in 0..6 { advisor.record(clash) }

  sell(edit advisor, "order")
}
```
```text
order exclusive
stock exclusive
```

The held keys are still weighed with the others, in their groups and in a rush. A key that's held exclusively needs nothing more, even if it's only read, and one that's given both ways counts as exclusive. It's fine to hold a key that the plan wouldn't list. Order and repeats don't matter, and asking changes nothing in the advisor.

A request is refused for the first of these reasons that applies.

| `Refusal` | The operation |
|-|-|
| `:holds_unused_key` | Holds a key that it neither writes nor reads. |
| `:needs_upgrade` | Has to reserve a key exclusively that it holds shared. Two that did so would wait for each other. |
| `:out_of_order` | Has to reserve a key that comes before one that it holds. Waiting for that could deadlock. |

The last two only apply to keys that the plan lists. They're rarer if the keys that you find late come late in the order, and if you give a key that you may write as written from the start.

Neither has to end the attempt. `should_start_again` has one rule for that: **start again if the attempt has worked for less time than it can expect to lose by going on, and the operation hasn't used up its failures.** What it can expect to lose is the work that an optimistic attempt has lately lost, on average, to the keys that are left. So an attempt of 10 ms with a risk of one in five only starts again in its first 2 ms, and none does over a key that no conflict has named.

- **To go on, reserve nothing from that request,** and report as usual.
- **To start again, release everything, count a failure, and ask for an ordinary plan for all of the keys that you now know.** With only the first ones, you'd be refused again.
- **Report an abandoned attempt with `has_unnamed_conflict: true`.** Otherwise it looks as if it got past the hot key that it never reserved.
- **Report the keys that it only held shared in `held_shared`.** Otherwise a write to one counts as reserved, and its conflicts count against reserving the key.
- **If what's left has a key that you've already read, read it again once you hold it.** A reservation doesn't protect an earlier read, and a conflict on a reserved key counts against reserving it.

Report each attempt once, with all of its keys and all that it reserved. If it holds a key that it doesn't use, give that key among its `reads`, or the report is refused with `:reserved_unused_key`.

The rule [sometimes guesses wrong](limits.md#starting-again).

## What else a report can say
A key that's repeated in one of a report's lists counts once, except in `waited_for`.

**Give each key's waiting if you can,** as in `waited_for: [("stock", 400ms), ("customer 7", 0s)]`. If a report gives any such time, each tracked key is charged exactly its own, and `waited` isn't shared out. A reserved key with no time is charged nothing, an untracked key's time is charged to nobody, and a key that's given twice is charged the sum.

With `waited` alone, the tracked keys that were reserved share it equally. So a key with no queue is charged for a hotter one's, and may stay optimistic until about two attempts in three fail on it.

**Say which keys were only held shared,** as in `held_shared: ["price"]`, if the attempt may have written one. Such a hold doesn't protect a write, so the attempt counts as optimistic for the key's writers. **Its waiting for that key is charged to nobody:** not to the key's readers, its writers or its weight. The key still takes its share of `waited`, so no other key is charged for it. A key that was only read counts as reserved, as usual. You needn't give these keys in `reserved` too.

**Mark a conflict whose key isn't known** with `has_unnamed_conflict: true`, or it looks like a success. It then blames nobody, its lost work is charged to nobody, and it counts neither for nor against a key that it left unreserved: that key gains no attempt and no credit, and its run of conflicts isn't broken. The keys that it reserved count it and its waiting as usual, and it counts toward the half-life. The mark changes nothing if `conflicts` names a key too. Use it for an abandoned attempt too, but leave it off for any other failure that wasn't a conflict. Such a failure counts as getting past each of its keys.

Nothing is learned from a store that never names a key. Its operations only reserve once they've used up their allowed failures.
