# contention
Decides, for each key, whether work should proceed optimistically or wait its turn. Retrying after a conflict is cheap for a quiet record and ruinous for a popular one. You report how each attempt went, and the advisor tells you which keys to reserve before the next, and in what order. It holds no locks and reads no clock, so it fits any store.

Add it to a project with `stet add PATH_TO_THIS_FOLDER local/contention`.

```stet
import local/contention { Advisor, Report }

fn main() {
  var advisor = Advisor<Text>.new()
  keys: List<Text> = ["stock", "customer 7"]

  // Three attempts in a row lose their work to a conflict on "stock".
  for failures in 0..3 {
    reserved = advisor.plan(keys, failures)
    // Here you would reserve those keys in that order, do the work, and release them.
    advisor.record(Report { keys, reserved, duration: 10ms, waited: 0s, conflicts: ["stock"] })
  }

  // That operation now reserves everything, and a new one queues for just the hot key.
  Console.print(advisor.plan(keys, failures: 3).join(", "))  // customer 7, stock
  Console.print(advisor.plan(keys, failures: 0).join(", "))  // stock
}
```

[demo/main.stet](demo/main.stet) has a whole retry loop to copy, with sixteen tasks that share one advisor. Its sales read a price that's sometimes changed. In one run, retrying alone lost 7.9 s of work, and reserving everything took 3,711 reservations. Following the advice lost 0.08 s, and took 618.

| Call | What it does |
|-|-|
| `Advisor<K>.new(options)` | Makes an advisor. A key is anything that can be ordered and hashed, such as a Text, an Int or a tuple. |
| `plan(keys, failures)` | Returns the keys to reserve, in order, for an operation that has failed that many times. They all count as written. |
| `plan_with_reads(keys, reads, failures)` | The same, for an operation that writes `keys` and reads `reads`. Each item is a `Reservation`, with a `key` and a `mode`, which is `:shared` or `:exclusive`. |
| `left_to_reserve(keys, reads, failures, held)` | Returns that plan without the reservations that are `held`, for an operation that has found a key midway. It may fail with a `Refusal` (see below). |
| `should_start_again(keys, reads, failures, held, worked)` | Says whether an attempt that was refused should be abandoned, or go on with what it holds. |
| `record(report)` | Learns from an attempt. Report successes too. It fails with `BadReport` on a negative time, a reserved or conflicting key that the attempt neither wrote nor read, or a waiting time for a key that it didn't reserve. |
| `stats_for(key, access)` | Returns the recent attempts, conflicts, lost work and waiting of a tracked key's readers (`:reading`) or writers (`:writing`), and the two estimated costs that their plans go by. |
| `stats(key)` | Returns the totals of both, with the writers' two costs. |
| `most_contended()` | Lists the tracked keys, costliest first. |
| `groups()` | Lists the groups of keys that clash together. |

| Option | Default | Meaning |
|-|-|-|
| `allowed_failures` | 3 | After this many, an operation reserves all of its keys. |
| `capacity` | 1024 | The most keys that are tracked. Allow twice as many as you expect to be contended. |
| `wait_weight` | 0.5 | How bad waiting is, beside the same time in lost work. |
| `min_saving` | 0.2 | The share of an attempt's duration that reserving has to save. |
| `half_life` | 10,000 | The number of reports after which old evidence counts half, unless a trial keeps it. |
| `max_partners` | 16 | The most other keys that are remembered with each key, to find its group. For groups of n keys, allow at least n - 1 (see below). |

## Readers and writers
Say which keys an operation reads, and its readers needn't queue behind each other. The keys in `keys` count as written, also if they're in `reads` too. Either list may be empty, and repeats count once. The order in which a request gives them never changes its plan.

```stet
import local/contention { Advisor, Report }

fn main() {
  var advisor = Advisor<Text>.new()
  order: List<Text> = ["order"]
  price: List<Text> = ["price"]

  // A sale reads the price and writes an order. Three in a row fail because the price changed.
  sale = Report { keys: order, reads: price, reserved: [], duration: 10ms, conflicts: price }
  for _ in 0..3 { advisor.record(sale) }

  // The reader is now told to share the price.
  for step in advisor.plan_with_reads(order, reads: price, failures: 0) {
    Console.print("{step.key} {step.mode}")  // price shared
  }

  // A writer of the price is still optimistic, until it fails too.
  Console.print("{advisor.plan_with_reads(price, reads: [], failures: 0).size}")  // 0
  for step in advisor.plan_with_reads(price, reads: [], failures: 3) {
    Console.print("{step.key} {step.mode}")  // price exclusive
  }
}
```

Reserve the whole list in its order, whatever the modes, and report those keys as `reserved`. **Your store has to keep two rules:**
- **No write commits over another's reservation of either sort.** Otherwise reserving everything doesn't guarantee success.
- **A stream of readers mustn't starve a waiting writer.** [demo/store.stet](demo/store.stet) serves each queue in order, and readers who are next to each other in it hold the key together.

A store with no shared reservations can take each one as exclusive.

A tracked key has two estimates, one from the attempts that only read it and one from those that wrote it. So it may be reserved for its writers while its readers stay optimistic, or the reverse. It's still one key, with one place in the table, one weight and one set of links, and its two estimates are forgotten together.

## Finding a key midway
A sale may only learn which stock it needs by reading its order, or find that it has to change a price that it meant only to read. Ask `left_to_reserve` then, with all of the keys that are now known and all that's held.

```stet
import local/contention { Advisor, Report, Reservation }

fn sell(edit advisor: Advisor<Text>, order: Text) {
  // The keys are kept between attempts, so that a new start plans for all that have been found.
  var keys: List<Text> = [order], failures = 0
  reads: List<Text> = ["price"]
  loop {
    started = Clock.monotonic()
    var held = advisor.plan_with_reads(keys, reads, failures)
    var waited = reserve(held), is_abandoned = false
    loop {
      // This is read again after each new key, since the order may only just have been reserved.
      written = read_order(order)
      if keys.has(written) { break }
      keys.push(written)
      left = advisor.left_to_reserve(keys, reads, failures, held) catch _ {
        worked = Clock.monotonic() - started - waited
        is_abandoned = advisor.should_start_again(keys, reads, failures, held, worked)
        if is_abandoned { break }
        []  // It goes on with what it holds, and leaves the rest optimistic.
      }

      waited += reserve(left)
      held += left
    }

    conflicts: List<Text> = if is_abandoned { [] } else { work_and_commit(keys, reads) }
    release(held)
    advisor.record(Report {
      keys: copy keys,
      reads,
      reserved: held.map(step => step.key),
      held_shared: held.filter(step => step.mode == :shared).map(step => step.key),
      duration: Clock.monotonic() - started - waited,
      waited,
      conflicts,
      has_unnamed_conflict: is_abandoned,
    })

    if conflicts.is_empty() and not is_abandoned { return }
    failures += 1
  }
}

// These four stand for your store. `reserve` returns how long it queued, `read_order` the other key
// to write, and `work_and_commit` the keys that conflicted.
fn reserve(steps: [Reservation<Text>]) -> Duration {
  for step in steps { Console.print("{step.key} {step.mode}") }
  0s
}

fn release(_held: [Reservation<Text>]) {}
fn read_order(_order: Text) -> Text { "stock" }
fn work_and_commit(_keys: [Text], _reads: [Text]) -> List<Text> { [] }

fn main() {
  var advisor = Advisor<Text>.new()
  hot: List<Text> = ["order", "stock"]
  clash = Report { keys: hot, reserved: [], duration: 10ms, conflicts: hot }
  for _ in 0..6 { advisor.record(clash) }

  sell(edit advisor, "order")  // order exclusive, and then stock exclusive
}
```

The held keys are still weighed with the others, in their groups and in a rush. A key that's held exclusively needs nothing more, even if it's only read, and one that's given both ways counts as exclusive. It's fine to hold a key that the plan wouldn't list. Order and repeats don't matter, and asking changes nothing in the advisor.

| `Refusal` | The operation |
|-|-|
| `:holds_unused_key` | Holds a key that it neither writes nor reads. |
| `:needs_upgrade` | Has to reserve a key exclusively that it holds shared. Two that did so would wait for each other. |
| `:out_of_order` | Has to reserve a key that comes before one that it holds. Waiting for that could deadlock. |

The last two only apply to keys that the plan lists. They're rarer if the keys that you find late come late in the order, and if you give a key that you may write as written from the start.

Neither has to end the attempt. `should_start_again` has one rule for that: **start again if the attempt has worked for less time than it can expect to lose by going on, and the operation hasn't used up its failures.** What it can expect to lose is the work that an optimistic attempt has lately lost, on average, to the keys that are left. So an attempt of 10 ms with a risk of one in five only starts again in its first 2 ms, and none does over a key that no conflict has named.

- **To go on, reserve nothing from that request,** and report as usual.
- **To start again, release everything, count a failure, and ask for an ordinary plan for all of the keys that you now know.** With only the first ones, you'd be refused again.
- **Report an abandoned attempt with `has_unnamed_conflict: true`.** Otherwise it looks as if it got past the hot key that it never reserved.
- **Report the keys that it only held shared in `held_shared`.** Otherwise a write to one counts as reserved, and its conflicts count against reserving the key.
- **If what's left has a key that you've already read, read it again once you hold it.** A reservation doesn't protect an earlier read, and a conflict on a reserved key counts against reserving it.

Report each attempt once, with all of its keys and all that it reserved.

The rule guesses wrong in these cases:
- **It leaves out the queues of the keys that are held.** Starting again always stands in them twice, and going on only does if the attempt fails. So where they're long, it starts again too readily.
- **It goes by the key's average attempt.** One that's much longer than the others goes on when it should start again, and a much shorter one does the reverse.
- **It rates the risk too low when it has few conflicts to go by.** Each estimate starts as if 12 attempts had cost nothing, so some attempts go on that are sure to fail, until they've raised it.
- **After the allowed failures it always goes on,** even without a hot key, and so it always does if none are allowed. That can cost an attempt, and the next one plans for the key. An operation that finds another hot key out of order on every attempt can fail every time.

## What else a report can say
**Give each key's waiting if you can,** as in `waited_for: [("stock", 400ms), ("customer 7", 0s)]`. If a report gives any such time, each tracked key is charged exactly its own, and `waited` isn't shared out. A reserved key with no time is charged nothing, an untracked key's time is charged to nobody, and a key that's given twice is charged the sum.

With `waited` alone, the tracked keys that were reserved share it equally. So a key with no queue is charged for a hotter one's, and may stay optimistic until about two attempts in three fail on it.

**Say which keys were only held shared,** as in `held_shared: ["price"]`, if the attempt may have written one. Such a hold doesn't protect a write, so the attempt counts as optimistic for the key's writers. **Its waiting for that key is charged to nobody:** not to the key's readers, its writers or its weight. The key still takes its share of `waited`, so no other key is charged for it. A key that was only read counts as reserved, as usual. You needn't give these keys in `reserved` too.

**Mark a conflict whose key isn't known** with `has_unnamed_conflict: true`, or it looks like a success. It then blames nobody, and counts neither for nor against a key that it left unreserved: that key gains no attempt and no credit, and its run of conflicts isn't broken. The keys that it reserved count it and its waiting as usual, and it counts toward the half-life. The mark changes nothing if `conflicts` names a key too. Use it for an abandoned attempt too, but leave it off for any other failure that wasn't a conflict.

Nothing is learned from a store that never names a key. Its operations only reserve once they've used up their allowed failures.

## How it decides
A key is tracked from its first conflict. For its readers, and apart from them for its writers, the advisor estimates what the two choices cost for one operation, in seconds of work. Each has its own totals, credit, run of conflicts and trials, and what follows goes for each separately.
- `retry_cost` is the work that optimistic attempts lose to the key.
- `reserve_cost` is any work that's lost to it though it's reserved, plus the waiting that retrying would have avoided, times `wait_weight`.

An operation that uses up its allowed failures queues after all, so that waiting is in neither cost. The chance of that is the share of the key's latest 16 optimistic attempts that failed on it, to the power of `allowed_failures`. In a burst (see below), that share counts as at most a half. So a long queue keeps a key optimistic while most attempts get through, and counts for nothing in a rush, when they all fail. `waited` still shows the whole queue.

A key is reserved if `retry_cost` exceeds `reserve_cost` by more than `min_saving` of an attempt's mean duration. Keys that clash together are also weighed as a group, by the sums of their costs, and so are an operation's keys whose latest attempts all failed. In each case, a key counts by the estimate for the way that this operation uses it.

A `plan` and a `record` of four keys take about 0.4 µs together. When the table is full, and once in each half-life, a `record` also makes a pass over all of the tracked keys.

## Trials
Evidence fades, so the choice that's not in use is tried again now and then: a key that stays hot still has a few conflicts, and one that has cooled is released. All of a key's workers get the same advice, so they all join in each trial. One rule keeps that cheap, for either choice, and for readers and writers alike: **what a trial finds is kept until they've worked 50 times as long as it wasted.** Its waste is the waiting and the failed work of all the attempts that took part.

So about one operation in 50 fails on a hot key, if every conflict names a key, and trying a long queue takes about 2% of the workers' time. An operation's keys that are in a rush share their trials, so no more fail if it has many. These are the limits:
- **It covers up to 1,000 readers and 1,000 writers of a key.** Beyond that, the share of trials grows with their number.
- **If one write can fail them all and their queue is long, it covers 127.** With up to 255, a burst can pass for a rush if it comes just as they're back from a trial, which costs a few more turns of the queue. With more, every burst is a rush (see below), and they're reserved nearly all the time.
- **The key has to be in about a tenth of the advisor's reports,** or more. For a smaller share, raise `half_life` to match, or its evidence won't last from one trial to the next.

Only a trial shows that the other choice has become better. Each of these may take about 1,000 of the key's attempts longer, while the evidence fades.

| Change | It can go unnoticed for |
|-|-|
| A reserved key has cooled | 50 operations for each worker, which is 50,000 at the limit. |
| It's one of several that an operation reserves | With one worker, 100 operations for each of those keys. With more, 50 for each worker and each key. If it's linked to keys that stay hot, four half-lives, should that be longer. |
| A queue has gone | 50 times the waiting in its last trial, counted in work. If all of the workers queued for 3 s, that's 150 s. Operations that use up their failures add their waiting, up to that of 1,000 attempts in all, but a few hundred of them also show that it has gone. |

A queue that grows shows in the next reserved attempts, and a key that heats up in the next optimistic ones.

## A burst or a rush
One write can fail every attempt that's under way, and at first that looks just like a rush. One rule tells them apart: **each optimistic attempt that gets through earns the key credit for two conflicts, up to 256, and each optimistic conflict on it spends one.** While there's credit left, it's a burst. When there's none, and the latest 16 have all failed, it's a rush.

These limits on bursts and rushes count only the conflicts that name the key. If one in ten does, a rush takes ten times as many failures to notice.

- **A burst of up to 255 conflicts is ridden out,** if at least 128 attempts have got through since the last one. After fewer, it has to be shorter than twice their number, plus any credit that was left over. Bursts that come close together add up. With 32 workers, the limit is seven writes in a row that each fail them all.
- **A rush goes unnoticed for at most 256 conflicts in a row,** plus the attempts that are already under way. One that gets through meanwhile earns its credit, and starts the count of 16 again. If your store names only one key for each conflict, that's 256 for each key.
- **A key with no past has no credit,** since it's only tracked from its first conflict, and nor has one that's just been in a rush. So 16 conflicts in a row count as a rush, and it's reserved until a trial falls between bursts, with enough successes to cover the next. If your bursts are perfectly regular, several trials in a row can hit one. In simulation, that has lasted for up to 500 operations for each worker.

A burst's lost work still counts in `retry_cost`, so a key with a short queue may be reserved after each one. With 255 workers, that can be a queue of up to about 10 attempts' work.

## How large a group can be
Two keys are linked only if each remembers the other, so `max_partners` limits the groups that are found.
- **A group of up to `max_partners` + 1 keys** is found whole, even if your store names one key for each conflict. That takes up to 18 conflicts on each key once they're all tracked. Other tracked keys that its operations use compete for those places, and so for a while do any keys that they used to use.
- **A larger one** is found whole if every conflict names all of its keys, and `max_partners` is at least 2. Any other keys that those conflicts name have to have lost less work. If conflicts name only some, it may be found in pieces, or not at all.
- **With a `max_partners` of 1,** no group has more than two keys. Six keys that always fail together give one pair, and the other four are in no group. With 0, there are no groups.

A key that's left out of its group is still weighed by itself, and with the other keys that are in a rush.

## Where the advice falls short
In each of these, an operation still reserves everything after its allowed failures.
- **A key that's used with a much hotter one.** Each failure on it stands in the other's queue again, which `retry_cost` leaves out. So a short queue of its own can keep it optimistic, though reserving it would be quicker.
- **A store that seldom names a key.** A trial lasts until a conflict names the key. If one in ten does, a rush has 110 to 260 failures in 1,000 operations, in place of 10 to 20. At one in 50, half or more of the operations on several keys with a long queue may use up their failures. So a rush is only promised to be reserved where at least one conflict in ten names a key.
- **Long operations among short ones.** An advisor has one estimate for all of a key's readers and one for all of its writers, so it can't tell apart kinds of operation that use the key in the same way. If most get through and the queue is long, those that always fail use up their allowed failures each time. You can keep an advisor for each kind, since all lists follow the one order. In one run, that cut 2,999 failures to 21. But it can make things worse if the long operations have many keys that each fail only sometimes. With 20 such keys each, it gave 687 operations a second, against 1,033 with one advisor.
- **Readers who never fail on a key that its writers have linked,** or the reverse. They're told to reserve it along with its group, unless their queue outweighs what the group saves.
- **Many keys that each seldom fail.** Unless they're linked or in a rush, each has to save `min_saving` by itself, though the operation may fail most of the time. Lower that option if your operations have tens of such keys.

## What's proved
**Lists**, from both `plan` and `plan_with_reads`
- Every list is in strictly ascending key order, so it has no repeats, and it has only the operation's own keys, written or read.
- A listed key is exclusive if the operation writes it, and shared if it only reads it.
- The order of a request's keys, and their repeats, never change its plan.
- From the allowed number of failures on, the list has all of the operation's keys.
- Before that, it has just the tracked keys whose reserving saves more than the minimum: by themselves, with their group, or with the operation's other keys that are in a rush.
- So a key whose `retry_cost` exceeds its `reserve_cost` by more than the minimum saving is always listed.
- Before the allowed number of failures, any other key is only listed if it's linked to another of the operation's keys, or in a rush along with one. The list is then empty if reserving would save nothing on any key.

Here and below, a key's costs, credit and rush are its readers' if the operation only reads it, and otherwise its writers'.

**What's left to reserve**
- Unless the request is refused, it's exactly the list from `plan_with_reads`, without the reservations that are held and the keys that are held exclusively. With nothing held, it's that whole list, and is never refused.
- It's in strictly ascending order, and each of its keys comes after every held one. So it never has a key that's held, in either mode.
- From the allowed number of failures on, each of the operation's keys is either held or listed, and exclusively if it's written.
- A request is refused exactly in the three cases in the table of refusals, with the first reason that applies.
- A refused attempt is told to start again exactly when it has failures left, and has worked for less than the sum of the risks of what's left. So there's always something left, and each of those keys is tracked, which takes a conflict that named it. The figure for a key's risk is only tested.

None of this says that an operation finishes. One that goes on after a refusal can still fail, even after its allowed failures.

**Costs**, for a key's readers and for its writers
- `stats` gives the sums of their totals, with the writers' two costs.
- `retry_cost` is the optimistic attempts' lost work, divided by 12 more than the number that got past the key. `reserve_cost` counts at most the whole queue. The exact share that it counts is only tested.
- In a rush, no waiting counts. The key is listed if the lost work that reserving saves is over the minimum, however long its queue is.
- While a key has credit, it's not listed for its own sake if half of its weighted queue outweighs its retries. It may still be listed for its group, or after the allowed number of failures.
- A key is in a rush by the 256th optimistic conflict in a row that names it, whatever came before, and by the 16th if it had no credit.
- A burst of up to 255 conflicts leaves a key with credit, if it's shorter than twice the optimistic attempts that got through since the last conflict.

The last two rules need the key to be tracked throughout. The two bounds on the queue leave about 0.2% for rounding, and say nothing if `wait_weight` is over 1e30.

**Learning**
- A new advisor tracks nothing. A report never starts tracking a key that its conflict didn't name, and never raises such a key's conflicts or lost work, for its readers or its writers.
- A report adds one attempt to each of its keys that's tracked afterward, with that key's share of the lost work and of the waiting. That goes to the key's readers if it was only read, and otherwise to its writers. The key's other estimate only fades, and so do other keys' totals. A named key may have been forgotten first, and begun anew with both estimates blank.
- The one exception is a marked conflict that names no key. A key that it left unreserved keeps its totals, its credit and its run of conflicts, apart from fading.
- A key that's written, and reported as only held shared, counts as unreserved. Its writers gain no reserved attempt, and none of its waiting.
- If a report gives each key's waiting, a key's share is the sum of its own times, and its `waited` grows by no more than that. That its weight, which orders `most_contended`, grows by just its own time and lost work is only tested.
- If the table has a free place for each key that a conflict names, they're all tracked, and only fading forgets a key. If it hasn't, at least one of them is tracked.
- An estimate's totals, including its waiting, are halved once in each half-life, and when it has had 256 attempts, apart from those that a trial spares, as [NOTES.md](NOTES.md) sets out.
- While a trial keeps a choice's totals, and they have fewer than 64 attempts, no number of attempts at the other choice changes them. Which attempts count as a trial's waste is only tested.
- A report is refused exactly in the cases that are listed for `record`, and then changes nothing.

**Space**
- At most `capacity` keys are tracked, each with at most `max_partners` partners.
- `most_contended()` lists each tracked key once, and never a lighter before a heavier. A key's exact weight is only tested.
- After any reports at all, a key is tracked if it has lately cost more than 2 / `capacity` of all the lost work and waiting. Both sides fade, and a key's waiting only counts while it's tracked, and not for a write under a shared hold. Where a report gives each key's time, those count in place of `waited`. This allows a microsecond of rounding for each key in a report and each half-life, and stops if the total ever passes 36,000 years.

**Groups**
- `groups()` gives exactly the sets of two or more keys that links connect, each in order, and no key is in two. With a `max_partners` of 1 they're pairs, and with 0 there are none.
- Two keys only become linked by a conflict on one of them, in an attempt that used both. That they do become linked is only tested.

No arithmetic or index in the package can panic. The ranges of the options are checked at run time, when you build them.

The code is generic, and the proofs are checked for Int and Text keys. [proved.stet](proved.stet) has the rules that span many reports, and it follows a heavy key for Int alone. The rules on a request's order, on what's left to reserve and on starting again are for Int alone too.

## What's only tested
The proofs say what the advice is, given the reports. That it works out well for operations that follow it is only tested:
- Keys whose optimistic attempts all fail are reserved however long their queue is, a key with a long queue stays optimistic if most attempts get through, and a cooled one is released. Operations follow the advice through fixed and generated rushes, on up to 100 keys, and on up to four if as few as one conflict in ten names a key.
- Trials cost little. Up to 1,000 workers reserve keys that fail half of the time or more in at least 90% of their first plans, and one that always fails in 95%. If few attempts fail, trying a queue takes at most 5% of their time, within the limits under "Trials". A key that has cooled and a queue that has gone are both noticed.
- A key with no queue is listed for writers who often fail on it, also if they first held it shared.
- A key with no queue that often fails is reserved beside a long queue, if reports give each key's waiting.
- Long operations that always fail are reserved, and short ones don't queue, if one kind only reads the key and the other writes it, or each has its own advisor.
- Among a key's writers, its readers get the advice that writers would get alone, and the reverse.
- Sixteen workers who read a key quickly and sometimes write it slowly lose under 8 s of work in 20,000 operations, against over 30 s if they all count as writers.
- Few operations queue in a burst, and few fail in a rush. Up to 255 workers follow the advice through fixed and generated bursts, and 32 read a price that's seldom written, in simulated time.
- Concurrent readers and writers who follow the advice all finish, with no deadlock, and lose far less work than by retrying. This is simulated with the demo's store, with up to 64 workers.
- Workers who find their keys midway, in any order, and follow the loop above, all finish with no deadlock. Sixteen who find a new invoice on each attempt take at most ten. Where nothing waits, they lose no more work than by plain retrying, wherever in an attempt the key is found. When up to 32 workers all find a hot key that way, they have under 50 conflicts in 960 operations.

So are these details:
- The exact `reserve_cost`, which keys a full table forgets, the weights that order `most_contended`, the order of the groups, and which keys become linked. Two plain models check them. One keeps every report of a short run. The other follows six keys through runs of 1,500 reports or more, which fade, evict, fill the windows and reach the limit on credit.
- Which partners a key keeps when there's no room for them all, and so which large groups are found whole. Groups of up to 40 keys are generated.
