# contention
This package helps a program whose workers change shared records, each of which has a key. A worker can be optimistic, which means that it does its work and tries again if another got in the way. Or it can reserve a key first, and wait its turn. Retrying is cheap for a quiet record and ruinous for a popular one, so the package decides for each key.

You tell an advisor how each attempt went, and it tells you which keys to reserve before the next, and in what order. It holds no locks and reads no clock, so it fits any store.

## Getting started
Add the package to your project with `stet add PATH_TO_THIS_FOLDER local/contention`. Then put this in src/main.stet, and run it with `stet run src/main.stet`.

```stet
import local/contention { Advisor, Report }

fn main() {
  var advisor = Advisor<Text>.new()
  keys: List<Text> = ["stock", "customer"]
  for sale in 1..=2 {
    var failures = 0
    loop {
      reserved = advisor.plan(keys, failures)
      conflicts = try_to_sell(reserved)
      advisor.record(Report { keys: copy keys, reserved, duration: 10ms, conflicts })

      outcome = if conflicts.is_empty() { "succeeds" } else { "fails" }
      Console.print("Sale {sale} reserves [{reserved.join(", ")}] and {outcome}.")
      if conflicts.is_empty() { break }
      failures += 1
    }
  }
}

// This stands for your store. It would reserve the keys in that order, do the work, release them,
// and return the keys that conflicted. Here the stock always conflicts unless it's reserved.
fn try_to_sell(reserved: [Text]) -> List<Text> {
  if reserved.has("stock") { [] } else { ["stock"] }
}
```
```text
Sale 1 reserves [] and fails.
Sale 1 reserves [] and fails.
Sale 1 reserves [] and fails.
Sale 1 reserves [customer, stock] and succeeds.
Sale 2 reserves [stock] and succeeds.
```

The first sale uses up its three allowed failures, and so is told to reserve everything. By then the advisor has learned which key is to blame, and the second sale queues for just that one. In a real program, report how long each attempt worked as `duration`, and how long it queued as `waited`.

[demo/main.stet](demo/main.stet) has a whole loop to copy, with sixteen tasks that share one advisor. In one run of `stet run demo/main.stet`, retrying alone lost 8.1 s of work, and reserving everything took 3,711 reservations. Following the advice lost 0.09 s, and took 618. [docs/usage.md](docs/usage.md) covers keys that are only read, keys that are found midway, and the two rules that your store has to keep.

## What you can rely on
It's proved, for any reports at all, that:
- Every list has only the operation's own keys, in one ascending order, with no repeats. That order is what keeps workers from deadlocking.
- An operation that has failed the allowed number of times is told to reserve all of its keys.
- A key is only blamed for a conflict that names it.
- No more than a fixed number of keys are tracked, and a key that has lately cost a large share of the time is among them.

That the advice saves time is only tested, in simulations, and there are workloads where it [does worse than plain retrying](#limits). That workers who follow it all finish is only tested too. The last two sections of this page give the full lists.

## Calls and options
| Call | What it does |
|-|-|
| `Advisor<K>.new(options)` | Makes an advisor. A key is anything that can be ordered and hashed, such as a Text, an Int or a tuple. |
| `plan(keys, failures)` | Returns the keys to reserve, in order, for an operation that has failed that many times. They all count as written. |
| `plan_with_reads(keys, reads, failures)` | The same, for an operation that writes `keys` and reads `reads`. Each item is a `Reservation`, with a `key` and a `mode`, which is `:shared` or `:exclusive`. |
| `left_to_reserve(keys, reads, failures, held)` | Returns that plan without the reservations that are `held`, for an operation that has found a key midway. It fails with a `Refusal` if the operation holds a key that it doesn't use, needs a key exclusively that it holds shared, or needs one that comes before one that it holds. |
| `should_start_again(keys, reads, failures, held, worked)` | Says whether an attempt that was refused should be abandoned, or go on with what it holds. |
| `record(report)` | Learns from an attempt. Report successes too. It fails with `BadReport` on a negative time, a held or conflicting key that the attempt neither wrote nor read, or a waiting time for a key that it didn't reserve. |
| `stats_for(key, access)` | Returns the recent attempts, conflicts, lost work and waiting of a tracked key's readers (`:reading`) or writers (`:writing`), and the two estimated costs that their plans go by. |
| `stats(key)` | Returns the totals of both, with the writers' two costs. |
| `most_contended()` | Lists the tracked keys, costliest first. |
| `groups()` | Lists the groups of keys that clash together. |

| Option | Default | Meaning |
|-|-|-|
| `allowed_failures` | 3 | After this many, an operation reserves all of its keys. |
| `capacity` | 1024 | The most keys that are tracked. Allow twice as many as you expect to be contended. |
| `wait_weight` | 0.5 | How bad waiting is, beside the same time in lost work. A waiter leaves the machine free. |
| `min_saving` | 0.2 | The share of an attempt's duration that reserving has to save. |
| `half_life` | 10,000 | The number of reports after which most old evidence counts half. |
| `max_partners` | 16 | The most other keys that are remembered with each key, to find its group. For groups of n keys, allow at least n - 1. |

A `plan` and a `record` of four keys take under a microsecond together, on average, in [test/scale.stet](test/scale.stet). When the table of tracked keys is full, and once in each half-life, a `record` also makes a pass over all of them.

## How it decides
**Costs.** A key is tracked from its first conflict. The advisor then estimates what the two choices cost for one operation, in seconds of work.
- `retry_cost` is the work that optimistic attempts lose to the key.
- `reserve_cost` is any work that's lost to it though it's reserved, plus the waiting that retrying would have avoided, times `wait_weight`.

The key is reserved if `retry_cost` exceeds `reserve_cost` by more than `min_saving` of an attempt's mean duration. Its readers and its writers each have their own estimate, and everything down to "Groups" goes for each separately.

**Trials.** Evidence fades: the totals are halved in each half-life, and whenever they reach 256 attempts. Each estimate also starts as if 12 attempts had cost nothing. So the choice that's not in use comes to look cheap, and is tried again, which is called a trial. That's how a key that has cooled is released, and why one that stays hot still has a few conflicts. All of a key's workers get the same advice, so they all join in each trial. To keep that cheap, what a trial finds doesn't fade until they've worked 50 times as long as it wasted, in waiting and in failed work.

**Bursts, credit and rushes.** One write can fail every attempt that's under way, and the next ones then get through. That's a burst. In a rush, optimistic attempts keep failing for as long as they're made. The two look alike at first, so the advisor tells them apart by credit. Each optimistic attempt that gets through earns the key credit for two conflicts, up to 256, and each optimistic conflict on it spends one. While there's credit left, it's a burst. When there's none, and the latest 16 have all failed, it's a rush.

**Queues.** An operation that uses up its allowed failures queues after all, so that waiting is in neither cost. The chance of that is the share of the key's latest 16 optimistic attempts that failed on it, to the power of `allowed_failures`. In a burst, that share counts as at most a half. So a long queue keeps a key optimistic while most attempts get through, and counts for nothing in a rush. `waited` still shows the whole queue.

**Groups.** Two keys are linked when each has conflicts of its own, and most of them were in operations that used the other. Keys that links connect are a group. It's no use to queue for one and then fail on the next, so they're also weighed together, by the sums of their costs. So are all of an operation's keys that are in a rush. Each counts by the estimate for the way that the operation uses it.

## Limits
- **Readers' shared holds make writers queue, and that isn't weighed.** Beside one reader who takes 1 s, four writers who take 1 ms finished 6,732 writes, against 238,868 by plain retrying.
- **Operations on several of many warm keys can do worse than with either fixed choice.** With 64 workers who each write 4 of 100 keys, 24,506 operations finished, against 28,789 by plain retrying and 26,382 by reserving everything.
- **A key that fails 70% of attempts can pass for a rush.** With 10 ms of work and a 400 ms queue, that cost 1.85 times as much as plain retrying.
- **[The loop for keys that are found midway](docs/usage.md#finding-a-key-midway) keeps every key that it has found,** so it may queue for one that it no longer needs. With 64 workers who each write the next invoice, some operations took 21 s, where a turn of the queue is 0.6 s.
- **An attempt that holds an unused key can only be reported with that key among its own.** Give it in `reads`, or `record` refuses the report.
- **Keys that tie are forgotten together.** A new key that finds the table full pushes out the half that have cost least, and any that tie with those. With a `capacity` of 4, one conflict that names five keys leaves only the last of them tracked.
- **Trials stay cheap for up to 1,000 readers and 1,000 writers of a key,** or 127 if one write can fail them all and their queue is long.
- **A burst of more than 255 conflicts passes for a rush,** and so can a shorter one if the key has less credit. A rush can go unnoticed for 256 conflicts in a row.

[docs/limits.md](docs/limits.md) has the details, and the other limits: on stores that seldom name a key, long operations among short ones, large groups, and how soon a change is noticed.

## What's proved, in full
**Lists**, from both `plan` and `plan_with_reads`
- Every list is in strictly ascending key order, so it has no repeats, and it has only the operation's own keys, written or read.
- A listed key is exclusive if the operation writes it, and shared if it only reads it.
- The order of a request's keys, and their repeats, never change its plan.
- From the allowed number of failures on, the list has all of the operation's keys.
- Before that, it has just the tracked keys whose reserving saves more than the minimum: by themselves, with their group, or with the operation's other keys that are in a rush.
- So a key whose `retry_cost` exceeds its `reserve_cost` by more than the minimum saving is always listed.
- Before the allowed number of failures, any other key is only listed if it's linked to another of the operation's keys, or in a rush along with one. The list is then empty if reserving would save nothing on any key.

Here and below, a key's costs, credit and rush are its readers' if the operation only reads it, and otherwise its writers'.

**What's left to reserve**
- Unless the request is refused, it's exactly the list from `plan_with_reads`, without the reservations that are held and the keys that are held exclusively. With nothing held, it's that whole list, and is never refused.
- It's in strictly ascending order, and each of its keys comes after every held one. So it never has a key that's held, in either mode.
- From the allowed number of failures on, each of the operation's keys is either held or listed, and exclusively if it's written.
- A request is refused exactly in the three cases that are listed for `left_to_reserve`, with the first reason that applies.
- A refused attempt is told to start again exactly when it has failures left, and has worked for less than the sum of the risks of what's left. So there's always something left, and each of those keys is tracked, which takes a conflict that named it. The figure for a key's risk is only tested.

None of this says that an operation finishes. One that goes on after a refusal can still fail, even after its allowed failures.

**Costs**, for a key's readers and for its writers
- `stats` gives the sums of their totals, with the writers' two costs.
- `retry_cost` is the optimistic attempts' lost work, divided by 12 more than the number that got past the key. `reserve_cost` counts at most the whole queue. The exact share that it counts is only tested.
- In a rush, no waiting counts. The key is listed if the lost work that reserving saves is over the minimum, however long its queue is.
- While a key has credit, it's not listed for its own sake if half of its weighted queue outweighs its retries. It may still be listed for its group, or after the allowed number of failures.
- A key is in a rush by the 256th optimistic conflict in a row that names it, whatever came before, and by the 16th if it had no credit.
- A burst of up to 255 conflicts leaves a key with credit, if it's shorter than twice the optimistic attempts that got through since the last conflict.

The last two rules need the key to be tracked throughout. The two bounds on the queue leave about 0.2% for rounding, and say nothing if `wait_weight` is over 1e30.

**Learning**
- A new advisor tracks nothing. A report never starts tracking a key that its conflict didn't name, and never raises such a key's conflicts or lost work, for its readers or its writers.
- A report adds one attempt to each of its keys that's tracked afterward, with that key's share of the lost work and of the waiting. That goes to the key's readers if it was only read, and otherwise to its writers. The key's other estimate only fades, and so do other keys' totals. A named key may have been forgotten first, and begun anew with both estimates blank.
- The one exception is a marked conflict that names no key. A key that it left unreserved keeps its totals, its credit and its run of conflicts, apart from fading.
- A key that's written, and reported as only held shared, counts as unreserved. Its writers gain no reserved attempt, and none of its waiting.
- If a report gives each key's waiting, a key's share is the sum of its own times, and its `waited` grows by no more than that. That its weight, which orders `most_contended`, grows by just its own time and lost work is only tested.
- If the table has a free place for each key that a conflict names, they're all tracked, and only fading forgets a key. If it hasn't, at least one of them is tracked.
- An estimate's totals, including its waiting, are halved once in each half-life, and when it has had 256 attempts, apart from those that a trial spares, as [NOTES.md](NOTES.md) sets out.
- While a trial keeps a choice's totals, and they have fewer than 64 attempts, no number of attempts at the other choice changes them. Which attempts count as a trial's waste, and as going against the advice, is only tested.
- A report is refused exactly in the cases that are listed for `record`, and then changes nothing.

**Space**
- At most `capacity` keys are tracked, each with at most `max_partners` partners.
- `most_contended()` lists each tracked key once, and never a lighter before a heavier. A key's exact weight is only tested.
- After any reports at all, a key is tracked if it has lately cost more than 2 / `capacity` of all the lost work and waiting. Both sides fade, and a key's waiting only counts while it's tracked, and not for a write under a shared hold. Where a report gives each key's time, those count in place of `waited`. This allows a microsecond of rounding for each key in a report and each half-life, and stops if the total ever passes 36,000 years.

**Groups**
- `groups()` gives exactly the sets of two or more keys that links connect, each in order, and no key is in two. With a `max_partners` of 1 they're pairs, and with 0 there are none.
- Two keys only become linked by a conflict on one of them, in an attempt that used both. That they do become linked is only tested.

No arithmetic or index in the package can panic. The ranges of the options are checked at run time, when you build them.

The claims are at the top of each call in [contention.stet](contention.stet), and [proved.stet](proved.stet) has the rules that span many reports. The code is generic, and the proofs are checked for Int keys. Those of `plan_with_reads`, `record`, `most_contended` and `groups` are checked for Text keys too.

## What's only tested, in full
The proofs say what the advice is, given the reports. That it works out well for operations that follow it is only tested:
- Keys whose optimistic attempts all fail are reserved however long their queue is, a key with a long queue stays optimistic if most attempts get through, and a cooled one is released. Operations follow the advice through fixed and generated rushes, on up to 100 keys, and on up to four if as few as one conflict in ten names a key.
- Trials cost little. Up to 1,000 workers reserve keys that fail half of the time or more in at least 90% of their first plans, and one that always fails in 95%. If few attempts fail, trying a queue takes at most 5% of their time, within [the limits](docs/limits.md#trials). A key that has cooled and a queue that has gone are both noticed.
- A key with no queue is listed for writers who often fail on it, also if they first held it shared.
- A key with no queue that often fails is reserved beside a long queue, if reports give each key's waiting.
- Long operations that always fail are reserved, and short ones don't queue, if one kind only reads the key and the other writes it, or each has its own advisor.
- Among a key's writers, its readers get the advice that writers would get alone, and the reverse.
- Sixteen workers who read a key quickly and sometimes write it slowly lose under 8 s of work in 20,000 operations, against about 30 s if they all count as writers.
- Few operations queue in a burst, and few fail in a rush. Up to 255 workers follow the advice through fixed and generated bursts, and 32 read a price that's seldom written, in simulated time.
- Concurrent readers and writers who follow the advice all finish, with no deadlock, and lose far less work than by retrying. This is simulated with the demo's store, with up to 64 workers.
- Workers who find their keys midway, in any order, and follow [the loop for that](docs/usage.md#finding-a-key-midway), all finish with no deadlock. Sixteen who find a new invoice on each attempt take at most ten. Where nothing waits, they lose no more work than by plain retrying, wherever in an attempt the key is found. When up to 32 workers all find a hot key that way, they have under 50 conflicts in 960 operations.

So are these details:
- The exact `reserve_cost`, which keys a full table forgets, the weights that order `most_contended`, the order of the groups, and which keys become linked. Two plain models check them. One keeps every report of a short run. The other follows six keys through runs of 1,500 reports or more, which fade, evict, fill the windows and reach the limit on credit.
- Which partners a key keeps when there's no room for them all, and so which large groups are found whole. Groups of up to 40 keys are generated.
