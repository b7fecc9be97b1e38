# Limits in detail
[README.md](../README.md) explains trials, credit, bursts, rushes and groups, under "How it decides".

## Where the advice falls short
These come on top of the cases under "Limits" in README.md. In each of these, an operation still reserves everything after its allowed failures.
- **A key that's used with a much hotter one.** Each failure on it stands in the other's queue again, which `retry_cost` leaves out. So a short queue of its own can keep it optimistic, though reserving it would be quicker.
- **A store that seldom names a key.** A trial lasts until a conflict names the key. If one in ten does, a rush has 110 to 260 failures in 1,000 operations, in place of 10 to 20. At one in 50, half or more of the operations on several keys with a long queue may use up their failures. So a rush is only promised to be reserved where at least one conflict in ten names a key.
- **Long operations among short ones.** An advisor has one estimate for all of a key's readers and one for all of its writers, so it can't tell apart kinds of operation that use the key in the same way. If most get through and the queue is long, those that always fail use up their allowed failures each time. You can keep an advisor for each kind, since all lists follow the one order. But that can make things worse if the long operations have many keys that each fail only sometimes.
- **Readers who never fail on a key that its writers have linked,** or the reverse. They're told to reserve it along with its group, unless their queue outweighs what the group saves.
- **Many keys that each seldom fail.** Unless they're linked or in a rush, each has to save `min_saving` by itself, though the operation may fail most of the time. Lower that option if your operations have tens of such keys.

## Trials
About one operation in 50 fails on a hot key, if every conflict names a key, and trying a long queue takes about 2% of the workers' time. An operation's keys that are in a rush share their trials, so no more fail if it has many. These are the limits:
- **That holds for up to 1,000 readers and 1,000 writers of a key.** Beyond that, the share of trials grows with their number.
- **If one write can fail them all and their queue is long, it holds for 127.** With up to 255, a burst can pass for a rush if it comes just as they're back from a trial, which costs a few more turns of the queue. With more, every burst is a rush, and they're reserved nearly all the time.
- **The key has to be in about a tenth of the advisor's reports,** or more. For a smaller share, raise `half_life` to match, or its evidence won't last from one trial to the next.

Only a trial shows that the other choice has become better. Each of these may take about 1,000 of the key's attempts longer, while the evidence fades.

| Change | It can go unnoticed for |
|-|-|
| A reserved key has cooled | 50 operations for each worker, which is 50,000 at the limit. |
| It's one of several that an operation reserves | With one worker, 100 operations for each of those keys. With more, 50 for each worker and each key. If it's linked to keys that stay hot, four half-lives, should that be longer. |
| A queue has gone | 50 times the waiting in its last trial, counted in work. If all of the workers queued for 3 s, that's 150 s. Operations that use up their failures add their waiting, up to that of 1,000 attempts in all, but a few hundred of them also show that it has gone. |

A queue that grows shows in the next reserved attempts, and a key that heats up in the next optimistic ones.

## Bursts and rushes
These limits on bursts and rushes count only the conflicts that name the key. If one in ten does, a rush takes ten times as many failures to notice.

- **A burst of up to 255 conflicts is ridden out,** if at least 128 attempts have got through since the last one. After fewer, it has to be shorter than twice their number, plus any credit that was left over. Bursts that come close together add up. With 32 workers, the limit is seven writes in a row that each fail them all.
- **A rush goes unnoticed for at most 256 conflicts in a row,** plus the attempts that are already under way. One that gets through meanwhile earns its credit, and starts the count of 16 again. If your store names only one key for each conflict, each key needs its own run of conflicts, so that's 256 for each key.
- **A key with no past has no credit,** since it's only tracked from its first conflict, and nor has one that's just been in a rush. So 16 conflicts in a row count as a rush, and it's reserved until a trial falls between bursts, with enough successes to cover the next. If your bursts are perfectly regular, several trials in a row can hit one. In simulation, that has lasted for up to 500 operations for each worker.
- **A run of conflicts can come by chance,** and the key is then reserved until its next trial. That's usual if more than about two in three attempts fail. If fewer do, the key builds up credit, and it's rare.

A burst's lost work still counts in `retry_cost`, so a key with a short queue may be reserved after each one. With 255 workers, that can be a queue of up to about 10 attempts' work.

## How large a group can be
Two keys are linked only if each remembers the other, so `max_partners` limits the groups that are found.
- **A group of up to `max_partners` + 1 keys** is found whole, even if your store names one key for each conflict. That takes up to 18 conflicts on each key once they're all tracked. Other tracked keys that its operations use compete for those places, and so for a while do any keys that they used to use.
- **A larger one** is found whole if every conflict names all of its keys, and `max_partners` is at least 2. Any other keys that those conflicts name have to have lost less work. If conflicts name only some, it may be found in pieces, or not at all.
- **With a `max_partners` of 1,** no group has more than two keys. Six keys that always fail together give one pair, and the other four are in no group. With 0, there are no groups.

A key that's left out of its group is still weighed by itself, and with the other keys that are in a rush.

## Starting again
The rule of [`should_start_again`](usage.md#finding-a-key-midway) guesses wrong in these cases:
- **It leaves out the queues of the keys that are held.** Starting again always stands in them twice, and going on only does if the attempt fails. So where they're long, it starts again too readily.
- **It goes by the key's average attempt.** One that's much longer than the others goes on when it should start again, and a much shorter one does the reverse.
- **It rates the risk too low when it has few conflicts to go by.** Each estimate starts as if 12 attempts had cost nothing, so some attempts go on that are sure to fail, until they've raised it.
- **After the allowed failures it always goes on,** even without a hot key, and so it always does if none are allowed. That can cost an attempt, and the next one plans for the key. An operation that finds another hot key out of order on every attempt can fail every time.
