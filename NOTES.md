# Notes

## Open questions about the spec
None.

## Rules that must always hold
1. Readers and writers who follow their lists can't deadlock on each other: every list is in the one ascending order of the keys, with no repeats, and what's left to reserve comes after every key that's held.
2. I'm never told to reserve a key that my operation neither writes nor reads.
3. An operation that has failed the allowed number of times is told to reserve all of its keys, written or read, apart from the reservations that it already holds. If it's refused, its next ordinary plan has them all.
4. A key is never blamed for a conflict that didn't name it, and a key that no conflict has named is only reserved under rule 3.
5. Memory stays fixed, however many keys go by, and a crowd of quiet keys can't push out a heavily contended one.
6. A key is reserved for its readers while their retrying costs clearly more than their waiting, and they go back to optimism when it no longer does. The same goes for its writers.
7. A longer queue never keeps a key's readers, or its writers, in retries that are sure to fail and end in that same queue, where at least one conflict in ten names a key. An occasional optimistic trial is fine, and so is the time that README.md allows for noticing a rush.
8. A key's readers stay optimistic while their queue costs far more than their retries and most of their attempts get through, also when their conflicts come in bursts, up to README.md's limit. The same goes for its writers. Those with no past may be misjudged for a while.
9. When I report each key's waiting, no key is ever charged for another's queue.
10. A conflict that I mark as having no known key blames nobody, and never counts as getting past a key that it left unreserved.
11. A plan is told which keys an operation reads and writes, and no more of its kind. An advisor has one estimate for a key's readers and one for its writers, so rules 6 to 8 speak of all the readers that are reported to it, taken together, and separately of all the writers.
12. An operation's keys are weighed together only if they're linked or in a rush.
13. I'm never told to share a key that I write, or to take exclusively one that I only read.
14. An attempt that only reads a key never counts for or against its writers' estimate, and the reverse.
15. The order in which a request gives its keys, or what it holds, never changes the answer.
16. I'm never told to take a reservation that I already hold.
17. With nothing held, what's left to reserve is exactly the ordinary plan.
18. However many workers use a key, up to README.md's limit, trials of the worse choice cost them only a small share of their operations.
19. Operations that follow README.md's loop never deadlock, and never abandon an attempt over a key that no conflict has named.
20. A write that I report under only a shared hold never counts as a writer's reserved attempt.

## Other rules that a user would notice
- The waiting for a key goes to its readers if the attempt only read it, even if the store took it exclusively.
- A key that's in both `reserved` and `held_shared` counts as only held shared. If it's written, it counts as unreserved in every rule below, except that it takes its share of `waited`, and is one of the attempt's tracked keys that were reserved.
- If several reasons to refuse a request apply, it's given the first of these: it holds an unused key, it needs an upgrade, or it's out of order.
- A key's risk, for `should_start_again`, is its optimistic attempts' lost work divided by 12 more than their number, and rounded down to a microsecond. All that's left to reserve counts, and not just the key that caused the refusal. A negative time counts as none.
- Where a rule below speaks of a key's attempts, totals, queue, credit, run of conflicts, rush or trials, its readers and its writers each have their own. Its weight, its partners and its links are shared.
- Two keys clash together when each has conflicts of its own, and most of them were in operations that used the other. That works with a store that names only one key for each conflict.
- By default, a second of waiting counts half as much as a second of lost work, since a waiter is idle.
- The keys that one conflict names share its lost work equally. Unless a report gives a time for some key, the tracked keys that it reserved share its waiting equally, and if there are none, it's charged to nobody. Shares round up to a microsecond, and an attempt counts as at least a microsecond of work.
- A key that's repeated in a report or a request counts once, but its times in `waited_for` add up. A negative one is refused even if their sum isn't, and a time of 0 counts as given.
- `waited` needn't be the sum of `waited_for`, but it's still refused if it's negative.
- A conflict on a key that was reserved counts against reserving it, since reserving didn't help.
- A failure that names no key and isn't marked blames nobody, and counts as an attempt that got past each of its keys. A marked one counts that way for just the keys that it reserved, and its lost work is charged to nobody.
- Each estimate starts as if 12 attempts had cost nothing. With the default options, a new key is reserved after three equally long conflicts in a row, and a steady one when more than about one attempt in six fails on it, unless its queue counts against that.
- A key's queue stops counting after 16 optimistic conflicts in a row if it has no credit left, and counts again once an attempt gets through or the key is due for a trial. A new key starts as if its latest 16 had got through, but with no credit.
- An attempt that only failed on other keys, or that reserved the key, changes neither its run of conflicts nor its credit. Credit doesn't fade, and is lost if the key is forgotten.
- Such a run can come by chance, and the key is then reserved until its next trial. That's usual if more than about two in three attempts fail. If fewer do, the key builds up credit, and it's rare.
- If a store names one key for each conflict, each key of a group with a long queue needs its own run of conflicts.
- A key in a rush is due for a trial once its conflicts have faded away, and it has been reserved 100 times for each tracked key that was reserved in its latest conflict. That count doesn't fade, and nameless conflicts don't put off a trial.
- A key's totals are also halved when they reach 256 attempts, so a busy key is judged by its latest ones.
- A trial of a choice begins when an attempt wastes time by it while its totals have fewer than 64 attempts, or less than 64 times this one's waiting. It takes in each later one that wastes time by it against the advice, which is what a first plan would say just before the report. One that wastes time as advised ends it, and may begin another.
- An attempt's waste is the key's waiting, plus its whole duration if the conflict names the key. If it left the key unreserved against the advice, any named conflict counts, once and then once more for each tracked key that it reserved.
- A trial keeps its choice's totals for at least 50 times the waste of its first attempt. Each later one adds 50 times its waste, but not past 1,000 times that. Each of the key's attempts then takes its duration off, and a half-life takes off 256 of the trial's mean attempt.
- Totals that are kept aren't halved while they have fewer than 64 attempts. A trial's later attempts don't halve the other choice's.
- Two keys are linked when each was in at least three, and more than half, of the other's recent conflicts. A plan follows only links between the operation's own keys.
- If a group saves exactly `min_saving`, rounding decides whether it's listed.
- A key that has cooled stays reserved with its group until their links fade, if its queue costs less than the group saves. Links are shared, so that also goes for readers who never fail on a key that its writers have linked, and the reverse.
- If an operation has more keys than `max_partners`, a key picks those that the conflict named too, and then those that have lost the most work lately. An untracked one gives up its place if a tracked one would be left out.
- A key's weight is the lost work and waiting that it has been charged. It's halved each half-life, and a key is forgotten when it has none left. `most_contended` goes by it.
- When a new key finds the table full, the lighter half of the keys are forgotten, or more if they tie. The heaviest of their weights is taken off each of the others.
- A key's counts of conflicts with its partners are halved each half-life, and when it reaches 32 conflicts.
- Time is counted in reports, so an idle advisor forgets nothing, and the same reports always give the same advice.
