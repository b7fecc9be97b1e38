# Notes

## Open questions about the spec
None.

## Rules that must always hold
1. Operations that follow their lists, or the loop in docs/usage.md, can't deadlock on each other. Every list is in the one ascending order of the keys, with no repeats, and what's left to reserve comes after every key that's held.
2. I'm only told to reserve my operation's own keys: exclusively if it writes them, and shared if it only reads them.
3. What's left to reserve is the ordinary plan, without the reservations that I already hold.
4. An operation that has failed the allowed number of times is told to reserve all of its keys, written or read. If it's refused what's left, its next ordinary plan has them all.
5. The order in which a request gives its keys, or what it holds, never changes the answer.
6. A key that no conflict has named is only reserved under rule 4, and no attempt is abandoned over it.
7. A key is never blamed for a conflict that didn't name it. One that I mark as having no known key never counts as getting past a key that it left unreserved, either.
8. When I report each key's waiting, no key is ever charged for another's queue.
9. An attempt that only reads a key never counts for or against its writers' estimate, and the reverse. A write under only a shared hold never counts as a writer's reserved attempt.
10. Memory stays fixed, however many keys go by, and a crowd of quiet keys can't push out a heavily contended one.

The rest speak of all of a key's readers, taken together, and separately of all of its writers.

11. A key is reserved while retrying costs clearly more than waiting, and goes back to optimism when it no longer does. Keys are only weighed together if they're linked or in a rush.
12. A longer queue never keeps operations in retries that are sure to fail and end in that same queue, where at least one conflict in ten names a key. An occasional trial is fine, and so is the time that README.md allows for noticing a rush.
13. A key stays optimistic while its queue costs far more than its retries and most attempts get through, also when conflicts come in bursts, up to README.md's limit. A key with no past may be misjudged for a while.
14. However many workers use a key, up to README.md's limit, trials of the worse choice cost them only a small share of their operations.

## Other rules that a user would notice
These are the ones that README.md and its pages in docs/ don't give.

**Reports**
- A report with several faults is refused for the first of these: a negative `duration` or `waited`, an unused key that's held, an unused key that's named, and then each time in `waited_for` in its order. A time that's both negative and for an unreserved key is refused as negative.
- A negative time in `waited_for` is refused even if the key's sum isn't negative, and a time of 0 counts as given. `waited` needn't be their sum, but it's still refused if it's negative.
- The keys that one conflict names share its lost work equally. Shares of work and of waiting round up to a microsecond, and an attempt counts as at least a microsecond of work.
- If no tracked key was reserved, `waited` is charged to nobody.
- The waiting for a key goes to its readers if the attempt only read it, even if the store took it exclusively.
- A key that's in both `reserved` and `held_shared` counts as only held shared. If it's written, it still counts among the attempt's reserved keys where a rule below goes by their number.

**Costs**
- With the default options, a new key is reserved after three equally long conflicts in a row, and a steady one when more than about one attempt in six fails on it, unless its queue counts against that.
- If a group saves exactly `min_saving`, rounding decides whether it's listed.
- A key's risk, for `should_start_again`, is its optimistic attempts' lost work divided by 12 more than their number, and rounded down to a microsecond. A negative time worked counts as none.

**Credit and rushes**
- A new key starts as if its latest 16 optimistic attempts had got through.
- An attempt that only failed on other keys, or that reserved the key, changes neither its run of conflicts nor its credit. Credit doesn't fade, and is lost if the key is forgotten.
- A rush ends when an optimistic attempt gets through. It also lapses once its conflicts have faded away, and the key has been reserved 100 times for each tracked key that was reserved in its latest conflict. That count doesn't fade, and nameless conflicts don't add to it.

**Trials**
- A trial of a choice begins when an attempt wastes time by it while its totals have fewer than 64 attempts, or less than 64 times this one's waiting. Each later one that wastes time by it against the advice joins the trial. One that wastes time as advised ends it, and may begin another.
- The advice, here, is what the costs say just before the report. That's what a first plan would list, unless no failures are allowed: then a plan lists every key, but trials still go by the costs.
- An attempt's waste is the key's waiting, plus its whole duration if the conflict names the key. If it left the key unreserved against the advice, any named conflict counts, once and then once more for each tracked key that it reserved.
- A trial keeps its choice's totals for at least 50 times the waste of its first attempt. Each later one adds 50 times its waste, but not past 1,000 times that. Each of the key's attempts then takes its duration off, and a half-life takes off 256 of the trial's mean attempt.
- Totals that are kept aren't halved while they have fewer than 64 attempts. An attempt that joins a trial doesn't halve the other choice's.

**Groups**
- Two keys are linked when each was in at least three, and more than half, of the other's recent conflicts. Those counts are halved each half-life, and when a key reaches 32 conflicts. A plan follows only links between the operation's own keys.
- A key that has cooled stays reserved with its group until their links fade, if its queue costs less than the group saves.
- If an operation has more keys than `max_partners`, a key picks those that the conflict named too, and then those that have lost the most work lately. An untracked one gives up its place if a tracked one would be left out.

**Forgetting**
- A key's weight is the lost work and waiting that it has been charged. It's halved each half-life, and a key is forgotten when it has none left. `most_contended` goes by it.
- When a new key finds the table full, the heaviest weight in the lighter half is taken off every key.
- Time is counted in reports, so an idle advisor forgets nothing, and the same reports always give the same advice.
