# Reviews

## 2027-01-09, at 554da15
Two bugs, both in operations that find a key midway. Options are the defaults unless it says otherwise.

### Bug 1: an operation that has used up its failures is refused for as long as others keep working
**Input.** README.md's `sell` loop, on the demo's store, in simulated time. Each operation writes "sequence", reads its version n, and so finds that it writes "invoice n" too. It works for 5 to 15 ms, and commits both. 64 workers each do that over and over. The loop is as README.md has it: it keeps every key that it has found, reads again, and marks a refused attempt.

**Right answer.** Every operation finishes within a few turns of the queue. Using up the allowed failures is meant to get an operation through. README.md warns of being refused for ever only if it doesn't plan for all of the keys that it knows, and this one does.

**What happened.** One operation had three conflicts, and was then refused with `:out_of_order` on every attempt until the other workers had run out of work. Each time that it reached the head of the queue, it found a new invoice, which nobody had ever conflicted on.

| Operations for each worker | Its refusals | It took | Keys that it had by then |
|-|-|-|-|
| 100 | 62 | 41 s | 64 |
| 200 | 162 | 107 s | 164 |
| 400 | 362 | 240 s | 364 |

With "ticket n" in place of "invoice n", which comes after "sequence", nothing was refused and the slowest operation took 0.8 s. It takes bad luck to have three conflicts: it came in 3 of 9 seeds with 64 workers and 100 operations each, and in 3 of 5 with 16 workers and 500. With `allowed_failures: 1`, 16 workers and 100 operations each, 34 operations were refused more than ten times.

### Bug 2: a key stays optimistic for writers who first held it shared, though they keep failing and it has no queue
**Input.** Two kinds of operation take turns, 10,000 of each. Attempts work for 10 ms, and nothing ever waits.
- One only reads "price", and fails on it unless it's reserved. So readers are told to share it.
- The other plans for reading "price", and so holds it shared. It then finds that it writes it too, and asks `left_to_reserve`. Unless it holds the key exclusively, it fails on it with a chance of 0.3. It follows README.md: each attempt is reported with all that it reserved, a retry plans for the write, and a refused attempt (0.1 ms) is marked.

**Right answer.** "price" is listed for its writers, by rule 6 of NOTES.md. Their retries cost over 0.4 of an attempt, there's no waiting, and no attempt that held it exclusively ever failed. If the same writers declare the write from the start, it's listed for 9,465 of them, and they have 201 conflicts.

**What happened.** It was listed for 974, and they had 3,872 conflicts. The writers' `reserve_cost` ended at 0.0030 beside a `retry_cost` of 0.0033, with `waited` at 0. With `allowed_failures: 1` it was never listed, at any chance from 0.3 to 1. At a chance of 1, all 10,000 writers failed once, against 118 if they declare the write. With the default of 3, the harm shrinks as the chance rises: 916 conflicts against 155 at 0.4, and 238 against 118 at 1.

### For the owner to decide
- **The work that a refusal throws away is never weighed, so the advice can be worse than none.** Each of 10,000 operations writes one of five orders, and after 9 ms of its 10 finds one of five accounts. Each key fails a fifth of the attempts that don't reserve it. The advice led to 5,481 refusals and 62 s of lost work, where reserving only after the allowed failures lost 54 s. With "stock" in place of "account", it lost 13 s. Likewise, about nine in ten operations that read a hot key and then wrote it were refused once, in simulations with readers beside them. This bears on the open question in NOTES.md.
- **An attempt that's refused with `:holds_unused_key` can't be reported as the ticket and README.md ask,** with all that it reserved. For the ticket's case 5, `record` fails with `:reserved_unused_key`. README.md's loop never drops a key, so it doesn't meet this. One that does, and doesn't catch the failure, ends there and never starts again.
- **The gaps under "Where the advice falls short" in README.md** can each cost a user throughput. They're stated there with figures, and I didn't measure them again.
- **Keys that tie are all forgotten at once, as NOTES.md says.** After four conflicts that each name the same 1,024 keys, all of them are listed. With 1,025, four are tracked and none is listed.

### Tried, with nothing wrong
- README.md's three examples, in a program that imports the package.
- Nine types of key with their edge values, among them Text with NUL and emoji, the extreme Ints, tuples, bytes and Decimals. They gave the right plans and groups, and the importing program passed `stet prove`.
- Operations of up to 200,000 keys that all conflict, with a `capacity` from 1 to 400,000, and a `max_partners` from 0 to 2^56. No call took more than about 0.3 s.
- A hot key among new ones. Memory was 14 MB after a million reports, and the same after ten million.
- In a copy, I took out the `:out_of_order` refusal, and `stet prove` failed. So it does check the claims of `left_to_reserve`, though the demo never calls it.

## 2027-01-09, second review, at c71dbaf
The code hasn't changed, so bugs 1 and 2 stand. This review looked at many workers who use one key at once, and at the time that they lose. It found two more bugs, and neither involves a key that's found midway. Options are the defaults unless it says otherwise.

### Bug 3: readers who nearly always get through spend nine tenths of their time in a long queue
**Input.** The demo's loop, on the demo's store, in simulated time. 64 workers only read "price", for 5 to 15 ms. 32 others write it, for 50 to 150 ms, and so keep a queue of about 3 s. Each write fails the reads that are under way, which is one attempt in ten. The figures are for 100 s, after 60 s to settle.

**Right answer.** The readers stay optimistic, by rule 8 of NOTES.md. A retry costs 10 ms and the queue seconds, and the bursts are well within README.md's limit: about 64 conflicts, with hundreds of successes between. README.md does say that a key "whose queue hasn't been seen lately" may be reserved until the first waiting is reported. But that reads as a brief trial, and this queue was seen moments before.

**What happened.** Every few seconds, the readers were all sent into the queue again, for as long as the run lasted. The writers finished about 990 operations either way.

| | Reads finished | Their waiting | Their lost work |
|-|-|-|-|
| Following the advice | 68,821 | 5,596 s | 83 s |
| Reserving only after the allowed failures | 546,431 | 0 s | 716 s |

Two other seeds finished 62,745 and 50,466 reads. With 8 writers, it was 157,310 against 545,799, and with 16 readers, 68,345 against 136,604. Under 3% of the first plans listed the key, so a count of plans doesn't show the harm.

It also shows with no store and no chance. Report one reader's conflict, and then run 100,000 rounds of 10 ms, in which 64 readers all ask for a plan and then all report. Every 50th round fails the optimistic ones. One that reserves is away for 320 rounds, and then reports 3.2 s of waiting. Each of the 286 bursts that they met sent all 64 into the queue, and they finished 532,096 operations, where retrying finishes 6,272,000. With 16 readers, the key was never listed.

### Bug 4: the more readers a hot key has, the less it's reserved, until every operation fails
**Input.** Rounds in which each worker asks `plan_with_reads` for reading "price", and then each reports. An attempt works for 10 ms, and fails on the key unless it's reserved. Nothing ever waits, since readers share it. The figures are for 1,500 rounds, after 500 to settle.

**Right answer.** It's listed for nearly every operation, by rule 6, since every retry is wasted and reserving costs nothing. Rule 7 allows an occasional trial, and README.md says that in a rush "only about one operation in 50 fails". It sets no limit on the workers, and only excuses the attempts that are under way while a rush is first noticed.

**What happened.** With 1,000 workers, none of 750,000 first plans listed the key.

| Workers | 1 | 16 | 64 | 255 | 500 | 1,000 |
|-|-|-|-|-|-|-|
| Operations that failed | 0.8% | 4% | 11% | 30% | 50% | 100% |

It's milder where workers aren't in step. On the demo's store, with 255 readers of 5 to 15 ms and one writer of 1 ms who never rests, 14% of the reads failed. In a quicker simulator with that store's rules, 38% failed with 1,000 readers, and 68% with 4,000. The 1,000 finished 689,000 reads in 15 s, against 938,000 if they always reserve.

### For the owner to decide
- **The queue that a key's readers cause its writers is never weighed.** That follows from rule 14, but README.md doesn't list it as a gap. In the simulator, one worker reads a key for 1 s at a time, and four write it for 1 ms, about 10 ms apart. The reader is told to share it, and in 900 s finishes 894 reads in place of 227. The writers finish 7,156 in place of 241,025.
- **Operations on several of many warm keys gain little, and can lose.** In the simulator, 64 workers each write 4 of 100 keys. In 45 s they finished 25,292 operations, and 42% of those used up their failures. Reserving only after the allowed failures finished 29,340, and always reserving 26,823. With 8 of 1,000 keys, 65% used up their failures, and the advice saved 4% of the lost work.
- **README.md's gaps are real.** I measured three, each over 10,000 operations.
  - A key that fails 40% of attempts and has a queue of 20 ms, beside one in a rush with 400 ms: operations waited 580 ms, where reserving both takes 420.
  - Four keys in a rush, each with a queue of 100 ms: 4% of the operations used up their failures if one conflict in ten names keys, and 22% if one in 50 does.
  - Readers who never fail on a key that its writers have linked: it was listed for 98% of them with no queue, and 0.2% with a queue of 400 ms.

### Tried, with nothing wrong
- Up to 1,000 workers who all write one key. Under 2% of the operations failed.
- Rushes on up to 500 keys, one operation at a time, where each operation uses them all or a random few, and the store names all of them, the first or any one. All settled at under 5% failing, apart from a few stretches with no queue, where keys were still gathering their 16 conflicts.
- 1,200 random mixes of up to three kinds of reader and writer, each beside plain retrying and always reserving. None panicked. In 15 the advice was far behind one of the two, mostly where slow operations share keys with quick ones.
- In a copy, `stet release` passed, and the demo printed README.md's figures, apart from 7.7 s lost by retrying alone, where it says 7.8.
