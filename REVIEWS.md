# Reviews

## 2027-01-09, at 554da15
Two bugs, both in operations that find a key midway. Options are the defaults unless it says otherwise.

### Bug 1: an operation that has used up its failures is refused for as long as others keep working
**Input.** README.md's `sell` loop, on the demo's store, in simulated time. Each operation writes "sequence", reads its version n, and so finds that it writes "invoice n" too. It works for 5 to 15 ms, and commits both. 64 workers each do that over and over. The loop is as README.md has it: it keeps every key that it has found, reads again, and marks a refused attempt.

**Right answer.** Every operation finishes within a few turns of the queue. Using up the allowed failures is meant to get an operation through. README.md warns of being refused for ever only if it doesn't plan for all of the keys that it knows, and this one does.

**What happened.** One operation had three conflicts, and was then refused with `:out_of_order` on every attempt until the other workers had run out of work. Each time that it reached the head of the queue, it found a new invoice, which nobody had ever conflicted on.

| Operations for each worker | Its refusals | It took | Keys that it had by then |
|-|-|-|-|
| 100 | 62 | 41 s | 64 |
| 200 | 162 | 107 s | 164 |
| 400 | 362 | 240 s | 364 |

With "ticket n" in place of "invoice n", which comes after "sequence", nothing was refused and the slowest operation took 0.8 s. It takes bad luck to have three conflicts: it came in 3 of 9 seeds with 64 workers and 100 operations each, and in 3 of 5 with 16 workers and 500. With `allowed_failures: 1`, 16 workers and 100 operations each, 34 operations were refused more than ten times.

### Bug 2: a key stays optimistic for writers who first held it shared, though they keep failing and it has no queue
**Input.** Two kinds of operation take turns, 10,000 of each. Attempts work for 10 ms, and nothing ever waits.
- One only reads "price", and fails on it unless it's reserved. So readers are told to share it.
- The other plans for reading "price", and so holds it shared. It then finds that it writes it too, and asks `left_to_reserve`. Unless it holds the key exclusively, it fails on it with a chance of 0.3. It follows README.md: each attempt is reported with all that it reserved, a retry plans for the write, and a refused attempt (0.1 ms) is marked.

**Right answer.** "price" is listed for its writers, by rule 6 of NOTES.md. Their retries cost over 0.4 of an attempt, there's no waiting, and no attempt that held it exclusively ever failed. If the same writers declare the write from the start, it's listed for 9,465 of them, and they have 201 conflicts.

**What happened.** It was listed for 974, and they had 3,872 conflicts. The writers' `reserve_cost` ended at 0.0030 beside a `retry_cost` of 0.0033, with `waited` at 0. With `allowed_failures: 1` it was never listed, at any chance from 0.3 to 1. At a chance of 1, all 10,000 writers failed once, against 118 if they declare the write. With the default of 3, the harm shrinks as the chance rises: 916 conflicts against 155 at 0.4, and 238 against 118 at 1.

### For the owner to decide
- **The work that a refusal throws away is never weighed, so the advice can be worse than none.** Each of 10,000 operations writes one of five orders, and after 9 ms of its 10 finds one of five accounts. Each key fails a fifth of the attempts that don't reserve it. The advice led to 5,481 refusals and 62 s of lost work, where reserving only after the allowed failures lost 54 s. With "stock" in place of "account", it lost 13 s. Likewise, about nine in ten operations that read a hot key and then wrote it were refused once, in simulations with readers beside them. This bears on the open question in NOTES.md.
- **An attempt that's refused with `:holds_unused_key` can't be reported as the ticket and README.md ask,** with all that it reserved. For the ticket's case 5, `record` fails with `:reserved_unused_key`. README.md's loop never drops a key, so it doesn't meet this. One that does, and doesn't catch the failure, ends there and never starts again.
- **The gaps under "Where the advice falls short" in README.md** can each cost a user throughput. They're stated there with figures, and I didn't measure them again.
- **Keys that tie are all forgotten at once, as NOTES.md says.** After four conflicts that each name the same 1,024 keys, all of them are listed. With 1,025, four are tracked and none is listed.

### Tried, with nothing wrong
- README.md's three examples, in a program that imports the package.
- Nine types of key with their edge values, among them Text with NUL and emoji, the extreme Ints, tuples, bytes and Decimals. They gave the right plans and groups, and the importing program passed `stet prove`.
- Operations of up to 200,000 keys that all conflict, with a `capacity` from 1 to 400,000, and a `max_partners` from 0 to 2^56. No call took more than about 0.3 s.
- A hot key among new ones. Memory was 14 MB after a million reports, and the same after ten million.
- In a copy, I took out the `:out_of_order` refusal, and `stet prove` failed. So it does check the claims of `left_to_reserve`, though the demo never calls it.
