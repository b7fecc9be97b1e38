// Checks a report, and adds it to what is known of its keys.

part of contention

// What is known of one tracked key.
type Evidence<K: Key + Copy + Owned> {
  history: History,
  partners: Partners<K>,
  // The work that's been lost to the key. Only a half-life halves this, and it halves every key's
  // at once, so keys that always fail together keep their order by it.
  blame: Span = 0s,
}

fn Evidence.new() -> Evidence<K> {
  Evidence { history: History.new(), partners: Partners.new() }
}

fn Evidence.end_half_life(edit self) {
  claim @history == (old @history).faded()
  claim @partners.size() <= (old @partners).size()
  claim every other: K {
    not @partners.follows(other) or (old @partners).follows(other)
  }

  @history.end_half_life()
  @partners.halve()
  @blame /= 2
}

// A report that has been checked.
data Attempt<K: Key + Copy + Owned> {
  operation: Operation<K>,
  // Those of the operation's keys that it counts for or against.
  counted: Set<K>,
  // The keys that it queued for, and those of them that it wrote but only held shared.
  held: Set<K>,
  shared_writes: Set<K>,
  named: Set<K>,
  work: Span,
  // Each named key's share of the work.
  lost_each: Span,
  waited: Span,
  waited_for: Map<K, Span>,
}

fn Attempt.has_reserved(self, key: K) -> Bool { @held.has(key) and not @shared_writes.has(key) }

// How long the attempt queued for one of the `queues` tracked keys that it held.
fn Attempt.waiting(self, key: K, queues: Size) -> Span {
  // If nothing says which key it queued for, that's unlikely to be an untracked one.
  if @waited_for.is_empty() { share(@waited, queues) } else { @waited_for.get(key) else 0s }
}

// Refuses a report that's faulty, and otherwise says what it means for its keys.
fn Report.checked<K: Key + Copy + Owned>(self) -> Attempt<K> fails BadReport {
  claim succeeds == @is_valid()
  claim if succeeds { result.is_of(self) }
  claim if succeeds { @held() returns _ and Set.of(@conflicts) returns _ }

  duration = Span.of(@duration) else fail :negative_time
  waited = Span.of(@waited) else fail :negative_time
  operation = Operation.new(@keys, @reads)
  used = operation.key_set()
  prove every key: K { used.has(key) == @uses_key(key) }
  held = @held()
  named = Set.of(@conflicts)
  if not used.has_all(held) { fail :reserved_unused_key }
  if not used.has_all(named) { fail :conflict_on_unused_key }
  waited_for = @checked_waits(held)

  // Others may hold a key shared too, so that does nothing for a write.
  shared_writes = Set.of(@held_shared).difference(operation.only_read)

  // If no key is named, any that was left unreserved may or may not have caused the conflict.
  is_unnamed = @has_unnamed_conflict and named.is_empty()
  counted = if is_unnamed { held.difference(shared_writes) } else { used }

  // A Duration counts microseconds. Faster work would seem free to repeat if it counted as none.
  work = max(duration, 1us)
  lost_each = share(work, named.size)
  Attempt { operation, counted, held, shared_writes, named, work, lost_each, waited, waited_for }
}

fn Report.held<K: Key + Copy + Owned>(self) -> Set<K> {
  claim every key: K { result.has(key) == @holds_key(key) }

  var held = Set.of(@reserved)
  held.extend(@held_shared)
  held
}

// Adds up the times that are given for each key.
fn Report.checked_waits<K: Key + Copy + Owned>(self, held: Set<K>) -> Map<K, Span> fails BadReport {
  claim succeeds == every (key, time) in @waited_for { time >= 0s and held.has(key) }
  claim if succeeds { are_totals_of(result, @waited_for) }

  var totals = Map<K, Span>()
  for at, (key, time) in @waited_for {
    invariant are_totals_of(totals, @waited_for[..at])

    waited = Span.of(time) else fail :negative_time
    if not held.has(key) { fail :wait_for_unreserved_key }
    totals.get_or_insert(key, 0s) += waited
  }

  totals
}

// Returns the keys that the costs say to reserve, or none if that can't matter to the attempt.
// They're a first plan's list, unless no failures are allowed. Trials go by the costs even then.
fn Advisor.advice_for(self, attempt: Attempt<K>) -> Set<K>? {
  if not @needs_advice(attempt) { return none }
  @worth_reserving(@tracked(attempt.operation), attempt.operation)
}

// The advice takes as long to work out as the rest of a report, and only matters to a conflict, or
// to waiting that may join a trial.
fn Advisor.needs_advice(self, attempt: Attempt<K>) -> Bool {
  // Without it, each key ends up just as it would have with any advice at all.
  claim result or every key: K {
    every aged: Advisor<K> {
      every advice: Set<K> {
        seen = @aged_history(key)
        seen?.after(aged.visit_in(key, attempt, none))
          == seen?.after(aged.visit_in(key, attempt, advice))
      }
    }
  }

  if not attempt.named.is_empty() { return true }
  has_waited = attempt.waited > 0s or attempt.waited_for.any((_, time) => time > 0s)
  has_waited and attempt.held.any(key => {
    @tracker.get(key) is some(seen)
      and seen.history.estimate(attempt.operation.access(key)).is_trying_queue()
  })
}

fn compare_with<K: Key + Copy + Owned>(advice: Set<K>?, key: K, was_reserved: Bool) -> Choice {
  listed = advice else return :not_worked_out
  if listed.has(key) == was_reserved { :as_advised } else { :against_advice }
}

// Reports are the only clock, so the same reports always lead to the same advice.
fn Advisor.age(edit self) {
  claim @has_no_new_partner(old self)
  claim identical(@options, old @options)
  claim @has_aged(old self)
  claim @reports_since_fading == (old @reports_since_fading) % @options.half_life + 1

  if @reports_since_fading == @options.half_life {
    @tracker.halve((edit evidence) => evidence.end_half_life())
    prove every key, _ in @tracker.entries { (old @tracker.entries).has(key) }
    prove every key, entry in @tracker.entries {
      entry.value.history == (old @tracker.entries)[key].value.history.faded()
    }

    prove every key, entry in @tracker.entries {
      every other: K {
        not entry.value.partners.follows(other)
          or (old @tracker.entries)[key].value.partners.follows(other)
      }
    }

    prove every key: K { 2 * @tracker.weight(key) >= (old @tracker).weight(key) - 1 }
    prove every key: K { 2 * @lead(key) >= (old self).lead(key) - @options.capacity }
    @reports_since_fading = 0
  }

  @reports_since_fading += 1
}

// Tracks each key that the conflict named, and adds its share of the lost work to its weight.
fn Advisor.admit(edit self, named: Set<K>, lost: Span) {
  claim @has_no_new_partner(old self)
  claim identical(@options, old @options) and @reports_since_fading == old @reports_since_fading
  claim @has_admitted(old self, named.size, lost, key => named.has(key))

  spec var done = 0
  for key in named {
    invariant done + _rest.size() == named.size
    invariant @has_admitted(
      old self,
      done,
      lost,
      other => named.has(other) and not _rest.has(other),
    )

    @tracker.admit(key, lost, Evidence.new())
    spec done += 1
  }
}

// Adds the attempt to the history of each tracked key that it counts for.
fn Advisor.note_visits(edit self, attempt: Attempt<K>, advice: Set<K>?) {
  claim @has_no_new_partner(old self)
  claim identical(@options, old @options) and @reports_since_fading == old @reports_since_fading
  claim @has_visited(old self, attempt, advice, key => attempt.counted.has(key))
  claim @has_charged(old self, attempt.most_waiting(), key => (old self).waiting_of(key, attempt))

  queues = attempt.held.count(key => @tracker.entries.has(key))
  spec var charged = List<K>()
  for key in attempt.counted {
    invariant identical(@options, old @options)
      and @reports_since_fading == old @reports_since_fading
    invariant @has_visited(
      old self,
      attempt,
      advice,
      other => attempt.counted.has(other) and not _rest.has(other),
    )
    invariant charged.all_distinct(other => other)
    invariant every other: K {
      charged.has(other) == ((old self).is_queue(other, attempt) and not _rest.has(other))
    }

    invariant @has_charged(
      old self,
      charged.sum(other => attempt.waiting(other, queues).micros()),
      other => if charged.has(other) { attempt.waiting(other, queues).micros() } else { 0 },
    )

    spec charged = if (old self).is_queue(key, attempt) { charged + [key] } else { charged }
    was_reserved = attempt.has_reserved(key)
    @note_visit(key, Visit {
      access: attempt.operation.access(key),
      was_reserved,
      got_through: attempt.named.is_empty(),
      duration: attempt.work,
      waited: if was_reserved { attempt.waiting(key, queues) } else { 0s },
      lost: if attempt.named.has(key) { attempt.lost_each } else { none },
      queues,
      choice: compare_with(advice, key, was_reserved),
    })
  }

  prove charged.size <= queues by {
    prove every key in charged { attempt.held.has(key) and (old @tracker.entries).has(key) }
    fewer_than_counted(charged, attempt.held, key => (old @tracker.entries).has(key))
  }

  proof waiting_adds_up(attempt, charged, queues)
  prove every key: K {
    (old self).waiting_of(key, attempt)
      == if charged.has(key) { attempt.waiting(key, queues).micros() } else { 0 }
  }
}

fn Advisor.note_visit(edit self, key: K, visit: Visit) {
  claim @has_no_new_partner(old self)
  claim identical(@options, old @options) and @reports_since_fading == old @reports_since_fading
  claim every other: K { other == key or @history(other) == (old self).history(other) }
  claim @history(key) == (old self).history(key)?.after(visit)
  spec added = if old @tracker.entries.has(key) { visit.waited.micros() } else { 0 }
  claim @has_charged(old self, added, other => if other == key { added } else { 0 })

  @tracker.update(key, (edit entry) => {
    entry.weight += visit.waited
    entry.value.history.add(visit)
  })
}

// An operation may have more keys than there's room for, so the likeliest partners are picked:
// those that were named too, and then those with the most blame. An untracked key can be one, since
// its own conflicts may only come to light once the first key is reserved.
fn Advisor.note_partners(edit self, keys: Set<K>, named: Set<K>, lost: Span) {
  claim identical(@options, old @options) and @reports_since_fading == old @reports_since_fading
  claim every key: K { @history(key) == (old self).history(key) }
  claim @total_weight() == (old self).total_weight()
    and every key: K { @tracker.weight(key) == (old @tracker).weight(key) }
  claim every key: K {
    every other: K {
      not @follows(key, other)
        or (old self).follows(key, other)
        or (named.has(key) and keys.has(other))
    }
  }

  limit = @options.max_partners
  quiet = Set.of(keys.keys().filter(key => not @tracker.entries.has(key)))
  ranked = keys.keys().sorted().sorted_by(key => {
    blame = @tracker.get(key)?.blame
    (not named.has(key), blame is none, -(blame else 0s))
  })

  prove every key in ranked { keys.has(key) }
  for at, key in ranked {
    invariant every one: K {
      every other: K {
        not @follows(one, other)
          or (old self).follows(one, other)
          or (named.has(one) and keys.has(other))
      }
    }

    if not named.has(key) { break }

    // Each takes its neighbors in the ranking. If it has room for two, a chain of links can span
    // any number of keys, so long as the ranking stays the same. By weight it wouldn't, since each
    // key has its own waiting.
    others = ranked.first_items(max(limit, at + limit / 2) + 1)
      .last_items(limit + 1)
      .filter(other => other != key)

    @tracker.update(key, (edit entry) => {
      entry.value.partners.add(Set.of(others), quiet, limit)
      entry.value.blame += lost
    })
  }
}

// Splits a time equally between keys. It rounds up, so that many keys can't make it vanish.
fn share(time: Span, keys: Size) -> Span {
  claim keys == 0 or time.micros() <= result.micros() * keys < time.micros() + keys

  if keys == 0 { 0s } else { time.micros().ceil_div(keys) * 1us }
}
