// The rules that span several calls. Nothing calls these, but they're proved with the package.

import ./contention { Advisor, Options, Report }
import ./history { Estimate, Visit }
import ./tracker { max_micros }

// After any reports at all, a key is tracked if it has lately cost more than 2 / capacity of all
// the time. `own` and `all` count microseconds, which fade, but aren't lost when a key is evicted.
pub fn a_heavy_key_is_tracked(options: Options, reports: [Report<Int>], key: Int) {
  var advisor = Advisor<Int>.new(options)
  spec var own = 0
  spec var all = 0
  spec var has_overflowed = false
  for report in reports {
    invariant identical(advisor.options, options)
      and own >= 0
      and 0 <= advisor.total_weight() <= all
    invariant has_overflowed or options.capacity * (own - 1) - 2 * all <= advisor.lead(key)

    spec divisor = if advisor.is_due_to_fade() { 2 } else { 1 }
    spec before = advisor
    spec own_left = own / divisor
    spec all_left = all.ceil_div(divisor)
    prove before.aged_total() <= all_left
    prove has_overflowed
        or options.capacity * (own_left - 1) - 2 * all_left <= before.aged_lead(key) by {
      prove options.capacity * divisor * own_left <= options.capacity * own
    }

    advisor.record(report) catch _ { continue }
    spec own = own_left + advisor.charge(key, report)
    spec all = all_left + report.cost()
    spec has_overflowed = has_overflowed or all > max_micros
    prove has_overflowed
      or advisor.lead(key)
        >= before.aged_lead(key)
          + options.capacity * advisor.charge(key, report)
          - 2 * report.cost()
  }

  // This is the rule. It's no claim, since a claim can't name `own` and `all`.
  prove if not has_overflowed and options.capacity * (own - 1) > 2 * all {
    advisor.stats(key) is not none
  }
}

// All that can happen to either of a key's estimates while it's tracked.
pub type Event = attempt(Visit) | half_life

spec fn replayed(start: Estimate, events: [Event]) -> Estimate {
  last = events.last() else return start
  before = replayed(start, events[..events.size - 1])
  match last {
    :attempt(visit) => before.after(visit)
    :half_life => before.faded()
  }
}

// These count optimistic attempts. Reserved ones, conflicts on other keys and half-lives may come
// between them.
spec fn successes(events: [Event]) -> Int {
  events.count(event => event is :attempt(visit) and visit.earns_credit())
}

spec fn conflicts(events: [Event]) -> Int {
  events.count(event => event is :attempt(visit) and visit.spends_credit())
}

spec fn work(events: [Event]) -> Int {
  events.sum(event => if event is :attempt(visit) { visit.duration.micros() } else { 0 })
}

// Whatever came before, the 256th conflict in a row finds the key in a rush, and so does each one
// after it. With no credit, it takes 16.
pub proof fn a_rush_is_noticed(start: Estimate, earlier: [Event], conflict: Visit) {
  require successes(earlier) == 0, conflict.spends_credit()

  spec in_a_row = conflicts(earlier) + 1
  claim if in_a_row >= 256 or (in_a_row >= 16 and start.credit_left() == 0) {
    replayed(start, earlier).after(conflict).is_in_rush()
  }

  conflicts_add_up(start, earlier)
}

// Whatever came before, a calm earns the credit for a burst of up to 255 conflicts, if there are
// fewer than two for each attempt that got through.
pub proof fn a_burst_is_ridden_out(start: Estimate, calm: [Event], burst: [Event]) {
  require conflicts(calm) == 0, conflicts(burst) <= 255, conflicts(burst) < 2 * successes(calm)

  spec end = replayed(replayed(start, calm), burst)
  claim end.credit_left() > 0 and not end.is_in_rush()

  successes_add_up(start, calm)
  credit_lasts(replayed(start, calm), burst)
}

// However many attempts take the other choice, what a trial found stays until their work adds up to
// the time that it's kept for.
pub proof fn a_trial_is_remembered(start: Estimate, was_reserved: Bool, later: [Event]) {
  require later.all(event => event is :attempt(visit) and visit.was_reserved != was_reserved)

  spec left = start.unfading_for(was_reserved).micros() - work(later)
  claim if left > 0 {
    replayed(start, later).totals(was_reserved) == start.totals(was_reserved)
      and replayed(start, later).unfading_for(was_reserved).micros() == left
  }
}

proof fn conflicts_add_up(start: Estimate, events: [Event]) {
  require successes(events) == 0

  claim replayed(start, events).credit_left() == max(start.credit_left() - conflicts(events), 0)
  claim replayed(start, events).failed_in_a_row() >= min(conflicts(events), 16)
}

proof fn successes_add_up(start: Estimate, events: [Event]) {
  require conflicts(events) == 0

  claim replayed(start, events).credit_left() >= min(2 * successes(events), 256)
}

proof fn credit_lasts(start: Estimate, events: [Event]) {
  claim replayed(start, events).credit_left() >= start.credit_left() - conflicts(events)
}
