// The rules that span several calls. Nothing here is built.

import ./history { History, Visit }

// All that can happen to a key's history while it's tracked.
pub type Event = attempt(Visit) | half_life

spec fn replayed(start: History, events: [Event]) -> History {
  last = events.last() else return start
  before = replayed(start, events[..events.size - 1])
  match last {
    :attempt(visit) => before.after(visit)
    :half_life => before.faded()
  }
}

// These count optimistic attempts. Reserved ones, conflicts on other keys and half-lives may come
// between them.
spec fn successes(events: [Event]) -> Int {
  events.count(event => event is :attempt(visit) and visit.earns_credit())
}

spec fn conflicts(events: [Event]) -> Int {
  events.count(event => event is :attempt(visit) and visit.spends_credit())
}

// Whatever came before, the 256th conflict in a row finds the key in a rush, and so does each one
// after it. With no credit, it takes 16.
pub proof fn a_rush_is_noticed(start: History, earlier: [Event], conflict: Visit) {
  require successes(earlier) == 0, conflict.spends_credit()

  spec in_a_row = conflicts(earlier) + 1
  claim if in_a_row >= 256 or (in_a_row >= 16 and start.credit_left() == 0) {
    replayed(start, earlier).after(conflict).is_in_rush()
  }

  conflicts_add_up(start, earlier)
}

// Whatever came before, a calm earns the credit for a burst of up to 255 conflicts, if there are
// fewer than two for each attempt that got through.
pub proof fn a_burst_is_ridden_out(start: History, calm: [Event], burst: [Event]) {
  require conflicts(calm) == 0, conflicts(burst) <= 255, conflicts(burst) < 2 * successes(calm)

  spec end = replayed(replayed(start, calm), burst)
  claim end.credit_left() > 0 and not end.is_in_rush()

  successes_add_up(start, calm)
  credit_lasts(replayed(start, calm), burst)
}

proof fn conflicts_add_up(start: History, events: [Event]) {
  require successes(events) == 0

  claim replayed(start, events).credit_left() == max(start.credit_left() - conflicts(events), 0)
  claim replayed(start, events).failed_in_a_row() >= min(conflicts(events), 16)
}

proof fn successes_add_up(start: History, events: [Event]) {
  require conflicts(events) == 0

  claim replayed(start, events).credit_left() >= min(2 * successes(events), 256)
}

proof fn credit_lasts(start: History, events: [Event]) {
  claim replayed(start, events).credit_left() >= start.credit_left() - conflicts(events)
}
