// The terms for the claims on a key's history. They give the rules and the numbers again, apart
// from the code, so that a slip in either shows.

part of history

pub spec fn History.faded(self) -> History {
  History { readers: @readers.faded(), writers: @writers.faded() }
}

pub spec fn History.after(self, visit: Visit) -> History {
  History {
    readers: if visit.access == :reading { @readers.after(visit) } else { @readers },
    writers: if visit.access == :writing { @writers.after(visit) } else { @writers },
  }
}

// A half-life counts as 256 attempts' work, and then halves the totals that aren't kept. It leaves
// the credit, the latest attempts and the length of a rush alone.
pub spec fn Estimate.faded(self) -> Estimate {
  Estimate { ..self, optimistic: @optimistic.faded(), reserved: @reserved.faded() }
}

spec fn Tally.faded(self) -> Tally {
  @after_work(@worked / max(@conflicts + @passes, 1) * 256).halved_unless_kept()
}

spec fn Tally.after_work(self, work: Span) -> Tally {
  kept_for = if work >= @trial.kept_for { 0s } else { @trial.kept_for - work }
  Tally { ..self, trial: Trial { ..@trial, kept_for } }
}

spec fn Tally.halved_unless_kept(self) -> Tally {
  if @trial.kept_for > 0s and @conflicts + @passes < 64 { return self }
  Tally {
    ..self,
    conflicts: @conflicts / 2,
    passes: @passes / 2,
    worked: @worked / 2,
    lost: @lost / 2,
    waited: @waited / 2,
  }
}

spec fn Tally.ready_for(self, visit: Visit, is_fading: Bool) -> Tally {
  (if is_fading { @halved_unless_kept() } else { self }).after_work(visit.duration)
}

// A visit is counted once, as an optimistic attempt or a reserved one.
pub spec fn Estimate.after(self, visit: Visit) -> Estimate {
  own = if visit.was_reserved { @reserved } else { @optimistic }
  is_full = @attempts() >= 256
  fades_other =
    is_full and not (own.trial.is_open and visit.choice == :against_advice and visit.waste() > 0s)
  kept = Estimate {
    ..self,
    optimistic: @optimistic.ready_for(
      visit,
      if visit.was_reserved { fades_other } else { is_full },
    ),
    reserved: @reserved.ready_for(visit, if visit.was_reserved { is_full } else { fades_other }),
  }

  if visit.was_reserved {
    return Estimate {
      ..kept,
      reserved: kept.reserved.plus(visit),
      streak: Streak { ..@streak, rush_lasts: max(@streak.rush_lasts - 1, 0) },
    }
  }

  counted = Estimate { ..kept, optimistic: kept.optimistic.plus(visit) }
  Streak { latest, credit, .. } = @streak
  if visit.earns_credit() {
    streak = Streak { latest: latest <<% 1, credit: min(credit + 2, 256), rush_lasts: 0 }
    Estimate { ..counted, streak }
  } else if visit.spends_credit() {
    rush_lasts = if credit <= 1 and @failed_in_a_row() >= 15 { 100 * visit.queues } else { 0 }
    streak = Streak { latest: (latest <<% 1) | 1, credit: max(credit, 1) - 1, rush_lasts }
    Estimate { ..counted, streak }
  } else {
    counted
  }
}

spec fn Tally.plus(self, visit: Visit) -> Tally {
  require @conflicts < 256, @passes < 256

  Tally {
    ..@after_waste(visit),
    conflicts: @conflicts + if visit.lost is none { 0 } else { 1 },
    passes: @passes + if visit.lost is none { 1 } else { 0 },
    worked: @worked + visit.duration,
    lost: @lost + (visit.lost else 0s),
    waited: @waited + visit.waited,
  }
}

// A trial keeps the totals for 50 times its waste, which adds up over as many as 1,000 workers.
spec fn Tally.after_waste(self, visit: Visit) -> Tally {
  if visit.waste() == 0s { return self }
  joins = @trial.is_open and visit.choice == :against_advice
  if not joins and @conflicts + @passes >= 64 and @waited >= visit.waited * 64 {
    return Tally { ..self, trial: Trial { ..@trial, is_open: false } }
  }

  earned = visit.waste() * 50
  total = if joins { min(@trial.kept_for + earned, earned * 1000) } else { earned }
  Tally { ..self, trial: Trial { kept_for: max(@trial.kept_for, total), is_open: true } }
}

pub spec fn Estimate.is_kept(self) -> Bool {
  @optimistic.trial.kept_for > 0s or @reserved.trial.kept_for > 0s
}

// For how much more work none of a choice's totals can fade.
pub spec fn Estimate.unfading_for(self, is_reserved: Bool) -> Duration {
  tally = if is_reserved { @reserved } else { @optimistic }
  if tally.conflicts + tally.passes < 64 { tally.trial.kept_for } else { 0s }
}

pub spec fn Estimate.totals(self, is_reserved: Bool) -> (Int, Int, Duration, Duration) {
  tally = if is_reserved { @reserved } else { @optimistic }
  (tally.conflicts, tally.passes, tally.lost, tally.waited)
}

pub spec fn Visit.earns_credit(self) -> Bool { not @was_reserved and @got_through }

pub spec fn Visit.spends_credit(self) -> Bool {
  not @was_reserved and not @got_through and @lost is not none
}

pub spec fn Estimate.credit_left(self) -> Int { @streak.credit }

// How many of the latest 16 optimistic attempts have failed since one got through.
pub spec fn Estimate.failed_in_a_row(self) -> Int { (~@streak.latest).trailing_zeros() }

pub spec fn Estimate.is_in_rush(self) -> Bool {
  @streak.credit == 0
    and @failed_in_a_row() == 16
    and (@optimistic.conflicts > 0 or @streak.rush_lasts > 0)
}

pub spec fn Estimate.is_blank(self) -> Bool {
  none_yet = Tally {
    conflicts: 0,
    passes: 0,
    worked: 0s,
    lost: 0s,
    waited: 0s,
    trial: Trial { kept_for: 0s, is_open: false },
  }

  streak = Streak { latest: 0, credit: 0, rush_lasts: 0 }
  self == Estimate { optimistic: none_yet, reserved: none_yet, streak }
}

// These three are in seconds, for each operation that got past the key.
pub spec fn Estimate.lost_by_retrying(self) -> F64 { @optimistic.spread(@optimistic.lost) }
pub spec fn Estimate.lost_though_reserved(self) -> F64 { @reserved.spread(@reserved.lost) }
pub spec fn Estimate.queue(self) -> F64 { @reserved.spread(@reserved.waited) }

spec fn Tally.spread(self, time: Duration) -> F64 { time.float_seconds() / F64(@passes + 12) }

pub spec fn Estimate.mean_duration(self) -> F64 {
  (@optimistic.worked + @reserved.worked).float_seconds() / F64(max(@attempts(), 1))
}

pub spec fn total_saving(keys: [Costs]) -> F64 {
  last = keys.last() else return 0.0
  total_saving(keys[..keys.size - 1]) + (last.retrying - last.reserving)
}

pub spec fn longest_attempt(keys: [Costs]) -> F64 {
  last = keys.last() else return 0.0
  max(longest_attempt(keys[..keys.size - 1]), last.attempt)
}
