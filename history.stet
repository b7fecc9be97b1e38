// What has been observed of one key, and what that says retrying and reserving cost.

must only panic explicitly

import ./tracker { Span }

// The counts are halved when they add up to this, so a busy key is judged by its latest attempts.
const window = 256

// Each estimate begins as if this many attempts had cost nothing. So one unlucky conflict decides
// little, and as the evidence against the unused choice fades, it looks cheap and is tried again.
const free_attempts = 12

type Count = Int where 0 <= it <= window

// One attempt, as it concerns one of its keys.
pub data Visit {
  was_reserved: Bool,
  duration: Span,
  // The key's share of the time that the attempt spent waiting.
  waited: Span = 0s,
  // The key's share of the work that was lost, or none if the conflict didn't name it.
  lost: Span? = none,
}

// The attempts that used a key in one way, either optimistically or with it reserved.
type Tally {
  conflicts: Count = 0,
  // The attempts that this key didn't cause to fail.
  passes: Count = 0,
  worked: Span = 0s,
  lost: Span = 0s,
  waited: Span = 0s,
}

fn Tally.attempts(self) -> Int { @conflicts + @passes }

fn Tally.halved(self) -> Tally {
  Tally {
    conflicts: @conflicts / 2,
    passes: @passes / 2,
    worked: @worked / 2,
    lost: @lost / 2,
    waited: @waited / 2,
  }
}

// The seconds that it costs to get one operation past the key, however many attempts that takes.
fn Tally.cost(self, wait_weight: F64) -> F64 {
  (@lost.float_seconds() + wait_weight * @waited.float_seconds()) / F64(@passes + free_attempts)
}

// Estimates for one operation, in seconds of work.
pub data Costs { retrying: F64, reserving: F64, attempt: F64 }

// Whether reserving all of these keys saves more than `min_saving` of an attempt's work.
pub fn favor_reserving(keys: [Costs], min_saving: F64) -> Bool {
  var saving = 0.0, attempt = 0.0
  for costs in keys {
    saving += costs.retrying - costs.reserving
    attempt = max(attempt, costs.attempt)
  }

  saving > min_saving * attempt
}

pub type History { optimistic: Tally = Tally {}, reserved: Tally = Tally {} }

pub fn History.new() -> History { History {} }

pub fn History.attempts(self) -> Int { @optimistic.attempts() + @reserved.attempts() }
pub fn History.conflicts(self) -> Int { @optimistic.conflicts + @reserved.conflicts }
pub fn History.lost(self) -> Duration { @optimistic.lost + @reserved.lost }
pub fn History.waited(self) -> Duration { @reserved.waited }

// A conflict on a key that was reserved counts against reserving it, since that didn't help.
pub fn History.costs(self, wait_weight: F64) -> Costs {
  worked = @optimistic.worked + @reserved.worked
  Costs {
    retrying: @optimistic.cost(wait_weight),
    reserving: @reserved.cost(wait_weight),
    attempt: worked.float_seconds() / F64(max(@attempts(), 1)),
  }
}

pub fn History.add(edit self, visit: Visit) {
  claim if visit.lost is none {
    @conflicts() <= (old self).conflicts() and @lost() <= (old self).lost()
  }

  if @attempts() >= window { @halve() }

  edit tally = if visit.was_reserved { @reserved } else { @optimistic }
  tally.worked += visit.duration
  tally.waited += visit.waited
  if visit.lost is some(lost) {
    tally.conflicts += 1
    tally.lost += lost
  } else {
    tally.passes += 1
  }
}

pub fn History.halve(edit self) {
  claim @conflicts() <= (old self).conflicts() and @lost() <= (old self).lost()
  claim @attempts() <= (old self).attempts() / 2

  @optimistic = @optimistic.halved()
  @reserved = @reserved.halved()
}
