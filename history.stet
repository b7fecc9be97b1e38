// What has been observed of one key, and what that says retrying and reserving cost its readers and
// its writers.
//
// Totals fade, so the choice that's not in use comes to look cheap, and is tried again. That's a
// trial. Two things hold off the next one, for different reasons:
// - A Trial keeps a choice's totals from fading, for longer the more time it wasted. That's what
//   keeps trials cheap for a key with many workers, and it applies to either choice.
// - Once a key's conflicts have faded after all, a Streak can still count it as in a rush, so that
//   it stays reserved along with the operation's other such keys. That's what keeps trials cheap
//   for an operation with many keys, and it only holds off a trial of optimism.

must only panic explicitly

part terms/history

import ./tracker { Span }

// The counts are halved when they add up to this, so a busy key is judged by its latest attempts.
const window = 256

// Each estimate begins as if this many attempts had cost nothing. So one unlucky conflict decides
// little, and as the evidence against the unused choice fades, it looks cheap and is tried again.
const free_attempts = 12

// The chance of failing is judged by this many optimistic attempts, one for each bit of a u16.
const latest_attempts = 16

// A burst of conflicts is told from a rush by the attempts that got through before it. Each earns
// the key this much credit, and each conflict spends one. If it earned only one, a key that gets
// through a little more than half of the time would keep running out by chance.
const credit_earned = 2

// This is the most conflicts in a row that it can take to notice a rush.
const max_credit = 256

// A conflict in a rush makes it last for this many more reserved attempts, for each queue
// that the failed attempt had stood in. So an operation's keys have about as many trials between
// them as one would. If each had its own, every attempt with enough keys would be a trial of one.
const rush_per_queue = 100

// A trial begins with an attempt that the totals have fewer than this many like. It also keeps no
// more than this, which is enough to judge by, and few enough that newer ones soon replace them.
const few_attempts = 64

// Every worker joins in a trial, since they're all told the same. So what it found is kept until
// this many times as much work has been done as it wasted, and only then can fading begin another.
const trial_spacing = 50

// A trial's waste stops adding up at this many attempts' worth. Operations that ignore the advice,
// or use up their failures, would otherwise put off the next trial without limit.
const max_workers = 1000

type Count = Int where 0 <= it <= window
type Credit = u16 where it <= max_credit
type Countdown = Int where it >= 0

// What an operation does with a key. One that both reads and writes it is writing.
pub type Access = reading | writing

// How an attempt's choice for a key compares with what the costs said just before its report. That
// isn't worked out if it can make no difference.
pub type Choice = as_advised | against_advice | not_worked_out

// One attempt, as it concerns one of its keys.
pub data Visit {
  access: Access,
  was_reserved: Bool,
  // Whether the attempt was free of conflicts, on this key or any other. It's only read if the key
  // wasn't reserved, and a conflict that names no key makes no visit to such a key.
  got_through: Bool,
  duration: Span,
  // The key's share of the time that the attempt spent waiting.
  waited: Span = 0s,
  // The key's share of the work that was lost, or none if the conflict didn't name it.
  lost: Span? = none,
  // How many tracked keys the attempt held, in either way.
  queues: Size = 0,
  choice: Choice = :not_worked_out,
}

// The time that the attempt wasted by its choice for the key.
fn Visit.waste(self) -> Span {
  // Keys whose trials come together all count the failure, whichever is named. Those whose trials
  // come in turn count it once more for each other key, so as many attempts fail either way.
  if @choice == :against_advice and not @was_reserved and not @got_through {
    return @duration * (@queues + 1)
  }

  @waited + if @lost is none { 0s } else { @duration }
}

// The latest trial of one choice.
type Trial {
  // How much more work has to be done before what it found can fade away.
  kept_for: Span = 0s,
  // Whether more attempts can join it.
  is_open: Bool = false,
}

// Attempts that were already under way when the advice turned waste time too, and so join in.
fn Trial.is_joined_by(self, visit: Visit) -> Bool {
  @is_open and visit.choice == :against_advice and visit.waste() > 0s
}

fn Trial.begin(edit self, waste: Span) {
  @is_open = true
  @kept_for = max(@kept_for, waste * trial_spacing)
}

fn Trial.join(edit self, waste: Span) {
  earned = waste * trial_spacing
  @kept_for = max(@kept_for, min(@kept_for + earned, earned * max_workers))
}

fn Trial.count_down(edit self, work: Span) { @kept_for = max(@kept_for - work, 0s) }

// An estimate's optimistic attempts, or those that reserved the key.
type Tally {
  conflicts: Count = 0,
  // The attempts that this key didn't cause to fail.
  passes: Count = 0,
  worked: Span = 0s,
  lost: Span = 0s,
  waited: Span = 0s,
  trial: Trial = Trial {},
}

fn Tally.attempts(self) -> Int { @conflicts + @passes }

// Halves the totals, unless they're few and a trial keeps them.
fn Tally.fade(edit self) {
  if @trial.kept_for > 0s and @attempts() < few_attempts { return }
  @conflicts /= 2
  @passes /= 2
  @worked /= 2
  @lost /= 2
  @waited /= 2
}

// This counts as a window's worth of work, so that a key that nobody uses is released too.
fn Tally.end_half_life(edit self) {
  @trial.count_down(@worked / max(@attempts(), 1) * window)
  @fade()
}

// A choice in steady use keeps nothing, since its latest attempts may only be a burst. But a queue
// that's much longer than the one it knew is as good as untried.
fn Tally.is_new_to(self, visit: Visit) -> Bool {
  @attempts() < few_attempts or @waited < visit.waited * few_attempts
}

// An attempt that wastes time joins the trial, begins a new one, or shows that it's over.
fn Tally.note_waste(edit self, visit: Visit) {
  if visit.waste() == 0s { return }
  if @trial.is_joined_by(visit) {
    @trial.join(visit.waste())
  } else if @is_new_to(visit) {
    @trial.begin(visit.waste())
  } else {
    @trial.is_open = false
  }
}

fn Tally.add(edit self, visit: Visit) {
  require @conflicts < window, @passes < window

  @note_waste(visit)
  @worked += visit.duration
  @waited += visit.waited
  if visit.lost is some(lost) {
    @conflicts += 1
    @lost += lost
  } else {
    @passes += 1
  }
}

// The seconds that it costs to get one operation past the key, however many attempts that takes.
fn Tally.cost(self, wait_weight: F64) -> F64 {
  (@lost.float_seconds() + wait_weight * @waited.float_seconds()) / F64(@passes + free_attempts)
}

// Estimates for one operation, in seconds of work. Waiting that it would do either way is in
// neither cost. If it were in both, rounding could let a very long queue swallow their difference.
pub data Costs { retrying: F64, reserving: F64, attempt: F64 }

// Whether reserving all of these keys saves more than `min_saving` of an attempt's work.
pub fn favor_reserving(keys: [Costs], min_saving: F64) -> Bool {
  claim result == (total_saving(keys) > min_saving * longest_attempt(keys))
  claim if keys is [only] and only.attempt >= 0.0 {
    result == (only.retrying - only.reserving > min_saving * only.attempt)
  }

  claim if result and min_saving >= 0.0 {
    any costs in keys { costs.retrying > costs.reserving }
  }

  var saving = 0.0, attempt = 0.0
  for at, costs in keys {
    invariant identical(saving, total_saving(keys[..at]))
      and identical(attempt, longest_attempt(keys[..at]))
    invariant not (attempt < 0.0)
    invariant not (saving > 0.0)
      or any earlier in keys[..at] { earlier.retrying > earlier.reserving }

    saving += costs.retrying - costs.reserving
    attempt = max(attempt, costs.attempt)
  }

  saving > min_saving * attempt
}

// How the latest optimistic attempts went, which tells a burst from a rush. None of it fades.
type Streak {
  // A bit for each of them, which is set if the key made it fail. A tally won't do here: it takes
  // so long to forget a success that a long queue would always seem avoidable. The bits start
  // clear, so that a little bad luck doesn't make it seem unavoidable.
  latest: u16 = 0,
  // How many more conflicts can be put down to a burst. A key with no past has none.
  credit: Credit = 0,
  // For how many more reserved attempts a rush lasts, even if its conflicts fade away.
  rush_lasts: Countdown = 0,
}

// An attempt that only failed on other keys changes nothing. It shows neither that one can get
// through, nor that this key is to blame.
fn Streak.add(edit self, visit: Visit) {
  if visit.was_reserved {
    if @rush_lasts > 0 { @rush_lasts -= 1 }
  } else if visit.got_through {
    @latest = @latest <<% 1
    @credit = min(@credit + credit_earned, max_credit)
    @rush_lasts = 0
  } else if visit.lost is not none {
    @latest = (@latest <<% 1) | 1
    if @credit > 0 { @credit -= 1 }
    is_rush = @credit == 0 and @latest.count_ones() == latest_attempts
    @rush_lasts = if is_rush { rush_per_queue * visit.queues } else { 0 }
  }
}

// One write can fail all of the latest attempts at once, which says little about those that come
// next. So while there's credit, at most half of them count.
fn Streak.failures(self) -> Int {
  if @credit > 0 { min(@latest.count_ones(), latest_attempts / 2) } else { @latest.count_ones() }
}

// What has been seen of the attempts that only read a key, or of those that wrote it.
pub type Estimate {
  optimistic: Tally = Tally {},
  reserved: Tally = Tally {},
  streak: Streak = Streak {},
}

pub fn Estimate.new() -> Estimate {
  claim result.is_blank()

  Estimate {}
}

pub fn Estimate.attempts(self) -> Int { @optimistic.attempts() + @reserved.attempts() }
pub fn Estimate.conflicts(self) -> Int { @optimistic.conflicts + @reserved.conflicts }
pub fn Estimate.lost(self) -> Duration { @optimistic.lost + @reserved.lost }
pub fn Estimate.waited(self) -> Duration { @reserved.waited }

// The work that one optimistic attempt can expect to lose to the key. It's less than the cost of
// retrying, which also counts the attempts that follow.
pub fn Estimate.risk(self) -> Span { @optimistic.lost / (@optimistic.attempts() + free_attempts) }

pub fn Estimate.is_trying_queue(self) -> Bool { @reserved.trial.is_open }

// How many of the latest optimistic attempts count as having failed on the key.
fn Estimate.latest_failures(self) -> Int {
  // They stop counting once its conflicts have faded away and any rush has lapsed, or a key that
  // has cooled could stay reserved for as long as its group.
  if @optimistic.conflicts == 0 and @streak.rush_lasts == 0 { 0 } else { @streak.failures() }
}

pub fn Estimate.always_fails(self) -> Bool {
  claim result == @is_in_rush()

  @latest_failures() == latest_attempts
}

// The chance that an optimistic operation gets past the key before it runs out of failures. If it
// doesn't, it's told to reserve the key, and stands in the queue after all.
fn Estimate.chance_to_avoid_queue(self, allowed_failures: Size) -> F64 {
  claim 0.0 <= result <= 1.0
  claim if @is_in_rush() { result == 0.0 }
  claim if @streak.credit > 0 and allowed_failures >= 1 { result >= 0.5 }

  1.0 - in_a_row(F64(@latest_failures()) / F64(latest_attempts), allowed_failures)
}

// The chance that something happens so many times in a row. Proofs can't see inside `powi`.
fn in_a_row(chance: F64, times: Size) -> F64 {
  proved require 0.0 <= chance <= 1.0

  claim 0.0 <= result <= 1.0
  claim if chance == 1.0 { result == 1.0 }
  claim if times >= 1 and chance <= 0.5 { result <= 0.5 }

  var product = 1.0, square = chance, left = times
  while left > 0 {
    invariant 0.0 <= product <= 1.0 and 0.0 <= square <= 1.0
    invariant if chance == 1.0 { product == 1.0 and square == 1.0 }
    invariant if times >= 1 and chance <= 0.5 { square <= 0.5 and (left > 0 or product <= 0.5) }
    decreases left

    if left % 2 == 1 { product *= square }
    square *= square
    left /= 2
  }

  product
}

// A conflict on a key that was reserved counts against reserving it, since that didn't help.
pub fn Estimate.costs(self, wait_weight: F64, allowed_failures: Size) -> Costs {
  proved require wait_weight.is_finite() and wait_weight >= 0.0

  claim result.retrying == @lost_by_retrying() and result.attempt == @mean_duration() >= 0.0
  claim if @is_in_rush() { result.reserving == @lost_though_reserved() }

  // The whole queue is the most that can count, and while there's credit at least half of it does.
  // These leave room for rounding, and leave out a weight so large that a cost could overflow.
  claim if wait_weight <= 1e30 {
    0.0 <= result.reserving <= 1.001 * (@lost_though_reserved() + wait_weight * @queue()) + 1e-30
  }

  claim if wait_weight <= 1e30 and @streak.credit > 0 and allowed_failures >= 1 {
    result.reserving >= 0.499 * wait_weight * @queue() - 1e-30
  }

  worked = @optimistic.worked + @reserved.worked
  Costs {
    retrying: @optimistic.cost(wait_weight: 0.0),
    reserving: @reserved.cost(wait_weight * @chance_to_avoid_queue(allowed_failures)),
    attempt: worked.float_seconds() / F64(max(@attempts(), 1)),
  }
}

pub fn Estimate.add(edit self, visit: Visit) {
  claim self == (old self).after(visit)
  claim if visit.lost is none {
    @conflicts() <= (old self).conflicts() and @lost() <= (old self).lost()
  }

  // Until the window is full, the totals that a user reads grow by just what the visit says.
  claim if (old self).attempts() < 256 {
    @attempts() == (old self).attempts() + 1
      and @conflicts() == (old self).conflicts() + Int(visit.lost is not none)
      and @lost() == (old self).lost() + (visit.lost else 0s)
      and @waited() == (old self).waited() + if visit.was_reserved { visit.waited } else { 0s }
  }

  if @attempts() >= window { @make_room_for(visit) }
  @optimistic.trial.count_down(visit.duration)
  @reserved.trial.count_down(visit.duration)
  @streak.add(visit)
  edit own = if visit.was_reserved { @reserved } else { @optimistic }
  own.add(visit)
}

// Both choices fade when the window is full. But an attempt that joins a trial only fades its own,
// or a large trial would leave the other with so little that it's on trial too.
fn Estimate.make_room_for(edit self, visit: Visit) {
  edit own = if visit.was_reserved { @reserved } else { @optimistic }
  own.fade()
  if own.trial.is_joined_by(visit) { return }

  edit other = if visit.was_reserved { @optimistic } else { @reserved }
  other.fade()
}

pub fn Estimate.end_half_life(edit self) {
  claim self == (old self).faded()
  claim @conflicts() <= (old self).conflicts() and @lost() <= (old self).lost()
  claim if not @is_kept() {
    @attempts() <= (old self).attempts() / 2 and @waited() == (old self).waited() / 2
  }

  @optimistic.end_half_life()
  @reserved.end_half_life()
}

// Readers and writers are kept apart, or quick reads that get through would hide slow writes that
// always fail.
pub type History { readers: Estimate, writers: Estimate }

pub fn History.new() -> History {
  claim result.readers.is_blank() and result.writers.is_blank()

  History { readers: Estimate.new(), writers: Estimate.new() }
}

pub fn History.estimate(self, access: Access) -> read Estimate {
  match access {
    :reading => @readers
    :writing => @writers
  }
}

pub fn History.add(edit self, visit: Visit) {
  claim self == (old self).after(visit)

  match visit.access {
    :reading => @readers.add(visit)
    :writing => @writers.add(visit)
  }
}

pub fn History.end_half_life(edit self) {
  claim self == (old self).faded()

  @readers.end_half_life()
  @writers.end_half_life()
}
