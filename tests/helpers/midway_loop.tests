// The loop in docs/usage.md for an operation that finds keys midway, on the demo's store.
import contention { Advisor, Refusal, Report, Reservation }

import ../../demo/store

pub shared port Advice = Advisor<Text> {
  plan,
  plan_with_reads,
  left_to_reserve,
  should_start_again,
  record,
}

// Past this many failures, an operation is taken to be stuck.
const most_failures = 1000

// One step of an operation. It only knows its first at the start, and finds the others as it goes.
pub type Use = write(Text) | read(Text)

pub data Known { writes: List<Text> = [], reads: List<Text> = [] }

pub fn Known.has(self, step: Use) -> Bool {
  match step {
    :write(key) => @writes.has(key)
    :read(key) => @reads.has(key)
  }
}

fn Known.learn(edit self, step: Use) {
  match step {
    :write(key) => @writes.push(key)
    :read(key) => @reads.push(key)
  }
}

pub data Attempt {
  held: List<Reservation<Text>>,
  // How many uses it has found, and the version of each key that it has read.
  finds: Int = 0,
  seen: Map<Text, Int> = Map(),
}

pub data Outcome { conflicts: Int = 0, restarts: Int = 0, refusals: List<Refusal> = [] }

pub fn Outcome.failures(self) -> Int { @conflicts + @restarts }

// Repeats an operation until it succeeds, and returns how that went and the work that it lost.
// `work` stops at the first use that isn't known yet, and `commit` returns the keys that conflict.
pub fn run_operation(
  first: Use,
  worker: Int,
  earlier_failures: Size,
  work: fn(Known, edit Attempt) -> Use?,
  commit: fn(Known, Attempt) -> List<Text>,
) -> (Outcome, Duration) {
  var known = Known {}, outcome = Outcome {}, lost = 0s
  known.learn(first)
  loop {
    failures = earlier_failures + outcome.failures()
    expect failures < most_failures

    started = Clock.monotonic()
    var attempt = Attempt { held: Advice.plan_with_reads(known.writes, known.reads, failures) }
    var holds = attempt.held.map(step => store.reserve(step.key, step.mode, worker))
    var waited = Clock.monotonic() - started, is_abandoned = false
    while work(known, edit attempt) is some(found) {
      known.learn(found)
      attempt.finds += 1
      left = Advice.left_to_reserve(known.writes, known.reads, failures, attempt.held) catch why {
        outcome.refusals.push(why)
        worked = Clock.monotonic() - started - waited
        is_abandoned =
          Advice.should_start_again(known.writes, known.reads, failures, attempt.held, worked)
        if is_abandoned { break }
        []
      }

      joined = Clock.monotonic()
      for step in left { holds.push(store.reserve(step.key, step.mode, worker)) }
      waited += Clock.monotonic() - joined
      attempt.held += left
    }

    conflicts: List<Text> = if is_abandoned { [] } else { commit(known, attempt) }
    holds.clear()
    duration = Clock.monotonic() - started - waited
    Advice.record(Report {
      keys: known.writes,
      reads: known.reads,
      reserved: attempt.held.map(step => step.key),
      held_shared: attempt.held.filter(step => step.mode == :shared).map(step => step.key),
      duration,
      waited,
      conflicts,
      has_unnamed_conflict: is_abandoned,
    })

    if conflicts.is_empty() and not is_abandoned { return (outcome, lost) }
    if is_abandoned { outcome.restarts += 1 } else { outcome.conflicts += 1 }
    lost += duration
  }
}
