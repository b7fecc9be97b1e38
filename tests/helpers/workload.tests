// Runs operations that follow the advice, one after another, against a stand-in for the store.
import contention { Access, Advisor, Report, Reservation }
import random

pub data Workload {
  keys: List<Text> = ["hot"],
  // What its operations do with all of those keys.
  access: Access = :writing,
  operations: Size = 1000,
  work: Duration = 10ms,
  // How long an attempt queues, if it reserves anything.
  wait: Duration = 400ms,
  // If there are any, each key has its own queue instead, and reports give each one's time.
  queues: List<(Text, Duration)> = [],
}

pub fn Workload.report(self, reserved: List<Text>, conflicts: List<Text>) -> Report<Text> {
  waited_for = @queues.filter(((key, _)) => reserved.has(key))
  is_one_queue = @queues.is_empty() and not reserved.is_empty()
  waited = if is_one_queue { @wait } else { waited_for.sum(((_, time)) => time) }
  report = Report { keys: @keys, reserved, duration: @work, waited, conflicts, waited_for }
  if @access == :writing { report } else { Report { ..report, keys: [], reads: @keys } }
}

pub fn Workload.plan(self, advisor: Advisor<Text>, failures: Size) -> List<Text> {
  if @access == :writing { return advisor.plan(@keys, failures) }
  @plan_with_modes(advisor, failures).map(step => step.key)
}

pub fn Workload.plan_with_modes(
  self,
  advisor: Advisor<Text>,
  failures: Size,
) -> List<Reservation<Text>> {
  if @access == :writing { return advisor.plan_with_reads(@keys, [], failures) }
  advisor.plan_with_reads([], @keys, failures)
}

pub data Outcome { failures: Int = 0, first_plans: List<List<Text>> = [] }

pub fn Outcome.listing(self, key: Text) -> Int { @first_plans.count(plan => plan.has(key)) }

// `conflicts_of` stands for the store. It's given the keys that an attempt left unreserved.
pub fn run(
  edit advisor: Advisor<Text>,
  load: Workload,
  conflicts_of: fn([Text]) -> List<Text>,
) -> Outcome {
  run_naming_some(edit advisor, load, conflicts_of, () => true)
}

// `is_named` says whether the store names the next conflict's keys. If not, the report is marked.
pub fn run_naming_some(
  edit advisor: Advisor<Text>,
  load: Workload,
  conflicts_of: fn([Text]) -> List<Text>,
  is_named: fn() -> Bool,
) -> Outcome {
  var outcome = Outcome {}
  for _ in 0..load.operations {
    var failures = 0
    loop {
      reserved = load.plan(advisor, failures)
      if failures == 0 { outcome.first_plans.push(reserved) }

      exposed = load.keys.filter(key => not reserved.has(key))
      conflicts = if exposed.is_empty() { exposed } else { conflicts_of(exposed) }
      report = load.report(reserved, conflicts)
      advisor.record(if conflicts.is_empty() or is_named() { report } else { unnamed(report) })
      if conflicts.is_empty() { break }
      failures += 1
    }

    outcome.failures += failures
  }

  outcome
}

pub fn unnamed(report: Report<Text>) -> Report<Text> {
  Report { ..report, conflicts: [], has_unnamed_conflict: true }
}

pub fn all_but_quiet(exposed: [Text]) -> List<Text> { exposed.filter(key => key != "quiet") }

// Which of the keys that could have caused a conflict the store names.
pub type Naming = all_of_them | the_first | any_one

// The store during a rush. An attempt fails unless it reserves all but the quiet key.
pub fn Naming.conflicts(self, exposed: [Text], edit rng: random.Rng) -> List<Text> {
  hot = all_but_quiet(exposed)
  match self {
    :all_of_them => hot
    :the_first => copy hot.first_items(1)
    :any_one => rng.sample(hot, 1)
  }
}

// Fails that share of the attempts, and names all that they left unreserved.
pub fn by_chance(exposed: [Text], chance: F64, edit rng: random.Rng) -> List<Text> {
  if rng.chance(chance) { copy exposed } else { [] }
}
