// What an Advisor's public calls take and return.

part of contention

// `:reading` stands for the attempts that only read a key, and `:writing` for those that write it.
pub type Access = history.Access

pub type Ratio = F64 where it.is_finite() and it >= 0.0

pub data Options {
  // An operation that has failed this many times is told to reserve all of its keys.
  allowed_failures: Size = 3,
  // The most keys that are tracked at once. Allow twice as many as you expect to be contended.
  capacity: Int = 1024,
  // How bad a second of waiting is, beside a second of lost work. A waiter leaves the machine free.
  wait_weight: Ratio = 0.5,
  // The share of an attempt's duration that reserving has to save, to be worth the trouble.
  min_saving: Ratio = 0.2,
  // Each time that this many reports have come, keys' weights, links and totals are halved, apart
  // from totals that a trial keeps. Credit and runs of conflicts don't fade.
  half_life: Int = 10_000,
  // The most other keys that are remembered with each tracked key, to find its group. For groups
  // of n keys, allow at least n - 1. With 1, a group is at most a pair.
  max_partners: Size = 16,
} where capacity >= 1 and half_life >= 1

// How one attempt at an operation went. Report every attempt, whether it failed or not.
pub data Report<K: Owned> {
  // The keys that the attempt wrote, in any order. With `reads`, these are all that it used.
  keys: List<K>,
  // The keys that it reserved first, in either way. They're usually those of its plan.
  reserved: List<K>,
  // How long it worked, not counting `waited`. All of this is lost if there's a conflict.
  duration: Duration,
  // How long it queued for its reservations.
  waited: Duration = 0s,
  // The keys that are known to have caused it to fail. It's empty after a success, or a failure for
  // another reason.
  conflicts: List<K> = [],
  // How long it queued for each reserved key. If any time is given, each key is charged just its
  // own, and `waited` isn't shared out. A key that's given twice is charged the sum.
  waited_for: List<(K, Duration)> = [],
  // Whether it lost to a conflict on a key that isn't known, or was abandoned to start again. It
  // then says nothing of the keys that it left unreserved. It's ignored if `conflicts` names any.
  has_unnamed_conflict: Bool = false,
  // The keys that it read. One that's in `keys` too counts as written.
  reads: List<K> = [],
  // The keys that it only held shared, whether or not they're in `reserved` too. If it wrote one,
  // that counts as an optimistic attempt, and the key's waiting is charged to nobody.
  held_shared: List<K> = [],
}

// Any number of operations may hold a key shared at once, and one that holds it exclusively is
// alone.
pub type Mode = shared | exclusive

// One key of a plan, and how to reserve it.
pub data Reservation<K: Owned> { key: K, mode: Mode }

// Why an operation can't reserve any more while it keeps what it holds. It may go on without, or
// release all of that and start again from an ordinary plan for the keys that it now knows.
pub type Refusal =
  // It holds a key that it neither writes nor reads.
  | holds_unused_key
  // It needs a key exclusively that it holds shared. Two that did so would wait for each other.
  | needs_upgrade
  // It needs a key that comes before one that it holds. Waiting out of order could deadlock.
  | out_of_order

Refusal is Shown {
  fn text(self) -> Text {
    match self {
      :holds_unused_key => "an operation holds a key that it neither writes nor reads"
      :needs_upgrade => "an operation needs a key exclusively that it holds shared"
      :out_of_order => "an operation needs a key that comes before one that it holds"
    }
  }
}

// A key that's spelled two ways would never be reserved for the conflicts that it causes, or be
// charged for its queue, and a negative time would cancel real costs. So such reports are refused.
pub type BadReport =
  | negative_time
  | reserved_unused_key
  | conflict_on_unused_key
  | wait_for_unreserved_key

BadReport is Shown {
  fn text(self) -> Text {
    match self {
      :negative_time => "a report's duration or waiting time is negative"
      :reserved_unused_key => "a report has a reserved key that isn't among its keys"
      :conflict_on_unused_key => "a report has a conflict on a key that isn't among its keys"
      :wait_for_unreserved_key => "a report has a waiting time for a key that it didn't reserve"
    }
  }
}

// What has been seen of a tracked key lately. The totals fade, so they're not a full count.
pub data Stats {
  attempts: Int,
  conflicts: Int,
  lost: Duration,
  waited: Duration,
  // The estimated cost of each choice, in seconds of work for each operation, as `plan` weighs
  // them. Retrying costs the work that optimistic attempts lose. Reserving costs any work that's
  // lost despite it, and the waiting that retrying would have avoided. So a queue adds nothing if
  // operations would use up their allowed failures, and stand in it anyway.
  retry_cost: F64,
  reserve_cost: F64,
}
