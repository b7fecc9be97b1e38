// Builds the reports, reservations and advisors that tests start from.
import contention { Advisor, Report, Reservation }

// An optimistic attempt of 10 ms.
pub fn tried<K: Copy + Owned>(
  writes: List<K> = [],
  reads: List<K> = [],
  conflicts: List<K> = [],
) -> Report<K> {
  Report { keys: writes, reads, reserved: [], duration: 10ms, conflicts }
}

// An optimistic attempt of 10 ms that fails, and names all of its keys.
pub fn failed<K: Copy + Owned>(writes: List<K> = [], reads: List<K> = []) -> Report<K> {
  tried(writes, reads, conflicts: writes + reads)
}

// An attempt of 10 ms that reserved all of its keys, and succeeded.
pub fn queued(writes: List<Text>, waited: Duration) -> Report<Text> {
  Report { ..tried(writes), reserved: writes, waited }
}

pub fn shared(key: Text) -> Reservation<Text> { Reservation { key, mode: :shared } }
pub fn exclusive(key: Text) -> Reservation<Text> { Reservation { key, mode: :exclusive } }

pub fn after_repeating(times: Int, report: Report<Text>) -> Advisor<Text> {
  var advisor = Advisor<Text>.new()
  for _ in 0..times { advisor.record(report) }
  advisor
}
