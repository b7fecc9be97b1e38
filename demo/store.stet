// A toy store, standing in for a database. Each key has a version and a queue of reservations.
import contention { Mode }
import tasks

const released = tasks.Notify.new()

pub shared port Store = Records { join_queue, holds, release, versions, commit }

type Place { worker: Int, mode: Mode }
type Record { version: Int = 0, queue: List<Place> = [] }

pub type Records { records: Map<Text, Record> }

pub fn Records.new() -> Records { Records { records: Map() } }

pub unique type Hold { key: Text, worker: Int } cleanup Store.release(key, worker)

// Waits until the worker holds the key. Dropping the result releases it.
pub fn reserve(key: Text, mode: Mode, worker: Int) -> Hold {
  Store.join_queue(key, mode, worker)
  hold = Hold { key, worker }
  if not released.wait_until(forever, () => Store.holds(key, worker)) { fail Canceled {} }
  hold
}

pub data Canceled {}

pub fn Records.join_queue(edit self, key: Text, mode: Mode, worker: Int) {
  @records.get_or_insert(key, Record {}).queue.push(Place { worker, mode })
}

pub fn Records.holds(self, key: Text, worker: Int) -> Bool { @holders(key).has(worker) }

pub fn Records.release(edit self, key: Text, worker: Int) {
  @records[key].queue.retain(place => place.worker != worker)
  released.wake_all()
}

pub fn Records.versions(self, keys: [Text]) -> Map<Text, Int> {
  Map.of(keys, key => (key, @version(key)))
}

// Writes all of `writes`, unless some keys are in the way, and returns those. They're the ones that
// have changed since they were seen, and the written ones that another worker holds in either way.
pub fn Records.commit(edit self, seen: Map<Text, Int>, writes: [Text], worker: Int) -> List<Text> {
  conflicts = seen.keys().filter(key => {
    @version(key) != seen[key] or (writes.has(key) and @holders(key).any(other => other != worker))
  })

  if conflicts.is_empty() {
    for key in Set.of(writes) { @records.get_or_insert(key, Record {}).version += 1 }
  }

  conflicts
}

fn Records.version(self, key: Text) -> Int { @records.get(key)?.version else 0 }

// The queue is served in order, and readers at its head hold the key together. One that comes after
// a waiting writer waits too, or a stream of readers could keep that writer out for ever.
fn Records.holders(self, key: Text) -> List<Int> {
  queue = (@records.get(key) else return []).queue
  readers = queue.find_where(place => place.mode == :exclusive) else queue.size
  queue.first_items(max(readers, 1)).map(place => place.worker)
}
