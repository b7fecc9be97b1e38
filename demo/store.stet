// A toy store, standing in for a database. Each key has a version and a queue of reservations.
import tasks

const released = tasks.Notify.new()

pub shared port Store = Records { join_queue, is_first, release, versions, commit }

type Record { version: Int = 0, queue: List<Int> = [] }

pub type Records { records: Map<Text, Record> }

pub fn Records.new() -> Records { Records { records: Map() } }

pub unique type Reservation { key: Text, worker: Int } cleanup Store.release(key, worker)

// Waits until the worker holds the key. Dropping the result releases it.
pub fn reserve(key: Text, worker: Int) -> Reservation {
  Store.join_queue(key, worker)
  reservation = Reservation { key, worker }
  if not released.wait_until(forever, () => Store.is_first(key, worker)) { fail Canceled {} }
  reservation
}

pub data Canceled {}

pub fn Records.join_queue(edit self, key: Text, worker: Int) {
  @records.get_or_insert(key, Record {}).queue.push(worker)
}

pub fn Records.is_first(self, key: Text, worker: Int) -> Bool { @holder(key) == worker }

pub fn Records.release(edit self, key: Text, worker: Int) {
  @records[key].queue.retain(other => other != worker)
  released.wake_all()
}

pub fn Records.versions(self, keys: [Text]) -> Map<Text, Int> {
  Map.of(keys, key => (key, @version(key)))
}

// Writes all of the keys, unless some have changed since they were read or are held by another
// worker. It returns those.
pub fn Records.commit(edit self, seen: Map<Text, Int>, worker: Int) -> List<Text> {
  conflicts = seen.keys().filter(key => {
    @version(key) != seen[key] or (@holder(key) is some(holder) and holder != worker)
  })

  if conflicts.is_empty() {
    for key, _ in seen { @records.get_or_insert(key, Record {}).version += 1 }
  }

  conflicts
}

fn Records.version(self, key: Text) -> Int { @records.get(key)?.version else 0 }
fn Records.holder(self, key: Text) -> Int? { (try @records.get(key)).queue.first() }
