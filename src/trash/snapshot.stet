// The file that has the worker's saved progress.
part of trash

const snapshot_name = "progress"

// Returns none if no worker has saved one.
pub fn Trash.snapshot(self) -> Snapshot? {
  @load<Snapshot>(snapshot_name) catch io.Error { reason: :missing, .. } { return none }
}

// Whoever saves the progress holds this, so that `forget` can't undo a worker's newer save.
fn Trash.lock_snapshot(self, wait: Duration) -> io.Lock { @open_section(:cooling).lock(wait) }

fn Trash.save_snapshot(self, snapshot: Snapshot) {
  @home.save(snapshot_name, json.encode(snapshot))
}

pub fn Trash.replace_snapshot(self, snapshot: Snapshot) {
  _lock = @lock_snapshot(wait: 1s)  // A `forget` that's suspended mustn't stop the work.
  @save_snapshot(snapshot)
}

// A deleted tenant is only in the progress until the worker's next save, so this seldom has
// anything to do, and it looks before it waits for the lock.
pub fn Trash.drop_from_snapshot(self, ids: Set<Id>) {
  some(seen) = @snapshot() else return
  if not ids.any(id => seen.tenants.has(id)) { return }

  _lock = @lock_snapshot(wait: forever)
  var snapshot = @snapshot() else return
  snapshot.tenants.retain((number, _) => not (Id.of(number) is some(id) and ids.has(id)))
  @save_snapshot(snapshot)
}
