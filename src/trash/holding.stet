// `hold` and `release`, and the mark by which the worker and `hold` keep out of each other's way.
//
// To change a tenant, the worker marks it as busy, and then reads its holds. `hold` saves the hold,
// and then waits until the tenant isn't marked. So either the worker sees the hold, or `hold` waits
// for that one change, and the worker itself never waits.
part of trash

pub fn Trash.holds(self, id: Id) -> Holds {
  claim before io.Folder.read(_, path, _) { path == "holds/{id}" }

  // A file that's there but can't be read is never taken for no holds.
  claim if succeeds {
    Trash.load<Holds> returned result
      or any io.Folder.read failed problem { problem.reason is :missing }
  }

  @load<Holds>(Section.holds.path(id)) catch io.Error { reason: :missing, .. } { never_held }
}

pub fn Trash.sync_holds(self) {
  claim if succeeds { has_synced(@home, "holds") }

  @home.sync(Section.holds.name)
}

fn Trash.save_holds(self, id: Id, holds: Holds) {
  claim if succeeds { has_saved(@home, "holds/{id}", json.encode(holds)) }

  @home.make_folders(Section.holds.name)
  @home.save(Section.holds.path(id), json.encode(holds))
}

spec fn has_saved_hold(id: Id, label: Label) -> Bool {
  any Trash.save_holds(_, tenant, holds) returned _ { tenant == id and holds.labels.has(label) }
}

spec fn has_durable_hold(id: Id, label: Label) -> Bool {
  has_saved_hold(id, label)
    or (last Trash.holds(_, asked) returned found
      and asked == id
      and found.labels.has(label)
      and after Trash.holds returned _ { Trash.sync_holds returned _ })
}

// Returns whether the tenant's deletion had begun. From then on, the worker leaves it as it is.
pub fn Trash.hold(self, name: TenantName, number: Id?, label: Label) -> Bool {
  // It adds this hold to the chosen tenant's, and drops none.
  claim before Trash.save_holds(_, id, saved) {
    last Trash.choose returned (chosen, _)
      and chosen == id
      and last Trash.holds(_, asked) returned found
      and asked == id
      and every other: Label {
        saved.labels.has(other) == (found.labels.has(other) or other == label)
      }
  }

  // The hold is on the disk before it looks for the worker's mark.
  claim before Trash.is_busy(_, id) {
    last Trash.choose returned (chosen, _) and chosen == id and has_durable_hold(id, label)
  }

  // It only answers once the mark has gone, and goes by where the tenant is after that.
  claim if succeeds {
    last Trash.is_busy(_, id) returned false
      and after Trash.is_busy returned _ {
        Trash.has(_, :deleting, id) returned result
          and (result
            or (Trash.has(_, :deleted, id) returned false
              and Trash.has(_, :forgotten, id) returned false))
      }
  }

  lock = @home.lock()
  (id, _) = @choose(name, number)
  var holds = @holds(id)
  if holds.labels.has(label) {
    @sync_holds()  // The run that saved it may have been killed before that.
  } else {
    holds.add(label)
    @save_holds(id, holds)
  }

  _ = take lock  // A slow turn mustn't hold up another tenant's restore.
  while @is_busy(id) {
    if tasks.sleep(1ms) is not :woke { fail @home.error("", :canceled) }
  }

  if @has(:deleting, id) { return true }

  // That may have been its last turn. A receipt only goes once its tenant has been flagged.
  if @has(:deleted, id) or @has(:forgotten, id) { fail Refusal.is_deleted(id) }
  false
}

// Returns the holds that remain.
pub fn Trash.release(self, name: TenantName, number: Id?, label: Label) -> Holds {
  // It lifts this hold of the chosen tenant, and no other.
  claim before Trash.save_holds(_, id, saved) {
    last Trash.choose returned (chosen, _)
      and chosen == id
      and last Trash.holds(_, asked) returned found
      and asked == id
      and every other: Label {
        saved.labels.has(other) == (found.labels.has(other) and other != label)
      }
  }

  _lock = @home.lock()
  (id, _) = @choose(name, number)
  var holds = @holds(id)
  if not holds.release(label) {
    @sync_holds()  // A run that released it may have been killed before that.
    fail Refusal.no_such_hold(name, label)
  }

  @save_holds(id, holds)
  holds
}

// Marks the tenant as busy for as long as `change` takes, however that ends.
pub fn Trash.while_busy<E>(self, id: Id, change: fn() fails E | io.Error) {
  // A mark that was left would keep `hold` waiting.
  claim after Trash.set_busy(_, _, is_busy) returned _ {
    if is_busy { Trash.set_busy(_, id, false) called }
  }

  @set_busy(id, true)
  change() catch e {
    @set_busy(id, false)
    fail e
  }

  @set_busy(id, false)
}

// The mark is a lock on the byte of the trash's folder that has the tenant's number. It needs no
// space on the disk, ends with the worker, and is independent of the lock that commands take.
fn Trash.set_busy(self, id: Id, is_busy: Bool) {
  claim if succeeds { Disk.lock returned :done }
  claim before Disk.lock(folder, at, count, mode) {
    identical(folder, @home.handle) and at == id and count == 1 and (mode is :unlock) != is_busy
  }

  mode: system.Lock = if is_busy { :shared } else { :unlock }
  if Disk.lock(@home.handle, id, 1, mode) is :failed(reason) { fail @home.error("", reason) }
}

fn Trash.is_busy(self, id: Id) -> Bool {
  claim if succeeds { result == not Disk.is_locked returned :unlocked }
  claim before Disk.is_locked(folder, at, count) {
    identical(folder, @home.handle) and at == id and count == 1
  }

  match Disk.is_locked(@home.handle, id, 1) {
    :locked => true
    :unlocked => false
    :failed(reason) => fail @home.error("", reason)
  }
}
