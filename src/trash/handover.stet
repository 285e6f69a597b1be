// The worker's lock, and the two moves that it makes: to the deleting shelf, and off it.
part of trash

// A worker holds this for as long as it runs. It waits briefly, in case `status` is looking.
pub fn Trash.lock_for_worker(self) -> io.Lock {
  @open_section(:deleting).lock(wait: 1s) catch io.Error { reason: :busy, .. } {
    fail Refusal.worker_is_running
  }
}

pub fn Trash.is_worker_running(self) -> Bool {
  _lock = @open_section(:deleting).lock(wait: 0s, shared: true) catch e {
    if e.reason is not :busy | :missing { fail e }
    return e.reason is :busy
  }

  false
}

// Moves a tenant past the point of no return, if it's due. A restore renames the same folder, so
// only one of the two can succeed. Call `sync_condemned` before deleting anything.
pub fn Trash.condemn_if_due(self, id: Id, terms: Terms, now: Moment) {
  claim (io.Folder.rename_new called) == (now >= terms.cooling_ends)
  claim before io.Folder.rename_new(_, from, to, _, _) {
    from == "cooling/{id}" and to == "deleting/{id}"
  }

  if not terms.is_due(now) { return }
  @home.rename_new(Section.cooling.path(id), Section.deleting.path(id), durable: false) catch e {
    if e.reason is not :missing { fail e }
  }
}

// Without this, a power cut could put a half-deleted tenant back among those that are cooling off.
pub fn Trash.sync_condemned(self) {
  claim if succeeds {
    has_synced(@home, "deleting") and has_synced(@home, "cooling")
  }

  @home.sync(Section.deleting.name)
  @home.sync(Section.cooling.name)
}

// Removes a tenant's top folder, which has been emptied. Returns false if it's no longer empty.
pub fn Trash.finish(self, id: Id, receipt: Receipt) -> Bool {
  // The receipt comes first, or a crash could leave no trace of the tenant.
  claim before io.Folder.remove_folder_if_empty(folder, path, _) {
    has_saved(@home, "deleted/{id}", json.encode(receipt))
      and identical(folder, @home)
      and path == "deleting/{id}"
  }

  @home.save(Section.deleted.path(id), json.encode(receipt))
  @home.remove_folder_if_empty(Section.deleting.path(id))
}
