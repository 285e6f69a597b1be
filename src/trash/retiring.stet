// `retire` and `promise`, which are the commands that save a tenant's terms.
part of trash

// Renames a tenant's folder out of use.
pub fn Trash.retire(self, terms: Terms, labels: [Label]) {
  // A folder only enters the trash once its terms are safely on the disk, under the same number.
  claim before io.Folder.rename_new(_, from, to, durable, _) {
    last Trash.unused_id returned id
      and has_saved(@home, "terms/{id}", json.encode(terms))
      and from == terms.name
      and to == "cooling/{id}"
      and durable
  }

  // So is each of its holds, or the worker could take it first.
  claim before io.Folder.rename_new(_, _, _, _, _) {
    last Trash.unused_id returned id and every label in labels { has_saved_hold(id, label) }
  }

  _lock = @home.lock()  // Two runs mustn't pick the same number.
  @check_is_tenant(terms.name)
  id = @unused_id()

  @home.save(Section.terms.path(id), json.encode(terms))
  if not labels.is_empty() {
    @save_holds(id, Holds { labels: Set.of(labels).keys(), releases: 0 })
  }

  @root.rename_new(terms.name, Section.cooling.path(id), into: @home)
}

fn Trash.check_is_tenant(self, name: TenantName) {
  found = @root.stat(name) else fail Refusal.no_such_tenant(name)
  if found.kind is not :folder { fail Refusal.not_a_folder(name) }
}

fn Trash.unused_id(self) -> Id {
  // Terms are only removed once their tenant is flagged as forgotten, so no number is used twice.
  // The worker relies on that, since it knows a tenant by its number alone.
  claim if succeeds {
    any Trash.ids(_, section) returned listed {
      section == :terms and every id in listed { id < result }
    }
  }

  // The flags are listed last, so a tenant that's forgotten meanwhile isn't missed.
  claim if succeeds {
    last Trash.ids(_, section) returned listed
      and section == :forgotten
      and every id in listed { id < result }
  }

  var highest = 0
  for section in Section.all {
    if section is not :superseded { highest = max(highest, @ids(section).last() else 0) }
  }

  Id.of(highest + 1) else fail Refusal.damaged(@home.name, "it has a number that's too large")
}

pub fn Trash.set_promise(self, name: TenantName, number: Id?, promised_by: Moment?) {
  // Nothing changes but the chosen tenant's promise.
  claim before io.Folder.save(_, path, saved, _, _) {
    last Trash.choose returned (id, terms)
      and path == "terms/{id}"
      and saved == json.encode(Terms { ..terms, promised_by })
  }

  _lock = @home.lock()
  (id, terms) = @choose(name, number)
  @home.save(Section.terms.path(id), json.encode(Terms { ..terms, promised_by }))
}
