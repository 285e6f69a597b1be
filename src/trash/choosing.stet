// Which tenant a hold, a release or a promise is about. `restore` has a rule of its own.
part of trash

// Returns the tenant that a command is about, whose folder has to be in the trash still.
fn Trash.choose(self, name: TenantName, number: Id?) -> (Id, Terms) {
  claim if succeeds {
    last Trash.terms(_, asked) returned loaded
      and asked == result.0
      and loaded == result.1
      and loaded.name == name
  }

  claim if succeeds {
    if number is some(given) {
      result.0 == given
    } else {
      last Trash.only_one_named returned only and only == result.0
    }
  }

  id = number else @only_one_named(name)
  terms = @named_terms(name, id)
  shelf = @shelf_of(id) else fail Refusal.is_restored(id)
  if shelf is :deleted { fail Refusal.is_deleted(id) }
  (id, terms)
}

// Whether the shelf was listed, and each tenant on it but `id` has another name.
spec fn has_ruled_out_others(shelf: Section, id: Id, name: Str) -> Bool {
  any Trash.ids(_, asked) returned listed {
    asked == shelf and every other in listed { other == id or has_other_name(other, name) }
  }
}

// It's refused if another departed tenant has the name, or may have.
fn Trash.only_one_named(self, name: TenantName) -> Id {
  claim if succeeds {
    has_ruled_out_others(:cooling, result, name)
      and has_ruled_out_others(:deleting, result, name)
      and has_ruled_out_others(:deleted, result, name)
  }

  listing = @list_departed()
  remaining = listing.remaining()
  departed = remaining.union(Set.of(listing.deleted)).keys().sorted()

  // Nobody who was listed is left out. Saying so keeps the proof quick.
  prove every id in listing.cooling { departed.has(id) }
  prove every id in listing.deleting { departed.has(id) }
  prove every id in listing.deleted { departed.has(id) }

  var named = List<Id>(), unknown: (Id, Text)? = none
  for at, id in departed {
    invariant if unknown is none {
      every seen in departed[..at] { named.has(seen) or has_other_name(seen, name) }
    }

    terms = @terms(id) catch e {
      unknown = (id, "{e}")
      continue
    }

    if terms.name == name { named.push(id) }
  }

  offered = named.filter(id => remaining.has(id))
  if unknown is some((id, why)) { fail Refusal.name_may_be_shared(name, id, why, offered) }
  if named.size > 1 { fail Refusal.name_is_shared(name, offered) }
  named.first() else fail Refusal.none_departed(name)
}

spec fn has_other_name(id: Id, name: Str) -> Bool {
  any Trash.terms(_, asked) returned terms { asked == id and terms.name != name }
}

fn Trash.named_terms(self, name: TenantName, id: Id) -> Terms {
  terms = @terms(id) catch io.Error { reason: :missing, .. } { fail Refusal.no_such_number("{id}") }
  if terms.name != name { fail Refusal.has_another_name(id, terms.name) }
  terms
}
