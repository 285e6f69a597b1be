// `restore`, by name or by number.
part of trash

// Whether the terms are the last that were read, under this number, and `now` is the clock's time.
spec fn has_just_read(id: Id, terms: Terms, now: Moment) -> Bool {
  last Trash.terms(_, asked) returned loaded
    and asked == id
    and loaded == terms
    and last Clock.now returned time
    and time == now
}

// Whether the shelf was listed, and each tenant on it that left after `id` has another name.
spec fn has_ruled_out_later(shelf: Section, id: Id, name: Str) -> Bool {
  any Trash.ids(_, asked) returned listed {
    asked == shelf and every other in listed { other <= id or has_other_name(other, name) }
  }
}

// Renames back the folder of the last tenant of this name to leave, and never an earlier one's,
// which may be another customer's. Returns its number.
pub fn Trash.restore(self, name: TenantName) -> Id {
  // A tenant is judged by its own terms, which have the name that was asked for, and by the clock.
  claim before Trash.put_back(_, id, terms, now) {
    has_just_read(id, terms, now) and terms.name == name
  }

  // Nobody is restored if a tenant that left later, at any stage, may have the same name.
  claim before Trash.put_back(_, id, _, _) {
    has_ruled_out_later(:cooling, id, name)
      and has_ruled_out_later(:deleting, id, name)
      and has_ruled_out_later(:deleted, id, name)
      and Trash.has(_, :superseded, id) returned false
  }

  _lock = @home.lock()
  listing = @list_departed()
  departed = (listing.cooling + listing.deleting + listing.deleted).sorted()
  for at, id in reverse departed {
    // It goes from the latest, and only passes a tenant that has another name.
    invariant every later in departed[at..] { has_other_name(later, name) }

    terms = @terms(id) catch e {
      fail Refusal.last_is_unknown(name, id, "{e}", @still_cooling(name, listing.cooling, id))
    }

    if terms.name != name { continue }
    if @has(:superseded, id) {
      fail Refusal.last_is_forgotten(name, @still_cooling(name, listing.cooling, id + 1))
    }

    if @put_back(id, terms, Clock.now()) { return id }
    fail Refusal.last_is_too_late(name, id, @still_cooling(name, listing.cooling, id))
  }

  fail Refusal.not_cooling(name)
}

// Returns those that left before `later`, and are known to have the name and still be cooling off.
fn Trash.still_cooling(self, name: TenantName, cooling: [Id], later: Int) -> List<Id> {
  cooling.filter(id => {
    if id >= later { return false }
    terms = @terms(id) catch _ { return false }
    terms.name == name and not terms.is_due(Clock.now())
  })
}

// Renames back the folder of the tenant with this number.
pub fn Trash.restore_numbered(self, name: TenantName, id: Id) {
  claim before Trash.put_back(_, chosen, terms, now) {
    chosen == id and has_just_read(id, terms, now) and terms.name == name
  }

  // It's tried whenever the name matches, and no other tenant's files are looked at.
  claim after Trash.terms returned terms {
    if terms.name == name { Trash.put_back called }
  }

  claim if succeeds { Trash.put_back returned true }
  claim before Trash.terms(_, asked) { asked == id }
  claim never uses files except [io.Folder.lock, Trash.terms, Trash.put_back]

  _lock = @home.lock()
  terms = @named_terms(name, id)
  if not @put_back(id, terms, Clock.now()) { fail Refusal.no_longer_cooling(id) }
}

// Returns false if it's too late.
fn Trash.put_back(self, id: Id, terms: Terms, now: Moment) -> Bool {
  claim (io.Folder.rename_new called) == (now < terms.cooling_ends)
  claim if succeeds { result == io.Folder.rename_new returned _ }
  claim before io.Folder.rename_new(_, from, to, durable, into) {
    from == "cooling/{id}"
      and to == terms.name
      and into is some(folder)
      and identical(folder, @root)
      and durable
  }

  if terms.is_due(now) { return false }
  @home.rename_new(Section.cooling.path(id), terms.name, into: @root) catch e {
    if e.reason is :missing { return false }  // It fell due just now, and the worker has taken it.
    if e.reason is :exists { fail Refusal.name_in_use(terms.name) }
    fail e
  }

  true
}
