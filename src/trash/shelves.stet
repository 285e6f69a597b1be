// Where each departed tenant is.
part of trash

// The sections that say where a departed tenant is, in the order in which it moves. Whatever looks
// at several goes in this order, so that it doesn't miss a tenant that moves meanwhile.
pub table Shelf | section: Section {
  cooling       | :cooling
  deleting      | :deleting
  deleted       | :deleted
}

pub type Stage = cooling | deleting | deleted(Receipt)

// Its holds are none if they can't be read.
pub data Tenant { id: Id, terms: Terms, stage: Stage, holds: Holds? }

pub fn Tenant.is_held(self) -> Bool { is_held(@holds) }

pub fn Tenant.is_owed_work(self, now: Moment) -> Bool {
  if @is_held() { return false }
  match @stage {
    :cooling => @terms.is_due(now)
    :deleting => true
    :deleted(_) => false
  }
}

fn Trash.shelf_of(self, id: Id) -> Shelf? {
  for shelf in Shelf.all {
    if @has(shelf.section, id) { return shelf }
  }

  none
}

// Whether the shelf was listed, and each tenant on it is in `seen`.
spec fn has_listed(shelf: Shelf, seen: Map<Id, Shelf>) -> Bool {
  any Trash.ids(_, asked) returned listed {
    asked == shelf.section and every id in listed { seen.has(id) }
  }
}

// Lists the shelves as far as `last`, and returns the first on which each tenant was seen.
pub fn Trash.list_shelves(self, last: Shelf) -> Map<Id, Shelf> {
  claim if succeeds {
    every shelf in Shelf.all[..=Int(last)] { has_listed(shelf, result) }
  }

  var seen = Map<Id, Shelf>()
  for shelf in Shelf.all[..=Int(last)] {
    for id in @ids(shelf.section) { _ = seen.get_or_insert(id, shelf) }
  }

  seen
}

// Lists every departed tenant, oldest first. What can't be read is passed to `on_failure`.
pub fn Trash.tenants(self, on_failure: fn(LogLine)) -> List<Tenant> {
  var tenants = List<Tenant>(), seen = Set<Id>()
  for shelf in Shelf.all {
    for id in @ids(shelf.section) {
      if not seen.add(id) { continue }
      holds: Holds? = if shelf is :deleted {
        never_held
      } else {
        @holds(id) catch e {
          on_failure("tenant number {id} is treated as held, since its holds can't be read: {e}")
          none
        }
      }

      tenants.push(Tenant { id, terms: @terms(id), stage: @stage(shelf, id), holds }) catch e {
        if not @is_known_forgotten(id) { on_failure("{e}") }  // It may be, since it was listed.
      }
    }
  }

  tenants.sorted_by(tenant => tenant.id)
}

fn Trash.is_known_forgotten(self, id: Id) -> Bool {
  (not @has(:deleted, id) and @has(:forgotten, id)) catch _ { false }
}

fn Trash.stage(self, shelf: Shelf, id: Id) -> Stage {
  match shelf {
    :cooling => :cooling
    :deleting => :deleting
    :deleted => :deleted(@receipt(id))
  }
}
