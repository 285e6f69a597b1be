// Where each departed tenant is.
part of trash

// The sections that say where a departed tenant is, in the order in which it moves. The functions
// below look at them in this order, so that they don't miss a tenant that moves meanwhile.
pub table Shelf | section: Section {
  cooling       | :cooling
  deleting      | :deleting
  deleted       | :deleted
}

pub type Stage = cooling | deleting | deleted(Receipt)

// Its holds are none if they can't be read.
pub data Tenant { id: Id, terms: Terms, stage: Stage, holds: Holds? }

pub fn Tenant.is_held(self) -> Bool { is_held(@holds) }

pub fn Tenant.is_owed_work(self, now: Moment) -> Bool {
  if @is_held() { return false }
  match @stage {
    :cooling => @terms.is_due(now)
    :deleting => true
    :deleted(_) => false
  }
}

fn Trash.shelf_of(self, id: Id) -> Shelf? {
  for shelf in Shelf.all {
    if @has(shelf.section, id) { return shelf }
  }

  none
}

// The tenants that were seen on each shelf, oldest first. One that moved may be on two.
pub data Listing { cooling: List<Id>, deleting: List<Id>, deleted: List<Id> = [] }

// Those whose folders are still in the trash.
pub fn Listing.remaining(self) -> Set<Id> { Set.of(@cooling + @deleting) }

// It leaves out the deleted tenants, of which there may be very many.
pub fn Trash.list_remaining(self) -> Listing {
  Listing { cooling: @ids(:cooling), deleting: @ids(:deleting) }
}

fn Trash.list_departed(self) -> Listing {
  var listing = @list_remaining()
  listing.deleted = @ids(:deleted)
  listing
}

// Lists every departed tenant, oldest first. What can't be read is passed to `on_failure`.
pub fn Trash.tenants(self, on_failure: fn(LogLine)) -> List<Tenant> {
  var tenants = List<Tenant>(), seen = Set<Id>()
  for shelf in Shelf.all {
    for id in @ids(shelf.section) {
      if not seen.add(id) { continue }
      holds: Holds? = if shelf is :deleted {
        never_held
      } else {
        @holds(id) catch e {
          on_failure("tenant number {id} is treated as held, since its holds can't be read: {e}")
          none
        }
      }

      tenants.push(Tenant { id, terms: @terms(id), stage: @stage(shelf, id), holds }) catch e {
        if not @is_known_forgotten(id) { on_failure("{e}") }  // It may be, since it was listed.
      }
    }
  }

  tenants.sorted_by(tenant => tenant.id)
}

fn Trash.is_known_forgotten(self, id: Id) -> Bool {
  (not @has(:deleted, id) and @has(:forgotten, id)) catch _ { false }
}

fn Trash.stage(self, shelf: Shelf, id: Id) -> Stage {
  match shelf {
    :cooling => :cooling
    :deleting => :deleting
    :deleted => :deleted(@receipt(id))
  }
}
