// A model of the tenants that have left, for testing which of them a command chooses.
import server/scenarios { write_file }
import ../../trash
import ./disk { Damage, damage }
import ./tenants { future, past, plant }

pub type Name = acme | bolt

// A tenant is only off the cooling shelf before its period ends if the clock has been set back.
pub data Departure { name: Name, shelf: trash.Shelf, is_due: Bool, damage: Damage? }

pub const cooling_acme = Departure { name: :acme, shelf: :cooling, is_due: false, damage: none }

// Returns the number that `restore acme` has to restore, or none if it has to refuse.
pub fn number_to_restore(departures: [Departure]) -> Int? {
  at = try departures.find_last_where(
    one => one.shelf != :terms and (one.name == :acme or one.damage is not none)
  )
  if departures[at] == cooling_acme { at + 1 } else { none }
}

pub fn plant_all(departures: [Departure]) {
  write_file("srv/notes", "not a tenant")
  for at, one in departures {
    plant(at + 1, one.name.name, one.shelf, if one.is_due { past } else { future })
    if one.damage is some(how) { damage("srv/.gently/terms/{at + 1}", how) }
  }
}

// The commands that choose a tenant in the same way, and the shelf on which each saves a file.
pub table Choosing | arguments: Str            | shelf: Str {
  promise          | "promise acme 2099-06-30" | "terms"
  hold             | "hold acme new"           | "holds"
  release          | "release acme old"        | "holds"
}
