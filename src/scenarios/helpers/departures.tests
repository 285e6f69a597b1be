// A model of the tenants that have left, for testing which of them a command chooses.
import server/scenarios { CommandResult, run_command, write_file }
import ../../main { with_empty_root }
import ./disk { Damage, all_files, damage }
import ./tenants { Place, future, past, plant, plant_hold }

pub type Name = acme | bolt

// A tenant is only off the cooling shelf before its period ends if the clock has been set back.
pub data Departure { name: Name, place: Place, is_due: Bool, damage: Damage? }

pub const cooling_acme = Departure { name: :acme, place: :cooling, is_due: false, damage: none }

// Returns the number that `restore acme` has to restore, or none if it has to refuse.
pub fn number_to_restore(departures: [Departure]) -> Int? {
  at = try departures.find_last_where(
    one => one.place != :restored and (one.name == :acme or one.damage is not none)
  )
  if departures[at] == cooling_acme { at + 1 } else { none }
}

pub fn plant_all(departures: [Departure], are_held: Bool = false) {
  write_file("srv/notes", "not a tenant")
  for at, one in departures {
    plant(at + 1, one.name.name, one.place, if one.is_due { past } else { future })
    if are_held { plant_hold(at + 1) }
    if one.damage is some(how) { damage("srv/.gently/terms/{at + 1}", how) }
  }
}

// The commands that choose a tenant in the same way, and the folder in which each saves a file.
pub table Choosing | arguments: Str            | folder: Str {
  promise          | "promise acme 2099-06-30" | "terms"
  hold             | "hold acme new"           | "holds"
  release          | "release acme old"        | "holds"
}

// The tenant that a command has to take by name alone, and those that it has to take by number.
pub data Choices { by_name: Int?, by_number: List<Int> }

// Tries a command about acme by name alone and with each number, each time on a new machine.
// `expect_taken` is given the tenant's number, the command's result and the files that it changed.
pub fn check_choices(
  departures: [Departure],
  are_held: Bool,
  arguments: Str,
  choices: Choices,
  expect_taken: fn(Int, CommandResult, [Text]),
) {
  numbers = List.filled_by(departures.size + 1, at => at + 1)  // No tenant has the last.
  tries = [("", choices.by_name)] + numbers.map(number => {
    ("--number {number}", if choices.by_number.has(number) { some(number) } else { none })
  })

  for (option, expected) in tries {
    with_empty_root(() => {
      plant_all(departures, are_held)
      before = all_files()
      outcome = run_command("srv {arguments} {option}")
      if expected is some(number) {
        expect_taken(number, outcome, changed_since(before))
      } else {
        expect outcome.exit_code == 1 and outcome.stdout == "" and all_files() == before
      }

      if option == "" {
        offered = numbers.filter(number => outcome.stderr.contains("--number {number}"))
        expect offered == if expected is none { choices.by_number } else { [] }
      }
    })
  }
}

fn changed_since(before: Map<Text, List<u8>>) -> List<Text> {
  all_files().filter_map((path, now) => if before.get(path) == now { none } else { copy path })
}

pub fn numbers_where(departures: [Departure], matches: fn(Departure) -> Bool) -> List<Int> {
  List.filled_by(departures.size, at => at + 1).filter(number => matches(departures[number - 1]))
}
