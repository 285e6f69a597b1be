// The folder ROOT/.gently, which holds departed tenants. Each has a number, so a name can be used
// again while its last owner is still being deleted.
//
//   terms/7       what was agreed, of which a command can only change the promise
//   cooling/7     the tenant's folder, untouched
//   deleting/7    what's left of it, once it's due
//   deleted/7     a receipt, which counts only when the folder is gone
//   holds/7       its holds, if it has ever had any, which count only while the folder is here
//   forgotten/7   an empty file, which keeps the number in use once the others have been removed
//   superseded/7  an empty file, if a later tenant that may have had its name has been forgotten
//   progress      the worker's latest counts, and its last cut of each tenant's huge file
//   probe         what the worker writes to time the disk
//
// A tenant's stage is where its folder is, so one rename changes it, and a crash can't leave it
// between two. Terms that have no folder and no receipt only keep their number in use.
part trash/shelves
part trash/snapshot
part trash/choosing
part trash/retiring
part trash/restoring
part trash/holding
part trash/handover

import io
import json { Json }
import system
import tasks
import ./holds { Holds, Label, is_held, never_held }
import ./progress { Receipt, Snapshot }
import ./refusal { Refusal }
import ./terms { TenantName, Terms, trash_name }

pub type Id = Int where 1 <= it <= 1 << 53

// The folders in the trash, in each of which a tenant's entry is named by its number. Some are only
// made when they're needed, so that damage to one can't stop a restore, and an older trash still
// opens on a full disk.
pub table Section | is_always_made: Bool {
  holds           | false
  terms           | true
  cooling         | true
  deleting        | true
  deleted         | true
  forgotten       | false
  superseded      | false
}

pub fn Section.path(self, id: Id) -> Text { "{@name}/{id}" }

// A fact about a tenant, kept as an empty file so that there's nothing in it to damage.
pub type Flag = Section where it is :forgotten | :superseded

pub type Trash { root: io.Folder, pub readonly home: io.Folder }

// Opens the trash to change it, and makes it if it's missing. Only its owner may enter it.
pub fn Trash.open_or_create(path: Path) -> Trash {
  root = io.Folder.open_to_edit(path)
  root.make_folders(trash_name, mode: 0o700)
  home = root.subfolder(trash_name)
  for section in Section.all {
    if section.is_always_made { home.make_folders(section.name) }
  }

  // A run that was killed may have renamed a folder, and not made that durable.
  home.sync(Section.cooling.name)
  root.sync()
  Trash { root, home }
}

// Returns none if no tenant was ever retired here.
pub fn Trash.open_to_read(path: Path) -> Trash? {
  root = io.Folder.open_to_read(path)
  home = root.subfolder(trash_name) catch io.Error { reason: :missing, .. } { return none }
  Trash { root, home }
}

// Lists a section, oldest first. Other names, such as that of an unfinished save, are left out.
pub fn Trash.ids(self, section: Section) -> List<Id> {
  claim if succeeds { result.is_sorted() }
  claim before io.Folder.list_names(folder, path) {
    identical(folder, @home) and path == section.name
  }

  @names_in(section).filter_map(name => parse_id(name)).sorted()
}

pub fn Trash.names_in(self, section: Section) -> List<Text> {
  @home.list_names(section.name) catch io.Error { reason: :missing, .. } { [] }
}

fn Trash.has(self, section: Section, id: Id) -> Bool {
  claim if succeeds { io.Folder.exists(_, "{section.name}/{id}") returned result }

  @home.exists(section.path(id))
}

pub fn Trash.set_flags(self, flag: Flag, ids: [Id]) {
  claim if succeeds {
    every id in ids { io.Folder.save(path: "{flag.name}/{id}") returned _ }
      and after io.Folder.save returned _ { has_synced(@home, flag.name) }
  }

  if ids.is_empty() { return }
  @home.make_folders(flag.name)
  for id in ids { @home.save(flag.path(id), "", durable: false) }
  @home.sync(flag.name)
}

pub fn id_from_digits(digits: Str) -> Id? { Id.of(try digits.parse_digits(10)) }

pub fn parse_id(name: Str) -> Id? {
  id = try id_from_digits(name)
  if "{id}" == name { id } else { none }
}

test "a number has only one spelling" {
  expect parse_id("7") == 7
  expect parse_id(each("07", "+7", "7 ", "7.tmp", "0", "")) is none
}

pub fn Trash.open_section(self, section: Section) -> io.Folder {
  claim if succeeds {
    any io.Folder.subfolder(folder, path) returned opened {
      identical(folder, @home) and path == section.name and identical(opened, result)
    }
  }

  @home.subfolder(section.name)
}

// Waits until any command that has the trash locked is done with it.
pub fn Trash.wait_for_commands(self) { _lock = @home.lock() }

pub fn Trash.terms(self, id: Id) -> Terms {
  claim before io.Folder.read(_, path, _) { path == "terms/{id}" }

  @load<Terms>(Section.terms.path(id))
}

pub fn Trash.receipt(self, id: Id) -> Receipt { @load<Receipt>(Section.deleted.path(id)) }

fn Trash.load<T: Json + Owned>(self, path: Str) -> T {
  saved = @home.read(path)
  json.decode_saved<T>(saved) catch e { fail Refusal.damaged(@home.name_of(path), "{e}") }
}

spec fn has_saved(folder: io.Folder, path: Str, contents: Str) -> Bool {
  any io.Folder.save(into, name, saved, _, durable) returned _ {
    identical(into, folder) and name == path and saved == contents and durable
  }
}

pub spec fn has_synced(folder: io.Folder, path: Str) -> Bool {
  any io.Folder.sync(synced, below) returned _ { identical(synced, folder) and below == path }
}
