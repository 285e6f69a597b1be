// Removes what the trash still knows of tenants that were deleted long ago.
//
// A tenant is flagged first, which keeps its number in use. It's forgotten once its receipt has
// gone too, since nothing lists it then. Its other files go after that, and its terms last, so that
// a run which finishes another's work still has the name to print. Each of these steps is taken for
// all the tenants and then synced, so the syncs are few, however many tenants there are.
import file_trees
import io
import ./refusal { Refusal }
import ./report { warn }
import ./terms { TenantName }
import ./trash { Id, Section, Trash, has_synced, parse_id }

pub data Former { id: Id, name: TenantName }

spec fn was_missing_from(shelf: Section, id: Id) -> Bool {
  any Trash.ids(_, asked) returned listed { asked == shelf and not listed.has(id) }
}

spec fn was_gone(id: Id) -> Bool {
  was_missing_from(:cooling, id) and was_missing_from(:deleting, id)
}

spec fn was_deleted_by(cutoff: Moment, id: Id) -> Bool {
  was_gone(id)
    and Trash.terms(_, id) returned _
    and any Trash.receipt(_, asked) returned receipt {
      asked == id and receipt.deleted_at.round_down(1s) <= cutoff
    }
}

spec fn was_forgotten(id: Id) -> Bool {
  was_gone(id)
    and was_missing_from(:deleted, id)
    and any Trash.ids(_, section) returned listed { section == :forgotten and listed.has(id) }
}

// Returns those that it has forgotten, oldest first. One tenant's failure is passed to
// `on_failure`, and doesn't hold up the others.
pub fn forget(trash: Trash, cutoff: Moment, on_failure: fn(LogLine)) -> List<Former> {
  // Only a tenant that was deleted by then loses its receipt.
  claim before remove_receipts(_, ids, _) {
    every id in ids { was_deleted_by(cutoff, id) }
  }

  // The claims on these functions cover each removal, so there mustn't be another.
  claim never uses io.Folder.remove except [remove_receipts, clear_up]

  // Two runs take turns. The lock that other commands take would keep a hold or a restore waiting.
  _lock = trash.open_section(:deleted).lock()
  chosen = deleted_by(trash, cutoff, on_failure)
  trash.set_flags(:superseded, superseded_by(trash, chosen))
  remove_receipts(trash, chosen.map(former => former.id), on_failure)

  // A command that's under way may still read or save their files, but no later one will.
  trash.wait_for_commands()
  clear_up(trash, on_failure)
}

// Leaves out the tenants whose folders are still in the trash.
fn only_gone(trash: Trash, ids: [Id]) -> List<Id> {
  claim if succeeds {
    every id in result { ids.has(id) and was_gone(id) }
  }

  remaining = trash.list_remaining().remaining()
  ids.filter(id => not remaining.has(id))
}

fn deleted_by(trash: Trash, cutoff: Moment, on_failure: fn(LogLine)) -> List<Former> {
  claim if succeeds {
    every former in result { was_deleted_by(cutoff, former.id) }
  }

  var chosen = List<Former>()
  for id in only_gone(trash, trash.ids(:deleted)) {
    (terms, receipt) = (trash.terms(id), trash.receipt(id)) catch e {
      on_failure("tenant number {id} is kept: {e}")
      continue
    }

    if receipt.is_at_or_before(cutoff) { chosen.push(Former { id, name: terms.name }) }
  }

  chosen
}

// Returns the tenants that `restore NAME` could mistake for the last of their name to leave, once
// these have been forgotten. One whose terms can't be read may have any name.
fn superseded_by(trash: Trash, chosen: [Former]) -> List<Id> {
  highest = chosen.last()?.id else return []
  last_named = Map.of(chosen, former => (former.name, former.id))
  trash.ids(:cooling).filter(id => {
    if id >= highest { return false }
    terms = trash.terms(id) catch _ { return true }
    last_named.get(terms.name) is some(later) and id < later
  })
}

fn remove_receipts(trash: Trash, ids: [Id], on_failure: fn(LogLine)) {
  // The number is safely kept in use first.
  claim before io.Folder.remove(_, path, _) {
    Trash.set_flags(_, :forgotten, ids) returned _
      and has_synced(trash.home, "deleting")
      and any id in ids { path == "deleted/{id}" }
  }

  // A worker may have removed a tenant's top, and not made that durable.
  trash.home.sync(Section.deleting.name)
  trash.set_flags(:forgotten, ids)
  for id in ids {
    trash.home.remove(Section.deleted.path(id), durable: false) catch e { on_failure("{e}") }
  }

  trash.home.sync(Section.deleted.name)
}

// Removes what's left of each forgotten tenant, whichever run forgot it.
fn clear_up(trash: Trash, on_failure: fn(LogLine)) -> List<Former> {
  claim before sweep(_, _, ids, _) {
    every id in ids { was_forgotten(id) }
  }

  claim before remove_terms(_, ids, _) {
    every id in ids { was_forgotten(id) }
  }

  claim never uses io.Folder.remove except [sweep, remove_terms]

  flagged = Set.of(only_gone(trash, trash.ids(:forgotten)))
  var forgotten = flagged.difference(Set.of(trash.ids(:deleted)))
  for section in [Section.deleted, :holds, :superseded, :terms] {
    sweep(trash, section, edit forgotten, on_failure)
  }

  drop_progress(trash, forgotten) catch e { on_failure("{e}") }
  remove_terms(trash, forgotten, on_failure)
}

fn drop_progress(trash: Trash, ids: Set<Id>) {
  if ids.is_empty() { return }
  trash.drop_from_snapshot(ids) catch Refusal(damage) {
    warn("the saved progress is left for a worker to replace: {damage}")
  }
}

// A save of the file 7 that was killed leaves one such as .7.af63ac4c.saving~, with the same
// details.
fn owner_of(file_name: Str) -> Id? {
  parse_id(
    if file_trees.is_unfinished(file_name) { try file_name.split('.').get(1) } else { file_name }
  )
}

// Removes these tenants' files from a section, except for their terms. A tenant is dropped from
// `ids` if one of them stays.
fn sweep(trash: Trash, section: Section, edit ids: Set<Id>, on_failure: fn(LogLine)) {
  claim every id in ids { (old ids).has(id) }
  claim before io.Folder.remove(_, path, _) {
    last owner_of(name) returned some(id) and (old ids).has(id) and path == "{section.name}/{name}"
  }

  for name in trash.names_in(section) {
    id = owner_of(name) else continue
    path = "{section.name}/{name}"
    if not ids.has(id) or path == Section.terms.path(id) { continue }
    trash.home.remove(path, durable: false) catch e {
      on_failure("{e}")
      _ = ids.swap_remove(id)
    }
  }

  trash.home.sync(section.name)
}

fn remove_terms(trash: Trash, ids: Set<Id>, on_failure: fn(LogLine)) -> List<Former> {
  claim before io.Folder.remove(_, path, _) {
    any id in ids { path == "terms/{id}" }
  }

  var removed = List<Former>()
  for id in trash.ids(:terms) {
    if not ids.has(id) { continue }
    {
      name = trash.terms(id).name
      trash.home.remove(Section.terms.path(id), durable: false)
      removed.push(Former { id, name })
    } catch e {
      on_failure("{e}")
    }
  }

  trash.home.sync(Section.terms.name)
  removed
}
