// Counts the work in a tree, a little in each turn. It changes nothing, since the tenant may still
// be restored.
//
// It goes in the same order as an Eraser, and much faster. So the two can share a tenant's turns,
// and the count stays ahead.
import file_details
import io
import unix
import ./progress { Tally }
import ./shrink { Step }
import ./walk { Walk }

const looks_per_turn = 16

pub type Census {
  step: Step,
  walk: Walk,
  unseen_names: Map<(Int, Int), Int> = Map(),  // of each huge file, by its device and inode
}

pub fn Census.new(top: Str, step: Step) -> Census { Census { step, walk: Walk.new(top) } }

// Adds what it finds to `total`, and returns true when the count is complete.
pub fn Census.take_turn(edit self, shelf: io.Folder, edit total: Tally) -> Bool {
  claim never uses files except [files.read]

  for _ in 0..looks_per_turn {
    // What can't be listed goes uncounted. The Eraser reports it, if it can't get in either.
    visit = @walk.next() catch _ { continue }
    match visit {
      none => return true
      some(:entry(path)) => @count(shelf, path, edit total) catch _ {}
      some(:leaving(_)) => {}
    }
  }

  false
}

fn Census.count(edit self, shelf: io.Folder, path: Str, edit total: Tally) {
  // An entry that can't be looked at is still there to remove.
  seen = file_details.metadata_in(shelf, path) catch _ {
    return total.add(Tally { entries: 1, turns: 1 })
  }

  found = seen else return
  if found.kind is not :folder {
    file = @when_erased(found)
    turns = shrink.turns_to_remove(file, @step)
    return total.add(Tally { entries: 1, bytes: shrink.bytes_held(file), turns })
  }

  total.add(Tally { entries: 1, turns: 2 })  // One turn opens a folder, and another removes it.
  if @walk.has_room_for(path) { @walk.enter(walk.open_folder(shelf, path), path) }
}

// A huge file whose names are all in the tree will have one link when the Eraser reaches the last,
// and is shrunk there. Small files aren't remembered, since there may be too many.
fn Census.when_erased(edit self, found: unix.Metadata) -> unix.Metadata {
  alone = unix.Metadata { ..found, links: 1 }
  if found.links == 1 or shrink.next_length(alone, @step) is none { return found }
  key = (found.device, found.inode)
  unseen = (@unseen_names.swap_remove(key) else found.links) - 1
  if unseen == 0 { return alone }
  @unseen_names[key] = unseen
  found
}
