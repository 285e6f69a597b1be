// Empties one tenant's folder, a turn at a time.
//
// Every change names its entry by a path from the shelf, and no link on the way is followed. So
// whatever is moved out of the tree is safe at once, even a folder that the walk has open.
import file_details
import io
import system
import unix
import ./shrink { Cut, Step }
import ./walk { Mounted, Walk, is_in_tree }

// What a turn did.
pub type Outcome =
  | removed(bytes: Size)
  | cut(bytes: Size)
  | moved_on
  | left_folder                 // It isn't empty, so it stays.
  | emptied                     // Only the top folder is left.
  | ended(was_fruitless: Bool)  // Something is left, which takes another pass.

// One pass over a tree.
pub type Eraser {
  pub readonly top: Text,
  pub readonly step: Step,
  walk: Walk,
  shrinking: Text? = none,
  has_changed_tree: Bool = false,
}
  claim @walk.is_in_tree(@top)
  claim if @shrinking is some(path) { is_in_tree(@top, path) }

pub fn Eraser.new(top: Str, step: Step) -> Eraser { Eraser { top, step, walk: Walk.new(top) } }

// How many folders it's in.
pub fn Eraser.depth(self) -> Size { @walk.depth() }

// The removals and cuts so far, which are what the budget limits.
pub spec fn deletion_count() -> Int {
  io.Folder.remove.calls.size
    + io.Folder.remove_folder_if_empty.calls.size
    + io.File.resize.calls.size
}

spec fn is_known_on_mount(shelf: io.Folder, handle: system.OpenFile) -> Bool {
  any walk.is_on_same_mount(ours, theirs) returned true {
    identical(ours, shelf) and identical(theirs, handle)
  }
}

spec fn is_found_in_tree(shelf: io.Folder, top: Str, parent: io.Folder, name: Str) -> Bool {
  any walk.open_parent(from, path) returned some((folder, last_name)) {
    identical(from, shelf)
      and is_in_tree(top, path)
      and identical(folder, parent)
      and last_name == name
  }
}

// Deals with one entry. If that fails, the entry is left, and the next turn goes on after it.
// The caller keeps `last_cut`, since a huge file can outlast a pass, and even a worker.
pub fn Eraser.take_turn(edit self, shelf: io.Folder, edit last_cut: Cut?) -> Outcome {
  // The turn that finds the tree empty deletes nothing, which leaves room to remove its top.
  claim deletion_count() <= 1
  claim if succeeds and result is :emptied { deletion_count() == 0 }

  // Each cut is by this eraser's step.
  claim before shrink.cut(_, step, _) { step == old @step }

  // Whatever it changes is found from the shelf, by a path in this tenant's tree.
  claim before io.Folder.remove(parent, name, _) { is_found_in_tree(shelf, old @top, parent, name) }
  claim before io.Folder.remove_folder_if_empty(parent, name, _) {
    is_found_in_tree(shelf, old @top, parent, name)
  }

  claim before io.File.resize(file, _) {
    any io.Folder.open_to_write(from, path, _, _, _) returned opened {
      identical(from, shelf) and identical(opened, file) and is_in_tree(old @top, path)
    }
  }

  claim before io.Folder.rename_new(folder, from, to, _, _) {
    identical(folder, shelf) and is_in_tree(old @top, from) and is_in_tree(old @top, to)
  }

  claim before file_details.set_metadata<io.Folder>(folder, path) {
    identical(folder, shelf) and is_in_tree(old @top, path)
  }

  // It doesn't enter or cut anything that's mounted in the tree.
  claim before Walk.enter(_, folder, _) { is_known_on_mount(shelf, folder.handle) }
  claim before io.File.resize(file, _) { is_known_on_mount(shelf, file.handle) }

  // Each removal is of a name that's directly in a folder on the shelf's mount.
  claim before io.Folder.remove(parent, name, _) {
    is_known_on_mount(shelf, parent.handle) and not name.has('/')
  }

  claim before io.Folder.remove_folder_if_empty(parent, name, _) {
    is_known_on_mount(shelf, parent.handle) and not name.has('/')
  }

  visit = @next_visit() else return :ended(not @has_changed_tree)
  outcome = match visit {
    :entry(path) => @visit(shelf, path, edit last_cut)
    :leaving(path) => @leave(shelf, path)
  }

  if outcome is :removed(_) | :cut(_) { @has_changed_tree = true }
  outcome
}

fn Eraser.next_visit(edit self) -> walk.Visit? {
  if @shrinking.take() is some(path) { :entry(path) } else { @walk.next() }
}

fn Eraser.visit(edit self, shelf: io.Folder, path: Str, edit last_cut: Cut?) -> Outcome {
  proved require is_in_tree(@top, path)

  // A huge file isn't removed whole, unless `cut` has just found that it no longer needs shrinking.
  // What has been written past its last cut goes with it.
  claim before io.Folder.remove(_, _, _) {
    last file_details.metadata_in(_, examined) returned some(seen)
      and examined == path
      and (not shrink.needs_shrinking(shrink.without_growth(seen, old last_cut), old @step)
        or shrink.cut returned none)
  }

  found = file_details.metadata_in(shelf, path) else return :moved_on
  if found.kind is :folder {
    @descend(shelf, path, found)
    return :moved_on
  }

  is_huge = shrink.next_length(shrink.without_growth(found, last_cut), @step) is not none
  if is_huge
      and shrink.cut(open_to_shrink(shelf, path, found), @step, edit last_cut) is some(bytes) {
    @shrinking = path
    return :cut(bytes)
  }

  (parent, name) = walk.open_parent(shelf, path) else return :moved_on
  parent.remove(name, durable: false)
  if last_cut?.was_made_in(found) == true { last_cut = none }  // Its inode may be used again.
  :removed(shrink.bytes_held(found))
}

// The file is opened again for each cut, in case it has been moved out of the tree.
fn open_to_shrink(shelf: io.Folder, path: Str, found: unix.Metadata) -> io.File {
  open_or_unlock(shelf, path, found, 0o600, () => {
    file = shelf.open_to_write(path, create: false)
    if not walk.is_on_same_mount(shelf, file.handle) { fail Mounted { path: file.name } }
    file
  })
}

fn Eraser.descend(edit self, shelf: io.Folder, path: Str, found: unix.Metadata) {
  proved require is_in_tree(@top, path)

  folder = open_or_unlock(shelf, path, found, 0o700, () => walk.open_folder(shelf, path))
  _ = allow_owner(shelf, path, found, 0o700)
  if @walk.has_room_for(path) { return @walk.enter(folder, path) }

  // A folder that's too deep moves up to the top, where this pass or the next one finds it.
  shelf.rename_new(path, @free_name(shelf, found.inode), durable: false)
  @has_changed_tree = true
}

// Inode numbers make the first try free, unless the tenant happened to use that name.
fn Eraser.free_name(self, shelf: io.Folder, inode: Int) -> Text {
  var tries = 0
  loop {
    path = "{@top}/deep-{inode}-{tries}"
    if not shelf.exists(path) { return path }
    tries += 1
  }
}

// A mount can only be noticed once it's open. So the mode is only changed if opening is denied, and
// it's put back unless that has helped.
fn open_or_unlock<T>(
  shelf: io.Folder,
  path: Str,
  found: unix.Metadata,
  rights: Int,
  open: fn() -> T fails io.Error | Mounted,
) -> T {
  open() catch io.Error { reason: :denied, .. } {
    was_unlocked = allow_owner(shelf, path, found, rights)
    open() catch e {
      if was_unlocked { file_details.set_metadata(shelf, path, mode: found.mode) }
      fail e
    }
  }
}

// A tenant may have made its own things read-only, which stops any user but root. Returns whether
// it changed the mode.
fn allow_owner(shelf: io.Folder, path: Str, found: unix.Metadata, rights: Int) -> Bool {
  if (found.mode & rights) == rights or found.user != Process.user() { return false }
  file_details.set_metadata(shelf, path, mode: found.mode | rights)
  true
}

fn Eraser.leave(self, shelf: io.Folder, path: Str) -> Outcome {
  if path == @top {
    return if walk.next_names(shelf.subfolder(path)).is_empty() { :emptied } else { :left_folder }
  }

  (parent, name) = walk.open_parent(shelf, path) else return :moved_on
  if parent.remove_folder_if_empty(name, durable: false) { :removed(0) } else { :left_folder }
}
