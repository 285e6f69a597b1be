// A walk through a tree that goes one entry at a time, so that many can take turns. It holds two
// batches of names for each folder that it's in, however many entries the tree has.
import file_details
import io
import system
import unix

// Each level may hold an open folder, and the system takes no path over 4,093 bytes.
const max_levels = 64
const max_folder_path_bytes = 3000

// More than a turn, a probe or a save has open at once.
const spare_files = 8

// Paths begin at the shelf, which is the folder that holds the top of the tree.
pub type Visit = entry(path: Text) | leaving(path: Text)

type Level { unread: io.Folder?, path: Text, names: List<unix.Entry> = [] }

// It reads a batch ahead, so that a small folder is closed at once. Otherwise a few thousand
// tenants would use up the limit on open files.
fn Level.read_on(edit self) {
  folder = @unread.take() else return
  first = next_names(folder)
  second = next_names(folder)
  if not second.is_empty() { @unread = folder }
  @names = second + first
}

pub type Walk { unvisited_top: Text?, levels: List<Level> = [] }

pub fn Walk.new(top: Str) -> Walk { Walk { unvisited_top: copy top } }

pub spec fn is_in_tree(top: Str, path: Str) -> Bool { path == top or path.starts_with("{top}/") }

pub spec fn Walk.is_in_tree(self, top: Str) -> Bool {
  (@unvisited_top is none or @unvisited_top == top)
    and every level in @levels { is_in_tree(top, level.path) }
}

// Returns none at the end. If a folder can't be listed, this fails, and the walk goes on after it.
pub fn Walk.next(edit self) -> Visit? {
  if @unvisited_top.take() is some(top) { return :entry(top) }
  var level = try @levels.pop()
  if level.names.is_empty() { level.read_on() }
  name = level.names.pop() else return :leaving(level.path)
  path = "{level.path}/{name.text()}"
  @levels.push(level)
  :entry(path)
}

pub fn Walk.depth(self) -> Size { @levels.size }

pub fn Walk.has_room_for(self, path: Str) -> Bool {
  @levels.size < max_levels and path.size <= max_folder_path_bytes
}

// Goes into the folder that was just visited. Without this, the walk skips what it holds.
pub fn Walk.enter(edit self, take folder: io.Folder, path: Str) {
  var level = Level { unread: folder, path }
  level.read_on()

  // If long listings took the last open files, no tenant could remove anything. So this one ends
  // early, and the rest of the folder waits for the next pass.
  if level.unread is some(open) and not has_spare_files(open) { level.unread = none }
  @levels.push(level)
}

// Linux doesn't say how many more files can be opened, so this tries.
fn has_spare_files(folder: io.Folder) -> Bool {
  var spares = List<system.OpenFile>()
  for _ in 0..spare_files {
    match Disk.open(folder.handle.below(""), :read, :default) {
      :ok(spare) => spares.push(spare)
      :failed(:too_many) => return false
      :failed(reason) => fail folder.error("", reason)
    }
  }

  true
}

// Returns the folder's next batch of names, which is empty after the last.
pub fn next_names(folder: io.Folder) -> List<unix.Entry> {
  match FileInfo.read_names(folder.handle, false) {
    :ok(names) => names
    :failed(reason) => fail folder.error("", reason)
  }
}

// What's mounted in a tenant's tree isn't the tenant's.
pub data Mounted { path: Text }

pub Mounted is Shown {
  fn text(self) -> LogLine { "{@path}: something else is mounted there" }
}

// Opens a folder, unless that would follow a link or cross into another mount.
pub fn open_folder(shelf: io.Folder, path: Str) -> io.Folder {
  folder = shelf.subfolder(path)
  if not is_on_same_mount(shelf, folder.handle) { fail Mounted { path: folder.name } }
  folder
}

// Returns the folder that holds an entry, and the entry's name there, or none if that folder is
// gone. Something may have been mounted on the way since the walk went in, so it looks again.
pub fn open_parent(shelf: io.Folder, path: Str) -> (io.Folder, Str)? {
  claim if succeeds and result is some((parent, name)) {
    any io.Folder.subfolder(from, above) returned opened {
      identical(from, shelf)
        and identical(opened, parent)
        and (path == "{above}/{name}" or (above == "" and path == name))
    }
  }

  (above, name) = match path.cut_last('/') {
    (before, some(after)) => (before, after)
    (_, none) => ("", path)
  }

  parent = open_folder(shelf, above) catch io.Error { reason: :missing, .. } { return none }
  (parent, name)
}

// A bind mount has its source's device, so devices are compared only if the system names no mounts.
pub fn is_on_same_mount(shelf: io.Folder, other: system.OpenFile) -> Bool {
  match (FileInfo.id_of(shelf.handle), FileInfo.id_of(other)) {
    (:ok(ours), :ok(theirs)) => ours.mount == theirs.mount
    (:failed(reason), _) | (_, :failed(reason)) => fail shelf.error("", reason)
    else => file_details.metadata_of(shelf).device == file_details.metadata_of(other).device
  }
}
