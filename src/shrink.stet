// Shrinks a huge file in steps, since freeing it all at once can stall the disk for seconds.
import file_details
import io
import system
import unix

// The bytes that one turn cuts off a huge file.
pub type Step = Int where 4096 <= it <= 1 << 40

// The longest that a file can be cut to.
const max_length = 1 << 62

// The disk space that comes free when this name is removed.
pub fn bytes_held(found: unix.Metadata) -> Size {
  if found.kind is :file and found.links == 1 { Size(found.blocks * 512) } else { 0 }
}

// Whether removing this name would free more than a step at once.
pub spec fn needs_shrinking(found: unix.Metadata, step: Int) -> Bool {
  found.kind is :file and found.links == 1 and min(found.size, found.blocks * 512) > step
}

// Returns the length to cut a file to, or none if it's to be removed as it is.
pub fn next_length(found: unix.Metadata, step: Step) -> Int? {
  claim (result is not none) == needs_shrinking(found, step)
  claim if result is some(length) { 0 < length < found.size }
  claim if result is some(length) and found.size <= min(found.blocks * 512 * 1024, 1 << 62) {
    found.size - length == step
  }

  if min(found.size, bytes_held(found)) <= step { return none }
  if is_nearly_all_holes(found) { found.size / 2 } else { found.size - step }
}

// It's exact for a file with no holes, and otherwise a rough upper limit.
pub fn turns_to_remove(found: unix.Metadata, step: Step) -> Size {
  if next_length(found, step) is none { return 1 }
  length = if is_nearly_all_holes(found) { bytes_held(found) * 1024 } else { found.size }
  Size(length.ceil_div(step))
}

// Such a file can be exabytes long, and would take centuries at one step a turn.
fn is_nearly_all_holes(found: unix.Metadata) -> Bool {
  found.size / 1024 / 512 > found.blocks or found.size > max_length
}

// The length that a file was cut to, and the time of its last change just afterward.
pub data Cut { device: Int, inode: Int, length: Int, changed: system.FileTime }

// A power cut can undo a cut, and then the file's time goes back too.
pub fn Cut.was_made_in(self, found: unix.Metadata) -> Bool {
  found.device == @device and found.inode == @inode and found.changed >= @changed
}

// Leaves out what has been written past the file's last cut. A program that still has the file open
// can put all its length back with one write, so cuts from the new end would get nowhere.
pub fn without_growth(found: unix.Metadata, last_cut: Cut?) -> unix.Metadata {
  // The claims about what's removed whole go by this, so it mustn't hide anything else.
  claim result == unix.Metadata { ..found, size: result.size }
  claim result.size == found.size
    or (last_cut is some(made) and made.was_made_in(found) and result.size == made.length)

  some(made) = last_cut else return found
  if not made.was_made_in(found) { return found }
  unix.Metadata { ..found, size: min(found.size, made.length) }
}

// Cuts the end off a huge file, and returns the bytes that came free. Returns none, and does
// nothing, if the file is small or has another name. Growth since `last_cut` doesn't count.
pub fn cut(file: io.File, step: Step, edit last_cut: Cut?) -> Size? {
  // The links are counted on the open file, and again for each cut, as one may have been added.
  claim before io.File.resize(resized, length) {
    last file_details.metadata_of<io.File>(examined) returned seen
      and identical(examined, resized)
      and seen.links == 1
      and length < seen.size
  }

  // A cut goes one step below the file's length or its last cut, whichever is shorter. So no writer
  // can undo one.
  claim before io.File.resize(_, length) {
    last file_details.metadata_of<io.File> returned seen
      and if old last_cut is some(made) and made.was_made_in(seen) {
        is_one_step(min(seen.size, made.length), length, seen.blocks, step)
      } else {
        is_one_step(seen.size, length, seen.blocks, step)
      }
  }

  // The next cut is told of this one.
  claim if succeeds and result is not none {
    last_cut is some(made) and io.File.resize(_, made.length) returned _
  }

  // It only declines if the file isn't huge, or has another name.
  claim if succeeds and result is none {
    io.File.resize never called
      and last file_details.metadata_of<io.File> returned seen
      and not needs_shrinking(without_growth(seen, old last_cut), step)
  }

  found = file_details.metadata_of(file)
  length = try next_length(without_growth(found, last_cut), step)
  file.resize(length)
  left = file_details.metadata_of(file)
  last_cut = Cut { device: left.device, inode: left.inode, length, changed: left.changed }
  max(found.blocks - left.blocks, 0) * 512
}

// A step is exact, but a file that's over 99.9% holes or 4 EiB may be halved.
spec fn is_one_step(from: Int, to: Int, blocks: Int, step: Int) -> Bool {
  to == from - step or (from > min(blocks * 512 * 1024, 1 << 62) and to == from / 2)
}
