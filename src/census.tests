import system { FakeDisk }
import unix { FakeProcess }
import ./eraser { Eraser }

with Fs, Disk, FileInfo, FileControl = FakeDisk.new(), Process = FakeProcess.new()

type Name = a | b | c
type Length = Int where 0 <= it <= 20_000

// Returns what was counted in shelf/1, and what erasing it took.
fn count_and_erase(counts_first: Bool) -> (Tally, Tally) {
  shelf = io.Folder.open_to_edit("shelf")
  var census = Census.new("1", 4096), eraser = Eraser.new("1", 4096)
  var total = Tally {}, done = Tally {}, last_cut: shrink.Cut? = none
  while counts_first and not census.take_turn(shelf, edit total) {}
  loop {
    _ = census.take_turn(shelf, edit total)
    done.turns += 1
    match eraser.take_turn(shelf, edit last_cut) {
      :removed(bytes) => done.add(Tally { entries: 1, bytes })
      :cut(bytes) => done.add(Tally { bytes })
      :moved_on | :left_folder => {}
      :emptied | :ended(_) => break
    }
  }

  done.entries += 1  // the top folder
  (total, done)
}

test "the count is what erasing takes, even if the two go side by side" (
  files: List<(Name, Name, Length)>,
  counts_first: Bool,
) {
  io.make_folders("shelf/1")
  for index, (outer, inner, length) in files {
    Fs.write_file("shelf/1/{outer}/{inner}/{index}", List.filled(length, u8(1)))
  }

  (total, done) = count_and_erase(counts_first)
  expect total == done
}

type Place = a | b | c | outside

test "the count of turns is what erasing takes, wherever a file's other names are" (
  files: List<(Length, List<Place>)>,
  counts_first: Bool,
) {
  io.make_folders("outside")
  for name in Name.all { io.make_folders("shelf/1/{name.name}") }
  for index, (length, links) in files {
    Fs.write_file("shelf/1/b/{index}", List.filled(length, u8(1)))
    for link, place in links {
      folder: Path = if place is :outside { "outside" } else { "shelf/1/{place.name}" }
      file_details.make_hard_link("shelf/1/b/{index}", "{folder}/{index}-{link}")
    }
  }

  (total, done) = count_and_erase(counts_first)
  expect total.turns == done.turns and total.entries == done.entries

  // Only a file of one step or less may be left out of the bytes.
  expect 0 <= done.bytes - total.bytes <= 4096 * files.count(((length, _)) => length <= 4096)
}
