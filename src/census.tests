import system { FakeDisk }
import unix { FakeProcess }
import ./eraser { Eraser }

with Fs, Disk, FileInfo, FileControl = FakeDisk.new(), Process = FakeProcess.new()

type Name = a | b | c
type Length = Int where 0 <= it <= 20_000

test "the count is what erasing takes, even if the two go side by side" (
  files: List<(Name, Name, Length)>,
  counts_first: Bool,
) {
  io.make_folders("shelf/1")
  for index, (outer, inner, length) in files {
    Fs.write_file("shelf/1/{outer}/{inner}/{index}", List.filled(length, u8(1)))
  }

  shelf = io.Folder.open_to_edit("shelf")
  var census = Census.new("1", 4096), eraser = Eraser.new("1", 4096)
  var total = Tally {}, done = Tally {}
  while counts_first and not census.take_turn(shelf, edit total) {}
  loop {
    _ = census.take_turn(shelf, edit total)
    done.turns += 1
    match eraser.take_turn(shelf) {
      :removed(bytes) => done.add(Tally { entries: 1, bytes })
      :cut(bytes) => done.add(Tally { bytes })
      :moved_on => {}
      :emptied | :ended(_) => break
    }
  }

  done.entries += 1  // the top folder
  expect total == done
}
