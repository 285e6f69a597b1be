import system { FakeDisk }
import unix { FakeProcess }

with Fs, Disk, FileInfo, FileControl = FakeDisk.new(), Process = FakeProcess.new()

fn put(path: Str, contents: [u8] = "x") { Fs.write_file(path, contents) }

// Runs passes over shelf/1 until it's empty or one is fruitless. Returns the last one's failures.
fn erase(after_turn: fn() = do_nothing) -> List<Text> {
  shelf = io.Folder.open_to_edit("shelf")
  var eraser = Eraser.new("1", 4096), last_cut: Cut? = none, failures = List<Text>()
  loop {
    outcome = eraser.take_turn(shelf, edit last_cut) catch e {
      failures.push("{e}")
      continue
    }

    after_turn()
    if outcome is :emptied | :ended(true) { return failures }
    if outcome is :ended(false) { (eraser, failures) = (Eraser.new("1", 4096), []) }
  }
}

fn do_nothing() {}

fn expect_erased() {
  expect erase().is_empty()
  expect io.list_names("shelf/1").is_empty()
}

type Name = a | b | c

test "any tree is emptied, and its neighbor isn't touched" (folders: List<List<Name>>) {
  put("shelf/1/file")
  put("shelf/10/file")
  for names in folders { put("shelf/1/{names.map(name => "{name}/").join("")}file") }
  expect_erased()
  expect Fs.files.keys() == ["shelf/10/file"]
}

test "a link is removed, and not followed" {
  put("live/data")
  put("shelf/1/file")
  file_details.make_symlink("/here/live", "shelf/1/to-folder")
  file_details.make_symlink("/here/live/data", "shelf/1/to-file")
  file_details.make_symlink("/here/nowhere", "shelf/1/dangling")
  expect_erased()
  expect io.read_text("live/data") == "x"
}

test "a mount is left alone, and everything around it goes" {
  put("shelf/1/before")
  io.make_folders("shelf/1/shared")
  Fs.mount("shelf/1/shared")
  put("shelf/1/shared/theirs")
  put("shelf/1/after")
  expect erase() == [`"shelf/1/shared": something else is mounted there`]
  expect Fs.files.keys() == ["shelf/1/shared/theirs"]
}

test "a locked folder that's mounted in the tree stays locked" {
  put("shelf/1/shared/theirs")
  Fs.mount("shelf/1/shared")
  mode = each(0o555, 0o000)
  file_details.chmod("shelf/1/shared", mode)
  expect erase() == [`"shelf/1/shared": something else is mounted there`]
  expect file_details.metadata("shelf/1/shared", false)?.mode == mode
}

test "a mount that appears on a folder that the walk is already in is left alone" {
  for name in ["a", "b", "c"] {
    put("shelf/1/docs/inner/{name}")
    io.make_folders("shelf/1/docs/inner/{name}-folder")
  }

  mount_point = each("shelf/1", "shelf/1/docs", "shelf/1/docs/inner")
  mounted_after = each(3..=8)
  var turns = 0, theirs = List<Text>()
  failures = erase(() => {
    turns += 1
    if turns == mounted_after {
      Fs.mount(mount_point)
      theirs = io.list_names("shelf/1/docs/inner")
    }
  })

  expect not theirs.is_empty() and io.list_names("shelf/1/docs/inner") == theirs

  // The pass that was under way meets the mount at each entry, and a new one only at its top.
  expect failures.all(failure => failure.ends_with("something else is mounted there"))
  expect erase() == ["\"{mount_point}\": something else is mounted there"]
}

test "a folder that's rescued, or swapped for a link, loses nothing more" {
  for name in ["a", "b", "c"] { put("shelf/1/docs/{name}") }
  leaves_link = each(false, true)
  _ = erase(() => if Fs.files.size == 2 and not io.exists("rescued") {
    io.rename("shelf/1/docs", "rescued")
    if leaves_link { file_details.make_symlink("/here/rescued", "shelf/1/docs") }
  })

  expect io.list_names("rescued").size == 2 and io.list_names("shelf/1").is_empty()
}

test "folders that their owner locked are opened" {
  put("shelf/1/locked/file")
  file_details.chmod("shelf/1/locked", each(0o000, 0o444, 0o555))
  expect_erased()
}

test "another user's folder keeps its mode" {
  put("shelf/1/theirs/file")
  file_details.chmod("shelf/1/theirs", 0o555)
  file_details.chown("shelf/1/theirs", 1000, none)
  expect_erased()
  expect FileControl.chmod_in.calls.size == 1  // the one above
}

test "a deep tree takes a bounded number of open folders" {
  put("shelf/1/{"d/".repeat(150)}file")
  expect erase(() => { expect Fs.open_count() <= 65 }).is_empty()
  expect io.list_names("shelf/1").is_empty()
}

test "a deep folder is moved up even if its new name is taken" {
  put("shelf/1/{"d/".repeat(190)}file")
  top = io.Folder.open_to_edit("shelf/1")
  too_deep = file_details.metadata_in(top, "{"d/".repeat(63)}d") else panic("it was just made")
  top.rename("d", "deep-{too_deep.inode}-0")
  expect_erased()
}

test "a tree whose paths are too long for the system is emptied" {
  name = "n".repeat(255)
  var folder = io.Folder.open_or_create("shelf/1")
  for _ in 0..30 {
    folder.make_folders(name)
    folder = folder.subfolder(name)
  }

  expect_erased()
}

fn zeros(size: Size) -> List<u8> { List.filled(size, u8(0)) }

test "a huge file shrinks by one step in each turn, even if it's read-only" {
  put("shelf/1/huge", zeros(13_000))
  file_details.chmod("shelf/1/huge", each(0o644, 0o444, 0o000))
  var sizes = List<Int>()
  _ = erase(() => if io.stat("shelf/1/huge") is some(found) { sizes.push(found.size) })
  expect sizes == [13_000, 8904, 4808, 712]
}

// Where a leftover program writes: after `>`, after `>>`, or as a database may.
type Writer = at_own_offset | at_end | far_ahead
type Steps = Int where 2 <= it <= 12
type WriteSize = Int where 0 <= it <= 3 * 4096

test "whatever is written to a huge file, it goes in steps, and in no more turns" (
  steps: Steps,
  writes: [(Writer, WriteSize); 12],
) {
  put("shelf/1/log", List.filled(steps * 4096, u8(1)))
  log = io.open_to_write("shelf/1/log")
  var offset: Size = steps * 4096, cuts = 0
  failures = erase(() => if Fs.files.get("shelf/1/log") is some(contents) {
    expect cuts < steps and contents.count(byte => byte == 1) == (steps - cuts) * 4096

    if cuts > 0 {
      (writer, size) = writes[cuts]
      if writer is :far_ahead { offset += 5 * 4096 }
      log.write_at(if writer is :at_end { log.size() } else { offset }, List.filled(size, u8(2)))
      offset += size
    }

    cuts += 1
  })

  expect failures.is_empty() and cuts == steps and io.list_names("shelf/1").is_empty()
}

test "a huge file that's replaced or shortened as it shrinks goes in steps from its new length" {
  put("shelf/1/log", zeros(13_000))
  is_replaced = each(false, true)
  var sizes = List<Int>()
  _ = erase(() => if io.stat("shelf/1/log") is some(found) {
    sizes.push(found.size)
    if sizes.size == 2 and is_replaced { io.save("shelf/1/log", zeros(15_000)) }
    if sizes.size == 2 and not is_replaced { io.open_to_write("shelf/1/log").resize(5000) }
  })

  expected: List<Int> = if is_replaced { [10_904, 6808, 2712] } else { [904] }
  expect sizes[2..] == expected
}

test "a file with another hard link isn't shrunk, and keeps its mode" {
  put("live/huge", zeros(13_000))
  file_details.chmod("live/huge", 0o444)
  io.make_folders("shelf/1")
  file_details.make_hard_link("live/huge", "shelf/1/huge")
  expect_erased()
  expect io.read("live/huge") == zeros(13_000)
  expect file_details.metadata("live/huge", false)?.mode == 0o444
}

test "shrinking stops if a file gains a link, or is moved away" {
  put("shelf/1/huge", zeros(13_000))
  is_linked = each(false, true)
  _ = erase(() => if io.stat("shelf/1/huge")?.size == 8904 {
    if is_linked {
      file_details.make_hard_link("shelf/1/huge", "kept")
    } else {
      io.rename("shelf/1/huge", "kept")
    }
  })

  expect io.read("kept").size == 8904 and io.list_names("shelf/1").is_empty()
}

test "a huge file whose names are all in the tree is shrunk under its last one" {
  put("shelf/1/huge", zeros(13_000))
  file_details.make_hard_link("shelf/1/huge", "shelf/1/twin")
  expect_erased()
  expect Disk.resize.calls.map(call => call.args.size) == [8904, 4808, 712]
}

test "a huge file that can't be shrunk is reported, and isn't removed whole" {
  put("shelf/1/huge", zeros(13_000))
  Disk.resize.answer_next(:failed(:busy))
  expect erase().size == 1
  expect io.read("shelf/1/huge").size == 13_000
}

test "a huge file that's mounted in the tree isn't cut, and keeps its mode" {
  put("shelf/1/other")
  put("shelf/1/theirs", zeros(13_000))
  mode = each(0o644, 0o444, 0o000)
  file_details.chmod("shelf/1/theirs", mode)
  Fs.mount("shelf/1/theirs")
  expect erase() == [`"shelf/1/theirs": something else is mounted there`]
  expect Fs.files == Map.of_pairs([("shelf/1/theirs", zeros(13_000))])
  expect file_details.metadata("shelf/1/theirs", false)?.mode == mode
}
