import system

fn file_of(size: Int, held: Int) -> unix.Metadata {
  time = system.FileTime.of(Moment.epoch())
  unix.Metadata {
    kind: :file,
    size,
    mode: 0o644,
    user: 0,
    group: 0,
    links: 1,
    device: 1,
    inode: 1,
    blocks: held / 512,
    modified: time,
    changed: time,
    accessed: time,
  }
}

test "a file is cut only if removing it would free more than a step" {
  expect next_length(file_of(4096, 4096), 4096) is none
  expect next_length(file_of(4097, 8192), 4096) == 1
  expect next_length(file_of(1 << 40, 4096), 4096) is none
}

test "the longest possible file, with little in it, takes few turns" {
  var size = Int.max_value(), turns = 0
  while next_length(file_of(size, 8192), 4096) is some(length) {
    expect length <= max_length
    (size, turns) = (length, turns + 1)
  }

  expect turns < 2100
}
