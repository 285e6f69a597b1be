// Looking at the simulated disk, and damaging what's on it.
import file_details
import io
import json
import server/scenarios { main_host, read_file, write_file }
import ../../progress

pub fn all_files() -> Map<Text, List<u8>> { main_host().edit_disk(disk => copy disk.files) }

pub fn files_below(folder: Str) -> Int {
  main_host().edit_disk(disk => disk.files.count((path, _) => path.starts_with("{folder}/")))
}

pub fn left_of(id: Int) -> Int {
  files_below("srv/.gently/cooling/{id}") + files_below("srv/.gently/deleting/{id}")
}

pub fn has_acme_at(folder: Str) -> Bool {
  read_file("{folder}/a") == "one" and read_file("{folder}/docs/b") == "two"
}

// Each path of the first tenant, on either shelf, with its size and its mode.
pub fn first_tenant() -> Map<Text, (Int, Int)> {
  main_host().edit_disk(disk => {
    var entries = Map<Text, (Int, Int)>()
    for path in disk.files.keys() + disk.folders.keys() {
      if not ["cooling", "deleting"].any(shelf => path.starts_with("srv/.gently/{shelf}/1")) {
        continue
      }

      with Fs, Disk, FileInfo, FileControl = edit disk {
        found = file_details.metadata_in(io.Folder.open_to_read("."), path) else continue
        entries[path] = (if found.kind is :file { found.size } else { 0 }, found.mode)
      }
    }

    entries
  })
}

pub fn saved_snapshot() -> progress.Snapshot {
  saved = read_file("srv/.gently/progress") else panic("the worker has saved its progress")
  json.decode_saved<progress.Snapshot>(saved)
}

pub fn write_small_files(folder: Str, count: Int) {
  for index in 0..count { write_file("{folder}/{index}", "x") }
}

pub fn write_huge_file(path: Str, length: Size) { write_file(path, List.filled(length, u8(1))) }

pub type Damage = junk | gone | unreadable

pub fn damage(path: Str, how: Damage) {
  match how {
    :junk => write_file(path, "junk\n")
    :gone => _ = main_host().edit_disk(disk => disk.files.swap_remove(path))
    :unreadable => deny(path)
  }
}

pub fn deny(path: Str) { main_host().edit_disk(disk => disk.denied.push(path)) }

pub fn allow_everything() { main_host().edit_disk(disk => disk.denied.clear()) }

// Makes each call on the path hang, until `end_stall`.
pub fn stall(path: Str) { expect main_host().edit_disk(disk => disk.stall(path)) }

pub fn end_stall() { _ = main_host().edit_disk(disk => disk.stall(none)) }

// Each seed keeps a different part of what wasn't synced, and 0 keeps none of it.
pub fn lose_unsynced(seed: Int) { main_host().edit_disk(disk => disk.restart(seed)) }
