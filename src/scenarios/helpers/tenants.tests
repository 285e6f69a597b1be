// Putting tenants in the trash, by the real commands or as an earlier run would have left them.
import json
import server/scenarios { HostProcess, set_disk_fault, start_command, wait, write_file }
import ../../progress
import ./commands { gently, show_status }
import ./disk { deny, write_small_files }

pub fn retire_new(name: Str, files: Int, options: Str = "--cool-off 0s") {
  write_small_files("srv/{name}", files)
  _ = gently("retire {name} {options}")
}

// Retires a tenant none of whose files can be removed. It has to be the `id`th to leave.
pub fn retire_stuck(id: Int, files: Int, options: Str = "--cool-off 0s") {
  retire_new("stuck{id}", files, options)
  for index in 0..files { deny("srv/.gently/deleting/{id}/{index}") }
}

pub const past = "2026-06-08T00:00:00Z"
pub const future = "2099-01-01T00:00:00Z"

pub type Place = restored | cooling | deleting | deleted

// Lays out a tenant as an earlier run would have left it.
pub fn plant(
  id: Int,
  name: Str,
  place: Place,
  cooling_ends: Str,
  deleted_at: Str = "2026-06-08T00:10:00Z",
) {
  write_file(
    "srv/.gently/terms/{id}",
    `{"name":"`
      + name
      + `","retired_at":"2026-01-01T00:00:00Z","cooling_ends":"`
      + cooling_ends
      + `"}`,
  )

  match place {
    :restored => {}
    :cooling | :deleting => write_file("srv/.gently/{place.name}/{id}/who", "tenant {id}")
    :deleted => write_file(
      "srv/.gently/deleted/{id}",
      `{"deleted_at":"` + deleted_at + `","removed":{"entries":2,"bytes":4096,"turns":3}}`,
    )
  }
}

pub fn plant_hold(id: Int) {
  write_file("srv/.gently/holds/{id}", `{"labels":["old"],"releases":0}`)
}

pub fn plant_snapshot(snapshot: progress.Snapshot) {
  write_file("srv/.gently/progress", json.encode(snapshot))
}

pub const slow_run = "srv run --budget 2 --slow-probe 1us"

// It has 400 files, and is promised in 5 minutes. The worker that's returned manages one a second.
pub fn start_behind_schedule() -> HostProcess {
  retire_new("big", 400, "--cool-off 0s --promise 2027-03-01T09:05:00Z")
  set_disk_fault(:slow(2us))
  worker = start_command(slow_run)
  wait(100s)
  expect show_status().contains("looks out of reach")
  worker
}
