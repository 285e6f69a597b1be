// Counting a tree, and the progress that is saved and shown.
import sim
import server/scenarios { main_host, move_clock, run_command, start_command, wait, write_file }
import ../main { with_empty_root, with_tenants }
import ../report { show_time }
import ./helpers/commands { gently, show_status, stop }
import ./helpers/departures { Name }
import ./helpers/disk {
  allow_everything, deny, has_acme_at, left_of, saved_snapshot, write_huge_file,
}
import ./helpers/tenants { retire_new, retire_stuck }

data Leaf { outer: Name?, inner: Name?, is_locked: Bool }

type Turns = Int where 0 <= it <= 60

test "a tenant is counted while it cools off, and can still be restored" with scenarios {
  with_tenants(() => {
    _ = gently("retire acme")
    _ = gently("run --until-idle")
    expect show_status().contains("  4 entries, 1.0 KiB")
    _ = gently("restore acme")
    expect has_acme_at("srv/acme")
  })
}

test "a tree that has grown since its count is counted again" with scenarios {
  with_tenants(() => {
    retire_new("big", 2, "--cool-off 1h")
    _ = gently("run --until-idle")
    for index in 2..50 { write_file("srv/.gently/cooling/1/{index}", "x") }
    move_clock(1h)
    _ = start_command("srv run --budget 1")
    wait(20s)
    expect show_status().contains(" of 51 entries")
  })
}

test "a tenant is counted again if the step changes" with scenarios {
  with_tenants(() => {
    write_huge_file("srv/big/huge", 40 * 4096)
    _ = gently("retire big --cool-off 1h")
    _ = gently("run --until-idle")
    move_clock(1h)
    worker = start_command("srv run --budget 1 --step-kib 4 --report-every 2s")
    wait(2s + 500ms)

    // It's 2 turns of 42, where the first count found 3.
    expect worker.stdout().contains("big: 4%: removed 0 entries, 4.0 KiB of 2 entries, 160.0 KiB")
  })
}

test "progress is reported, and carries on after a restart" with scenarios {
  with_tenants(() => {
    retire_new("big", 98)
    first = start_command("srv run --budget 2 --report-every 10s")
    wait(10s + 500ms)
    expect first.stdout().lines() == [
      "big is due, and is being deleted",
      "pace: 2 of 2 turns in each interval",
      "big: 20%: removed 19 entries, 9.5 KiB of 99 entries, 49.0 KiB; expected 2027-03-01T09:00:50Z",
    ]

    wait(2s)
    stop(first, is_killed: false)
    expect show_status().contains("24%: removed 23 entries")

    // A run that's stopped before it has looked at the shelves mustn't forget anything.
    second = start_command("srv run")
    wait(500ms)
    stop(second, is_killed: false)
    expect gently("run --until-idle").contains("big is deleted: 99 entries, 49.0 KiB")
  })
}

test "a count that a restart interrupts keeps what it had found" with scenarios {
  with_empty_root(() => {
    retire_new("big", 400, "--cool-off 0s --promise 2027-03-01T09:04:00Z")
    first = start_command("srv run --budget 1")
    wait(20s + 500ms)
    stop(first, is_killed: each(false, true))
    _ = start_command("srv run --budget 1")
    wait(6s)
    expect show_status().contains("of at least") and show_status().contains("too much work")
  })
}

test "damaged progress is counted afresh" with scenarios {
  with_tenants(() => {
    _ = gently("retire acme --cool-off 0s")
    write_file("srv/.gently/progress", "garbage")
    outcome = run_command("srv run --until-idle")
    expect outcome.exit_code == 0 and outcome.stderr.contains("counting afresh")
    expect show_status().contains("acme    deleted")
  })
}

test "entries that couldn't be removed are 0%, and put a promise at risk at once" with scenarios {
  with_empty_root(() => {
    retire_stuck(1, 100)
    _ = start_command("srv run --budget 1")
    wait(1m)
    expect show_status().contains(" 0%: removed 0 entries, 0 B of 101 entries")

    allow_everything()
    _ = gently("promise stuck1 {show_time(Clock.now() + 70s)}")
    for _ in 0..13 {
      expect show_status().contains("there's too much work for the current pace")
      wait(5s)
    }
  })
}

test "whatever can't be removed, and whenever it's mended, the work left is what's on the disk" (
  leaves: [Leaf; 8],
  mended_at: Turns,
) with scenarios {
  sim.set_max_delay(0ms)  // So each look comes after one more turn, and its save.
  with_empty_root(() => {
    top = "srv/.gently/deleting/1"
    for index, leaf in leaves {
      path = [leaf.outer, leaf.inner].filter_map(folder => "{try folder}/").join("") + "{index}"
      write_file("srv/big/{path}", "x")
      if leaf.is_locked { deny("{top}/{path}") }
    }

    // It may be counted before it's locked.
    _ = gently("retire big --cool-off {each("0s", "14s")}")
    _ = start_command("srv run --budget 1 --interval 5s")
    wait(12s)
    for turn in 0..120 {
      if turn == mended_at { allow_everything() }

      folders =
        main_host().edit_disk(disk => disk.folders.count((path, _) => path.starts_with(top)))
      if folders == 0 and left_of(1) == 0 { break }

      // A folder takes two turns, of which the first may have been taken already.
      saved = saved_snapshot().tenants.get(1) else panic("it isn't deleted yet")
      turns_left = saved.total.turns - saved.done.turns
      if folders > 0 {
        expect left_of(1) + folders <= turns_left <= left_of(1) + 2 * folders
      }

      expect saved.done.turns <= 2 * saved.done.entries + 3
      wait(5s)
    }

    expect show_status().contains("deleted at")
  })
}
