// What the worker leaves alone once a tenant is held, however the two interleave.
import file_details
import io
import sim
import server/scenarios { main_host, run_command, start_command, wait, write_file }
import ../main { with_empty_root, with_tenants }
import ./helpers/commands { cut_power, gently, show_status, stop }
import ./helpers/disk { end_stall, first_tenant, has_acme_at, left_of, stall, write_huge_file }
import ./helpers/interruptions { kill_midway, race }
import ./helpers/tenants { past, plant, retire_new, retire_stuck }

// The worker has to move it, unlock a folder, cut a file and remove four entries.
fn retire_varied() {
  write_huge_file("srv/big/huge", 3 * 4096)
  write_file("srv/big/locked/small", "x")
  main_host().edit_disk(disk => {
    with Fs, Disk, FileInfo, FileControl = edit disk {
      file_details.set_metadata(io.Folder.open_to_edit("srv"), "big/locked", mode: 0o500)
    }
  })

  _ = gently("retire big --cool-off 0s")
}

const varied_run = "srv run --budget 1000 --step-kib 4 --until-idle"

test "a tenant that's retired on hold is neither counted, moved nor deleted" with scenarios {
  with_tenants(() => {
    worker = start_command("srv run --report-every 1s")
    expect gently("retire acme --cool-off 0s --hold case-17")
      == "acme is retired, and can be restored until 2027-03-01T09:00:00Z\nacme is on hold\n"
    _ = gently("retire bolt --cool-off 0s")
    wait(1m)
    stop(worker, is_killed: each(false, true))
    expect not worker.stdout().contains("acme") and worker.stderr() == ""

    expect gently("run --until-idle") == "" and show_status().contains("not counted yet")
    expect has_acme_at("srv/.gently/cooling/1") and left_of(2) == 0
  })
}

test "a worker never sees a tenant that's retired on hold without its hold" with scenarios {
  with_tenants(() => {
    _ = race(
      () => gently("retire acme --cool-off 0s --hold case-17"),
      () => gently("run --until-idle"),
    )

    expect has_acme_at("srv/.gently/cooling/1")
  })
}

test "wherever the worker is, nothing changes once a hold has succeeded" with scenarios {
  set_time_limit(120s)
  with_empty_root(() => {
    retire_varied()
    whole = first_tenant()
    (worker, holding) = race(
      () => run_command(varied_run),
      () => {
        hold = start_command("srv hold big case-17")
        (hold, hold.wait_for_exit(1s) is not none, first_tenant())
      },
    )

    (hold, had_answered, at_pause) = holding else return
    expect worker.exit_code == 0 and worker.stderr == ""
    if hold.wait_for_exit(1s) != 0 {
      expect hold.stderr() == "gently: tenant number 1 has been deleted\n"
      expect first_tenant().is_empty() and at_pause.size <= 1
      return
    }

    // If it had to wait, that was for one turn, which changes one entry or moves the whole tenant.
    held = first_tenant()
    if had_answered { expect held == at_pause }
    if at_pause != whole {
      expect at_pause.count((path, entry) => held.get(path) != entry) <= 1
    }

    expect (hold.stdout() == "big is on hold\n") == (held == whole)
    expect gently("run --until-idle") == "" and first_tenant() == held

    _ = gently("release big case-17")
    expect gently("run --until-idle").contains("big is deleted")
  })
}

test "wherever a hold is when the worker begins, it's right about whether the tenant is whole"
    with scenarios {
  with_empty_root(() => {
    retire_new("big", 20)
    budget = each(1, 500)  // So the tenant is half deleted, or gone.
    (hold, _) = race(
      () => run_command("srv hold big case-17"),
      () => {
        _ = start_command("srv run --budget {budget}")
        wait(10s)
      },
    )

    left = left_of(1)
    expect hold.stdout == match left {
      20 => "big is on hold\n"
      0 => ""
      else => "big is on hold, but its deletion had begun\n"
    }

    wait(1m)
    expect left_of(1) == left and hold.exit_code == if left == 0 { 1 } else { 0 }
  })
}

test "a hold doesn't wait for another tenant's turn, or for the worker's rest" with scenarios {
  with_empty_root(() => {
    retire_new("big", 20)
    retire_new("hung", 20)
    _ = start_command("srv run --budget 4 --interval 1h")
    wait(2h + 1m)
    if each(false, true) {
      stall("srv/.gently/deleting/2")
      wait(1h)
    }

    expect start_command("srv hold big case-17").wait_for_exit(2s) == 0
    end_stall()
  })
}

test "a hold that waits for a turn stops no restore" with scenarios {
  with_tenants(() => {
    retire_new("hung", 20)
    _ = gently("retire acme")
    _ = start_command("srv run --budget 2")
    wait(3s + 500ms)
    stall("srv/.gently/deleting/1")
    wait(2s)
    hold = start_command("srv hold hung case-17")
    wait(1s)
    expect start_command("srv restore acme").wait_for_exit(1s) == 0 and hold.exit_code() is none

    end_stall()
    expect hold.wait_for_exit(1s) == 0
  })
}

test "a hold outlasts a kill and a power cut" with scenarios {
  with_empty_root(() => {
    retire_new("big", 20)
    worker = start_command("srv run --budget 4")
    wait(each(500ms, 3s + 500ms))
    is_whole = gently("hold big case-17") == "big is on hold\n"
    left = left_of(1)
    cut_power(worker, each(0..12))
    expect left_of(1) >= left and (left == 20) == is_whole

    held = first_tenant()
    expect gently("run --until-idle") == "" and first_tenant() == held
  })
}

test "whatever fails, a worker changes nothing of a held tenant" with scenarios {
  with_empty_root(() => {
    plant(1, "acme", each(:cooling, :deleting), past)
    _ = gently("hold acme case-17")
    retire_new("other", 1)
    held = first_tenant()
    _ = simulate(() => run_command("srv run --until-idle"))
    expect first_tenant() == held and left_of(1) == 1
  })
}

test "a power cut never brings back a hold on a tenant that has been half deleted since"
    with scenarios {
  with_empty_root(() => {
    retire_new("big", 20)
    worker = start_command("srv run --budget 4 --interval 10s")
    wait(each(5s, 25s))
    _ = gently("hold big case-17")
    wait(each(0s, 10s))  // So the worker has seen the hold, or never will.
    left = left_of(1)
    _ = kill_midway("release big case-17")
    wait(30s)
    was_released = left_of(1) < left
    expect show_status().contains("held") != was_released
    cut_power(worker, 0)
    expect show_status().contains("held") != was_released
  })
}

test "the others share a held tenant's turns, and it comes back with its progress" with scenarios {
  sim.set_max_delay(0ms)  // It counts batches by the clock, so they mustn't take any time.
  with_empty_root(() => {
    for name in ["held", "one", "two"] { retire_new(name, 150) }
    worker = start_command("srv run --budget 6 --report-every 1s")
    wait(10s + 500ms)
    _ = gently("hold held case-17")
    printed = worker.stdout().size
    before = [1, 2, 3].map(id => left_of(id))
    wait(10s)
    expect [1, 2, 3].map(id => left_of(id)) == [before[0], before[1] - 30, before[2] - 30]
    expect not worker.stdout()[printed..].contains("held") and worker.stderr() == ""

    row = show_status().lines()[1]
    expect row.contains("removed {150 - before[0]} entries") and not row.contains("expected")

    _ = gently("release held case-17")
    wait(5s)
    expect [1, 2, 3].map(id => left_of(id)) == [before[0] - 10, before[1] - 40, before[2] - 40]
    wait(2m)
    expect worker.stdout().contains("held is deleted: 151 entries")
  })
}

test "a worker that's stopped before its next look reports no progress of a held tenant"
    with scenarios {
  with_empty_root(() => {
    retire_new("big", 20, "--cool-off 0s --promise 2099-01-01")
    worker = start_command("srv run --budget 1 --interval 1h")
    wait(2h + 1m)
    _ = gently("hold big case-17")
    printed = worker.stdout()
    stop(worker, is_killed: false)
    expect worker.stdout() == printed and worker.stderr().ends_with("it's on hold\n")
  })
}

test "a stuck tenant that's held doesn't fail --until-idle, until it's released" with scenarios {
  with_empty_root(() => {
    retire_stuck(1, 3)
    expect run_command("srv run --until-idle").exit_code == 1
    _ = gently("hold stuck1 case-17")
    expect gently("run --until-idle") == ""
    _ = gently("release stuck1 case-17")
    expect run_command("srv run --until-idle").exit_code == 1
  })
}
