// A tenant's deletion from start to end, and a worker that's stopped or meets a fault.
import server/scenarios {
  main_host, power_loss, read_file, run_command, start_command, wait, write_file,
}
import ../main { with_tenants }
import ./helpers/commands { expect_refusal, gently, show_status, stop }
import ./helpers/disk { end_stall, has_acme_at, left_of, stall }
import ./helpers/interruptions { race }
import ./helpers/tenants { retire_new }

test "the worker leaves a tenant whole until it's due, and then deletes it" with scenarios {
  with_tenants(() => {
    process = start_command("srv run")
    _ = gently("retire acme --cool-off 1m")
    wait(59s)
    expect has_acme_at("srv/.gently/cooling/1")

    wait(1m)
    expect left_of(1) == 0 and read_file("srv/bolt/c") == "three"
    expect show_status().contains("acme    deleted at 2027-03-01T09:01:")
    expect process.stdout().contains("acme is deleted: 4 entries")

    expect_refusal("run", "another worker is running there")
    stop(process, is_killed: false)
    expect process.stderr() == ""
  })
}

test "files that arrive during a deletion go too, with no wait and no early receipt"
    with scenarios {
  with_tenants(() => {
    retire_new("big", 5)
    worker = start_command("srv run --budget 1 --until-idle")
    wait(3s + 500ms)
    write_file("srv/.gently/deleting/1/late", "x")
    expect worker.wait_for_exit(10s) == 0 and worker.stderr() == ""
    expect left_of(1) == 0 and worker.stdout().contains("big is deleted: 7 entries")
  })
}

test "a tenant isn't called deleted if a file arrives at the last moment" with scenarios {
  with_tenants(() => {
    retire_new("big", 1)
    (worker, _) = race(
      () => run_command("srv run --until-idle"),
      () => main_host().edit_disk(disk => if disk.is_folder("srv/.gently/deleting/1") {
        disk.write_file("srv/.gently/deleting/1/late", "x")
      }),
    )

    is_gone = left_of(1) == 0
    expect worker.stdout.count("big is deleted") == if is_gone { 1 } else { 0 }
    expect show_status().contains("deleted at") == is_gone
    expect worker.exit_code == if is_gone { 0 } else { 1 }
  })
}

test "status misses no tenant that the worker moves meanwhile" with scenarios {
  with_tenants(() => {
    retire_new("big", 20)
    (shown, _) = race(show_status, () => {
      _ = start_command("srv run --budget {each(1, 500)}")
      wait(3s)
    })

    expect shown.count("\n1       big ") == 1
  })
}

test "a full disk doesn't stop the deletion" with scenarios {
  with_tenants(() => {
    retire_new("big", 5)
    main_host().edit_disk(disk => { disk.free_bytes = 0 })
    process = start_command("srv run")
    wait(20s)
    expect left_of(1) == 0 and process.stderr().count("the probe failed") == 1

    main_host().edit_disk(disk => { disk.free_bytes = 1_000_000 })
    wait(70s)
    expect show_status().contains("big     deleted")
  })
}

test "whatever fails, the due tenant is deleted in the end, and no other is touched"
    with scenarios {
  with_tenants(() => {
    _ = gently("retire acme")
    _ = gently("retire bolt --cool-off 0s")
    _ = simulate(() => run_command("srv run --until-idle"))
    power_loss()
    expect show_status().contains("bolt")
    if show_status().contains("deleted at") { expect left_of(2) == 0 }

    _ = gently("run --until-idle")
    expect left_of(2) == 0 and show_status().contains("bolt    deleted")
    _ = gently("restore acme")
    expect has_acme_at("srv/acme")
  })
}

test "a worker that's stopped as it saves a receipt doesn't call the tenant stuck" with scenarios {
  with_tenants(() => {
    retire_new("big", 1)
    worker = start_command("srv run")
    wait(500ms)
    stall("srv/.gently/deleted")
    wait(5s)
    worker.signal(:term)
    end_stall()
    expect worker.wait_for_exit(1s) == 143
    expect not show_status().contains("stuck") and worker.stderr() == ""
  })
}

test "wherever the worker is when it's told to stop, it reports no failure" with scenarios {
  with_tenants(() => {
    retire_new("big", 1)
    worker = start_command("srv run --interval 5s")  // So it saves its progress after one batch.
    (_, stopping) = race(() => wait(7s), () => worker.signal(:term))
    if stopping is none { worker.signal(:term) }

    expect worker.wait_for_exit(1s) == 143 and worker.stderr() == ""
    expect not show_status().contains("can't be deleted")
    _ = gently("run --until-idle")
    expect show_status().contains("big     deleted")
  })
}

test "a worker that runs out of time for its last report reports no failure" with scenarios {
  with_tenants(() => {
    _ = gently("retire acme --promise 2099-01-01")
    _ = gently("retire bolt --hold case-17")
    worker = start_command("srv run")
    wait(10s + 500ms)
    stall("srv/.gently/{each("terms", "holds")}")
    worker.signal(:term)
    wait(5s + 500ms)  // A cleanup has five seconds.
    end_stall()

    // A simulated call takes up to a whole second to notice that its stall has ended.
    expect worker.wait_for_exit(2s) == 143 and worker.stderr() == ""
  })
}
