// `retire`: taking a tenant out of use.
import server/scenarios { move_clock, power_loss, read_file, run_command, start_command, wait }
import ../main { with_tenants }
import ./helpers/commands { cut_power, expect_refusal, gently, show_status }
import ./helpers/disk { files_below, has_acme_at, left_of, lose_unsynced, write_small_files }
import ./helpers/interruptions { kill_midway }
import ./helpers/tenants { retire_new }

test "a retired tenant is out of use, and is due when its cooling-off period ends" with scenarios {
  with_tenants(() => {
    expect show_status() == "No tenant has been retired.\n"
    expect gently("retire acme --promise 2027-04-01")
      == "acme is retired, and can be restored until 2027-03-08T09:00:00Z\n"
    expect read_file("srv/acme/a") is none and read_file("srv/.gently/cooling/1/a") == "one"

    _ = gently("retire bolt --cool-off 1h")
    move_clock(1h)
    expect show_status().lines() == [
      "NUMBER  TENANT  STAGE                               PROMISED BY           PROGRESS",
      "1       acme    cooling until 2027-03-08T09:00:00Z  2027-04-01T23:59:59Z  not counted yet",
      "2       bolt    due                                 -                     not counted yet",
      "warning: a tenant is due, and no worker is running",
    ]
  })
}

test "only a folder in ROOT can be retired" with scenarios {
  with_tenants(() => {
    expect_refusal("retire nobody", "there's no tenant named nobody")
    expect_refusal("retire notes", "notes is a file or a link, and not a tenant's folder")
    for wrong in [".", "..", ".gently", "acme/docs", "../srv"] {
      expect run_command("srv retire {wrong}").exit_code == 2
    }

    for wrong in ["--cool-off=-1s", "--cool-off 9000y", "--promise soon"] {
      expect run_command("srv retire acme {wrong}").exit_code == 2
    }

    expect show_status() == "No tenant has been retired.\n"
  })
}

test "a tenant never inherits the terms of one that was restored or deleted" with scenarios {
  with_tenants(() => {
    // Ten is the first number that sorts before another as text.
    for index in 1..=9 { retire_new("early{index}", 1, "--cool-off 1h") }
    _ = gently("retire acme --cool-off 15s")
    _ = start_command("srv run --interval 10s")
    if each(false, true) {
      wait(11s)  // The worker has read acme's terms, and won't look again until they've run out.
      _ = gently("restore acme")
    } else {
      wait(1m)
      expect left_of(10) == 0
    }

    _ = gently("retire bolt")
    wait(1m)
    _ = gently("restore bolt")
    expect read_file("srv/bolt/c") == "three"
  })
}

test "whatever fails, a tenant is whole, and is either in use or retired" with scenarios {
  with_tenants(() => {
    outcome = simulate(() => run_command("srv retire acme"))
    power_loss()
    is_retired = show_status().contains("acme")
    expect has_acme_at("srv/.gently/cooling/1") == is_retired
    expect has_acme_at("srv/acme") != is_retired
    if outcome.exit_code == 0 { expect is_retired }
    if not is_retired { _ = gently("retire acme") }
  })
}

test "a rename that was never synced isn't undone once another command has built on it"
    with scenarios {
  with_tenants(() => {
    is_restoring = each(false, true)
    if is_restoring { _ = gently("retire acme") }
    command = if is_restoring { "restore acme" } else { "retire acme" }
    _ = kill_midway(command)

    // The operator tries again, and it either succeeds or says that there's nothing left to do.
    _ = run_command("srv {command}")
    lose_unsynced(0)
    expect has_acme_at("srv/acme") == is_restoring
    expect show_status().contains("acme") != is_restoring
  })
}

test "a worker never half-deletes a tenant that a power cut can put back in use" with scenarios {
  with_tenants(() => {
    write_small_files("srv/big", 20)
    worker = start_command("srv run --budget 4")
    wait(500ms)
    _ = kill_midway("retire big --cool-off 0s")
    wait(4s)
    was_retired = files_below("srv/big") == 0
    if was_retired { expect 0 < left_of(1) < 20 }
    cut_power(worker, each(0, 1, 2))
    expect files_below("srv/big") == if was_retired { 0 } else { 20 }
  })
}
