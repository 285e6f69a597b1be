// Entries that can't be removed, and tenants that are stuck on them.
import server/scenarios { move_clock, run_command, start_command, wait }
import ../main { with_empty_root, with_tenants }
import ./helpers/commands { gently, show_status, stop }
import ./helpers/disk { allow_everything, deny, files_below, left_of, write_small_files }
import ./helpers/tenants { retire_new, retire_stuck }

type FewFiles = Int where 1 <= it <= 20
type FewTenants = Int where 0 <= it <= 3

test "a tenant that's stuck holds up no other, and is tried again" with scenarios {
  with_tenants(() => {
    _ = gently("retire acme --cool-off 0s --promise 2027-04-01")
    _ = gently("retire bolt --cool-off 0s")
    deny("srv/.gently/deleting/1/a")
    outcome = run_command("srv run --until-idle")
    expect outcome.exit_code == 1 and outcome.stderr.contains("acme can't be deleted completely")
    expect left_of(1) == 1 and left_of(2) == 0
    expect show_status().contains("warning: acme can't be deleted completely")
    expect show_status().contains("looks out of reach: what's left can't be removed")

    _ = start_command("srv run")
    wait(10s)
    allow_everything()
    wait(1m)
    expect left_of(1) == 0
  })
}

test "a stuck tenant's warnings last through a restart, and it's still tried at once"
    with scenarios {
  with_empty_root(() => {
    retire_stuck(1, 30, "--cool-off 0s --promise 2027-04-01")
    expect run_command("srv run --budget 1 --until-idle").exit_code == 1
    second = start_command("srv run --budget 1")
    wait(10s)
    expect show_status().contains("looks out of reach: what's left can't be removed")
    expect show_status().contains("warning: stuck1 can't be deleted completely")
    expect second.stderr().count("stuck1 can't be deleted completely") == 1

    stop(second, is_killed: false)
    allow_everything()
    expect gently("run --until-idle").contains("stuck1 is deleted")
  })
}

test "an obstacle's warning ends once what it held up is being deleted" with scenarios {
  with_tenants(() => {
    write_small_files("srv/big/docs", 100)
    _ = gently("retire big --cool-off 0s")
    deny("srv/.gently/deleting/1/docs")
    _ = start_command("srv run --budget 1")
    wait(20s)
    expect show_status().contains("warning: big can't be deleted completely")

    allow_everything()
    wait(100s)
    expect 0 < left_of(1) < 100 and not show_status().contains("warning")
  })
}

test "once some obstacles are mended, status warns only if one is left" with scenarios {
  with_tenants(() => {
    for folder in ["a", "b", "c"] { write_small_files("srv/big/{folder}", 20) }

    _ = gently("retire big --cool-off 0s")
    top = "srv/.gently/deleting/1"
    blocked: List<Text> =
      each(["{top}/a"], ["{top}/c"], ["{top}/a", "{top}/b"], ["{top}/c", "{top}/a"])
    still_blocked = blocked[1..]
    for path in blocked { deny(path) }
    _ = start_command("srv run --budget 1")
    for _ in 0..100 {
      if show_status().contains("can't be deleted") { break }
      wait(1s)
    }

    // It's mended during the pass that met it, or after the tenant has become stuck.
    wait(each(0s, 70s))
    allow_everything()
    for path in still_blocked { deny(path) }
    mended = blocked[0]
    for _ in 0..300 {
      if files_below(mended) <= 10 { break }
      wait(1s)
    }

    warnings = show_status().lines().filter(line => line.starts_with("warning"))
    expect 0 < files_below(mended) <= 10
    expect warnings.all(line => still_blocked.any(path => line.contains("\"{path}\"")))
    wait(30s)
    expect show_status().contains("warning") == not still_blocked.is_empty()
  })
}

test "status warns of a due tenant that the worker can't move, until it can" with scenarios {
  with_tenants(() => {
    _ = gently("retire acme --cool-off 10s --promise 2027-03-02")
    _ = start_command("srv run")
    wait(5s)
    deny("srv/.gently/cooling/1")
    wait(20s)
    expect show_status().lines()[1..] == [
      "1       acme    due    2027-03-02T23:59:59Z  4 entries, 1.0 KiB",
      "warning: acme is promised by 2027-03-02T23:59:59Z, which looks out of reach: what's left can't be removed",
      `warning: acme can't be deleted completely: "srv/.gently/cooling/1": access is denied`,
    ]

    move_clock(-1h)
    wait(10s)
    expect not show_status().contains("warning")
  })
}

test "wherever a due tenant's deletion is held up, status says so" with scenarios {
  with_tenants(() => {
    _ = gently("retire acme --cool-off 10s --promise 2027-03-02")
    worker = start_command("srv run")
    wait(5s)
    shelf = each("terms", "cooling", "deleting", "deleted")
    below = each("", "/1", "/1/a", "/1/docs", "/1/docs/b")
    deny("srv/.gently/{shelf}{below}")
    wait(30s)

    is_gone = left_of(1) == 0 and worker.stdout().contains("acme is deleted")
    outcome = run_command("srv status")
    if not is_gone {
      expect outcome.exit_code == 1 or outcome.stdout.contains("looks out of reach")
    }
  })
}

test "--until-idle stops, even if two stuck tenants never sit out together" with scenarios {
  with_tenants(() => {
    retire_stuck(1, 20)
    retire_stuck(2, 20, "--cool-off 100s")
    worker = start_command("srv run --budget 1 --interval 10s --until-idle")
    expect worker.wait_for_exit(1h) == 1
  })
}

test "--until-idle deletes what it can, and stops in a time that the trees bound" (
  sizes: [FewFiles; 4],
  stuck: FewTenants,
) with scenarios {
  with_tenants(() => {
    for index, files in sizes {
      if index < stuck { retire_stuck(index + 1, files) } else { retire_new("free{index}", files) }
    }

    // A pass takes a turn for each file, and three more. There's one turn in each interval.
    // A stuck tenant can come back in the round that it left, so its pass may span just three.
    rounds = (sizes.max() else 0) + 3
    turns = rounds * sizes.size + stuck * rounds.ceil_div(3)
    worker = start_command("srv run --budget 1 --interval 1m --until-idle")
    expect worker.wait_for_exit(1m * (turns + 2)) == if stuck > 0 { 1 } else { 0 }
    for index, files in sizes {
      expect left_of(index + 1) == if index < stuck { files } else { 0 }
    }
  })
}
