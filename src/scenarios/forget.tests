// `forget`: whom it takes, what's left, and what it does beside other commands or after a fault.
import sim
import server/scenarios {
  CommandResult, HostProcess, check_all_or_nothing, check_concurrent, main_host, power_loss,
  read_file, run_command, start_command, wait, write_file,
}
import ../main { with_empty_root, with_tenants }
import ./helpers/commands { Concurrent, expect_refusal, forget_all, gently, show_status, stop }
import ./helpers/departures {
  Choosing, Departure, Name, cooling_acme, number_to_restore, plant_all,
}
import ./helpers/disk {
  Damage, all_files, allow_everything, damage, deny, end_stall, has_acme_at, left_of, lose_unsynced,
  saved_snapshot, stall,
}
import ./helpers/interruptions { kill_midway, race }
import ./helpers/tenants { future, past, plant, plant_hold, retire_new }

const nobody_forgotten = "No tenant was forgotten.\n"

fn files_with_details() -> List<Text> {
  all_files()
    .filter_map((path, contents) => if contents.is_empty() { none } else { copy path })
    .sorted()
}

// The worker has deleted the first tenant since it last saved its progress, and is still busy.
fn start_with_stale_progress() -> HostProcess {
  retire_new("acme", 5)
  retire_new("big", 50)
  worker = start_command("srv run --budget 2")
  wait(8s + 500ms)
  expect worker.stdout().contains("acme is deleted") and saved_snapshot().tenants.has(1)
  worker
}

test "forget takes the tenants that were deleted by then, and the others keep their numbers"
    with scenarios {
  with_empty_root(() => {
    plant(1, "acme", :deleted, "2026-01-08T00:00:00Z", deleted_at: "2026-03-31T23:59:59.750Z")
    plant(2, "bolt", :deleted, "2026-01-08T00:00:00Z", deleted_at: "2026-01-09T00:10:00Z")
    plant(3, "cog", :deleted, "2026-01-08T00:00:00Z", deleted_at: "2026-04-01T00:00:00Z")
    plant(4, "acme", :cooling, "2026-02-08T00:00:00Z")
    plant(5, "dot", :deleting, "2026-02-09T00:00:00Z")
    expect gently("forget 2026-01-09T00:09:59Z") == nobody_forgotten
    expect gently("forget 2026-03-31")
      == "acme, number 1, is forgotten\nbolt, number 2, is forgotten\n"
    expect gently("hold acme audit") == "acme is on hold\n"
    expect show_status().lines() == [
      "NUMBER  TENANT  STAGE                            PROMISED BY  PROGRESS",
      "3       cog     deleted at 2026-04-01T00:00:00Z  -            removed 2 entries, 4.0 KiB",
      "4       acme    due, held                        -            not counted yet",
      "5       dot     deleting                         -            not counted yet",
      "hold: 4 acme: audit",
      "warning: a tenant is due, and no worker is running",
    ]

    for wrong in ["none", "soon", "2026-02-30", "", "2099-01-01 --number 3"] {
      outcome = run_command("srv forget {wrong}")
      expect outcome.exit_code == 2 and outcome.stdout == ""
    }

    expect gently(forget_all) == "cog, number 3, is forgotten\n"
    for command in ["hold cog audit", "release cog audit", "promise cog none", "restore cog"] {
      expect_refusal("{command} --number 3", "there's no tenant number 3, or its terms are gone")
    }
  })
}

test "once everyone is forgotten the trash looks empty, but no number is used again"
    with scenarios {
  with_tenants(() => {
    expect gently(forget_all) == nobody_forgotten

    // Ten is the first number that sorts before another as text.
    for number in 1..=10 { retire_new("old{number}", 1) }
    _ = gently("run --until-idle")
    expect gently(forget_all)
      == List.filled_by(10, at => "old{at + 1}, number {at + 1}, is forgotten\n").join("")
    expect show_status() == "No tenant has been retired.\n"
    expect gently(forget_all) == nobody_forgotten

    _ = gently("retire acme")
    expect has_acme_at("srv/.gently/cooling/11")
  })
}

test "a deleted tenant whose terms or receipt can't be read is reported and kept" with scenarios {
  with_empty_root(() => {
    plant(1, "acme", :deleted, past)
    plant_hold(1)
    damaged = "srv/.gently/{each("terms", "deleted")}/1"
    how = each(Damage.all)
    if how is :gone and damaged.contains("deleted") { return }  // It then counts as restored.
    damage(damaged, how)
    var expected = all_files()
    expected["srv/.gently/forgotten/2"] = []

    plant(2, "bolt", :deleted, past)
    for printed in ["bolt, number 2, is forgotten\n", nobody_forgotten] {
      outcome = run_command("srv forget 2026-12-31")
      expect outcome.exit_code == 1 and outcome.stdout == printed
      expect outcome.stderr.contains(damaged) and all_files() == expected
    }
  })
}

test "a tenant that has a receipt isn't forgotten while its folder is still there" with scenarios {
  with_empty_root(() => {
    plant(1, "acme", :deleted, past)
    plant(1, "acme", each(:cooling, :deleting), past)
    before = all_files()
    expect gently(forget_all) == nobody_forgotten and all_files() == before
  })
}

test "a file that can't be removed holds up no other tenant, and goes in a later run"
    with scenarios {
  with_empty_root(() => {
    plant(1, "acme", :deleted, past)
    plant(2, "bolt", :deleted, past)
    plant_hold(1)
    deny("srv/.gently/holds/1")
    outcome = run_command("srv {forget_all}")
    expect outcome.exit_code == 1 and outcome.stdout == "bolt, number 2, is forgotten\n"
    expect outcome.stderr.contains("srv/.gently/holds/1")

    allow_everything()
    expect gently("forget 2000-01-01") == "acme, number 1, is forgotten\n"
    expect all_files().all((_, contents) => contents.is_empty())
  })
}

test "forget removes all that's saved of the deleted tenants that it can read, and nothing else" (
  departures: [Departure; 4],
) with scenarios {
  with_empty_root(() => {
    plant_all(departures, are_held: true)
    var kept = all_files(), printed = ""
    for at, one in departures {
      if one.place != :deleted or one.damage is not none { continue }
      kept.retain((path, _) => not path.ends_with("/{at + 1}"))
      printed.add("{one.name.name}, number {at + 1}, is forgotten\n")
    }

    outcome = run_command("srv {forget_all}")
    has_damage = departures.any(one => one.place == :deleted and one.damage is not none)
    expect outcome.exit_code == if has_damage { 1 } else { 0 }
    expect outcome.stdout == if printed == "" { nobody_forgotten } else { printed }

    var left = all_files()
    left.retain((_, contents) => not contents.is_empty())
    expect left == kept
  })
}

test "forgetting the last tenant of a name doesn't let a restore take an earlier one"
    with scenarios {
  with_empty_root(() => {
    plant(1, "acme", :cooling, future)
    plant(2, "acme", :deleted, past)
    plant(3, "acme", :cooling, future)
    plant(4, "acme", :deleted, past)
    _ = gently(forget_all)
    refusal = "a tenant that has been forgotten may be the last named acme to leave. "
      + "For one that's still cooling off, add --number 1"
    expect_refusal("restore acme", "{refusal} or --number 3")
    _ = gently("restore acme --number 3")
    expect_refusal("restore acme", refusal)

    _ = gently("retire acme")
    _ = gently("restore acme")
    expect read_file("srv/acme/who") == "tenant 3"
  })
}

test "a held tenant can be restored by number once its name's next owner is deleted and forgotten"
    with scenarios {
  with_empty_root(() => {
    plant(1, "acme", :cooling, future)
    plant_hold(1)
    plant(2, "acme", :cooling, past)
    for path in ["a", "b", "docs/d"] { write_file("srv/.gently/cooling/2/{path}", "x") }
    plant(3, "bolt", :cooling, past)
    expect gently("run --until-idle --interval 10ms").lines() == [
      "acme is due, and is being deleted",
      "bolt is due, and is being deleted",
      "bolt is deleted: 2 entries, 512 B",
      "acme is deleted: 6 entries, 2.0 KiB",
    ]

    expect gently(forget_all) == "acme, number 2, is forgotten\nbolt, number 3, is forgotten\n"
    refusal = run_command("srv restore acme")
    expect refusal.exit_code == 1 and refusal.stdout == "" and refusal.stderr.contains("forgotten")
    expect run_command("srv restore acme --number 1") == CommandResult {
      exit_code: 0,
      stdout: "acme is restored\n",
      stderr: "gently: warning: the hold old on acme has ended\n",
    }
  })
}

test "forget doesn't change whom a restore takes" with scenarios {
  departures = List.filled_by(4, _ => {
    Departure { ..cooling_acme, name: each(Name.all), place: each(:cooling, :deleted) }
  })

  with_empty_root(() => {
    plant_all(departures)
    _ = gently(forget_all)
    _ = run_command("srv restore acme")
    expect read_file("srv/acme/who") == number_to_restore(departures).map(id => "tenant {id}")
  })
}

test "a tenant whose name was unreadable when a later one was forgotten is only restored by number"
    with scenarios {
  with_empty_root(() => {
    plant(1, "acme", :cooling, future)
    plant(2, "acme", :deleted, past)
    plant(3, "bolt", :cooling, future)
    for id in [1, 3] { deny("srv/.gently/terms/{id}") }
    expect gently(forget_all) == "acme, number 2, is forgotten\n"

    allow_everything()
    _ = gently("restore bolt")
    if each(false, true) {
      for flag in ["superseded/1", "forgotten"] { deny("srv/.gently/{flag}") }
    }

    expect run_command("srv restore acme").exit_code == 1
    _ = gently("restore acme --number 1")
  })
}

test "only its number is left of a tenant that's forgotten after a later one of its name"
    with scenarios {
  with_empty_root(() => {
    plant(1, "acme", :cooling, past)
    plant(2, "acme", :deleted, past)
    for command in [forget_all, "run --until-idle", forget_all] { _ = gently(command) }
    expect all_files().keys().filter(path => path.ends_with("/1")) == ["srv/.gently/forgotten/1"]
  })
}

test "a forgotten tenant's totals go from the saved progress, and the others' stay" with scenarios {
  with_empty_root(() => {
    worker = start_with_stale_progress()
    if each(false, true) { stop(worker, is_killed: true) }
    var expected = saved_snapshot()
    _ = expected.tenants.swap_remove(1)
    _ = gently(forget_all)
    expect saved_snapshot() == expected
    wait(10s)
    expect saved_snapshot().tenants.keys() == [2] and worker.stderr() == ""
  })
}

test "damaged progress or holds keep nobody from being forgotten" with scenarios {
  with_empty_root(() => {
    plant(1, "acme", :deleted, past)
    for path in ["progress", "holds/1"] { damage("srv/.gently/{path}", :junk) }
    outcome = run_command("srv {forget_all}")
    expect outcome.exit_code == 0 and outcome.stdout == "acme, number 1, is forgotten\n"
    expect outcome.stderr.contains("srv/.gently/progress is damaged")
    expect files_with_details() == ["srv/.gently/progress"]
  })
}

test "forget and another command at once act as if one ran after the other" with scenarios {
  set_time_limit(120s)
  sim.set_max_delay(0ms)  // The commands print the time, so every order has to take as long.
  other = each(Concurrent.all.map(command => Text(command.arguments)) + ["srv {forget_all}"])
  with_tenants(() => {
    _ = gently("retire bolt --hold audit")
    plant(2, each("bolt", "cog"), :deleted, past)
    (first, second) = each((other, "srv {forget_all}"), ("srv {forget_all}", other))
    check_concurrent(first, second, reads: ["srv status"])
  })
}

test "a hold never calls a tenant whole that's deleted and forgotten meanwhile" with scenarios {
  with_empty_root(() => {
    plant(1, "acme", :deleting, past)
    (hold, _) = race(
      () => run_command("srv hold acme case-17"),
      () => {
        // This stands for a last turn that had begun before the hold, since a pause stops a worker
        // too.
        plant(1, "acme", :deleted, past)
        main_host().edit_disk(disk => {
          _ = disk.files.swap_remove("srv/.gently/deleting/1/who")
          _ = disk.folders.swap_remove("srv/.gently/deleting/1")
        })

        _ = start_command("srv {forget_all}")
        wait(1s)
      },
    )

    if hold.exit_code == 0 {
      expect hold.stdout == "acme is on hold, but its deletion had begun\n"
    } else {
      expect hold.exit_code == 1 and hold.stdout == ""
    }
  })
}

test "a command that chose a tenant before its deletion saves nothing of it after it's forgotten"
    with scenarios {
  with_empty_root(() => {
    retire_new("acme", 1)
    command = each(Choosing.promise, Choosing.hold)
    (_, started) = race(
      () => run_command("srv {command.arguments}"),
      () => {
        _ = gently("run --until-idle")
        forget = start_command("srv {forget_all}")
        wait(1s)
        forget
      },
    )

    forget = started else return
    expect forget.wait_for_exit(1s) == 0
    if left_of(1) == 1 { return }  // The hold came in time.
    expect read_file("srv/.gently/terms/1") is none and read_file("srv/.gently/holds/1") is none
  })
}

test "forget doesn't wait for a worker's turn, or disturb the worker" with scenarios {
  with_empty_root(() => {
    retire_new("hung", 20)
    retire_new("acme", 1)
    worker = start_command("srv run --budget 2 --until-idle")
    wait(4s + 500ms)
    stall("srv/.gently/deleting/1")
    wait(2s)
    forget = start_command("srv {forget_all}")
    expect forget.wait_for_exit(1s) == 0 and forget.stdout() == "acme, number 2, is forgotten\n"

    end_stall()
    expect worker.wait_for_exit(1m) == 0 and worker.stderr() == ""
    expect show_status().contains("hung    deleted at")
  })
}

test "forget never undoes a worker's save, or holds up its turns" with scenarios {
  set_time_limit(120s)
  with_empty_root(() => {
    stop(start_with_stale_progress(), is_killed: true)
    (forget, workers_save) = race(
      () => run_command("srv {forget_all}"),
      () => {
        expect run_command("srv run --until-idle").exit_code == 0 and left_of(2) == 0
        copy saved_snapshot().tenants.get(2)
      },
    )

    expect forget.exit_code == 0 and not saved_snapshot().tenants.has(1)
    if workers_save is some(saved) { expect saved_snapshot().tenants.get(2) == saved }
  })
}

test "whatever fails, a tenant is forgotten or not at all, and a second run finishes the job"
    with scenarios {
  with_empty_root(() => {
    plant(1, "acme", :deleted, past)
    plant_hold(1)
    check_all_or_nothing("srv {forget_all}", reads: ["srv status"])
  })
}

test "whatever fails, a forget that succeeds has taken the totals out of the progress for good"
    with scenarios {
  with_empty_root(() => {
    stop(start_with_stale_progress(), is_killed: true)
    if simulate(() => run_command("srv {forget_all}")).exit_code != 0 { _ = gently(forget_all) }
    power_loss()
    expect saved_snapshot().tenants.keys() == [2]
  })
}

test "wherever forget is cut short, no number is reused and no earlier tenant is restored"
    with scenarios {
  set_time_limit(120s)
  with_empty_root(() => {
    plant(1, "acme", :cooling, future)
    for id in [2, 3] {
      plant(id, "acme", :deleted, past)
      plant_hold(id)
    }

    operation = kill_midway(forget_all) else return
    if each(none, 0, operation) is some(seed) { lose_unsynced(seed) }

    expect run_command("srv restore acme").exit_code == 1
    retire_new("new", 1)
    expect show_status().contains("\n4       new ")

    _ = gently(forget_all)
    power_loss()
    kept = ["cooling/1/who", "cooling/4/0", "terms/1", "terms/4"]
    expect files_with_details() == kept.map(path => "srv/.gently/{path}")
  })
}

test "a power cut never brings back the folder of a tenant that has been forgotten" with scenarios {
  with_empty_root(() => {
    retire_new("acme", 1)
    if kill_midway("run --until-idle") is none { return }
    is_forgotten = gently(forget_all) != nobody_forgotten
    lose_unsynced(0)
    expect show_status().contains("acme") != is_forgotten
  })
}

test "forget removes what a killed save left of a tenant" with scenarios {
  with_empty_root(() => {
    retire_new("acme", 1)
    if kill_midway(each(Choosing.promise, Choosing.hold).arguments) is none { return }
    _ = run_command("srv release acme new")
    _ = gently("run --until-idle")
    expect gently(forget_all) == "acme, number 1, is forgotten\n"
    expect files_with_details() == ["srv/.gently/probe", "srv/.gently/progress"]
  })
}
