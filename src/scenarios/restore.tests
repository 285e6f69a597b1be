// `restore`: whether it may bring a tenant back, and which one it takes.
import sim
import server/scenarios {
  CommandResult, check_all_or_nothing, move_clock, read_file, run_command, start_command, wait,
  write_file,
}
import ../main { with_empty_root, with_tenants }
import ./helpers/commands { cut_power, expect_refusal, expect_too_late, gently, show_status }
import ./helpers/departures {
  Choices, Departure, Name, check_choices, cooling_acme, number_to_restore, numbers_where,
}
import ./helpers/disk { Damage, damage, deny, files_below, has_acme_at, left_of }
import ./helpers/interruptions { race, with_failing_call }
import ./helpers/tenants { Place, future, past, plant, retire_new }

fn retire_two_owners_of_acme() {
  _ = gently("retire acme")
  write_file("srv/acme/new", "second owner")
  _ = gently("retire acme")
}

fn check_restores(departures: [Departure]) {
  choices = Choices {
    by_name: number_to_restore(departures),
    by_number: numbers_where(departures, one => one == cooling_acme),
  }

  check_choices(departures, are_held: false, "restore acme", choices, (number, outcome, _) => {
    expect outcome == CommandResult { exit_code: 0, stdout: "acme is restored\n" }
    expect read_file("srv/acme/who") == "tenant {number}"
  })
}

test "a tenant can be restored until its cooling-off period ends, and not after" with scenarios {
  with_tenants(() => {
    expect_refusal("restore acme", "no tenant named acme is in its cooling-off period")
    _ = gently("retire acme --cool-off 1h")
    _ = gently("retire bolt --cool-off 1h")
    move_clock(59m + 59s)
    expect gently("restore acme") == "acme is restored\n"
    expect has_acme_at("srv/acme") and not show_status().contains("acme")

    move_clock(1s)
    expect_too_late("bolt", 2)
  })
}

test "a half-deleted tenant can't be restored, even if the clock goes back" with scenarios {
  with_tenants(() => {
    retire_new("big", 20)
    _ = start_command("srv run --budget 2")
    wait(4s)
    move_clock(-1h)
    expect 0 < left_of(1) < 20
    expect_too_late("big", 1)
  })
}

test "a power cut never puts a half-deleted tenant back among those cooling off" with scenarios {
  with_tenants(() => {
    retire_new("big", 20)
    worker = start_command("srv run --budget 4")
    wait(3s + 500ms)
    expect 0 < left_of(1) < 20

    cut_power(worker, each(0..12))
    move_clock(-1h)
    expect files_below("srv/.gently/cooling") == 0
    expect_too_late("big", 1)
    _ = gently("run --until-idle")
    expect left_of(1) == 0 and show_status().contains("big     deleted")
  })
}

test "a name can be used again, and a restore never replaces its new owner" with scenarios {
  with_tenants(() => {
    _ = gently("retire acme")
    write_file("srv/acme/new", "second owner")
    expect_refusal("restore acme", "the name acme is in use again, so move that folder away first")

    _ = gently("retire acme")
    _ = gently("restore acme")
    expect read_file("srv/acme/new") == "second owner"

    _ = gently("retire acme --cool-off 0s")
    expect run_command("srv restore acme").exit_code == 1
    _ = gently("restore acme --number 1")
    expect has_acme_at("srv/acme") and read_file("srv/acme/new") is none
  })
}

test "--number restores exactly that tenant, and never replaces a folder" with scenarios {
  with_tenants(() => {
    retire_two_owners_of_acme()
    expect gently("restore acme --number 1") == "acme is restored\n"
    expect_refusal(
      "restore acme --number 2",
      "the name acme is in use again, so move that folder away first",
    )

    expect has_acme_at("srv/acme") and files_below("srv/acme") == 2 and left_of(2) == 1
  })
}

test "--number is refused unless that tenant has the name and is cooling off" with scenarios {
  with_tenants(() => {
    _ = gently("retire acme")
    _ = gently("retire bolt")
    _ = gently("restore bolt")
    retire_new("acme", 1)
    _ = gently("run --until-idle")
    retire_new("acme", 1)

    expect_refusal("restore bolt --number 1", "tenant number 1 is named acme")
    expect_refusal("restore bolt --number 2", "tenant number 2 is no longer cooling off")
    expect_refusal("restore acme --number 3", "tenant number 3 is no longer cooling off")
    expect_refusal("restore acme --number 4", "tenant number 4 is no longer cooling off")
    for number in ["5", "9007199254740993", "99999999999999999999999"] {
      message = "there's no tenant number {number}, or its terms are gone"
      expect_refusal("restore acme --number {number}", message)
    }

    for wrong in ["0", "00", "-1", "1.5", "1x", "one", ""] {
      expect run_command("srv restore acme --number={wrong}").exit_code == 2
    }

    expect files_below("srv/acme") == 0 and left_of(1) == 2 and left_of(4) == 1
  })
}

test "no other tenant's files can stop a restore by number" with scenarios {
  with_tenants(() => {
    retire_new("early", 1)
    _ = gently("retire acme")
    retire_new("acme", 1)
    _ = gently("run --until-idle")
    retire_new("acme", 1, "--cool-off 1h")

    how = each(Damage.all)
    for path in ["terms/1", "deleted/1", "terms/3", "deleted/3", "terms/4", "cooling/4/0"] {
      damage("srv/.gently/{path}", how)
    }

    expect gently("restore acme --number 2") == "acme is restored\n" and has_acme_at("srv/acme")
  })
}

test "a tenant whose terms are gone keeps no other from its restore by number" with scenarios {
  with_tenants(() => {
    _ = gently("retire acme")
    _ = gently("retire bolt")
    damage("srv/.gently/terms/2", :gone)
    outcome = run_command("srv restore acme")
    expect outcome.exit_code == 1 and outcome.stderr.contains("srv/.gently/terms/2")
    _ = gently("restore acme --number 1")
    expect has_acme_at("srv/acme")
  })
}

test "restore is refused if the last of that name is due, and the first can be numbered"
    with scenarios {
  with_empty_root(() => {
    plant(1, "acme", :cooling, future)
    plant(2, "acme", :cooling, past)
    plant(3, "bolt", :cooling, future)
    expect_refusal(
      "restore acme",
      "the last tenant named acme to leave, number 2, is no longer cooling off. "
        + "For one that's still cooling off, add --number 1",
    )

    expect_refusal("restore acme --number 3", "tenant number 3 is named bolt")
    expect show_status().lines() == [
      "NUMBER  TENANT  STAGE                               PROMISED BY  PROGRESS",
      "1       acme    cooling until 2099-01-01T00:00:00Z  -            not counted yet",
      "2       acme    due                                 -            not counted yet",
      "3       bolt    cooling until 2099-01-01T00:00:00Z  -            not counted yet",
      "warning: a tenant is due, and no worker is running",
    ]

    expect gently("restore acme --number 1") == "acme is restored\n"
    expect read_file("srv/acme/who") == "tenant 1"
  })
}

test "restore is refused if the last of that name is deleted" with scenarios {
  with_empty_root(() => {
    plant(1, "acme", :cooling, future)
    plant(2, "acme", :cooling, future)
    plant(3, "acme", :deleted, past)
    expect_refusal(
      "restore acme",
      "the last tenant named acme to leave, number 3, is no longer cooling off. "
        + "For one that's still cooling off, add --number 1 or --number 2",
    )

    expect files_below("srv/acme") == 0
  })
}

test "restore is refused if a later tenant's terms are damaged" with scenarios {
  with_empty_root(() => {
    plant(1, "acme", :cooling, future)
    plant(2, "acme", :cooling, future)
    damage("srv/.gently/terms/2", :junk)
    outcome = run_command("srv restore acme")
    expect outcome.exit_code == 1 and outcome.stdout == "" and files_below("srv/acme") == 0
    expect outcome.stderr.contains("srv/.gently/terms/2 is damaged")
    expect outcome.stderr.ends_with("add --number 1\n")

    expect gently("restore acme --number 1") == "acme is restored\n"
    expect read_file("srv/acme/who") == "tenant 1"
  })
}

test "a restore that can't read the last owner's terms doesn't take an earlier owner"
    with scenarios {
  with_tenants(() => {
    retire_two_owners_of_acme()
    deny("srv/.gently/terms/2")
    outcome = run_command("srv restore acme")
    expect files_below("srv/acme") == 0
    expect outcome == CommandResult {
      exit_code: 1,
      stderr: "gently: tenant number 2 may be the last named acme to leave, and its terms can't be "
        + "read: \"srv/.gently/terms/2\": access is denied. "
        + "For one that's still cooling off, add --number 1\n",
    }
  })
}

test "restore isn't stopped by an earlier tenant, a restored one or one of another name"
    with scenarios {
  with_empty_root(() => {
    plant(1, "acme", :deleted, past)
    plant(2, "acme", :cooling, future)
    plant(3, "acme", :restored, past)
    plant(4, "bolt", :deleting, past)
    expect gently("restore acme") == "acme is restored\n"
    expect read_file("srv/acme/who") == "tenant 2"
  })
}

test "restore takes the numbered tenant or the last of that name, or moves nothing" (
  others: [Departure; 3],
) with scenarios {
  // Few drawn tenants can be restored, so there's always one that can.
  var departures = copy others[..]
  departures.insert(Sim.below(3), cooling_acme)
  check_restores(departures)
}

test "whatever became of a later tenant, restore is right about an earlier one" with scenarios {
  later = Departure {
    name: each(Name.all),
    place: each(Place.all),
    is_due: each(false, true),
    damage: each(none, :junk, :gone, :unreadable),
  }

  check_restores([cooling_acme, later])
}

test "whatever fails, a tenant is restored whole or not at all" with scenarios {
  with_tenants(() => {
    _ = gently("retire acme")
    check_all_or_nothing(each("srv restore acme", "srv restore acme --number 1"), reads: [
      "srv status",
    ])
  })
}

test "whichever file call fails, a restore takes the last owner or nobody" with scenarios {
  with_tenants(() => {
    retire_two_owners_of_acme()
    outcome = with_failing_call(() => run_command("srv restore acme"))
    expect has_acme_at("srv/.gently/cooling/1")
    if outcome.exit_code == 0 { expect read_file("srv/acme/new") == "second owner" }
    expect not outcome.stderr.contains("no tenant named acme")
  })
}

test "a restore that races the worker gets the whole tenant, or is refused" with scenarios {
  with_tenants(() => {
    _ = gently("retire acme --cool-off 5s")
    command = each("srv restore acme", "srv restore acme --number 1")
    (restore, _) = race(
      () => run_command(command),
      () => {
        wait(5s)
        _ = gently("run --until-idle")
      },
    )

    expect has_acme_at("srv/acme") == (restore.exit_code == 0)
    if restore.exit_code != 0 { expect files_below("srv/acme") == 0 }
  })
}

test "a worker that races a restore deletes the whole tenant, or none of it" with scenarios {
  with_tenants(() => {
    _ = gently("retire acme --cool-off 0s")
    (worker, restore) = race(
      () => run_command("srv run --until-idle"),
      () => {
        move_clock(-1h)  // So the worker may have found it due, and the restore doesn't.
        run_command("srv restore acme")
      },
    )

    expect worker.exit_code == 0 and worker.stderr == "" and left_of(1) == 0
    if restore?.exit_code == 0 {
      expect has_acme_at("srv/acme")
    } else {
      expect files_below("srv/acme") == 0
    }
  })
}

test "a restore doesn't fall back to an earlier owner when the worker takes the last"
    with scenarios {
  with_tenants(() => {
    _ = gently("retire acme")
    retire_new("acme", 20, "--cool-off 5s")
    budget = each(1, 500)  // So the last owner is half deleted, or gone.
    (restore, _) = race(
      () => run_command("srv restore acme"),
      () => {
        _ = start_command("srv run --budget {budget}")
        wait(10s)
      },
    )

    expect has_acme_at("srv/.gently/cooling/1")
    expect files_below("srv/acme") == if restore.exit_code == 0 { 20 } else { 0 }
    if restore.exit_code != 0 {
      expect restore.exit_code == 1 and restore.stderr.ends_with("add --number 1\n")
    }
  })
}

test "a restore takes the last owner, even if that one comes back and leaves meanwhile"
    with scenarios {
  with_tenants(() => {
    retire_two_owners_of_acme()
    (_, others) = race(
      () => run_command("srv restore acme"),
      () => {
        ["restore", "retire"].map(command => {
          other = start_command("srv {command} acme")
          wait(1s)
          other
        })
      },
    )

    for other in others else [] { expect other.wait_for_exit(1m) is not none }
    expect has_acme_at("srv/.gently/cooling/1")
  })
}
