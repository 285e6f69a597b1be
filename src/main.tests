// These tests run the real main on a simulated machine, whose clock starts at 2027-03-01T09:00:00Z.
import file_details
import io
import sim
import server/scenarios {
  CommandResult, HostProcess, check_all_or_nothing, check_concurrent, main_host, move_clock,
  power_loss, read_file, run_command, start_command, wait, write_file,
}
import ./scenarios/helpers/commands {
  cut_power, expect_refusal, expect_too_late, forget_all, gently, show_status, stop,
}
import ./scenarios/helpers/departures {
  Choices, Choosing, Departure, Name, check_choices, cooling_acme, number_to_restore, numbers_where,
  plant_all,
}
import ./scenarios/helpers/disk {
  Damage, all_files, allow_everything, damage, deny, end_stall, first_tenant, has_acme_at, left_of,
  lose_unsynced, saved_snapshot, stall, write_huge_file,
}
import ./scenarios/helpers/interruptions { kill_midway, race }
import ./scenarios/helpers/tenants {
  Place, future, past, plant, plant_hold, retire_new, retire_stuck,
}

pub fn with_tenants(scene: fn()) {
  files: [(Str, [u8])] = [
    ("srv/acme/a", "one"),
    ("srv/acme/docs/b", "two"),
    ("srv/bolt/c", "three"),
    ("srv/notes", "not a tenant"),
  ]

  scenarios.run(main, autostart: false, files: files, scene)
}

pub fn with_empty_root(scene: fn()) { scenarios.run(main, autostart: false, scene) }

table Concurrent | arguments: Str {
  retire_acme    | "srv retire acme"
  retire_bolt    | "srv retire bolt"
  restore_bolt   | "srv restore bolt"
  restore_first  | "srv restore bolt --number 1"
  hold_bolt      | "srv hold bolt audit"
  release_bolt   | "srv release bolt audit"
  promise_bolt   | "srv promise bolt 2099-01-01"
  status         | "srv status"
}

test "two commands at once act as if one ran after the other" with scenarios {
  set_time_limit(120s)
  sim.set_max_delay(0ms)  // The commands print the time, so every order has to take as long.
  first = each(Concurrent.all)
  second = each(Concurrent.all)
  with_tenants(() => {
    if each(none, "", "--hold audit") is some(hold) { _ = gently("retire bolt {hold}") }
    check_concurrent(first.arguments, second.arguments, reads: ["srv status"])
  })
}

fn is_remaining_acme(one: Departure) -> Bool {
  one.name == :acme and one.damage is none and one.place is :cooling | :deleting
}

fn is_acme_alone(departures: [Departure]) -> Bool {
  departed = departures.filter(one => one.place != :restored)
  departed.all(one => one.damage is none) and departed.count(one => one.name == :acme) == 1
}

fn check_command(departures: [Departure], command: Choosing) {
  by_number = numbers_where(departures, is_remaining_acme)
  choices = Choices {
    by_name: if is_acme_alone(departures) { by_number.first() } else { none },
    by_number,
  }

  check_choices(
    departures,
    are_held: true,
    command.arguments,
    choices,
    (number, outcome, changed) => {
      expect outcome.exit_code == 0 and changed == ["srv/.gently/{command.folder}/{number}"]
    },
  )
}

test "a command takes the numbered tenant or the only one of that name, or changes nothing" (
  departures: [Departure; 3],
  command: Choosing,
) with scenarios {
  check_command(departures, command)
}

test "whatever became of another tenant, a command is right about one that's cooling off"
    with scenarios {
  other = Departure {
    name: each(Name.all),
    place: each(Place.all),
    is_due: true,
    damage: each(none, :junk, :gone, :unreadable),
  }

  check_command(each([cooling_acme, other], [other, cooling_acme]), each(Choosing.all))
}

test "a command that can't choose a tenant says why" with scenarios {
  with_empty_root(() => {
    plant(1, "acme", :deleted, past)
    plant(2, "acme", :deleting, past)
    plant(3, "bolt", :restored, future)
    plant(4, "cog", :deleted, past)
    expect_refusal(
      "promise acme none",
      "more than one departed tenant is named acme. For one that's not deleted, add --number 2",
    )

    expect_refusal("promise bolt none", "no departed tenant is named bolt")
    expect_refusal("promise bolt none --number 3", "tenant number 3 is no longer in the trash")
    expect_refusal("promise bolt none --number 2", "tenant number 2 is named acme")
    expect_refusal("promise cog none", "tenant number 4 has been deleted")
  })
}

test "a tenant that's retired on hold is neither counted, moved nor deleted" with scenarios {
  with_tenants(() => {
    worker = start_command("srv run --report-every 1s")
    expect gently("retire acme --cool-off 0s --hold case-17")
      == "acme is retired, and can be restored until 2027-03-01T09:00:00Z\nacme is on hold\n"
    _ = gently("retire bolt --cool-off 0s")
    wait(1m)
    stop(worker, is_killed: each(false, true))
    expect not worker.stdout().contains("acme") and worker.stderr() == ""

    expect gently("run --until-idle") == "" and show_status().contains("not counted yet")
    expect has_acme_at("srv/.gently/cooling/1") and left_of(2) == 0
  })
}

test "a tenant that's retired with two holds is kept when one is released" with scenarios {
  with_tenants(() => {
    expect gently("retire acme --cool-off 0s --hold lawsuit --hold audit")
      == "acme is retired, and can be restored until 2027-03-01T09:00:00Z\nacme is on hold\n"
    answer = gently("release acme audit")
    _ = gently("run --until-idle")
    expect has_acme_at("srv/.gently/cooling/1") and answer == "acme is still on hold\n"
  })
}

test "a later option doesn't hide an earlier one" with scenarios {
  with_tenants(() => {
    (options, blamed) = each(
      ("--cool-off 30d --cool-off 0s", "--cool-off"),
      ("--hold law_suit --hold audit", "--hold"),
    )

    outcome = run_command("srv retire acme {options}")
    expect outcome.exit_code == 2 and outcome.stdout == "" and outcome.stderr.contains(blamed)
    expect show_status() == "No tenant has been retired.\n"
  })
}

type Matter = audit | lawsuit | tax
type HoldCommand = hold | release

fn shown_holds() -> List<Text> {
  show_status().lines().filter_map(line => copy try line.strip_prefix("hold: 1 acme: "))
}

fn expect_holds(standing: Set<Matter>) {
  expect shown_holds()
    == Matter.all.filter(matter => standing.has(matter)).map(matter => "{matter.name}")
}

test "every hold that a command was given stands until it's released" (
  given: List<Matter>,
  later: [(HoldCommand, Matter); 4],
) with scenarios {
  with_tenants(() => {
    options = given.map(matter => "--hold {matter.name}").join(" ")
    printed = gently("retire acme --cool-off 0s {options}")
    expect printed.count("acme is on hold") == min(given.size, 1)

    var standing = Set.of(given)
    expect_holds(standing)
    for (command, matter) in later {
      if command is :hold { _ = standing.add(matter) }
      is_accepted = command is :hold or standing.swap_remove(matter)
      expect (run_command("srv {command.name} acme {matter.name}").exit_code == 0) == is_accepted
      expect_holds(standing)
    }

    _ = gently("run --until-idle")
    expect left_of(1) == if standing.is_empty() { 0 } else { 2 }
  })
}

test "any option but --hold is refused if it's given twice, and nothing is done" with scenarios {
  (command, option, value) = each(
    ("retire bolt", "--cool-off", "1h"),
    ("retire bolt", "--promise", "2099-01-01"),
    ("restore acme", "--number", "1"),
    ("hold acme lawsuit", "--number", "1"),
    ("release acme audit", "--number", "1"),
    ("promise acme 2099-01-01", "--number", "1"),
    ("run --until-idle", "--budget", "5"),
    ("run --until-idle", "--interval", "2s"),
    ("run --until-idle", "--step-kib", "8"),
    ("run --until-idle", "--slow-probe", "1s"),
    ("run --until-idle", "--report-every", "1s"),
    ("run", "--until-idle", ""),
  )

  with_tenants(() => {
    _ = gently("retire acme --hold audit")
    before = all_files()
    outcome = run_command("srv {command} {option} {value} {option} {value}")
    expect outcome.exit_code == 2 and outcome.stderr.contains("{option} was given twice")
    expect outcome.stdout == "" and all_files() == before
  })
}

test "a tenant isn't retired with a label that's wrong" with scenarios {
  with_tenants(() => {
    label = each("", "-a", "a_b", "é", "x".repeat(65))
    expect run_command("srv retire acme --hold={label}").exit_code == 2 and has_acme_at("srv/acme")
  })
}

test "whatever fails, a tenant that's retired on hold is never in the trash without it"
    with scenarios {
  with_tenants(() => {
    _ = simulate(() => run_command("srv retire acme --cool-off 0s --hold case-17"))
    power_loss()
    expect gently("run --until-idle") == ""
    expect has_acme_at("srv/acme") != has_acme_at("srv/.gently/cooling/1")
  })
}

test "a worker never sees a tenant that's retired on hold without its hold" with scenarios {
  with_tenants(() => {
    _ = race(
      () => gently("retire acme --cool-off 0s --hold case-17"),
      () => gently("run --until-idle"),
    )

    expect has_acme_at("srv/.gently/cooling/1")
  })
}

// Leaves the first tenant's holds unreadable, in each way.
fn damage_holds() {
  match each("", "junk", "\{}", `{"labels":["a b"],"releases":0}`, "denied") {
    "denied" => deny("srv/.gently/holds/1")
    contents => write_file("srv/.gently/holds/1", contents)
  }
}

test "a tenant whose holds can't be read is kept and reported once, and stops no other deletion"
    with scenarios {
  with_tenants(() => {
    _ = gently("retire acme --cool-off 0s --hold case-17")
    retire_new("big", 5)
    damage_holds()
    outcome = run_command("srv run --budget 1 --until-idle")
    expect outcome.exit_code == 0 and outcome.stderr.lines().size == 1
    expect outcome.stderr.contains("acme is treated as held, since its holds can't be read")
    expect has_acme_at("srv/.gently/cooling/1") and left_of(2) == 0
  })
}

test "status shows a hold, which isn't work that a worker is missing" with scenarios {
  with_tenants(() => {
    _ = gently("retire acme --cool-off 1h --hold Z")
    _ = gently("retire bolt --cool-off 0s --hold A")
    expect show_status().lines() == [
      "NUMBER  TENANT  STAGE                                     PROMISED BY  PROGRESS",
      "1       acme    cooling until 2027-03-01T10:00:00Z, held  -            not counted yet",
      "2       bolt    due, held                                 -            not counted yet",
      "hold: 1 acme: Z",
      "hold: 2 bolt: A",
    ]
  })
}

test "status reports holds that it can't read, and shows the tenant as held" with scenarios {
  with_tenants(() => {
    _ = gently("retire acme --cool-off 0s --hold case-17")
    damage_holds()
    _ = gently("promise acme 2099-01-01")
    outcome = run_command("srv status")
    expect outcome.exit_code == 1 and outcome.stderr.contains("srv/.gently/holds/1")
    expect outcome.stdout.contains("due, held") and outcome.stdout.ends_with("it's on hold\n")
  })
}

test "tenants that are due or being deleted can be held, released and promised anew"
    with scenarios {
  with_empty_root(() => {
    plant(1, "acme", :deleted, past)
    plant(2, "acme", :cooling, past)
    plant(3, "bolt", :deleting, past)
    _ = gently("promise acme 2098-01-31 --number 2")
    expect_refusal(
      "hold acme case-17",
      "more than one departed tenant is named acme. For one that's not deleted, add --number 2",
    )

    expect gently("hold acme case-17 --number 2") == "acme is on hold\n"
    expect gently("hold bolt case-17") == "bolt is on hold, but its deletion had begun\n"
    expect gently("hold bolt audit") == "bolt is on hold, but its deletion had begun\n"
    expect show_status().lines() == [
      "NUMBER  TENANT  STAGE                            PROMISED BY           PROGRESS",
      "1       acme    deleted at 2026-06-08T00:10:00Z  -                     removed 2 entries, 4.0 KiB",
      "2       acme    due, held                        2098-01-31T23:59:59Z  not counted yet",
      "3       bolt    deleting, held                   -                     not counted yet",
      "hold: 2 acme: case-17",
      "hold: 3 bolt: audit",
      "hold: 3 bolt: case-17",
      "warning: acme is promised by 2098-01-31T23:59:59Z, which looks out of reach: it's on hold",
    ]

    outcome = run_command("srv run --until-idle --interval 10ms")
    expect outcome.exit_code == 0 and outcome.stdout == "" and left_of(2) == 1 and left_of(3) == 1
    expect gently("release bolt case-17") == "bolt is still on hold\n"
    expect gently("promise acme 2099-06-30 --number 2")
      == "acme is promised by 2099-06-30T23:59:59Z\n"
  })
}

test "a tenant is kept until its last hold is released, and repeating one changes nothing"
    with scenarios {
  with_tenants(() => {
    _ = gently("retire acme --cool-off 0s")
    expect_refusal("release acme a", "acme has no hold named a")
    for command in ["hold acme a_b", "release acme a_b", "hold acme -3", "hold acme"] {
      expect run_command("srv {command}").exit_code == 2
    }

    for label in ["a", "B", "9", "a", "10"] { _ = gently("hold acme {label}") }
    expect shown_holds() == ["10", "9", "B", "a"]
    expect_refusal("release acme A", "acme has no hold named A")

    _ = start_command("srv run")
    for label in ["a", "9", "10"] {
      expect gently("release acme {label}") == "acme is still on hold\n"
      expect_refusal("release acme {label}", "acme has no hold named {label}")
      wait(5s)
    }

    expect has_acme_at("srv/.gently/cooling/1")
    expect gently("release acme B") == "acme is released\n"
    wait(2s)
    expect left_of(1) == 0
  })
}

test "holds that can't be read are never overwritten" with scenarios {
  with_tenants(() => {
    _ = gently("retire acme --hold case-17")
    damage_holds()
    before = read_file("srv/.gently/holds/1")
    expect run_command("srv {each("hold", "release")} acme case-17").exit_code == 1
    expect read_file("srv/.gently/holds/1") == before
  })
}

test "whatever fails, a hold is placed completely or not at all" with scenarios {
  with_tenants(() => {
    _ = gently("retire acme {each("", "--hold case-17")}")
    check_all_or_nothing("srv hold acme audit", reads: ["srv status"])
  })
}

test "whatever fails, a release lifts that hold or none" with scenarios {
  with_tenants(() => {
    _ = gently("retire acme --hold case-17")
    _ = gently("hold acme audit")
    check_all_or_nothing("srv release acme audit", reads: ["srv status"])
  })
}

// The worker has to move it, unlock a folder, cut a file and remove four entries.
fn retire_varied() {
  write_huge_file("srv/big/huge", 3 * 4096)
  write_file("srv/big/locked/small", "x")
  main_host().edit_disk(disk => {
    with Fs, Disk, FileInfo, FileControl = edit disk {
      file_details.set_metadata(io.Folder.open_to_edit("srv"), "big/locked", mode: 0o500)
    }
  })

  _ = gently("retire big --cool-off 0s")
}

const varied_run = "srv run --budget 1000 --step-kib 4 --until-idle"

test "wherever the worker is, nothing changes once a hold has succeeded" with scenarios {
  set_time_limit(120s)
  with_empty_root(() => {
    retire_varied()
    whole = first_tenant()
    (worker, holding) = race(
      () => run_command(varied_run),
      () => {
        hold = start_command("srv hold big case-17")
        (hold, hold.wait_for_exit(1s) is not none, first_tenant())
      },
    )

    (hold, had_answered, at_pause) = holding else return
    expect worker.exit_code == 0 and worker.stderr == ""
    if hold.wait_for_exit(1s) != 0 {
      expect hold.stderr() == "gently: tenant number 1 has been deleted\n"
      expect first_tenant().is_empty() and at_pause.size <= 1
      return
    }

    // If it had to wait, that was for one turn, which changes one entry or moves the whole tenant.
    held = first_tenant()
    if had_answered { expect held == at_pause }
    if at_pause != whole {
      expect at_pause.count((path, entry) => held.get(path) != entry) <= 1
    }

    expect (hold.stdout() == "big is on hold\n") == (held == whole)
    expect gently("run --until-idle") == "" and first_tenant() == held

    _ = gently("release big case-17")
    expect gently("run --until-idle").contains("big is deleted")
  })
}

test "wherever a hold is when the worker begins, it's right about whether the tenant is whole"
    with scenarios {
  with_empty_root(() => {
    retire_new("big", 20)
    budget = each(1, 500)  // So the tenant is half deleted, or gone.
    (hold, _) = race(
      () => run_command("srv hold big case-17"),
      () => {
        _ = start_command("srv run --budget {budget}")
        wait(10s)
      },
    )

    left = left_of(1)
    expect hold.stdout == match left {
      20 => "big is on hold\n"
      0 => ""
      else => "big is on hold, but its deletion had begun\n"
    }

    wait(1m)
    expect left_of(1) == left and hold.exit_code == if left == 0 { 1 } else { 0 }
  })
}

test "a hold doesn't wait for another tenant's turn, or for the worker's rest" with scenarios {
  with_empty_root(() => {
    retire_new("big", 20)
    retire_new("hung", 20)
    _ = start_command("srv run --budget 4 --interval 1h")
    wait(2h + 1m)
    if each(false, true) {
      stall("srv/.gently/deleting/2")
      wait(1h)
    }

    expect start_command("srv hold big case-17").wait_for_exit(2s) == 0
    end_stall()
  })
}

test "a hold that waits for a turn stops no restore" with scenarios {
  with_tenants(() => {
    retire_new("hung", 20)
    _ = gently("retire acme")
    _ = start_command("srv run --budget 2")
    wait(3s + 500ms)
    stall("srv/.gently/deleting/1")
    wait(2s)
    hold = start_command("srv hold hung case-17")
    wait(1s)
    expect start_command("srv restore acme").wait_for_exit(1s) == 0 and hold.exit_code() is none

    end_stall()
    expect hold.wait_for_exit(1s) == 0
  })
}

test "a hold outlasts a kill and a power cut" with scenarios {
  with_empty_root(() => {
    retire_new("big", 20)
    worker = start_command("srv run --budget 4")
    wait(each(500ms, 3s + 500ms))
    is_whole = gently("hold big case-17") == "big is on hold\n"
    left = left_of(1)
    cut_power(worker, each(0..12))
    expect left_of(1) >= left and (left == 20) == is_whole

    held = first_tenant()
    expect gently("run --until-idle") == "" and first_tenant() == held
  })
}

test "whatever fails, a worker changes nothing of a held tenant" with scenarios {
  with_empty_root(() => {
    plant(1, "acme", each(:cooling, :deleting), past)
    _ = gently("hold acme case-17")
    retire_new("other", 1)
    held = first_tenant()
    _ = simulate(() => run_command("srv run --until-idle"))
    expect first_tenant() == held and left_of(1) == 1
  })
}

test "a power cut never brings back a hold on a tenant that has been half deleted since"
    with scenarios {
  with_empty_root(() => {
    retire_new("big", 20)
    worker = start_command("srv run --budget 4 --interval 10s")
    wait(each(5s, 25s))
    _ = gently("hold big case-17")
    wait(each(0s, 10s))  // So the worker has seen the hold, or never will.
    left = left_of(1)
    _ = kill_midway("release big case-17")
    wait(30s)
    was_released = left_of(1) < left
    expect show_status().contains("held") != was_released
    cut_power(worker, 0)
    expect show_status().contains("held") != was_released
  })
}

test "the others share a held tenant's turns, and it comes back with its progress" with scenarios {
  sim.set_max_delay(0ms)  // It counts batches by the clock, so they mustn't take any time.
  with_empty_root(() => {
    for name in ["held", "one", "two"] { retire_new(name, 150) }
    worker = start_command("srv run --budget 6 --report-every 1s")
    wait(10s + 500ms)
    _ = gently("hold held case-17")
    printed = worker.stdout().size
    before = [1, 2, 3].map(id => left_of(id))
    wait(10s)
    expect [1, 2, 3].map(id => left_of(id)) == [before[0], before[1] - 30, before[2] - 30]
    expect not worker.stdout()[printed..].contains("held") and worker.stderr() == ""

    row = show_status().lines()[1]
    expect row.contains("removed {150 - before[0]} entries") and not row.contains("expected")

    _ = gently("release held case-17")
    wait(5s)
    expect [1, 2, 3].map(id => left_of(id)) == [before[0] - 10, before[1] - 40, before[2] - 40]
    wait(2m)
    expect worker.stdout().contains("held is deleted: 151 entries")
  })
}

test "a worker that's stopped before its next look reports no progress of a held tenant"
    with scenarios {
  with_empty_root(() => {
    retire_new("big", 20, "--cool-off 0s --promise 2099-01-01")
    worker = start_command("srv run --budget 1 --interval 1h")
    wait(2h + 1m)
    _ = gently("hold big case-17")
    printed = worker.stdout()
    stop(worker, is_killed: false)
    expect worker.stdout() == printed and worker.stderr().ends_with("it's on hold\n")
  })
}

test "a stuck tenant that's held doesn't fail --until-idle, until it's released" with scenarios {
  with_empty_root(() => {
    retire_stuck(1, 3)
    expect run_command("srv run --until-idle").exit_code == 1
    _ = gently("hold stuck1 case-17")
    expect gently("run --until-idle") == ""
    _ = gently("release stuck1 case-17")
    expect run_command("srv run --until-idle").exit_code == 1
  })
}

test "a restore ends a tenant's holds and names them, and the name's next owner has none"
    with scenarios {
  with_tenants(() => {
    _ = gently("retire acme --hold case-17")
    for command in ["hold acme audit", "hold acme old", "release acme old"] { _ = gently(command) }
    expect run_command("srv restore acme {each("", "--number 1")}") == CommandResult {
      exit_code: 0,
      stdout: "acme is restored\n",
      stderr: "gently: warning: the hold audit on acme has ended\n"
        + "gently: warning: the hold case-17 on acme has ended\n",
    }

    expect has_acme_at("srv/acme")
    if each(false, true) { damage("srv/.gently/terms/1", :gone) }
    _ = gently("retire acme --cool-off 0s")
    expect not show_status().contains("hold")
    expect gently("run --until-idle").contains("acme is deleted")
  })
}

test "a hold neither lengthens nor shortens the cooling-off period" with scenarios {
  with_tenants(() => {
    _ = gently("retire acme --cool-off 1h --hold case-17")
    _ = gently("retire bolt --cool-off 1h --hold case-17")
    _ = gently("release bolt case-17")
    move_clock(59m)
    _ = gently("run --until-idle")
    _ = gently("restore bolt")
    move_clock(1m)
    expect_too_late("acme", 1)
    expect show_status().ends_with("\nhold: 1 acme: case-17\n")
  })
}

test "holds that can't be read stop no restore" with scenarios {
  with_tenants(() => {
    _ = gently("retire acme --hold case-17")
    if each(false, true) { damage_holds() } else { deny("srv/.gently/holds") }
    outcome = run_command("srv restore acme {each("", "--number 1")}")
    expect outcome.exit_code == 0 and has_acme_at("srv/acme")
    expect outcome.stderr.contains("any holds on acme have ended, and they can't be read")
  })
}

const nobody_forgotten = "No tenant was forgotten.\n"

test "forget takes the tenants that were deleted by then, and the others keep their numbers"
    with scenarios {
  with_empty_root(() => {
    plant(1, "acme", :deleted, "2026-01-08T00:00:00Z", deleted_at: "2026-03-31T23:59:59.750Z")
    plant(2, "bolt", :deleted, "2026-01-08T00:00:00Z", deleted_at: "2026-01-09T00:10:00Z")
    plant(3, "cog", :deleted, "2026-01-08T00:00:00Z", deleted_at: "2026-04-01T00:00:00Z")
    plant(4, "acme", :cooling, "2026-02-08T00:00:00Z")
    plant(5, "dot", :deleting, "2026-02-09T00:00:00Z")
    expect gently("forget 2026-01-09T00:09:59Z") == nobody_forgotten
    expect gently("forget 2026-03-31")
      == "acme, number 1, is forgotten\nbolt, number 2, is forgotten\n"
    expect gently("hold acme audit") == "acme is on hold\n"
    expect show_status().lines() == [
      "NUMBER  TENANT  STAGE                            PROMISED BY  PROGRESS",
      "3       cog     deleted at 2026-04-01T00:00:00Z  -            removed 2 entries, 4.0 KiB",
      "4       acme    due, held                        -            not counted yet",
      "5       dot     deleting                         -            not counted yet",
      "hold: 4 acme: audit",
      "warning: a tenant is due, and no worker is running",
    ]

    for wrong in ["none", "soon", "2026-02-30", "", "2099-01-01 --number 3"] {
      outcome = run_command("srv forget {wrong}")
      expect outcome.exit_code == 2 and outcome.stdout == ""
    }

    expect gently(forget_all) == "cog, number 3, is forgotten\n"
    for command in ["hold cog audit", "release cog audit", "promise cog none", "restore cog"] {
      expect_refusal("{command} --number 3", "there's no tenant number 3, or its terms are gone")
    }
  })
}

test "once everyone is forgotten the trash looks empty, but no number is used again"
    with scenarios {
  with_tenants(() => {
    expect gently(forget_all) == nobody_forgotten

    // Ten is the first number that sorts before another as text.
    for number in 1..=10 { retire_new("old{number}", 1) }
    _ = gently("run --until-idle")
    expect gently(forget_all)
      == List.filled_by(10, at => "old{at + 1}, number {at + 1}, is forgotten\n").join("")
    expect show_status() == "No tenant has been retired.\n"
    expect gently(forget_all) == nobody_forgotten

    _ = gently("retire acme")
    expect has_acme_at("srv/.gently/cooling/11")
  })
}

test "a deleted tenant whose terms or receipt can't be read is reported and kept" with scenarios {
  with_empty_root(() => {
    plant(1, "acme", :deleted, past)
    plant_hold(1)
    damaged = "srv/.gently/{each("terms", "deleted")}/1"
    how = each(Damage.all)
    if how is :gone and damaged.contains("deleted") { return }  // It then counts as restored.
    damage(damaged, how)
    var expected = all_files()
    expected["srv/.gently/forgotten/2"] = []

    plant(2, "bolt", :deleted, past)
    for printed in ["bolt, number 2, is forgotten\n", nobody_forgotten] {
      outcome = run_command("srv forget 2026-12-31")
      expect outcome.exit_code == 1 and outcome.stdout == printed
      expect outcome.stderr.contains(damaged) and all_files() == expected
    }
  })
}

test "a tenant that has a receipt isn't forgotten while its folder is still there" with scenarios {
  with_empty_root(() => {
    plant(1, "acme", :deleted, past)
    plant(1, "acme", each(:cooling, :deleting), past)
    before = all_files()
    expect gently(forget_all) == nobody_forgotten and all_files() == before
  })
}

test "a file that can't be removed holds up no other tenant, and goes in a later run"
    with scenarios {
  with_empty_root(() => {
    plant(1, "acme", :deleted, past)
    plant(2, "bolt", :deleted, past)
    plant_hold(1)
    deny("srv/.gently/holds/1")
    outcome = run_command("srv {forget_all}")
    expect outcome.exit_code == 1 and outcome.stdout == "bolt, number 2, is forgotten\n"
    expect outcome.stderr.contains("srv/.gently/holds/1")

    allow_everything()
    expect gently("forget 2000-01-01") == "acme, number 1, is forgotten\n"
    expect all_files().all((_, contents) => contents.is_empty())
  })
}

test "forget removes all that's saved of the deleted tenants that it can read, and nothing else" (
  departures: [Departure; 4],
) with scenarios {
  with_empty_root(() => {
    plant_all(departures, are_held: true)
    var kept = all_files(), printed = ""
    for at, one in departures {
      if one.place != :deleted or one.damage is not none { continue }
      kept.retain((path, _) => not path.ends_with("/{at + 1}"))
      printed.add("{one.name.name}, number {at + 1}, is forgotten\n")
    }

    outcome = run_command("srv {forget_all}")
    has_damage = departures.any(one => one.place == :deleted and one.damage is not none)
    expect outcome.exit_code == if has_damage { 1 } else { 0 }
    expect outcome.stdout == if printed == "" { nobody_forgotten } else { printed }

    var left = all_files()
    left.retain((_, contents) => not contents.is_empty())
    expect left == kept
  })
}

test "forgetting the last tenant of a name doesn't let a restore take an earlier one"
    with scenarios {
  with_empty_root(() => {
    plant(1, "acme", :cooling, future)
    plant(2, "acme", :deleted, past)
    plant(3, "acme", :cooling, future)
    plant(4, "acme", :deleted, past)
    _ = gently(forget_all)
    refusal = "a tenant that has been forgotten may be the last named acme to leave. "
      + "For one that's still cooling off, add --number 1"
    expect_refusal("restore acme", "{refusal} or --number 3")
    _ = gently("restore acme --number 3")
    expect_refusal("restore acme", refusal)

    _ = gently("retire acme")
    _ = gently("restore acme")
    expect read_file("srv/acme/who") == "tenant 3"
  })
}

test "forget doesn't change whom a restore takes" with scenarios {
  departures = List.filled_by(4, _ => {
    Departure { ..cooling_acme, name: each(Name.all), place: each(:cooling, :deleted) }
  })

  with_empty_root(() => {
    plant_all(departures)
    _ = gently(forget_all)
    _ = run_command("srv restore acme")
    expect read_file("srv/acme/who") == number_to_restore(departures).map(id => "tenant {id}")
  })
}

test "a tenant whose name was unreadable when a later one was forgotten is only restored by number"
    with scenarios {
  with_empty_root(() => {
    plant(1, "acme", :cooling, future)
    plant(2, "acme", :deleted, past)
    plant(3, "bolt", :cooling, future)
    for id in [1, 3] { deny("srv/.gently/terms/{id}") }
    expect gently(forget_all) == "acme, number 2, is forgotten\n"

    allow_everything()
    _ = gently("restore bolt")
    if each(false, true) {
      for flag in ["superseded/1", "forgotten"] { deny("srv/.gently/{flag}") }
    }

    expect run_command("srv restore acme").exit_code == 1
    _ = gently("restore acme --number 1")
  })
}

test "only its number is left of a tenant that's forgotten after a later one of its name"
    with scenarios {
  with_empty_root(() => {
    plant(1, "acme", :cooling, past)
    plant(2, "acme", :deleted, past)
    for command in [forget_all, "run --until-idle", forget_all] { _ = gently(command) }
    expect all_files().keys().filter(path => path.ends_with("/1")) == ["srv/.gently/forgotten/1"]
  })
}

test "forget and another command at once act as if one ran after the other" with scenarios {
  set_time_limit(120s)
  sim.set_max_delay(0ms)  // The commands print the time, so every order has to take as long.
  other = each(Concurrent.all.map(command => Text(command.arguments)) + ["srv {forget_all}"])
  with_tenants(() => {
    _ = gently("retire bolt --hold audit")
    plant(2, each("bolt", "cog"), :deleted, past)
    (first, second) = each((other, "srv {forget_all}"), ("srv {forget_all}", other))
    check_concurrent(first, second, reads: ["srv status"])
  })
}

test "a hold never calls a tenant whole that's deleted and forgotten meanwhile" with scenarios {
  with_empty_root(() => {
    plant(1, "acme", :deleting, past)
    (hold, _) = race(
      () => run_command("srv hold acme case-17"),
      () => {
        // This stands for a last turn that had begun before the hold, since a pause stops a worker
        // too.
        plant(1, "acme", :deleted, past)
        main_host().edit_disk(disk => {
          _ = disk.files.swap_remove("srv/.gently/deleting/1/who")
          _ = disk.folders.swap_remove("srv/.gently/deleting/1")
        })

        _ = start_command("srv {forget_all}")
        wait(1s)
      },
    )

    if hold.exit_code == 0 {
      expect hold.stdout == "acme is on hold, but its deletion had begun\n"
    } else {
      expect hold.exit_code == 1 and hold.stdout == ""
    }
  })
}

test "a command that chose a tenant before its deletion saves nothing of it after it's forgotten"
    with scenarios {
  with_empty_root(() => {
    retire_new("acme", 1)
    command = each(Choosing.promise, Choosing.hold)
    (_, started) = race(
      () => run_command("srv {command.arguments}"),
      () => {
        _ = gently("run --until-idle")
        forget = start_command("srv {forget_all}")
        wait(1s)
        forget
      },
    )

    forget = started else return
    expect forget.wait_for_exit(1s) == 0
    if left_of(1) == 1 { return }  // The hold came in time.
    expect read_file("srv/.gently/terms/1") is none and read_file("srv/.gently/holds/1") is none
  })
}

test "forget doesn't wait for a worker's turn, or disturb the worker" with scenarios {
  with_empty_root(() => {
    retire_new("hung", 20)
    retire_new("acme", 1)
    worker = start_command("srv run --budget 2 --until-idle")
    wait(4s + 500ms)
    stall("srv/.gently/deleting/1")
    wait(2s)
    forget = start_command("srv {forget_all}")
    expect forget.wait_for_exit(1s) == 0 and forget.stdout() == "acme, number 2, is forgotten\n"

    end_stall()
    expect worker.wait_for_exit(1m) == 0 and worker.stderr() == ""
    expect show_status().contains("hung    deleted at")
  })
}

fn files_with_details() -> List<Text> {
  all_files()
    .filter_map((path, contents) => if contents.is_empty() { none } else { copy path })
    .sorted()
}

test "whatever fails, a tenant is forgotten or not at all, and a second run finishes the job"
    with scenarios {
  with_empty_root(() => {
    plant(1, "acme", :deleted, past)
    plant_hold(1)
    check_all_or_nothing("srv {forget_all}", reads: ["srv status"])
  })
}

test "wherever forget is cut short, no number is reused and no earlier tenant is restored"
    with scenarios {
  set_time_limit(120s)
  with_empty_root(() => {
    plant(1, "acme", :cooling, future)
    for id in [2, 3] {
      plant(id, "acme", :deleted, past)
      plant_hold(id)
    }

    operation = kill_midway(forget_all) else return
    if each(none, 0, operation) is some(seed) { lose_unsynced(seed) }

    expect run_command("srv restore acme").exit_code == 1
    retire_new("new", 1)
    expect show_status().contains("\n4       new ")

    _ = gently(forget_all)
    power_loss()
    kept = ["cooling/1/who", "cooling/4/0", "terms/1", "terms/4"]
    expect files_with_details() == kept.map(path => "srv/.gently/{path}")
  })
}

test "a power cut never brings back the folder of a tenant that has been forgotten" with scenarios {
  with_empty_root(() => {
    retire_new("acme", 1)
    if kill_midway("run --until-idle") is none { return }
    is_forgotten = gently(forget_all) != nobody_forgotten
    lose_unsynced(0)
    expect show_status().contains("acme") != is_forgotten
  })
}

test "forget removes what a killed save left of a tenant" with scenarios {
  with_empty_root(() => {
    retire_new("acme", 1)
    if kill_midway(each(Choosing.promise, Choosing.hold).arguments) is none { return }
    _ = run_command("srv release acme new")
    _ = gently("run --until-idle")
    expect gently(forget_all) == "acme, number 1, is forgotten\n"
    expect files_with_details() == ["srv/.gently/probe", "srv/.gently/progress"]
  })
}

// The worker has deleted the first tenant since it last saved its progress, and is still busy.
fn start_with_stale_progress() -> HostProcess {
  retire_new("acme", 5)
  retire_new("big", 50)
  worker = start_command("srv run --budget 2")
  wait(8s + 500ms)
  expect worker.stdout().contains("acme is deleted") and saved_snapshot().tenants.has(1)
  worker
}

test "a forgotten tenant's totals go from the saved progress, and the others' stay" with scenarios {
  with_empty_root(() => {
    worker = start_with_stale_progress()
    if each(false, true) { stop(worker, is_killed: true) }
    var expected = saved_snapshot()
    _ = expected.tenants.swap_remove(1)
    _ = gently(forget_all)
    expect saved_snapshot() == expected
    wait(10s)
    expect saved_snapshot().tenants.keys() == [2] and worker.stderr() == ""
  })
}

test "whatever fails, a forget that succeeds has taken the totals out of the progress for good"
    with scenarios {
  with_empty_root(() => {
    stop(start_with_stale_progress(), is_killed: true)
    if simulate(() => run_command("srv {forget_all}")).exit_code != 0 { _ = gently(forget_all) }
    power_loss()
    expect saved_snapshot().tenants.keys() == [2]
  })
}

test "forget never undoes a worker's save, or holds up its turns" with scenarios {
  set_time_limit(120s)
  with_empty_root(() => {
    stop(start_with_stale_progress(), is_killed: true)
    (forget, workers_save) = race(
      () => run_command("srv {forget_all}"),
      () => {
        expect run_command("srv run --until-idle").exit_code == 0 and left_of(2) == 0
        copy saved_snapshot().tenants.get(2)
      },
    )

    expect forget.exit_code == 0 and not saved_snapshot().tenants.has(1)
    if workers_save is some(saved) { expect saved_snapshot().tenants.get(2) == saved }
  })
}

test "damaged progress or holds keep nobody from being forgotten" with scenarios {
  with_empty_root(() => {
    plant(1, "acme", :deleted, past)
    for path in ["progress", "holds/1"] { damage("srv/.gently/{path}", :junk) }
    outcome = run_command("srv {forget_all}")
    expect outcome.exit_code == 0 and outcome.stdout == "acme, number 1, is forgotten\n"
    expect outcome.stderr.contains("srv/.gently/progress is damaged")
    expect files_with_details() == ["srv/.gently/progress"]
  })
}
