// Placing, showing and ending holds, and holds that can't be read.
import server/scenarios {
  CommandResult, check_all_or_nothing, move_clock, power_loss, read_file, run_command,
  start_command, wait, write_file,
}
import ../main { with_empty_root, with_tenants }
import ./helpers/commands { expect_refusal, expect_too_late, gently, show_status }
import ./helpers/disk { damage, deny, has_acme_at, left_of }
import ./helpers/tenants { past, plant, retire_new }

type Matter = audit | lawsuit | tax
type HoldCommand = hold | release

fn shown_holds() -> List<Text> {
  show_status().lines().filter_map(line => copy try line.strip_prefix("hold: 1 acme: "))
}

fn expect_holds(standing: Set<Matter>) {
  expect shown_holds()
    == Matter.all.filter(matter => standing.has(matter)).map(matter => "{matter.name}")
}

// Leaves the first tenant's holds unreadable, in each way.
fn damage_holds() {
  match each("", "junk", "\{}", `{"labels":["a b"],"releases":0}`, "denied") {
    "denied" => deny("srv/.gently/holds/1")
    contents => write_file("srv/.gently/holds/1", contents)
  }
}

test "a tenant that's retired with two holds is kept when one is released" with scenarios {
  with_tenants(() => {
    expect gently("retire acme --cool-off 0s --hold lawsuit --hold audit")
      == "acme is retired, and can be restored until 2027-03-01T09:00:00Z\nacme is on hold\n"
    answer = gently("release acme audit")
    _ = gently("run --until-idle")
    expect has_acme_at("srv/.gently/cooling/1") and answer == "acme is still on hold\n"
  })
}

test "a tenant isn't retired with a label that's wrong" with scenarios {
  with_tenants(() => {
    label = each("", "-a", "a_b", "é", "x".repeat(65))
    expect run_command("srv retire acme --hold={label}").exit_code == 2 and has_acme_at("srv/acme")
  })
}

test "a tenant is kept until its last hold is released, and repeating one changes nothing"
    with scenarios {
  with_tenants(() => {
    _ = gently("retire acme --cool-off 0s")
    expect_refusal("release acme a", "acme has no hold named a")
    for command in ["hold acme a_b", "release acme a_b", "hold acme -3", "hold acme"] {
      expect run_command("srv {command}").exit_code == 2
    }

    for label in ["a", "B", "9", "a", "10"] { _ = gently("hold acme {label}") }
    expect shown_holds() == ["10", "9", "B", "a"]
    expect_refusal("release acme A", "acme has no hold named A")

    _ = start_command("srv run")
    for label in ["a", "9", "10"] {
      expect gently("release acme {label}") == "acme is still on hold\n"
      expect_refusal("release acme {label}", "acme has no hold named {label}")
      wait(5s)
    }

    expect has_acme_at("srv/.gently/cooling/1")
    expect gently("release acme B") == "acme is released\n"
    wait(2s)
    expect left_of(1) == 0
  })
}

test "every hold that a command was given stands until it's released" (
  given: List<Matter>,
  later: [(HoldCommand, Matter); 4],
) with scenarios {
  with_tenants(() => {
    options = given.map(matter => "--hold {matter.name}").join(" ")
    printed = gently("retire acme --cool-off 0s {options}")
    expect printed.count("acme is on hold") == min(given.size, 1)

    var standing = Set.of(given)
    expect_holds(standing)
    for (command, matter) in later {
      if command is :hold { _ = standing.add(matter) }
      is_accepted = command is :hold or standing.swap_remove(matter)
      expect (run_command("srv {command.name} acme {matter.name}").exit_code == 0) == is_accepted
      expect_holds(standing)
    }

    _ = gently("run --until-idle")
    expect left_of(1) == if standing.is_empty() { 0 } else { 2 }
  })
}

test "tenants that are due or being deleted can be held, released and promised anew"
    with scenarios {
  with_empty_root(() => {
    plant(1, "acme", :deleted, past)
    plant(2, "acme", :cooling, past)
    plant(3, "bolt", :deleting, past)
    _ = gently("promise acme 2098-01-31 --number 2")
    expect_refusal(
      "hold acme case-17",
      "more than one departed tenant is named acme. For one that's not deleted, add --number 2",
    )

    expect gently("hold acme case-17 --number 2") == "acme is on hold\n"
    expect gently("hold bolt case-17") == "bolt is on hold, but its deletion had begun\n"
    expect gently("hold bolt audit") == "bolt is on hold, but its deletion had begun\n"
    expect show_status().lines() == [
      "NUMBER  TENANT  STAGE                            PROMISED BY           PROGRESS",
      "1       acme    deleted at 2026-06-08T00:10:00Z  -                     removed 2 entries, 4.0 KiB",
      "2       acme    due, held                        2098-01-31T23:59:59Z  not counted yet",
      "3       bolt    deleting, held                   -                     not counted yet",
      "hold: 2 acme: case-17",
      "hold: 3 bolt: audit",
      "hold: 3 bolt: case-17",
      "warning: acme is promised by 2098-01-31T23:59:59Z, which looks out of reach: it's on hold",
    ]

    outcome = run_command("srv run --until-idle --interval 10ms")
    expect outcome.exit_code == 0 and outcome.stdout == "" and left_of(2) == 1 and left_of(3) == 1
    expect gently("release bolt case-17") == "bolt is still on hold\n"
    expect gently("promise acme 2099-06-30 --number 2")
      == "acme is promised by 2099-06-30T23:59:59Z\n"
  })
}

test "status shows a hold, which isn't work that a worker is missing" with scenarios {
  with_tenants(() => {
    _ = gently("retire acme --cool-off 1h --hold Z")
    _ = gently("retire bolt --cool-off 0s --hold A")
    expect show_status().lines() == [
      "NUMBER  TENANT  STAGE                                     PROMISED BY  PROGRESS",
      "1       acme    cooling until 2027-03-01T10:00:00Z, held  -            not counted yet",
      "2       bolt    due, held                                 -            not counted yet",
      "hold: 1 acme: Z",
      "hold: 2 bolt: A",
    ]
  })
}

test "a restore ends a tenant's holds and names them, and the name's next owner has none"
    with scenarios {
  with_tenants(() => {
    _ = gently("retire acme --hold case-17")
    for command in ["hold acme audit", "hold acme old", "release acme old"] { _ = gently(command) }
    expect run_command("srv restore acme {each("", "--number 1")}") == CommandResult {
      exit_code: 0,
      stdout: "acme is restored\n",
      stderr: "gently: warning: the hold audit on acme has ended\n"
        + "gently: warning: the hold case-17 on acme has ended\n",
    }

    expect has_acme_at("srv/acme")
    if each(false, true) { damage("srv/.gently/terms/1", :gone) }
    _ = gently("retire acme --cool-off 0s")
    expect not show_status().contains("hold")
    expect gently("run --until-idle").contains("acme is deleted")
  })
}

test "a hold neither lengthens nor shortens the cooling-off period" with scenarios {
  with_tenants(() => {
    _ = gently("retire acme --cool-off 1h --hold case-17")
    _ = gently("retire bolt --cool-off 1h --hold case-17")
    _ = gently("release bolt case-17")
    move_clock(59m)
    _ = gently("run --until-idle")
    _ = gently("restore bolt")
    move_clock(1m)
    expect_too_late("acme", 1)
    expect show_status().ends_with("\nhold: 1 acme: case-17\n")
  })
}

test "whatever fails, a tenant that's retired on hold is never in the trash without it"
    with scenarios {
  with_tenants(() => {
    _ = simulate(() => run_command("srv retire acme --cool-off 0s --hold case-17"))
    power_loss()
    expect gently("run --until-idle") == ""
    expect has_acme_at("srv/acme") != has_acme_at("srv/.gently/cooling/1")
  })
}

test "whatever fails, a hold is placed completely or not at all" with scenarios {
  with_tenants(() => {
    _ = gently("retire acme {each("", "--hold case-17")}")
    check_all_or_nothing("srv hold acme audit", reads: ["srv status"])
  })
}

test "whatever fails, a release lifts that hold or none" with scenarios {
  with_tenants(() => {
    _ = gently("retire acme --hold case-17")
    _ = gently("hold acme audit")
    check_all_or_nothing("srv release acme audit", reads: ["srv status"])
  })
}

test "a tenant whose holds can't be read is kept and reported once, and stops no other deletion"
    with scenarios {
  with_tenants(() => {
    _ = gently("retire acme --cool-off 0s --hold case-17")
    retire_new("big", 5)
    damage_holds()
    outcome = run_command("srv run --budget 1 --until-idle")
    expect outcome.exit_code == 0 and outcome.stderr.lines().size == 1
    expect outcome.stderr.contains("acme is treated as held, since its holds can't be read")
    expect has_acme_at("srv/.gently/cooling/1") and left_of(2) == 0
  })
}

test "status reports holds that it can't read, and shows the tenant as held" with scenarios {
  with_tenants(() => {
    _ = gently("retire acme --cool-off 0s --hold case-17")
    damage_holds()
    _ = gently("promise acme 2099-01-01")
    outcome = run_command("srv status")
    expect outcome.exit_code == 1 and outcome.stderr.contains("srv/.gently/holds/1")
    expect outcome.stdout.contains("due, held") and outcome.stdout.ends_with("it's on hold\n")
  })
}

test "holds that can't be read are never overwritten" with scenarios {
  with_tenants(() => {
    _ = gently("retire acme --hold case-17")
    damage_holds()
    before = read_file("srv/.gently/holds/1")
    expect run_command("srv {each("hold", "release")} acme case-17").exit_code == 1
    expect read_file("srv/.gently/holds/1") == before
  })
}

test "holds that can't be read stop no restore" with scenarios {
  with_tenants(() => {
    _ = gently("retire acme --hold case-17")
    if each(false, true) { damage_holds() } else { deny("srv/.gently/holds") }
    outcome = run_command("srv restore acme {each("", "--number 1")}")
    expect outcome.exit_code == 0 and has_acme_at("srv/acme")
    expect outcome.stderr.contains("any holds on acme have ended, and they can't be read")
  })
}
