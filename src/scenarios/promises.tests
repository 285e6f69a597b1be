// Making and replacing a promise, and the warnings that don't come from the forecast.
import server/scenarios {
  CommandResult, check_all_or_nothing, move_clock, run_command, start_command, wait, write_file,
}
import ../main { with_empty_root, with_tenants }
import ./helpers/commands { gently, show_status, stop }
import ./helpers/disk { Damage, all_files, damage, deny, has_acme_at }
import ./helpers/tenants { retire_new }

test "a promise can be replaced or ended, and the cooling-off period stays" with scenarios {
  with_tenants(() => {
    _ = gently("retire acme {each("", "--promise 2027-04-01")}")
    row = "1       acme    cooling until 2027-03-08T09:00:00Z  "
    move_clock(1h)
    expect gently("promise acme 2027-03-02") == "acme is promised by 2027-03-02T23:59:59Z\n"
    expect show_status().contains("{row}2027-03-02T23:59:59Z")
    expect show_status().ends_with("its cooling-off period ends later\n")

    for wrong in ["", "soon", "None", "2027-02-30", "none --number 0"] {
      expect run_command("srv promise acme {wrong}").exit_code == 2
    }

    expect gently("promise acme none") == "acme has no promise\n"
    expect show_status().contains("{row}- ") and not show_status().contains("warning")
    _ = gently("restore acme")
    expect has_acme_at("srv/acme")
  })
}

test "whatever fails, a tenant has its old promise or its new one" with scenarios {
  with_tenants(() => {
    _ = gently("retire acme --promise 2027-04-01")
    check_all_or_nothing("srv promise acme 2027-05-01", reads: ["srv status"])
  })
}

test "a running worker goes by a new promise from its next report" with scenarios {
  with_empty_root(() => {
    retire_new("big", 200, "--cool-off 0s --promise 2027-03-01T09:05:00Z")
    worker = start_command("srv run --budget 1 --report-every 10s")
    wait(15s)
    _ = gently("promise big 2027-03-01T09:01:00Z")
    expect worker.stderr() == ""
    wait(6s)
    warning = "gently: warning: big is promised by 2027-03-01T09:01:00Z, which looks out of reach: "
      + "there's too much work for the current pace\n"
    expect worker.stderr() == warning

    _ = gently("promise big {each("none", "2027-03-02")}")
    wait(1m)
    expect worker.stderr() == warning

    // It also reports as it stops.
    _ = gently("promise big 2027-01-01")
    stop(worker, is_killed: false)
    expect worker.stderr().ends_with("that time has passed\n")
  })
}

test "a worker that can't read a promise again says so, and goes by the last" with scenarios {
  with_tenants(() => {
    _ = gently("retire acme --cool-off 1h")
    worker = start_command("srv run --report-every 10s")
    wait(5s)
    _ = gently("promise acme 2027-03-01T09:01:00Z")
    wait(10s)
    damage("srv/.gently/terms/1", each(Damage.all))
    wait(1m)
    expect worker.stderr().count("acme may have a new promise, which can't be read") == 1
    expect worker.stderr().ends_with("that time has passed\n")
  })
}

test "a restored tenant's promise is forgotten" with scenarios {
  with_tenants(() => {
    _ = gently("retire acme --cool-off 30s --promise 2027-03-01T09:01:00Z")
    worker = start_command("srv run --report-every 10s")
    wait(15s)
    _ = gently("restore acme")
    wait(2m)
    expect has_acme_at("srv/acme") and worker.stdout() == "" and worker.stderr() == ""
  })
}

test "a promise that falls within the cooling-off period is warned of at once" with scenarios {
  with_tenants(() => {
    outcome = run_command("srv retire acme --promise 2027-03-02")
    expect outcome.exit_code == 0 and outcome.stderr.contains("its cooling-off period ends later")
    expect show_status().contains("its cooling-off period ends later")
  })
}

test "a held tenant's promise is at risk, and the old reasons come first" with scenarios {
  with_tenants(() => {
    (date, reason) = each(
      ("2099-01-01", "it's on hold"),
      ("2027-03-02", "its cooling-off period ends later"),
      ("2027-01-01", "that time has passed"),
    )

    _ = gently("retire acme --hold case-17")
    _ = gently("promise acme {date}")
    warning = "warning: acme is promised by {date}T23:59:59Z, which looks out of reach: {reason}\n"
    expect show_status().ends_with("\nhold: 1 acme: case-17\n{warning}")
    expect run_command("srv run --until-idle")
      == CommandResult { exit_code: 0, stderr: "gently: {warning}" }
  })
}

test "damaged progress doesn't hide a broken promise" with scenarios {
  with_tenants(() => {
    _ = gently("retire acme --cool-off 0s --promise 2027-03-01")
    write_file("srv/.gently/progress", "garbage")
    move_clock(24h)
    outcome = run_command("srv status")
    expect outcome.stdout.contains("looks out of reach: that time has passed")
    expect outcome.exit_code == 1 and outcome.stderr.contains("srv/.gently/progress is damaged")
  })
}

test "no file but a tenant's own terms can keep its broken promise out of status" with scenarios {
  with_tenants(() => {
    _ = gently("retire acme --cool-off 1h --promise 2027-03-01")
    _ = gently("retire bolt --cool-off 0s")
    _ = gently("run --until-idle")
    move_clock(24h)
    others = all_files()
      .keys()
      .filter(path => path.starts_with("srv/.gently/") and path != "srv/.gently/terms/1")
    expect others.size == 6

    path = others[each(0..6)]
    match each("", "\{}", "denied") {
      "denied" => deny(path)
      contents => write_file(path, contents)
    }

    expect run_command("srv status").stdout.contains("warning: acme is promised by")
  })
}
