// The simulated machine on which tests run the real main. Its clock starts at 2027-03-01T09:00:00Z.
// The tests here are about every command. The rest are in scenarios/, with a file for each subject.
import sim
import server/scenarios { check_concurrent, run_command }
import ./scenarios/helpers/commands { Concurrent, gently, show_status }
import ./scenarios/helpers/disk { all_files }

pub fn with_tenants(scene: fn()) {
  files: [(Str, [u8])] = [
    ("srv/acme/a", "one"),
    ("srv/acme/docs/b", "two"),
    ("srv/bolt/c", "three"),
    ("srv/notes", "not a tenant"),
  ]

  scenarios.run(main, autostart: false, files: files, scene)
}

pub fn with_empty_root(scene: fn()) { scenarios.run(main, autostart: false, scene) }

test "a later option doesn't hide an earlier one" with scenarios {
  with_tenants(() => {
    (options, blamed) = each(
      ("--cool-off 30d --cool-off 0s", "--cool-off"),
      ("--hold law_suit --hold audit", "--hold"),
    )

    outcome = run_command("srv retire acme {options}")
    expect outcome.exit_code == 2 and outcome.stdout == "" and outcome.stderr.contains(blamed)
    expect show_status() == "No tenant has been retired.\n"
  })
}

test "any option but --hold is refused if it's given twice, and nothing is done" with scenarios {
  (command, option, value) = each(
    ("retire bolt", "--cool-off", "1h"),
    ("retire bolt", "--promise", "2099-01-01"),
    ("restore acme", "--number", "1"),
    ("hold acme lawsuit", "--number", "1"),
    ("release acme audit", "--number", "1"),
    ("promise acme 2099-01-01", "--number", "1"),
    ("run --until-idle", "--budget", "5"),
    ("run --until-idle", "--interval", "2s"),
    ("run --until-idle", "--step-kib", "8"),
    ("run --until-idle", "--slow-probe", "1s"),
    ("run --until-idle", "--report-every", "1s"),
    ("run", "--until-idle", ""),
  )

  with_tenants(() => {
    _ = gently("retire acme --hold audit")
    before = all_files()
    outcome = run_command("srv {command} {option} {value} {option} {value}")
    expect outcome.exit_code == 2 and outcome.stderr.contains("{option} was given twice")
    expect outcome.stdout == "" and all_files() == before
  })
}

test "two commands at once act as if one ran after the other" with scenarios {
  set_time_limit(120s)
  sim.set_max_delay(0ms)  // The commands print the time, so every order has to take as long.
  first = each(Concurrent.all)
  second = each(Concurrent.all)
  with_tenants(() => {
    if each(none, "", "--hold audit") is some(hold) { _ = gently("retire bolt {hold}") }
    check_concurrent(first.arguments, second.arguments, reads: ["srv status"])
  })
}
