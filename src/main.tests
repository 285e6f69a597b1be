// These tests run the real main on a simulated machine, whose clock starts at 2027-03-01T09:00:00Z.
import sim
import server/scenarios {
  CommandResult, check_all_or_nothing, check_concurrent, move_clock, power_loss, read_file,
  run_command, write_file,
}

fn with_tenants(scene: fn()) {
  files: [(Str, [u8])] = [
    ("srv/acme/a", "one"),
    ("srv/acme/docs/b", "two"),
    ("srv/bolt/c", "three"),
    ("srv/notes", "not a tenant"),
  ]

  scenarios.run(main, autostart: false, files: files, scene)
}

// Runs a command that has to succeed, and returns what it printed.
fn gently(arguments: Str) -> Text {
  outcome = run_command("srv {arguments}")
  expect outcome.stderr == "" and outcome.exit_code == 0
  outcome.stdout
}

fn expect_refusal(arguments: Str, message: Str) {
  expected = CommandResult { exit_code: 1, stderr: "gently: {message}\n" }
  expect run_command("srv {arguments}") == expected
}

test "a retired tenant is out of use, and is due when its cooling-off period ends" with scenarios {
  with_tenants(() => {
    expect gently("status") == "No tenant has been retired.\n"
    expect gently("retire acme --promise 2027-04-01")
      == "acme is retired, and can be restored until 2027-03-08T09:00:00Z\n"
    expect read_file("srv/acme/a") is none and read_file("srv/.gently/cooling/1/a") == "one"

    _ = gently("retire bolt --cool-off 1h")
    move_clock(1h)
    expect gently("status").lines() == [
      "TENANT  STAGE                               PROMISED BY",
      "acme    cooling until 2027-03-08T09:00:00Z  2027-04-01T23:59:59Z",
      "bolt    due                                 -",
    ]
  })
}

test "only a folder in ROOT can be retired" with scenarios {
  with_tenants(() => {
    expect_refusal("retire nobody", "there's no tenant named nobody")
    expect_refusal("retire notes", "notes is a file or a link, and not a tenant's folder")
    for wrong in [".", "..", ".gently", "acme/docs", "../srv"] {
      expect run_command("srv retire {wrong}").exit_code == 2
    }

    for wrong in ["--cool-off=-1s", "--cool-off 9000y", "--promise soon"] {
      expect run_command("srv retire acme {wrong}").exit_code == 2
    }

    expect gently("status") == "No tenant has been retired.\n"
  })
}

fn has_acme_at(folder: Str) -> Bool {
  read_file("{folder}/a") == "one" and read_file("{folder}/docs/b") == "two"
}

test "whatever fails, a tenant is whole, and is either in use or retired" with scenarios {
  with_tenants(() => {
    outcome = simulate(() => run_command("srv retire acme"))
    power_loss()
    is_retired = gently("status").contains("acme")
    expect has_acme_at("srv/.gently/cooling/1") == is_retired
    expect has_acme_at("srv/acme") != is_retired
    if outcome.exit_code == 0 { expect is_retired }
    if not is_retired { _ = gently("retire acme") }
  })
}

test "a tenant can be restored until its cooling-off period ends, and not after" with scenarios {
  with_tenants(() => {
    expect_refusal("restore acme", "no tenant named acme is in its cooling-off period")
    _ = gently("retire acme --cool-off 1h")
    _ = gently("retire bolt --cool-off 1h")
    move_clock(59m + 59s)
    expect gently("restore acme") == "acme is restored\n"
    expect has_acme_at("srv/acme") and not gently("status").contains("acme")

    move_clock(1s)
    expect_refusal("restore bolt", "no tenant named bolt is in its cooling-off period")
  })
}

test "a name can be used again, and a restore never replaces its new owner" with scenarios {
  with_tenants(() => {
    _ = gently("retire acme")
    write_file("srv/acme/new", "second owner")
    expect_refusal("restore acme", "the name acme is in use again, so move that folder away first")

    _ = gently("retire acme")
    _ = gently("restore acme")
    expect read_file("srv/acme/new") == "second owner"

    _ = gently("retire acme --cool-off 0s")
    _ = gently("restore acme")
    expect has_acme_at("srv/acme") and read_file("srv/acme/new") is none
  })
}

test "whatever fails, a tenant is restored whole or not at all" with scenarios {
  with_tenants(() => {
    _ = gently("retire acme")
    check_all_or_nothing("srv restore acme", reads: ["srv status"])
  })
}

table Concurrent | arguments: Str {
  retire_acme    | "srv retire acme"
  retire_bolt    | "srv retire bolt"
  restore_bolt   | "srv restore bolt"
  status         | "srv status"
}

test "two commands at once act as if one ran after the other" with scenarios {
  sim.set_max_delay(0ms)  // The commands print the time, so every order has to take as long.
  first = each(Concurrent.all)
  second = each(Concurrent.all)
  with_tenants(() => {
    if each(false, true) { _ = gently("retire bolt") }
    check_concurrent(first.arguments, second.arguments, reads: ["srv status"])
  })
}
