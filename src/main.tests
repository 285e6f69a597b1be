// These tests run the real main on a simulated machine, whose clock starts at 2027-03-01T09:00:00Z.
import server/scenarios {
  CommandResult, check_concurrent, move_clock, power_loss, read_file, run_command,
}

fn with_tenants(scene: fn()) {
  files: [(Str, [u8])] = [
    ("srv/acme/a", "one"),
    ("srv/acme/docs/b", "two"),
    ("srv/bolt/c", "three"),
    ("srv/notes", "not a tenant"),
  ]

  scenarios.run(main, autostart: false, files: files, scene)
}

// Runs a command that has to succeed, and returns what it printed.
fn gently(arguments: Str) -> Text {
  outcome = run_command("srv {arguments}")
  expect outcome.stderr == "" and outcome.exit_code == 0
  outcome.stdout
}

fn expect_refusal(arguments: Str, message: Str) {
  expected = CommandResult { exit_code: 1, stderr: "gently: {message}\n" }
  expect run_command("srv {arguments}") == expected
}

test "a retired tenant is out of use, and is due when its cooling-off period ends" with scenarios {
  with_tenants(() => {
    expect gently("status") == "No tenant has been retired.\n"
    expect gently("retire acme --promise 2027-04-01")
      == "acme is retired, and can be restored until 2027-03-08T09:00:00Z\n"
    expect read_file("srv/acme/a") is none and read_file("srv/.gently/cooling/1/a") == "one"

    _ = gently("retire bolt --cool-off 1h")
    move_clock(1h)
    expect gently("status").lines() == [
      "TENANT  STAGE                               PROMISED BY",
      "acme    cooling until 2027-03-08T09:00:00Z  2027-04-01T23:59:59Z",
      "bolt    due                                 -",
    ]
  })
}

test "only a folder in ROOT can be retired" with scenarios {
  with_tenants(() => {
    expect_refusal("retire nobody", "there's no tenant named nobody")
    expect_refusal("retire notes", "notes is a file or a link, and not a tenant's folder")
    for wrong in [".", "..", ".gently", "acme/docs", "../srv"] {
      expect run_command("srv retire {wrong}").exit_code == 2
    }

    for wrong in ["--cool-off=-1s", "--cool-off 9000y", "--promise soon"] {
      expect run_command("srv retire acme {wrong}").exit_code == 2
    }

    expect gently("status") == "No tenant has been retired.\n"
  })
}

fn has_acme_at(folder: Str) -> Bool {
  read_file("{folder}/a") == "one" and read_file("{folder}/docs/b") == "two"
}

test "whatever fails, a tenant is whole, and is either in use or retired" with scenarios {
  with_tenants(() => {
    outcome = simulate(() => run_command("srv retire acme"))
    power_loss()
    is_retired = gently("status").contains("acme")
    expect has_acme_at("srv/.gently/cooling/1") == is_retired
    expect has_acme_at("srv/acme") != is_retired
    if outcome.exit_code == 0 { expect is_retired }
    if not is_retired { _ = gently("retire acme") }
  })
}

table Concurrent | arguments: Str {
  retire_acme    | "srv retire acme"
  retire_bolt    | "srv retire bolt"
  status         | "srv status"
}

test "two commands at once act as if one ran after the other" with scenarios {
  first = each(Concurrent.all)
  second = each(Concurrent.all)
  with_tenants(() => check_concurrent(first.arguments, second.arguments, reads: ["srv status"]))
}
