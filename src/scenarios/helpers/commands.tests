// Running the program, and stopping it.
import server/scenarios { CommandResult, HostProcess, run_command }
import ./disk { lose_unsynced }

// Runs a command that has to succeed, and returns what it printed.
pub fn gently(arguments: Str) -> Text {
  outcome = run_command("srv {arguments}")
  expect outcome.stderr == "" and outcome.exit_code == 0
  outcome.stdout
}

pub fn show_status() -> Text {
  outcome = run_command("srv status")
  expect outcome.stderr == ""
  expect outcome.exit_code == if outcome.stdout.contains("\nwarning: ") { 3 } else { 0 }
  outcome.stdout
}

pub fn expect_refusal(arguments: Str, message: Str) {
  expected = CommandResult { exit_code: 1, stderr: "gently: {message}\n" }
  expect run_command("srv {arguments}") == expected
}

pub fn expect_too_late(name: Str, number: Int) {
  message = "the last tenant named {name} to leave, number {number}, is no longer cooling off"
  expect_refusal("restore {name}", message)
}

pub const forget_all = "forget 2099-01-01"

pub fn stop(worker: HostProcess, is_killed: Bool) {
  worker.signal(if is_killed { :kill } else { :term })
  expect worker.wait_for_exit(1s) == if is_killed { 137 } else { 143 }
}

pub fn cut_power(worker: HostProcess, seed: Int) {
  worker.signal(:kill)
  _ = worker.wait_for_exit(1s)
  lose_unsynced(seed)
}

pub table Concurrent | arguments: Str {
  retire_acme        | "srv retire acme"
  retire_bolt        | "srv retire bolt"
  restore_bolt       | "srv restore bolt"
  restore_first      | "srv restore bolt --number 1"
  hold_bolt          | "srv hold bolt audit"
  release_bolt       | "srv release bolt audit"
  promise_bolt       | "srv promise bolt 2099-01-01"
  status             | "srv status"
}
