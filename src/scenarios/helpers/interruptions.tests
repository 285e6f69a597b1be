// Interrupting a command at each of its file operations.
import sim
import server/scenarios { CommandResult, main_host, run_command }

// Returns false if the command ended before that file operation.
pub fn kill_at(operation: Int, arguments: Str) -> Bool {
  (_, killing) = sim.pause_at_file_operation(
    operation,
    1m,
    () => run_command("srv {arguments}"),
    caller => sim.kill(caller),
  )

  killing is not none
}

// Fails one file call of a command, after letting some through. Returns none if it made no more.
pub fn run_with_failing_call(arguments: Str, after_calls: Int) -> CommandResult? {
  main_host().edit_disk(disk => { disk.failing_calls = [after_calls] })
  outcome = run_command("srv {arguments}")
  unused = main_host().edit_disk(disk => replace(edit disk.failing_calls, []))
  if unused.is_empty() { outcome } else { none }
}
