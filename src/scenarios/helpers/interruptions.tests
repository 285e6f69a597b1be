// Interrupting the program at each of its file operations. As with `each`, a test that calls one of
// these runs once for every operation, and once more with no interruption.
import bytes
import sim
import server/scenarios { main_host, run_command }

// Runs `meanwhile` while `work` is paused. The second result is none in the uninterrupted run.
pub fn race<A, B>(work: concurrent fn() -> A, meanwhile: concurrent fn() -> B) -> (A, B?) {
  pause_midway(work, (_, _) => meanwhile())
}

// Returns the number of the operation at which the command was killed, or none if it wasn't.
pub fn kill_midway(arguments: Str) -> Int? {
  (_, killed_at) = pause_midway(
    () => run_command("srv {arguments}"),
    (operation, caller) => {
      sim.kill(caller)
      operation
    },
  )

  killed_at
}

pub fn with_failing_call<A>(work: concurrent fn() -> A) -> A {
  count = rehearse(() => {
    (_, to_spare) = fail_call_after(Int.max_value(), work)
    Int.max_value() - (to_spare else panic("no work makes that many calls"))
  })

  calls = each(0..=count)
  (outcome, to_spare) = fail_call_after(calls, work)
  expect (to_spare is none) == (calls < count)  // So no call was left out.
  outcome
}

// If the work ends before the failing call, this also returns how many more it could have made.
fn fail_call_after<A>(calls: Int, work: concurrent fn() -> A) -> (A, Int?) {
  main_host().edit_disk(disk => { disk.failing_calls = [calls] })
  outcome = work()
  (outcome, main_host().edit_disk(disk => disk.failing_calls.pop()))
}

// `meanwhile` is given the number of the operation, and the process that's about to make it.
fn pause_midway<A, B>(
  work: concurrent fn() -> A,
  meanwhile: concurrent fn(Int, Int) -> B,
) -> (A, B?) {
  count = rehearse(() => {
    before = sim.file_operations()
    _ = work()
    sim.file_operations() - before
  })

  operation = each(1..=count + 1)
  (outcome, interruption) =
    sim.pause_at_file_operation(operation, 1m, work, caller => meanwhile(operation, caller))
  expect (interruption is none) == (operation > count)  // So no operation was left out.
  (outcome, interruption)
}

// Counts in a run of its own, which leaves no trace in this one.
fn rehearse(count: concurrent fn() -> Int) -> Int {
  encoded = sim.in_own_run(() => bytes.encode(count()))
  bytes.try_decode<Int>(encoded) else panic("it was just encoded")
}
