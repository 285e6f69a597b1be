// What the worker keeps for one departed tenant, and what it does with that tenant's turn.
import io
import ./eraser { Eraser }
import ./progress { Receipt, Tally }
import ./report { say, show_tally, warn }
import ./shrink { Step }
import ./terms { Terms }
import ./trash { Id, Trash }

// How long a tenant sits out after a whole pass in which nothing could be removed.
const retry_delay = 1m

type Phase = cooling | erasing(Eraser) | stuck(until: MonotonicTime) | finished

pub type Job {
  id: Id,
  pub readonly terms: Terms,
  step: Step,
  phase: Phase = :cooling,
  removed: Tally = Tally {},
  obstacle: Text? = none,  // the failure that was last shown
  has_pass_failed: Bool = false,
}

pub fn Job.new(id: Id, take terms: Terms, step: Step) -> Job { Job { id, terms, step } }

pub fn Job.is_cooling(self) -> Bool { @phase is :cooling }
pub fn Job.is_stuck(self) -> Bool { @phase is :stuck(_) }
pub fn Job.wants_turns(self) -> Bool { @phase is :erasing(_) }

// Call this regularly, for as long as the tenant's folder is on the deleting shelf.
pub fn Job.keep_erasing(edit self) {
  match @phase {
    :cooling => say("{@terms.name} is due, and is being deleted")
    :stuck(until) => if Clock.monotonic() < until { return }
    :erasing(_) => return
    :finished => {}
  }

  @begin_pass()
}

fn Job.begin_pass(edit self) {
  @phase = :erasing(Eraser.new("{@id}", @step))
  @has_pass_failed = false
}

pub fn Job.take_turn(edit self, trash: Trash, deleting: io.Folder) {
  :erasing(eraser) = edit @phase else return
  outcome = eraser.take_turn(deleting) catch e { return @meet_obstacle("{e}") }
  match outcome {
    :removed(bytes) => @removed.add(1, bytes)
    :cut(bytes) => @removed.add(0, bytes)
    :moved_on => {}
    :ended(was_fruitless) => if was_fruitless { @sit_out() } else { @begin_pass() }
    :emptied => @finish(trash) catch e {
      @meet_obstacle("{e}")
      @sit_out()
    }
  }
}

// Only a pass's first failure is shown, since a tree could have millions.
fn Job.meet_obstacle(edit self, take failure: Text) {
  if replace(edit @has_pass_failed, true) or @obstacle == failure { return }
  warn("{@terms.name} can't be deleted completely: {failure}")
  @obstacle = failure
}

fn Job.sit_out(edit self) { @phase = :stuck(Clock.monotonic() + retry_delay) }

fn Job.finish(edit self, trash: Trash) {
  removed = Tally { ..@removed, entries: @removed.entries + 1 }
  if not trash.finish(@id, Receipt { deleted_at: Clock.now(), removed }) { return @sit_out() }
  say("{@terms.name} is deleted: {show_tally(removed)}")
  @phase = :finished
}
