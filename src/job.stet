// What the worker keeps for one departed tenant, and what it does with that tenant's turn.
import io
import tasks
import ./eraser { Eraser, Outcome, deletion_count }
import ./holds { Holds, is_held, never_held }
import ./meter { Meter }
import ./obstacles { Obstacles }
import ./outlook { Outlook }
import ./progress { Progress, Receipt }
import ./report { obstacle_warning, say, show_tally, warn }
import ./shrink { Cut, Step }
import ./terms { Terms }
import ./terms_copy { Batch, TermsCopy }
import ./trash { Id, Stage, Tenant, Trash }

// How long a tenant sits out after a pass that got nowhere, or that it couldn't go on with.
const retry_delay = 1m

// A stuck tenant can be in any phase but the last, since it's still stuck while it's tried again.
type Phase = cooling | erasing(Eraser) | sitting_out(until: MonotonicTime) | finished

// The open folders that the tenants' trees are in.
pub data TreeFolders { cooling: io.Folder, deleting: io.Folder }

pub type Job {
  pub readonly id: Id,
  pub readonly step: Step,
  pub readonly terms: TermsCopy,
  pub readonly holds: Holds? = never_held,  // as last read, or none if they couldn't be
  pub readonly obstacles: Obstacles,
  phase: Phase = :cooling,
  meter: Meter,
  last_cut: Cut?,  // It's lent to the eraser for each turn, and saved with the progress.
}
  claim if @phase is :erasing(eraser) { eraser.top == "{@id}" and eraser.step == @step }
  claim every pub method { @id == old @id and @step == old @step }
  claim every pub method except [retry_terms, refresh_terms, condemn_if_due, take_turn] {
    @terms.last_read == old @terms.last_read
  }
  claim every pub method except [keep_erasing] {
    if old @is_cooling() { @is_cooling() }
  }

pub fn Job.new(id: Id, take terms: Terms, step: Step, saved: Progress) -> Job {
  claim result.id == id
    and result.terms.last_read == terms
    and result.step == step
    and result.is_cooling()

  // A restart forgets nothing that status has been told.
  claim result.progress()
    == Progress { ..saved, is_being_retried: result.progress().is_being_retried }
  claim result.obstacles.has_had_retry == saved.is_being_retried

  Job {
    id,
    step,
    terms: TermsCopy.new(terms),
    obstacles: Obstacles.new(saved),
    meter: Meter.new("{id}", step, saved),
    last_cut: saved.last_cut,
  }
}

pub fn Job.is_cooling(self) -> Bool { @phase is :cooling }
pub fn Job.is_finished(self) -> Bool { @phase is :finished }
pub fn Job.is_held(self) -> Bool { is_held(@holds) }
pub fn Job.has_hold_or_unreadable_terms(self) -> Bool { @is_held() or @terms.is_unreadable }

// As in `status`, a tenant whose terms can't be read is left out of the forecast.
pub fn Job.outlook(self) -> Outlook {
  stage: Stage = if @is_cooling() { :cooling } else { :deleting }
  tenant = Tenant { id: @id, terms: @terms.last_read, stage, holds: @holds }
  Outlook { tenant, progress: if @terms.is_unreadable { none } else { @progress() } }
}

pub fn Job.wants_turns(self) -> Bool {
  claim if @phase is :erasing(_) { result != @has_hold_or_unreadable_terms() }

  not @has_hold_or_unreadable_terms() and @has_work()
}

fn Job.has_work(self) -> Bool {
  match @phase {
    :cooling => @meter.is_counting()
    :erasing(_) => true
    :sitting_out(_) | :finished => false
  }
}

fn Job.progress(self) -> Progress {
  Progress {
    done: @meter.done,
    total: @meter.total,
    is_counted: @meter.is_counted,
    obstacle: @obstacles.latest,
    is_stuck: @obstacles.is_stuck,
    is_being_retried: @obstacles.is_stuck and @has_work(),
    last_cut: @last_cut,
  }
}

// One that was held before any worker gave it a turn isn't being counted, so it has nothing saved,
// or status would say that it is.
pub fn Job.progress_to_save(self) -> Progress? {
  progress = @progress()
  if @is_held() and progress == Progress {} and not @obstacles.has_had_retry {
    none
  } else {
    progress
  }
}

// A stuck tenant's retries may never end, so `--until-idle` doesn't wait for them. But what stopped
// an earlier worker may be gone, so it does wait for this one's first pass.
pub fn Job.is_worth_waiting_for(self) -> Bool {
  is_first_pass = @obstacles.is_first_pass and not @is_cooling()
  @wants_turns() and (is_first_pass or not @obstacles.is_stuck)
}

pub fn Job.retry_terms(edit self, trash: Trash) { @terms.retry_if_unreadable(trash, @id) }
pub fn Job.refresh_terms(edit self, trash: Trash) -> Text? { @terms.refresh(trash, @id) }

spec fn has_found_no_hold(id: Id) -> Bool {
  last Trash.holds(_, asked) returned found and asked == id and found.labels.is_empty()
}

// Whether the tenant is marked as busy, and has been found to have no hold since it was marked.
spec fn is_cleared(id: Id) -> Bool {
  last Trash.set_busy(_, marked, is_busy) returned _
    and marked == id
    and is_busy
    and after Trash.set_busy returned _ { has_found_no_hold(id) }
}

// Returns true only if it has found that the tenant has no hold.
pub fn Job.read_holds(edit self, trash: Trash) -> Bool {
  claim Trash.holds called
  claim result == (has_found_no_hold(@id) and Trash.sync_holds never failed _)

  // A release is durable before the worker goes by it.
  claim if not @is_held() and @holds != old @holds {
    after Trash.holds returned _ { Trash.sync_holds returned _ }
  }

  {
    holds = trash.holds(@id)

    // A release that was killed may not be durable, and a power cut mustn't bring back a hold on a
    // tenant that has been half deleted since.
    if holds.labels.is_empty() and @holds != holds { trash.sync_holds() }
    @holds = holds
  } catch e {
    if tasks.is_canceled() { return false }
    if @holds is not none { warn(report.unreadable_holds(@terms.last_read, "{e}")) }
    @holds = none
    return false
  }

  not @is_held()
}

pub fn Job.condemn_if_due(edit self, trash: Trash, now: Moment) {
  claim Trash.condemn_if_due.calls.size <= 1

  // A deletion only begins by the terms that are saved now, however long the worker has run.
  claim before Trash.condemn_if_due(_, id, terms, time) {
    id == old @id
      and time == now
      and is_cleared(id)
      and last Trash.terms(_, asked) returned saved
      and asked == id
      and saved == terms
  }

  // Only a hold, or terms that can't be read, keep a due tenant where it is.
  claim if succeeds and now >= @terms.last_read.cooling_ends and not old @is_held() {
    Trash.condemn_if_due returned _ or Job.read_holds returned false or Trash.terms failed _
  }

  if not @is_held() and @terms.may_be_due(now) {
    trash.while_busy(@id, () => {
      if @read_holds(trash) and @terms.confirm(trash, @id) {
        trash.condemn_if_due(@id, @terms.last_read, now)
      }
    }) catch e {
      @obstacles.record_handover("{e}")
      fail e
    }
  }

  if not @has_hold_or_unreadable_terms() { @obstacles.record_handover(none) }
}

// Call this regularly, for as long as the tenant's folder is on the deleting shelf.
pub fn Job.keep_erasing(edit self) {
  claim not @is_cooling()

  match @phase {
    :cooling => {
      if not @is_held() { say("{@terms.last_read.name} is due, and is being deleted") }
      @phase = :erasing(Eraser.new("{@id}", @step))

      // A count that's under way may have missed entries while the folder was changing shelves.
      if not @meter.is_counted { @meter.begin_count() }
    }
    :sitting_out(until) => if Clock.monotonic() >= until and not @is_held() {
      @begin_another_pass()
    }
    :erasing(_) | :finished => {}
  }
}

fn Job.begin_another_pass(edit self) {
  @phase = :erasing(Eraser.new("{@id}", @step))
  @obstacles.begin_another_pass()
  @meter.begin_count()
}

spec fn has_read_terms(batch: Batch, id: Id) -> Bool {
  batch.confirmed.has(id) or Trash.terms(_, id) returned _
}

// Counts a little, until the count is complete, and deals with one entry if the tenant is due.
pub fn Job.take_turn(edit self, trash: Trash, folders: TreeFolders, edit batch: Batch) {
  // Nothing is deleted until `keep_erasing` has been called.
  claim if old @is_cooling() { Eraser.take_turn never called }

  // A turn is one step through the tree, with at most one removal or cut.
  claim if old @phase is :erasing(_) {
    Eraser.take_turn called
      or Job.read_holds returned false
      or Trash.set_busy failed _
      or Trash.terms failed _
  }

  claim deletion_count() <= 1

  // Nothing of a held tenant is changed, not even its empty top folder.
  claim before Eraser.take_turn(eraser, folder, _) {
    eraser.top == "{old @id}" and identical(folder, folders.deleting) and is_cleared(old @id)
  }

  claim before Trash.finish(_, id, _) { id == old @id and is_cleared(old @id) }

  // Nor is anything of a tenant whose terms haven't been read in this batch.
  claim before Eraser.take_turn(_, _, _) { has_read_terms(old batch, old @id) }
  claim before Trash.finish(_, id, _) { has_read_terms(old batch, id) }
  claim every id in batch.confirmed { has_read_terms(old batch, id) }

  if not @terms.confirm_once(trash, @id, edit batch) { return }
  if @is_cooling() {
    if @read_holds(trash) { @meter.count_on(folders.cooling) }
    return
  }

  // This prints once the mark has gone, or a full pipe could keep `hold` waiting.
  @erase_unless_held(trash, folders.deleting) catch e {
    if @obstacles.record_failure("{e}") { warn(obstacle_warning(@terms.last_read, "{e}")) }
  }

  if @is_finished() {
    say("{@terms.last_read.name} is deleted: {show_tally(@meter.done)}")
  }
}

fn Job.erase_unless_held(edit self, trash: Trash, deleting: io.Folder) {
  claim before Job.erase(job, _, _) { job.id == old @id and is_cleared(old @id) }

  var was_marked = false
  trash.while_busy(@id, () => {
    was_marked = true
    if not @read_holds(trash) { return }
    @meter.count_on(deleting)
    @erase(trash, deleting)
  }) catch e {
    if not was_marked { @sit_out() }  // Otherwise it would take its turns and get nowhere.
    fail e
  }
}

fn Job.erase(edit self, trash: Trash, deleting: io.Folder) {
  claim before Trash.finish(_, id, _) {
    id == old @id and Trash.set_busy never called and Trash.holds never called
  }

  :erasing(eraser) = edit @phase else return
  outcome = {
    depth = eraser.depth()
    reached = eraser.take_turn(deleting, edit @last_cut)
    @meter.change_depth(eraser.depth() - depth)
    if reached is :emptied { @remove_top(trash) } else { reached }
  } catch e {
    @meter.record_lost_turn()
    fail e
  }

  @meter.record(outcome)
  match outcome {
    :removed(_) | :cut(_) => @obstacles.record_removal()
    :moved_on | :left_folder => {}
    :ended(was_fruitless) => if was_fruitless { @sit_out() } else { @begin_another_pass() }
    :emptied => @phase = :finished
  }
}

// Returns what the turn has come to, which is only `:emptied` if the tenant is now gone.
fn Job.remove_top(edit self, trash: Trash) -> Outcome {
  receipt = Receipt { deleted_at: Clock.now(), removed: @meter.done_with_top() }
  is_gone = trash.finish(@id, receipt) catch e {
    if tasks.is_canceled() { return :left_folder }
    @sit_out()
    fail e
  }

  if is_gone { :emptied } else { :ended(was_fruitless: true) }
}

fn Job.sit_out(edit self) {
  @phase = :sitting_out(Clock.monotonic() + retry_delay)
  @meter.stop_count()
  @obstacles.mark_stuck()
}
