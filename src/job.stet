// What the worker keeps for one departed tenant, and what it does with that tenant's turn.
import io
import tasks
import ./census { Census }
import ./eraser { Eraser, deletion_count }
import ./holds { Holds, is_held, never_held }
import ./progress { Progress, Receipt, Tally }
import ./report { obstacle_warning, say, show_tally, warn }
import ./shrink { Step }
import ./terms { Terms }
import ./terms_copy { Batch, TermsCopy }
import ./trash { Id, Stage, Tenant, Trash }

// How long a tenant sits out after a whole pass in which nothing could be removed.
const retry_delay = 1m

type Phase = cooling | erasing(Eraser) | stuck(until: MonotonicTime) | finished

// The open folders that the tenants' trees are in.
pub data TreeFolders { cooling: io.Folder, deleting: io.Folder }

pub type Job {
  pub readonly id: Id,
  pub readonly terms: TermsCopy,
  pub readonly progress: Progress,
  pub readonly step: Step,
  pub readonly holds: Holds? = never_held,  // as last read, or none if they couldn't be
  phase: Phase = :cooling,
  census: Census? = none,
  found: Tally = Tally {},  // what was done before the census began, and what it has found
  openings: Size = 0,  // the turns in its progress that opened folders which the eraser is still in
  lost_turns: Size = 0,  // those taken back out of its progress since the census began
  has_pass_failed: Bool = false,
  is_first_pass: Bool = true,  // So any obstacle in its progress may be an earlier run's.
}
  claim if @phase is :erasing(eraser) { eraser.top == "{@id}" and eraser.step == @step }
  claim every pub method { @id == old @id and @step == old @step }
  claim every pub method except [retry_terms, refresh_terms, condemn_if_due, take_turn] {
    @terms.last_read == old @terms.last_read
  }
  claim every pub method except [keep_erasing] {
    if old @is_cooling() { @is_cooling() }
  }

pub fn Job.new(id: Id, take terms: Terms, step: Step, take progress: Progress) -> Job {
  claim result.id == id
    and result.terms.last_read == terms
    and result.step == step
    and result.is_cooling()

  // A restart forgets nothing that status has been told.
  claim result.progress == progress

  var job = Job { id, terms: TermsCopy.new(terms), step, progress }
  if not job.progress.is_counted { job.begin_count() }
  job
}

pub fn Job.is_cooling(self) -> Bool { @phase is :cooling }
pub fn Job.is_finished(self) -> Bool { @phase is :finished }
pub fn Job.is_held(self) -> Bool { is_held(@holds) }
pub fn Job.is_paused(self) -> Bool { @is_held() or @terms.is_unreadable }

pub fn Job.tenant(self) -> Tenant {
  stage: Stage = if @is_cooling() { :cooling } else { :deleting }
  Tenant { id: @id, terms: @terms.last_read, stage, holds: @holds }
}

pub fn Job.wants_turns(self) -> Bool {
  claim if @phase is :erasing(_) { result != @is_paused() }

  not @is_paused() and @has_work()
}

fn Job.has_work(self) -> Bool {
  match @phase {
    :cooling => @census is not none
    :erasing(_) => true
    :stuck(_) | :finished => false
  }
}

pub fn Job.progress_to_save(self) -> Progress {
  Progress { ..@progress, is_being_retried: @progress.is_stuck and @has_work() }
}

// What stopped an earlier run may be gone, so a first pass is never just a retry.
pub fn Job.is_retrying(self) -> Bool {
  @progress.is_stuck and (@is_cooling() or not @is_first_pass)
}

pub fn Job.retry_terms(edit self, trash: Trash) { @terms.retry_if_unreadable(trash, @id) }
pub fn Job.refresh_terms(edit self, trash: Trash) -> Text? { @terms.refresh(trash, @id) }

spec fn has_found_no_hold(id: Id) -> Bool {
  last Trash.holds(_, asked) returned found and asked == id and found.labels.is_empty()
}

// Whether the tenant is marked as busy, and has been found to have no hold since it was marked.
spec fn is_cleared(id: Id) -> Bool {
  last Trash.set_busy(_, marked, is_busy) returned _
    and marked == id
    and is_busy
    and after Trash.set_busy returned _ { has_found_no_hold(id) }
}

// Returns true only if it has found that the tenant has no hold.
pub fn Job.read_holds(edit self, trash: Trash) -> Bool {
  claim Trash.holds called
  claim result == (has_found_no_hold(@id) and Trash.sync_holds never failed _)

  // A release is durable before the worker goes by it.
  claim if not @is_held() and @holds != old @holds {
    after Trash.holds returned _ { Trash.sync_holds returned _ }
  }

  {
    holds = trash.holds(@id)

    // A release that was killed may not be durable, and a power cut mustn't bring back a hold on a
    // tenant that has been half deleted since.
    if holds.labels.is_empty() and @holds != holds { trash.sync_holds() }
    @holds = holds
  } catch e {
    if tasks.is_canceled() { return false }
    if @holds is not none { warn(report.unreadable_holds(@terms.last_read, "{e}")) }
    @holds = none
    return false
  }

  not @is_held()
}

pub fn Job.condemn_if_due(edit self, trash: Trash, now: Moment) {
  claim Trash.condemn_if_due.calls.size <= 1

  // A deletion only begins by the terms that are saved now, however long the worker has run.
  claim before Trash.condemn_if_due(_, id, terms, time) {
    id == old @id
      and time == now
      and is_cleared(id)
      and last Trash.terms(_, asked) returned saved
      and asked == id
      and saved == terms
  }

  // Only a hold, or terms that can't be read, keep a due tenant where it is.
  claim if succeeds and now >= @terms.last_read.cooling_ends and not old @is_held() {
    Trash.condemn_if_due returned _ or Job.read_holds returned false or Trash.terms failed _
  }

  if @is_held() or not @terms.may_be_due(now) { return }
  trash.set_busy(@id, true)
  if @read_holds(trash) and @terms.confirm(trash, @id) {
    trash.condemn_if_due(@id, @terms.last_read, now) catch e {
      trash.set_busy(@id, false)
      fail e
    }
  }

  trash.set_busy(@id, false)
}

// Records why a due tenant couldn't be moved to the deleting shelf, or that nothing is in its way.
pub fn Job.set_holdup(edit self, take failure: Text?) {
  @progress.is_stuck = failure is not none
  @progress.obstacle = failure
}

// Call this regularly, for as long as the tenant's folder is on the deleting shelf.
pub fn Job.keep_erasing(edit self) {
  claim not @is_cooling()

  match @phase {
    :cooling => {
      if not @is_held() { say("{@terms.last_read.name} is due, and is being deleted") }
      @phase = :erasing(Eraser.new("{@id}", @step))

      // A count that's under way may have missed entries while the folder was changing shelves.
      if not @progress.is_counted { @begin_count() }
    }
    :stuck(until) => if Clock.monotonic() >= until and not @is_held() { @begin_another_pass() }
    :erasing(_) | :finished => {}
  }
}

fn Job.begin_another_pass(edit self) {
  @phase = :erasing(Eraser.new("{@id}", @step))
  @has_pass_failed = false
  @is_first_pass = false
  @begin_count()
}

fn Job.begin_count(edit self) {
  @census = Census.new("{@id}", @step)
  @found = @progress.done
  @lost_turns = 0
  @progress.is_counted = false
}

spec fn has_read_terms(batch: Batch, id: Id) -> Bool {
  batch.confirmed.has(id) or Trash.terms(_, id) returned _
}

// Counts a little, until the count is complete, and deals with one entry if the tenant is due.
pub fn Job.take_turn(edit self, trash: Trash, folders: TreeFolders, edit batch: Batch) {
  // Nothing is deleted until `keep_erasing` has been called.
  claim if old @is_cooling() { Eraser.take_turn never called }

  // A turn is one step through the tree, with at most one removal or cut.
  claim if old @phase is :erasing(_) {
    Eraser.take_turn called
      or Job.read_holds returned false
      or Trash.set_busy failed _
      or Trash.terms failed _
  }

  claim deletion_count() <= 1

  // Nothing of a held tenant is changed, not even its empty top folder.
  claim before Eraser.take_turn(eraser, folder, _) {
    eraser.top == "{old @id}" and identical(folder, folders.deleting) and is_cleared(old @id)
  }

  claim before Trash.finish(_, id, _) { id == old @id and is_cleared(old @id) }

  // Nor is anything of a tenant whose terms haven't been read in this batch.
  claim before Eraser.take_turn(_, _, _) { has_read_terms(old batch, old @id) }
  claim before Trash.finish(_, id, _) { has_read_terms(old batch, id) }
  claim every id in batch.confirmed { has_read_terms(old batch, id) }

  if not @terms.confirm_once(trash, @id, edit batch) { return }
  if @is_cooling() {
    if @read_holds(trash) { @count(folders.cooling) }
    return
  }

  // This prints once the mark has gone, or a full pipe could keep `hold` waiting.
  @erase_unless_held(trash, folders.deleting) catch e { @meet_obstacle("{e}") }
  if @is_finished() {
    say("{@terms.last_read.name} is deleted: {show_tally(@removed_with_top())}")
  }
}

fn Job.erase_unless_held(edit self, trash: Trash, deleting: io.Folder) {
  claim before Job.erase(job, _, _) { job.id == old @id and is_cleared(old @id) }

  trash.set_busy(@id, true) catch e {
    @sit_out()
    fail e
  }

  if @read_holds(trash) {
    @count(deleting)
    @erase(trash, deleting) catch e {
      trash.set_busy(@id, false)
      fail e
    }
  }

  trash.set_busy(@id, false)
}

fn Job.count(edit self, shelf: io.Folder) {
  // A count falls short if the tree has grown since, or had parts that it couldn't reach.
  taken = @progress.done.turns + @lost_turns
  if @progress.is_counted and taken > @progress.total.turns { @begin_count() }
  some(census) = edit @census else return
  if census.take_turn(shelf, edit @found) {
    @census = none
    @progress.total = @found
    @progress.is_counted = true
  } else {
    // A count that has begun again, as after a restart, mustn't hide what the last one found.
    @progress.total = @progress.total.at_least(@found)
  }
}

fn Job.erase(edit self, trash: Trash, deleting: io.Folder) {
  claim before Trash.finish(_, id, _) {
    id == old @id and Trash.set_busy never called and Trash.holds never called
  }

  :erasing(eraser) = edit @phase else return
  @progress.done.add(Tally { turns: 1 })
  depth = eraser.depth()
  outcome = eraser.take_turn(deleting, edit @progress.last_cut) catch e {
    @take_back_turn()
    fail e
  }

  @openings = max(@openings + eraser.depth() - depth, 0)  // It may leave one that was taken back.
  if outcome is :left_folder | :ended(_) { @take_back_turn() }
  match outcome {
    :removed(bytes) => @advance(Tally { entries: 1, bytes })
    :cut(bytes) => @advance(Tally { bytes })
    :moved_on | :left_folder => {}
    :ended(was_fruitless) => if was_fruitless { @sit_out() } else { @begin_another_pass() }
    :emptied => @finish(trash) catch e {
      @take_back_turn()
      if tasks.is_canceled() { return }
      @sit_out()
      fail e
    }
  }
}

// A turn that leaves an entry behind will have to be taken again, and so will those that opened the
// folders above it.
fn Job.take_back_turn(edit self) {
  turns = 1 + replace(edit @openings, 0)
  @progress.done.turns -= turns
  @lost_turns += turns
}

fn Job.advance(edit self, removed: Tally) {
  @progress.done.add(removed)
  @progress.is_stuck = false

  // An earlier pass's obstacle may be gone. If it isn't, this pass will meet it.
  if not @has_pass_failed { @progress.obstacle = none }
}

// Only a pass's first failure is shown, since a tree could have millions.
fn Job.meet_obstacle(edit self, take failure: Text) {
  if replace(edit @has_pass_failed, true) { return }
  if @progress.obstacle == failure and not @is_first_pass { return }
  warn(obstacle_warning(@terms.last_read, failure))
  @progress.obstacle = failure
}

fn Job.sit_out(edit self) {
  @phase = :stuck(Clock.monotonic() + retry_delay)
  @census = none
  @progress.is_stuck = true
}

fn Job.removed_with_top(self) -> Tally {
  var removed = @progress.done
  removed.add(Tally { entries: 1 })
  removed
}

fn Job.finish(edit self, trash: Trash) {
  receipt = Receipt { deleted_at: Clock.now(), removed: @removed_with_top() }
  if trash.finish(@id, receipt) {
    @phase = :finished
  } else {
    @take_back_turn()
    @sit_out()
  }
}
