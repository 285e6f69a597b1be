// The background worker. It rests for a whole interval, and then hands out one batch of turns.
import io
import tasks
import ./forecast { Rate }
import ./holds { is_held, never_held }
import ./job { Job, TreeFolders }
import ./outlook
import ./pace { Budget, Pace }
import ./progress { Progress, Snapshot }
import ./refusal { Refusal }
import ./report { Warnings, say, warn }
import ./rota { Rota }
import ./shrink { Step }
import ./terms_copy { Batch }
import ./trash { Id, Trash }
import ./eraser { Eraser, deletion_count }

// The least times between two looks at the shelves, and between two saves of the progress.
const scan_period = 1s
const save_period = 5s

pub type Period = Duration where it > 0s, "has to be more than 0s"

pub data Settings {
  budget: Budget,
  interval: Period,
  step: Step,
  slow_probe: Period,
  report_period: Period,
  stops_when_idle: Bool,
}

fn Settings.full_rate(self) -> Rate { F64(@budget) / @interval.float_seconds() }

// The forecast carries on from the last worker's rate, if this one's budget allows it.
fn first_rate(saved: Snapshot?, settings: Settings) -> Rate {
  some(snapshot) = saved else return settings.full_rate()
  min(snapshot.turns_per_second, settings.full_rate())
}

type Worker {
  trash: read Trash,
  folders: TreeFolders,
  step: Step,
  jobs: Map<Id, Job> = Map(),
  rota: Rota = Rota.new(),
  pace: Pace,
  rate: Rate,
  scan_failures: Warnings = Warnings {},
  probe_failures: Warnings = Warnings {},
  save_failures: Warnings = Warnings {},
  refresh_failures: Warnings = Warnings {},
  promises_at_risk: Warnings = Warnings {},
  saved: Snapshot?,
  inherited: Map<Id, Progress>,   // from an earlier run, for the tenants that have no job yet
  has_scanned: Bool = false,      // Until then it has nothing new to save.
  has_missed_work: Bool = false,  // Its last look failed, other than for tenants that are held.
}
  claim every id, job in @jobs { job.id == id and job.step == @step }

// The rota has every tenant that has work for a turn, and nobody who's gone.
spec fn Worker.has_everyone_in_rota(self) -> Bool {
  every id, job in @jobs {
    if job.wants_turns() { @rota.members.has(id) }
  } and every id in @rota.members { @jobs.has(id) }
}

// Something that's done at most once in a period.
type Chore { period: Duration, next: MonotonicTime }

fn Chore.new(period: Duration, first_after: Duration) -> Chore {
  Chore { period, next: Clock.monotonic() + first_after }
}

fn Chore.is_time(edit self) -> Bool {
  now = Clock.monotonic()
  if now < @next { return false }
  @next = now + @period
  true
}

// Works until it's canceled, or is idle and should stop. Then it returns false if it has had to
// leave something that may be due.
pub fn run(trash: Trash, settings: Settings) -> Bool {
  // Nothing is done before the worker's lock has been taken, or with other settings.
  claim before Worker.rest_and_work(_, given) {
    Trash.lock_for_worker returned _ and given == settings
  }

  claim before shrink.cut(_, step, _) { step == settings.step }

  // Only what's on the deleting shelf is erased.
  claim before Eraser.take_turn(_, folder, _) {
    any Trash.open_section(_, shelf) returned opened {
      shelf == :deleting and identical(opened, folder)
    }
  }

  // A job's terms are those that were saved under its number.
  claim before Job.new(id, terms, _, _) {
    last Trash.terms(_, asked) returned loaded and asked == id and loaded == terms
  }

  folders = TreeFolders {
    cooling: trash.open_section(:cooling),
    deleting: trash.open_section(:deleting),
  }

  _lock = trash.lock_for_worker()  // A second worker would double the budget.
  saved = trash.snapshot() catch e {
    if tasks.is_canceled() { return true }
    warn("counting afresh, since the saved progress can't be read: {e}")
    none
  }

  var worker = Worker {
    trash,
    folders,
    saved,
    inherited: resumed(saved, settings.step),
    step: settings.step,
    pace: Pace.new(settings.budget),
    rate: first_rate(saved, settings),
  }

  worker.rest_and_work(settings)
  as_cleanup(() => {
    worker.save_progress()
    worker.report()
  })

  not worker.has_missed_work and worker.jobs.all((_, job) => {
    job.is_held() or not (job.obstacles.is_stuck or job.terms.is_unreadable)
  })
}

fn Worker.rest_and_work(edit self, settings: Settings) {
  proved require @pace.budget == settings.budget
  proved require @has_everyone_in_rota()

  // Each batch is within the budget, and has a whole interval's rest of its own just before it.
  claim before Worker.work(_, turns) {
    turns <= settings.budget
      and after Worker.work returned _ { Timer.sleep called }
      and last Timer.sleep(time) returned :woke
      and time == settings.interval
  }

  // A round carries on from one batch to the next.
  claim never uses Rota.new
  claim never uses Rota.leave except [Worker.update_rota, Worker.work]
  claim never uses Rota.next except [Worker.work]

  var scanning = Chore.new(scan_period, 0s), saving = Chore.new(save_period, save_period)
  var reporting = Chore.new(settings.report_period, settings.report_period)
  loop {
    // Each batch needs this, and each look at the shelves keeps it.
    invariant @has_everyone_in_rota()

    began = Clock.monotonic()

    // The rest comes first, so that not even a restart puts two batches in one interval.
    if Timer.sleep(settings.interval) is not :woke { return }
    if scanning.is_time() {
      @scan()
      @reset_rate_if_idle(settings)
      if settings.stops_when_idle and @is_idle() { return }
    }

    if not @rota.members.is_empty() { @adjust_pace(settings.slow_probe) }
    @work(@pace.turns)
    if tasks.is_canceled() { return }
    @measure_rate(Clock.monotonic() - began, settings)
    if saving.is_time() { @save_progress() }
    if reporting.is_time() { @report() }
  }
}

fn Worker.is_idle(self) -> Bool { not @jobs.any((_, job) => job.is_worth_waiting_for()) }

// A disk that can't take the probe counts as busy. The work still goes on, since it may be full.
fn Worker.adjust_pace(edit self, slow_probe: Duration) {
  var failures = Set<Text>()
  is_disk_busy = (pace.probe(@trash.home) > slow_probe) catch e {
    if tasks.is_canceled() { return }
    _ = failures.add("the probe failed, so the pace is slowing: {e}")
    true
  }

  @probe_failures.update(failures)
  @pace.adjust(is_disk_busy)
}

fn Worker.measure_rate(edit self, elapsed: Duration, settings: Settings) {
  if not @rota.members.is_empty() { @rate = forecast.updated_rate(@rate, @pace.turns, elapsed) }
  @reset_rate_if_idle(settings)
}

// With no work left to time, the forecast assumes the whole budget. A tenant that this worker
// hasn't been able to look at yet, or whose terms or holds it can't read, may have work left.
fn Worker.reset_rate_if_idle(edit self, settings: Settings) {
  if not @rota.members.is_empty() or not @inherited.is_empty() { return }
  if @jobs.all((_, job) => job.holds is not none and not job.terms.is_unreadable) {
    @rate = settings.full_rate()
  }
}

fn Worker.work(edit self, turns: Size) {
  proved require @has_everyone_in_rota()
  claim @has_everyone_in_rota()
  claim deletion_count() <= turns
  claim before Eraser.take_turn(_, folder, _) { identical(folder, old @folders.deleting) }

  // Whoever the rota picks gets that one turn.
  claim if not @rota.members.is_empty() { Job.take_turn.calls.size == Rota.next.calls.size }

  claim before Job.take_turn(job, _, _, _) {
    last Rota.next returned some(chosen)
      and job.id == chosen
      and Rota.next.calls.size == Job.take_turn.calls.size + 1
  }

  // A tenant only loses anything in a batch in which its terms have been read.
  claim before Eraser.take_turn(_, _, _) {
    last Rota.next returned some(chosen) and Trash.terms(_, chosen) returned _
  }

  claim before Trash.finish(_, id, _) { Trash.terms(_, id) returned _ }

  // Nobody is dropped but the tenant that has just had its turn.
  claim before Rota.leave(_, id) { last Rota.next returned some(chosen) and id == chosen }

  var batch = Batch.new()
  for taken in 0..turns {
    // A tenant only leaves the rota when it has no work for a turn.
    invariant @has_everyone_in_rota()

    // Each turn so far was one pick, and made at most one removal or cut.
    invariant deletion_count() <= taken
    invariant Rota.next.calls.size == taken and Job.take_turn.calls.size == taken

    // So a tenant's later turns needn't read its terms again.
    invariant every tenant in batch.confirmed { Trash.terms(_, tenant) returned _ }

    if not tasks.yield_now() { return }
    id = @rota.next() else return
    edit job = @jobs.get(id) else panic("every member of the rota has a job")
    job.take_turn(@trash, @folders, edit batch)
    if not job.wants_turns() { @rota.leave(id) }
    if job.is_finished() { _ = @jobs.swap_remove(id) }
  }
}

// What went wrong in a look at the shelves, and with which tenant, if it was just one.
data Failure { message: Text, id: Id? }

// Brings the jobs and the rota into line with the shelves. One tenant's failure doesn't hold up the
// others.
fn Worker.scan(edit self) {
  claim @has_everyone_in_rota()

  @read_holds()
  for _, edit job in @jobs { job.retry_terms(@trash) }

  var failures = List<Failure>()
  @scan_shelves(edit failures) catch e { failures.push(Failure { message: "{e}", id: none }) }
  if not tasks.is_canceled() {
    @scan_failures.update(Set.of(failures.map(failure => failure.message)))
    @has_missed_work = not failures.all(failure => failure.id is some(id) and @is_held_on_disk(id))
  }

  @update_rota()
}

fn Worker.update_rota(edit self) {
  claim @has_everyone_in_rota()

  // The round goes on: nobody who stays loses a turn in it, or gets a second.
  claim every id in old @rota.members {
    if @may_stay_in_rota(id) {
      @rota.is_waiting(id) == (old @rota).is_waiting(id)
        and @rota.has_served(id) == (old @rota).has_served(id)
    }
  }

  for at, id in copy @rota.members {
    invariant every member in @rota.members {
      @jobs.has(member) or (old @rota.members)[at..].has(member)
    }

    if not @may_stay_in_rota(id) { @rota.leave(id) }
  }

  for id, job in @jobs {
    if job.wants_turns() { @rota.join(id) }
  }
}

fn Worker.may_stay_in_rota(self, id: Id) -> Bool {
  @jobs.get(id) is some(job) and not job.is_held()
}

// It asks the trash, since a tenant whose terms can't be read may have no job.
fn Worker.is_held_on_disk(self, id: Id) -> Bool {
  is_held(@trash.holds(id) catch _ { return true })
}

// Most tenants have never been held, so a listing saves reading each one's holds. If it fails, all
// are read, and each job reports its own failure.
fn Worker.read_holds(edit self) {
  listed = Set.of(@trash.ids(:holds) catch _ { @jobs.keys() })
  for id, edit job in @jobs {
    if listed.has(id) or job.holds != never_held { _ = job.read_holds(@trash) }
  }
}

spec fn has_synced_since_listing() -> Bool {
  after Trash.ids returned _ { Trash.sync_condemned returned _ }
}

fn Worker.scan_shelves(edit self, edit failures: List<Failure>) {
  // A tenant's deletion only begins once it has been seen on the deleting shelf, and its move there
  // has then been made durable.
  claim before Job.keep_erasing(job) {
    last Trash.ids(_, shelf) returned listed
      and shelf == :deleting
      and listed.has(job.id)
      and (not job.is_cooling() or has_synced_since_listing())
  }

  // Unless it reports a failure, it has asked of every cooling tenant whether it's due, and the
  // deletion of each one on the deleting shelf has begun.
  claim if succeeds and failures.is_empty() {
    after Trash.ids(_, shelf) returned listed {
      if shelf == :cooling {
        every id in listed { Worker.condemn_if_due(id: id) returned _ }
      }
    }
  }

  claim if succeeds and failures.is_empty() {
    last Trash.ids(_, shelf) returned listed
      and shelf == :deleting
      and every id in listed { @jobs.get(id) is some(job) and not job.is_cooling() }
  }

  cooling = @trash.ids(:cooling)
  for at, id in cooling {
    invariant if failures.is_empty() {
      after Trash.ids returned _ {
        every each in cooling[..at] { Worker.condemn_if_due(id: each) returned _ }
      }
    }

    @condemn_if_due(id) catch e { failures.push(Failure { message: "{e}", id }) }
  }

  condemned = @trash.ids(:deleting)
  if condemned.any(id => @jobs.get(id)?.is_cooling() else true) { @trash.sync_condemned() }
  for at, id in condemned {
    invariant if failures.is_empty() {
      every each in condemned[..at] { @jobs.get(each) is some(job) and not job.is_cooling() }
    }

    invariant has_synced_since_listing()
      or every each in condemned { @jobs.get(each) is some(job) and not job.is_cooling() }

    @job(id).keep_erasing() catch e { failures.push(Failure { message: "{e}", id }) }
  }

  present = Set.of(cooling + condemned)
  @jobs.retain((id, _) => present.has(id))
  @inherited.retain((id, _) => present.has(id) and not @jobs.has(id))
  @has_scanned = true
}

fn Worker.condemn_if_due(edit self, id: Id) {
  // A tenant is judged by its own job's terms, and by the clock as it is now.
  claim Trash.condemn_if_due.calls.size <= 1
  claim if succeeds {
    @jobs.has(id) and any Job.condemn_if_due(job, _, _) returned _ { job.id == id }
  }

  claim before Job.condemn_if_due(job, _, now) {
    job.id == id and last Clock.now returned time and time == now
  }

  trash = @trash
  edit job = @job(id)
  job.condemn_if_due(trash, Clock.now())
}

// Returns the tenant's job, which is made when the tenant is first seen.
fn Worker.job(edit self, id: Id) -> edit Job fails io.Error | Refusal {
  @jobs.get_or_insert_by(id, () => {
    var job = Job.new(id, @trash.terms(id), @step, @inherited.get(id) else Progress {})
    _ = job.read_holds(@trash)
    job
  })
}

// Returns the tenants' progress from an earlier run. Its counts only stand if the step is the same.
fn resumed(saved: Snapshot?, step: Step) -> Map<Id, Progress> {
  var tenants = Map<Id, Progress>()
  some(snapshot) = saved else return tenants
  for number, earlier in snapshot.tenants {
    id = Id.of(number) else continue
    uncounted = Progress { ..earlier, total: earlier.done, is_counted: false }
    tenants[id] = if snapshot.step == step { earlier } else { uncounted }
  }

  tenants
}

fn Worker.snapshot(self) -> Snapshot {
  var tenants = Map<Int, Progress>()
  for id, job in @jobs {
    if job.progress_to_save() is some(progress) { tenants[id] = progress }
  }

  for id, earlier in @inherited { _ = tenants.get_or_insert(id, earlier) }
  Snapshot { step: @step, turns_per_second: @rate, tenants }
}

// The work goes on if this fails, as it will on a full disk.
fn Worker.save_progress(edit self) {
  snapshot = @snapshot()
  if not @has_scanned or @saved == snapshot { return }
  @trash.replace_snapshot(snapshot) catch e {
    if e.reason is :canceled { return }  // It's saved again as the worker stops.
    return @save_failures.update(Set.of(["the progress couldn't be saved: {e}"]))
  }

  @save_failures.update(Set())
  @saved = snapshot
}

// Picks up each new promise, and each period that was changed by hand.
fn Worker.refresh_terms(edit self) {
  var warnings = Set<Text>()
  for _, edit job in @jobs {
    warning = job.refresh_terms(@trash) else continue
    if tasks.is_canceled() { return }
    _ = warnings.add(warning)
  }

  @refresh_failures.update(warnings)
}

fn Worker.report(edit self) {
  claim @has_everyone_in_rota()

  @refresh_terms()
  @read_holds()
  @update_rota()

  now = Clock.now()
  var outlooks = @jobs.map((_, job) => job.outlook())
  outlook.add_forecasts(edit outlooks, @rate, now)
  @promises_at_risk.update(Set.of(report.promise_warnings(outlooks, now)))
  if @rota.members.is_empty() { return }

  say("pace: {@pace.turns} of {@pace.budget} turns in each interval")
  for each in outlooks {
    if each.tenant.stage is :deleting and each.progress is not none and not each.tenant.is_held() {
      say("{each.tenant.terms.name}: {report.show_outlook(each)}")
    }
  }
}
