// gently ROOT COMMAND
//
// ROOT is the folder that has a folder for each tenant.
import cli
import io
import sockets
import ./eraser
import ./forgetting
import ./holds { Label }
import ./job
import ./outlook
import ./pace
import ./refusal { Refusal }
import ./report { say, show_time, warn }
import ./shrink
import ./terms { NewPromise, Promise, TenantName, Terms, is_on_calendar }
import ./trash { Trash }
import ./worker

// Nothing is forgotten unless that's the command.
claim never uses forgetting.forget except [forget]

// Nothing else is removed outside a batch of turns, or shrunk without a count of its links.
claim never uses Fs.remove except [worker.Worker.work, io.Folder.save, forgetting.forget]
claim never uses Disk.resize except [shrink.cut]
claim never uses shrink.cut except [worker.Worker.work]
claim never uses worker.Worker.work except [worker.Worker.rest_and_work]

// The budget's claim counts these calls, so there mustn't be another way to remove or shrink.
claim never uses Fs.remove except [
  io.Folder.remove,
  io.Folder.remove_folder_if_empty,
  io.Folder.save,
]

claim never uses Disk.resize except [io.File.resize]

// The claims on these functions cover each removal and rename, so there mustn't be another.
claim never uses io.Folder.remove except [eraser.Eraser.take_turn, forgetting.forget]
claim never uses io.Folder.remove_folder_if_empty except [eraser.Eraser.take_turn, Trash.finish]

claim never uses io.Folder.rename_new except [
  eraser.Eraser.take_turn,
  Trash.retire,
  Trash.put_back,
  Trash.condemn_if_due,
]

claim never uses Trash.put_back except [Trash.restore, Trash.restore_numbered]
claim never uses Trash.condemn_if_due except [job.Job.condemn_if_due]
claim never uses job.Job.condemn_if_due except [worker.Worker.condemn_if_due]

// A rename that replaces, or a write that truncates, could lose a file too.
claim never uses Fs.rename except [io.Folder.rename_new, io.Folder.save]

claim never uses io.Folder.save except [
  Trash.retire,
  Trash.set_promise,
  Trash.save_holds,
  Trash.finish,
  Trash.save_snapshot,
  Trash.set_flags,
]

claim never uses Fs.write except [io.Folder.save, pace.probe]

// A tenant that may still be restored keeps its modes.
claim never uses FileControl.chmod_in except [eraser.Eraser.take_turn]

// Only a look at the shelves can begin a deletion.
claim never uses job.Job.keep_erasing except [worker.Worker.scan_shelves]
claim never uses eraser.Eraser.take_turn except [job.Job.take_turn]

// A job's claims about holds rely on these.
claim never uses Trash.set_busy except [Trash.while_busy]
claim never uses Trash.finish except [job.Job.take_turn]
claim never uses Trash.save_holds except [Trash.retire, Trash.hold, Trash.release]

// Deletes departed tenants' folders in the background, in fair turns.
data Gently {
  root: cli.File,  // the folder that has a folder for each tenant
  command: Command,
}

type Command =
  | retire(tenant: TenantName, Retire)  // take a tenant's folder out of use
  | restore(tenant: TenantName, Restore)  // put it back, during its cooling-off period
  | hold(tenant: TenantName, label: Label, Which)  // keep its files, for the matter LABEL
  | release(tenant: TenantName, label: Label, Which)  // lift that hold
  | promise(tenant: TenantName, date: NewPromise, Which)  // replace its promise, or give none
  | run(Run)  // delete the tenants that are due, until it's stopped
  | status  // show their progress, and any promise that's at risk
  | forget(date: Promise)  // remove the details of the tenants that were deleted by DATE

data Retire {
  cool_off: CoolOff = 168h,  // how long it can still be restored
  promise: Promise?,         // when it has to be gone
  holds: List<Label>,        // keep it until this hold is released
}

data Restore {
  number: Number?,  // which tenant of that name, as status shows it. By default, the last to leave
}

data Which {
  number: Number?,  // which tenant of that name, as status shows it, if there's more than one
}

data Run {
  budget: pace.Budget = 500,         // the most turns in an interval
  interval: worker.Period = 1s,      // the rest between two batches of turns
  step_kib: StepKib = 4096,          // what one turn cuts off a huge file
  slow_probe: worker.Period = 50ms,  // a probe write that takes longer halves the pace
  report_every: worker.Period = 1m,  // the time between reports of progress
  until_idle: Bool,                  // stop when there's nothing to do
}

type StepKib = Int where 4 <= it <= 1 << 30
type CoolOff = Duration where it >= 0s, "can't be negative"

// It's kept as text, since one that's too large for an Id is still a number, which no tenant has.
type Number = Text where is_counting_number(it), "has to be a whole number from 1 up"

fn is_counting_number(text: Str) -> Bool {
  text.bytes.all(byte => byte.is_digit()) and text.bytes.any(byte => byte != '0')
}

fn id_of(number: Number?) -> trash.Id? {
  digits = try number
  trash.id_from_digits(digits) else fail Refusal.no_such_number(digits)
}

Gently is cli.Cli { root as "ROOT", command as "COMMAND" }

Retire is cli.Cli {
  cool_off as "--cool-off DURATION", promise as "--promise DATE", holds as "--hold LABEL"
}

Restore is cli.Cli { number as "--number N" }
Which is cli.Cli { number as "--number N" }

Run is cli.Cli {
  budget as "--budget TURNS"
  interval as "--interval DURATION"
  slow_probe as "--slow-probe DURATION"
  report_every as "--report-every DURATION"
}

fn retire(root: Path, name: TenantName, options: Retire) -> u8 {
  // The tenant that was named gets the whole period that was asked for, counted from now.
  claim before Trash.retire(_, terms, labels) {
    last Clock.now returned now
      and labels == options.holds
      and terms.name == name
      and terms.cooling_ends == now + options.cool_off
  }

  now = Clock.now()
  cooling_ends = now + options.cool_off
  if not is_on_calendar(cooling_ends) {
    return cli.report(cli.invalid("gently", "--cool-off has to end before the year 10000"))
  }

  terms = Terms { name, retired_at: now, cooling_ends, promised_by: options.promise?.by }
  Trash.open_or_create(root).retire(terms, options.holds)
  say("{name} is retired, and can be restored until {show_time(cooling_ends)}")
  if not options.holds.is_empty() { say("{name} is on hold") }
  if outlook.cools_off_too_late(terms) { warn(report.promise_warning(terms, :cools_off_too_late)) }
  0
}

fn restore(root: Path, name: TenantName, options: Restore) -> u8 {
  // If a number was given, no other tenant is restored. Nor is one of another name.
  claim before Trash.put_back(_, id, terms, _) {
    terms.name == name and if options.number is some(number) { number.parse_digits(10) == id }
  }

  // Otherwise it's left to the rule about the last to leave.
  claim if options.number is none { Trash.restore_numbered never called }

  bin = Trash.open_or_create(root)
  id = if id_of(options.number) is some(numbered) {
    bin.restore_numbered(name, numbered)
    numbered
  } else {
    bin.restore(name)
  }

  say("{name} is restored")

  // Its holds ended as it left the trash, since its number is never used again.
  ended = bin.holds(id) catch e {
    warn("any holds on {name} have ended, and they can't be read: {e}")
    return 0
  }

  for label in ended.labels.sorted() { warn("the hold {label} on {name} has ended") }
  0
}

spec fn is_as_asked(tenant: TenantName, id: trash.Id?, name: TenantName, which: Which) -> Bool {
  tenant == name
    and if which.number is some(number) {
      id is some(given) and number.parse_digits(10) == given
    } else {
      id is none
    }
}

fn hold(root: Path, name: TenantName, label: Label, which: Which) -> u8 {
  claim before Trash.choose(_, tenant, id) { is_as_asked(tenant, id, name, which) }

  had_begun = Trash.open_or_create(root).hold(name, id_of(which.number), label)
  say(if had_begun { "{name} is on hold, but its deletion had begun" } else { "{name} is on hold" })
  0
}

fn release(root: Path, name: TenantName, label: Label, which: Which) -> u8 {
  claim before Trash.choose(_, tenant, id) { is_as_asked(tenant, id, name, which) }

  left = Trash.open_or_create(root).release(name, id_of(which.number), label)
  say(if left.labels.is_empty() { "{name} is released" } else { "{name} is still on hold" })
  0
}

fn promise(root: Path, name: TenantName, date: NewPromise, which: Which) -> u8 {
  claim before Trash.choose(_, tenant, id) { is_as_asked(tenant, id, name, which) }

  Trash.open_or_create(root).set_promise(name, id_of(which.number), date.by)
  match date.by {
    some(by) => say("{name} is promised by {show_time(by)}")
    none => say("{name} has no promise")
  }

  0
}

fn run(root: Path, options: Run) -> u8 {
  // The worker keeps to the step, the budget and the interval that the command line gave.
  claim before shrink.cut(_, step, _) { step == options.step_kib * 1024 }
  claim before worker.run(_, given) {
    given.budget == options.budget and given.interval == options.interval
  }

  // `reject_repeats` only covers the options that take a value.
  if Env.args().count(argument => argument == "--until-idle") > 1 {
    return cli.report(cli.invalid("gently", "--until-idle was given twice"))
  }

  settings = worker.Settings {
    budget: options.budget,
    interval: options.interval,
    step: options.step_kib * 1024,
    slow_probe: options.slow_probe,
    report_period: options.report_every,
    stops_when_idle: options.until_idle,
  }

  bin = Trash.open_or_create(root)
  (is_done, received) =
    sockets.until_signal([:int, :term, :hup], 30s, () => worker.run(bin, settings))
  if received is some(signal) { Signals.exit_with_signal(signal) }
  if is_done { 0 } else { io.report(1, "gently: some tenants couldn't be deleted") }
}

// Exits with 3 if it has a warning, so that a monitor needn't read the text.
fn status(root: Path) -> u8 {
  now = Clock.now()
  some(bin) = Trash.open_to_read(root) else {
    io.write_stdout(report.format_status([], [], now))
    return 0
  }

  var is_complete = true
  tenants = bin.tenants(problem => {
    Log.line("gently: {problem}")
    is_complete = false
  })

  snapshot = bin.snapshot() catch e {
    Log.line("gently: {e}")
    is_complete = false
    none
  }

  outlooks = outlook.assess(tenants, snapshot, now)
  warnings = report.status_warnings(outlooks, bin.is_worker_running(), now)
  io.write_stdout(report.format_status(outlooks, warnings, now))
  if not is_complete { 1 } else if warnings.is_empty() { 0 } else { 3 }
}

fn forget(root: Path, cutoff: Moment) -> u8 {
  var is_complete = true
  forgotten = forgetting.forget(Trash.open_or_create(root), cutoff, problem => {
    Log.line("gently: {problem}")
    is_complete = false
  })

  for former in forgotten { say("{former.name}, number {former.id}, is forgotten") }
  if forgotten.is_empty() { say("No tenant was forgotten.") }
  if is_complete { 0 } else { 1 }
}

fn main() -> u8 {
  Gently { root, command } = cli.read<Gently>("gently", reject_repeats: true) catch e {
    return cli.report(e)
  }

  {
    match command {
      :retire(name, options) => retire(root.path(), name, options)
      :restore(name, options) => restore(root.path(), name, options)
      :hold(name, label, which) => hold(root.path(), name, label, which)
      :release(name, label, which) => release(root.path(), name, label, which)
      :promise(name, date, which) => promise(root.path(), name, date, which)
      :run(options) => run(root.path(), options)
      :status => status(root.path())
      :forget(date) => forget(root.path(), date.by)
    }
  } catch e {
    io.report(1, "gently: {e}")
  }
}
