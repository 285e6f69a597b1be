// How things stand, in words for the operator.
import printf
import system
import time
import unicode
import ./outlook { Outlook, Risk }
import ./progress { Progress, Tally }
import ./terms { Terms, is_on_calendar }
import ./trash { Stage, Tenant }

// Prints one line. Control characters, which a name may have, are escaped.
pub fn say(message: Str) { Console.line(system.unquoted_line(message)) }

pub fn warn(message: Str) { Log.line(system.unquoted_line("gently: warning: {message}")) }

// The warnings from a check that's repeated. Each is shown once, for as long as it lasts.
pub data Warnings { standing: Set<Text> = Set() }

pub fn Warnings.update(edit self, take current: Set<Text>) {
  for message in current.difference(@standing) { warn(message) }
  @standing = current
}

pub fn show_time(moment: Moment) -> Text { "{time.Timestamp.of(moment.round_down(1s))}" }

pub fn show_tally(tally: Tally) -> Text {
  "{tally.entries.with_noun("entry", "entries")}, {printf.format_size(tally.bytes, :binary)}"
}

fn show_stage(tenant: Tenant, now: Moment) -> Text {
  match tenant.stage {
    :cooling if tenant.terms.is_due(now) => "due"
    :cooling => "cooling until {show_time(tenant.terms.cooling_ends)}"
    :deleting => "deleting"
    :deleted(receipt) => "deleted at {show_time(receipt.deleted_at)}"
  }
}

fn show_progress(progress: Progress, stage: Stage) -> Text {
  Progress { done, total, .. } = progress
  found = show_tally(total)
  has_failed = stage is :deleting and (progress.is_stuck or progress.obstacle is not none)
  if done.turns == 0 and not has_failed {
    return if progress.is_counted { found } else { "counting: {found} so far" }
  }

  if progress.is_stuck { return "stuck, after removing {show_tally(done)}" }
  if not progress.is_counted { return "removed {show_tally(done)} of at least {found}" }

  // It isn't 100% until the tenant is gone, whatever the count said.
  percent = done.turns * 100 / max(total.turns, done.turns + 1)
  "{percent}%: removed {show_tally(done)} of {found}"
}

pub fn show_outlook(outlook: Outlook) -> Text {
  if outlook.tenant.stage is :deleted(receipt) { return "removed {show_tally(receipt.removed)}" }
  some(progress) = outlook.progress else return "not counted yet"
  shown = show_progress(progress, outlook.tenant.stage)
  some(by) = outlook.expected_by else return shown
  if not progress.is_counted { return shown }
  "{shown}; expected {if is_on_calendar(by) { show_time(by) } else { "never" }}"
}

table explain(risk: Risk) -> Str {
  :overdue            => "that time has passed"
  :cools_off_too_late => "its cooling-off period ends later"
  :held               => "it's on hold"
  :stuck              => "what's left can't be removed"
  :too_slow           => "there's too much work for the current pace"
}

// It leaves out the forecast, so that it stays the same, and the worker shows it just once.
pub fn promise_warning(terms: Terms, risk: Risk) -> Text {
  promised = terms.promised_by else panic("only a promise can be at risk")
  "{terms.name} is promised by {show_time(promised)}, which looks out of reach: {explain(risk)}"
}

pub fn obstacle_warning(terms: Terms, obstacle: Str) -> Text {
  "{terms.name} can't be deleted completely: {obstacle}"
}

pub fn unreadable_terms(terms: Terms, failure: Str) -> Text {
  "{terms.name} is left as it is, since its terms can't be read: {failure}"
}

pub fn unreadable_promise(terms: Terms, failure: Str) -> Text {
  "{terms.name} may have a new promise, which can't be read: {failure}"
}

pub fn unreadable_holds(terms: Terms, failure: Str) -> Text {
  "{terms.name} is treated as held, since its holds can't be read: {failure}"
}

pub fn promise_warnings(outlooks: [Outlook], now: Moment) -> List<Text> {
  outlooks.filter_map(outlook => promise_warning(outlook.tenant.terms, try outlook.risk(now)))
}

pub fn status_warnings(outlooks: [Outlook], is_worker_running: Bool, now: Moment) -> List<Text> {
  var warnings = promise_warnings(outlooks, now)
  for outlook in outlooks {
    if outlook.progress?.obstacle is some(obstacle) {
      warnings.push(obstacle_warning(outlook.tenant.terms, obstacle))
    }
  }

  if not is_worker_running and outlooks.any(outlook => outlook.tenant.is_owed_work(now)) {
    warnings.push("a tenant is due, and no worker is running")
  }

  warnings
}

pub fn format_status(outlooks: [Outlook], warnings: [Text], now: Moment) -> Text {
  if outlooks.is_empty() { return "No tenant has been retired.\n" }
  var rows: List<List<Text>> = [["NUMBER", "TENANT", "STAGE", "PROMISED BY", "PROGRESS"]]
  for outlook in outlooks {
    tenant = outlook.tenant
    promise = tenant.terms.promised_by.map(by => show_time(by)) else "-"
    stage = "{show_stage(tenant, now)}{if tenant.is_held() { ", held" } else { "" }}"
    rows.push(["{tenant.id}", tenant.terms.name, stage, promise, show_outlook(outlook)])
  }

  var status = unicode.format_table(rows, [])
  for outlook in outlooks {
    Tenant { id, terms, holds, .. } = outlook.tenant
    for label in holds?.labels.sorted() else [] {
      status.add("hold: {id} {printf.replace_control_chars(terms.name)}: {label}\n")
    }
  }

  for warning in warnings {
    status.add("warning: {printf.replace_control_chars(warning)}\n")
  }

  status
}
