// How things stand, in words for the operator.
import printf
import system
import time
import unicode
import ./progress { Progress, Snapshot, Tally }
import ./trash { Tenant }

// Prints one line. Control characters, which a name may have, are escaped.
pub fn say(message: Str) { Console.line(system.unquoted_line(message)) }

pub fn warn(message: Str) { Log.line(system.unquoted_line("gently: warning: {message}")) }

// The warnings from a check that's repeated. Each is shown once, for as long as it lasts.
pub data Warnings { standing: Set<Text> = Set() }

pub fn Warnings.update(edit self, take current: Set<Text>) {
  for message in current.difference(@standing) { warn(message) }
  @standing = current
}

pub fn show_time(moment: Moment) -> Text { "{time.Timestamp.of(moment.round_down(1s))}" }

pub fn show_tally(tally: Tally) -> Text {
  "{tally.entries.with_noun("entry", "entries")}, {printf.format_size(tally.bytes, :binary)}"
}

fn show_stage(tenant: Tenant, now: Moment) -> Text {
  match tenant.stage {
    :cooling if tenant.terms.is_due(now) => "due"
    :cooling => "cooling until {show_time(tenant.terms.cooling_ends)}"
    :deleting => "deleting"
    :deleted(receipt) => "deleted at {show_time(receipt.deleted_at)}"
  }
}

pub fn show_progress(progress: Progress) -> Text {
  Progress { done, total, .. } = progress
  found = show_tally(total)
  if done.turns == 0 {
    return if progress.is_counted { found } else { "counting: {found} so far" }
  }

  if progress.is_stuck { return "stuck, after removing {show_tally(done)}" }
  if not progress.is_counted { return "removed {show_tally(done)}, and still counting" }

  // It isn't 100% until the tenant is gone, whatever the count said.
  percent = done.turns * 100 / max(total.turns, done.turns + 1)
  "{percent}%: removed {show_tally(done)} of {found}"
}

pub fn format_status(tenants: [Tenant], snapshot: Snapshot?, now: Moment) -> Text {
  if tenants.is_empty() { return "No tenant has been retired.\n" }
  var rows: List<List<Text>> = [["TENANT", "STAGE", "PROMISED BY", "PROGRESS"]]
  for tenant in tenants {
    promise = tenant.terms.promised_by.map(by => show_time(by)) else "-"
    progress = if tenant.stage is :deleted(receipt) {
      "removed {show_tally(receipt.removed)}"
    } else {
      snapshot?.tenants.get(tenant.id).map(found => show_progress(found)) else "not counted yet"
    }

    rows.push([tenant.terms.name, show_stage(tenant, now), promise, progress])
  }

  unicode.format_table(rows, [])
}
