// How things stand, in words for the operator.
import printf
import system
import time
import unicode
import ./progress { Tally }
import ./trash { Tenant }

// Prints one line. Control characters, which a name may have, are escaped.
pub fn say(message: Str) { Console.line(system.unquoted_line(message)) }

pub fn warn(message: Str) { Log.line(system.unquoted_line("gently: warning: {message}")) }

// The warnings from a check that's repeated. Each is shown once, for as long as it lasts.
pub data Warnings { standing: Set<Text> = Set() }

pub fn Warnings.update(edit self, take current: Set<Text>) {
  for message in current.difference(@standing) { warn(message) }
  @standing = current
}

pub fn show_time(moment: Moment) -> Text { "{time.Timestamp.of(moment.round_down(1s))}" }

pub fn show_tally(tally: Tally) -> Text {
  "{tally.entries.with_noun("entry", "entries")}, {printf.format_size(tally.bytes, :binary)}"
}

fn show_stage(tenant: Tenant, now: Moment) -> Text {
  match tenant.stage {
    :cooling if tenant.terms.is_due(now) => "due"
    :cooling => "cooling until {show_time(tenant.terms.cooling_ends)}"
    :deleting => "deleting"
    :deleted(receipt) => "deleted at {show_time(receipt.deleted_at)}"
  }
}

pub fn format_status(tenants: [Tenant], now: Moment) -> Text {
  if tenants.is_empty() { return "No tenant has been retired.\n" }
  var rows: List<List<Text>> = [["TENANT", "STAGE", "PROMISED BY"]]
  for tenant in tenants {
    promise = tenant.terms.promised_by.map(by => show_time(by)) else "-"
    rows.push([tenant.terms.name, show_stage(tenant, now), promise])
  }

  unicode.format_table(rows, [])
}
