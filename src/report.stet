// How things stand, in words for the operator.
import system
import time
import unicode
import ./terms { Terms }

// Prints one line. Control characters, which a name may have, are escaped.
pub fn say(message: Str) { Console.line(system.unquoted_line(message)) }

pub fn show_time(moment: Moment) -> Text { "{time.Timestamp.of(moment.round_down(1s))}" }

pub fn format_status(tenants: [Terms], now: Moment) -> Text {
  if tenants.is_empty() { return "No tenant has been retired.\n" }
  var rows: List<List<Text>> = [["TENANT", "STAGE", "PROMISED BY"]]
  for terms in tenants {
    stage = if terms.is_due(now) { "due" } else { "cooling until {show_time(terms.cooling_ends)}" }
    rows.push([terms.name, stage, terms.promised_by.map(by => show_time(by)) else "-"])
  }

  unicode.format_table(rows, [])
}
