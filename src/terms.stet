// What was agreed when a tenant left, and the rule that follows from it.
import json { Json }
import time

// The folder beside the tenants' own in which departed ones are kept.
pub const trash_name = ".gently"

pub type TenantName = Text where is_tenant_name(it), "has to be the name of a folder in ROOT"

fn is_tenant_name(name: Str) -> Bool {
  name is not "" | "." | ".." and name != trash_name and not name.contains("/")
}

pub data Terms { name: TenantName, retired_at: Moment, cooling_ends: Moment, promised_by: Moment? }

pub Terms is Json { is_saved = true }

// A tenant that's due may be deleted, and can't be restored.
pub fn Terms.is_due(self, now: Moment) -> Bool { now >= @cooling_ends }

// Whether the time can be saved and shown, which takes a year of four digits.
pub fn is_on_calendar(moment: Moment) -> Bool { time.min_millis <= moment.ms() <= time.max_millis }

// The time by which a tenant is to be gone. A date alone means the last second of that day, in UTC.
pub data Promise { by: Moment }

pub Promise is Shown {
  fn text(self) -> Text { time.format(@by) }
}

pub Promise is FromText {
  misfit = "must be a date or a time, such as 2027-06-04 or 2027-06-04T08:00:00Z"

  fn read(text: Str) -> Promise? {
    if time.Date.parse(text) is some(date) { return Promise { by: date.start_of_day() + 24h - 1s } }
    by = try time.parse(text)
    if is_on_calendar(by) { Promise { by } } else { none }
  }
}

// What replaces a promise: another, or the word "none".
pub data NewPromise { by: Moment? }

pub NewPromise is Shown {
  fn text(self) -> Text { @by.map(by => time.format(by)) else "none" }
}

pub NewPromise is FromText {
  misfit = "must be none, a date or a time, such as 2027-06-04 or 2027-06-04T08:00:00Z"

  fn read(text: Str) -> NewPromise? {
    if text == "none" { return NewPromise { by: none } }
    NewPromise { by: (try Promise.read(text)).by }
  }
}

test "a tenant is due from the very end of its cooling-off period" {
  start = Moment.epoch()
  terms = Terms { name: "acme", retired_at: start, cooling_ends: start + 1h, promised_by: none }
  expect not terms.is_due(start - 1h) and not terms.is_due(start + 1h - 1us)
  expect terms.is_due(start + 1h)
}

test "a promise is a date or a time" {
  expect Promise.read("2027-06-04")?.by == time.parse("2027-06-04T23:59:59Z")
  expect Promise.read("2027-06-04T10:00:00+02:00")?.by == time.parse("2027-06-04T08:00:00Z")
  expect Promise.read(each("", "soon", "2027-02-30", "9999-12-31T23:00:00-05:00")) is none
}
