// The worker's copy of a tenant's terms, and when it can be trusted.
//
// The saved terms can be changed or damaged at any time, and reading everyone's at each look would
// be too slow. So the copy alone only serves for reports, and to say that a tenant can't be due
// yet. The terms are read again at these times:
//
//   confirm              just before the tenant is handed over
//   confirm_once         before its first turn in each batch
//   retry_if_unreadable  at each look at the trash, if one of those has failed
//   refresh              for each report
//
// The first three decide whether the tenant is left as it is. A refresh never does.
import tasks
import ./report { warn }
import ./terms { Terms }
import ./trash { Id, Trash }

pub type TermsCopy {
  pub readonly last_read: Terms,
  pub readonly is_unreadable: Bool = false,  // They couldn't be confirmed, and haven't been since.
  earliest_end: Moment,                      // of the cooling-off period, in any terms so far
}
  claim @earliest_end <= @last_read.cooling_ends

pub fn TermsCopy.new(take terms: Terms) -> TermsCopy {
  TermsCopy { earliest_end: terms.cooling_ends, last_read: terms }
}

// A period that was lengthened by hand may be put back, so this goes by the earliest end.
pub fn TermsCopy.may_be_due(self, now: Moment) -> Bool { now >= @earliest_end }

// Returns true if the copy is now what's saved.
pub fn TermsCopy.confirm(edit self, trash: Trash, id: Id) -> Bool {
  claim if result { Trash.terms(_, id) returned _ } else { Trash.terms failed _ }

  @read(trash, id) catch e {
    if tasks.is_canceled() { return false }
    if not @is_unreadable { warn(report.unreadable_terms(@last_read, "{e}")) }
    @is_unreadable = true
    return false
  }

  @is_unreadable = false
  true
}

// The tenants whose terms have been confirmed in one batch of turns.
pub type Batch { pub readonly confirmed: Set<Id> }

pub fn Batch.new() -> Batch { Batch { confirmed: Set() } }

// Returns true if the terms have been confirmed in this batch, now or for an earlier turn.
pub fn TermsCopy.confirm_once(edit self, trash: Trash, id: Id, edit batch: Batch) -> Bool {
  if batch.confirmed.has(id) { return true }
  if not @confirm(trash, id) { return false }
  _ = batch.confirmed.add(id)
  true
}

pub fn TermsCopy.retry_if_unreadable(edit self, trash: Trash, id: Id) {
  if @is_unreadable { _ = @confirm(trash, id) }
}

// Picks up a new promise, or a period that was changed by hand, so the tenant may fall due sooner.
// If the terms can't be read, the copy stands, and this returns a warning.
pub fn TermsCopy.refresh(edit self, trash: Trash, id: Id) -> Text? {
  @read(trash, id) catch e { return report.unreadable_promise(@last_read, "{e}") }
  none
}

fn TermsCopy.read(edit self, trash: Trash, id: Id) {
  terms = trash.terms(id)
  @earliest_end = min(@earliest_end, terms.cooling_ends)
  @last_read = terms
}
