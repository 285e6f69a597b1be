// Whether each promised date is still within reach.
import ./forecast { Demand, Rate }
import ./progress { Progress, Snapshot }
import ./terms { Terms }
import ./trash { Tenant }

pub type Risk = overdue | cools_off_too_late | held | stuck | too_slow

// Progress is none if there's none to go by, as before a worker has seen the tenant. While it's
// being counted, `expected_by` only covers what has been found so far.
pub data Outlook { tenant: Tenant, progress: Progress?, expected_by: Moment? = none }

// Goes by what a worker last saved.
pub fn assess(tenants: [Tenant], snapshot: Snapshot?, now: Moment) -> List<Outlook> {
  some(saved) = snapshot else return tenants.map(tenant => Outlook { tenant, progress: none })
  var outlooks = tenants.map(tenant => {
    progress = if tenant.stage is :deleted(_) { none } else { saved.tenants.get(tenant.id) }
    Outlook { tenant, progress }
  })

  add_forecasts(edit outlooks, saved.turns_per_second, now)
  outlooks
}

// Fills in `expected_by`. A tenant that's held, or has no progress, takes no share of the turns.
pub fn add_forecasts(edit outlooks: [Outlook], rate: Rate, now: Moment) {
  var demands = List<Demand>(), owners = List<Size>(), retries: Size = 0
  for index, outlook in outlooks {
    tenant = outlook.tenant
    some(known) = outlook.progress else continue
    if tenant.is_held() { continue }
    if known.is_being_retried { retries += 1 }
    if not known.is_stuck {
      wait = if tenant.stage is :cooling { max(tenant.terms.cooling_ends - now, 0s) } else { 0s }
      turns = max(known.total.turns - known.done.turns, 1)
      demands.push(Demand { wait, turns, is_counted: known.is_counted })
      owners.push(index)
    }
  }

  for index, time in forecast.times_to_finish(demands, rate, retries) {
    outlooks[owners[index]].expected_by = now + time
  }
}

// Returns why the tenant's promised date looks out of reach, or none if it doesn't.
pub fn Outlook.risk(self, now: Moment) -> Risk? {
  // A promise is never broken in silence, whatever the forecast says, or left to a hold.
  claim if @tenant.stage is not :deleted(_) and @tenant.terms.promised_by is some(promised) {
    if now > promised or @tenant.is_held() { result is not none }
  }

  if @tenant.stage is :deleted(_) { return none }
  promised = try @tenant.terms.promised_by
  if now > promised { return :overdue }
  if @tenant.stage is :cooling and cools_off_too_late(@tenant.terms) { return :cools_off_too_late }
  if @tenant.is_held() { return :held }
  if @progress?.is_stuck == true { return :stuck }
  if (try @expected_by) > promised { :too_slow } else { none }
}

pub fn cools_off_too_late(terms: Terms) -> Bool {
  terms.promised_by is some(promised) and not terms.is_due(promised)
}
