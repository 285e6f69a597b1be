// Whether each promised date is still within reach.
import ./forecast { Demand }
import ./progress { Progress, Snapshot }
import ./terms { Terms }
import ./trash { Tenant }

pub type Risk = overdue | cools_off_too_late | held | stuck | too_slow

// Progress is none until a worker has seen the tenant. While it's being counted, `expected_by` only
// covers what has been found so far.
pub data Outlook { tenant: Tenant, progress: Progress?, expected_by: Moment? = none }

pub fn assess(tenants: [Tenant], snapshot: Snapshot?, now: Moment) -> List<Outlook> {
  some(saved) = snapshot else return tenants.map(tenant => Outlook { tenant, progress: none })
  var outlooks = List<Outlook>(), demands = List<Demand>(), owners = List<Size>()
  var retries: Size = 0
  for index, tenant in tenants {
    progress = if tenant.stage is :deleted(_) { none } else { saved.tenants.get(tenant.id) }
    outlooks.push(Outlook { tenant, progress })
    some(known) = progress else continue
    if tenant.is_held() { continue }
    if known.is_being_retried { retries += 1 }
    if not known.is_stuck {
      wait = if tenant.stage is :cooling { max(tenant.terms.cooling_ends - now, 0s) } else { 0s }
      turns = max(known.total.turns - known.done.turns, 1)
      demands.push(Demand { wait, turns, is_counted: known.is_counted })
      owners.push(index)
    }
  }

  for index, time in forecast.times_to_finish(demands, saved.turns_per_second, retries) {
    outlooks[owners[index]].expected_by = now + time
  }

  outlooks
}

// Returns why the tenant's promised date looks out of reach, or none if it doesn't.
pub fn Outlook.risk(self, now: Moment) -> Risk? {
  // A promise is never broken in silence, whatever the forecast says, or left to a hold.
  claim if @tenant.stage is not :deleted(_) and @tenant.terms.promised_by is some(promised) {
    if now > promised or @tenant.is_held() { result is not none }
  }

  if @tenant.stage is :deleted(_) { return none }
  promised = try @tenant.terms.promised_by
  if now > promised { return :overdue }
  if @tenant.stage is :cooling and cools_off_too_late(@tenant.terms) { return :cools_off_too_late }
  if @tenant.is_held() { return :held }
  if @progress?.is_stuck == true { return :stuck }
  if (try @expected_by) > promised { :too_slow } else { none }
}

pub fn cools_off_too_late(terms: Terms) -> Bool {
  terms.promised_by is some(promised) and not terms.is_due(promised)
}
