// What has kept a tenant from being deleted, and whether it's stuck.
//
// A tenant is stuck from when it gets nowhere until something of it goes, or a handover that had
// failed no longer does. That lasts through the minute that it sits out, the passes that try it
// again, and any restart.
import ./progress { Progress }

pub type Obstacles {
  pub readonly latest: Text?,
  pub readonly is_stuck: Bool,
  pub readonly is_first_pass: Bool = true,  // of this worker, so `latest` may be an earlier one's
  pub readonly has_had_retry: Bool,         // The last worker was trying it again as it saved.
  has_pass_met_one: Bool = false,
}

pub fn Obstacles.new(saved: Progress) -> Obstacles {
  Obstacles {
    latest: saved.obstacle,
    is_stuck: saved.is_stuck,
    has_had_retry: saved.is_being_retried,
  }
}

// Records why a due tenant couldn't be moved to the deleting shelf, or that nothing is in its way.
pub fn Obstacles.record_handover(edit self, take failure: Text?) {
  @is_stuck = failure is not none
  @latest = failure
}

// Returns true if it's worth a warning. Only a pass's first failure is, since a tree could have
// millions, and not if this worker has already reported it.
pub fn Obstacles.record_failure(edit self, failure: Str) -> Bool {
  if replace(edit @has_pass_met_one, true) { return false }
  if @latest == failure and not @is_first_pass { return false }
  @latest = copy failure
  true
}

pub fn Obstacles.record_removal(edit self) {
  @is_stuck = false

  // An earlier pass's obstacle may be gone. If it isn't, this pass will meet it.
  if not @has_pass_met_one { @latest = none }
}

pub fn Obstacles.mark_stuck(edit self) { @is_stuck = true }

pub fn Obstacles.begin_another_pass(edit self) {
  @has_pass_met_one = false
  @is_first_pass = false
}
