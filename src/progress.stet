// What's saved of how far a tenant's deletion has got. It never decides whether a tenant is
// deleted, but `last_cut` does decide where a huge file is cut next, and when it's removed.
import json { Json }
import ./forecast { Rate }
import ./shrink { Cut }

// Clones share their blocks, so a tree's files can add up to more than any disk holds.
const max_tally = 1 << 56

pub data Tally { entries: Size = 0, bytes: Size = 0, turns: Size = 0 }

pub fn Tally.add(edit self, more: Tally) {
  @entries = min(@entries + more.entries, max_tally)
  @bytes = min(@bytes + more.bytes, max_tally)
  @turns = min(@turns + more.turns, max_tally)
}

pub fn Tally.at_least(self, other: Tally) -> Tally {
  Tally {
    entries: max(@entries, other.entries),
    bytes: max(@bytes, other.bytes),
    turns: max(@turns, other.turns),
  }
}

pub data Progress {
  done: Tally = Tally {},  // It leaves out the turns that will have to be taken again.
  // the whole job, or the most that any count has found until one is complete
  total: Tally = Tally {},
  is_counted: Bool = false,
  obstacle: Text? = none,          // the latest reason that something was left
  is_stuck: Bool = false,          // Its last whole pass, or its handover, got nowhere.
  is_being_retried: Bool = false,  // It's stuck, but has work for a turn, so it isn't sitting out.
  last_cut: Cut? = none,           // where the next cut of that file is measured from
}

// What the worker saves, for `status` and for its own next run.
pub data Snapshot {
  step: Int,  // what the counts of turns assume
  turns_per_second: Rate,
  tenants: Map<Int, Progress>,
}

pub Snapshot is Json { is_saved = true }

// What's kept once a tenant is gone.
pub data Receipt { deleted_at: Moment, removed: Tally }

pub Receipt is Json { is_saved = true }

// It goes by the time that `status` shows, which is in whole seconds.
pub fn Receipt.is_at_or_before(self, cutoff: Moment) -> Bool {
  @deleted_at.round_down(1s) <= cutoff
}
