// How far a tenant's deletion has got.
import json { Json }

pub data Tally { entries: Size = 0, bytes: Size = 0 }

// What's kept once a tenant is gone.
pub data Receipt { deleted_at: Moment, removed: Tally }

pub Receipt is Json { is_saved = true }

pub fn Tally.add(edit self, entries: Size, bytes: Size) {
  @entries += entries
  @bytes += bytes
}
