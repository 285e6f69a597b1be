// How much of the budget to use. As with TCP's window, it rises slowly and falls quickly.
import io

pub type Budget = Int where 1 <= it <= 1_000_000_000

// A quiet disk takes the pace from nothing to the whole budget in this many intervals.
const rises_to_full_pace = 16

const probe_name = "probe"
const probe_bytes = 4096

pub type Pace { pub readonly budget: Budget, pub readonly turns: Size = 1 }
  // However busy the disk is, the work never stops altogether.
  claim 1 <= @turns <= @budget

pub fn Pace.new(budget: Budget) -> Pace { Pace { budget } }

pub fn Pace.adjust(edit self, is_disk_busy: Bool) {
  claim @budget == old @budget
  claim if is_disk_busy { @turns == 1 or @turns * 2 <= old @turns }
  claim if not is_disk_busy { @turns == @budget or @turns > old @turns }

  @turns = if is_disk_busy {
    max(@turns / 2, 1)
  } else {
    min(@turns + @budget.ceil_div(rises_to_full_pace), @budget)
  }
}

// Times a small write all the way to the disk. It overwrites the same block each time, so that it
// needs no free space. The file is opened afresh, since a failed sync spoils a handle for good.
pub fn probe(folder: io.Folder) -> Duration {
  file = folder.open_to_write(probe_name, durable: false)

  // Some disks skip a write of zeros, or one that changes nothing.
  block = Random.bytes(probe_bytes)
  start = Clock.monotonic()
  file.write_at(0, block)
  file.sync()
  Clock.monotonic() - start
}

test "the pace rises by sixteenths, and falls by halves" {
  var pace = Pace.new(160), seen = List<Int>()
  for is_disk_busy in [false, false, false, true, true, false] {
    pace.adjust(is_disk_busy)
    seen.push(pace.turns)
  }

  expect seen == [11, 21, 31, 15, 7, 17]
}
