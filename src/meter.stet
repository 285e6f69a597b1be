// How much work a tenant's deletion takes, and how much of it is done.
//
// The percentage and the forecast go by turns, so a turn only counts as done if it won't have to be
// taken again. One that leaves an entry behind will, and so will those that opened the folders
// above that entry. Those are lost turns.
import io
import ./census { Census }
import ./eraser { Outcome }
import ./progress { Progress, Tally }
import ./shrink { Step }

pub type Meter {
  pub readonly done: Tally,
  pub readonly total: Tally,  // or the most that any count has found, until one is complete
  pub readonly is_counted: Bool,
  top: Text,
  step: Step,
  count: Count? = none,
  openings: Size = 0,    // the turns in `done` that opened folders which the eraser is still in
  lost_turns: Size = 0,  // since the last count began
}

// A count that's under way. What was done before it began is part of what it has found.
type Count { census: Census, found: Tally }

// Carries on from saved progress. A count that wasn't complete begins again.
pub fn Meter.new(top: Str, step: Step, saved: Progress) -> Meter {
  var meter = Meter {
    done: saved.done,
    total: saved.total,
    is_counted: saved.is_counted,
    top,
    step,
  }

  if not meter.is_counted { meter.begin_count() }
  meter
}

pub fn Meter.is_counting(self) -> Bool { @count is not none }

pub fn Meter.begin_count(edit self) {
  @count = Count { census: Census.new(@top, @step), found: @done }
  @lost_turns = 0
  @is_counted = false
}

pub fn Meter.stop_count(edit self) { @count = none }

// Counts a little more, unless the count is complete.
pub fn Meter.count_on(edit self, shelf: io.Folder) {
  // A count falls short if the tree has grown since, or had parts that it couldn't reach.
  if @is_counted and @done.turns + @lost_turns > @total.turns { @begin_count() }
  some(count) = edit @count else return
  if count.census.take_turn(shelf, edit count.found) {
    @total = count.found
    @is_counted = true
    @count = none
  } else {
    // A count that has begun again, as after a restart, mustn't hide what the last one found.
    @total = @total.at_least(count.found)
  }
}

// Call this when the eraser has gone into a folder, or out of one if `levels` is negative.
pub fn Meter.change_depth(edit self, levels: Int) {
  @openings = max(@openings + levels, 0)  // It may leave one whose opening was already lost.
}

pub fn Meter.record(edit self, outcome: Outcome) {
  match outcome {
    :removed(bytes) => @done.add(Tally { entries: 1, bytes, turns: 1 })
    :cut(bytes) => @done.add(Tally { bytes, turns: 1 })
    :moved_on => @done.add(Tally { turns: 1 })
    :emptied => @done = @done_with_top()  // The job has removed the top in the same turn.
    :left_folder | :ended(_) => @record_lost_turn()
  }
}

// A later pass will have to open the same folders, so their openings no longer count either.
pub fn Meter.record_lost_turn(edit self) {
  @done.turns -= @openings
  @lost_turns += @openings + 1
  @openings = 0
}

// What will have been done once an emptied tenant's top folder has gone too.
pub fn Meter.done_with_top(self) -> Tally {
  var done = @done
  done.add(Tally { entries: 1, turns: 1 })
  done
}
