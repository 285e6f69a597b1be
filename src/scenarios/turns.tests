// The budget, how the tenants share it, and how the pace follows the disk.
import server/scenarios { main_host, set_disk_fault, start_command, wait }
import ../main { with_tenants }
import ./helpers/commands { gently, show_status }
import ./helpers/disk { allow_everything, deny, left_of, write_huge_file, write_small_files }
import ./helpers/tenants { retire_new }

// The removals and cuts that a tenant's files still take, at a step of 4 KiB.
fn work_left(id: Int) -> Int {
  main_host().edit_disk(
    disk => disk.files
      .filter_map((path, contents) => {
        is_theirs =
          ["cooling", "deleting"].any(shelf => path.starts_with("srv/.gently/{shelf}/{id}/"))
        if is_theirs { contents.size.ceil_div(4096) } else { none }
      })
      .sum()
  )
}

// What each tenant had left just after each batch, in the order that they were retired.
type History = List<List<Int>>

// Returns the first batch that cost the tenant anything.
fn first_loss(history: History, tenant: Size) -> Int {
  history.find_where(left => left[tenant] < history[0][tenant]) else panic("all are deleted")
}

// Returns how many more removals and cuts one tenant has had than another, since the batch `from`,
// for each batch after which both still had work.
fn leads(history: History, one: Size, other: Size, from: Int) -> List<Int> {
  start = history[from]
  shared = history[from..].filter(left => left[one] > 0 and left[other] > 0)
  shared.map(left => (start[one] - left[one]) - (start[other] - left[other]))
}

// How many files of the first tenant go in this much time.
fn removed_in(time: Duration) -> Int {
  before = left_of(1)
  wait(time)
  before - left_of(1)
}

test "tenants share the budget equally, even if a round is longer than it" with scenarios {
  with_tenants(() => {
    for name in ["a", "b", "c", "d", "e"] { retire_new(name, 12) }
    budget = each(1, 3, 7)
    _ = start_command("srv run --budget {budget}")
    var totals = List<Int>()
    while totals.last() != 0 {
      left = [1, 2, 3, 4, 5].map(id => left_of(id))
      expect (left.max() else 0) - (left.min() else 0) <= 1
      totals.push(left.sum())
      expect totals.size < 400

      // Five samples span one interval.
      if totals.size >= 5 { expect totals[totals.size - 5] - left.sum() <= budget }
      wait(249ms)
    }
  })
}

test "shares stay equal as tenants fall due, shrink huge files and come back from being stuck"
    with scenarios {
  budget = each(1, 3, 7)
  due_at_batch = each(6..=8)  // These fall at different places in a round.
  with_tenants(() => {
    (steady, huge, late, stuck, cooling) = (0, 1, 2, 3, 4)
    work = 20 + 8 * budget  // It's enough that all four are being deleted together for a while.
    retire_new("steady", work)
    write_huge_file("srv/huge/file", work * 4096)
    _ = gently("retire huge --cool-off 0s")
    retire_new("late", work, "--cool-off {due_at_batch * 5 - 1}s")
    write_small_files("srv/stuck/docs", work)
    _ = gently("retire stuck --cool-off 0s")
    retire_new("cooling", 40, "--cool-off 1h")  // Its count takes turns too.
    deny("srv/.gently/deleting/4/docs")

    worker = start_command("srv run --budget {budget} --interval 5s --step-kib 4")
    wait(2s)
    var history: History = [], stuck_at: Int? = none
    while history.last() != [0, 0, 0, 0, 40] {
      expect history.size < 200
      if stuck_at is none and show_status().contains("stuck, after") {
        stuck_at = history.size
        allow_everything()
      }

      history.push([1, 2, 3, 4, 5].map(id => work_left(id)))
      wait(5s)
    }

    expect worker.stderr().lines().size == 1 and worker.stderr().contains("stuck can't be deleted")
    for batch in 1..history.size {
      expect history[batch - 1].sum() - history[batch].sum() <= budget
      expect history[batch][cooling] == 40
    }

    // Once two have begun, there's no stretch in which one gets two turns more than the other.
    for one in [steady, huge, late, stuck] {
      for other in [steady, huge, late, stuck] {
        began = max(first_loss(history, one), first_loss(history, other))
        gaps = leads(history, one, other, began)
        expect gaps.size >= 5 and (gaps.max() else 0) - (gaps.min() else 0) <= 1
      }
    }

    // A tenant gets its turns from the first batch at which it's due, or has sat out its minute.
    // It may have to wait for a round to end, and opening each of its folders takes a turn.
    expect first_loss(history, late) >= due_at_batch
    expect leads(history, steady, late, due_at_batch - 1).all(lead => lead <= 2)
    back_at = (stuck_at else panic("it was denied")) + 12
    expect first_loss(history, stuck) >= back_at
    expect leads(history, steady, stuck, back_at - 1).all(lead => lead <= 3)
  })
}

test "restarting the worker gains no budget" with scenarios {
  with_tenants(() => {
    retire_new("big", 20)
    for _ in 0..5 {
      process = start_command("srv run --interval 10s")
      wait(9s)
      process.signal(:kill)
    }

    expect left_of(1) == 20
  })
}

test "the pace falls while the disk is slow, and recovers afterward" with scenarios {
  with_tenants(() => {
    retire_new("big", 700)
    _ = start_command("srv run --budget 16")
    wait(16s + 500ms)
    expect removed_in(2s) == 32

    set_disk_fault(:slow(200ms))
    wait(6s)
    expect 3 <= removed_in(6s) <= 5

    set_disk_fault(:ok)
    wait(16s)
    expect removed_in(2s) == 32
  })
}

test "a disk is only busy if it's slower than --slow-probe" with scenarios {
  with_tenants(() => {
    retire_new("big", 300)
    (limit, pace) = each(("100ms", 1), ("300ms", 33))
    worker = start_command("srv run --slow-probe {limit} --report-every 1s")
    set_disk_fault(:slow(200ms))
    wait(10s)
    first_report = worker.stdout().lines().first_where(line => line.starts_with("pace: "))
    expect first_report == "pace: {pace} of 500 turns in each interval"
  })
}
