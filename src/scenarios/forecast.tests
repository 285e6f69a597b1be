// The expected end, and the warning that the pace is too slow: who shares the turns, and then
// restarts. src/forecast.tests has the arithmetic.
import file_details
import sim
import server/scenarios { main_host, run_command, set_disk_fault, start_command, wait, write_file }
import ../holds
import ../main { with_empty_root, with_tenants }
import ../outlook
import ../progress
import ../report { show_time }
import ../terms { Promise, Terms }
import ../trash
import ./helpers/commands { gently, show_status, stop }
import ./helpers/disk { allow_everything, deny, left_of, saved_snapshot, write_huge_file }
import ./helpers/interruptions { with_failing_call }
import ./helpers/tenants {
  future, past, plant, plant_snapshot, retire_new, retire_stuck, slow_run, start_behind_schedule,
}

// The time that status would give the first tenant, which it doesn't print until it's counted.
fn time_to_finish() -> Duration {
  now = Moment.epoch()
  terms = Terms { name: "big", retired_at: now, cooling_ends: now, promised_by: none }
  tenant = trash.Tenant { id: 1, terms, stage: :deleting, holds: holds.never_held }
  outlooks = outlook.assess([tenant], saved_snapshot(), now)
  (outlooks[0].expected_by else now) - now
}

// Leaves the first tenant with this progress, and bolt in the middle of its count.
fn plant_beside_count(rate: F64, first: progress.Progress) {
  plant(2, "bolt", :cooling, "2199-01-01T00:00:00Z")
  counting = progress.Progress { total: progress.Tally { entries: 160, turns: 161 } }
  tenants = Map.of_pairs([(1, first), (2, counting)])
  plant_snapshot(progress.Snapshot { step: 4 << 20, turns_per_second: rate, tenants })
}

fn row_of(name: Str) -> Text {
  show_status().lines().first_where(line => line.contains(name)) else panic("it has been retired")
}

// Returns the time that follows these words in the tenant's row.
fn time_in_row(name: Str, words: Str) -> Moment {
  rest =
    row_of(name).cut_text("{words} ").1.map(text => copy text) else panic("it has no such time")
  Promise.read(rest.first_bytes(20))?.by else panic("it's shown in whole seconds")
}

type ManyFiles = Int where 150 <= it <= 400
type SmallBudget = Int where 1 <= it <= 50
type RunSeconds = Int where 7 <= it <= 90
type Others = Int where 0 <= it <= 2

test "a promise is at risk once another tenant takes half of the turns" with scenarios {
  with_tenants(() => {
    retire_new("big", 200, "--cool-off 0s --promise 2027-03-01T09:02:30Z")
    process = start_command("srv run --budget 2 --report-every 5s")
    wait(20s)
    expect not show_status().contains("warning") and process.stderr() == ""

    // It's foreseen while the other is still cooling off.
    retire_new("other", 200, "--cool-off 20s")
    wait(17s)
    warning = "warning: big is promised by 2027-03-01T09:02:30Z, which looks out of reach: "
      + "there's too much work for the current pace\n"
    expect show_status().ends_with(warning)
    wait(20s)
    expect process.stderr() == "gently: {warning}"

    wait(95s)
    expect show_status().ends_with("looks out of reach: that time has passed\n")
    wait(1m)
    expect not show_status().contains("warning")
  })
}

test "a promise is at risk once the disk has been slow for a while" with scenarios {
  with_tenants(() => {
    retire_new("big", 900, "--cool-off 0s --promise 2027-03-01T09:05:00Z")
    _ = start_command("srv run --budget 8")
    wait(20s)
    expect not show_status().contains("warning")

    set_disk_fault(:slow(200ms))
    wait(2m)
    expect show_status().contains("there's too much work for the current pace")
  })
}

test "a promise is at risk from a huge file that has two names in the tree" with scenarios {
  with_tenants(() => {
    write_huge_file("srv/big/huge", 200 * 4096)
    main_host().edit_disk(disk => {
      with Fs, Disk, FileInfo, FileControl = edit disk {
        file_details.make_hard_link("srv/big/huge", "srv/big/twin")
      }
    })

    _ = gently("retire big --cool-off 1m --promise 2027-03-01T09:02:00Z")
    expect run_command("srv run --budget 1 --step-kib 4 --until-idle").exit_code == 0
    expect show_status().contains("there's too much work for the current pace")
  })
}

test "the others' forecasts leave a held tenant out" with scenarios {
  with_empty_root(() => {
    retire_new("big", 200, "--cool-off 0s --promise 2027-03-01T09:02:30Z")
    retire_new("other", 200)
    _ = start_command("srv run --budget 2")
    wait(20s)
    expect show_status().contains("too much work")
    _ = gently("hold other case-17")
    expect not show_status().contains("warning")
    _ = gently("release other case-17")
    expect show_status().contains("too much work")
  })
}

test "a tenant that's being counted takes its share in the forecast, unless it's held"
    with scenarios {
  with_empty_root(() => {
    plant(1, "acme", :deleting, past)
    plant_beside_count(0.01, progress.Progress {
      done: progress.Tally { entries: 100, turns: 101 },
      total: progress.Tally { entries: 15_000_100, turns: 15_000_101 },
    })

    _ = gently("promise acme 2098-12-31")
    expect show_status().contains("there's too much work for the current pace")
    _ = gently("hold bolt lawsuit")
    expect not show_status().contains("out of reach")
  })
}

test "a count takes no share from a tenant that's still cooling off" with scenarios {
  with_empty_root(() => {
    plant(1, "acme", :cooling, future)
    total = progress.Tally { entries: 10_249, turns: 10_250 }
    plant_beside_count(500.0, progress.Progress { total, is_counted: true })
    _ = gently("promise acme 2099-01-01T00:00:30Z")
    expect gently("status").contains("10,249 entries, 0 B; expected 2099-01-01T00:00:20Z")
  })
}

test "a promise is at risk while stuck tenants are being tried again" with scenarios {
  with_empty_root(() => {
    for id in 1..=3 { retire_stuck(id, 100) }
    expect run_command("srv run --until-idle").exit_code == 1
    retire_new("acme", 50, "--cool-off 0s --promise {show_time(Clock.now() + 150s)}")
    worker = start_command("srv run --budget 1 --report-every 5s")
    wait(30s)
    expect show_status().contains("there's too much work for the current pace")
    expect worker.stderr().contains("there's too much work for the current pace")
  })
}

test "status goes by a retry that a worker saved, and gives each warning" with scenarios {
  with_empty_root(() => {
    plant(1, "acme", :deleting, past)
    plant(2, "bolt", :deleting, past)
    _ = gently("promise acme 2098-12-31")
    write_file(
      "srv/.gently/progress",
      `{"step":4194304,"turns_per_second":0.01,"tenants":[`
        + `[1,{"done":{"entries":100,"bytes":0,"turns":101},`
        + `"total":{"entries":15000100,"bytes":0,"turns":15000101},`
        + `"is_counted":false,"is_stuck":false}],`
        + `[2,{"done":{"entries":3,"bytes":0,"turns":3},"total":{"entries":5,"bytes":0,"turns":6},`
        + `"is_counted":true,"obstacle":"\"srv/.gently/deleting/2/locked\": access is denied",`
        + `"is_stuck":true,"is_being_retried":true}]]}`,
    )

    expect show_status().lines() == [
      "NUMBER  TENANT  STAGE     PROMISED BY           PROGRESS",
      "1       acme    deleting  2098-12-31T23:59:59Z  removed 100 entries, 0 B of at least 15,000,100 entries, 0 B",
      "2       bolt    deleting  -                     stuck, after removing 3 entries, 0 B",
      "warning: acme is promised by 2098-12-31T23:59:59Z, which looks out of reach: there's too much work for the current pace",
      `warning: bolt can't be deleted completely: "srv/.gently/deleting/2/locked": access is denied`,
      "warning: a tenant is due, and no worker is running",
    ]
  })
}

test "whoever else takes turns, a tenant is gone when status expected" (
  counting: Others,
  retried: Others,
  sitting_out: Others,
  is_held: Bool,
) with scenarios {
  set_time_limit(120s)
  sim.set_max_delay(0ms)  // So the worker keeps to one turn a second.
  with_empty_root(() => {
    // The counts and the long retries outlast acme. A short retry takes four turns in a minute.
    for id in 1..=retried + sitting_out {
      retire_stuck(id, if id <= retried { 25 } else { 1 })
    }

    if retried + sitting_out > 0 { expect run_command("srv run --until-idle").exit_code == 1 }
    for index in 0..counting { retire_new("cooling{index}", 25 * 16, "") }
    retire_new("acme", 20)

    _ = start_command("srv run --budget 1")
    four_rounds = 4 * (1 + counting + retried + sitting_out)
    wait(four_rounds.round_up(5) * 1s + 500ms)  // It has just saved its progress.
    if is_held {
      for id in 1..=retried { _ = gently("hold stuck{id} audit") }
      for index in 0..counting { _ = gently("hold cooling{index} audit") }
    }

    expected = time_in_row("acme", "expected")
    wait(2m)

    // Each other tenant can be a turn ahead or behind, and one that sits out may come back once.
    slack = 1s * (1 + counting + retried + 4 * sitting_out)
    expect (time_in_row("acme", "deleted at") - expected).abs() <= slack
  })
}

test "a forecast begins from the saved rate, or from the whole budget if that's lower"
    with scenarios {
  (saved, budget, expected) =
    each((some(20.0), 100, 20.0), (some(100.0), 20, 20.0), (none, 100, 100.0))
  with_empty_root(() => {
    retire_new("big", 100)
    if saved is some(rate) {
      plant_snapshot(progress.Snapshot { step: 4096, turns_per_second: rate, tenants: Map() })
    }

    worker = start_command("srv run --budget {budget}")
    wait(1s + 500ms)
    stop(worker, is_killed: false)

    // Its one batch weighs a sixtieth as much, and begins from a pace of one turn as ever.
    expect expected * 0.98 < saved_snapshot().turns_per_second < expected
    expect 100 - left_of(1) == budget.ceil_div(16)
  })
}

test "a worker that starts with no work left forecasts from its whole budget" with scenarios {
  with_tenants(() => {
    _ = gently("retire acme")
    _ = gently("run --budget 1 --until-idle")
    worker = start_command("srv run --budget 100 {each("", "--until-idle")}")
    wait(10s)
    expect saved_snapshot().turns_per_second == 100.0 and worker.stderr() == ""
  })
}

// slow/restart.py has ten times the files and the pace, which would take minutes here.
test "a promise that's out of reach stays so through a restart" with scenarios {
  with_empty_root(() => {
    main_host().edit_disk(disk => for index in 0..2000 { disk.files["srv/big/{index}"] = [] })
    _ = gently("retire big --cool-off 0s --promise 2027-03-01T09:30:00Z")
    set_disk_fault(:slow(2us))
    command = "srv run --interval 1s --budget 50 --slow-probe 1us"
    warning = "looks out of reach: there's too much work for the current pace"
    first = start_command(command)
    wait(6m)
    expect show_status().contains(warning)

    stop(first, is_killed: each(false, true))
    _ = start_command(command)
    left = left_of(1)
    for _ in 0..60 {
      wait(2s)
      expect show_status().contains(warning)
    }

    expect 115 <= left - left_of(1) <= 120  // It's still one turn a second.
  })
}

test "after a restart, the time that's left falls no faster than the clock" (
  files: ManyFiles,
  budget: SmallBudget,
  seconds: RunSeconds,
  is_killed: Bool,
) with scenarios {
  with_empty_root(() => {
    retire_new("big", files)
    set_disk_fault(:slow(2us))
    command = "srv run --budget {budget} --slow-probe 1us"
    first = start_command(command)
    wait(seconds * 1s)
    stop(first, is_killed)

    // A kill leaves up to a save's worth of work done and not recorded.
    end = Clock.now() + time_to_finish() - if is_killed { 5s } else { 0s }
    _ = start_command(command)
    for _ in 0..30 {
      wait(1s)
      expect Clock.now() + time_to_finish() >= end
    }
  })
}

test "a worker that can't read a tenant's terms at first doesn't forget its forecast"
    with scenarios {
  with_empty_root(() => {
    stop(start_behind_schedule(), is_killed: false)
    deny("srv/.gently/terms/1")
    _ = start_command(slow_run)
    wait(10s)
    allow_everything()
    for _ in 0..3 {
      expect show_status().contains("there's too much work for the current pace")
      wait(5s)
    }
  })
}

test "whatever is out of a worker's reach as it restarts, a promise stays at risk" with scenarios {
  with_empty_root(() => {
    first = start_behind_schedule()
    path = "srv/.gently/{each("terms", "terms/1", "cooling", "deleting", "deleting/1", "probe")}"
    deny(path)
    wait(each(0s, 20s))  // The last worker may have run into it too.
    stop(first, is_killed: each(false, true))
    _ = start_command(slow_run)
    wait(each(1s + 500ms, 7s))
    allow_everything()
    for _ in 0..10 {
      expect show_status().contains("looks out of reach")
      wait(2s)
    }
  })
}

test "whichever file call fails as a worker restarts, a promise stays at risk" with scenarios {
  with_empty_root(() => {
    stop(start_behind_schedule(), is_killed: false)
    second = with_failing_call(() => {
      worker = start_command(slow_run)
      wait(1s + 500ms)
      worker
    })

    // Without the saved progress there's nothing to carry on from, and the worker says so.
    wait(10s)
    expect show_status().contains("looks out of reach")
      != second.stderr().contains("counting afresh")
  })
}

test "holds that can't be read for a while don't make the forecast more hopeful" with scenarios {
  with_empty_root(() => {
    stop(start_behind_schedule(), is_killed: false)
    _ = gently("hold big case-17")
    _ = gently("release big case-17")
    deny("srv/.gently/{each("holds", "holds/1")}")
    left = left_of(1)
    _ = start_command(slow_run)
    wait(10s)
    expect left_of(1) == left

    allow_everything()
    expect show_status().contains("there's too much work for the current pace")
    wait(2s)
    expect left_of(1) < left
  })
}
