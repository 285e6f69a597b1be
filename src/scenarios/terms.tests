// Terms that can't be read, or are edited by hand.
import json
import sim
import server/scenarios { read_file, run_command, start_command, wait, write_file }
import ../main { with_empty_root, with_tenants }
import ../terms { Terms }
import ./helpers/commands { gently, show_status, stop }
import ./helpers/disk { Damage, allow_everything, damage, first_tenant, has_acme_at, left_of }
import ./helpers/tenants { past, plant, retire_new, slow_run, start_behind_schedule }

const first_terms = "srv/.gently/terms/1"

fn saved_terms() -> Text {
  read_file(first_terms) else panic("a tenant has been retired")
}

fn edit_cooling_end(cooling_ends: Moment) {
  terms = json.decode_saved<Terms>(saved_terms())
  write_file(first_terms, json.encode(Terms { ..terms, cooling_ends }))
}

fn mend_terms(whole: Str) {
  allow_everything()
  write_file(first_terms, whole)
}

type Batches = Int where 0 <= it <= 8

test "a tenant whose terms are damaged is never deleted, and is in nobody's way" with scenarios {
  with_tenants(() => {
    _ = gently("retire acme")
    _ = gently("retire bolt --cool-off 0s")
    retire_new("cog", 3)
    write_file("srv/.gently/terms/2", "garbage")

    for command in ["run --until-idle", "status", "restore acme"] {
      outcome = run_command("srv {command}")
      expect outcome.stderr.contains("srv/.gently/terms/2 is damaged")
      expect outcome.exit_code == 1
    }

    _ = gently("restore acme --number 1")
    expect has_acme_at("srv/acme") and left_of(2) == 1 and left_of(3) == 0
  })
}

test "tenants with damaged terms or holds keep their files, and another is deleted" with scenarios {
  with_empty_root(() => {
    plant(1, "acme", :deleting, past)
    plant(2, "bolt", :cooling, past)
    plant(3, "cog", :cooling, past)
    for path in ["terms/1", "holds/2"] { damage("srv/.gently/{path}", :junk) }
    outcome = run_command("srv run --until-idle --interval 10ms")
    expect outcome.exit_code == 1 and outcome.stderr.contains("terms/1")
    expect outcome.stdout == "cog is due, and is being deleted\ncog is deleted: 2 entries, 512 B\n"

    refusal = run_command("srv release bolt audit --number 2")
    expect refusal.exit_code == 1 and refusal.stdout == "" and refusal.stderr.contains("holds/2")
    expect left_of(1) == 1 and left_of(2) == 1
  })
}

test "a held tenant whose terms are damaged is reported, and doesn't fail --until-idle"
    with scenarios {
  with_tenants(() => {
    _ = gently("retire acme --cool-off 0s --hold case-17")
    damage("srv/.gently/terms/1", each(Damage.all))
    outcome = run_command("srv run --until-idle")
    expect outcome.exit_code == 0 and outcome.stderr.contains("srv/.gently/terms/1")
  })
}

test "a running worker keeps a tenant whose terms were cut short, until they're mended"
    with scenarios {
  with_tenants(() => {
    _ = gently("retire acme --cool-off 6s")
    _ = gently("retire bolt --cool-off 6s")
    worker = start_command("srv run")
    wait(2s + 500ms)
    whole = saved_terms()
    write_file(first_terms, whole.first_bytes(10))
    wait(20s)
    expect has_acme_at("srv/.gently/cooling/1") and left_of(2) == 0
    expect worker.stderr().count("{first_terms} is damaged") == 1

    mend_terms(whole)
    wait(2s)
    expect worker.stdout().contains("acme is deleted")
  })
}

test "whenever its terms become unreadable, a tenant loses nothing until they're mended" (
  how: Damage,
  batches: Batches,
  is_quick: Bool,
) with scenarios {
  sim.set_max_delay(0ms)  // So the damage comes between two batches.
  with_empty_root(() => {
    interval = if is_quick { 100ms } else { 2s }  // A look at the trash is a second after the last.
    retire_new("big", 30, "--cool-off {interval * each(0, 3)}")
    retire_new("other", 30)
    worker = start_command("srv run --budget 4 --interval {interval}")
    wait(interval * batches + interval / 2)
    (whole, left) = (saved_terms(), first_tenant())
    damage(first_terms, how)
    wait(interval * 20)
    expect first_tenant() == left and left_of(2) == 0
    expect worker.stderr().count(first_terms) == 1

    mend_terms(whole)
    wait(interval * 25)
    expect worker.stdout().contains("big is deleted: 31 entries")
  })
}

test "terms that are damaged during a deletion end --until-idle, and the forecast stands"
    with scenarios {
  with_empty_root(() => {
    stop(start_behind_schedule(), is_killed: false)
    worker = start_command("{slow_run} --until-idle")
    wait(3s + 500ms)
    whole = saved_terms()
    damage(first_terms, each(Damage.all))
    expect worker.wait_for_exit(3s) == 1
    expect worker.stderr().contains("big is left as it is, since its terms can't be read")

    mend_terms(whole)
    expect show_status().contains("there's too much work for the current pace")
  })
}

test "the worker's reports leave out a tenant that has lost its turns to damaged terms"
    with scenarios {
  with_empty_root(() => {
    retire_new("other", 200)
    retire_new("big", 200, "--cool-off 0s --promise 2027-03-01T09:02:30Z")
    worker = start_command("srv run --budget 2 --report-every 30s")
    wait(20s)
    damage(first_terms, :junk)
    wait(1m)
    expect worker.stdout().contains("big: ") and not worker.stdout().contains("other: ")
    expect not worker.stderr().contains("out of reach")
  })
}

test "a running worker goes by a period that was lengthened by hand, or put back" with scenarios {
  with_tenants(() => {
    _ = gently("retire acme --cool-off 6s")
    worker = start_command("srv run")
    wait(2s + 500ms)
    agreed = saved_terms()
    edit_cooling_end(Clock.now() + 71 * 365 * 24h)
    wait(20s)
    expect has_acme_at("srv/.gently/cooling/1") and show_status().contains("cooling until 2098")

    mend_terms(agreed)
    wait(2s)
    expect worker.stdout().contains("acme is deleted") and worker.stderr() == ""
  })
}

test "lengthening a period by hand doesn't stop a deletion that has begun" with scenarios {
  with_empty_root(() => {
    retire_new("big", 20)
    worker = start_command("srv run --budget 2 --report-every 1s")
    wait(4s)
    expect 0 < left_of(1) < 20
    edit_cooling_end(Clock.now() + 365 * 24h)
    wait(20s)
    expect worker.stdout().contains("big is deleted") and worker.stderr() == ""
  })
}

test "a worker goes by a period that was shortened by hand from its next report" with scenarios {
  with_tenants(() => {
    _ = gently("retire acme")
    worker = start_command("srv run --report-every 10s")
    wait(5s)
    edit_cooling_end(Clock.now())
    wait(7s)
    expect worker.stdout().contains("acme is deleted")
  })
}
