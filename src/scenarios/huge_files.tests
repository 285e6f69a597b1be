// Shrinking a huge file in steps, across restarts and beside a writer.
import io
import server/scenarios { main_host, start_command, wait }
import ../main { with_empty_root, with_tenants }
import ./helpers/commands { cut_power, gently, show_status, stop }
import ./helpers/disk { left_of, write_huge_file }
import ./helpers/tenants { retire_new }

fn size_of(path: Str) -> Int? { main_host().edit_disk(disk => disk.files.get(path)?.size) }

// Writes as a program does that was started with `> PATH`, and has got as far as `at`.
fn write_line_at(path: Str, at: Size) {
  main_host().edit_disk(disk => if disk.files.has(path) {
    with Fs, Disk, FileInfo, FileControl = edit disk {
      io.Folder.open_to_edit(".").open_to_write(path, create: false).write_at(at, "tick\n")
    }
  })
}

test "a huge file loses the step that was asked for in each turn" with scenarios {
  with_tenants(() => {
    (option, step) = each(("--step-kib 4", 4096), ("--step-kib 7", 7168), ("", 4 << 20))
    write_huge_file("srv/big/huge", 2 * step + 1000)
    _ = gently("retire big --cool-off 0s")
    worker = start_command("srv run --budget 1 --interval 10s {option}")
    wait(5s)
    var sizes = List<Int?>()
    for _ in 0..4 {
      wait(10s)
      sizes.push(size_of("srv/.gently/deleting/1/huge"))
    }

    // The first turn opens the tenant's folder.
    expect sizes == [2 * step + 1000, step + 1000, 1000, none]
    wait(10s)
    expect worker.stdout().contains("big is deleted: 2 entries")
  })
}

test "a tenant is deleted as soon, though a program still writes to its huge log" with scenarios {
  with_empty_root(() => {
    length = 40 * 4096
    write_huge_file("srv/acme/app.log", length)
    retire_new("acme", 10)
    worker = start_command("srv run --budget 4 --step-kib 4 --until-idle")

    // It's 52 turns' work, and the first two batches are short.
    for line in 0..29 {
      wait(500ms)
      write_line_at("srv/.gently/deleting/1/app.log", length + 5 * line)
    }

    expect left_of(1) == 0 and worker.stdout().contains("acme is deleted: 12 entries")
  })
}

test "a log that's still written to goes, however often the worker is restarted" with scenarios {
  with_empty_root(() => {
    length = 40 * 4096
    write_huge_file("srv/acme/app.log", length)
    _ = gently("retire acme --cool-off 0s")
    is_killed = each(false, true)

    // It's 42 turns' work, and each worker saves its progress after ten.
    for line in 0..5 {
      worker = start_command("srv run --budget 2 --step-kib 4")
      wait(6s + 500ms)
      stop(worker, is_killed)
      write_line_at("srv/.gently/deleting/1/app.log", length + 5 * line)
    }

    expect show_status().contains("acme    deleted")
  })
}

test "cuts that a power cut has undone are made again one at a time" with scenarios {
  with_empty_root(() => {
    write_huge_file("srv/big/huge", 40 * 4096)
    _ = gently("retire big --cool-off 0s")
    command = "srv run --budget 2 --step-kib 4"
    worker = start_command(command)
    wait(6s + 500ms)
    cut_power(worker, each(0..12))
    length = size_of("srv/.gently/deleting/1/huge") else panic("it's only half cut")

    // The first turn opens the tenant's folder.
    _ = start_command(command)
    wait(1s + 500ms)
    expect size_of("srv/.gently/deleting/1/huge") == length - 4096
  })
}
