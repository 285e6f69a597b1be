# gently

Deletes departed tenants' enormous folders in the background, on Linux. The tenants share one work
budget in fair turns, huge files are shrunk in steps, and the pace drops when the disk gets busy.

## Running it
`stet build` writes the program to tmp/main. Put that on your PATH as `gently`. Its first argument
is ROOT, the folder that has a folder for each tenant.

    mkdir -p srv/acme/docs srv/bolt/docs
    gently srv retire acme --cool-off 30d --promise 2099-01-31
    gently srv retire bolt --cool-off 0s
    gently srv run --until-idle
    gently srv status
    gently srv restore acme
    gently srv forget 2099-01-01

| Command | What it does |
|-|-|
| `retire TENANT` | Renames the folder into ROOT/.gently. `--cool-off` is 7 days by default. `--promise` is a time, or a date, which means the end of that day in UTC. Each `--hold LABEL` places that hold from the start |
| `restore TENANT` | Renames it back, until its cooling-off period ends. That's the last tenant of that name to leave, and never an earlier one, unless `--number N` picks one by its number in `status`. It ends the tenant's holds |
| `hold TENANT LABEL` | Keeps a tenant that's cooling off, due or being deleted, and says so if its deletion had begun. LABEL names the matter, in up to 64 letters, digits and hyphens. A tenant can have several holds |
| `release TENANT LABEL` | Lifts that hold. The deletion carries on after the last |
| `promise TENANT DATE` | Replaces the promise, or ends it if DATE is `none` |
| `run` | The worker, to be left running as a service. It prints progress, and warns on standard error. It can be stopped or killed at any time, and carries on when it's started again |
| `status` | Shows each tenant's number, stage, progress and expected end, and any holds and warnings |
| `forget DATE` | Removes the name, dates, totals and old holds of each tenant that was deleted at or before DATE, which is written as for `--promise`. Its number is never used again. If it's cut short, run it again |

`hold`, `release` and `promise` need `--number N` if another departed tenant, even a deleted one, has
the same name or may have. A forgotten one doesn't count for those, but `restore` still needs
`--number N` if the last of that name to leave has been forgotten.

The worker rests for an interval, times a 4 KiB write to the disk, and then hands out a batch of
turns. In a turn, a tenant has one entry removed, or one step cut off a huge file. A slow write
halves the batch, and a quick one adds a sixteenth of the budget.

| Option of `run` | Default | |
|-|-|-|
| `--budget` | 500 | the most turns in an interval |
| `--interval` | 1s | the rest between two batches |
| `--step-kib` | 4096 | what a turn cuts off a huge file. A sparse or preallocated one can lose more, and so can one that has been written to since its last cut |
| `--slow-probe` | 50ms | a write that takes longer means that the disk is busy. Set it a few times above your disk's quiet time, or the pace stays at one turn an interval |
| `--report-every` | 1m | the time between reports, and between the worker's checks of the promises |
| `--until-idle` | | stop when there's nothing to do but retry tenants that are stuck, or wait for held ones |

Only `--hold` may be given twice, and a repeated label counts once.

The exit code is 1 for a refusal or a failure, 2 for a wrong command line, and 3 if `status` has a
warning. If a command's messages can't be written, it may exit with 101 after doing its work, and a
closed pipe stops the worker. NOTES.md has the finer rules.

### The forecast
Nobody knows how long a count or a retry will last. So a cooling tenant that's being counted, or a
stuck one that's being tried again, is assumed to keep its share of the turns until the tenants that
are now being deleted are gone. A forecast can be too gloomy meanwhile.

### A held tenant's files
They can be read in ROOT/.gently/cooling/N, where N is the tenant's number in `status`. If its
deletion had begun, what's left is in ROOT/.gently/deleting/N. There a huge file may have lost its
end, a very deep folder may have moved to the top, and a locked entry may have its owner's rights.
Only the trash's owner can enter it.

Its holds are in ROOT/.gently/holds/N. If that file is damaged, the tenant stays held until it's
mended or removed. To start afresh, stop the worker, remove the file, and place the holds again.

A worker from before holds were added ignores them, so restart it after you upgrade. Once you've
used `forget`, don't go back to a version without it, which could use a forgotten number again.

### Finishing a stuck tenant by hand
Empty its folder, ROOT/.gently/deleting/N. Leave the folder itself, and remove nothing else from the
trash. The worker finishes the tenant at its next try. If you remove the folder too, the tenant loses
its row, `forget` never removes its name, and `restore NAME` can bring back an earlier customer.

## Limits
- Don't tidy empty files or folders out of ROOT/.gently. Numbers could be used again, and a running
  worker can find every new tenant stuck.
- A tenant that has a trash of its own is deleted with all that's in it, even what's held there.
- A huge file is shrunk even if a program is still reading it. Space that's reserved past a file's
  end goes in one turn.
- One file call that hangs, as under a file server's lease, holds up every tenant. `status` doesn't
  warn of that, or of a suspended worker.
- A forecast can take five minutes to notice a busy disk. A count can be short and still be shown as
  complete, as for a very deep tree, or a huge file that's linked with another departed tenant's.
- Failed removals that an older version counted as progress stay in that tenant's percentage, and in
  its forecast until it's counted again.
- A missed promise isn't reported once the tenant is gone.
- `forget` leaves the name and holds of a tenant that was restored, or whose `retire` failed, and
  can't forget one whose terms are damaged. If it's killed, it may have forgotten tenants that it never
  prints. A worker that was killed as it saved can leave totals, without names, in .gently/.progress.*.

## What's proved
The proofs are about which file calls the program makes, with what, and in what order. They take on
trust what Linux and Stet's library then do, such as that a path can't follow a link or leave its
folder. `stet prove --list-claims` lists the claims.

A tenant's *terms* are its saved name and dates. The worker *hands over* a due tenant by moving it
from .gently/cooling to .gently/deleting, and saves a *receipt* when it has been emptied.

The rules below all rely on four things that are only tested: that the command line is read rightly,
that a listing of the trash misses no tenant, that what was saved is found and read back unchanged,
and what a kill or a power cut leaves.

- **Cooling off.** `retire` sets the period's end to the time now plus `--cool-off`. Going by that
  tenant's terms and the clock, a restore is tried exactly if the period hasn't ended, and the tenant
  is only handed over if it has. The worker reads the terms afresh for that, and a tenant only loses
  anything in a batch in which its terms have been read. That the worker reports unreadable terms, and
  carries on once they're mended, is only tested. `promise` changes nothing in the terms but the
  promise. Counting a tree changes no file, and only deleting one changes a mode.
- **The right customer.** `restore` only brings back a tenant that has the name that was given. With
  `--number`, it's the tenant with that number, and no other's terms are read. Without, every later
  tenant that's cooling off, being deleted or deleted has been found to have another name, and no note
  was found from `forget` that a later one had this name. That `forget` leaves the right notes, that a
  restore by name goes ahead when it should, and the numbers that a refusal offers are only tested.
- **Holds.** Before the worker hands a tenant over or deletes any of it, it marks the tenant as busy,
  and then finds that it has no hold. `hold` syncs its hold to the disk, and only succeeds once it has
  then seen the tenant unmarked. It finds that deletion had begun exactly if the tenant has been
  handed over by then. `retire` syncs each `--hold` before the folder enters the trash, and a release
  is synced before the worker goes by it. `hold` and `release` add or lift just the one label. Holds
  that can't be read are never taken for none, unless their file is gone. That one process sees
  another's mark, and what `hold` prints and how soon, are only tested.
- **The right tenant for a hold or a promise.** It has the name that was given, and the number if
  one was. With no number, every other departed tenant has been found to have another name. That the
  command goes ahead when it should, and the numbers that a refusal offers, are only tested.
- **No half-deleted restore.** Nothing is deleted from a tenant until it has been handed over, and
  that move has been synced to the disk.
- **Hard links.** A file is only ever cut just after that open file was seen to have one link. Linux
  can't count and cut in one call, so a link that's made between the two would see that one cut.
  That takes someone who can enter the trash, or still has the file or its folder open.
- **Steps.** Each cut takes exactly `--step-kib` off the length that was just seen, or off the length
  that's remembered from the file's last cut, if that's shorter. But a file that's over 99.9% holes or
  longer than 4 EiB may be halved. A file that's huge by that length, with one link, isn't removed
  whole, unless a second look found that it no longer is. That the right cut is remembered, and so
  that a writer can't keep a file from being deleted, is only tested.
- **The budget.** A worker makes no more removals and cuts in a batch than `--budget`, and sleeps for
  a whole `--interval` before each batch. It makes none outside a batch, apart from the temporary
  files of its own saves. It takes the worker's lock first. That it keeps the lock, and so that only
  one worker runs, is only tested.
- **Fair turns.** When the worker looks at the trash and meets no failure, it hands over every tenant
  that's due, both by the terms that it last read and by those saved now, and that it doesn't find
  held. Each tenant that has been handed over then takes part in the rounds, unless it's stuck, held
  or gone, or its terms can't be read. Everyone who takes part is picked once before a new round
  begins, even across batches and as others come and go. Whoever is picked gets one turn, with at
  most one removal or cut, unless it turns out to be held, its terms can't be read, or it can't be
  marked as busy. These are only tested: that one tenant's failure holds up no other, how often the
  worker looks, that it uses its whole batch, when a tenant counts as stuck, that a stuck or released
  one comes back, and that a tree is emptied in the end.
- **Nothing outside the tenant.** Each entry that a turn removes, cuts, moves or unlocks is found by
  a path under that tenant's number. The only other removal, apart from saves and `forget`, is of a
  tenant's empty top folder. The folder that an entry is removed from, or the file that's cut, has
  passed a check for mounts in the same turn. That the check tells mounts apart, and that a mount keeps
  its mode, are only tested. A small file that's mounted in a tree is only kept by Linux's refusal to
  remove it, which isn't tested.
- **No lost tenant.** A folder only enters the trash after its terms have been saved and synced, under
  a number above those of all the other terms. Its top folder is only removed after its receipt has
  been saved and synced.
- **Forgetting.** Only `forget` forgets, and it only removes the files of tenants that it has found
  neither cooling off nor being deleted. A tenant's receipt goes first, and only if it and the terms
  could be read, its time in whole seconds is at or before the cutoff, and its number has been saved as
  forgotten and synced. `retire` picks a number above all the forgotten ones. These are only tested:
  that the cutoff is DATE, telling whose a file is by its name, that everyone who should be forgotten
  is, that the others keep their saved progress, and what's printed.
- **The pace** stays between one turn and the budget. When it's told that the disk is busy, it at
  least halves, down to one, and otherwise it rises. That the probe tells which it is, and that the
  worker keeps to the pace, are only tested. So it isn't proved that a busy disk slows the work.
- **A promise** is always judged at risk if its time has passed or its tenant is held, until the
  tenant is gone. These are only tested: that the date you give is the one that's saved, that `status`
  and the worker judge each tenant by its latest promise and holds, and that they print the warning.
  Nothing is proved of the forecast, which gives the warning that the pace is too slow.

## What's only tested
On a simulated machine: kills, power cuts and disk errors during each command that changes
something, commands that race each other or the worker, slow and full disks, links, mounts (also one
that appears during a deletion), read-only folders, files that arrive late, the counts and the
forecast, a stop signal at each file call, when `status` warns, and that `--until-idle` ends. Equal
shares are tested with tenants that fall due midway, shrink a huge file or come back from being
stuck. That a restart doesn't make the forecast more hopeful is tested with a signal and a kill, in
mid-count, with a stuck tenant, and with files that the new worker can't read at first. A hold is
tested at each of the worker's file calls, and the worker at each of the hold's. `forget` is killed at
each of its file calls, and raced against each other command. Drawn cases cover the holds that commands
are given, terms that are damaged between two batches, writes to a file that's being shrunk, the
forecast beside counts and retries, and the work left when entries can't be removed.

On a real disk, by the scripts in test/: odd names, very deep trees, sparse files, many tenants, a
low limit on open files, 100,000 files, holds against a worker that's flat out or suspended, a log
that's still written to, and forgetting 10,000 tenants. slow/restart.py restarts a slow worker there,
which takes eight minutes, so it's run by hand. Mounts, and permissions that stop a user other than
root, have only been simulated.

## What's checked at run time
The ranges of the options, and the form of each saved file, are checked as they're read. The program
isn't proved never to panic. A panic stops the worker as a kill would.
