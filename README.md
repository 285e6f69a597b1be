# gently

gently deletes former customers' folders on Linux, without slowing the service for everyone else.
Each customer, or *tenant*, has one folder, which may be enormous. When a tenant leaves, you retire
it. That moves its folder out of use and starts a cooling-off period, during which you can still
restore it. After that the tenant is *due*, and a background worker deletes it for good, a little at
a time. Due tenants share one budget of work in fair turns, huge files are shrunk in steps, and the
pace drops when the disk gets busy.

## Trying it
`stet build` writes the program to tmp/main. Put that on your PATH as `gently`. Its first argument is
always ROOT, the folder that holds the tenants' folders. You can run this example in any empty folder,
and only the times will differ.

Make two tenants, and retire both. acme gets 30 days to cool off, and a promise that it will be gone
by a certain date. bolt gets no time at all.

    $ mkdir -p srv/acme/docs srv/bolt/docs
    $ touch srv/acme/docs/report srv/bolt/docs/report
    $ gently srv retire acme --cool-off 30d --promise 2099-01-31
    acme is retired, and can be restored until 2027-02-07T01:22:03Z
    $ gently srv retire bolt --cool-off 0s
    bolt is retired, and can be restored until 2027-01-08T01:22:03Z

Run the worker until it has nothing left to do. In real use, you leave `gently srv run` going as a
service.

    $ gently srv run --until-idle
    bolt is due, and is being deleted
    bolt is deleted: 3 entries, 0 B
    $ gently srv status
    NUMBER  TENANT  STAGE                               PROMISED BY           PROGRESS
    1       acme    cooling until 2027-02-07T01:22:03Z  2099-01-31T23:59:59Z  3 entries, 0 B; expected 2027-02-07T01:22:03Z
    2       bolt    deleted at 2027-01-08T01:22:04Z     -                     removed 3 entries, 0 B

acme is still cooling off, so it can come back whole. **bolt is gone for good**, and no command can
bring it back. All that's left is its row in `status`, which `forget` removes.

    $ gently srv restore acme
    acme is restored
    $ gently srv restore bolt
    gently: the last tenant named bolt to leave, number 2, is no longer cooling off
    $ ls srv
    acme
    $ gently srv forget 2099-01-01
    bolt, number 2, is forgotten

## Commands
Departed tenants are kept in ROOT/.gently, which is called the *trash*. Each gets a number there,
which `status` shows. Its name and dates are saved as its *terms*. When it's due, the worker *hands it
over* for deletion, by moving it from .gently/cooling to .gently/deleting, and saves a *receipt* once
it has been emptied.

| Command | What it does |
|-|-|
| `retire TENANT` | It moves the folder into the trash. `--cool-off` is 7 days by default. You can add a `--promise`, which is a time, or a date that means the end of that day in UTC. Each `--hold LABEL` places that hold from the start. |
| `restore TENANT` | It moves the folder back, until its cooling-off period ends, and ends its holds. It takes the last tenant of that name to leave, and never an earlier one, unless you pick one with `--number N`. |
| `hold TENANT LABEL` | It keeps the files of a tenant that's cooling off, due or being deleted, and says so if its deletion had begun. It gives you no more time to restore them. LABEL names the matter, in up to 64 letters, digits and hyphens. A tenant can have several holds. |
| `release TENANT LABEL` | It lifts that hold. The deletion carries on after the last one. |
| `promise TENANT DATE` | It replaces the promise, or ends it if DATE is `none`. |
| `run` | This is the worker. It prints progress, and warns on standard error. You can stop or kill it at any time, and it carries on when it's started again. Only one can run in a ROOT. |
| `status` | It shows each tenant's number, stage, progress and expected end, and any holds. It warns if a promise looks out of reach, or something can't be deleted. |
| `forget DATE` | It removes the name, dates, totals and old holds of each tenant that was deleted at or before DATE, which is written as for `--promise`. The tenant's number is never used again. If it's cut short, run it again. |

`hold`, `release` and `promise` need `--number N` if another departed tenant, even a deleted one, has
the same name, or has terms that can't be read. A forgotten one doesn't count for those, but `restore`
still needs `--number N` if the last of that name to leave has been forgotten.

Only `--hold` may be given twice, and a repeated label counts once. The exit code is 1 for a refusal
or a failure, 2 for a wrong command line, and 3 if `status` has a warning. NOTES.md has the finer
rules.

### The worker's pace
The worker rests for an interval, times a 4 KiB write to the disk, and then hands out a batch of
turns. In a turn, a tenant has one entry removed, or one step cut off a huge file. A slow write
halves the batch, down to one turn, and a quick one adds a sixteenth of the budget.

| Option of `run` | Default | What it does |
|-|-|-|
| `--budget` | 500 | It sets the most turns in an interval. |
| `--interval` | 1s | It sets the rest between two batches. |
| `--step-kib` | 4096 | It sets what a turn cuts off a huge file. |
| `--slow-probe` | 50ms | A write that takes longer means that the disk is busy. Set it a few times above your disk's quiet time, or the pace stays at one turn an interval. |
| `--report-every` | 1m | It sets the time between reports, and between the worker's checks of the promises. |
| `--until-idle` | off | The worker stops when there's nothing to do but retry tenants that are stuck, or wait for held ones. |

### Reading a held tenant's files
They're in ROOT/.gently/cooling/N, where N is the tenant's number. If its deletion had begun, what's
left is in ROOT/.gently/deleting/N. There a huge file may have lost its end, a very deep folder may
have moved to the top, and a locked entry may have its owner's rights. Only the trash's owner can
enter it.

Its holds are in ROOT/.gently/holds/N. If that file can't be read, the tenant stays held until it's
mended or removed. To start afresh, stop the worker, remove the file, and place the holds again.

### Finishing a stuck tenant by hand
A tenant is *stuck* when the worker can't remove what's left of it. Empty its folder,
ROOT/.gently/deleting/N. Leave the folder itself, and remove nothing else from the trash. The worker
finishes the tenant at its next try. If you remove the folder too, the tenant loses its row, `forget`
never removes its name, and `restore NAME` can bring back an earlier customer.

## What's proved
These five guarantees matter most.

1. **Nothing is deleted early.** A tenant is only handed over once its cooling-off period has ended,
   by the clock and by terms that have just been read. It loses nothing until that move is safely on
   the disk. A restore is only tried before the period ends.
2. **`restore` takes the right customer.** The tenant has the name that you gave, and the number if
   you gave one. Otherwise every later tenant that's still listed has been found to have another name.
3. **A hold is checked before every deletion.** The worker marks a tenant as busy, and then finds that
   it has no hold, before it hands it over or deletes any of it. `hold` only succeeds once the hold is
   on the disk and it has then seen the tenant unmarked.
4. **Other people's files are left alone.** Whatever a turn changes is found by a path in that
   tenant's own folder. A file is only cut just after it was seen to have no other hard link.
5. **The work is limited and fair.** A batch makes no more removals and cuts than `--budget`, and has
   a whole `--interval` of rest before it. Each tenant that takes part is picked once before a new
   round begins.

The proofs are about which file calls the program makes, and in what order. They take on trust what
Linux and Stet's library then do, such as that a path can't follow a link or leave its folder. They
all rely on four things that are only tested: that the command line is read rightly, that a listing
of the trash misses no tenant, that what was saved is read back unchanged, and what a kill or a power
cut leaves.

This table says what else is proved, and where the proofs stop. `stet prove --list-claims` has the
exact claims.

| Subject | This is also proved | It's only tested that |
|-|-|-|
| Terms | A tenant only loses anything in a batch in which its terms have been read. `promise` changes only the promise. Counting a tree changes no file. | unreadable terms are reported, and work carries on once they're mended. |
| Choosing a tenant | `hold`, `release` and `promise` take a tenant with the name and any number that you gave. With no number, every other has been found to have another name. | a command by name goes ahead when it should, a refusal offers the right numbers, and `forget` leaves the notes that stop `restore` from taking an earlier customer. |
| Holds | `retire` saves each `--hold` before it moves the folder. `hold` and `release` change just the one label. Holds that can't be read are never taken for none, unless their file is gone. | one process sees another's mark, and `hold` prints the right answer promptly. |
| Mounts | The folder that an entry is removed from, or the file that's cut, has passed a check for mounts in the same turn. | the check tells mounts apart, and a mount keeps its mode. |
| Huge files | A cut takes exactly one step off the file's length, or off its last cut if that's shorter. The exception for sparse files is under Limits. | the right cut is remembered, so that a writer can't keep a file from being deleted. |
| Turns | Each tenant that has been handed over takes part in the rounds, unless it's stuck, held or gone, or its terms can't be read. | only one worker runs, it looks at the trash often enough and uses its whole batch, one tenant's failure holds up no other, the right tenants count as stuck, a stuck or released one comes back, and a tree is emptied in the end. |
| Lost tenants | A folder only enters the trash after its terms are on the disk, and its top is only removed after its receipt is. | a tenant survives a kill or a power cut. |
| Forgetting | `forget` only removes the files of tenants that it has found neither cooling off nor being deleted. A new tenant's number is above all the forgotten ones. | it goes by DATE, tells whose a file is, forgets everyone that it should, keeps the others' progress, and prints the right lines. |
| The pace | It stays between one turn and the budget, and at least halves, down to one, when it's told that the disk is busy. | the probe notices a busy disk, and the worker keeps to the pace. So it isn't proved that a busy disk slows the work. |
| Promises | A promise is judged at risk if its time has passed or its tenant is held, until the tenant is gone. | your date is the one that's saved, the latest promise and holds are used, and the warning is printed. Nothing is proved of the forecast, which warns that the pace is too slow. |

The ranges of the options, and the form of each saved file, are checked as they're read. The program
isn't proved never to panic. A panic stops the worker as a kill would.

## How it's tested
The tests in src/scenarios/ run the real program on a simulated machine, with a file for each
subject. They kill it, cut the power and fail the disk during each command that changes something, and
they race the commands against each other and the worker. They also cover slow and full disks, damaged
files, files that arrive late, equal shares, the counts, the forecast and the warnings. Links, mounts
and read-only folders are tested in src/eraser.tests.

The scripts in test/ use a real disk. They try odd names, very deep trees, sparse files, many tenants,
a low limit on open files, 100,000 files, holds against a worker that's flat out or suspended, a log
that's still written to, and forgetting 10,000 tenants. `stet test --scripts` runs all of those.
slow/restart.py restarts a slow worker, which takes eight minutes, so it's run by hand.

Mounts, full disks, power cuts, and permissions that stop a user other than root have only been
simulated. A small file that's mounted in a tree is only kept by Linux's refusal to remove it, which
isn't tested.

## Limits
- Don't tidy empty files or folders out of ROOT/.gently. Numbers could be used again, and a running
  worker can find every new tenant stuck.
- A tenant that has a trash of its own is deleted with all that's in it, even what's held there.
- A huge file is shrunk even if a program is still reading it.
- Linux can't count a file's links and cut it in one call, so a link that's made between the two would
  see that one cut. That takes someone who can enter the trash, or still has the file or its folder
  open.
- A turn can free more than a step of a sparse or preallocated file, or of one that has been written
  to since its last cut. A file that's over 99.9% holes, or longer than 4 EiB, is halved in each turn
  until it isn't. Space that's reserved past a file's end goes in one turn.
- One file call that hangs, as under a file server's lease, holds up every tenant. `status` doesn't
  warn of that, or of a suspended worker.
- A forecast can take five minutes to notice a busy disk. It can be too gloomy while other tenants are
  being counted or tried again, since nobody knows how long that will last.
- A count can be short and still be shown as complete, as for a very deep tree, or a huge file that's
  linked with another departed tenant's.
- A missed promise isn't reported once the tenant is gone.
- `forget` leaves the name and holds of a tenant that was restored, or whose `retire` failed, and
  can't forget one whose terms are damaged. If it's killed, it may have forgotten tenants that it never
  prints. A worker that was killed as it saved can leave totals, without names, in .gently/.progress.*.
- If a command's messages can't be written, it may exit with 101 after doing its work. A closed pipe
  stops the worker.

## Older versions
- Restart the worker after you upgrade. One from before holds were added ignores them.
- Once you've used `forget`, don't go back to a version without it, which could use a forgotten number
  again.
- Failed removals that an older version counted as progress stay in that tenant's percentage, and in
  its forecast until it's counted again.
