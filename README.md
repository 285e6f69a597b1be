# gently

Deletes departed tenants' enormous folders in the background, on Linux. The tenants share one work
budget in fair turns, huge files are shrunk in steps, and the pace drops when the disk gets busy.

## Running it
`stet build` writes the program to tmp/main. Put that on your PATH as `gently`. Its first argument
is ROOT, the folder that has a folder for each tenant.

    mkdir -p srv/acme/docs srv/bolt/docs
    gently srv retire acme --cool-off 30d --promise 2099-01-31
    gently srv retire bolt --cool-off 0s
    gently srv run --until-idle
    gently srv status
    gently srv restore acme

| Command | What it does |
|-|-|
| `retire TENANT` | Renames the folder into ROOT/.gently. `--cool-off` is 7 days by default. `--promise` is a time, or a date, which means the end of that day in UTC |
| `restore TENANT` | Renames it back, until its cooling-off period ends |
| `run` | The worker, to be left running as a service. It prints progress, and warns on standard error. It can be stopped or killed at any time, and carries on when it's started again |
| `status` | Shows each tenant's stage, progress and expected end, and any warnings |

The worker rests for an interval, times a 4 KiB write to the disk, and then hands out a batch of
turns. In a turn, a tenant has one entry removed, or one step cut off a huge file. A slow write
halves the batch, and a quick one adds a sixteenth of the budget.

| Option of `run` | Default | |
|-|-|-|
| `--budget` | 500 | the most turns in an interval |
| `--interval` | 1s | the rest between two batches |
| `--step-kib` | 4096 | the most that a turn frees |
| `--slow-probe` | 50ms | a write that takes longer means that the disk is busy. Set it a few times above your disk's quiet time, or the pace stays at one turn an interval |
| `--report-every` | 1m | the time between reports, and between the worker's checks of the promises |
| `--until-idle` | | stop when there's nothing to do |

The exit code is 1 for a refusal or a failure, 2 for a wrong command line, and 3 if `status` has a
warning. NOTES.md has the finer rules.

## What's proved
- **The budget.** A worker makes no more removals and cuts in a batch than the budget, and sleeps
  for a whole interval before each batch. It makes none outside a batch, apart from the temporary
  files of its own saves. That only one worker runs is only tested.
- **Hard links.** A file is only ever cut just after that open file was seen to have one link.
- **Steps.** The length that's worked out for a cut is one step shorter, unless the file is over
  99.9% holes or longer than 4 EiB.
- **Fair turns.** The rota picks every member once before it begins a new round, and members that
  come or go cost no other its turn. That every due tenant is in the rota is only tested.
- **Cooling off.** Given a tenant's terms and the time, the rename that restores it is tried exactly
  if the period hasn't ended, and the one that hands it over for deletion exactly if it has. Counting
  a tree changes no file. Finding the right terms, and deleting only what has been handed over, are
  only tested.
- **The pace** stays between one turn and the budget. It at least halves for a busy disk, down to
  one, and rises for a quiet one. Telling which it is by the probe is only tested.
- **A promise** that has passed is always judged at risk until the tenant is gone. Printing the
  warning is only tested.

## What's only tested
On a simulated machine: kills, power cuts and disk errors during each command that changes
something, commands that race each other or the worker, slow and full disks, links, mounts,
read-only folders, the counts and the forecast. On a real disk, by the scripts in test/: odd names,
very deep trees, sparse files, many tenants and 100,000 files. Mounts, and permissions that stop a
user other than root, have only been simulated.
