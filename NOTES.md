# Notes

## Open questions
There are none.

## Rules that must always hold
1. A tenant can be restored whole until its cooling-off period ends, whatever has happened to any
   other. A half-deleted one never is.
2. A file with another hard link is never shrunk. Counting its links just before each cut is enough.
3. Deletions never exceed the budget in any stretch of one interval, even across restarts. The budget
   counts turns, and a turn removes one entry or cuts one step off one file.
4. Every tenant that is due gets a turn in each round, except that a stuck one sits out for a minute,
   a held one until it's released, and one whose terms can't be read until they're mended.
5. Nothing outside a departed tenant's folder is deleted, wherever its links and mounts lead.
6. A crash or a power cut loses no tenant: it's in use, or it's still on its way to being deleted.
7. `restore` brings back only the tenant that was numbered or, with no number, the last of that name
   to leave. Forgetting that one never makes an earlier one the last.
8. A restart with the same options doesn't make the forecast more hopeful.
9. Once a hold has succeeded, the worker removes, cuts, moves and unlocks nothing of that tenant until
   its last hold is released. That's so in the middle of a batch, and after a kill or a power cut.
10. If `hold` doesn't say that deletion had begun, the tenant is whole.
11. `forget` removes nothing of a tenant that isn't deleted.
12. No number is ever given to a second tenant.
13. Every hold that a successful command was given stands until it's released or the tenant is
    restored.
14. No deletion begins unless the tenant's saved terms say that it's due, however long the worker
    has run.
15. A program that still writes to a huge file can't keep it from being deleted.

## Other rules

### Choosing a tenant
- A name can be retired again while its last owner is still in the trash. `restore` never replaces a
  folder that has the name now.
- The last of a name to leave has the highest number, not counting any that was restored, or whose
  receipt was removed by hand.
- `restore NAME` is refused if that tenant can't be restored, if a later one's terms can't be read, or
  if its own couldn't be when any later tenant was forgotten.
- `hold`, `release` and `promise` refuse a deleted or restored tenant.
- A command that can't choose by name offers `--number N` for each tenant of that name that it's known
  to accept. N is digits alone, and any number from 1 up that no tenant has is refused with exit 1.

### Terms and the clock
- The machine's clock ends a cooling-off period, so setting it forward ends one early.
- A deletion has begun once the worker has handed the tenant over, even if nothing is gone yet. From
  then on only `hold` stops it. Lengthening the period by hand doesn't, nor does setting the clock back.
- A running worker goes by a new promise, or a period that was shortened by hand, from its next report.
- A promise earns no more turns, and `promise` gives no warning of one that's out of reach.
- A tenant whose terms are damaged, gone or unreadable is reported, and is neither deleted nor
  restored. It gets no turns after the batch that's under way, not even to be counted. `--until-idle`
  doesn't wait for it, and exits with 1. A report that can't read them says so, and goes by the last
  promise that was read. The tenant keeps its progress, even through a restart, and comes back at the
  worker's next look once they're mended.

### Turns
- The worker looks at the trash before a batch, at most once a second. A tenant that has fallen due,
  been released or sat out its minute then joins the end of the round that's under way, even if that's
  the round that it left. A worker that's restarted begins a new round.
- Opening a folder takes a turn, and so does an entry that can't be removed.
- A probe that fails counts as a slow one.
- A tenant is stuck if a whole pass removed nothing. It sits out for a minute, even if it's held and
  released meanwhile, and is tried again. One that's due and can't be handed over is stuck too, and is
  tried at each look. A tenant stays stuck through a restart, though the new worker tries it at once.
  `status` warns of its obstacle until a later pass removes something before it has met one.

### Files and folders
- A file is huge if both its length and the disk space that it holds are more than one step. One that
  can't be opened for writing is left, reported and tried again.
- Whatever has been written past a file's last cut goes in its next turn, along with the step, and
  doesn't count toward its being huge. That's so after a restart too. Another file that has taken its
  name is cut from its own end.
- Symbolic links are removed and never followed. Whatever is mounted in a tree is left and reported,
  even if it's mounted after the deletion has begun.
- An entry that its owner locked is given the owner's rights. If it still can't be opened, or turns
  out to be a mount, its mode is put back, unless the worker is killed just then.
- A folder that's more than 64 levels or 3,000 bytes of path deep is first moved to the top of its
  tree, under a name that begins with deep-.
- Near the limit on open files, a long folder is listed in part, and the rest goes in later passes. No
  tenant loses a turn.

### Counts and progress
- A tenant is counted in turns of its own while it cools off, 16 entries at a time, within the same
  budget. One that's due before its count is complete is counted and deleted in the same turns.
- A count leaves out what's in a folder that's locked, too deep or listed in part. The tree is counted
  again once its deletion has taken more turns than were counted.
- A count that begins again, as after a restart, doesn't lower the total until it's complete, unless
  the step has changed.
- An entry that can't be removed is still work left, in the percentage and the forecast, and so are
  the folders above it.
- Sizes are the disk space that comes free, so a file with another hard link counts as 0 bytes. But
  a huge one whose names are all in the tree is counted once, in full.
- Progress is saved every 5 seconds. After a kill, the totals leave out what was removed since. A
  worker that can't read the saved progress says so, and begins as if there were none.

### The forecast
- It uses the rate of about the last minute, or the whole budget while the worker has no work left.
  A tenant whose terms or holds can't be read counts as work left.
- A worker that starts with work left begins from the rate that the last one saved, or from its own
  whole budget if that's lower or none was saved. So a much faster pace takes minutes to show.
- Until a tenant's count is complete, its forecast only covers what has been found.
- Each tenant takes one equal share of the turns from when it's due. A cooling one that's being
  counted, or a stuck one that's being tried again, keeps a share until those that are now due or being
  deleted are gone. One that's held or sitting out, or whose terms can't be read, takes none and has no
  expected end. That goes by the progress as last saved, so one that's "not counted yet" takes none.

### Holds
- A label is ASCII, and doesn't begin with a hyphen. A wrong one exits with 2. Case matters. Repeating
  a hold changes nothing, and releasing one that isn't there exits with 1.
- `hold` waits for a turn that the worker has already begun on that tenant, and for no other. So it's
  kept waiting by one very slow removal or cut, or by a worker that's suspended in that turn. If that
  turn was the tenant's last, the hold is refused.
- A `hold` that fails or is killed may have taken effect, but promises nothing until it's repeated.
- A held tenant keeps its progress, and isn't even counted. The worker prints only warnings about it.
  It doesn't make `--until-idle` fail, even if it's stuck or its terms are damaged, or cause the warning
  that no worker is running.
- The warning for a held tenant's promise says "it's on hold", unless the time has passed or the
  cooling-off period ends later.
- `restore` names each hold that it ends in a warning. The name's next owner has none.
- If a tenant's holds can't be read, that's reported, and `status` exits with 1. `hold` and `release`
  refuse it, but `restore` and `promise` don't.

### Forgetting
- All that stays of a forgotten tenant is its number, as the name of an empty file.
- A tenant loses its row first, and its name last. Once it has lost its row, the next `forget`
  finishes it and prints its line, whatever the DATE. The lines are printed at the end.
- A forgotten tenant's totals are taken out of the saved progress too. If that file is damaged,
  `forget` only warns, and leaves it for a worker to replace. A worker waits up to a second for
  `forget` to save it, and otherwise warns and skips that save of its own.
- Any other file of the tenant's that can't be removed is reported, and the exit code is 1.

### A full disk
- `hold`, `release`, `promise` and `forget` each save a file, so they can fail on a full disk. Then
  nobody is forgotten.
