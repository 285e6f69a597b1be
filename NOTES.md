# Notes

## Open questions
- Should lengthening a period by hand stop a deletion that has begun? It doesn't, since the tenant
  can no longer be restored whole. `hold` stops one.

## Rules that must always hold
1. A tenant can be restored whole until its cooling-off period ends, whatever has happened to any
   other. A half-deleted one never is.
2. A file with another hard link is never shrunk. Counting its links just before each cut is enough.
3. Deletions never exceed the budget for an interval. The budget counts turns, and a turn removes
   one entry or cuts one step off one file.
4. Every tenant that is due gets a turn in each round, except that a stuck one sits out for a minute,
   a held one until it's released, and one whose terms can't be read until they're mended.
5. Nothing outside a departed tenant's folder is deleted, wherever its links and mounts lead.
6. A crash or a power cut loses no tenant: it's in use, or it's still on its way to being deleted.
7. `restore` brings back only the tenant that was numbered or, with no number, the last of that name
   to leave. Forgetting that one never makes an earlier one the last.
8. A restart with the same options doesn't make the forecast more hopeful.
9. Once a hold has succeeded, the worker removes, cuts, moves and unlocks nothing of that tenant until
   its last hold is released. That's so in the middle of a batch, and after a kill or a power cut.
10. If `hold` doesn't say that deletion had begun, the tenant is whole.
11. `forget` removes nothing of a tenant that isn't deleted.
12. No number is ever given to a second tenant.
13. Every hold that a successful command was given stands until it's released or the tenant is
    restored.
14. No deletion begins unless the tenant's saved terms say that it's due, however long the worker
    has run.
15. A program that still writes to a huge file can't keep it from being deleted.

## Other rules
- A name can be retired again while its last owner is still in the trash. `restore` never replaces a
  folder that has the name now.
- The last of a name to leave is the one with the highest number that's cooling off, due, being
  deleted, deleted or forgotten. One that has been restored doesn't count, nor does a deleted one
  whose receipt has been removed by hand.
- `restore NAME` is refused if that tenant can't be restored, or if a later one's terms are damaged,
  gone or unreadable. Both refusals give `--number N` for each tenant of that name that's known to be
  still cooling off.
- `--number` takes digits alone, and any number from 1 up that no tenant has is refused with exit 1.
- The machine's clock ends a cooling-off period, so setting it forward ends one early. Setting it
  back never makes a tenant restorable once its deletion has begun.
- A file is huge if both its length and the disk space that it holds are more than one step.
- Whatever has been written past a file's last cut goes in its next turn, along with the step, and
  doesn't count toward its being huge. Another file that has taken its name is cut from its own end.
  A tenant's last cut is saved with its progress, so a restart carries on from there.
- A huge file that can't be opened for writing is left, reported and tried again.
- A sparse or preallocated file may free more than a step at once. A huge file that's over 99.9%
  holes is halved in each turn until it isn't, and space that's reserved past a file's end goes in
  one turn.
- Symbolic links are removed and never followed. Whatever is mounted in a tree is left and reported,
  even if it's mounted after the deletion has begun.
- An entry that its owner locked is given the owner's rights. If it still can't be opened, or turns
  out to be a mount, its mode is put back, unless the worker is killed just then.
- A folder that's more than 64 levels or 3,000 bytes of path deep is first moved to the top of its
  tree, under a name that begins with deep-.
- The worker rests for a whole interval before each batch of turns, even its first. So the budget
  holds for any stretch of that length, and across restarts. Only one worker can run in a ROOT.
- A tenant that falls due joins the round when the worker next looks at the trash, which it does
  before a batch, at most once a second. A worker that's restarted begins a new round.
- Opening a folder takes a turn, and so does an entry that can't be removed. Such an entry is still
  work left, in the percentage and the forecast, and so are the folders above it.
- A tenant whose whole pass removed nothing is stuck. It sits out for a minute, and is tried again.
  It comes back at the end of the round that's under way, even if that's the round that it left.
  One that's due and can't be moved for deletion is stuck too, and is tried at each look.
- `status` warns of an obstacle until a later pass removes something before it has met one.
- A probe that fails counts as a slow one. The pace never falls below one turn in an interval.
- A tenant is counted in turns of its own while it cools off, 16 entries at a time, within the same
  budget. One that's due before its count is complete is counted and deleted in the same turns.
- A count leaves out what's in a folder that's locked, too deep or listed in part. The tree is
  counted again once its deletion has taken more turns than were counted.
- Sizes are the disk space that comes free, so a file with another hard link counts as 0 bytes. But
  a huge one whose names are all in the tree is counted once, in full.
- Progress is saved every 5 seconds. After a kill, the totals leave out what was removed since.
- A forecast uses the rate of about the last minute, or the whole budget while the worker is idle.
  It allows for tenants that fall due later. Until a count is complete, it only covers what's found.
- In a forecast, a cooling tenant that's being counted, or a stuck one that's being tried again, keeps
  one equal share until the others that are now due or being deleted are gone. One that's held or
  sitting out takes none. That goes by the progress as last saved, so one that's "not counted yet"
  takes none either.
- A worker that starts with work left begins its forecast from the rate that the last one saved, or
  from its own whole budget if that's lower or none was saved. So a much faster pace takes minutes to
  show.
- A count that begins again, as after a restart, doesn't lower the total until it's complete, unless
  the step has changed.
- A tenant stays stuck through a restart, though the new worker tries it at once. One whose terms
  the new worker can't read keeps its saved progress, and counts as work left.
- A worker that can't read the saved progress says so, and begins as if there were none.
- A promise is optional, and never shortens a cooling-off period or earns more turns.
- A tenant whose saved terms can't be read is reported, and is neither deleted nor restored. It gets
  no turns after the batch that's under way, not even to be counted, and the others' forecasts leave
  it out. `--until-idle` doesn't wait for it, and exits with 1. Once they're mended, it comes back
  with its progress at the worker's next look.
- The worker reads a tenant's terms just before it moves it for deletion, in each batch that gives it
  a turn, and for each report. So a period that's shortened by hand counts from the next report.
- A folder stays open only while a long listing of it is being read. Near the limit on open files,
  such a folder is listed in part, and the rest goes in later passes. No tenant loses a turn.

## Holds and new promises
- A label is 1 to 64 ASCII letters, digits and hyphens, and doesn't begin with a hyphen. Any other
  exits with 2. Case matters. Repeating a hold changes nothing, and releasing one that isn't there
  exits with 1.
- `hold`, `release` and `promise` refuse a deleted or restored tenant. Without `--number`, they need
  exactly one departed tenant to have the name, deleted ones included, and every departed tenant's
  terms to be readable. A refusal gives `--number N` for each known one of that name that isn't deleted.
- Deletion has begun once the worker has moved the tenant for deletion, even if nothing is gone yet.
- `hold` waits for a turn that the worker has already begun on that tenant, and for no other. So it's
  kept waiting by one very slow removal or cut, or by a worker that's suspended in that turn. If that
  turn was the tenant's last, the hold is refused.
- A `hold` that fails or is killed may have taken effect, but promises nothing until it's repeated.
  `hold`, `release` and `promise` each save a file, so they fail on a full disk.
- A held tenant gets no turns, not even to be counted, and isn't moved when it falls due. It has no
  expected end, and the others' forecasts leave it out. The worker prints only warnings about it.
- A held tenant doesn't keep `--until-idle` going or make it fail, even if it's stuck or its terms
  are damaged. Nor does it cause the warning that no worker is running. An obstacle's warning stays.
- A held tenant's promise is always at risk. The reason is "it's on hold", unless the time has passed
  or the cooling-off period ends later.
- After its last release, a tenant comes back at the worker's next look, at the end of the round and
  with its progress. One that's stuck still sits out the rest of its minute.
- Neither a hold nor a new promise changes the cooling-off period. `restore` ends the tenant's holds,
  and names each in a warning. The name's next owner has none.
- A tenant whose holds can't be read is reported and treated as held, and `status` exits with 1. It
  can still be restored or given a new promise, but `hold` and `release` refuse it. It counts as work
  left, so the forecast's rate isn't reset.
- A running worker goes by a new promise from its next report. If it can't read the terms then, it
  says so, and goes by the last promise that it read. `promise` itself gives no warnings.

## Forgetting
- All that stays of a forgotten tenant is its number, as the name of an empty file. Saving that can
  fail on a full disk, and then nobody is forgotten.
- A restored tenant isn't deleted, so its terms and old holds stay. That's so even if the same
  customer left again under another number, which has been forgotten.
- A tenant that's cooling off still needs `restore --number` once a later one of its name has been
  forgotten. So does one whose terms couldn't be read when any later tenant was forgotten.
- A tenant loses its row first, and its name last. Once it has lost its row, the next `forget`
  finishes it and prints its line, whatever the DATE.
- The lines are printed at the end, when all is safely removed. So a `forget` that's stopped just
  before that may have forgotten tenants that no run prints.
- A forgotten tenant's totals are taken out of the worker's saved progress too. If that file is
  damaged, `forget` only warns, and leaves it for a worker to replace. A worker waits up to a second
  for `forget` to save it, and otherwise warns and skips that save of its own.
- Any other file of the tenant's that can't be removed is reported, and the exit code is 1.
