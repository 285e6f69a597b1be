# Reviews

## 2027-01-07, of ab84b00
Two bugs, both seen in the built program.

### Bugs, worst first
**1. A running worker deletes a tenant whose terms can't be read, and neither `restore` nor `hold`
can stop it.**

    mkdir -p srv/acme; echo x > srv/acme/f
    gently srv retire acme --cool-off 6s
    gently srv run --report-every 1s &
    sleep 2.5; truncate -s 10 srv/.gently/terms/1
    gently srv restore acme --number 1
    gently srv hold acme lawsuit --number 1

- Right: acme's files are kept. NOTES.md says "A tenant whose saved terms can't be read is reported,
  and is neither deleted nor restored." A worker that's started after the same damage does keep them.
- Seen: both commands exit with 1, "terms/1 is damaged", while acme is still cooling off, and `status`
  has no row for it. The worker warns only that "acme may have a new promise, which can't be read".
  When the period ends, it prints "acme is deleted: 2 entries, 4.0 KiB", and the files are gone. So an
  operator who trusts that rule, and leaves the worker running while mending the file, loses the tenant.

**2. While other tenants are being counted, a forecast is many times too hopeful, and the warning
comes at the last moment.**

Give acme 10,000 empty files, and nine other tenants 200,000 each. Retire acme with `--cool-off 15s`,
and start `run --report-every 5s`. After 14 seconds, when acme has been counted, retire the nine with
the default period, and promise acme for two minutes from then.

- Right: a warning within about a minute. SPEC.md says that it "warns when a promised deletion date
  looks out of reach". acme's count is complete, the disk is quiet, and it steadily loses 50 entries a
  second, so it needs 200 seconds. None of the limits that NOTES.md gives for a forecast is about acme.
- Seen: `status` expects acme to end as if it lost 500 a second, and never corrects that. Neither it
  nor the worker warned until the last 20 seconds, and acme was gone 87 seconds late.

| Seconds since the promise | Removed | Expected end | Exit code of `status` |
|-|-|-|-|
| 10 | 202 | 31 s | 0 |
| 60 | 2,695 | 75 s | 0 |
| 100 | 4,695 | 111 s | 0 |
| 110 | 5,195 | 120 s | 3 |
| 200 | 9,695 | 201 s | 3, for a promise that has passed |

### For the owner to decide
Each of these was seen. They're named in README.md or NOTES.md, or no rule covers them.

- **Should a tenant that has a trash of its own be deleted?** `gently srv/reseller retire x --hold
  lawsuit`, and then `gently srv retire reseller --cool-off 0s` and `run`, deletes x with no warning,
  though it's held and cooling off.
- **May a name outlast `forget`?** If acme was once restored, or a `retire` of it failed at the
  rename, that number's terms stay after acme has left again and been forgotten. So do a restored
  tenant's hold labels. `status` doesn't show them, and no command removes them. Nor can a deleted
  tenant with damaged terms be forgotten, so `status` exits with 1 until they're mended by hand.
- **Should a count that's known to be short be shown as complete?** A tenant with 50,000 files 70
  levels down showed "65 entries" and an expected end, with no warning for a promise that it couldn't
  keep. So did one whose 400 MiB file was hard-linked with another departed tenant's. That showed
  "0 B" even once the other was gone, and only got its warning after it fell due.
- **May a huge file be shrunk while a program still has it open?** A reader that opened a 20 MiB file
  before `retire` got 4 MiB and no error. After `rm`, it would have got it all.
- **May a killed `forget` leave tenants unreported?** With kills at random, 405 tenants were forgotten
  and 395 lines were printed. That matters if your own records go by those lines.
- **May reserved space go in one turn?** 500 MiB that was reserved past a file's end did, with a step
  of 4 MiB.

### Tried, with nothing else wrong
- Tenants' names that aren't UTF-8, have control characters, are 255 bytes long or look like options
  or the trash's own files, through `retire`, `hold`, `promise`, `release` and `restore`.
- Trees on ext4 and tmpfs with every byte as a name, pipes, sockets, devices, looping links, extreme
  file times, sparse files up to 8 EiB, and an immutable file that was later freed.
- The edges of dates and lengths of time, ROOT as a link, six kinds of damaged holds, a name with three
  owners through `forget` and `restore`, a worker under `nohup`, and one whose output is full.
- For 90 seconds, six callers retiring, restoring, holding and releasing at once, beside `status`, a
  worker and two `forget`s that were killed at random. All 45 restores were whole, none of 226 held
  trees changed, and no number was used twice.
- 50,000 due tenants (9 s), and a tree 50,000 levels deep (3 s).

Not tried: mounts, a user other than root, a full disk, a change of the clock and power cuts.

## 2027-01-07, a second review, of 779724b
Five more bugs, all seen in the built program. The code hasn't changed since the review above.

### Bugs, worst first
**1. `retire` silently drops all but the last `--hold`, so files that are wanted for a lawsuit get
deleted.**

    mkdir -p srv/acme; echo x > srv/acme/f
    gently srv retire acme --cool-off 0s --hold lawsuit --hold audit
    gently srv release acme audit
    gently srv run --until-idle

- Right: acme is still held for `lawsuit`, or else `retire` exits with 2 and does nothing. README.md
  says that with `--hold LABEL` "it's held from the start", and that "A tenant can have several holds".
- Seen: `retire` prints "acme is on hold" and exits with 0, but `status` lists only `audit`. `release`
  prints "acme is released", and the worker deletes acme, though nobody released `lawsuit`.

**2. A tenant is never deleted while a leftover program still writes to its huge log, and nothing says
that it's held up.**

    mkdir -p srv/acme; touch srv/acme/doc{1..1000}
    timeout 150 sh -c 'head -c 3G /dev/zero; while sleep 0.5; do echo tick; done' > srv/acme/app.log &
    sleep 15; sync
    gently srv retire acme --cool-off 0s --promise $(date -u -d '+100 sec' +%FT%TZ)
    gently srv run --until-idle --report-every 20s

- Right: acme is gone in about 15 seconds, since it's under 1,800 turns' work, and the log only gains
  10 bytes a second. At the least, its other files go, and the log is reported as an obstacle.
- Seen: from 30 seconds on, the worker spent all 500 turns a second and got no further. At each look
  the log was 3 GiB long and held just over 1 GiB, and 62 of the small files were still there. `status`
  showed 96% to 99%, expected the end that very second, and exited with 0 until the promise had passed.
  The writer was stopped at 110 seconds, and acme was gone 3 seconds later. With `>>` in place of `>`,
  such a log goes in 9 seconds.

**3. While stuck tenants are being tried again, another's forecast is several times too hopeful.** It
looks like bug 2 of the first review, but here nobody is cooling off.

Give three tenants a folder of 100,000 empty files each, and lock those folders with `chattr +i`.
Retire them with `--cool-off 0s`, and `run --until-idle --budget 100000 --interval 10ms`, which leaves
them stuck. Then retire acme, which has 25,000 empty files, with `--cool-off 0s` and a promise for 150
seconds from then, and start `run --report-every 5s`.

- Right: a warning soon after acme's count is complete, which is by 30 seconds. It steadily loses 125
  entries a second, so it needs 210. SPEC.md says that it "warns when a promised deletion date looks
  out of reach", and NOTES.md only leaves held tenants out of the others' forecasts.
- Seen: at 30 seconds `status` expected the end at 81, and at 120 it expected it at 144. It first warned
  between 120 and 130 seconds, and acme was gone 60 seconds late.

**4. Removals that failed count as progress, so the percentage and the forecast are wrong, even after
the obstacle is mended.**

Give acme a folder of 50,000 empty files, and lock it with `chattr +i`. Retire acme with
`--cool-off 0s`, and start `run --report-every 5s`. After 60 seconds, look at `status`, unlock the
folder in .gently/deleting/1, and promise acme for 70 seconds from then.

- Right: 0% at first, and a warning about the promise at once, since all 50,000 files are left, which
  takes 100 seconds at the whole budget.
- Seen: "47%: removed 0 entries, 0 B of 50,002 entries". 50 seconds after the promise was made, it
  showed "97%: removed 23,000 entries", and expected the end in 2 seconds. Only then did it fall back
  to 70% and warn about the promise, which was missed by 31 seconds.

**5. A forgotten tenant's totals can stay in the trash, if a worker was once killed as it saved.**

    mkdir -p srv/acme; touch srv/acme/f{1..600}
    gently srv run --until-idle
    gently srv retire acme --cool-off 0s
    strace -f -e trace=renameat -e inject=renameat:signal=KILL gently srv run --until-idle
    gently srv run --until-idle
    gently srv forget 2099-01-01
    cat srv/.gently/.progress.*

- Right: there's no such file. NOTES.md says "All that stays of a forgotten tenant is its number".
- Seen: `forget` succeeds, and the file shows that tenant 1 had 601 entries, with 484 removed. It
  doesn't have the name, and the kill has to come at just that moment, so the harm is small.

### For the owner to decide
Each of these was seen too.

- **What if you finish a stuck tenant by hand, with `rm -r .gently/deleting/N`?** It gets no receipt,
  so its row vanishes and `forget` never removes its name. It also stops counting as the last of its
  name: `restore acme`, which had been refused, then brought back an earlier customer's acme.
- **May one tenant's file stop all the others?** A program held a lease on a 20 MiB file, as a file
  server may, and didn't answer. The whole worker waited about 45 seconds, with no warning. `rm` took
  such a file at once. `status` also exited with 0 for a worker that had been suspended for 20 seconds.
- **Should a missed promise be reported once the tenant is gone?** `run --until-idle` deleted an
  overdue tenant before its first report. It gave no warning, and nor did `status` afterward.
- **May a forecast take five minutes to notice a busy disk?** NOTES.md says that it uses "the rate of
  about the last minute". With each sync delayed by 100 ms, the pace was 1 from the start. After two
  minutes, `status` expected the end in 24 seconds, for 38 minutes' work. A promise for ten minutes from
  the start got its warning after five.
- **Should a running worker notice a cooling-off period that's lengthened by hand?** No command
  lengthens one. After terms/1 was edited, `status` showed "cooling until" a year later, and the worker
  deleted the tenant at the old time.
- **Should README.md warn against tidying empty files and folders out of ROOT?** Once
  .gently/forgotten/1 had been removed, the next tenant got number 1 again. Once the empty
  .gently/deleting had been removed, a running worker called the next tenant stuck, with no reason.

### Tried, with nothing else wrong
- Empty, missing and extra arguments, lengths of time with no unit or a wrong one, and a ROOT that's
  empty, `-` or missing.
- The worker's real calls, under strace, with three tenants. Of 955 removals and cuts, no interval had
  more than the budget of 20, and the tenants took strict turns. A `cp -al` backup's huge file was
  unchanged.
- A disk that takes no writes (`ulimit -f 0`), and a failure of each of `retire`'s first eight syncs.
  `retire` and `hold` failed cleanly, `restore` worked, and the deletion was finished afterward.
- A huge program that's still running, an obstacle whose name isn't UTF-8, and a ROOT that was copied
  elsewhere with held, cooling and forgotten tenants in it.
- A million files in one folder (17 s, 14 MB of memory).

Still not tried: mounts, a user other than root, a disk that's really full, a change of the clock and
power cuts.
