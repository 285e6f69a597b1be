# Reviews

## 2027-01-07, of ab84b00
Two bugs, both seen in the built program.

### Bugs, worst first
**1. A running worker deletes a tenant whose terms can't be read, and neither `restore` nor `hold`
can stop it.**

    mkdir -p srv/acme; echo x > srv/acme/f
    gently srv retire acme --cool-off 6s
    gently srv run --report-every 1s &
    sleep 2.5; truncate -s 10 srv/.gently/terms/1
    gently srv restore acme --number 1
    gently srv hold acme lawsuit --number 1

- Right: acme's files are kept. NOTES.md says "A tenant whose saved terms can't be read is reported,
  and is neither deleted nor restored." A worker that's started after the same damage does keep them.
- Seen: both commands exit with 1, "terms/1 is damaged", while acme is still cooling off, and `status`
  has no row for it. The worker warns only that "acme may have a new promise, which can't be read".
  When the period ends, it prints "acme is deleted: 2 entries, 4.0 KiB", and the files are gone. So an
  operator who trusts that rule, and leaves the worker running while mending the file, loses the tenant.

**2. While other tenants are being counted, a forecast is many times too hopeful, and the warning
comes at the last moment.**

Give acme 10,000 empty files, and nine other tenants 200,000 each. Retire acme with `--cool-off 15s`,
and start `run --report-every 5s`. After 14 seconds, when acme has been counted, retire the nine with
the default period, and promise acme for two minutes from then.

- Right: a warning within about a minute. SPEC.md says that it "warns when a promised deletion date
  looks out of reach". acme's count is complete, the disk is quiet, and it steadily loses 50 entries a
  second, so it needs 200 seconds. None of the limits that NOTES.md gives for a forecast is about acme.
- Seen: `status` expects acme to end as if it lost 500 a second, and never corrects that. Neither it
  nor the worker warned until the last 20 seconds, and acme was gone 87 seconds late.

| Seconds since the promise | Removed | Expected end | Exit code of `status` |
|-|-|-|-|
| 10 | 202 | 31 s | 0 |
| 60 | 2,695 | 75 s | 0 |
| 100 | 4,695 | 111 s | 0 |
| 110 | 5,195 | 120 s | 3 |
| 200 | 9,695 | 201 s | 3, for a promise that has passed |

### For the owner to decide
Each of these was seen. They're named in README.md or NOTES.md, or no rule covers them.

- **Should a tenant that has a trash of its own be deleted?** `gently srv/reseller retire x --hold
  lawsuit`, and then `gently srv retire reseller --cool-off 0s` and `run`, deletes x with no warning,
  though it's held and cooling off.
- **May a name outlast `forget`?** If acme was once restored, or a `retire` of it failed at the
  rename, that number's terms stay after acme has left again and been forgotten. So do a restored
  tenant's hold labels. `status` doesn't show them, and no command removes them. Nor can a deleted
  tenant with damaged terms be forgotten, so `status` exits with 1 until they're mended by hand.
- **Should a count that's known to be short be shown as complete?** A tenant with 50,000 files 70
  levels down showed "65 entries" and an expected end, with no warning for a promise that it couldn't
  keep. So did one whose 400 MiB file was hard-linked with another departed tenant's. That showed
  "0 B" even once the other was gone, and only got its warning after it fell due.
- **May a huge file be shrunk while a program still has it open?** A reader that opened a 20 MiB file
  before `retire` got 4 MiB and no error. After `rm`, it would have got it all.
- **May a killed `forget` leave tenants unreported?** With kills at random, 405 tenants were forgotten
  and 395 lines were printed. That matters if your own records go by those lines.
- **May reserved space go in one turn?** 500 MiB that was reserved past a file's end did, with a step
  of 4 MiB.

### Tried, with nothing else wrong
- Tenants' names that aren't UTF-8, have control characters, are 255 bytes long or look like options
  or the trash's own files, through `retire`, `hold`, `promise`, `release` and `restore`.
- Trees on ext4 and tmpfs with every byte as a name, pipes, sockets, devices, looping links, extreme
  file times, sparse files up to 8 EiB, and an immutable file that was later freed.
- The edges of dates and lengths of time, ROOT as a link, six kinds of damaged holds, a name with three
  owners through `forget` and `restore`, a worker under `nohup`, and one whose output is full.
- For 90 seconds, six callers retiring, restoring, holding and releasing at once, beside `status`, a
  worker and two `forget`s that were killed at random. All 45 restores were whole, none of 226 held
  trees changed, and no number was used twice.
- 50,000 due tenants (9 s), and a tree 50,000 levels deep (3 s).

Not tried: mounts, a user other than root, a full disk, a change of the clock and power cuts.
