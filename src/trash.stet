// The folder ROOT/.gently, which holds departed tenants. Each has a number, so a name can be used
// again while its last owner is still being deleted.
//
//   terms/7       what was agreed, of which only the promise can change
//   cooling/7     the tenant's folder, untouched
//   deleting/7    what's left of it, once it's due
//   deleted/7     a receipt, which counts only when the folder is gone
//   holds/7       its holds, if it has ever had any, which count only while the folder is here
//   forgotten/7   an empty file, which keeps the number in use once the others have been removed
//   superseded/7  an empty file, if a later tenant that may have had its name has been forgotten
//   progress      the worker's latest counts
//   probe         what the worker writes to time the disk
//
// A tenant's stage is where its folder is, so one rename changes it, and a crash can't leave it
// between two. Terms that have no folder and no receipt mean nothing.
//
// To change a tenant, the worker marks it as busy, and then reads its holds. `hold` saves the hold,
// and then waits until the tenant isn't marked. So either the worker sees the hold, or `hold` waits
// for that one change, and the worker itself never waits.
import io
import json { Json }
import system
import tasks
import ./holds { Holds, Label, is_held, never_held }
import ./progress { Receipt, Snapshot }
import ./refusal { Refusal }
import ./terms { TenantName, Terms, trash_name }

const snapshot_name = "progress"

pub type Id = Int where 1 <= it <= 1 << 53

// The folders in the trash, in each of which a tenant's entry is named by its number. Some are only
// made when they're needed, so that damage to one can't stop a restore, and an older trash still
// opens on a full disk.
pub table Section | is_always_made: Bool {
  holds           | false
  terms           | true
  cooling         | true
  deleting        | true
  deleted         | true
  forgotten       | false
  superseded      | false
}

pub fn Section.path(self, id: Id) -> Text { "{@name}/{id}" }

// A fact about a tenant, kept as an empty file so that there's nothing in it to damage.
pub type Flag = Section where it is :forgotten | :superseded

// The sections that say where a departed tenant is, in the order in which it moves. Whatever looks
// at several goes in this order, so that it doesn't miss a tenant that moves meanwhile.
pub table Shelf | section: Section {
  cooling       | :cooling
  deleting      | :deleting
  deleted       | :deleted
}

pub type Stage = cooling | deleting | deleted(Receipt)

// Its holds are none if they can't be read.
pub data Tenant { id: Id, terms: Terms, stage: Stage, holds: Holds? }

pub fn Tenant.is_held(self) -> Bool { is_held(@holds) }

pub fn Tenant.is_owed_work(self, now: Moment) -> Bool {
  if @is_held() { return false }
  match @stage {
    :cooling => @terms.is_due(now)
    :deleting => true
    :deleted(_) => false
  }
}

pub type Trash { root: io.Folder, pub readonly home: io.Folder }

// Opens the trash to change it, and makes it if it's missing. Only its owner may enter it.
pub fn Trash.open_or_create(path: Path) -> Trash {
  root = io.Folder.open_to_edit(path)
  root.make_folders(trash_name, mode: 0o700)
  home = root.subfolder(trash_name)
  for section in Section.all {
    if section.is_always_made { home.make_folders(section.name) }
  }

  // A run that was killed may have renamed a folder, and not made that durable.
  home.sync(Section.cooling.name)
  root.sync()
  Trash { root, home }
}

// Returns none if no tenant was ever retired here.
pub fn Trash.open_to_read(path: Path) -> Trash? {
  root = io.Folder.open_to_read(path)
  home = root.subfolder(trash_name) catch io.Error { reason: :missing, .. } { return none }
  Trash { root, home }
}

// Lists a section, oldest first. Other names, such as that of an unfinished save, are left out.
pub fn Trash.ids(self, section: Section) -> List<Id> {
  claim if succeeds { result.is_sorted() }
  claim before io.Folder.list_names(folder, path) {
    identical(folder, @home) and path == section.name
  }

  @names_in(section).filter_map(name => parse_id(name)).sorted()
}

pub fn Trash.names_in(self, section: Section) -> List<Text> {
  @home.list_names(section.name) catch io.Error { reason: :missing, .. } { [] }
}

fn Trash.has(self, section: Section, id: Id) -> Bool {
  claim if succeeds { io.Folder.exists(_, "{section.name}/{id}") returned result }

  @home.exists(section.path(id))
}

pub fn Trash.set_flags(self, flag: Flag, ids: [Id]) {
  claim if succeeds {
    every id in ids { io.Folder.save(path: "{flag.name}/{id}") returned _ }
      and after io.Folder.save returned _ { has_synced(@home, flag.name) }
  }

  if ids.is_empty() { return }
  @home.make_folders(flag.name)
  for id in ids { @home.save(flag.path(id), "", durable: false) }
  @home.sync(flag.name)
}

pub fn id_from_digits(digits: Str) -> Id? { Id.of(try digits.parse_digits(10)) }

pub fn parse_id(name: Str) -> Id? {
  id = try id_from_digits(name)
  if "{id}" == name { id } else { none }
}

test "a number has only one spelling" {
  expect parse_id("7") == 7
  expect parse_id(each("07", "+7", "7 ", "7.tmp", "0", "")) is none
}

pub fn Trash.open_section(self, section: Section) -> io.Folder {
  claim if succeeds {
    any io.Folder.subfolder(folder, path) returned opened {
      identical(folder, @home) and path == section.name and identical(opened, result)
    }
  }

  @home.subfolder(section.name)
}

// A worker holds this for as long as it runs. It waits briefly, in case `status` is looking.
pub fn Trash.lock_for_worker(self) -> io.Lock {
  @open_section(:deleting).lock(wait: 1s) catch io.Error { reason: :busy, .. } {
    fail Refusal.worker_is_running
  }
}

// Waits until any command that has the trash locked is done with it.
pub fn Trash.wait_for_commands(self) { _lock = @home.lock() }

pub fn Trash.is_worker_running(self) -> Bool {
  _lock = @open_section(:deleting).lock(wait: 0s, shared: true) catch e {
    if e.reason is not :busy | :missing { fail e }
    return e.reason is :busy
  }

  false
}

pub fn Trash.terms(self, id: Id) -> Terms {
  claim before io.Folder.read(_, path, _) { path == "terms/{id}" }

  @load<Terms>(Section.terms.path(id))
}

pub fn Trash.receipt(self, id: Id) -> Receipt { @load<Receipt>(Section.deleted.path(id)) }

pub fn Trash.holds(self, id: Id) -> Holds {
  claim before io.Folder.read(_, path, _) { path == "holds/{id}" }

  // A file that's there but can't be read is never taken for no holds.
  claim if succeeds {
    Trash.load<Holds> returned result
      or any io.Folder.read failed problem { problem.reason is :missing }
  }

  @load<Holds>(Section.holds.path(id)) catch io.Error { reason: :missing, .. } { never_held }
}

pub fn Trash.sync_holds(self) {
  claim if succeeds { has_synced(@home, "holds") }

  @home.sync(Section.holds.name)
}

fn Trash.save_holds(self, id: Id, holds: Holds) {
  claim if succeeds { has_saved(@home, "holds/{id}", json.encode(holds)) }

  @home.make_folders(Section.holds.name)
  @home.save(Section.holds.path(id), json.encode(holds))
}

// Returns none if no worker has saved one.
pub fn Trash.snapshot(self) -> Snapshot? {
  @load<Snapshot>(snapshot_name) catch io.Error { reason: :missing, .. } { return none }
}

// Whoever saves the progress holds this, so that `forget` can't undo a worker's newer save.
fn Trash.lock_snapshot(self, wait: Duration) -> io.Lock { @open_section(:cooling).lock(wait) }

fn Trash.save_snapshot(self, snapshot: Snapshot) {
  @home.save(snapshot_name, json.encode(snapshot))
}

pub fn Trash.replace_snapshot(self, snapshot: Snapshot) {
  _lock = @lock_snapshot(wait: 1s)  // A `forget` that's suspended mustn't stop the work.
  @save_snapshot(snapshot)
}

// A deleted tenant is only in the progress until the worker's next save, so this seldom has
// anything to do, and it looks before it waits for the lock.
pub fn Trash.drop_from_snapshot(self, ids: Set<Id>) {
  some(seen) = @snapshot() else return
  if not ids.any(id => seen.tenants.has(id)) { return }

  _lock = @lock_snapshot(wait: forever)
  var snapshot = @snapshot() else return
  snapshot.tenants.retain((number, _) => not (Id.of(number) is some(id) and ids.has(id)))
  @save_snapshot(snapshot)
}

fn Trash.load<T: Json + Owned>(self, path: Str) -> T {
  saved = @home.read(path)
  json.decode_saved<T>(saved) catch e { fail Refusal.damaged(@home.name_of(path), "{e}") }
}

fn Trash.shelf_of(self, id: Id) -> Shelf? {
  for shelf in Shelf.all {
    if @has(shelf.section, id) { return shelf }
  }

  none
}

// Lists the shelves as far as `last`, and returns the first on which each tenant was seen.
pub fn Trash.list_shelves(self, last: Shelf) -> Map<Id, Shelf> {
  var seen = Map<Id, Shelf>()
  for shelf in Shelf.all {
    for id in @ids(shelf.section) { _ = seen.get_or_insert(id, shelf) }
    if shelf == last { break }
  }

  seen
}

// Lists every departed tenant, oldest first. What can't be read is passed to `on_failure`.
pub fn Trash.tenants(self, on_failure: fn(LogLine)) -> List<Tenant> {
  var tenants = List<Tenant>(), seen = Set<Id>()
  for shelf in Shelf.all {
    for id in @ids(shelf.section) {
      if not seen.add(id) { continue }
      holds: Holds? = if shelf is :deleted {
        never_held
      } else {
        @holds(id) catch e {
          on_failure("tenant number {id} is treated as held, since its holds can't be read: {e}")
          none
        }
      }

      tenants.push(Tenant { id, terms: @terms(id), stage: @stage(shelf, id), holds }) catch e {
        if not @is_known_forgotten(id) { on_failure("{e}") }  // It may be, since it was listed.
      }
    }
  }

  tenants.sorted_by(tenant => tenant.id)
}

fn Trash.is_known_forgotten(self, id: Id) -> Bool {
  (not @has(:deleted, id) and @has(:forgotten, id)) catch _ { false }
}

fn Trash.stage(self, shelf: Shelf, id: Id) -> Stage {
  match shelf {
    :cooling => :cooling
    :deleting => :deleting
    :deleted => :deleted(@receipt(id))
  }
}

spec fn has_saved(folder: io.Folder, path: Str, contents: Str) -> Bool {
  any io.Folder.save(into, name, saved, _, durable) returned _ {
    identical(into, folder) and name == path and saved == contents and durable
  }
}

spec fn has_saved_hold(id: Id, label: Label) -> Bool {
  any Trash.save_holds(_, tenant, holds) returned _ { tenant == id and holds.labels.has(label) }
}

// Renames a tenant's folder out of use.
pub fn Trash.retire(self, terms: Terms, labels: [Label]) {
  // A folder only enters the trash once its terms are safely on the disk, under the same number.
  claim before io.Folder.rename_new(_, from, to, durable, _) {
    last Trash.unused_id returned id
      and has_saved(@home, "terms/{id}", json.encode(terms))
      and from == terms.name
      and to == "cooling/{id}"
      and durable
  }

  // So is each of its holds, or the worker could take it first.
  claim before io.Folder.rename_new(_, _, _, _, _) {
    last Trash.unused_id returned id and every label in labels { has_saved_hold(id, label) }
  }

  _lock = @home.lock()  // Two runs mustn't pick the same number.
  @check_is_tenant(terms.name)
  id = @unused_id()

  @home.save(Section.terms.path(id), json.encode(terms))
  if not labels.is_empty() {
    @save_holds(id, Holds { labels: Set.of(labels).keys(), releases: 0 })
  }

  @root.rename_new(terms.name, Section.cooling.path(id), into: @home)
}

fn Trash.check_is_tenant(self, name: TenantName) {
  found = @root.stat(name) else fail Refusal.no_such_tenant(name)
  if found.kind is not :folder { fail Refusal.not_a_folder(name) }
}

fn Trash.unused_id(self) -> Id {
  // Terms are only removed once their tenant is flagged as forgotten, so no number is used twice.
  // The worker relies on that to keep them.
  claim if succeeds {
    any Trash.ids(_, section) returned listed {
      section == :terms and every id in listed { id < result }
    }
  }

  // The flags are listed last, so a tenant that's forgotten meanwhile isn't missed.
  claim if succeeds {
    last Trash.ids(_, section) returned listed
      and section == :forgotten
      and every id in listed { id < result }
  }

  var highest = 0
  for section in Section.all {
    if section is not :superseded { highest = max(highest, @ids(section).last() else 0) }
  }

  Id.of(highest + 1) else fail Refusal.damaged(@home.name, "it has a number that's too large")
}

// Whether the terms are the last that were read, under this number, and `now` is the clock's time.
spec fn has_just_read(id: Id, terms: Terms, now: Moment) -> Bool {
  last Trash.terms(_, asked) returned loaded
    and asked == id
    and loaded == terms
    and last Clock.now returned time
    and time == now
}

// Whether the shelf was listed, and each tenant on it that left after `id` has another name.
spec fn has_ruled_out_later(shelf: Section, id: Id, name: Str) -> Bool {
  any Trash.ids(_, asked) returned listed {
    asked == shelf and every other in listed { other <= id or has_other_name(other, name) }
  }
}

spec fn has_other_name(id: Id, name: Str) -> Bool {
  any Trash.terms(_, asked) returned terms { asked == id and terms.name != name }
}

// Renames back the folder of the last tenant of this name to leave, and never an earlier one's,
// which may be another customer's. Returns its number.
pub fn Trash.restore(self, name: TenantName) -> Id {
  // A tenant is judged by its own terms, which have the name that was asked for, and by the clock.
  claim before Trash.put_back(_, id, terms, now) {
    has_just_read(id, terms, now) and terms.name == name
  }

  // Nobody is restored if a tenant that left later, at any stage, may have the same name.
  claim before Trash.put_back(_, id, _, _) {
    has_ruled_out_later(:cooling, id, name)
      and has_ruled_out_later(:deleting, id, name)
      and has_ruled_out_later(:deleted, id, name)
      and Trash.has(_, :superseded, id) returned false
  }

  _lock = @home.lock()
  shelves = @list_shelves(last: :deleted)
  departed = shelves.keys().sorted()
  cooling = departed.filter(id => shelves.get(id) == :cooling)
  for at, id in reverse departed {
    invariant every later in departed[at..] { has_other_name(later, name) }

    terms = @terms(id) catch e {
      fail Refusal.last_is_unknown(name, id, "{e}", @still_cooling(name, cooling, id))
    }

    if terms.name != name { continue }
    if @has(:superseded, id) {
      fail Refusal.last_is_forgotten(name, @still_cooling(name, cooling, id + 1))
    }

    if @put_back(id, terms, Clock.now()) { return id }
    fail Refusal.last_is_too_late(name, id, @still_cooling(name, cooling, id))
  }

  fail Refusal.not_cooling(name)
}

// Returns those that left before `later`, and are known to have the name and still be cooling off.
fn Trash.still_cooling(self, name: TenantName, cooling: [Id], later: Int) -> List<Id> {
  cooling.filter(id => {
    if id >= later { return false }
    terms = @terms(id) catch _ { return false }
    terms.name == name and not terms.is_due(Clock.now())
  })
}

// Renames back the folder of the tenant with this number.
pub fn Trash.restore_numbered(self, name: TenantName, id: Id) {
  claim before Trash.put_back(_, chosen, terms, now) {
    chosen == id and has_just_read(id, terms, now) and terms.name == name
  }

  // It's tried whenever the name matches, and no other tenant's files are looked at.
  claim after Trash.terms returned terms {
    if terms.name == name { Trash.put_back called }
  }

  claim if succeeds { Trash.put_back returned true }
  claim before Trash.terms(_, asked) { asked == id }
  claim never uses files except [io.Folder.lock, Trash.terms, Trash.put_back]

  _lock = @home.lock()
  terms = @named_terms(name, id)
  if not @put_back(id, terms, Clock.now()) { fail Refusal.no_longer_cooling(id) }
}

fn Trash.named_terms(self, name: TenantName, id: Id) -> Terms {
  terms = @terms(id) catch io.Error { reason: :missing, .. } { fail Refusal.no_such_number("{id}") }
  if terms.name != name { fail Refusal.has_another_name(id, terms.name) }
  terms
}

// Returns false if it's too late.
fn Trash.put_back(self, id: Id, terms: Terms, now: Moment) -> Bool {
  claim (io.Folder.rename_new called) == (now < terms.cooling_ends)
  claim if succeeds { result == io.Folder.rename_new returned _ }
  claim before io.Folder.rename_new(_, from, to, durable, into) {
    from == "cooling/{id}"
      and to == terms.name
      and into is some(folder)
      and identical(folder, @root)
      and durable
  }

  if terms.is_due(now) { return false }
  @home.rename_new(Section.cooling.path(id), terms.name, into: @root) catch e {
    if e.reason is :missing { return false }  // It fell due just now, and the worker has taken it.
    if e.reason is :exists { fail Refusal.name_in_use(terms.name) }
    fail e
  }

  true
}

// Returns the tenant that a command is about, whose folder has to be in the trash still.
fn Trash.choose(self, name: TenantName, number: Id?) -> (Id, Terms) {
  claim if succeeds {
    last Trash.terms(_, asked) returned loaded
      and asked == result.0
      and loaded == result.1
      and loaded.name == name
  }

  claim if succeeds {
    if number is some(given) {
      result.0 == given
    } else {
      last Trash.only_one_named returned only and only == result.0
    }
  }

  id = number else @only_one_named(name)
  terms = @named_terms(name, id)
  shelf = @shelf_of(id) else fail Refusal.is_restored(id)
  if shelf is :deleted { fail Refusal.is_deleted(id) }
  (id, terms)
}

// Whether the shelf was listed, and each tenant on it but `id` has another name.
spec fn has_ruled_out_others(shelf: Section, id: Id, name: Str) -> Bool {
  any Trash.ids(_, asked) returned listed {
    asked == shelf and every other in listed { other == id or has_other_name(other, name) }
  }
}

// It's refused if another departed tenant has the name, or may have.
fn Trash.only_one_named(self, name: TenantName) -> Id {
  claim if succeeds {
    has_ruled_out_others(:cooling, result, name)
      and has_ruled_out_others(:deleting, result, name)
      and has_ruled_out_others(:deleted, result, name)
  }

  shelves = @list_shelves(last: :deleted)
  departed = shelves.keys().sorted()
  var named = List<Id>(), unknown: (Id, Text)? = none
  for at, id in departed {
    invariant if unknown is none {
      every seen in departed[..at] { named.has(seen) or has_other_name(seen, name) }
    }

    terms = @terms(id) catch e {
      unknown = (id, "{e}")
      continue
    }

    if terms.name == name { named.push(id) }
  }

  offered = named.filter(id => shelves.get(id) != :deleted)
  if unknown is some((id, why)) { fail Refusal.name_may_be_shared(name, id, why, offered) }
  if named.size > 1 { fail Refusal.name_is_shared(name, offered) }
  named.first() else fail Refusal.none_departed(name)
}

pub fn Trash.set_promise(self, name: TenantName, number: Id?, promised_by: Moment?) {
  // Nothing changes but the chosen tenant's promise.
  claim before io.Folder.save(_, path, saved, _, _) {
    last Trash.choose returned (id, terms)
      and path == "terms/{id}"
      and saved == json.encode(Terms { ..terms, promised_by })
  }

  _lock = @home.lock()
  (id, terms) = @choose(name, number)
  @home.save(Section.terms.path(id), json.encode(Terms { ..terms, promised_by }))
}

spec fn has_durable_hold(id: Id, label: Label) -> Bool {
  has_saved_hold(id, label)
    or (last Trash.holds(_, asked) returned found
      and asked == id
      and found.labels.has(label)
      and after Trash.holds returned _ { Trash.sync_holds returned _ })
}

// Returns whether the tenant's deletion had begun. From then on, the worker leaves it as it is.
pub fn Trash.hold(self, name: TenantName, number: Id?, label: Label) -> Bool {
  // It adds this hold to the chosen tenant's, and drops none.
  claim before Trash.save_holds(_, id, saved) {
    last Trash.choose returned (chosen, _)
      and chosen == id
      and last Trash.holds(_, asked) returned found
      and asked == id
      and every other: Label {
        saved.labels.has(other) == (found.labels.has(other) or other == label)
      }
  }

  // The hold is on the disk before it looks for the worker's mark.
  claim before Trash.is_busy(_, id) {
    last Trash.choose returned (chosen, _) and chosen == id and has_durable_hold(id, label)
  }

  // It only answers once the mark has gone, and goes by where the tenant is after that.
  claim if succeeds {
    last Trash.is_busy(_, id) returned false
      and after Trash.is_busy returned _ {
        Trash.has(_, :deleting, id) returned result
          and (result
            or (Trash.has(_, :deleted, id) returned false
              and Trash.has(_, :forgotten, id) returned false))
      }
  }

  lock = @home.lock()
  (id, _) = @choose(name, number)
  var holds = @holds(id)
  if holds.labels.has(label) {
    @sync_holds()  // The run that saved it may have been killed before that.
  } else {
    holds.add(label)
    @save_holds(id, holds)
  }

  _ = take lock  // A slow turn mustn't hold up another tenant's restore.
  while @is_busy(id) {
    if tasks.sleep(1ms) is not :woke { fail @home.error("", :canceled) }
  }

  if @has(:deleting, id) { return true }

  // That may have been its last turn. A receipt only goes once its tenant has been flagged.
  if @has(:deleted, id) or @has(:forgotten, id) { fail Refusal.is_deleted(id) }
  false
}

// Returns the holds that remain.
pub fn Trash.release(self, name: TenantName, number: Id?, label: Label) -> Holds {
  // It lifts this hold of the chosen tenant, and no other.
  claim before Trash.save_holds(_, id, saved) {
    last Trash.choose returned (chosen, _)
      and chosen == id
      and last Trash.holds(_, asked) returned found
      and asked == id
      and every other: Label {
        saved.labels.has(other) == (found.labels.has(other) and other != label)
      }
  }

  _lock = @home.lock()
  (id, _) = @choose(name, number)
  var holds = @holds(id)
  if not holds.release(label) {
    @sync_holds()  // A run that released it may have been killed before that.
    fail Refusal.no_such_hold(name, label)
  }

  @save_holds(id, holds)
  holds
}

// The mark is a lock on the byte of the trash's folder that has the tenant's number. It needs no
// space on the disk, ends with the worker, and is independent of the lock that commands take.
pub fn Trash.set_busy(self, id: Id, is_busy: Bool) {
  claim if succeeds { Disk.lock returned :done }
  claim before Disk.lock(folder, at, count, mode) {
    identical(folder, @home.handle) and at == id and count == 1 and (mode is :unlock) != is_busy
  }

  mode: system.Lock = if is_busy { :shared } else { :unlock }
  if Disk.lock(@home.handle, id, 1, mode) is :failed(reason) { fail @home.error("", reason) }
}

fn Trash.is_busy(self, id: Id) -> Bool {
  claim if succeeds { result == not Disk.is_locked returned :unlocked }
  claim before Disk.is_locked(folder, at, count) {
    identical(folder, @home.handle) and at == id and count == 1
  }

  match Disk.is_locked(@home.handle, id, 1) {
    :locked => true
    :unlocked => false
    :failed(reason) => fail @home.error("", reason)
  }
}

// Moves a tenant past the point of no return, if it's due. A restore renames the same folder, so
// only one of the two can succeed. Call `sync_condemned` before deleting anything.
pub fn Trash.condemn_if_due(self, id: Id, terms: Terms, now: Moment) {
  claim (io.Folder.rename_new called) == (now >= terms.cooling_ends)
  claim before io.Folder.rename_new(_, from, to, _, _) {
    from == "cooling/{id}" and to == "deleting/{id}"
  }

  if not terms.is_due(now) { return }
  @home.rename_new(Section.cooling.path(id), Section.deleting.path(id), durable: false) catch e {
    if e.reason is not :missing { fail e }
  }
}

pub spec fn has_synced(folder: io.Folder, path: Str) -> Bool {
  any io.Folder.sync(synced, below) returned _ { identical(synced, folder) and below == path }
}

// Without this, a power cut could put a half-deleted tenant back among those that are cooling off.
pub fn Trash.sync_condemned(self) {
  claim if succeeds {
    has_synced(@home, "deleting") and has_synced(@home, "cooling")
  }

  @home.sync(Section.deleting.name)
  @home.sync(Section.cooling.name)
}

// Removes a tenant's top folder, which has been emptied. Returns false if it's no longer empty.
pub fn Trash.finish(self, id: Id, receipt: Receipt) -> Bool {
  // The receipt comes first, or a crash could leave no trace of the tenant.
  claim before io.Folder.remove_folder_if_empty(folder, path, _) {
    has_saved(@home, "deleted/{id}", json.encode(receipt))
      and identical(folder, @home)
      and path == "deleting/{id}"
  }

  @home.save(Section.deleted.path(id), json.encode(receipt))
  @home.remove_folder_if_empty(Section.deleting.path(id))
}
