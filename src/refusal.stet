// Why a command is refused, and the words for it.
import system
import ./trash { Id }

pub type Refusal =
  | no_such_tenant(Text)
  | not_a_folder(Text)
  | not_cooling(Text)
  | last_is_too_late(Text, Id, still_cooling: List<Id>)
  | last_is_unknown(Text, Id, why: Text, still_cooling: List<Id>)
  | last_is_forgotten(Text, still_cooling: List<Id>)
  | no_such_number(Text)
  | has_another_name(Id, name: Text)
  | no_longer_cooling(Id)
  | none_departed(Text)
  | name_is_shared(Text, remaining: List<Id>)
  | name_may_be_shared(Text, Id, why: Text, remaining: List<Id>)
  | is_deleted(Id)
  | is_restored(Id)
  | no_such_hold(Text, label: Text)
  | name_in_use(Text)
  | worker_is_running
  | damaged(Text, why: Text)

pub Refusal is Shown {
  fn text(self) -> LogLine {
    system.unquoted_line(match self {
      :no_such_tenant(name) => "there's no tenant named {name}"
      :not_a_folder(name) => "{name} is a file or a link, and not a tenant's folder"
      :not_cooling(name) => "no tenant named {name} is in its cooling-off period"
      :last_is_too_late(name, id, others) => "the last tenant named {name} to leave, number {id}, is no longer cooling off{offer("still cooling off", others)}"
      :last_is_unknown(name, id, why, others) => "tenant number {id} may be the last named {name} to leave, and its terms can't be read: {why}{offer("still cooling off", others)}"
      :last_is_forgotten(name, others) => "a tenant that has been forgotten may be the last named {name} to leave{offer("still cooling off", others)}"
      :no_such_number(number) => "there's no tenant number {number}, or its terms are gone"
      :has_another_name(id, name) => "tenant number {id} is named {name}"
      :no_longer_cooling(id) => "tenant number {id} is no longer cooling off"
      :none_departed(name) => "no departed tenant is named {name}"
      :name_is_shared(name, remaining) =>
        "more than one departed tenant is named {name}{offer("not deleted", remaining)}"
      :name_may_be_shared(name, id, why, remaining) => "tenant number {id} may be named {name}, and its terms can't be read: {why}{offer("not deleted", remaining)}"
      :is_deleted(id) => "tenant number {id} has been deleted"
      :is_restored(id) => "tenant number {id} is no longer in the trash"
      :no_such_hold(name, label) => "{name} has no hold named {label}"
      :name_in_use(name) => "the name {name} is in use again, so move that folder away first"
      :worker_is_running => "another worker is running there"
      :damaged(path, why) => "{path} is damaged: {why}"
    })
  }
}

fn offer(stage: Str, ids: [Id]) -> Text {
  if ids.is_empty() { return "" }
  options = ids.map(id => "--number {id}").join(" or ")
  ". For one that's {stage}, add {options}"
}
