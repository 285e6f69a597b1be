// Whose turn it is. A round can be longer than an interval's budget, so it carries on from one
// interval to the next, and the tenants at its end aren't starved.
import ./trash { Id }

// The first `served` members have had their turns in this round.
pub type Rota { pub readonly members: List<Id> = [], pub readonly served: Size = 0 }
  claim @served <= @members.size
  claim every id in @members { @members.count(member => member == id) == 1 }

pub fn Rota.new() -> Rota { Rota {} }

pub spec fn Rota.has_served(self, id: Id) -> Bool { @members[..@served].has(id) }
pub spec fn Rota.is_waiting(self, id: Id) -> Bool { @members[@served..].has(id) }

// Returns the member whose turn it is, or none if there are no members.
pub fn Rota.next(edit self) -> Id? {
  claim @members == old @members
  claim (result is none) == @members.is_empty()

  // While anyone is waiting, the round goes on, and nobody has a second turn in it.
  claim if result is some(chosen) and old @served < @members.size {
    (old self).is_waiting(chosen)
      and not (old self).has_served(chosen)
      and @members[..@served] == @members[..old @served] + [chosen]
  }

  // Then a new round begins, in which only the chosen member has had a turn.
  claim if result is some(chosen) and old @served == @members.size {
    @members[..@served] == [chosen]
  }

  if @members.is_empty() { return none }
  if @served == @members.size { @served = 0 }
  @served += 1
  @members[@served - 1]
}

// A newcomer gets its turn at the end of this round. It does nothing for a member.
pub fn Rota.join(edit self, id: Id) {
  claim @served == old @served
  claim @members == if (old @members).has(id) { old @members } else { old @members + [id] }

  @members.push_unique(id)
}

pub fn Rota.leave(edit self, id: Id) {
  claim not @members.has(id)

  // Nobody else loses a turn or gains one.
  claim every other: Id {
    if other != id {
      @is_waiting(other) == (old self).is_waiting(other)
        and @has_served(other) == (old self).has_served(other)
    }
  }

  at = @members.find(id) else return
  _ = @members.remove(at)
  if at < @served { @served -= 1 }
}
