// When each tenant will be gone, if those that are due go on sharing the turns equally.

// The work that a tenant has left, and the time until it's due.
pub data Demand { wait: Duration, turns: Size, is_counted: Bool = true } where wait >= 0s

fn Demand.is_due(self) -> Bool { @wait == 0s }
fn Demand.is_only_counting(self) -> Bool { not @is_due() and not @is_counted }

// Turns in a second.
pub type Rate = F64 where it > 0.0

// A tenant is done when the count of rounds reaches its `last_round`.
data Active { last_round: F64, index: Size }

fn ends_sooner(a: Active, b: Active) -> Bool { a.last_round < b.last_round }

// Returns the time until each is done. It jumps from one arrival or ending to the next, since a
// round takes longer when a tenant falls due, and less time when one is gone.
//
// Nobody knows how long a count or a stuck tenant's retry will last. So each keeps one share until
// the tenants that are due now are gone.
pub fn times_to_finish(demands: [Demand], rate: Rate, retries: Size = 0) -> List<Duration> {
  var due_left: Int = demands.count(demand => demand.is_due())
  var other_shares: Int = retries + demands.count(demand => demand.is_only_counting())
  var arrivals = List.filled_by(demands.size, index => Size(index))
  arrivals.sort_by(index => -demands[index].wait)  // The next is at the end.
  var times = List.filled(demands.size, 0s), active = Heap<Active>(), seconds = 0.0, rounds = 0.0
  loop {
    arrives_at =
      arrivals.last().map(index => demands[index].wait.float_seconds()) else F64.infinity()
    shares = active.size + if due_left > 0 { other_shares } else { 0 }
    round_seconds = F64(shares) / rate
    if active.peek() is some(first) {
      ends_at = seconds + (first.last_round - rounds) * round_seconds
      if ends_at <= arrives_at {
        (seconds, rounds) = (ends_at, first.last_round)
        times[first.index] = Duration.from_float_seconds(seconds) else forever
        _ = active.pop(ends_sooner)
        if demands[first.index].is_due() { due_left -= 1 }
        if demands[first.index].is_only_counting() { other_shares += 1 }
        continue
      }

      rounds += (arrives_at - seconds) / round_seconds
    }

    index = arrivals.pop() else return times
    seconds = arrives_at
    if demands[index].is_only_counting() { other_shares -= 1 }  // It's deleted in the same turns.
    active.push(Active { last_round: rounds + F64(demands[index].turns), index }, ends_sooner)
  }
}

// The rate that the worker has kept up lately. It forgets the past over about a minute.
pub fn updated_rate(rate: Rate, turns: Size, elapsed: Duration) -> Rate {
  require turns > 0, elapsed >= 0s

  (rate * 60.0 + F64(turns)) / (60.0 + elapsed.float_seconds())
}
