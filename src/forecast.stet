// When each tenant will be gone, if those that are due go on sharing the turns equally.

// The work that a tenant has left, and the time until it's due.
pub data Demand { wait: Duration, turns: Size } where wait >= 0s

// Turns in a second.
pub type Rate = F64 where it > 0.0

// A tenant is done when the count of rounds reaches its `last_round`.
data Active { last_round: F64, index: Size }

fn ends_sooner(a: Active, b: Active) -> Bool { a.last_round < b.last_round }

// Returns the time until each is done. It jumps from one arrival or ending to the next, since a
// round takes longer when a tenant falls due, and less time when one is gone.
pub fn times_to_finish(demands: [Demand], rate: Rate) -> List<Duration> {
  var arrivals = List.filled_by(demands.size, index => Size(index))
  arrivals.sort_by(index => -demands[index].wait)  // The next is at the end.
  var times = List.filled(demands.size, 0s), active = Heap<Active>(), seconds = 0.0, rounds = 0.0
  loop {
    arrives_at =
      arrivals.last().map(index => demands[index].wait.float_seconds()) else F64.infinity()
    round_seconds = F64(active.size) / rate
    if active.peek() is some(first) {
      ends_at = seconds + (first.last_round - rounds) * round_seconds
      if ends_at <= arrives_at {
        (seconds, rounds) = (ends_at, first.last_round)
        times[first.index] = Duration.from_float_seconds(seconds) else forever
        _ = active.pop(ends_sooner)
        continue
      }

      rounds += (arrives_at - seconds) / round_seconds
    }

    index = arrivals.pop() else return times
    seconds = arrives_at
    active.push(Active { last_round: rounds + F64(demands[index].turns), index }, ends_sooner)
  }
}

// The rate that the worker has kept up lately. It forgets the past over about a minute.
pub fn updated_rate(rate: Rate, turns: Size, elapsed: Duration) -> Rate {
  require turns > 0, elapsed >= 0s

  (rate * 60.0 + F64(turns)) / (60.0 + elapsed.float_seconds())
}
