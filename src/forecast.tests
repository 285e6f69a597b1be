test "tenants slow each other only while both are due" {
  small = Demand { wait: 0s, turns: 100 }
  large = Demand { wait: 0s, turns: 1000 }
  late = Demand { wait: 1h, turns: 50 }
  expect times_to_finish([], 10.0).is_empty()
  expect times_to_finish([late, large, small], 10.0) == [1h + 5s, 110s, 20s]
  expect times_to_finish([large, Demand { ..late, wait: 30s }], 10.0) == [105s, 40s]
}

test "a count or a retry keeps one share until the tenants that are due now are gone" {
  due = Demand { wait: 0s, turns: 100 }
  late = Demand { wait: 10s, turns: 100 }
  counting = Demand { wait: 1h, turns: 10, is_counted: false }
  expect times_to_finish([due, counting], 10.0, retries: 2) == [40s, 1h + 1s]
  expect times_to_finish([late, counting], 10.0, retries: 2) == [20s, 1h + 1s]
  expect times_to_finish([due, late], 10.0, retries: 3) == [47s + 500ms, 50s]

  // One that falls due meanwhile gets no second share, and keeps its own beyond what's been found.
  expect times_to_finish([due, Demand { ..counting, wait: 5s }], 10.0) == [20s, 7s]
}

test "work that would outlast the calendar takes forever" {
  expect times_to_finish([Demand { wait: 0s, turns: 1 << 56 }], 0.001) == [forever]
}

type Small = Int where 1 <= it <= 300

// Hands out one turn in each second, and returns the second in which each tenant is done.
fn played_out(tenants: [(Small, Small)]) -> List<Int> {
  var left = tenants.map(((_, turns)) => Int(turns))
  var ends = List.filled(tenants.size, 0)
  var second = 0
  while left.any(turns => turns > 0) {
    round_began = second
    for index, (wait, _) in tenants {
      if wait > second or left[index] == 0 { continue }
      second += 1
      left[index] -= 1
      ends[index] = second
    }

    if second == round_began { second += 1 }
  }

  ends
}

test "it's close to playing out every turn" (tenants: List<(Small, Small)>) {
  demands = tenants.map(((wait, turns)) => Demand { wait: wait * 1s, turns })
  ends = played_out(tenants)

  // Real turns are whole, so each other tenant can be a turn or two ahead or behind.
  for index, time in times_to_finish(demands, 1.0) {
    expect (time - ends[index] * 1s).abs() <= 2s * tenants.size
  }
}

test "the rate settles on what's measured" {
  var rate: Rate = 500.0
  for _ in 0..1000 { rate = updated_rate(rate, 4, 2s) }
  expect (rate - 2.0).abs() < 0.001
}
