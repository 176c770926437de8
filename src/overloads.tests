import ./timeline { Grid }

// Each number is the percentage of one core that's used in a minute. Memory has the same shape.
fn overloads_of(percents: [Int], server: Server = Server { cores: 1 }) -> List<Overload> {
  usage = percents.map(percent => i128(percent * minute / 100))
  grid = Grid { origin: 0, step: minute, size: percents.size }
  find(
    Timeline { grid, cpu: usage, memory: usage.map(used => used * 10), processes: usage },
    server,
  )
}

// The minutes at which each buildup starts, and each overload starts and ends.
fn minutes_of(percents: [Int]) -> List<(Int, Int, Int)> {
  overloads_of(percents).map(overload => {
    (overload.buildup_start / minute, overload.span.from / minute, overload.span.to / minute)
  })
}

test "an overload starts at the threshold" {
  expect minutes_of([10, 89, 10]) == []
  expect minutes_of([10, 90, 10]) == [(1, 1, 2)]
  expect minutes_of([95]) == [(0, 0, 1)]
}

test "a dip of five minutes doesn't end an overload, and one of six does" {
  expect minutes_of([99, 0, 0, 0, 0, 0, 99]) == [(0, 0, 7)]
  expect minutes_of([99, 0, 0, 0, 0, 0, 0, 99]) == [(0, 0, 1), (7, 7, 8)]
}

test "the buildup is the last rise" {
  expect minutes_of([10, 80, 12, 20, 40, 35, 70, 95, 99, 10]) == [(4, 7, 9)]
}

test "a buildup starts above a fifth of the rise, and is at most two hours long" {
  expect minutes_of([0, 20, 21, 100]) == [(2, 3, 4)]
  expect minutes_of([0] + List.filled(119, 50) + [100]) == [(1, 120, 121)]
  expect minutes_of([0] + List.filled(120, 50) + [100]) == [(121, 121, 122)]
}

test "a resource was short if it reached three quarters of the threshold" {
  server = Server { cores: 1, memory: 1, threshold: 80 }
  expect overloads_of([59], server)[0].strained(server) == [:memory]
  expect overloads_of([61], server)[0].strained(server) == [:cpu, :memory]
}

test "memory overloads a server only if it's watched" {
  expect overloads_of([10, 95], Server { cores: 4 }).is_empty()
  found = overloads_of([10, 100], Server { cores: 4, memory: 10 })
  expect found.map(overload => overload.peaks)
    == [[Peak { resource: :cpu, share: 0.25 }, Peak { resource: :memory, share: 1.0 }]]
}

type Tenths = Int where 0 <= it <= 10

test "overloads are in order, and start and end on overloaded minutes" (tenths: List<Tenths>) {
  var previous_end = 0
  for (buildup, from, to) in minutes_of(tenths.map(n => n * 10)) {
    expect previous_end <= buildup <= from < to
    expect tenths[from] >= 9 and tenths[to - 1] >= 9
    expect tenths[previous_end..from].all(n => n < 9)
    previous_end = to
  }

  expect tenths[previous_end..].all(n => n < 9)
}
