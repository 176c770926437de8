import ./span { hour, second }

// A quick process every minute for ten hours, and then these.
fn coverage_with(others: [Process], tail: Tail? = none) -> Coverage {
  quick = List.filled_by(601, i => {
    Process { exit: hour + i * minute, duration: second, cpu: second, memory: 0 }
  })

  measure([Account.new("ann", quick), Account.new("bo", others)], tail) else panic("it's not empty")
}

test "the last five minutes are always incomplete, and so is the time before the log" {
  coverage = coverage_with([])
  expect coverage == Coverage { first_exit: hour, last_exit: 11 * hour, tail: 5 * minute }
  expect not coverage.is_incomplete(Span { from: hour, to: 11 * hour - 5 * minute })
  expect coverage.is_incomplete(Span { from: hour, to: 11 * hour - 5 * minute + 1 })
  expect coverage.is_incomplete(Span { from: hour - 1, to: 2 * hour })
}

test "a long busy process lengthens the tail, unless one is given" {
  busy = Process { exit: 5 * hour, duration: 2 * hour, cpu: hour, memory: 0 }
  expect coverage_with([busy]).tail == 2 * hour
  expect coverage_with([busy], tail: minute).tail == minute
}

test "idle processes lengthen the tail only if they're common" {
  idle = Process { exit: 5 * hour, duration: 2 * hour, cpu: second, memory: 0 }
  expect coverage_with([idle]).tail == 5 * minute
  expect coverage_with(List.filled(20, idle)).tail == 2 * hour
}

test "idle means under 1% of a core, and common means over 1% of the processes" {
  idle = Process { exit: 5 * hour, duration: 2 * hour, cpu: 72 * second - 1, memory: 0 }
  expect coverage_with([Process { ..idle, cpu: 72 * second }]).tail == 2 * hour

  // 600 of the quick ones start within the log.
  expect coverage_with(List.filled(6, idle)).tail == 5 * minute
  expect coverage_with(List.filled(7, idle)).tail == 2 * hour
}

test "a daemon from before the log doesn't lengthen the tail" {
  daemon = Process { exit: 9 * hour, duration: 9 * hour, cpu: hour, memory: 0 }
  expect coverage_with([daemon]).tail == 5 * minute
}

expect measure([], none) is none
