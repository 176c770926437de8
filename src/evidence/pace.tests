// Each pair is a duration and a CPU time, in milliseconds.
fn is_slowed(now: (Int, Int), usual: (Int, Int)) -> Bool {
  paces = [now, usual].map(((duration, cpu)) => {
    process = Process { exit: 0, duration: duration * 1000, cpu: cpu * 1000, memory: 0 }
    Pace.of([process]) else panic("there's a process")
  })

  paces[0].is_slower_than(paces[1])
}

test "half as long again for the same work is slower" {
  expect is_slowed((1500, 200), usual: (1000, 200))
  expect not is_slowed((1499, 200), usual: (1000, 200))
  expect is_slowed((1500, 0), usual: (1000, 0))
}

test "taking longer over more work isn't slower" {
  expect not is_slowed((5000, 1000), usual: (1000, 200))
}

test "a delay that nobody would notice doesn't count as slower" {
  expect not is_slowed((50, 5), usual: (10, 5))
}

test "slower takes a tenth of a second, half as long again, and half again for the work" {
  expect is_slowed((110, 5), usual: (10, 5)) and not is_slowed((109, 5), usual: (10, 5))
  expect not is_slowed((1499, 100), usual: (1000, 200))
  expect is_slowed((3000, 400), usual: (1000, 200))
    and not is_slowed((3000, 401), usual: (1000, 200))
}
