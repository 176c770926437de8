import ./process { Process }

// Keeps one core busy from one minute to another.
fn busy(from: Int, to: Int) -> Process {
  duration = (to - from) * minute
  Process { exit: to * minute, duration, cpu: duration, memory: 0 }
}

test "the stages follow the load up, and cover the whole overload" {
  accounts = [
    Account.new("ann", [busy(0, 60)]),
    Account.new("bo", [busy(20, 35), busy(21, 35), busy(22, 35)]),
  ]
  machine = Server { cores: 4 }
  load = timeline.rebuild(accounts, minute)
  found = stages(accounts, load, machine, overloads.find(load, machine)[0], blamed: [1])

  expect found.map(stage => stage.span.from / minute) == [15, 20, 21, 22, 24, 26, 28, 30, 32]
  expect found.last()?.span.to == 35 * minute
  expect found[..4].map(stage => (stage.phase, stage.shares[0], stage.blamed_share))
    == [(:before, 0.25, 0.0), (:buildup, 0.5, 0.25), (:buildup, 0.75, 0.5), (:overload, 1.0, 0.75)]
  expect found[..4].map(stage => (stage.running, stage.launches_per_minute))
    == [(1.0, 0.0), (2.0, 1.0), (3.0, 1.0), (4.0, 0.5)]
}
