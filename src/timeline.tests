import ./span { day, minute }

type Seconds = Int where 1 <= it <= 40
data Run { start: Seconds, duration: Seconds, cpu: u16, memory: u8 }

// Each second of a run gets the same CPU time, so a model can simply count seconds.
test "each slot matches a count of its seconds" (runs: List<Run>) {
  step = each(1, 7, 60)
  processes = runs.map(run => Process {
    exit: (run.start + run.duration) * second,
    duration: run.duration * second,
    cpu: Int(run.cpu) * run.duration,
    memory: run.memory,
  })

  timeline = rebuild([Account.new("ann", processes)], step * second)

  for slot in 0..timeline.grid.size {
    var cpu = 0, memory = 0, running = 0
    for offset in 0..step {
      now = timeline.grid.origin / second + slot * step + offset
      for run in runs {
        if not (run.start <= now < run.start + run.duration) { continue }
        cpu += run.cpu
        memory += Int(run.memory) * second
        running += second
      }
    }

    expect timeline.cpu[slot] == cpu
    expect timeline.memory[slot] == memory
    expect timeline.processes[slot] == running
  }

  expect timeline.cpu.sum() == processes.sum(process => Int(process.cpu))
}

test "a process may have started before 1970" {
  process = Process { exit: minute, duration: 150 * second, cpu: 7, memory: 0 }
  timeline = rebuild([Account.new("ann", [process])], minute)
  expect timeline.grid == Grid { origin: -2 * minute, step: minute, size: 3 }
  expect timeline.cpu == [1, 3, 3]
}

test "a log may span five million steps, and no more" {
  ends = [1, 5_000_000, 5_000_001].map(at => Process {
    exit: at * second,
    duration: 1,
    cpu: 0,
    memory: 0,
  })

  expect grid_for([Account.new("ann", [ends[0], ends[1]])], second).size == 5_000_000
  expect grid_for([Account.new("ann", [ends[0], ends[2]])], second) fails TooLong { .. }
}

test "a log that spans decades is refused" {
  process = Process { exit: 20_000 * day, duration: 20_000 * day, cpu: 0, memory: 0 }
  expect rebuild([Account.new("ann", [process])], minute) fails TooLong { .. }
}
