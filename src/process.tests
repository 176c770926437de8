test "usage that doesn't divide evenly is still all there" {
  process = Process { exit: 13, duration: 3, cpu: 10, memory: 7 }
  parts = [9, 10, 11, 12, 13].map(from => process.usage(:cpu, Span { from, to: from + 1 }))
  expect parts == [0, 3, 3, 4, 0]
  expect process.usage(:memory, Span { from: 11, to: 99 }) == 14
  expect process.usage(:processes, Span { from: 0, to: 11 }) == 1
}

test "the largest process doesn't overflow" {
  process = Process { exit: century, duration: century, cpu: century, memory: 1 << 40 }
  expect process.usage(:cpu, process.span()) == century
  expect process.usage(:memory, process.span()) == i128(century) * (1 << 40)
}

test "cutting a process's life anywhere keeps its CPU time" (process: Process, cut: Lifetime) {
  middle = process.start() + cut % process.duration
  before = process.usage(:cpu, Span { from: process.start(), to: middle })
  after = process.usage(:cpu, Span { from: middle, to: process.exit })
  expect before + after == process.cpu
}
