// Times are in quarters of an hour, so that many fall on the edges, and on both sides of
// `long_lived`.
type Quarters = Int where 1 <= it <= 12

test "lookups match a plain search" (runs: [(Quarters, Quarters)], from: Quarters, size: Quarters) {
  quarter = hour / 4
  account = Account.new("ann", runs.map(((start, length)) => {
    Process { exit: (start + length) * quarter, duration: length * quarter, cpu: 0, memory: 0 }
  }))

  span = Span { from: from * quarter, to: (from + size) * quarter }
  expect account.processes.size == runs.size
  expect account.launched_in(span) == account.processes.filter(p => span.has(p.start()))
  expect account.running_in(span) == account.processes.filter(p => span.overlaps(p.span()))
}
