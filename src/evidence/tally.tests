import /src/calm { windows_per_day }
import /src/coverage { Coverage }
import /src/span { day, hour, minute, second }
import /src/tests/support/simulation

// Three days of requests, at random.
fn requests(per_hour: Int, seed: Int) -> List<Process> {
  launches = simulation.traffic("ann", Span { from: 0, to: 3 * day }, per_hour, 2 * second, seed)
  launches.map(launch => run(launch.start, launch.cpu))
}

fn run(start: Int, cpu: Int) -> Process {
  Process { exit: start + cpu, duration: cpu, cpu, memory: 40_000 }
}

// The processes of the second day, and of the third, that are among their differences.
fn changed_between(processes: [Process]) -> List<List<Process>> {
  account = Account.new("ann", processes)
  calm = Calm.new([account], Coverage { first_exit: 0, last_exit: 3 * day, tail: minute }, [])
  period = Span { from: day, to: 2 * day }
  days = [0, windows_per_day].map(offset => Tally(account, BusyWindows(account), period, offset))
  days.map(tally => tally.changed(account, days[0].changes_from(days[1], calm)))
}

test "a job that moved stands out from random traffic, busy or not" {
  jobs = [day + 9 * hour, 2 * day + 10 * hour].map(start => run(start, 10 * minute))
  expect changed_between(requests(each(60, 1200), 1) + jobs) == [[jobs[0]], [jobs[1]]]
}

test "a crowd stands out from random traffic, though its processes are like the traffic's own" {
  crowd = List.filled(200, run(day + 9 * hour, 2 * second))
  found = changed_between(requests(1200, 1) + crowd)
  expect found[0].count(process => process == crowd[0]) == 200
  expect found[0].all(process => window_at(process.start()) == window_at(day + 9 * hour))
}

test "adding up the busy windows ahead of time doesn't change a tally" (seed: u16) {
  account = Account.new("ann", requests(190, seed))
  period = Span { from: day, to: 2 * day }
  busy = BusyWindows(account)
  expect not busy.totals.is_empty()
  expect Tally(account, busy, period, windows_per_day)
    == Tally(account, BusyWindows { totals: Map() }, period, windows_per_day)
}
