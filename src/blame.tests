import ./coverage { Coverage }
import ./overloads { Peak }
import ./span { hour, minute, second }

const machine = Server { cores: 1, memory: 1000 }
const trouble = Span { from: 6 * hour, to: 6 * hour + 20 * minute }

fn run(start: Int, duration: Int, cpu: Int, memory: Int = 1) -> Process {
  Process { exit: start + duration, duration, cpu, memory }
}

// One process in each period for ten hours. `during` makes those that start in the trouble.
fn steady(period: Int, cpu: Int, during: fn(Int) -> List<Process>) -> List<Process> {
  List.filled_by(10 * hour / period, i => i * period).flat_map(start => {
    if trouble.has(start) { during(start) } else { [run(start, cpu, cpu, 50)] }
  })
}

fn verdict(processes: [Process], memory_peak: F64 = 1.0) -> Contribution? {
  account = Account.new("ann", processes)
  other = Account.new("bo", steady(minute, second, _ => []))
  coverage = Coverage { first_exit: 0, last_exit: 10 * hour, tail: 5 * minute }
  calm = Calm.new([account, other], coverage, [trouble])
  peaks = [Peak { resource: :cpu, share: 1.0 }, Peak { resource: :memory, share: memory_peak }]
  overload = Overload { span: trouble, buildup_start: trouble.from, peaks }
  judge(account, Habits.learn(account, calm), calm, machine, overload)
}

type Period = Int where 1 <= it <= 120
type Slowdown = Int where 1 <= it <= 500

test "lasting longer is never blamed, on any schedule" (minutes: Period, slowdown: Slowdown) {
  cpu = minutes * minute / 2
  expect verdict(steady(minutes * minute, cpu, start => [run(start, cpu * slowdown, cpu, 50)]))
    is none
}

test "more launches are blamed" {
  cpu = 6 * second
  found = verdict(steady(minute, cpu, start => List.filled(8, run(start, minute, cpu))))
    else panic("it's blamed")
  expect found.resource == :cpu

  // It launched 80 in each window. With 10 usual, one more and a fifth on top, 13.2 are allowed.
  expect found.share.to_fixed(3) == "0.668"
  expect found.surges.map(surge => (surge.processes.size, surge.usual.launches))
    == [(80, 10), (80, 10)]
}

test "more work in the same launches is blamed, unless it's too little to matter" {
  expect verdict(steady(minute, second, start => [run(start, minute, 40 * second)]))?.resource
    == :cpu
  expect verdict(steady(minute, second, start => [run(start, minute, 3 * second)])) is none
}

test "bigger processes are blamed, if memory was short" {
  bloated = steady(minute, second, start => [run(start, minute, second, 800)])
  expect verdict(bloated)?.resource == :memory
  expect verdict(bloated, memory_peak: 0.5) is none
}

test "a job that was launched well before the overload is blamed" {
  expect verdict([run(5 * hour, 2 * hour, hour)])?.resource == :cpu
}

test "a daemon that has been busy all along isn't" {
  expect verdict([run(-hour, 8 * hour, 4 * hour, 400)]) is none
}

test "a burst that was over before the overload isn't held against a slowed account" {
  slowed = steady(minute, 6 * second, start => [run(start, 10 * minute, 6 * second, 50)])
  burst = List.filled(100, run(trouble.from - 5 * minute, minute, 6 * second, 50))
  straggler = run(trouble.from - minute, 30 * minute, 6 * second, 500)
  expect verdict(slowed + burst + [straggler]) is none
}
