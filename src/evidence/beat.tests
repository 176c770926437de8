import random
import /src/coverage { Coverage }

const hang = Span { from: 8 * hour, to: 16 * hour }

fn run_at(start: Int, duration: Int = 10 * second) -> Process {
  Process { exit: start + duration, duration, cpu: second, memory: 100 }
}

fn hung_at(start: Int) -> Process { run_at(start, hang.to - start) }

fn usual_launches(processes: [Process], run: Process) -> i128? {
  account = Account.new("ann", processes)
  coverage = Coverage { first_exit: 0, last_exit: day, tail: 5 * minute }
  calm = Calm.new([account], coverage, [Span { ..hang, from: 14 * hour }])
  usual_with(account, calm, :memory, run)?.launches
}

test "runs on top of a job's beat get nothing from it, whether or not its own runs hang" {
  starts = List.filled_by(21, i => i * 70 * minute)
  delay = each(1..70) * minute
  added = starts.map(start => start + delay).filter(start => hang.has(start)).map(hung_at)
  is_hung = each(false, true)
  own = starts.map(start => if is_hung and hang.has(start) {
    hung_at(start)
  } else {
    run_at(start)
  })

  expect added.all(run => usual_launches(own + added, run) is none)
}

test "a run may be three seconds off the beat" {
  late_by = each(3 * second, 3 * second + 1)
  earlier = List.filled_by(7, i => run_at(i * 70 * minute))
  run = hung_at(7 * 70 * minute + late_by)
  expect usual_launches(earlier + [run], run) == if late_by == 3 * second { 1 } else { none }
}

test "a job's period may be up to six hours" {
  period = each(6 * hour, 6 * hour + minute)
  runs = List.filled_by(4, i => run_at(i * period))
  expect usual_launches(runs, runs[1]) == if period == 6 * hour { 1 } else { none }
}

// The test for chance can't be certain, so this counts its mistakes over fixed seeds.
test "random traffic is seldom taken for a job, however busy it is" {
  per_hour = each(3, 12, 60, 300, 2000)
  mistakes = List.filled_by(40, seed => {
    var rng = random.new(seed)
    requests = List.filled_by(24 * per_hour, _ => run_at(rng.below(day)))
    run = hung_at(15 * hour)
    usual_launches(requests + [run], run)
  })

  expect mistakes.count(found => found is not none) <= 1
}
