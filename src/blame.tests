import ./coverage { Coverage }
import ./overloads { Peak }
import ./span { hour, minute, second }

const machine = Server { cores: 1, memory: 1000 }
const trouble = Span { from: 6 * hour, to: 6 * hour + 20 * minute }

fn run(start: Int, duration: Int, cpu: Int, memory: Int = 1) -> Process {
  Process { exit: start + duration, duration, cpu, memory }
}

// One process in each period for ten hours. `during` makes those that start in the trouble.
fn steady(period: Int, cpu: Int, during: fn(Int) -> List<Process>) -> List<Process> {
  List.filled_by(10 * hour / period, i => i * period).flat_map(start => {
    if trouble.has(start) { during(start) } else { [run(start, cpu, cpu, 50)] }
  })
}

fn verdict(processes: [Process], memory_peak: F64 = 1.0) -> Contribution? {
  account = Account.new("ann", processes)
  other = Account.new("bo", steady(minute, second, _ => []))
  coverage = Coverage { first_exit: 0, last_exit: 10 * hour, tail: 5 * minute }
  calm = Calm.new([account, other], coverage, [trouble])
  peaks = [Peak { resource: :cpu, share: 1.0 }, Peak { resource: :memory, share: memory_peak }]
  overload = Overload { span: trouble, buildup_start: trouble.from, peaks }
  judge(account, Habits.learn(account, calm), calm, machine, overload)
}

type Period = Int where 1 <= it <= 120
type Slowdown = Int where 1 <= it <= 500

test "lasting longer is never blamed, on any schedule" (minutes: Period, slowdown: Slowdown) {
  cpu = minutes * minute / 2
  expect verdict(steady(minutes * minute, cpu, start => [run(start, cpu * slowdown, cpu, 50)]))
    is none
}

test "more launches are blamed" {
  cpu = 6 * second
  found = verdict(steady(minute, cpu, start => List.filled(8, run(start, minute, cpu))))
    else panic("it's blamed")
  expect found.resource == :cpu

  // It launched 80 in each window. With 10 usual, one more and a fifth on top, 13.2 are allowed.
  expect found.share.to_fixed(3) == "0.668"
  expect found.surges.map(surge => (surge.processes.size, surge.usual.launches))
    == [(80, 10), (80, 10)]
}

test "more work in the same launches is blamed, unless it's too little to matter" {
  expect verdict(steady(minute, second, start => [run(start, minute, 40 * second)]))?.resource
    == :cpu
  expect verdict(steady(minute, second, start => [run(start, minute, 3 * second)])) is none
}

test "bigger processes are blamed, if memory was short" {
  bloated = steady(minute, second, start => [run(start, minute, second, 800)])
  expect verdict(bloated)?.resource == :memory
  expect verdict(bloated, memory_peak: 0.5) is none
}

test "a job that was launched well before the overload is blamed" {
  expect verdict([run(5 * hour, 2 * hour, hour)])?.resource == :cpu
}

test "a daemon that has been busy all along isn't" {
  expect verdict([run(-hour, 8 * hour, 4 * hour, 400)]) is none
}

test "a burst that was over before the overload isn't held against a slowed account" {
  slowed = steady(minute, 6 * second, start => [run(start, 10 * minute, 6 * second, 50)])
  burst = List.filled(100, run(trouble.from - 5 * minute, minute, 6 * second, 50))
  straggler = run(trouble.from - minute, 30 * minute, 6 * second, 500)
  expect verdict(slowed + burst + [straggler]) is none
}

// The tests below have several days. Each is given as its noon, and `today` has the overload.
const today = 2 * day + 12 * hour
const other_days = [-2, -1, 1, 2].map(days => today + days * day)
const small_server = Server { cores: 1, memory: 10_000, processes: 3 }

// The eight hours around noon.
const midday = Span { from: today - 4 * hour, to: today + 4 * hour }

// Judges an account that has these jobs beside a trickle of small requests, when one resource is
// short. Each job that starts in the overload lasts until it ends.
fn judge_jobs(jobs: [Process], resource: Resource, span: Span = midday) -> Contribution? {
  last_exit = (jobs.map(job => Int(job.exit)).max() else 0).round_up(day)
  requests = List.filled_by(last_exit / (10 * minute), i => run(i * 10 * minute, second, 1000))
  slowed = jobs.map(job => {
    if not span.has(job.start()) { return job }
    run(job.start(), span.to - job.start(), job.cpu, job.memory)
  })

  account = Account.new("ann", requests + slowed)
  calm = Calm.new([account], Coverage { first_exit: 0, last_exit, tail: 5 * minute }, [span])
  overload = Overload { span, buildup_start: span.from, peaks: [Peak { resource, share: 1.0 }] }
  judge(account, Habits.learn(account, calm), calm, small_server, overload)
}

// A run that's big enough to matter, whichever resource is short. Its size is a percentage.
fn job_at(start: Int, size: Int = 100) -> Process {
  run(start, 5 * minute, size * hour / 100, size * 20)
}

// Times are in fives of minutes, so that runs often start together or exactly three hours apart.
const tick = 5 * minute
type Ticks = Int where -36 <= it <= 36
type Copies = Int where 1 <= it <= 4

table Bulk | size: Int {
  small    | 100
  similar  | 110
  medium   | 170
  large    | 600
}

data Job { at: Ticks, bulk: Bulk, copies: Copies, moved_by: Ticks }

fn Job.runs(self, noon: Int) -> List<Process> {
  List.filled(@copies, job_at(noon + @at * tick, @bulk.size))
}

test "usual work is never blamed, however it moves within three hours" (
  first: Job,
  rest: List<Job>,
  resource: Resource,
  from: Ticks,
  length: Copies,
) {
  jobs = [first] + rest.first_items(7)
  runs = jobs.flat_map(job => {
    job.runs(today + job.moved_by * tick) + other_days.flat_map(noon => job.runs(noon))
  })

  span = Span { from: today + from * tick, to: today + from * tick + length * hour }
  expect judge_jobs(runs, resource, span) is none
}

type Delay = Int where 0 <= it <= 36

test "each usual run excuses one run, whatever its delay on each day" (
  delays: [Delay; 4],
  first: Delay,
  rest: List<Delay>,
) {
  usual = List.filled_by(4, at => job_at(other_days[at] + delays[at] * tick))
  runs = ([first] + rest.first_items(3)).map(delay => job_at(today + delay * tick))
  surges = judge_jobs(usual + runs, :cpu)?.surges else []
  extra = surges.sum(surge => Demand.of(surge.processes).cpu / hour - surge.usual.cpu / hour)

  // If the job's delay varies, each time that it often has is usual in its own right.
  on_time = runs.count(now => {
    usual.count(then => window_at(then.start() % day) == window_at(now.start() % day)) >= 2
  })

  expect runs.size - max(on_time, 1) <= extra <= runs.size - 1
}

type Hours = Int where 1 <= it <= 12

test "a job with any period is spared near its usual time, and a run on top of it isn't" (
  hours: Hours,
  fives: Delay,
  second_at: Ticks,
) {
  period = hours * hour + fives % 12 * tick
  runs = List.filled_by(2 * (2 * day / period) + 1, i => {
    job_at(today + (i - 2 * day / period) * period, 200)
  })

  days_near = other_days.count(noon => runs.any(job => (job.start() - noon).abs() <= 3 * hour))
  expect (judge_jobs(runs, :cpu) is none) == (days_near >= 2)

  // A run that starts when the job often does has always passed as usual.
  start = today + second_at * tick
  if runs.count(job => window_at(job.start() % hour) == window_at(start % hour)) > 1 { return }
  expect judge_jobs(runs + [job_at(start, 200)], :cpu) is not none
}

type Growth = Int where 200 <= it <= 1500

test "a moved run's growth counts as much as it would on time" (moved_by: Ticks, size: Growth) {
  resource = each(Resource.cpu, Resource.memory)
  usual = other_days.map(noon => job_at(noon))
  on_time = judge_jobs(usual + [job_at(today, size)], resource) else panic("it grew")
  moved = judge_jobs(usual + [job_at(today + moved_by * tick, size)], resource)
  expect moved.map(found => found.surges.map(surge => (surge.usual, surge.extra_fraction)))
    == on_time.surges.map(surge => (surge.usual, surge.extra_fraction))
}

test "work that moves by more than three hours is all extra" (seconds: Growth, is_late: Bool) {
  distance = 3 * hour + (seconds - 199) * second
  moved = job_at(if is_late { today + distance } else { today - distance }, 600)
  found = judge_jobs(other_days.map(noon => job_at(noon, 600)) + [moved], :cpu)
  expect found?.surges.map(surge => surge.usual.cpu) == [1000]
}
