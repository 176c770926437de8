import ./coverage { Coverage }
import ./overloads { Peak }
import ./span { day, hour, minute, second }

const machine = Server { cores: 1, memory: 1000 }
const trouble = Span { from: 6 * hour, to: 6 * hour + 20 * minute }

// Judges the first of the accounts, in a log that has just this overload.
fn judge_first(
  accounts: [Account],
  last_exit: Int,
  server: Server,
  span: Span,
  peaks: [Peak],
) -> Contribution? {
  calm = Calm.new(accounts, Coverage { first_exit: 0, last_exit, tail: 5 * minute }, [span])
  overload = Overload { span, buildup_start: span.from, peaks }
  judge(Profile.learn(accounts[0], calm), server, overload)
}

fn run(start: Int, duration: Int, cpu: Int, memory: Int = 1) -> Process {
  Process { exit: start + duration, duration, cpu, memory }
}

// One process in each period for ten hours. `during` makes those that start in the trouble.
fn runs_every(period: Int, cpu: Int, during: fn(Int) -> List<Process>) -> List<Process> {
  List.filled_by(10 * hour / period, i => i * period).flat_map(start => {
    if trouble.has(start) { during(start) } else { [run(start, cpu, cpu, 50)] }
  })
}

fn verdict(processes: [Process], memory_peak: F64 = 1.0, end: Int = 10 * hour) -> Contribution? {
  accounts = [Account("ann", processes), Account("bo", runs_every(minute, second, _ => []))]
  peaks = [Peak { resource: :cpu, share: 1.0 }, Peak { resource: :memory, share: memory_peak }]
  judge_first(accounts, end, machine, trouble, peaks)
}

fn Contribution.surges(self) -> List<Surge> {
  :surges(surges) = @evidence else panic("it's named for its windows")
  surges
}

type Period = Int where 1 <= it <= 120
type Slowdown = Int where 1 <= it <= 500

test "lasting longer is never blamed, on any schedule" (minutes: Period, slowdown: Slowdown) {
  cpu = minutes * minute / 2
  expect verdict(runs_every(minutes * minute, cpu, start => [run(start, cpu * slowdown, cpu, 50)]))
    is none
}

// A job whose runs hang until the trouble's end, from the one numbered `first_hung` on.
fn hanging(minutes: Int, first_hung: Int) -> List<Process> {
  List.filled_by((trouble.to - minute).ceil_div(minutes * minute), i => {
    start = i * minutes * minute
    run(start, if i < first_hung { second } else { trouble.to - start }, second, 300)
  })
}

test "a job that hangs is never blamed, even if none of its runs ever finished in time" {
  expect verdict(hanging(each(1..=120), first_hung: each(0, 1, 2)), end: trouble.to) is none
}

test "a job that hangs isn't taken for new when the processes that finish are smaller" {
  small = List.filled_by(7, i => run(25 * minute + i * 90 * minute, second, 1000))
  expect verdict(hanging(37, first_hung: each(0..10)) + small, end: trouble.to) is none
}

test "a job that hangs is still ordinary if it's only just most of the account's processes" {
  small = List.filled_by(8, i => run(12 * minute + i * 49 * minute, second, 1000))
  expect verdict(hanging(37, first_hung: each(0..10)) + small, end: trouble.to) is none
}

test "runs that began only partway through the log don't excuse each other by hanging" {
  recent = hanging(50, first_hung: 0).filter(job => job.start() > 2 * hour)
  expect verdict(recent, end: trouble.to)?.resource == :memory
}

test "more launches are blamed" {
  cpu = 6 * second
  found = verdict(runs_every(minute, cpu, start => List.filled(8, run(start, minute, cpu))))
    else panic("it's blamed")
  expect found.resource == :cpu

  // It launched 80 in each window. With 10 usual, one more and a fifth on top, 13.2 are allowed.
  expect found.share.to_fixed(3) == "0.668"
  expect found.surges().map(surge => (surge.processes.size, surge.usual.launches))
    == [(80, 10), (80, 10)]
}

test "more work in the same launches is blamed, unless it's too little to matter" {
  expect verdict(runs_every(minute, second, start => [run(start, minute, 40 * second)]))?.resource
    == :cpu
  expect verdict(runs_every(minute, second, start => [run(start, minute, 3 * second)])) is none
}

test "extra load counts from 5% of the server" {
  expect verdict([run(trouble.from, 20 * minute, 60 * second)])?.share == 0.05
  expect verdict([run(trouble.from, 20 * minute, 59 * second)]) is none
}

test "an account is named for the resource that it took most of" {
  expect verdict([run(trouble.from, 20 * minute, 10 * minute, 100)])?.resource == :cpu
  expect verdict([run(trouble.from, 20 * minute, 2 * minute, 500)])?.resource == :memory
}

test "bigger processes are blamed, if memory was short" {
  bloated = runs_every(minute, second, start => [run(start, minute, second, 800)])
  expect verdict(bloated)?.resource == :memory
  expect verdict(bloated, memory_peak: 0.5) is none
}

test "outsized processes are shown only if they give a larger share, and not an equal one" {
  size = each(61..=130) * 7
  bloated = runs_every(minute, second, start => [run(start, minute, second, size)])
  expect verdict(bloated)?.evidence is some(:surges(_))

  huge = run(trouble.from, 20 * minute, second, 560)
  usual = runs_every(minute, second, start => [run(start, second, second, 50)])
  expect verdict(usual + [huge]) == Contribution {
    resource: :memory,
    share: 0.5,
    evidence: :outsized(Outsized { processes: [huge], largest_usual: 50, is_routine: false }),
  }

  expect verdict(usual + [Process { ..huge, cpu: 15 * minute }])?.resource == :cpu
  expect verdict(usual + [huge], memory_peak: 0.5) is none
}

test "nothing is outsized for an account that launched nothing in calm windows" {
  expect verdict([run(trouble.from, 20 * minute, second, 500)])?.evidence is some(:surges(_))
}

test "a job that was launched well before the overload is blamed" {
  expect verdict([run(5 * hour, 2 * hour, hour)])?.resource == :cpu
}

test "a daemon that has been busy all along isn't blamed" {
  expect verdict([run(-hour, 8 * hour, 4 * hour, 400)]) is none
}

test "a burst that was over before the overload isn't held against a slowed account" {
  slowed = runs_every(minute, 6 * second, start => [run(start, 10 * minute, 6 * second, 50)])
  burst = List.filled(100, run(trouble.from - 5 * minute, minute, 6 * second, 50))
  straggler = run(trouble.from - minute, 30 * minute, 6 * second, 500)
  expect verdict(slowed + burst + [straggler]) is none
}

// The tests below have several days. Each is given as its noon, and `today` has the overload.
const today = 2 * day + 12 * hour
const other_days = [-2, -1, 1, 2].map(days => today + days * day)
const small_server = Server { cores: 1, memory: 10_000, processes: 3 }

// The eight hours around noon.
const midday = Span { from: today - 4 * hour, to: today + 4 * hour }

// Judges an account that has these jobs beside a trickle of small requests, when one resource is
// short. Each job that starts in the overload lasts until it ends.
fn judge_jobs(jobs: [Process], resource: Resource, span: Span = midday) -> Contribution? {
  last_exit = (jobs.map(job => Int(job.exit)).max() else 0).round_up(day)
  requests = List.filled_by(last_exit / (10 * minute), i => run(i * 10 * minute, second, 1000))
  slowed = jobs.map(job => {
    if not span.has(job.start()) { return job }
    run(job.start(), span.to - job.start(), job.cpu, job.memory)
  })

  account = Account("ann", requests + slowed)
  judge_first([account], last_exit, small_server, span, [Peak { resource, share: 1.0 }])
}

// A run that's big enough to matter, whichever resource is short. Its size is a percentage.
fn job_at(start: Int, size: Int = 100) -> Process {
  run(start, 5 * minute, size * hour / 100, size * 20)
}

// Times are in fives of minutes, so that runs often start together or exactly three hours apart.
const tick = 5 * minute
type Ticks = Int where -36 <= it <= 36
type Copies = Int where 1 <= it <= 4

table Bulk | size: Int {
  small    | 100
  similar  | 110
  medium   | 170
  large    | 600
}

data Job { at: Ticks, bulk: Bulk, copies: Copies, moved_by: Ticks }

fn Job.runs(self, noon: Int) -> List<Process> {
  List.filled(@copies, job_at(noon + @at * tick, @bulk.size))
}

fn judge_moved(jobs: [Job], resource: Resource, span: Span) -> Contribution? {
  runs = jobs.flat_map(job => {
    job.runs(today + job.moved_by * tick) + other_days.flat_map(noon => job.runs(noon))
  })

  judge_jobs(runs, resource, span)
}

test "usual work is never blamed, however it moves within three hours" (
  first: Job,
  rest: List<Job>,
  resource: Resource,
  from: Ticks,
  length: Copies,
) {
  span = Span { from: today + from * tick, to: today + from * tick + length * hour }
  expect judge_moved([first] + rest.first_items(7), resource, span) is none
}

type Delay = Int where 0 <= it <= 36

test "each usual run excuses one run, whatever its delay on each day" (
  delays: [Delay; 4],
  first: Delay,
  rest: List<Delay>,
) {
  expect_one_excused(delays, [first] + rest.first_items(3))
}

test "one run is excused where each of today's starts as it did on some other day" {
  expect_one_excused([2, 0, 4, 6], [0, 2, 4])
  expect_one_excused([2, 4, 0, 0], [2, 4, 0])
}

fn expect_one_excused(delays: [Delay], todays: [Delay]) {
  usual = List.filled_by(4, at => job_at(other_days[at] + delays[at] * tick))
  runs = todays.map(delay => job_at(today + delay * tick))
  surges = judge_jobs(usual + runs, :cpu)?.surges() else []
  extra = surges.sum(surge => Demand.of(surge.processes).cpu / hour - surge.usual.cpu / hour)

  // If the job's delay varies, each time that it often has is usual in its own right.
  on_time = runs.count(now => {
    usual.count(then => window_at(then.start() % day) == window_at(now.start() % day)) >= 2
  })

  expect runs.size - max(on_time, 1) <= extra <= runs.size - 1
}

type Hours = Int where 1 <= it <= 12

test "a job with any period is spared near its usual time, and a run on top of it isn't" (
  hours: Hours,
  fives: Delay,
  second_at: Ticks,
) {
  expect_only_extra_named(hours * hour + fives % 12 * tick, today + second_at * tick)
}

test "a job is spared if it falls halfway between its other days' runs, or almost on them" {
  expect_only_extra_named(each(115, 255, 575) * minute, today + 20 * minute)
}

fn expect_only_extra_named(period: Int, start: Int) {
  beats = (today - 10 * minute) / period
  runs = List.filled_by(2 * beats + 1, i => job_at(today + (i - beats) * period, 200))

  days_near = other_days.count(noon => runs.any(job => (job.start() - noon).abs() <= 3 * hour))
  expect (judge_jobs(runs, :cpu) is none) == (days_near >= 2)

  // A run that starts when the job often does has always passed as usual.
  if runs.count(job => window_at(job.start() % hour) == window_at(start % hour)) > 1 { return }
  both = Span { from: min(start, today), to: max(start, today) + 10 * minute }
  expect judge_jobs(runs + [job_at(start, 200)], :cpu, both) is not none
}

type Growth = Int where 200 <= it <= 1500

// One process of the grown size, at another time of day, keeps the run from being outsized.
fn judge_grown(start: Int, size: Int, resource: Resource) -> Contribution? {
  span = Span { from: start - 10 * minute, to: start + hour }
  judge_jobs(
    other_days.map(noon => job_at(noon)) + [job_at(hour, size), job_at(start, size)],
    resource,
    span,
  )
}

test "a moved run's growth counts as much as it would on time" (moved_by: Ticks, size: Growth) {
  resource = each(Resource.cpu, Resource.memory)
  on_time = judge_grown(today, size, resource) else panic("it grew")
  moved = judge_grown(today + moved_by * tick, size, resource)
  expect moved.map(found => found.surges().map(surge => (surge.usual, surge.extra_fraction())))
    == on_time.surges().map(surge => (surge.usual, surge.extra_fraction()))
}

test "growth beyond the largest usual process and a fifth is extra, on time or moved" (
  moved_by: Ticks,
  size: Growth,
) {
  start = today + moved_by * tick
  found = judge_jobs(
    other_days.map(noon => job_at(noon)) + [job_at(start, size)],
    :memory,
    hour_from(start),
  )

  // The usual run has 2,000 KiB of the server's 10,000.
  expect found?.share.to_fixed(6) == (F64(size * 20 - 2400) / 10_000.0).to_fixed(6)
}

test "work that moves by more than three hours is all extra" (seconds: Growth, is_late: Bool) {
  distance = 3 * hour + (seconds - 199) * second
  moved = job_at(if is_late { today + distance } else { today - distance }, 600)
  found = judge_jobs(other_days.map(noon => job_at(noon, 600)) + [moved], :cpu)
  expect found?.surges().map(surge => surge.usual.cpu) == [1000]
}

fn hour_from(start: Int) -> Span { Span { from: start, to: start + hour } }

test "runs of nearly the same size may take each other's partners" {
  jobs = [
    Job { at: 8, bulk: :small, copies: 2, moved_by: 21 },
    Job { at: 26, bulk: :similar, copies: 2, moved_by: 2 },
    Job { at: 28, bulk: :medium, copies: 1, moved_by: 1 },
  ]

  expect judge_moved(jobs, :cpu, Span { from: today + 5 * tick, to: today + 29 * tick }) is none

  crowded = [
    Job { at: 0, bulk: :similar, copies: 1, moved_by: 0 },
    Job { at: 5, bulk: :small, copies: 2, moved_by: 0 },
    Job { at: 29, bulk: :small, copies: 1, moved_by: 0 },
    Job { at: 28, bulk: :similar, copies: 1, moved_by: 14 },
    Job { at: 4, bulk: :similar, copies: 2, moved_by: 24 },
  ]

  span = Span { from: today + 19 * tick, to: today + 43 * tick }
  expect judge_moved(crowded, :cpu, span) is none
}

test "one of five runs may move in with four others" {
  jobs = [
    Job { at: 0, bulk: :small, copies: 4, moved_by: 0 },
    Job { at: 0, bulk: :small, copies: 1, moved_by: 2 },
    Job { at: 2, bulk: :small, copies: 4, moved_by: 0 },
  ]

  expect judge_moved(jobs, :cpu, hour_from(today)) is none
}

test "equal runs that are all late are spared, however far apart the first and last are" {
  late = each(20, 33, 36)
  jobs = [-33, 0, 5].map(at => Job { at, bulk: :medium, copies: 1, moved_by: late })
  expect judge_moved(jobs, each(Resource.all), hour_from(today + (5 + late) * tick)) is none

  uneven = [Job { ..jobs[0], moved_by: 20 }, Job { ..jobs[2], moved_by: 35 }]
  expect judge_moved(uneven, :cpu, Span { from: today, to: today + 4 * hour }) is none
}

test "runs that were held up and then start together are spared, and one more isn't" {
  starts = List.filled_by(5 * 48, i => i * 30 * minute)
  held_up = starts.map(at => job_at(if today - 2 * hour <= at < today { today } else { at }))
  expect judge_jobs(held_up, :cpu, hour_from(today)) is none
  expect judge_jobs(held_up + List.filled(3, job_at(today)), :cpu, hour_from(today)) is not none
}

test "an hourly run that was skipped five hours ago excuses nothing" {
  starts = List.filled_by(5 * 24, i => i * hour).filter(at => at != today - 5 * hour)
  runs = (starts + [today + 30 * minute]).map(at => job_at(at, 50))
  expect judge_jobs(runs, :cpu, hour_from(today)) is not none
}

test "a weekly job may move too" {
  runs = [today + 2 * hour, today + 7 * day, today + 14 * day].map(at => job_at(at))
  expect judge_jobs(runs, each(Resource.all)) is none
}

test "a run on one other day in four isn't usual work" {
  expect judge_jobs([job_at(today + hour), job_at(today + 2 * day)], :cpu) is not none
}

test "a skipped run doesn't excuse a burst of small ones" {
  burst = List.filled(100, job_at(today + hour, 1))
  found = judge_jobs(other_days.map(noon => job_at(noon)) + burst, :cpu) else panic("it's named")
  expect found.surges().map(surge => surge.usual.cpu) == [1000]
}

test "a usual run doesn't excuse both its late run and new work in its place" {
  in_its_place = List.filled(100, job_at(today, 1))
  runs = other_days.map(noon => job_at(noon)) + in_its_place + [job_at(today + hour)]
  expect judge_jobs(runs, :cpu) is not none
}

test "new work in place of two late runs is taken off just one of them" {
  usual = other_days.flat_map(noon => [job_at(noon), job_at(noon)])
  runs = usual + List.filled(100, job_at(today, 1)) + List.filled(2, job_at(today + hour))
  expect judge_jobs(runs, :cpu)?.surges().map(surge => surge.usual.cpu) == [hour + 1000]
}

test "new work in place of a skipped run isn't taken off a late one" {
  usual = other_days.flat_map(noon => [job_at(noon), job_at(noon)])
  expect judge_jobs(usual + List.filled(100, job_at(today, 1)) + [job_at(today + hour)], :cpu)
    is none
}

test "a run that grows into the room that a late one left is taken off that one" {
  usual = other_days.flat_map(noon => [job_at(noon), job_at(noon)])
  found = judge_jobs(usual + [job_at(today, 190), job_at(today + hour)], :cpu)

  // It grew by 70% of a run beyond its fifth, which leaves 30% of the excuse.
  expect found?.surges().map(surge => surge.usual.cpu) == [hour * 30 / 100 + 1000]
}

test "a day shows what's usual if at least half of that work was launched in calm windows" {
  in_calm = each(49, 50)
  other = OtherDay {
    offset: 144,
    usual: Map.of_pairs([(0, Demand { cpu: in_calm })]),
    routine: Map.of_pairs([(0, Demand { cpu: 100 })]),
  }

  expect other.is_calm(:cpu) == (in_calm == 50)
}

test "a second run is named though the usual one is bigger or smaller than usual" {
  first = job_at(today - 2 * hour, each(70, 100, 130, 300))
  runs = other_days.map(noon => job_at(noon - 2 * hour)) + [first, job_at(today)]
  expect judge_jobs(runs, :cpu, hour_from(today))?.surges().map(surge => surge.usual.cpu) == [1000]
}

test "a run that would have come after the log's end isn't taken to have moved" {
  midnight = 5 * day
  usual = List.filled_by(4, i => job_at((i + 1) * day + hour))
  early = midnight - 90 * minute
  expect judge_jobs(usual + [job_at(early)], :cpu, hour_from(early)) is not none
}

// A launch each minute, on today alone or on the days before it too.
fn busy_site(days: Size) -> List<Process> {
  List.filled_by(days * 24 * 60, i => request_at(today + 12 * hour - (i + 1) * minute))
}

fn request_at(start: Int) -> Process { run(start, 20 * second, 10 * second, 500) }

// How much of what ran during the overload was found to be extra.
fn extra_work(found: Contribution?) -> Int {
  named = found else return 0
  resource = named.resource
  extra = named.surges()
    .sum(surge => surge.extra_fraction() * F64(Demand.of(surge.processes).on(resource)))
  extra.round().to_int() else panic("it's finite")
}

type Minute = Int where 0 <= it <= 9
type Burst = Int where 10 <= it <= 30

fn minutes_between(a: Minute, b: Minute) -> Span {
  Span { from: today + min(a, b) * minute, to: today + max(a, b) * minute + 30 * second }
}

test "a burst counts the same, however little of its ten minutes the overload takes up" (
  ends: (Minute, Minute),
  size: Burst,
  resource: Resource,
) {
  span = minutes_between(ends.0, ends.1)
  runs = busy_site(days: each(1, 3)) + List.filled(size, request_at(span.from))
  throughout = extra_work(judge_jobs(runs, resource, minutes_between(0, 9)))
  expect throughout > 0
  expect extra_work(judge_jobs(runs, resource, span)) == throughout
}

test "a burst that misses a short overload never counts, though it's in the same ten minutes" (
  ends: (Minute, Minute),
  burst_at: Minute,
  size: Burst,
  resource: Resource,
) {
  span = minutes_between(ends.0, ends.1)
  start = today + burst_at * minute
  burst = if span.has(start) { [] } else { List.filled(size, request_at(start)) }
  expect judge_jobs(busy_site(days: each(1, 3)) + burst, resource, span) is none
}

type PerWindow = Int where 1 <= it <= 20
type Added = Int where 0 <= it <= 15

// The account launches `usual` processes each ten minutes, and more in the trouble. Those take nine
// minutes, and if it's slowed, the others take one.
fn is_rise_named(usual: Int, added: Int, is_slowed: Bool, resource: Resource) -> Bool {
  account = Account.new("ann", List.filled_by(60, i => i * 10 * minute).flat_map(start => {
    duration = if is_slowed and not trouble.has(start) { minute } else { 9 * minute }
    count = if trouble.has(start) { usual + added } else { usual }
    List.filled(count, run(start, duration, 10 * minute, 1000))
  }))

  server = Server { cores: 1, memory: 1000, processes: 1 }
  judge_first([account], 10 * hour, server, trouble, [Peak { resource, share: 1.0 }]) is not none
}

test "a slowed account is named for memory or processes only if a fifth of its load is extra" (
  usual: PerWindow,
  added: Added,
  is_slowed: Bool,
  resource: Resource,
) {
  // These are in fifths of a process. One more and a fifth on top are allowed, in whole launches.
  launched = 5 * (usual + added)
  allowed = if resource is :processes { (6 * (usual + 1)).round_down(5) } else { 6 * (usual + 1) }
  is_enough = not is_slowed or resource is :cpu or 5 * (launched - allowed) >= launched
  expect is_rise_named(usual, added, is_slowed, resource) == (launched > allowed and is_enough)
}

test "exactly a fifth of a slowed account's load is enough" {
  // With 9 usual, 12 are allowed.
  added = each(5, 6)
  expect is_rise_named(9, added, is_slowed: true, each(Resource.memory, Resource.processes))
    == (added == 6)
}
