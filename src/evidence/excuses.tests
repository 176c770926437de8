import /src/blame { Contribution }
import /src/calm { window_at, windows_per_day }
import /src/demand { Demand }
import /src/process { Process }
import /src/span { Span, day, hour, minute, second }
import /src/tests/support/judging { judge_jobs, other_days, run, surges_of, today }

// A run that's big enough to matter, whichever resource is short. Its size is a percentage.
fn job_at(start: Int, size: Int = 100) -> Process {
  run(start, 5 * minute, size * hour / 100, size * 20)
}

// Times are in fives of minutes, so that runs often start together or exactly three hours apart.
const tick = 5 * minute
type Ticks = Int where -36 <= it <= 36
type Copies = Int where 1 <= it <= 4

table Bulk | size: Int {
  small    | 100
  similar  | 110
  medium   | 170
  large    | 600
}

data Job { at: Ticks, bulk: Bulk, copies: Copies, moved_by: Ticks }

fn Job.runs(self, noon: Int) -> List<Process> {
  List.filled(@copies, job_at(noon + @at * tick, @bulk.size))
}

fn judge_moved(jobs: [Job], resource: Resource, span: Span) -> Contribution? {
  runs = jobs.flat_map(job => {
    job.runs(today + job.moved_by * tick) + other_days.flat_map(noon => job.runs(noon))
  })

  judge_jobs(runs, resource, span)
}

test "usual work is never blamed, however it moves within three hours" (
  first: Job,
  rest: List<Job>,
  resource: Resource,
  from: Ticks,
  length: Copies,
) {
  span = Span { from: today + from * tick, to: today + from * tick + length * hour }
  expect judge_moved([first] + rest.first_items(7), resource, span) is none
}

type Delay = Int where 0 <= it <= 36

test "each usual run excuses one run, whatever its delay on each day" (
  delays: [Delay; 4],
  first: Delay,
  rest: List<Delay>,
) {
  expect_one_excused(delays, [first] + rest.first_items(3))
}

test "one run is excused where each of today's starts as it did on some other day" {
  expect_one_excused([2, 0, 4, 6], [0, 2, 4])
  expect_one_excused([2, 4, 0, 0], [2, 4, 0])
}

fn expect_one_excused(delays: [Delay], todays: [Delay]) {
  usual = List.filled_by(4, at => job_at(other_days[at] + delays[at] * tick))
  runs = todays.map(delay => job_at(today + delay * tick))
  surges = surges_of(judge_jobs(usual + runs, :cpu))
  extra = surges.sum(surge => Demand.of(surge.processes).cpu / hour - surge.usual.cpu / hour)

  // If the job's delay varies, each time that it often has is usual in its own right.
  on_time = runs.count(now => {
    usual.count(then => window_at(then.start() % day) == window_at(now.start() % day)) >= 2
  })

  expect runs.size - max(on_time, 1) <= extra <= runs.size - 1
}

type Hours = Int where 1 <= it <= 12

test "a job with any period is spared near its usual time, and a run on top of it isn't" (
  hours: Hours,
  fives: Delay,
  second_at: Ticks,
) {
  expect_only_extra_named(hours * hour + fives % 12 * tick, today + second_at * tick)
}

test "a job is spared if it falls halfway between its other days' runs, or almost on them" {
  expect_only_extra_named(each(115, 255, 575) * minute, today + 20 * minute)
}

fn expect_only_extra_named(period: Int, start: Int) {
  beats = (today - 10 * minute) / period
  runs = List.filled_by(2 * beats + 1, i => job_at(today + (i - beats) * period, 200))

  days_near = other_days.count(noon => runs.any(job => (job.start() - noon).abs() <= 3 * hour))
  expect (judge_jobs(runs, :cpu) is none) == (days_near >= 2)

  // A run that starts when the job often does has always passed as usual.
  if runs.count(job => window_at(job.start() % hour) == window_at(start % hour)) > 1 { return }
  both = Span { from: min(start, today), to: max(start, today) + 10 * minute }
  expect judge_jobs(runs + [job_at(start, 200)], :cpu, both) is not none
}

type Growth = Int where 200 <= it <= 1500

// One process of the grown size, at another time of day, keeps the run from being outsized.
fn judge_grown(start: Int, size: Int, resource: Resource) -> Contribution? {
  span = Span { from: start - 10 * minute, to: start + hour }
  judge_jobs(
    other_days.map(noon => job_at(noon)) + [job_at(hour, size), job_at(start, size)],
    resource,
    span,
  )
}

test "a moved run's growth counts as much as it would on time" (moved_by: Ticks, size: Growth) {
  resource = each(Resource.cpu, Resource.memory)
  on_time = judge_grown(today, size, resource) else panic("it grew")
  moved = judge_grown(today + moved_by * tick, size, resource)
  expect surges_of(moved).map(surge => (surge.usual, surge.extra_fraction()))
    == surges_of(on_time).map(surge => (surge.usual, surge.extra_fraction()))
}

test "growth beyond the largest usual process and a fifth is extra, on time or moved" (
  moved_by: Ticks,
  size: Growth,
) {
  start = today + moved_by * tick
  found = judge_jobs(
    other_days.map(noon => job_at(noon)) + [job_at(start, size)],
    :memory,
    hour_from(start),
  )

  // The usual run has 2,000 KiB of the server's 10,000.
  expect found?.share.to_fixed(6) == (F64(size * 20 - 2400) / 10_000.0).to_fixed(6)
}

test "work that moves by more than three hours is all extra" (seconds: Growth, is_late: Bool) {
  distance = 3 * hour + (seconds - 199) * second
  moved = job_at(if is_late { today + distance } else { today - distance }, 600)
  found = judge_jobs(other_days.map(noon => job_at(noon, 600)) + [moved], :cpu)
  expect surges_of(found).map(surge => surge.usual.cpu) == [1000]
}

fn hour_from(start: Int) -> Span { Span { from: start, to: start + hour } }

test "runs of nearly the same size may take each other's partners" {
  jobs = [
    Job { at: 8, bulk: :small, copies: 2, moved_by: 21 },
    Job { at: 26, bulk: :similar, copies: 2, moved_by: 2 },
    Job { at: 28, bulk: :medium, copies: 1, moved_by: 1 },
  ]

  expect judge_moved(jobs, :cpu, Span { from: today + 5 * tick, to: today + 29 * tick }) is none

  crowded = [
    Job { at: 0, bulk: :similar, copies: 1, moved_by: 0 },
    Job { at: 5, bulk: :small, copies: 2, moved_by: 0 },
    Job { at: 29, bulk: :small, copies: 1, moved_by: 0 },
    Job { at: 28, bulk: :similar, copies: 1, moved_by: 14 },
    Job { at: 4, bulk: :similar, copies: 2, moved_by: 24 },
  ]

  span = Span { from: today + 19 * tick, to: today + 43 * tick }
  expect judge_moved(crowded, :cpu, span) is none
}

test "one of five runs may move in with four others" {
  jobs = [
    Job { at: 0, bulk: :small, copies: 4, moved_by: 0 },
    Job { at: 0, bulk: :small, copies: 1, moved_by: 2 },
    Job { at: 2, bulk: :small, copies: 4, moved_by: 0 },
  ]

  expect judge_moved(jobs, :cpu, hour_from(today)) is none
}

test "equal runs that are all late are spared, however far apart the first and last are" {
  late = each(20, 33, 36)
  jobs = [-33, 0, 5].map(at => Job { at, bulk: :medium, copies: 1, moved_by: late })
  expect judge_moved(jobs, each(Resource.all), hour_from(today + (5 + late) * tick)) is none

  uneven = [Job { ..jobs[0], moved_by: 20 }, Job { ..jobs[2], moved_by: 35 }]
  expect judge_moved(uneven, :cpu, Span { from: today, to: today + 4 * hour }) is none
}

test "runs that were held up and then start together are spared, and one more isn't" {
  starts = List.filled_by(5 * 48, i => i * 30 * minute)
  held_up = starts.map(at => job_at(if today - 2 * hour <= at < today { today } else { at }))
  expect judge_jobs(held_up, :cpu, hour_from(today)) is none
  expect judge_jobs(held_up + List.filled(3, job_at(today)), :cpu, hour_from(today)) is not none
}

test "an hourly run that was skipped five hours ago excuses nothing" {
  starts = List.filled_by(5 * 24, i => i * hour).filter(at => at != today - 5 * hour)
  runs = (starts + [today + 30 * minute]).map(at => job_at(at, 50))
  expect judge_jobs(runs, :cpu, hour_from(today)) is not none
}

test "a weekly job is spared when it starts two hours late" {
  runs = [today + 2 * hour, today + 7 * day, today + 14 * day].map(at => job_at(at))
  expect judge_jobs(runs, each(Resource.all)) is none
}

test "a run on one other day in four isn't usual work" {
  expect judge_jobs([job_at(today + hour), job_at(today + 2 * day)], :cpu) is not none
}

test "a skipped run doesn't excuse a burst of small ones" {
  burst = List.filled(100, job_at(today + hour, 1))
  found = judge_jobs(other_days.map(noon => job_at(noon)) + burst, :cpu) else panic("it's named")
  expect surges_of(found).map(surge => surge.usual.cpu) == [1000]
}

test "a usual run doesn't excuse both its late run and new work in its place" {
  in_its_place = List.filled(100, job_at(today, 1))
  runs = other_days.map(noon => job_at(noon)) + in_its_place + [job_at(today + hour)]
  expect judge_jobs(runs, :cpu) is not none
}

test "new work in place of two late runs is taken off just one of them" {
  usual = other_days.flat_map(noon => [job_at(noon), job_at(noon)])
  runs = usual + List.filled(100, job_at(today, 1)) + List.filled(2, job_at(today + hour))
  expect surges_of(judge_jobs(runs, :cpu)).map(surge => surge.usual.cpu) == [hour + 1000]
}

test "new work in place of a skipped run isn't taken off a late one" {
  usual = other_days.flat_map(noon => [job_at(noon), job_at(noon)])
  expect judge_jobs(usual + List.filled(100, job_at(today, 1)) + [job_at(today + hour)], :cpu)
    is none
}

test "a run that grows into the room that a late one left is taken off that one" {
  usual = other_days.flat_map(noon => [job_at(noon), job_at(noon)])
  found = judge_jobs(usual + [job_at(today, 190), job_at(today + hour)], :cpu)

  // It grew by 70% of a run beyond its fifth, which leaves 30% of the excuse.
  expect surges_of(found).map(surge => surge.usual.cpu) == [hour * 30 / 100 + 1000]
}

test "a day shows what's usual if at least half of that work was launched in calm windows" {
  in_calm = each(49, 50)
  other = OtherDay {
    offset: windows_per_day,
    usual: Map.of_pairs([(0, Demand { cpu: in_calm })]),
    routine: Map.of_pairs([(0, Demand { cpu: 100 })]),
  }

  expect other.is_calm(:cpu) == (in_calm == 50)
}

test "a second run is named though the usual one is bigger or smaller than usual" {
  first = job_at(today - 2 * hour, each(70, 100, 130, 300))
  runs = other_days.map(noon => job_at(noon - 2 * hour)) + [first, job_at(today)]
  expect surges_of(judge_jobs(runs, :cpu, hour_from(today))).map(surge => surge.usual.cpu) == [1000]
}

test "a run that would have come after the log's end isn't taken to have moved" {
  midnight = 5 * day
  usual = List.filled_by(4, i => job_at((i + 1) * day + hour))
  early = midnight - 90 * minute
  expect judge_jobs(usual + [job_at(early)], :cpu, hour_from(early)) is not none
}
