// A job's extra work counts however slowly its runs pile up, and its usual work doesn't.
import server/scenarios
import /src/main { with_tool }
import /src/span { Span, day, hour, minute, second }
import ./support/records { Record, mib, request }
import ./support/week {
  all_week, analyze_week, burst, load_at, output_for_week, stuck_job, sync_run,
}

test "a job whose runs grow and pile up for 14 hours is named for all that they hold"
    with scenarios {
  with_tool(() => {
    records = stuck_job(16, 1024 * mib, is_spinning: false)
    expect output_for_week("accounts --cores 4 --memory 16G", records).ends_with("""
      Overloaded: 2:00:00, of which 0:04:48 is charged to nobody

      account  charged  named  routine  piled  suffered  slowed for    CPU
      shop     1:55:12      1        0      1         0     0:00:00  57.6s
      blog     0:00:00      0        0      0         0     0:00:00    12s

      """)
  })
}

test "stuck runs that spin aren't taken for the job's usual ones" with scenarios {
  with_tool(() => {
    records = stuck_job(23, 5 * mib, is_spinning: true)
    expect output_for_week("accounts --cores 24", records).ends_with("""
      Overloaded: 2:00:00, of which 0:07:12 is charged to nobody

      account  charged  named  routine  piled  suffered  slowed for     CPU
      shop     1:52:48      1        0      1         0     0:00:00  1d 21h
      blog     0:00:00      0        0      0         0     0:00:00     12s

      """)
    expect output_for_week("report --cores 24", records).contains("""
      shop: its extra load took 94% of CPU
            launched  23 processes, 11d 12h of CPU, 115 MiB, from 2027-01-06 00:00:00 to 2027-01-06 22:00:00
            usually   23 processes, 3m 50s of CPU, 115 MiB

      """)
  })
}

// From the start of some day until they're all killed, a job's runs never finish.
data Stuck { from: EarlyDay, runs: StuckRuns, minutes: StuckMinutes, late_by: LateSeconds }
type EarlyDay = Int where 2 <= it <= 3
type StuckRuns = Int where 8 <= it <= 30
type StuckMinutes = Int where 30 <= it <= 720
type LateSeconds = Int where 0 <= it <= 600

// The backlog takes no more than four days.
fn Stuck.period(self) -> Int { minute * min(@minutes, 4 * 24 * 60 / @runs) }

fn Stuck.span(self) -> Span {
  from = (@from * day).round_up(@period())
  Span { from, to: from + @runs * @period() }
}

// `stuck` changes the runs that don't finish.
fn Stuck.records(self, usual_memory: Int, stuck: fn(Record) -> Record) -> List<Record> {
  all_week(@period(), due => {
    seconds_late = due / second * 7 % 601 % (@late_by + 1)
    run = sync_run(due + seconds_late * second, usual_memory)
    if @span().has(due) { stuck(run.until(@span().to)) } else { run }
  })
}

// What else the account runs. None of it adds much to the server's load.
type Sideline = nothing | requests | old_daemon

fn Sideline.records(self) -> List<Record> {
  match self {
    :nothing => []
    :requests => all_week(3 * minute, start => request("shop", start, 2 * mib))
    :old_daemon => [
      Record { ..load_at(-day, 9 * day - 10 * minute, 1), command: "redis", memory: 40 * mib },
    ]
  }
}

type Excess = memory | cpu | new_job | more_runs

test "a job's extra work counts however slowly its runs pile up" (
  stuck: Stuck,
  excess: Excess,
  sideline: Sideline,
  has_commands: Bool,
) {
  // With fewer than four runs a day, a day or two of history can't show that they're too many.
  if excess is :more_runs and stuck.period() > 6 * hour { return }

  // All of the stuck runs together would take just the whole server.
  memory = 4000 / stuck.runs * mib
  var runs = stuck.records(if excess is :more_runs { memory } else { 2 * mib }, run => {
    if excess is :cpu {
      Record { ..run, cpu: (run.duration * 4 / stuck.runs).round_down(second) }
    } else {
      Record { ..run, memory }
    }
  })

  // The job used to run a twelfth as often, or not at all.
  runs.retain(run => {
    stuck.span().has(run.start) or match excess {
      :new_job => false
      :more_runs => run.start / stuck.period() % 12 == 0
      else => true
    }
  })

  found = analyze_week(runs + sideline.records(), has_commands)
  least = if excess is :more_runs { 55 } else { 87 }
  expect not found.episodes.is_empty()
  expect found.named().all(named => named is [("shop", percent)] and least <= percent <= 100)
}

test "stuck runs are never a backlog if they're of their usual size" (
  stuck: Stuck,
  hangs_from_the_start: Bool,
  sideline: Sideline,
  has_commands: Bool,
) {
  first = if hangs_from_the_start { stuck.span().from } else { 0 }
  runs = stuck
    .records(4000 / stuck.runs * mib, run => run)
    .filter(run => run.start >= first)
    .map(run => Record { ..run, start: run.start - first })
  expect analyze_week(runs + sideline.records(), has_commands).episodes.all(episode => {
    episode.contributors.all(named => named.contribution.evidence is not :backlog(_))
  })
}

test "a job that's killed whenever it fills the memory is named each time, and becomes routine" {
  from = each(1, 6) * day
  (pause, percent) = each((second, 93), (10 * minute, 92))
  runs = all_week(hour, start => {
    if start < from { return sync_run(start, 2 * mib) }
    sync_run(start, 160 * mib).until(start.round_down(day) + day - pause)
  })

  found = analyze_week(runs)
  expect found.named() == List.filled(8 - from / day, [("shop", percent)])
  expect found.text().count("on most days") == if from == day { 7 } else { 0 }
}

test "a backlog counts though other overloads trouble the windows that its runs start in" {
  (period, troubled) = each((hour, 1), (day, 4))
  stuck = Span { from: 3 * day, to: 3 * day + 5 * period }
  runs = all_week(period, start => {
    if stuck.has(start) {
      sync_run(start, 800 * mib).until(stuck.to)
    } else {
      sync_run(start, 2 * mib)
    }
  })

  floods = List.filled_by(troubled, i => burst("video", stuck.from + i * period, 92))
  expect analyze_week(runs + floods).named().last() == [("shop", 100)]
}

test "nightly runs that always run into another's overload aren't a backlog" {
  records = List.filled_by(8, days => days * day + 20 * hour).flat_map(start => {
    end = start + 3 * hour
    List.filled_by(3, i => sync_run(start + i * 30 * minute, 400 * mib).until(end))
      + [Record { ..sync_run(end - 10 * minute, 2500 * mib).until(end), account: "db" }]
  })

  expect analyze_week(records).blamed() == List.filled(8, ["db"])
}

test "workers that take each other's places aren't a backlog, though the later ones live longer" {
  starts = List.filled_by(5, i => 3 * day + i * 6 * hour)
  now = starts[4] + hour
  workers = starts.flat_map(start => {
    [load_at(start - 4 * day, 4 * day, 4), load_at(start, 4 * day + 20 * hour, 4)]
  })

  floods = [burst("video", 7 * hour, 92), burst("video", now, 92)]
  expect analyze_week(workers + floods).blamed() == [["video"], ["video"]]
}

// The job began on the fifth day, and runs every ten minutes. For half an hour another account
// fills the memory, and the runs take nine minutes.
test "a job's usual runs aren't a backlog when an overload slows each by less than ten minutes" {
  swamped = Span { from: 5 * day, to: 5 * day + 30 * minute }
  runs = all_week(10 * minute, from => {
    run = sync_run(from + 9 * minute, 400 * mib)
    slowed = Span { from: run.start, to: run.start + 9 * minute }
    if slowed.overlaps(swamped) { run.until(slowed.to) } else { run }
  })

  filler = Record { ..sync_run(swamped.from, 3700 * mib).until(swamped.to), account: "db" }
  found = analyze_week(runs.filter(run => run.start / day is 4 | 5) + [filler])
  expect (found.blamed(), found.suffered()) == ([["db"]], [["shop"]])
}
