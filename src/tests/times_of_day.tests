// What an account does only at other times of day excuses nothing.
import server/scenarios
import /src/main { with_tool }
import /src/span { Span, day, hour, minute }
import ./support/records { Record, mib }
import ./support/week { all_week, analyze_week, burst, load_at, output_for_week }

test "a site that's busy by day is named for a new job at night" with scenarios {
  site = all_week(10 * minute, start => {
    is_day = 8 * hour <= start % day < 22 * hour
    Record { ..load_at(start, 10 * minute, if is_day { 80 } else { 5 }), memory: 50 * mib }
  })

  backups =
    all_week(day, start => Record("backup", start + 2 * hour, hour, 2 * hour, 50 * mib, "tar"))
  new_job = Record("shop", 5 * day + 2 * hour, hour, 108 * minute, 50 * mib, "import")
  with_tool(() => {
    expect output_for_week("accounts --cores 4", site + backups + [new_job]).ends_with("""
      Overloaded: 1:00:00, of which 0:33:00 is charged to nobody

      account  charged  named  routine  piled  suffered  slowed for  CPU
      shop     0:27:00      1        0      0         0     0:00:00   2h
      backup   0:00:00      0        0      0         0     0:00:00   2h
      blog     0:00:00      0        0      0         0     0:00:00   6s

      """)
  })
}

// The hours in which a site is busy, which are all over three hours from 02:00 to 03:00.
data Daytime { from: MorningHour, hours: BusyHours, percent: BusyPercent, is_one_process: Bool }
type MorningHour = Int where 7 <= it <= 14
type BusyHours = Int where 1 <= it <= 8
type BusyPercent = Int where 10 <= it <= 80

fn Daytime.records(self, period: Int) -> List<Record> {
  hours = Span { from: @from * hour, to: (@from + @hours) * hour }
  duration = if @is_one_process { hours.length() } else { period }
  all_week(period, start => load_at(start, duration, @percent)).filter(record => {
    if @is_one_process { record.start % day == hours.from } else { hours.has(record.start % day) }
  })
}

type NightWork = one_job | bigger_requests | more_requests
type NightPercent = Int where 0 <= it <= 5
type SomeDay = Int where 0 <= it <= 7

// On one night or on all of them, the site takes 45% more from 02:00 to 03:00, beside a backup.
fn expect_daytime_ignored(
  daytime: Daytime,
  at_night: NightPercent,
  work: NightWork,
  night: SomeDay?,
  period: Int,
) {
  var records = all_week(day, start => {
    Record { ..load_at(start + 2 * hour, hour, 50), account: "backup" }
  })

  if at_night > 0 {
    records.append(all_week(period, start => load_at(start, period, at_night)))
  }

  for days in 0..8 {
    if night is some(only) and days != only { continue }
    from = days * day + 2 * hour
    starts = List.filled_by(hour / period, i => from + i * period)
    records.append(match work {
      :one_job => [load_at(from, hour, 45)]
      :bigger_requests => starts.map(start => load_at(start, period, 45))
      :more_requests => starts.flat_map(start => List.filled(9, load_at(start, period, 5)))
    })
  }

  without = analyze_week(records)
  expect without.blamed().all(names => names.has("shop")) and not without.episodes.is_empty()

  // If the night is never calm, a few hours' work by day could be a job that runs at night too.
  if night is none and (daytime.is_one_process or daytime.hours <= 6) { return }
  found = analyze_week(records + daytime.records(period))
  expect found.blamed().map(names => names.sorted())
    == without.blamed().map(names => names.sorted())

  // Work that averages under 1% of the server is still taken off the share.
  if daytime.percent * daytime.hours > 24 { expect found.named() == without.named() }
}

test "what a site does by day changes nothing that it's named for at night" (
  daytime: Daytime,
  at_night: NightPercent,
  work: NightWork,
  night: SomeDay?,
  is_sparse: Bool,
) {
  expect_daytime_ignored(
    daytime,
    at_night,
    work,
    night,
    if is_sparse { 10 * minute } else { 5 * minute },
  )
}

test "what a site does by day doesn't excuse work of just that size at night" {
  daytime = Daytime { from: 8, hours: 8, percent: 45, is_one_process: false }
  expect_daytime_ignored(daytime, 5, each(NightWork.all), 5, 10 * minute)
}

test "a job that drifts round the clock is spared when it's slowed at a time that's new to it" {
  runs = List.filled_by(4, i => {
    load_at(hour + i * 19 * hour, if i == 2 { 15 * minute } else { 10 * minute }, 8)
  })

  flood_then = burst("video", runs[2].start, 92)
  expect analyze_week(runs + [flood_then]).blamed() == [["video"]]
}

type JobMinutes = Int where 20 <= it <= 360

test "a job on a site that's busy by day is spared when a flood slows it at night" (
  daytime: Daytime,
  minutes: JobMinutes,
  is_new: Bool,
) {
  now = 5 * day + 2 * hour
  period = minutes * minute
  runs = all_week(period, start => Record {
    ..load_at(start + now % period, 10 * minute, 8),
    command: "job",
  })
    .filter(run => not is_new or run.start >= now - 20 * hour)
    .map(run => if run.start == now { Record { ..run, duration: 15 * minute } } else { run })
  records = daytime.records(5 * minute) + runs + [burst("video", now, 92)]
  expect analyze_week(records).blamed() == [["video"]]
}
