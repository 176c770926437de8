// An account's usual work isn't extra just because it starts up to three hours early or late.
import random
import server/scenarios
import /src/main { output_of, with_tool }
import /src/span { Span, day, hour, minute, second }
import ./support/analysis { analyze, analyze_launches }
import ./support/printed { verdicts_in }
import ./support/records { Record, first_days, log_of, mib, request, starts_every }
import ./support/simulation { Launch, cores, flood, light_traffic, traffic }

// For this hour of the fourth night, everything takes three times as long.
const swamped_hour = Span { from: 3 * day + 2 * hour, to: 3 * day + 3 * hour }

fn time_taken(start: Int, usual: Int) -> Int {
  if swamped_hour.has(start) { 3 * usual } else { usual }
}

// The report on six days of a 2-core server, which has two small sites beside these jobs.
fn report_on(jobs: [Record], has_commands: Bool = true) -> Text {
  shop = starts_every(10 * minute, first_days(6)).map(from => {
    Record("shop", from + 5 * minute, time_taken(from, 2 * second), second, 40_000)
  })

  studio = starts_every(20 * minute, first_days(6)).map(from => {
    Record("studio", from + 6 * minute, time_taken(from, second), second, 40_000)
  })

  scenarios.write_file("sites.csv", log_of(shop + studio))
  scenarios.write_file("jobs.csv", log_of(jobs, has_commands))
  output_of("report sites.csv jobs.csv --cores 2")
}

// Its verdicts when `video` swamps the server for that hour.
fn verdicts(jobs: [Record], has_commands: Bool = true) -> Text {
  encoders = Record("video", swamped_hour.from, hour, 24 * minute, 100 * mib, "ffmpeg").times(4)
  verdicts_in(report_on(jobs + encoders, has_commands))
}

fn studio_run(start: Int, cpu: Int, command: Str) -> Record {
  Record("studio", start, time_taken(start, cpu), cpu, 100 * mib, command)
}

// A 15-minute backup on each night, at these minutes past midnight.
fn backups_at(minutes: [Int], command: Str = "backup") -> List<Record> {
  List.filled_by(6, night => {
    studio_run(night * day + minutes[night] * minute, 15 * minute, command)
  })
}

const video_named = """
      video: its extra load took 80% of CPU
        launched  4 processes, 1h 36m of CPU, 400 MiB, at 2027-01-04 02:00:00
        usually   0 processes, 0s of CPU, 0 KiB

  """

fn video_alone(shop_slowed: Int, studio_slowed: Int) -> Text {
  """
    {video_named}
      Accounts that suffered
        account  processes  median time  usually  slower
        shop             {shop_slowed}           6s       2s    3.0x
        studio           {studio_slowed}           3s       1s    3.0x

    """
}

const video_and_studio = """
  {video_named}    studio: its extra load took 16% of CPU
        launched  1 process, 15m of CPU, 100 MiB, at 2027-01-04 02:15:00
        usually   1 process, 1s of CPU, 39 MiB

    Accounts that suffered
      account  processes  median time  usually  slower
      shop             5           6s       2s    3.0x

  """

fn two_steps() -> List<Record> {
  dumps = List.filled_by(6, night => studio_run(night * day + 2 * hour, 5 * minute, "mysqldump"))
  dumps + backups_at([125, 125, 125, 135, 125, 125], "gzip")
}

test "a backup whose second step is delayed by an overload is a victim" with scenarios {
  with_tool(() => { expect verdicts(two_steps()) == video_alone(6, 5) })
}

test "a delayed step is recognized without the command column" with scenarios {
  with_tool(() => {
    expect verdicts(two_steps(), has_commands: false) == video_alone(6, 5)
  })
}

test "a nightly job that starts after a random delay is a victim" with scenarios {
  with_tool(() => {
    expect verdicts(backups_at([123, 147, 161, 135, 154, 172])) == video_alone(5, 3)
  })
}

test "a job that runs every five hours is a victim" with scenarios {
  syncs = List.filled_by(28, i => studio_run((4 + 5 * i) * hour, 20 * minute, "sync"))
  with_tool(() => { expect verdicts(syncs) == video_alone(6, 4) })
}

test "a second run on top of the usual one is named" with scenarios {
  second_run = studio_run(swamped_hour.from + 15 * minute, 15 * minute, "backup")
  with_tool(() => {
    expect verdicts(backups_at([30; 6]) + [second_run]) == video_and_studio
  })
}

test "a job that moved by twelve hours is named" with scenarios {
  with_tool(() => {
    expect verdicts(backups_at([840, 840, 840, 135, 840, 840])) == video_and_studio
  })
}

test "a job that overloads the server every night isn't excused by its other nights"
    with scenarios {
  with_tool(() => {
    nights = List.filled_by(6, night => studio_run(night * day + 20 * hour, 6 * minute, "backup"))
    text = report_on(nights + nights)
    for date in 1..=6 {
      expect text.contains("""
        Likely contributors
            studio: its extra load took 100% of CPU
              launched  2 processes, 12m of CPU, 200 MiB, at 2027-01-0{date} 20:00:00
              usually   1 process, 1s of CPU, 39 MiB
              It does as much at this time on most days.

        """)
    }
  })
}

test "a job that doesn't keep to the clock isn't blamed when a flood slows it" (seed: u16) {
  days = first_days(5)
  start = 2 * day + 2 * hour
  var rng = random.new(seed)
  nightly = List.filled_by(5, night => night * day + 2 * hour + rng.below(30 * minute))
  five_hourly = List.filled_by(24, i => i * 5 * hour)
  jobs = nightly.map(at => Launch { account: "backup", start: at, cpu: 20 * minute })
    + five_hourly.map(at => Launch { account: "sync", start: at, cpu: 20 * minute })
  requests = ["backup", "sync", "blog"].flat_map(name => {
    traffic(name, days, 30, second, rng.below(1000))
  })

  encoders = List.filled(8, Launch { account: "video", start, cpu: 30 * minute })
  found = analyze_launches(jobs + requests + encoders, days.to)
  expect found.blamed() == [["video"]]
  expect ["backup", "sync"].all(name => found.suffered()[0].has(name))
}

fn is_midday(launch: Launch) -> Bool { (launch.start - day - 12 * hour).abs() < 3 * hour }

test "the busiest site's burst keeps its figures, even on a day when it's a little quiet" {
  days = first_days(3)
  seed = each(1..=4)
  burst = Span { from: day + 12 * hour, to: day + 12 * hour + 9 * minute }
  requests = traffic("shop", days, 600, 2 * second, seed)
    .filter(launch => { not is_midday(launch) or launch.cpu % 10 > 0 })

  found = analyze_launches(requests + traffic("shop", burst, 9000, 2 * second, 9), days.to)
  expect found.blamed() == [["shop"]]

  // It usually launches 100 in a window. Some 360 are missing from the hours around the burst.
  expect found.episodes[0].contributors[0].contribution.evidence is :surges(surges)
    and surges.all(surge => surge.usual.launches < 125)
}

test "a usual run excuses one run, though two episodes have one" {
  days = first_days(5)
  swamped = [3, 5].map(hours => 2 * day + hours * hour)
  starts = [0, 1, 3, 4].map(night => night * day + 150 * minute) + swamped
  backups = starts.map(start => Launch { account: "blog", start, cpu: 10 * minute })
  encoders = swamped.flat_map(start => {
    List.filled(5, Launch { account: "video", start, cpu: 10 * minute })
  })

  found = analyze_launches(light_traffic(days) + backups + encoders, days.to)
  expect found.blamed() == [["video"], ["video", "blog"]]
}

test "nights on which others swamped a job's usual time don't count against its late run" {
  days = first_days(6)
  starts = List.filled_by(6, night => night * day + if night == 3 { 4 * hour } else { 2 * hour })
  backups = starts.map(start => Launch { account: "blog", start, cpu: 10 * minute })
  encoders = starts[1..].flat_map(start => {
    List.filled(5, Launch { account: "video", start, cpu: 10 * minute })
  })

  found = analyze_launches(light_traffic(days) + backups + encoders, days.to)
  expect found.blamed() == List.filled(5, ["video"])
}

test "a slowed job is spared though it stretches the tail over its other run" with scenarios {
  site =
    starts_every(10 * minute, first_days(2)).map(from => request("shop", from + 5 * minute, 40_000))
  encoders = Record("video", 22 * hour, 3 * hour, 75 * minute, 100 * mib, "ffmpeg").times(4)
  slowed = Record("studio", 22 * hour, 3 * hour, hour, 100 * mib, "backup")
  usual = Record { ..slowed, start: day + 22 * hour, duration: hour }
  with_tool(() => {
    report = output_of("report --cores 2", log_of(site + encoders + [slowed, usual]))
    expect report.lines().filter(line => line.contains("its extra load"))
      == ["    video: its extra load took 83% of CPU"]
  })
}

type Tens = Int where 0 <= it <= 72
type Shift = Int where -18 <= it <= 18
type SlowHours = Int where 1 <= it <= 12

// The job runs for an hour on two days, and one of its runs is slowed. The log only just has the
// other one's exit.
test "usual work is spared however near an end of the log its other run is" (
  margin: Tens,
  slowed_for: SlowHours,
  moved_by: Shift,
) {
  usual = each(day, 3 * day)
  around = Span { from: usual + hour, to: usual + hour }.widened((margin + 1) * 10 * minute)
  logged = Span {
    from: min(around.from, 2 * day - 12 * hour),
    to: max(around.to, 2 * day + 16 * hour),
  }

  (start, duration) = (2 * day + moved_by * 10 * minute, slowed_for * hour)
  jobs = [
    Record("video", start, duration, duration * cores, 1000, "ffmpeg"),
    Record("backup", start, duration, hour, 1000, "tar"),
    Record("backup", usual, hour, hour, 1000, "tar"),
  ]

  expect analyze(simulation.run(light_traffic(logged), logged.to) + jobs).blamed() == [["video"]]
}

test "a flood in the tail doesn't excuse the same flood on the day before" {
  days = Span { from: 0, to: day + 2 * hour + each(5, 15, 25, 60) * minute }
  floods = flood("wiki", 2 * hour) + flood("wiki", day + 2 * hour)
  found = analyze_launches(light_traffic(days) + floods, days.to)
  expect found.blamed()[0] == ["wiki"]
}
