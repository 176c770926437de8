// These tests put whole simulated days through the analysis.
import random
import ./log { Builder, ProcessLog }
import ./process { Resource }
import ./report
import ./tests/support/records as made_up
import ./tests/support/simulation { Launch, cores, everyday, flood, half_day, job, traffic }
import ./span { Span, day, hour, minute, second }

const machine = Server { cores, memory: 4_000_000 }

// The logs in this file start in 1970.
fn log_of(launches: [Launch], end: Int) -> Text {
  made_up.log_of(simulation.run(launches, end).map(finished => {
    made_up.Record { ..finished, start: finished.start - made_up.new_year }
  }))
}

data Findings { log: ProcessLog, episodes: List<Episode> }

fn analyze(text: Str, server: Server = machine) -> Findings {
  var builder = Builder.new()
  builder.add_file(add => for line in text.lines() { add(line) })
  records = builder.finish()
  covered = coverage.measure(records.accounts, none) else panic("it has records")
  load = timeline.rebuild(records.accounts, minute)
  Findings { episodes: find_all(records.accounts, load, covered, server), log: records }
}

fn Findings.slowed(self) -> List<List<Text>> {
  @episodes.map(
    episode => episode.victims.map(victim => @log.accounts[victim.account].name).sorted()
  )
}

fn Findings.text(self) -> Text {
  @episodes.map(episode => report.describe(@log, episode, 1)).join("")
}

test "an overload that runs into the log's end is marked" {
  launches = everyday(half_day)
    + traffic("wiki", Span { from: 11 * hour, to: 12 * hour }, 540, 25 * second, 5)
  found = analyze(log_of(launches, half_day.to))
  expect found.episodes.last()?.is_incomplete == true
  expect found.text().contains("[INCOMPLETE]")
}

// The job's only other run is just before a day that's missing, and the flood is too.
test "a hole changes the marks, and not who is named" {
  requests = [0, 2].flat_map(
    days => traffic("blog", Span { from: 0, to: day }.shifted(days * day), 60, second, days)
  )
  backups =
    [0, 2].map(days => Launch { account: "blog", start: days * day + 22 * hour, cpu: 20 * minute })
  floods = flood("wiki", 23 * hour) + flood("wiki", 2 * day + 22 * hour)
  accounts = analyze(log_of(requests + backups + floods, 3 * day)).log.accounts
  load = timeline.rebuild(accounts, minute)
  covered =
    coverage.measure(accounts, each(5 * minute, hour, 4 * hour)) else panic("it has records")
  marked = find_all(accounts, load, covered, machine)
  Coverage { first_exit, last_exit, tail, .. } = covered
  plain = find_all(accounts, load, Coverage { first_exit, last_exit, tail }, machine)
  expect marked[0].is_incomplete == (covered.tail >= hour) and not plain[0].is_incomplete
  expect marked.map(found => Episode { ..found, is_incomplete: found.is_near_an_end }) == plain
  expect plain.all(found => found.contributors.size == 1)
}

// The tests below have eight days of a server with 4 cores and 4,000 MiB. Times are in seconds.
const week_server = Server { cores: 4, memory: 4000 * 1024 }
const one_hour = 3600
const one_day = 24 * one_hour
const eight_days = 8 * one_day

data Row { account: Text, command: Text, start: Int, duration: Int, cpu: Int, mib: Int }

fn rows_every(period: Int, row_at: fn(Int) -> Row) -> List<Row> {
  List.filled_by(eight_days.ceil_div(period), i => row_at(i * period))
}

fn request(account: Str, start: Int, mib: Int = 1) -> Row {
  Row { account, command: "php", start, duration: 2, cpu: 1, mib }
}

// For ten minutes, it takes this percentage of the CPU.
fn burst(account: Str, start: Int, percent: Int) -> Row {
  Row { account, command: "ffmpeg", start, duration: 600, cpu: 24 * percent, mib: 1 }
}

// `blog` keeps the server in use throughout.
fn analyze_week(rows: [Row], has_commands: Bool, server: Server = week_server) -> Findings {
  lines = (rows_every(600, start => request("blog", start + 431)) + rows).map(row => {
    command = if has_commands { row.command } else { "" }
    exit = 14 * one_day + row.start + row.duration
    "{row.account},{exit},{row.duration},{row.cpu},{row.mib * 1024},{command}\n"
  })

  analyze("account,exit,duration,cpu,memory_kb,command\n{lines.join("")}", server)
}

fn sync_run(start: Int, exit: Int, mib: Int) -> Row {
  Row { account: "shop", command: "sync", start, duration: exit - start, cpu: 10, mib }
}

// An account has hourly checks of two seconds, and a longer job that runs through 02:05 each night.
// The job may have the checks' command and size.
data Nightly { minutes: NightlyMinutes, cpu: NightlyCpu, mib: NightlyMib, is_named_check: Bool }
type NightlyMinutes = Int where 6 <= it <= 40
type NightlyCpu = Int where 1 <= it <= 30
type NightlyMib = Int where 1 <= it <= 60

// An idle process that's running then too, and may be from before the log.
data Session { hours_before: SessionHours, hours_after: SessionHours }
type SessionHours = Int where 1 <= it <= 200

type Slowdown = Int where 1 <= it <= 5

test "an account suffers just if its job took longer than it usually does, and by that much" (
  nightly: Nightly,
  slowdown: Slowdown,
  session: Session?,
  has_commands: Bool,
) {
  now = 4 * one_day + 2 * one_hour
  var rows = rows_every(one_hour, start => request("backup", start + 3000))
  rows.append(rows_every(one_day, start => Row {
    account: "backup",
    command: if nightly.is_named_check { "php" } else { "rsync" },
    start: start + 2 * one_hour,
    duration: 60 * nightly.minutes * if start == 4 * one_day { slowdown } else { 1 },
    cpu: nightly.cpu,
    mib: nightly.mib,
  }))

  // Without its command, a session of under a day is just like a check that hung.
  if session is some(open) and (has_commands or open.hours_before + open.hours_after > 24) {
    rows.push(Row {
      ..request("backup", now - open.hours_before * one_hour),
      command: "sshd",
      duration: (open.hours_before + min(open.hours_after, 90)) * one_hour,
    })
  }

  found = analyze_week(rows + [burst("video", now + 300, 92)], has_commands)
  usual = nightly.minutes * minute
  expect found.episodes[0].victims.map(victim => (victim.duration, victim.usual_duration))
    == if slowdown == 1 { [] } else { [(slowdown * usual, usual)] }
}

// One of the requests that a site serves every ten minutes. Its CPU time is in hundredths of a
// second, and is doubled some times over, so that there are both close sizes and far ones.
data Served { cpu: ServedCpu, doublings: Doublings, mib: ServedMib, is_cgi: Bool }
type ServedCpu = Int where 0 <= it <= 30
type Doublings = Int where 0 <= it <= 6
type ServedMib = Int where 30 <= it <= 33

fn Served.usual(self, wait: Int) -> Process {
  cpu = (@cpu << @doublings) * second / 100
  Process { exit: 0, duration: cpu + wait, cpu, memory: @mib * 1024, command: Int(@is_cgi) }
}

// `requests_in` gives the site's requests for each ten minutes of two days, whose exits are
// ignored. They start `gap` apart. Returns what's said of the site when another account floods the
// server.
fn victim_among(gap: Int, has_commands: Bool, requests_in: fn(Int) -> List<Process>) -> Victim? {
  var site = List<Process>()
  for tens in 0..288 {
    for at, run in requests_in(tens) {
      exit = tens * 10 * minute + 5 * second + at * gap + run.duration
      site.push(Process { ..run, exit, command: if has_commands { run.command } else { 0 } })
    }
  }

  exit = (flooded_tens + 1) * 10 * minute
  encoder = Process { exit, duration: 10 * minute, cpu: 1000 * minute, memory: 1 }
  accounts = [Account("shop", site), Account("video", [encoder])]
  covered = coverage.measure(accounts, none) else panic("it has records")
  [episode] = find_all(accounts, timeline.rebuild(accounts, minute), covered, Server { cores: 100 })
    else panic("there's one flood")
  expect episode.contributors.map(named => named.account) == [1]
  episode.victims.get(0)
}

const flooded_tens = 156

fn slowed_to(tenths: Int, runs: [Process]) -> List<Process> {
  runs.map(run => Process { ..run, duration: run.duration * tenths / 10 })
}

fn median_time(runs: [Process]) -> Int {
  runs.map(run => Int(run.duration)).sorted()[(runs.size - 1) / 2]
}

// In fifths of a second.
type Wait = Int where 1 <= it <= 150

// Requests of one size may take different times, and may all start at once.
test "a site suffers just if its usual mix takes half as long again, whatever the mix is" (
  first: (Served, Wait),
  rest: List<(Served, Wait)>,
  is_one_size: Bool,
  is_at_once: Bool,
  has_commands: Bool,
) {
  mix = ([first] + rest.first_items(11)).map(((served, wait)) => {
    (if is_one_size { first.0 } else { served }).usual(wait * second / 5)
  })

  tenths = each(10, 14, 15, 20)
  victim = victim_among(if is_at_once { 0 } else { 30 * second }, has_commands, tens => {
    slowed_to(if tens == flooded_tens { tenths } else { 10 }, mix)
  })

  expect victim.map(found => (found.processes, found.duration))
    == if tenths < 15 { none } else { (mix.size, median_time(mix) * tenths / 10) }
}

// The flood may catch just a few of the mix, such as its largest. Here a request's time follows
// from its size, though a larger one may be the quicker.
test "any part of the mix suffers just if it takes half as long again, and a tenth of a second more" (
  caught: (Served, List<Served>),
  others: List<Served>,
  waits: [Wait; 3],
  has_commands: Bool,
) {
  mix = ([caught.0] + caught.1.first_items(4) + others.first_items(7)).map(served => {
    served.usual(waits[((served.cpu << served.doublings) + served.mib) % 3].pow(2) * second / 1000)
  })

  part = mix[..1 + min(caught.1.size, 4)]
  tenths = each(10, 14, 15, 20)
  victim = victim_among(30 * second, has_commands, tens => {
    if tens == flooded_tens { slowed_to(tenths, part) } else { copy mix }
  })

  delay = median_time(part) * (tenths - 10) / 10
  expect (victim is not none) == (tenths >= 15 and delay >= second / 10)
  if victim is some(found) { expect found.slowdown() >= 1.5 }
}

// How long a site's requests take: they wait, and then spend so many times their CPU time.
data Timing { wait: Wait?, times_cpu: TimesCpu }
type TimesCpu = Int where 0 <= it <= 3

fn Timing.request(self, edit rng: random.Rng, least_cpu: Int) -> Process {
  cpu = 10 * (least_cpu + rng.below(7 * least_cpu))
  duration = match @wait {
    some(fifths) => fifths * second / 5 + @times_cpu * cpu
    none => (@times_cpu + 1) * cpu
  }

  Process { exit: 0, duration, cpu, memory: 33_000 + rng.below(30_000) }
}

test "the same holds if no two requests are of one size, and more to do is no slowdown" (
  timing: Timing,
  seed: u16,
) {
  (tenths, times_the_work) = each((10, 1), (14, 1), (15, 1), (10, 2), (10, 5))
  var rng = random.new(seed)
  victim = victim_among(30 * second, has_commands: false, tens => {
    is_flooded = tens == flooded_tens
    least_cpu = 20_000 * if is_flooded { times_the_work } else { 1 }
    runs = List.filled_by(9, _ => timing.request(edit rng, least_cpu))
    slowed_to(if is_flooded { tenths } else { 10 }, runs)
  })

  expect (victim is not none) == (tenths == 15)
}

type FewRequests = Int where 1 <= it <= 7

// Two fifths of the site's requests wait for something, and nothing in their size shows which.
test "a flood that catches only a site's few slow requests, at their usual time, slowed nothing" (
  served: Served,
  waits: (Wait, Wait),
  caught: FewRequests,
) {
  (quick, slow) =
    (served.usual(waits.0 * second / 5), served.usual((waits.0 + waits.1) * second / 5))
  victim = victim_among(30 * second, has_commands: true, tens => {
    if tens == flooded_tens { List.filled(caught, slow) } else { [quick, quick, quick, slow, slow] }
  })

  expect victim is none
}

test "a site that has the odd slow request has suffered when all of them are that slow" {
  quick = Served { cpu: 20, doublings: 0, mib: 30, is_cgi: false }.usual(second)
  victim = victim_among(30 * second, has_commands: true, tens => {
    slowed_to(if tens % 10 == flooded_tens % 10 { 20 } else { 10 }, [quick; 5])
  })

  expect victim?.slowdown() == 2.0
}

test "a job has suffered though it was as slow in a couple of its few calm runs" {
  runs = rows_every(one_day, start => {
    is_slow = start / one_day is 2 | 3 | 4
    sync_run(
      start + 600 * (start / one_day),
      start + 600 * (start / one_day) + if is_slow { 590 } else { 12 },
      1,
    )
  })

  found = analyze_week(runs + [burst("video", runs[4].start, 92)], has_commands: true)
  expect found.slowed() == [["shop"]]
}
