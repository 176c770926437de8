// These tests run the real main on a simulated machine.
import server/scenarios { CommandResult, run_command, start_command }

const header = "account,exit,duration,cpu,memory_kb,command\n"

const monday = """
  {header}ann,2027-01-04T10:00:00Z,30,3,1024,php
  bo,2027-01-04T10:04:00Z,150,120,2097152,convert
  ann,2027-01-04T10:02:30Z,60,6,4096,php

  """

const later = "{header}ann,2027-01-04T10:08:00Z,30,3,1024,php\n"

// Only this module can name `main`, so the tests in tests/ run it through these two helpers.
pub fn with_tool(scene: fn()) {
  scenarios.run(main, autostart: false, files: [("a.csv", monday), ("b.csv", later)], scene)
}

// What a command prints. It has to succeed, with nothing on standard error.
pub fn output_of(command: Str, input: [u8] = []) -> Text {
  outcome = run_command(command, input)
  expect (outcome.exit_code, outcome.stderr) == (0, "")
  outcome.stdout
}

test "running lists a moment's processes, from several files" with scenarios {
  with_tool(() => {
    expect run_command("running a.csv b.csv --at 2027-01-04T10:02:00Z") == CommandResult {
      stdout: """
        2 processes running at 2027-01-04 10:02:00 UTC
        account  started              lasted  cores   memory  command
        ann      2027-01-04 10:01:30      1m   0.10    4 MiB  php
        bo       2027-01-04 10:01:30  2m 30s   0.80  2.0 GiB  convert

        """,
    }
  })
}

test "a moment near the log's end is marked" with scenarios {
  with_tool(() => {
    expect run_command("running a.csv b.csv --at 2027-01-04T10:05:00Z").stdout
      == "0 processes running at 2027-01-04 10:05:00 UTC [INCOMPLETE]\n"
    expect run_command("running a.csv b.csv --at 2027-01-04T10:05:00Z --tail 1m").stdout
      == "0 processes running at 2027-01-04 10:05:00 UTC\n"
  })
}

test "timeline prints each slot, and marks both ends" with scenarios {
  with_tool(() => {
    expect run_command("timeline a.csv b.csv --step 2m") == CommandResult {
      stdout: """
        time,processes,cpu_seconds,memory_kb,incomplete
        2027-01-04T09:58:00Z,0.25,3.000000,256,yes
        2027-01-04T10:00:00Z,0.50,27.000000,525312,no
        2027-01-04T10:02:00Z,1.25,99.000000,2098176,yes
        2027-01-04T10:04:00Z,0.00,0.000000,0,yes
        2027-01-04T10:06:00Z,0.25,3.000000,256,yes

        """,
    }

    expect run_command("timeline a.csv b.csv --step 1h --account bo").stdout.lines()[1..]
      == ["2027-01-04T10:00:00Z,0.04,120.000000,87381,yes"]
    expect run_command("timeline a.csv --account cy")
      == CommandResult { exit_code: 2, stderr: "swamped: the log has no account named cy\n" }
    expect run_command("timeline a.csv --step {each("0s", "1.5s", "2h")}").exit_code == 2
  })
}

test "report says so if there's no overload" with scenarios {
  with_tool(() => {
    expect run_command("report a.csv b.csv --cores 2") == CommandResult {
      stdout: """
        Log:        4 processes of 2 accounts, exiting from 2027-01-04 10:00:00 to 2027-01-04 10:08:00 UTC
        Server:     2 cores, memory not watched; overloaded at 90%
        Incomplete: after 2027-01-04 10:03:00 (the last 5m), as running processes aren't recorded yet
        Episodes:   none

        """,
    }
  })
}

test "an episode is marked only if it's near the log's end" with scenarios {
  with_tool(() => {
    title = "Episode 1: 2027-01-04 10:02:00 to 2027-01-04 10:04:00 (2m)"
    peak = "  Peak: 43% of CPU, 100% of memory\n"
    command = "report a.csv b.csv --cores 2 --memory 2G"
    expect run_command(command).stdout.contains("{title} [INCOMPLETE]\n{peak}")
    expect run_command("{command} --tail 4m").stdout.contains("{title}\n{peak}")
  })
}

test "the threshold and the process limit decide what's an overload" with scenarios {
  with_tool(() => {
    title = "Episode 1: 2027-01-04 10:02:00 to"
    expect run_command("report a.csv --cores 2 --threshold 43").stdout.contains("Episodes:   none")
    expect run_command("report a.csv --cores 2 --threshold 42").stdout
      .contains("{title} 2027-01-04 10:03:00")
    expect run_command("report a.csv --cores 2 --processes 2").stdout.contains("Episodes:   none")
    expect run_command("report a.csv --cores 2 --processes 2 --threshold 75").stdout
      .contains("  Peak: 43% of CPU, 75% of the process limit\n")
  })
}

test "one account's timeline is marked by the ends of the whole log" with scenarios {
  with_tool(() => {
    expect incomplete_column(run_command("timeline a.csv b.csv --account bo").stdout)
      == ["no", "no", "yes"]
  })
}

test "brief episodes can be left out, and are still counted" with scenarios {
  with_tool(() => {
    command = "report a.csv b.csv --cores 2 --memory 2G"
    expect run_command("{command} --shortest 2m") == run_command(command)
    expect run_command("{command} --shortest 3m").stdout.ends_with("1 (1 too brief to show)\n")
  })
}

const morning: [u8] = embed "../examples/morning.csv"
const morning_report: [u8] = embed "../examples/morning.txt"

test "the README's example" with scenarios {
  with_tool(() => {
    scenarios.write_file("morning.csv", morning)
    expect run_command("report morning.csv --cores 2 --memory 4G").stdout.bytes == morning_report
  })
}

test "the server's size has to make sense" with scenarios {
  with_tool(() => {
    size = each(
      "",
      "--cores 0",
      "--cores 1 --memory 16",
      "--cores 1 --memory 0G",
      "--cores 1 --threshold 101",
    )
    expect run_command("report a.csv {size}").exit_code == 2
  })
}

test "a corrupt duration is refused, and doesn't use up the memory" with scenarios {
  with_tool(() => {
    outcome = run_command("timeline", input: "{header}ann,1799000000,1799000000,1,1,php\n")
    expect outcome.exit_code == 1
    expect outcome.stderr.starts_with("swamped: the records span 1970-01-01 00:00:00 to 2027-")
  })
}

test "a bad log exits with 1, and a bad request with 2" with scenarios {
  with_tool(() => {
    expect run_command("running --at 0", input: "{header}ann,60,1,x,1,php\n") == CommandResult {
      exit_code: 1,
      stderr: "swamped: standard input, line 2: cpu must be a number of seconds, from 0 to 100 years\n",
    }

    expect run_command("running --at 0", input: header)
      == CommandResult { exit_code: 1, stderr: "swamped: the log has no records\n" }
    expect run_command("running x --at 0")
      == CommandResult { exit_code: 2, stderr: "swamped: \"x\": no such file or folder\n" }
    expect run_command("running a.csv --at noon").exit_code == 2
    expect run_command("running a.csv --at 0 --tail 0s").exit_code == 2
  })
}

test "a reader that goes away ends the tool with 141" with scenarios {
  with_tool(() => {
    process = start_command("running a.csv --at 0")
    process.close_output()
    expect process.wait_for_exit(1m) == 141
  })
}

// The values are few, so that records often tie, and include the largest that are allowed.
table Name | text: Str {
  ann      | "ann"
  bo       | "bo"
  escape   | "\u{1b}[2J"
}

table Amount | seconds: Str | kibibytes: Str {
  nothing    | "0"          | "0"
  tiny       | "0.000001"   | "1"
  some_of    | "700"        | "500000"
  lots       | "9000"       | "1099511627776"
}

type Minutes = Int where 0 <= it <= 600
data Record { name: Name, exit: Minutes, duration: Amount, cpu: Amount?, memory: Amount }

test "any valid log gets a report that's safe to show" (first: Record, rest: List<Record>)
    with scenarios {
  var input = copy header
  for record in [first] + rest {
    usage =
      "{record.duration.seconds},{record.cpu?.seconds else "3155760000"},{record.memory.kibibytes}"
    input.add("{record.name.text},{record.exit * 60},{usage},{record.name.text}\n")
  }

  with_tool(() => {
    for command in [
      "report --cores 1 --memory 1G --processes 3",
      "report --cores 9223372036854775807 --memory 1K --step 1h --threshold 1",
      "accounts --cores 1 --memory 1K --processes 3",
      "accounts --cores 1 --memory 1K --processes 3 --exempt '{first.name.text}'",
      "running --at 3000",
    ] {
      outcome = run_command(command, input: input)
      expect (outcome.exit_code, outcome.stderr) == (0, "")
      expect not outcome.stdout.contains("\u{1b}")
    }
  })
}

test "a tail longer than any process is refused" with scenarios {
  with_tool(() => {
    expect run_command("report a.csv --cores 1 --tail 100y").exit_code == 0
    expect run_command("report a.csv --cores 1 --tail 30000y").exit_code == 2
  })
}

// The tests below have six days of a 2-core server, from 1 January 2027. Their times are in seconds
// from then. From 02:00 to 03:00 on the fourth night, everything takes three times as long.
const new_year = 1_798_761_600
const one_day = 86_400
const swamped_from = 3 * one_day + 2 * 3600

fn row(account: Str, start: Int, duration: Int, cpu: Int, memory: Int, command: Str) -> Text {
  "{account},{new_year + start + duration},{duration},{cpu},{memory},{command}\n"
}

test "a file that's named twice is refused" with scenarios {
  with_tool(() => {
    expect run_command("report a.csv a.csv --cores 2")
      == CommandResult { exit_code: 2, stderr: "swamped: a.csv is named twice\n" }
  })
}

type FileNumber = Int where 1 <= it <= 4

// The files are copies of each other, since only their names count.
test "each command reads its files if their names differ, and else names the first repeat" (
  first: FileNumber,
  rest: List<FileNumber>,
) with scenarios {
  names = ([first] + rest.first_items(4)).map(number => "{number}.csv")
  repeat = List.filled_by(names.size, at => at).first_where(at => names[..at].has(names[at]))
  with_tool(() => {
    for name in names { scenarios.write_file(name, monday) }
    for command in ["report --cores 2", "accounts --cores 2", "timeline", "running --at 0"] {
      outcome = run_command("{command} {names.join(" ")}")
      if repeat is some(at) {
        expect outcome
          == CommandResult { exit_code: 2, stderr: "swamped: {names[at]} is named twice\n" }
      } else {
        expect (outcome.exit_code, outcome.stderr) == (0, "")
      }
    }
  })
}

test "a command that's cut off inside a letter is shown, and stops nothing" with scenarios {
  with_tool(() => {
    scenarios.write_file("cut.csv", concat([
      "{header}cy,2027-01-04T10:01:00Z,9,9,1,r",
      [0xc3],
      "\n",
    ]))
    expect run_command("report a.csv cut.csv --cores 2").exit_code == 0
    expect run_command("running a.csv cut.csv --at 2027-01-04T10:00:55Z").stdout
      .ends_with("\ncy       2027-01-04 10:00:51      9s   1.00   1 KiB  r\u{fffd}\n")
  })
}

fn request(start: Int) -> Text { row("shop", start, 2, 1, 40_000, "") }

fn incomplete_column(timeline: Str) -> List<Text> {
  timeline.lines()[1..].map(line => "{line.cut_last(',').1 else ""}")
}

test "a missing day is reported as a hole, and the episode before it is marked" with scenarios {
  with_tool(() => {
    days =
      [0, 2].map(days => List.filled_by(144, i => request(days * one_day + 300 + i * 600)).join(""))
    videos = row("video", one_day - 21 * 60, 1200, 1140, 100_000, "").repeat(2)
    printed = run_command("report --cores 2", input: header + days.join(videos)).stdout
    expect printed.contains("""
      Incomplete: after 2027-01-03 23:35:02 (the last 20m), as running processes aren't recorded yet
      Incomplete: 2027-01-01 23:39:00 to 2027-01-03 00:05:02, as nothing exited for 1d
      Episodes:   1

      Episode 1: 2027-01-01 23:39:00 to 2027-01-01 23:59:00 (20m) [INCOMPLETE]
        Peak: 96% of CPU
        It's near a hole in the log, so processes may be missing, even those of its cause.

      """)
    expect printed.contains("video: its extra load took 95% of CPU\n")
  })
}

test "three hours between exits aren't a hole, and a second more is" with scenarios {
  with_tool(() => {
    input = header + [1800, 12_600, 14_580, 25_381, 34_200].map(exit => request(exit - 2)).join("")
    expect incomplete_column(run_command("timeline --step 1h", input: input).stdout)
      == ["yes", "no", "no", "yes", "yes", "yes", "yes", "yes", "no", "yes"]
  })
}

// Times are in half hours, so that exits often tie or are exactly three hours apart.
const half_hour = 1800
type HalfHours = Int where 1 <= it <= 40
type TailHalves = Int where 1 <= it <= 9

fn date_at(half_hours: Int) -> Text {
  show.date_and_clock((new_year + half_hours * half_hour) * 1_000_000)
}

// Each process keeps the one core busy for the half hour before its exit.
test "each command marks just the periods that reach an end of the log or a hole" (
  first: HalfHours,
  rest: List<HalfHours>,
  tail: TailHalves,
  moment: HalfHours,
) with scenarios {
  others = rest.first_items(7)
  input = header
    + ([("ann", first)] + others.map(exit => ("bo", exit)))
      .map(((name, exit)) => row(name, (exit - 1) * half_hour, half_hour, half_hour, 1, ""))
      .join("")

  exits = ([first] + others).sorted()
  holes = List
    .filled_by(exits.size - 1, at => (exits[at], exits[at + 1]))
    .filter(((from, to)) => to - from > 6)

  // What each half hour of the log is near.
  near_end = List.filled_by(41, at => at < exits[0] or at >= exits[exits.size - 1] - tail)
  marked =
    List.filled_by(41, at => near_end[at] or holes.any(((from, to)) => from - tail <= at < to))
  words: List<Text> = marked.map(is_marked => if is_marked { "yes" } else { "no" })

  options = "--step 30m --tail {tail * 30}m"
  with_tool(() => {
    expect incomplete_column(run_command("timeline {options}", input: input).stdout)
      == words[exits[0] - 1..exits[exits.size - 1]]
    expect incomplete_column(run_command("timeline {options} --account ann", input: input).stdout)
      == [words[first - 1]]
    expect run_command(
      "running {options} --at {new_year + moment * half_hour}",
      input: input,
    ).stdout.contains("[INCOMPLETE]") == marked[moment]

    parts =
      run_command("report {options} --cores 1", input: input).stdout.split_text("\nEpisode ").list()
    expect parts[0].lines()[3..].first_items(holes.size).map(line => "{line.cut_text(" for ").0}")
      == holes.map(
        ((from, to)) => "Incomplete: {date_at(from - tail)} to {date_at(to)}, as nothing exited"
      )
    expect parts[0].count("Incomplete:") == 1 + holes.size

    busy = Set.of(exits).keys().map(exit => exit - 1)
    for part in parts[1..] {
      start = busy.first_where(at => part.contains(": {date_at(at)} to "))
        else panic("it starts with a process")
      var end = start
      while busy.has(end) { end += 1 }
      is_marked = marked[start..end].has(true)
      is_near_end = near_end[start..end].has(true)
      expect part.contains("[INCOMPLETE]") == is_marked
      expect part.contains("It's near an end of the log") == is_near_end
      expect part.contains("It's near a hole in the log") == (is_marked and not is_near_end)
    }
  })
}

test "--at takes a date with or without a time of day, and the log doesn't" with scenarios {
  with_tool(() => {
    expect run_command("running a.csv --at '2027-01-04 10:02:00'")
      == run_command("running a.csv --at 2027-01-04T10:02:00Z")
    expect run_command("running a.csv --at 2027-01-04").stdout
      == "0 processes running at 2027-01-04 00:00:00 UTC [INCOMPLETE]\n"
    for exit in ["2027-01-04 10:02:00", "2027-01-04"] {
      expect run_command("running --at 0", input: "{header}ann,{exit},1,1,1,php\n").exit_code == 1
    }
  })
}

// The tests below have eight days, in which `blog` has a small request every ten minutes.
const eight_days = 8 * one_day

fn time_on(days: Int, hours: Int, minutes: Int = 0) -> Int {
  days * one_day + hours * 3600 + minutes * 60
}

fn rows_every(period: Int, rows_at: fn(Int) -> Text) -> Text {
  List.filled_by(eight_days / period, i => rows_at(i * period)).join("")
}

fn beside_blog(command: Str, records: Str) -> Text {
  blog = rows_every(600, start => row("blog", start + 431, 2, 1, 1024, "php"))
  outcome = run_command(command, input: header + blog + records)
  expect (outcome.exit_code, outcome.stderr) == (0, "")
  outcome.stdout
}

// It takes 92% of two cores for ten minutes.
fn flood_by(account: Str, start: Int) -> Text {
  row(account, start, 600, 552, 20_480, "ffmpeg").repeat(2)
}

test "only the account whose backup took longer than it usually does has suffered" with scenarios {
  var records = flood_by("video", time_on(4, 2, 5))
    + row("wiki", time_on(2, 6), 3 * one_day, 5, 10_240, "sshd")
    + rows_every(3600, start => row("wiki", start + 1200, 2, 1, 20_480, "php"))
  for account in ["backup", "mirror"] {
    records.add(rows_every(3600, start => row(account, start + 3000, 2, 1, 5120, "check")))
    records.add(rows_every(one_day, start => {
      is_slowed = account == "mirror" and start == time_on(4, 0)
      row(account, start + 7200, if is_slowed { 2400 } else { 1200 }, 24, 51_200, "rsync")
    }))
  }

  with_tool(() => {
    expect beside_blog("accounts --cores 2", records).ends_with("""
      Overloaded: 0:10:00, of which 0:00:48 is charged to nobody

      account  charged  named  routine  piled  suffered  slowed for      CPU
      video    0:09:12      1        0      0         0     0:00:00  18m 24s
      backup   0:00:00      0        0      0         0     0:00:00      12s
      mirror   0:00:00      0        0      0         1     0:10:00       6s
      blog     0:00:00      0        0      0         0     0:00:00       1s
      wiki     0:00:00      0        0      0         0     0:00:00   0.012s

      """)
    expect beside_blog("accounts --cores 2 --account mirror", records).ends_with("""
      episode  from                    time  incomplete  role      piled  charged  slower  commands
            1  2027-01-05 02:05:00  0:10:00  no          suffered  no     0:00:00    2.0x  -

      """)
  })
}

// Every ten minutes for two days, a site serves requests that have these CPU times in milliseconds,
// and usually take just as long. In the ten minutes from 02:00 on the second day, `flooded` gives
// each one's duration and CPU time.
fn mixed_site(account: Str, mix: [Int], flooded: fn(Int) -> (Int, Int)) -> Text {
  var text = ""
  for from in 0..2 * one_day by 600 {
    for at, usual in mix {
      (duration, cpu) = if from == time_on(1, 2) { flooded(usual) } else { (usual, usual) }
      exit = (new_year + from + 5 + at * 600 / mix.size) * 1000 + duration
      times = [exit, duration, cpu].map(ms => "{ms / 1000}.{(ms % 1000).zero_pad(3)}")
      text.add("{account},{times.join(",")},40960,php\n")
    }
  }

  text
}

const five_sizes = [1000, 2000, 3000, 5000, 5000]

fn beside_flood(command: Str, records: Str, has_commands: Bool = true) -> Text {
  heading = if has_commands { copy header } else { header.replace("command", "ignored") }
  outcome = run_command(command, input: heading + records + flood_by("video", time_on(1, 2)))
  expect (outcome.exit_code, outcome.stderr) == (0, "")
  outcome.stdout
}

// The rows under "Accounts that suffered", with single spaces between their words.
fn sufferers(records: Str, has_commands: Bool = true) -> List<Text> {
  printed = beside_flood("report --cores 2", records, has_commands)
  expect printed.count("its extra load") == 1 and printed.contains("video: its extra load took 92%")
  rows = printed.cut_text("Accounts that suffered\n").1 else panic("it has an episode")
  rows.lines()[1..].map(line => line.words().list().join(" "))
}

test "a site whose requests of several sizes all take twice as long has suffered" with scenarios {
  records = mixed_site("shop", five_sizes, usual => (2 * usual, usual))
  with_tool(() => {
    expect sufferers(records, has_commands: each(true, false)) == ["shop 5 6s 3s 2.0x"]
    expect beside_flood("accounts --cores 2 --account shop", records).ends_with("""
      account  charged  named  routine  piled  suffered  slowed for  CPU
      shop     0:00:00      0        0      0         1     0:10:00  16s

      episode  from                    time  incomplete  role      piled  charged  slower  commands
            1  2027-01-02 02:00:00  0:10:00  no          suffered  no     0:00:00    2.0x  -

      """)
  })
}

test "so has one with fifteen sizes" with scenarios {
  mix = [15, 3, 22, 9, 40, 5, 13, 25, 4, 18, 10, 30, 7, 20, 12].map(tenths => 100 * tenths)
  records = mixed_site("shop", mix, usual => (2 * usual, usual))
  with_tool(() => { expect sufferers(records) == ["shop 15 2.6s 1.3s 2.0x"] })
}

test "half as long again is enough, and 1.4 times as long isn't" with scenarios {
  records = mixed_site("shop", five_sizes, usual => (usual * 15 / 10, usual))
    + mixed_site("blog", five_sizes, usual => (usual * 14 / 10, usual))
    + mixed_site("wiki", [3000, 3000, 5000, 9000, 9000], usual => (usual * 14 / 10, usual))
  with_tool(() => { expect sufferers(records) == ["shop 5 4.5s 3s 1.5x"] })
}

test "a site whose requests merely had more to do hasn't suffered" with scenarios {
  records = mixed_site("shop", five_sizes, _ => (5000, 5000))
  with_tool(() => { expect sufferers(records) == [] })
}

test "a backup that takes its usual time doesn't hide the site's slowed requests" with scenarios {
  backups = [0, 1].map(days => row("shop", time_on(days, 1, 55), 1200, 24, 51_200, "rsync"))
  records = mixed_site("shop", five_sizes, usual => (2 * usual, usual)) + backups.join("")
  with_tool(() => {
    expect beside_flood("accounts --cores 2 --account shop", records).ends_with("""
      shop     0:00:00      0        0      0         1     0:10:00  28s

      episode  from                    time  incomplete  role      piled  charged  slower  commands
            1  2027-01-02 02:00:00  0:10:00  no          suffered  no     0:00:00    2.0x  -

      """)
  })
}
