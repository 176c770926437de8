// The command line: its commands, options, files and exit codes. These tests run the real main on a
// simulated machine. Those of what it finds in a log are in tests/, by subject.
import server/scenarios { CommandResult, run_command, start_command }
import ./span { minute, second }
import ./tests/support/records { Record, header, log_of, mib, new_year }

const monday = """
  {header}ann,2027-01-04T10:00:00Z,30,3,1024,php
  bo,2027-01-04T10:04:00Z,150,120,2097152,convert
  ann,2027-01-04T10:02:30Z,60,6,4096,php

  """

const later = "{header}ann,2027-01-04T10:08:00Z,30,3,1024,php\n"

// Only this module can name `main`, so the tests in tests/ run it through these two helpers.
pub fn with_tool(scene: fn()) {
  scenarios.run(main, autostart: false, files: [("a.csv", monday), ("b.csv", later)], scene)
}

// What a command prints. It has to succeed, with nothing on standard error.
pub fn output_of(command: Str, input: [u8] = []) -> Text {
  outcome = run_command(command, input)
  expect (outcome.exit_code, outcome.stderr) == (0, "")
  outcome.stdout
}

test "running lists a moment's processes, from several files" with scenarios {
  with_tool(() => {
    expect run_command("running a.csv b.csv --at 2027-01-04T10:02:00Z") == CommandResult {
      stdout: """
        2 processes running at 2027-01-04 10:02:00 UTC
        account  started              lasted  cores   memory  command
        ann      2027-01-04 10:01:30      1m   0.10    4 MiB  php
        bo       2027-01-04 10:01:30  2m 30s   0.80  2.0 GiB  convert

        """,
    }
  })
}

test "running has a process from its start until just before its exit, whatever its file's columns"
    with scenarios {
  first = """
    {header}bo,2027-01-04T10:04:00Z,150,120,2097152,convert
    ann,2027-01-04T10:02:00Z,30,3,1024,php
    ann,2027-01-04T10:02:30Z,30,3,4096,php

    """
  other = "pid,memory_kb,cpu,duration,exit,account\n7,512,180,120,2027-01-04T11:03:00+01:00,cy\n"
  with_tool(() => {
    scenarios.write_file("a.csv", first)
    scenarios.write_file("b.csv", other)
    expect output_of("running a.csv b.csv --at '2027-01-04 10:02:00' --tail 1m") == """
      3 processes running at 2027-01-04 10:02:00 UTC
      account  started              lasted  cores   memory  command
      ann      2027-01-04 10:02:00     30s   0.10    4 MiB  php
      bo       2027-01-04 10:01:30  2m 30s   0.80  2.0 GiB  convert
      cy       2027-01-04 10:01:00      2m   1.50  512 KiB

      """
  })
}

test "--at takes a date with or without a time of day, and the log doesn't" with scenarios {
  with_tool(() => {
    expect run_command("running a.csv --at '2027-01-04 10:02:00'")
      == run_command("running a.csv --at 2027-01-04T10:02:00Z")
    expect run_command("running a.csv --at 2027-01-04").stdout
      == "0 processes running at 2027-01-04 00:00:00 UTC [INCOMPLETE]\n"
    for exit in ["2027-01-04 10:02:00", "2027-01-04"] {
      expect run_command("running --at 0", input: "{header}ann,{exit},1,1,1,php\n").exit_code == 1
    }
  })
}

test "timeline prints each slot, and marks both ends" with scenarios {
  with_tool(() => {
    expect run_command("timeline a.csv b.csv --step 2m") == CommandResult {
      stdout: """
        time,processes,cpu_seconds,memory_kb,incomplete
        2027-01-04T09:58:00Z,0.25,3.000000,256,yes
        2027-01-04T10:00:00Z,0.50,27.000000,525312,no
        2027-01-04T10:02:00Z,1.25,99.000000,2098176,yes
        2027-01-04T10:04:00Z,0.00,0.000000,0,yes
        2027-01-04T10:06:00Z,0.25,3.000000,256,yes

        """,
    }

    expect run_command("timeline a.csv b.csv --step 1h --account bo").stdout.lines()[1..]
      == ["2027-01-04T10:00:00Z,0.04,120.000000,87381,yes"]
    expect run_command("timeline a.csv --account cy")
      == CommandResult { exit_code: 2, stderr: "swamped: the log has no account named cy\n" }
    expect run_command("timeline a.csv --step {each("0s", "1.5s", "2h")}").exit_code == 2
  })
}

test "one account's timeline loses none of its CPU time to rounding" with scenarios {
  others = [0, 9 * minute].map(start => Record("ann", start, second, second, mib, "php"))
  input = log_of(others + [Record("bo", 2 * minute, 3 * minute, second, 3 * mib, "gzip")])
  with_tool(() => {
    expect output_of("timeline --account bo", input) == """
      time,processes,cpu_seconds,memory_kb,incomplete
      2027-01-01T00:02:00Z,1.00,0.333333,3072,no
      2027-01-01T00:03:00Z,1.00,0.333333,3072,no
      2027-01-01T00:04:00Z,1.00,0.333334,3072,yes

      """
  })
}

test "report says so if there's no overload" with scenarios {
  with_tool(() => {
    expect run_command("report a.csv b.csv --cores 2") == CommandResult {
      stdout: """
        Log:        4 processes of 2 accounts, exiting from 2027-01-04 10:00:00 to 2027-01-04 10:08:00 UTC
        Server:     2 cores, memory not watched; overloaded at 90%
        Incomplete: after 2027-01-04 10:03:00 (the last 5m), as running processes aren't recorded yet
        Episodes:   none

        """,
    }
  })
}

test "the threshold and the process limit decide what's an overload" with scenarios {
  with_tool(() => {
    title = "Episode 1: 2027-01-04 10:02:00 to"
    expect run_command("report a.csv --cores 2 --threshold 43").stdout.contains("Episodes:   none")
    expect run_command("report a.csv --cores 2 --threshold 42").stdout
      .contains("{title} 2027-01-04 10:03:00")
    expect run_command("report a.csv --cores 2 --processes 2").stdout.contains("Episodes:   none")
    expect run_command("report a.csv --cores 2 --processes 2 --threshold 75").stdout
      .contains("  Peak: 43% of CPU, 75% of the process limit\n")
  })
}

test "brief episodes can be left out, and are still counted" with scenarios {
  with_tool(() => {
    command = "report a.csv b.csv --cores 2 --memory 2G"
    expect run_command("{command} --shortest 2m") == run_command(command)
    expect run_command("{command} --shortest 3m").stdout.ends_with("1 (1 too brief to show)\n")
  })
}

const morning: [u8] = embed "../examples/morning.csv"
const morning_report: [u8] = embed "../examples/morning.txt"

test "the example log gives the report that's kept beside it" with scenarios {
  with_tool(() => {
    scenarios.write_file("morning.csv", morning)
    expect run_command("report morning.csv --cores 2 --memory 4G").stdout.bytes == morning_report
  })
}

test "the server's size has to make sense" with scenarios {
  with_tool(() => {
    size = each(
      "",
      "--cores 0",
      "--cores 1 --memory 16",
      "--cores 1 --memory 0G",
      "--cores 1 --threshold 101",
    )
    expect run_command("report a.csv {size}").exit_code == 2
  })
}

test "a tail longer than any process is refused" with scenarios {
  with_tool(() => {
    expect run_command("report a.csv --cores 1 --tail 100y").exit_code == 0
    expect run_command("report a.csv --cores 1 --tail 30000y").exit_code == 2
  })
}

test "a file that's named twice is refused" with scenarios {
  with_tool(() => {
    expect run_command("report a.csv a.csv --cores 2")
      == CommandResult { exit_code: 2, stderr: "swamped: a.csv is named twice\n" }
  })
}

type FileNumber = Int where 1 <= it <= 4

// The files are copies of each other, since only their names count.
test "each command reads its files if their names differ, and else names the first repeat" (
  first: FileNumber,
  rest: List<FileNumber>,
) with scenarios {
  names = ([first] + rest.first_items(4)).map(number => "{number}.csv")
  repeat = List.filled_by(names.size, at => at).first_where(at => names[..at].has(names[at]))
  with_tool(() => {
    for name in names { scenarios.write_file(name, monday) }
    for command in ["report --cores 2", "accounts --cores 2", "timeline", "running --at 0"] {
      outcome = run_command("{command} {names.join(" ")}")
      if repeat is some(at) {
        expect outcome
          == CommandResult { exit_code: 2, stderr: "swamped: {names[at]} is named twice\n" }
      } else {
        expect (outcome.exit_code, outcome.stderr) == (0, "")
      }
    }
  })
}

test "a bad log exits with 1, and a bad request with 2" with scenarios {
  with_tool(() => {
    expect run_command("running --at 0", input: "{header}ann,60,1,x,1,php\n") == CommandResult {
      exit_code: 1,
      stderr: "swamped: standard input, line 2: cpu must be a number of seconds, from 0 to 100 years\n",
    }

    expect run_command("running --at 0", input: header)
      == CommandResult { exit_code: 1, stderr: "swamped: the log has no records\n" }
    expect run_command("running x --at 0")
      == CommandResult { exit_code: 2, stderr: "swamped: \"x\": no such file or folder\n" }
    expect run_command("running a.csv --at noon").exit_code == 2
    expect run_command("running a.csv --at 0 --tail 0s").exit_code == 2
  })
}

test "a fraction of a KiB is refused, and nothing is printed" with scenarios {
  with_tool(() => {
    text = "{header}ann,1799056920,30,3,1024,php\nbo,1799056980,30,3,1.5,php\n"
    scenarios.write_file("bad.csv", text)
    outcome = run_command("report bad.csv --cores 2")
    expect (outcome.exit_code, outcome.stdout) == (1, "")
    expect outcome.stderr.starts_with("swamped: bad.csv, line 3: memory_kb must be")
  })
}

test "a corrupt duration is refused, and doesn't use up the memory" with scenarios {
  with_tool(() => {
    corrupt = Record("ann", -new_year, 1_799_000_000 * second, second, 1, "php")
    outcome = run_command("timeline", log_of([corrupt]))
    expect outcome.exit_code == 1
    expect outcome.stderr.starts_with("swamped: the records span 1970-01-01 00:00:00 to 2027-")
  })
}

test "a command that's cut off inside a letter is shown, and stops nothing" with scenarios {
  with_tool(() => {
    scenarios.write_file("cut.csv", concat([
      "{header}cy,2027-01-04T10:01:00Z,9,9,1,r",
      [0xc3],
      "\n",
    ]))
    expect run_command("report a.csv cut.csv --cores 2").exit_code == 0
    expect run_command("running a.csv cut.csv --at 2027-01-04T10:00:55Z").stdout
      .ends_with("\ncy       2027-01-04 10:00:51      9s   1.00   1 KiB  r\u{fffd}\n")
  })
}

test "a reader that goes away ends the tool with 141" with scenarios {
  with_tool(() => {
    process = start_command("running a.csv --at 0")
    process.close_output()
    expect process.wait_for_exit(1m) == 141
  })
}

// The values are few, so that records often tie, and include the largest that are allowed.
table Name | text: Str {
  ann      | "ann"
  bo       | "bo"
  escape   | "\u{1b}[2J"
}

table Amount | time: Int     | memory: Int {
  nothing    | 0             | 0
  tiny       | 1             | 1
  some_of    | 700 * second  | 500_000
  lots       | 9000 * second | 1_099_511_627_776
}

type Minutes = Int where 0 <= it <= 600
data Extreme { name: Name, exit: Minutes, duration: Amount, cpu: Amount?, memory: Amount }

// It exits in the first hours of 1970.
fn Extreme.record(self) -> Record {
  start = @exit * minute - @duration.time - new_year
  cpu = @cpu?.time else (3_155_760_000 * second)
  Record(@name.text, start, @duration.time, cpu, @memory.memory, @name.text)
}

test "any valid log gets a report that's safe to show" (first: Extreme, rest: List<Extreme>)
    with scenarios {
  input = log_of(([first] + rest).map(extreme => extreme.record()))
  with_tool(() => {
    for command in [
      "report --cores 1 --memory 1G --processes 3",
      "report --cores 9223372036854775807 --memory 1K --step 1h --threshold 1",
      "accounts --cores 1 --memory 1K --processes 3",
      "accounts --cores 1 --memory 1K --processes 3 --exempt '{first.name.text}'",
      "running --at 3000",
    ] {
      expect not output_of(command, input).contains("\u{1b}")
    }
  })
}
