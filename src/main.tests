// These tests run the real main on a simulated machine.
import server/scenarios { CommandResult, run_command, start_command }

const header = "account,exit,duration,cpu,memory_kb,command\n"

const monday = """
  {header}ann,2027-01-04T10:00:00Z,30,3,1024,php
  bo,2027-01-04T10:04:00Z,150,120,2097152,convert
  ann,2027-01-04T10:02:30Z,60,6,4096,php

  """

const later = "{header}ann,2027-01-04T10:08:00Z,30,3,1024,php\n"

fn with_tool(scene: fn()) {
  scenarios.run(main, autostart: false, files: [("a.csv", monday), ("b.csv", later)], scene)
}

test "running lists a moment's processes, from several files" with scenarios {
  with_tool(() => {
    expect run_command("running a.csv b.csv --at 2027-01-04T10:02:00Z") == CommandResult {
      stdout: """
        2 processes running at 2027-01-04 10:02:00 UTC
        account  started              lasted  cores   memory  command
        ann      2027-01-04 10:01:30      1m   0.10    4 MiB  php
        bo       2027-01-04 10:01:30  2m 30s   0.80  2.0 GiB  convert

        """,
    }
  })
}

test "a moment near the log's end is marked" with scenarios {
  with_tool(() => {
    expect run_command("running a.csv b.csv --at 2027-01-04T10:05:00Z").stdout
      == "0 processes running at 2027-01-04 10:05:00 UTC [INCOMPLETE]\n"
    expect run_command("running a.csv b.csv --at 2027-01-04T10:05:00Z --tail 1m").stdout
      == "0 processes running at 2027-01-04 10:05:00 UTC\n"
  })
}

test "a bad log exits with 1, and a bad request with 2" with scenarios {
  with_tool(() => {
    expect run_command("running --at 0", input: "{header}ann,60,1,x,1,php\n") == CommandResult {
      exit_code: 1,
      stderr: "swamped: standard input, line 2: cpu must be a number of seconds, from 0 to 100 years\n",
    }

    expect run_command("running --at 0", input: header)
      == CommandResult { exit_code: 1, stderr: "swamped: the log has no records\n" }
    expect run_command("running x --at 0")
      == CommandResult { exit_code: 2, stderr: "swamped: \"x\": no such file or folder\n" }
    expect run_command("running a.csv --at noon").exit_code == 2
    expect run_command("running a.csv --at 0 --tail 0s").exit_code == 2
  })
}

test "a reader that goes away ends the tool with 141" with scenarios {
  with_tool(() => {
    process = start_command("running a.csv --at 0")
    process.close_output()
    expect process.wait_for_exit(1m) == 141
  })
}
