// `accounts --exempt` charges an account nothing, and changes nobody else's charge.
import server/scenarios { CommandResult, run_command }
import /src/main { with_tool }
import ./support/host { host_log, on_host, run_on_host }

test "an exempt account is charged nothing, and is sorted by that" with scenarios {
  with_tool(() => {
    expect on_host("accounts", "--exempt backup") == """
      Incomplete: after 2027-01-03 23:35:09 (the last 17m), as running processes aren't recorded yet
      Episodes:   9
      Overloaded: 1:21:00, of which 0:34:44 is charged to nobody [INCOMPLETE]
      Exempt:     backup (0:25:39)

      account  charged  named  routine  piled  suffered  slowed for      CPU
      photos   0:23:10      3        0      1         0     0:00:00    1h 3m
      shop     0:15:38      1        0      0         2     0:24:00   7m 10s
      video    0:07:28      1        0      0         0     0:00:00  19m 40s
      backup   0:00:00      3        3      0         0     0:00:00  51m 30s
      sync     0:00:00      0        0      0         0     0:00:00   5m 40s
      index    0:00:00      0        0      0         0     0:00:00   5m 30s
      blog     0:00:00      0        0      0         0     0:00:00      10s

      """
  })
}

test "exempt accounts are listed once each, by name, even if nothing was waived" with scenarios {
  with_tool(() => {
    expect on_host("accounts", "--exempt wiki --exempt photos --exempt backup --exempt photos")
      == """
        Incomplete: after 2027-01-03 23:35:09 (the last 17m), as running processes aren't recorded yet
        Episodes:   9
        Overloaded: 1:21:00, of which 0:57:54 is charged to nobody [INCOMPLETE]
        Exempt:     backup (0:25:39), photos (0:23:10), wiki (0:00:00)

        account  charged  named  routine  piled  suffered  slowed for      CPU
        shop     0:15:38      1        0      0         2     0:24:00   7m 10s
        video    0:07:28      1        0      0         0     0:00:00  19m 40s
        photos   0:00:00      3        0      1         0     0:00:00    1h 3m
        backup   0:00:00      3        3      0         0     0:00:00  51m 30s
        sync     0:00:00      0        0      0         0     0:00:00   5m 40s
        index    0:00:00      0        0      0         0     0:00:00   5m 30s
        blog     0:00:00      0        0      0         0     0:00:00      10s

        """
  })
}

test "exempting one contributor leaves the other's share of a cut episode as it was"
    with scenarios {
  with_tool(() => {
    expect on_host("accounts", "--exempt video --from '2027-01-02 20:03:07' --to 2027-01-03") == """
      Period:     from 2027-01-02 20:03:07 until 2027-01-03 00:00:00
      Incomplete: after 2027-01-03 23:35:09 (the last 17m), as running processes aren't recorded yet
      Episodes:   1
      Overloaded: 0:07:53, of which 0:05:22 is charged to nobody
      Exempt:     video (0:05:21)

      account  charged  named  routine  piled  suffered  slowed for     CPU
      photos   0:02:31      1        0      0         0     0:00:00  6m 41s
      video    0:00:00      1        0      0         0     0:00:00  14m 5s
      blog     0:00:00      0        0      0         0     0:00:00      2s
      shop     0:00:00      0        0      0         1     0:07:53      0s

      """
  })
}

test "what's waived is counted only in the episodes that are long enough" with scenarios {
  with_tool(() => {
    expect on_host("accounts", "--exempt photos --shortest 12m") == """
      Incomplete: after 2027-01-03 23:35:09 (the last 17m), as running processes aren't recorded yet
      Episodes:   9 (7 too brief to show)
      Overloaded: 0:30:00, of which 0:14:22 is charged to nobody
      Exempt:     photos (0:13:00)

      account  charged  named  routine  piled  suffered  slowed for     CPU
      shop     0:15:38      1        0      0         1     0:13:00   7m 3s
      photos   0:00:00      1        0      1         0     0:00:00  41m 9s
      blog     0:00:00      0        0      0         0     0:00:00      2s

      """
  })
}

test "exempt accounts are listed for a period with no episodes" with scenarios {
  with_tool(() => {
    expect on_host("accounts", "--exempt backup --from 2027-02-01 --to 2027-03-01") == """
      Period:     from 2027-02-01 00:00:00 until 2027-03-01 00:00:00 [INCOMPLETE]
      Incomplete: after 2027-01-03 23:35:09 (the last 17m), as running processes aren't recorded yet
      Episodes:   none
      Overloaded: 0:00:00, of which 0:00:00 is charged to nobody
      Exempt:     backup (0:00:00)

      """
  })
}

test "an exempt account's episodes are listed, and each is charged nothing" with scenarios {
  with_tool(() => {
    expect on_host("accounts", "--exempt backup --account backup") == """
      Incomplete: after 2027-01-03 23:35:09 (the last 17m), as running processes aren't recorded yet
      Episodes:   9
      Overloaded: 1:21:00, of which 0:34:44 is charged to nobody [INCOMPLETE]
      Exempt:     backup (0:25:39)

      account  charged  named  routine  piled  suffered  slowed for      CPU
      backup   0:00:00      3        3      0         0     0:00:00  51m 30s

      episode  from                    time  incomplete  role     piled  charged  slower  commands
            1  2027-01-01 03:00:00  0:09:00  no          routine  no     0:00:00       -  gzip 51%, mysqldump 49%
            2  2027-01-02 03:00:00  0:09:00  no          routine  no     0:00:00       -  gzip 51%, mysqldump 49%
            6  2027-01-03 03:00:00  0:09:00  no          routine  no     0:00:00       -  gzip 51%, mysqldump 49%

      """
  })
}

test "a customer isn't told which other accounts are exempt" with scenarios {
  with_tool(() => {
    expect on_host("accounts", "--account photos --exempt backup --exempt video")
      == on_host("accounts", "--account photos").replace("which 0:09:05", "which 0:42:12")
    expect on_host("accounts", "--account backup --exempt backup --exempt video")
      == on_host("accounts", "--account backup --exempt backup")
        .replace("which 0:34:44", "which 0:42:12")
  })
}

test "an exempt name that isn't in the log is refused, whoever is shown" with scenarios {
  name = each("bakcup", "Backup", "backup,photos")
  customer = each("", "--account shop")
  with_tool(() => {
    expect run_on_host("accounts", "--exempt backup --exempt {name} {customer}")
      == CommandResult { exit_code: 2, stderr: "swamped: the log has no account named {name}\n" }
  })
}

test "only accounts takes --exempt" with scenarios {
  command = each("report --cores 2 --memory 4G", "timeline", "running --at 2027-01-02")
  with_tool(() => {
    outcome = run_command("{command} --exempt backup", host_log)
    expect (outcome.exit_code, outcome.stdout) == (2, "")
    expect outcome.stderr.contains("--exempt")
  })
}
