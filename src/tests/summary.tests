// `accounts` sums up the episodes, for everyone or for one customer.
import server/scenarios { CommandResult, run_command }
import /src/main { output_of, with_tool }
import /src/span { hour, minute, second }
import ./support/host { on_host, run_on_host }
import ./support/records { Record, log_of, mib, request }

test "accounts sums up the whole log" with scenarios {
  with_tool(() => {
    expect on_host("accounts") == """
      Incomplete: after 2027-01-03 23:35:09 (the last 17m), as running processes aren't recorded yet
      Episodes:   9
      Overloaded: 1:21:00, of which 0:09:05 is charged to nobody [INCOMPLETE]

      account  charged  named  routine  piled  suffered  slowed for      CPU
      backup   0:25:39      3        3      0         0     0:00:00  51m 30s
      photos   0:23:10      3        0      1         0     0:00:00    1h 3m
      shop     0:15:38      1        0      0         2     0:24:00   7m 10s
      video    0:07:28      1        0      0         0     0:00:00  19m 40s
      sync     0:00:00      0        0      0         0     0:00:00   5m 40s
      index    0:00:00      0        0      0         0     0:00:00   5m 30s
      blog     0:00:00      0        0      0         0     0:00:00      10s

      """
  })
}

test "accounts counts only the time within a period" with scenarios {
  with_tool(() => {
    expect on_host("accounts", "--from '2027-01-02 14:10:07' --to 2027-01-03") == """
      Period:     from 2027-01-02 14:10:07 until 2027-01-03 00:00:00
      Incomplete: after 2027-01-03 23:35:09 (the last 17m), as running processes aren't recorded yet
      Episodes:   2
      Overloaded: 0:20:53, of which 0:00:01 is charged to nobody

      account  charged  named  routine  piled  suffered  slowed for      CPU
      photos   0:13:24      2        0      1         0     0:00:00  42m 58s
      video    0:07:28      1        0      0         0     0:00:00  19m 40s
      blog     0:00:00      0        0      0         0     0:00:00       2s
      shop     0:00:00      0        0      0         2     0:20:53       2s

      """
  })
}

test "a period with no episodes has no table" with scenarios {
  with_tool(() => {
    expect on_host("accounts", "--from 2027-02-01 --to 2027-03-01") == """
      Period:     from 2027-02-01 00:00:00 until 2027-03-01 00:00:00 [INCOMPLETE]
      Incomplete: after 2027-01-03 23:35:09 (the last 17m), as running processes aren't recorded yet
      Episodes:   none
      Overloaded: 0:00:00, of which 0:00:00 is charged to nobody

      """
  })
}

test "accounts are sorted by their exact CPU time, and then by name" with scenarios {
  // All four show as "1m", and the log has no calm in which to judge them.
  cpus = [("d", minute), ("b", minute), ("c", minute + 1), ("a", minute)]
  input = log_of(cpus.map(((name, cpu)) => Record(name, 9 * minute, minute, cpu, 1)))
  with_tool(() => {
    lines = output_of("accounts --cores 1", input).lines()
    expect lines[7..].map(line => "{line[..1]}") == ["c", "a", "b", "d"]
  })
}

test "a contributor's summary lists its episodes" with scenarios {
  with_tool(() => {
    expect on_host("accounts", "--account photos") == """
      Incomplete: after 2027-01-03 23:35:09 (the last 17m), as running processes aren't recorded yet
      Episodes:   9
      Overloaded: 1:21:00, of which 0:09:05 is charged to nobody [INCOMPLETE]

      account  charged  named  routine  piled  suffered  slowed for    CPU
      photos   0:23:10      3        0      1         0     0:00:00  1h 3m

      episode  from                    time  incomplete  role   piled  charged  slower  commands
            4  2027-01-02 14:07:00  0:13:00  no          named  yes    0:13:00       -  resize.sh 85%, zip 6%, exif 4%
            5  2027-01-02 20:00:00  0:11:00  no          named  no     0:03:31       -  zip 100%
            9  2027-01-03 23:39:00  0:07:00  yes         named  no     0:06:39       -  resize.sh 100%

      """
  })
}

test "a customer's summary keeps to the period and to the long episodes" with scenarios {
  with_tool(() => {
    expect on_host("accounts", "--account shop --from 2027-01-02 --shortest 12m") == """
      Period:     from 2027-01-02 00:00:00 [INCOMPLETE]
      Incomplete: after 2027-01-03 23:35:09 (the last 17m), as running processes aren't recorded yet
      Episodes:   8 (6 too brief to show)
      Overloaded: 0:30:00, of which 0:01:22 is charged to nobody

      account  charged  named  routine  piled  suffered  slowed for    CPU
      shop     0:15:38      1        0      0         1     0:13:00  7m 3s

      episode  from                    time  incomplete  role      piled  charged  slower  commands
            4  2027-01-02 14:07:00  0:13:00  no          suffered  no     0:00:00    4.0x  -
            7  2027-01-03 09:00:00  0:17:00  no          named     no     0:15:38       -  import.php 76%, reindex.php 23%, php 1%

      """
  })
}

test "a customer's row is shown even if it's all zero" with scenarios {
  with_tool(() => {
    expect on_host("accounts", "--account wiki --to 2027-01-02T01:00:00+01:00") == """
      Period:     until 2027-01-02 00:00:00 [INCOMPLETE]
      Incomplete: after 2027-01-03 23:35:09 (the last 17m), as running processes aren't recorded yet
      Episodes:   1
      Overloaded: 0:09:00, of which 0:00:27 is charged to nobody

      account  charged  named  routine  piled  suffered  slowed for  CPU
      wiki     0:00:00      0        0      0         0     0:00:00   0s

      """
  })
}

test "a customer is told three of its equal commands by name, and a misspelled one is refused"
    with scenarios {
  blog = List.filled_by(72, i => request("blog", (10 * i + 7) * minute))
  backup = Record("backup", 6 * hour, 10 * minute, 8 * minute, 20 * mib, "tar")
  photos = ["zip", "exif", "resize", "curl"].map(command => {
    Record { ..backup, account: "photos", cpu: 165 * second, command }
  })

  input = log_of(blog + [backup] + photos)
  with_tool(() => {
    expect output_of("accounts --cores 2 --account photos --exempt backup", input) == """
      Log:        77 processes of 3 accounts, exiting from 2027-01-01 00:07:02 to 2027-01-01 11:57:02 UTC
      Server:     2 cores, memory not watched; overloaded at 90%
      Incomplete: after 2027-01-01 11:47:02 (the last 10m), as running processes aren't recorded yet
      Episodes:   1
      Overloaded: 0:10:00, of which 0:04:30 is charged to nobody

      account  charged  named  routine  piled  suffered  slowed for  CPU
      photos   0:05:30      1        0      0         0     0:00:00  11m

      episode  from                    time  incomplete  role   piled  charged  slower  commands
            1  2027-01-01 06:00:00  0:10:00  no          named  no     0:05:30       -  curl 25%, exif 25%, resize 25%

      """
    expect run_command("accounts --cores 2 --account fotos", input)
      == CommandResult { exit_code: 2, stderr: "swamped: the log has no account named fotos\n" }
  })
}

test "a customer that isn't in the log is refused" with scenarios {
  with_tool(() => {
    expect run_on_host("accounts", "--account cy")
      == CommandResult { exit_code: 2, stderr: "swamped: the log has no account named cy\n" }
  })
}

test "an episode in which two jobs only piled up counts once, and has no role" with scenarios {
  runs = ["feed", "mail"].flat_map(job => {
    List.filled_by(6, i => Record("cron", i * minute, 200 * second, 100 * second, 1, job))
  })

  with_tool(() => {
    expect output_of("accounts --cores 1 --account cron", log_of(runs)).ends_with("""
      account  charged  named  routine  piled  suffered  slowed for      CPU
      cron     0:00:00      0        0      1         0     0:00:00  19m 40s

      episode  from                    time  incomplete  role  piled  charged  slower  commands
            1  2027-01-01 00:00:00  0:08:00  yes         -     yes    0:00:00       -  -

      """)
  })
}
