// `--from` and `--to` pick among the episodes of the whole log.
import server/scenarios
import /src/main { output_of, with_tool }
import /src/span { hour, minute, second }
import ./support/host { on_host, run_on_host }
import ./support/records { first_days, log_of, request, starts_every }
import ./support/week { two_core_flood }

test "a period keeps the episodes that overlap it, with their numbers" with scenarios {
  with_tool(() => {
    expect on_host("report", "--from '2027-01-02 14:20:00' --to 1798920001") == """
      Period:     from 2027-01-02 14:20:00 until 2027-01-02 20:00:01
      Incomplete: after 2027-01-03 23:35:09 (the last 17m), as running processes aren't recorded yet
      Episodes:   1

      Episode 5: 2027-01-02 20:00:00 to 2027-01-02 20:11:00 (11m)
        Peak: 133% of CPU, 19% of memory

        Timeline
                    from       CPU  memory  running  launches/min  CPU (# is the contributors')
          before    19:55:00    0%      0%      0.0           0.0
          overload  20:00:00  132%     19%      3.0           3.0  ##############################
                    20:01:00  132%     19%      3.1           0.5  ##############################
                    20:03:00  132%     19%      3.0           0.0  ##############################
                    20:05:00  133%     19%      3.0           0.5  ##############################
                    20:07:00  132%     19%      3.0           0.0  ##############################
                    20:09:00  132%     19%      3.0           0.0  ##############################

        Likely contributors
          video: its extra load took 89% of CPU
            launched  2 processes, 19m 40s of CPU, 586 MiB, at 2027-01-02 20:00:00
            usually   0 processes, 0s of CPU, 0 KiB
          photos: its extra load took 42% of CPU
            launched  1 process, 9m 20s of CPU, 195 MiB, at 2027-01-02 20:00:00
            usually   0 processes, 0s of CPU, 0 KiB

        Accounts that suffered
          account  processes  median time  usually  slower
          shop             1           8s       2s    4.0x

      """
  })
}

test "a period leaves out its end, a fraction of a second and the buildups" with scenarios {
  with_tool(() => {
    to = each("'2027-01-02 14:07:00'", "'2027-01-02 14:07:00.9'")
    expect on_host("report", "--from '2027-01-02 14:00:00' --to {to}")
      .ends_with("Episodes:   none\n")
  })
}

test "an episode that a period cuts is described whole, and isn't too brief" with scenarios {
  with_tool(() => {
    fourth = on_host("report").split_text("\nEpisode ").list()[4]
    expect on_host("report", "--from '2027-01-02 14:19:59' --to 2027-01-03 --shortest 13m")
      .ends_with("Episodes:   2 (1 too brief to show)\n\nEpisode {fourth}")
  })
}

fn between(from: Str, to: Str) -> Text { "--from '2027-01-01 {from}' --to '2027-01-01 {to}'" }

test "a period is marked if it's open, or reaches an end of the log or a hole" with scenarios {
  // The log starts at 00:30, has a hole from 04:00 to 08:00, and ends at 10:00.
  exits = [30, 120, 240, 480, 600].map(minutes => minutes * minute)
  input = log_of(exits.map(exit => request("shop", exit - 2 * second, 40_000)))
  (options, line) = each(
    ("--from 2027-01-01", "from 2027-01-01 00:00:00 [INCOMPLETE]"),
    ("--to '2027-01-01 02:00:00'", "until 2027-01-01 02:00:00 [INCOMPLETE]"),
    (between("00:29:59", "03:55:00"), "00:29:59 until 2027-01-01 03:55:00 [INCOMPLETE]"),
    (between("00:30:00", "03:55:00"), "00:30:00 until 2027-01-01 03:55:00"),
    (between("00:30:00", "03:55:01"), "00:30:00 until 2027-01-01 03:55:01 [INCOMPLETE]"),
    (between("07:59:59", "09:55:00"), "07:59:59 until 2027-01-01 09:55:00 [INCOMPLETE]"),
    (between("08:00:00", "09:55:00"), "08:00:00 until 2027-01-01 09:55:00"),
    (between("08:00:00", "09:55:01"), "08:00:00 until 2027-01-01 09:55:01 [INCOMPLETE]"),
  )
  with_tool(() => {
    printed = output_of("report --cores 2 {options}", input).lines()[2]
    expect printed.starts_with("Period:     ") and printed.ends_with(line)
  })
}

test "a period that reaches a hole's tail is marked, though its overloaded time isn't"
    with scenarios {
  starts = starts_every(10 * minute, first_days(1)).filter(from => from / hour is not 12..=15)
  blog = starts.map(from => request("blog", from + 7 * minute))
  input = log_of(blog + two_core_flood("video", 6 * hour))
  with_tool(() => {
    expect output_of("accounts --cores 2 {between("06:05:00", "11:47:03")}", input) == """
      Log:        122 processes of 2 accounts, exiting from 2027-01-01 00:07:02 to 2027-01-01 23:57:02 UTC
      Server:     2 cores, memory not watched; overloaded at 90%
      Period:     from 2027-01-01 06:05:00 until 2027-01-01 11:47:03 [INCOMPLETE]
      Incomplete: after 2027-01-01 23:47:02 (the last 10m), as running processes aren't recorded yet
      Incomplete: 2027-01-01 11:47:02 to 2027-01-01 16:07:02, as nothing exited for 4h 10m
      Episodes:   1
      Overloaded: 0:05:00, of which 0:00:24 is charged to nobody

      account  charged  named  routine  piled  suffered  slowed for     CPU
      video    0:04:36      1        0      0         0     0:00:00  9m 12s
      blog     0:00:00      0        0      0         0     0:00:00      1s

      """
  })
}

test "a bad or empty period is refused, by the option's name" with scenarios {
  (options, problem) = each(
    ("--from noon", "--from must be a time"),
    ("--from 0 --to 2027-02-30", "--to must be a time"),
    ("--from 2027-01-02 --to '2027-01-02 00:00:00'", "--from must be before --to"),
    ("--from 2027-01-03 --to 2027-01-02", "--from must be before --to"),
    ("--from 5.1 --to 5.9", "--from must be before --to"),
  )
  with_tool(() => {
    outcome = run_on_host(each("report", "accounts"), options)
    expect (outcome.exit_code, outcome.stdout) == (2, "")
    expect outcome.stderr.starts_with("swamped: {problem}")
  })
}
