// Each command marks the time that's near an end of the log, or a hole in it.
import server/scenarios
import /src/coverage { Coverage }
import /src/episode { Episode, find_all }
import /src/main { output_of, with_tool }
import /src/show
import /src/span { Span, day, hour, minute, second }
import /src/timeline
import ./support/analysis { analyze_launches, machine }
import ./support/records { Record, first_days, log_of, mib, new_year, request, starts_every }
import ./support/simulation { Launch, everyday, flood, half_day, traffic }

fn incomplete_column(csv: Str) -> List<Text> {
  csv.lines()[1..].map(line => "{line.cut_last(',').1 else ""}")
}

test "a moment near the log's end is marked" with scenarios {
  with_tool(() => {
    expect output_of("running a.csv b.csv --at 2027-01-04T10:05:00Z")
      == "0 processes running at 2027-01-04 10:05:00 UTC [INCOMPLETE]\n"
    expect output_of("running a.csv b.csv --at 2027-01-04T10:05:00Z --tail 1m")
      == "0 processes running at 2027-01-04 10:05:00 UTC\n"
  })
}

test "one account's timeline is marked by the ends of the whole log" with scenarios {
  with_tool(() => {
    expect incomplete_column(output_of("timeline a.csv b.csv --account bo")) == ["no", "no", "yes"]
  })
}

test "an episode is marked only if it's near the log's end" with scenarios {
  with_tool(() => {
    title = "Episode 1: 2027-01-04 10:02:00 to 2027-01-04 10:04:00 (2m)"
    peak = "  Peak: 43% of CPU, 100% of memory\n"
    command = "report a.csv b.csv --cores 2 --memory 2G"
    expect output_of(command).contains("{title} [INCOMPLETE]\n{peak}")
    expect output_of("{command} --tail 4m").contains("{title}\n{peak}")
  })
}

test "an overload that runs into the log's end is marked" {
  launches = everyday(half_day)
    + traffic("wiki", Span { from: 11 * hour, to: 12 * hour }, 540, 25 * second, 5)
  found = analyze_launches(launches, half_day.to)
  expect found.episodes.last()?.is_incomplete == true
  expect found.text().contains("[INCOMPLETE]")
}

test "an episode before the first exit is marked, and has no calm to be judged by" with scenarios {
  workers = Record("ann", 3 * day + 10 * hour, 2 * minute, 12 * second, mib, "worker").times(3)
  with_tool(() => {
    expect output_of("report --cores 2 --processes 4 --threshold 75", log_of(workers)) == """
      Log:        3 processes of 1 account, exiting from 2027-01-04 10:02:00 to 2027-01-04 10:02:00 UTC
      Server:     2 cores, memory not watched, 4 processes; overloaded at 75%
      Incomplete: after 2027-01-04 09:57:00 (the last 5m), as running processes aren't recorded yet
      Episodes:   1

      Episode 1: 2027-01-04 10:00:00 to 2027-01-04 10:02:00 (2m) [INCOMPLETE]
        Peak: 15% of CPU, 75% of the process limit
        It's near an end of the log, so processes may be missing, even those of its cause.

        Timeline
                    from      CPU  limit  running  launches/min  limit
          overload  10:00:00  15%    75%      3.0           3.0  =======================
                    10:01:00  15%    75%      3.0           0.0  =======================

        Likely contributors
          Unknown. The log has no calm period to compare with.

        Accounts that suffered
          None found.

      """
  })
}

test "a missing day is reported as a hole, and the episode before it is marked" with scenarios {
  with_tool(() => {
    starts = starts_every(10 * minute, first_days(3)).filter(from => from / day != 1)
    site = starts.map(from => request("shop", from + 5 * minute, 40_000))
    videos = Record("video", day - 21 * minute, 20 * minute, 19 * minute, 100_000).times(2)
    printed = output_of("report --cores 2", log_of(site + videos))
    expect printed.contains("""
      Incomplete: after 2027-01-03 23:35:02 (the last 20m), as running processes aren't recorded yet
      Incomplete: 2027-01-01 23:39:00 to 2027-01-03 00:05:02, as nothing exited for 1d
      Episodes:   1

      Episode 1: 2027-01-01 23:39:00 to 2027-01-01 23:59:00 (20m) [INCOMPLETE]
        Peak: 96% of CPU
        It's near a hole in the log, so processes may be missing, even those of its cause.

      """)
    expect printed.contains("video: its extra load took 95% of CPU\n")
  })
}

test "three hours between exits aren't a hole, and a second more is" with scenarios {
  with_tool(() => {
    exits = [1800, 12_600, 14_580, 25_381, 34_200].map(seconds => seconds * second)
    input = log_of(exits.map(exit => request("shop", exit - 2 * second, 40_000)))
    expect incomplete_column(output_of("timeline --step 1h", input))
      == ["yes", "no", "no", "yes", "yes", "yes", "yes", "yes", "no", "yes"]
  })
}

// The job's only other run is just before a day that's missing, and the flood is too.
test "a hole changes the marks, and not who is named" {
  requests =
    [0, 2].flat_map(days => traffic("blog", first_days(1).shifted(days * day), 60, second, days))
  backups =
    [0, 2].map(days => Launch { account: "blog", start: days * day + 22 * hour, cpu: 20 * minute })
  floods = flood("wiki", 23 * hour) + flood("wiki", 2 * day + 22 * hour)
  accounts = analyze_launches(requests + backups + floods, 3 * day).log.accounts
  load = timeline.rebuild(accounts, minute)
  covered =
    coverage.measure(accounts, each(5 * minute, hour, 4 * hour)) else panic("it has records")
  marked = find_all(accounts, load, covered, machine)
  Coverage { first_exit, last_exit, tail, .. } = covered
  plain = find_all(accounts, load, Coverage { first_exit, last_exit, tail }, machine)
  expect marked[0].is_incomplete == (covered.tail >= hour) and not plain[0].is_incomplete
  expect marked.map(found => Episode { ..found, is_incomplete: found.is_near_an_end }) == plain
  expect plain.all(found => found.contributors.size == 1)
}

// Times are in half hours, so that exits often tie or are exactly three hours apart.
const half_hour = 30 * minute
type HalfHours = Int where 1 <= it <= 40
type TailHalves = Int where 1 <= it <= 9

fn date_at(half_hours: Int) -> Text { show.date_and_clock(new_year + half_hours * half_hour) }

// Each process keeps the one core busy for the half hour before its exit.
test "each command marks just the periods that reach an end of the log or a hole" (
  first: HalfHours,
  rest: List<HalfHours>,
  tail: TailHalves,
  moment: HalfHours,
) with scenarios {
  others = rest.first_items(7)
  input = log_of(([("ann", first)] + others.map(exit => ("bo", exit))).map(((name, exit)) => {
    Record(name, (exit - 1) * half_hour, half_hour, half_hour, 1)
  }))

  exits = ([first] + others).sorted()
  holes = List
    .filled_by(exits.size - 1, at => (exits[at], exits[at + 1]))
    .filter(((from, to)) => to - from > 6)

  // What each half hour of the log is near.
  near_end = List.filled_by(41, at => at < exits[0] or at >= exits[exits.size - 1] - tail)
  marked =
    List.filled_by(41, at => near_end[at] or holes.any(((from, to)) => from - tail <= at < to))
  words: List<Text> = marked.map(is_marked => if is_marked { "yes" } else { "no" })

  options = "--step 30m --tail {tail * 30}m"
  with_tool(() => {
    expect incomplete_column(output_of("timeline {options}", input))
      == words[exits[0] - 1..exits[exits.size - 1]]
    expect incomplete_column(output_of("timeline {options} --account ann", input))
      == [words[first - 1]]
    running = output_of("running {options} --at {(new_year + moment * half_hour) / second}", input)
    expect running.contains("[INCOMPLETE]") == marked[moment]

    parts = output_of("report {options} --cores 1", input).split_text("\nEpisode ").list()
    expect parts[0].lines()[3..].first_items(holes.size).map(line => "{line.cut_text(" for ").0}")
      == holes.map(
        ((from, to)) => "Incomplete: {date_at(from - tail)} to {date_at(to)}, as nothing exited"
      )
    expect parts[0].count("Incomplete:") == 1 + holes.size

    busy = Set.of(exits).keys().map(exit => exit - 1)
    for part in parts[1..] {
      start = busy.first_where(at => part.contains(": {date_at(at)} to "))
        else panic("it starts with a process")
      var end = start
      while busy.has(end) { end += 1 }
      is_marked = marked[start..end].has(true)
      is_near_end = near_end[start..end].has(true)
      expect part.contains("[INCOMPLETE]") == is_marked
      expect part.contains("It's near an end of the log") == is_near_end
      expect part.contains("It's near a hole in the log") == (is_marked and not is_near_end)
    }
  })
}
