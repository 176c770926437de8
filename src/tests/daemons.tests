// A daemon is never held against its account, and doesn't hide what else the account does.
import server/scenarios
import /src/main { output_of, with_tool }
import /src/span { Span, day, hour, minute, second }
import ./support/analysis { analyze }
import ./support/memory { busy_site, holding }
import ./support/records { Record, log_of, mib, new_year, request }
import ./support/simulation { everyday, flood, half_day }
import ./support/week { all_week, analyze_week, burst, load_at, output_for_week, two_core_flood }

// It's days old at the overload, and may be from before the log or have been restarted.
data Daemon { age: DaemonHours, percent: DaemonPercent, restarted_ago: RestartHours? }
type DaemonHours = Int where 48 <= it <= 300
type DaemonPercent = Int where 6 <= it <= 20
type RestartHours = Int where 2 <= it <= 23
type LateHour = Int where 72 <= it <= 189

// It takes the same percentage of the CPU and of the memory, until soon after `now`.
fn Daemon.records(self, now: Int) -> List<Record> {
  launch = now - @age * hour
  end = now + 2 * hour
  lives = match @restarted_ago {
    some(hours) => [(launch, now - hours * hour - 5 * second), (now - hours * hour, end)].list()
    none => [(launch, end)].list()
  }

  lives.map(((start, exit)) => Record {
    ..load_at(start, exit - start, @percent),
    memory: 40 * @percent * mib,
    command: "worker",
  })
}

type Upset = hang | own_flood | own_import | others_flood

test "steady daemons add nothing to what their site is named for" (
  first: Daemon,
  other: Daemon?,
  at: LateHour,
  upset: Upset,
  has_commands: Bool,
) {
  now = at * hour
  var records = first.records(now) + (other?.records(now) else [])

  // A launch at this time on another day may make its work usual now, however long it lasted.
  is_usual_time = records.any(record => (now - record.start + 3 * hour) % day <= 6 * hour)
  records.append(all_week(5 * minute, start => {
    usual = request("shop", start, 300 * mib)
    is_hung = upset is :hang and now <= start < now + hour
    if is_hung { usual.until(now + hour) } else { usual }
  }))

  records.append(match upset {
    :hang => []
    :own_flood => [burst("shop", now, 92)]
    :own_import => [Record { ..burst("shop", now, 0), memory: 3560 * mib }]
    :others_flood => [burst("video", now, 92)]
  })

  found = analyze_week(records, has_commands)
  match upset {
    :hang => expect (found.blamed(), found.suffered()) == ([[]], [["shop"]])
    :own_flood => if not is_usual_time { expect found.named() == [[("shop", 92)]] }
    :own_import => expect found.blamed() == [["shop"]]
    :others_flood => expect found.named() == [[("video", 92)]]
  }

  launched = found.episodes[0].contributors.flat_map(named => named.contribution.launched())
  expect launched.all(process => process.duration <= 10 * minute)
}

test "a site suffers when its requests hang beside its daemon" with scenarios {
  hang = Span { from: 3 * day + 12 * hour, to: 3 * day + 13 * hour }
  redis = Record("shop", 6 * hour, 7 * day, minute, 2048 * mib, "redis")
  requests = all_week(5 * minute, start => {
    usual = request("shop", start, 200 * mib)
    if hang.has(start) { usual.until(hang.to) } else { usual }
  })

  with_tool(() => {
    expect output_for_week("accounts --cores 2 --memory 4G", [redis] + requests).ends_with("""
      Overloaded: 0:20:00, of which 0:20:00 is charged to nobody

      account  charged  named  routine  piled  suffered  slowed for   CPU
      shop     0:00:00      0        0      1         1     0:20:00  8.2s
      blog     0:00:00      0        0      0         0     0:00:00    2s

      """)
  })
}

test "a steady worker is no part of any flood, even late in the log" with scenarios {
  records = [Record("shop", 6 * hour, 180 * hour, 72 * hour, 100 * mib, "worker")]
    + two_core_flood("video", 3 * day + 12 * hour)
    + two_core_flood("shop", 7 * day + 7 * hour)
    + two_core_flood("video", 7 * day + 16 * hour)
  with_tool(() => {
    expect output_for_week("accounts --cores 2", records).ends_with("""
      Overloaded: 0:30:00, of which 0:02:24 is charged to nobody [INCOMPLETE]

      account  charged  named  routine  piled  suffered  slowed for      CPU
      video    0:18:24      2        0      0         0     0:00:00  36m 48s
      shop     0:09:12      1        0      0         0     0:00:00  30m 24s
      blog     0:00:00      0        0      0         0     0:00:00       3s

      """)
    expect output_for_week("report --cores 2", records).contains("""
      shop: its extra load took 92% of CPU
            launched  2 processes, 18m 24s of CPU, 40 MiB, at 2027-01-08 07:00:00

      """)
  })
}

// The daemon is restarted during one overload, and is still running in another on the next day.
fn blamed_beside_daemon(second_overload: [Record]) -> List<List<Text>> {
  filler = holding("db", hour, 20 * minute, 4_000_000)
  daemon = holding("shop", 70 * minute, 33 * hour, 2_000_000)
  analyze(busy_site(hours: 36) + [filler, daemon] + second_overload).blamed()
}

test "an outsized daemon isn't named for a load that it has had all day" {
  expect blamed_beside_daemon([holding("db", 30 * hour, 20 * minute, 2_000_000)])[1] == ["db"]
}

type Hung = Int where 8 <= it <= 40

test "an outsized daemon doesn't get its site named when the site's requests hang" (hung: Hung) {
  requests =
    List.filled_by(hung, i => holding("shop", 30 * hour + i * minute, hour - i * minute, 256 * mib))
  expect blamed_beside_daemon(requests)[1..] == [[]]
}

test "a new outsized process is named beside an outsized daemon" {
  new_process = holding("shop", 30 * hour, 20 * minute, 2_000_000)
  expect blamed_beside_daemon([new_process])[1..] == [["shop"]]
}

test "a busy daemon that spans most of the log leaves a baseline to judge by" {
  daemon = Record("db", 1000 * second, 700 * minute, 70 * minute, 1000, "mysqld")
  others = simulation.run(everyday(half_day) + flood("wiki", 6 * hour), half_day.to)
  found = analyze(others + [daemon])
  expect found.blamed() == [["wiki"]]
  expect found.episodes[0].is_incomplete
}

test "the largest daemon that a record can hold may be restarted" with scenarios {
  // It starts in 1970, and runs for 95 years.
  first = Record("ann", -new_year, 3_000_000_000 * second, second, 1 << 40, "db")
  restart = first.start + first.duration
  daemons = [
    first,
    Record { ..first, start: restart },
    Record { ..first, account: "bo", start: restart + 20_000 * second }.until(
      restart + first.duration
    ),
  ]

  exits = [
    ("bo", first.start),
    ("ann", first.start + 100 * second),
    ("ann", restart + 150 * minute),
    ("ann", restart + 25 * hour),
  ]

  quick = exits.map(((name, exit)) => Record(name, exit - second, second, second, 1, "sh"))
  with_tool(() => {
    _ = output_of("report --cores 1 --memory 2000000G --step 1h --tail 1m", log_of(quick + daemons))
  })
}
