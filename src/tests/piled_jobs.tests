// A scheduled job that piles onto its own runs is reported, and is named only if it did extra work.
import server/scenarios
import /src/main { with_tool }
import /src/process { Resource }
import /src/server { Server }
import /src/span { Span, day, hour, minute, second }
import ./support/analysis { analyze, analyze_launches, machine }
import ./support/records { Record, first_days, mib, starts_every }
import ./support/simulation {
  Launch, cores, everyday, flood, half_day, job, light_traffic, traffic,
}
import ./support/week { output_for_week, stuck_job }

test "a job that piles up because its work grew is named" {
  grown = Span { from: 6 * hour, to: 6 * hour + 30 * minute }
  sync = job("sync", half_day, minute, 10 * second).map(launch => {
    if grown.has(launch.start) { Launch { ..launch, cpu: 5 * minute } } else { launch }
  })

  found = analyze_launches(everyday(half_day) + sync, half_day.to)
  expect found.blamed() == [["sync"]]
  expect found.piled() == [[("sync", minute)]]
  expect found.text().contains("sync: cron.sh every 1m, up to ")
}

test "a job that piles up because another account slowed it is a victim" {
  sync =
    job("sync", half_day, minute, 30 * second).map(launch => Launch { ..launch, memory: 300_000 })
  found = analyze_launches(everyday(half_day) + sync + flood("wiki", 6 * hour), half_day.to)
  expect found.blamed() == [["wiki"]]
  expect found.piled()[0].has(("sync", minute))
  expect found.suffered()[0].has("sync")
  expect found.text().contains("at once (not named as a cause)")
}

test "jobs that pile up in the buildup are listed, the deepest first" {
  runs = List.filled_by(6, i => 6 * hour + i * 5 * minute).flat_map(start => [
    Record("a", start, 400 * second, second, 1000, "shallow.sh"),
    Record("b", start, 700 * second, second, 1000, "deep.sh"),
  ])

  // Memory is half taken from 06:00, and runs out at 07:00.
  sorts = [
    Record("db", 6 * hour, 70 * minute, second, 2_000_000, "sort"),
    Record("db", 7 * hour, 10 * minute, second, 2_000_000, "sort"),
  ]

  expect analyze(simulation.run(everyday(half_day), half_day.to) + runs + sorts).piled()
    == [[("b", 5 * minute), ("a", 5 * minute)]]
}

test "a pile's last run counts among those that ran at once" with scenarios {
  with_tool(() => {
    printed = output_for_week(
      "report --cores 4 --memory 16G",
      stuck_job(16, 1024 * mib, is_spinning: false),
    )
    expect printed.contains("shop: sync every 1h, up to 16 at once")
    expect printed.contains("15 runs in a row overran from 2027-01-06 00:00:00, taking up to 16h\n")
  })
}

test "a nightly job that starts running every ten minutes is named for the pileup" {
  starts = List.filled_by(3, night => night * day + 2 * hour)
    + List.filled_by(30, i => 3 * day + 2 * hour + i * 10 * minute)
  runs = starts.map(start => Record("video", start, hour, hour, 1000, "encode"))

  found = analyze(simulation.run(light_traffic(first_days(5)), 5 * day) + runs)
  expect found.piled() == [[("video", 10 * minute)]]
  expect found.blamed() == [["video"]]
}

type HoursApart = Int where 3 <= it <= 24
type MinutesApart = Int where 2 <= it <= 45

// From 06:00 to 12:00 on the third day the job runs more often, and its runs pile up until then.
test "a job is named whenever it piles up by running several times as often as usual" (
  usually: HoursApart,
  now: MinutesApart,
  resource: Resource,
) {
  rush = Span { from: 54 * hour, to: 60 * hour }
  starts = starts_every(now * minute, rush)
  cpu = second * if resource is :cpu { 10 * 3600 * cores / starts.size } else { 1 }
  memory = if resource is :memory { 8_000_000 / starts.size } else { 1 }

  run = Record("mail", 0, cpu, cpu, memory, "job")
  added = starts.map(start => Record { ..run, start }.until(rush.to + hour))
  usual = starts_every(usually * hour, Span { from: 0, to: 90 * hour })
    .filter(start => not rush.has(start))
    .map(start => Record { ..run, start })
  blog = simulation.run(traffic("blog", first_days(4), 12, second, 1), 4 * day)

  server = Server {
    ..machine,
    processes: if resource is :processes { added.size / 2 } else { none },
  }

  // The load may dip when a usual run ends, which makes two episodes.
  expect Set.of(analyze(blog + usual + added, server).blamed()).keys() == [["mail"]]
}
