// These tests put whole simulated days through the analysis.
import ./log { Builder, ProcessLog }
import ./report
import ./tests/support/records as made_up
import ./tests/support/simulation { Launch, cores, everyday, flood, half_day, job, traffic }
import ./span { Span, day, hour, minute, second }

const machine = Server { cores, memory: 4_000_000 }

// The logs in this file start in 1970.
fn log_of(launches: [Launch], end: Int) -> Text {
  made_up.log_of(simulation.run(launches, end).map(finished => {
    made_up.Record { ..finished, start: finished.start - made_up.new_year }
  }))
}

data Findings { log: ProcessLog, episodes: List<Episode> }

fn analyze(text: Str, server: Server = machine) -> Findings {
  var builder = Builder.new()
  builder.add_file(add => for line in text.lines() { add(line) })
  records = builder.finish()
  covered = coverage.measure(records.accounts, none) else panic("it has records")
  load = timeline.rebuild(records.accounts, minute)
  Findings { episodes: find_all(records.accounts, load, covered, server), log: records }
}

fn Findings.text(self) -> Text {
  @episodes.map(episode => report.describe(@log, episode, 1)).join("")
}

test "an overload that runs into the log's end is marked" {
  launches = everyday(half_day)
    + traffic("wiki", Span { from: 11 * hour, to: 12 * hour }, 540, 25 * second, 5)
  found = analyze(log_of(launches, half_day.to))
  expect found.episodes.last()?.is_incomplete == true
  expect found.text().contains("[INCOMPLETE]")
}

// The job's only other run is just before a day that's missing, and the flood is too.
test "a hole changes the marks, and not who is named" {
  requests = [0, 2].flat_map(
    days => traffic("blog", Span { from: 0, to: day }.shifted(days * day), 60, second, days)
  )
  backups =
    [0, 2].map(days => Launch { account: "blog", start: days * day + 22 * hour, cpu: 20 * minute })
  floods = flood("wiki", 23 * hour) + flood("wiki", 2 * day + 22 * hour)
  accounts = analyze(log_of(requests + backups + floods, 3 * day)).log.accounts
  load = timeline.rebuild(accounts, minute)
  covered =
    coverage.measure(accounts, each(5 * minute, hour, 4 * hour)) else panic("it has records")
  marked = find_all(accounts, load, covered, machine)
  Coverage { first_exit, last_exit, tail, .. } = covered
  plain = find_all(accounts, load, Coverage { first_exit, last_exit, tail }, machine)
  expect marked[0].is_incomplete == (covered.tail >= hour) and not plain[0].is_incomplete
  expect marked.map(found => Episode { ..found, is_incomplete: found.is_near_an_end }) == plain
  expect plain.all(found => found.contributors.size == 1)
}
