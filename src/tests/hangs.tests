// An account isn't named because its processes hang, unless it also launched more.
import server/scenarios
import /src/main { output_of, with_tool }
import /src/span { Span, day, hour, minute, second }
import ./support/analysis { analyze }
import ./support/memory { busy_site, holding }
import ./support/printed { verdicts_in }
import ./support/records { Record, first_days, log_of, starts_every }
import ./support/simulation { everyday, half_day, light_traffic, traffic }

// A job's runs take ten seconds, but those that start during the hang last until it ends.
fn fetches(starts: [Int], hang: Span, memory: Int) -> List<Record> {
  starts.map(start => {
    run = Record("mail", start, 10 * second, 2 * second, memory, "fetch.sh")
    if hang.has(start) { run.until(hang.to) } else { run }
  })
}

test "a job that hangs until memory runs out is reported, and not blamed" {
  runs = fetches(starts_every(5 * minute, half_day), Span { from: 5 * hour, to: 7 * hour }, 300_000)
  found = analyze(simulation.run(everyday(half_day), half_day.to) + runs)
  expect found.blamed() == [[]]
  expect found.piled() == [[("mail", 5 * minute)]]
  expect found.suffered() == [["mail"]]
}

test "a job that hangs from the log's start is reported, and not blamed" {
  hang = Span { from: 5 * minute, to: 11 * hour + 40 * minute }
  runs = fetches(starts_every(50 * minute, hang), hang, 280_000)
  found = analyze(simulation.run(everyday(half_day), half_day.to) + runs)
  expect found.blamed() == [[]]
  expect found.piled() == [[("mail", 50 * minute)]]
}

type Period = Int where 1 <= it <= 120
type Tens = Int where 0 <= it <= 72

fn expect_hang_spared(minutes: Period, from: Tens, length: Tens) {
  hang = Span { from: from * 10 * minute, to: min(from + length, 72) * 10 * minute }
  starts = starts_every(minutes * minute, Span { ..half_day, to: half_day.to - 10 * second })
  runs = fetches(starts, hang, 4_000_000 / max(hang.length() / (minutes * minute), 1))
  expect analyze(simulation.run(light_traffic(half_day), half_day.to) + runs).blamed().join([])
    == []
}

// The hang is what overloads the server, so it also changes which windows are calm.
test "a job is never blamed, whenever it hangs and for however long" (
  minutes: Period,
  from: Tens,
  length: Tens,
) {
  expect_hang_spared(minutes, from, length)
}

test "a job that hangs isn't blamed though the hang leaves few of its launches in calm windows" {
  (minutes, length) = each((93, 65), (119, 59), (119, 71))
  expect_hang_spared(minutes, 0, length)
}

// The job's runs hang until `hang` ends, and then hold all of the memory. The account also serves
// small requests, which are most of its processes.
fn blamed_for_hang(starts: [Int], hang: Span, end: Int, others: [Record] = []) -> List<Text> {
  requests = simulation.run(traffic("mail", Span { from: 0, to: end }, 12, second, 1), end)
  runs = fetches(starts, hang, 4_000_000 / max(starts.count(start => hang.has(start)), 2))
  analyze(requests + runs + others).blamed().join([])
}

test "a job that hangs isn't blamed though its account's other processes are smaller" {
  starts = starts_every(each(50, 70, 300) * minute, first_days(1))
  expect blamed_for_hang(starts, Span { from: 8 * hour, to: 16 * hour }, day) == []
}

type AnyPeriod = Int where 1 <= it <= 360
type Days = Int where 1 <= it <= 3
type Hour = Int where 0 <= it <= 24

test "a job with any period is never blamed for hanging, whatever else its account runs" (
  minutes: AnyPeriod,
  days: Days,
  ends: (Hour, Hour),
) {
  end = days * day
  hang = Span { from: min(ends.0, ends.1) * days * hour, to: max(ends.0, ends.1) * days * hour }
  starts = starts_every(minutes * minute, Span { from: 5 * minute, to: end - minute })
  expect blamed_for_hang(starts, hang, end) == []
}

test "a job that hangs from the log's start is spared, however few or many its runs are" {
  starts = starts_every(each(9, 359) * minute, Span { from: 5 * minute, to: day - minute })
  expect blamed_for_hang(starts, Span { from: 0, to: 18 * hour }, day) == []
}

test "a job that has kept its beat for only three hours is spared, and a newer one isn't" {
  hang = Span { from: 15 * hour, to: 21 * hour }
  runs_before = each(0, 2, 5)
  starts = starts_every(50 * minute, Span { ..hang, from: hang.from - runs_before * 50 * minute })
  expect blamed_for_hang(starts, hang, day) == if runs_before == 5 { [] } else { ["mail"] }
}

test "a second run is blamed though it starts with the one that's on the beat" {
  hang = Span { from: 8 * hour, to: 16 * hour }
  usual = starts_every(70 * minute, first_days(1))
  doubled = usual + usual.filter(start => hang.has(start))

  // Enough tiny, quick processes in the overload keep the account from counting as slowed.
  quick = Record("mail", hang.to - 61 * second, second, 0, 0, "sh").times(30)
  expect blamed_for_hang(doubled, hang, day, quick) == ["mail"]

  // Each window's allowance covers the requests too, so under a fifth of its load counts as extra.
  expect blamed_for_hang(doubled, hang, day) == []
}

// When a big job on a busy site is due.
fn half_hourly(runs: Size) -> List<Int> { List.filled_by(runs, at => (15 + 30 * at) * minute) }

// In fifths of a GB.
type JobSize = Int where 3 <= it <= 20
type RunNumber = Int where 0 <= it <= 8

// Each run usually takes ten seconds. Those from `first` to `last` hang until the next is due.
fn expect_big_job_spared(size: JobSize, first: RunNumber, last: RunNumber) {
  starts = half_hourly(10)
  runs = List.filled_by(10, at => {
    run = holding("shop", starts[at], 10 * second, size * 200_000)
    if first <= at <= last { run.until(starts[last + 1] - minute) } else { run }
  })

  expect analyze(busy_site(hours: 5) + runs).blamed().join([]) == []
}

test "a job isn't named for hanging, however big it usually is" (
  size: JobSize,
  ends: (RunNumber, RunNumber),
) {
  expect_big_job_spared(size, min(ends.0, ends.1), max(ends.0, ends.1))
}

test "a big job isn't named though its own hang leaves none of its launches in a calm window" {
  expect_big_job_spared(each(5, 20), 0, 8)
}

// Every run but the last hangs until just before that one.
fn blamed_for_runs(starts: [Int]) -> List<List<Text>> {
  killed = starts[starts.size - 1] - minute
  runs = starts.map(start => holding("shop", start, max(killed - start, 10 * second), 1_000_000))
  analyze(busy_site(hours: 5) + runs).blamed()
}

test "a big job that keeps its beat is named if it fills the memory each time, or if its runs double" {
  starts = half_hourly(10)
  each_time = starts.map(start => holding("shop", start, 5 * minute, 3_700_000))
  expect analyze(busy_site(hours: 5) + each_time).blamed() == List.filled(10, ["shop"])

  expect blamed_for_runs(starts) == [[]]
  expect blamed_for_runs((starts + [starts[5]]).sorted()) == [["shop"]]
}

test "a big job has too little history if it has no calm run, and stops before the log does" {
  expect blamed_for_runs(half_hourly(9)) == [["shop"]]
}

// The site's hourly job takes ten seconds, except at noon. Another account overloads the server six
// minutes after each run, so none of them starts in a calm window.
fn is_hourly_job_named(hours: [Int], memory_at_noon: Int) -> Bool {
  runs = hours.map(at => holding("shop", at * hour, 10 * second, 3_700_000))
  hung = holding("shop", 12 * hour, 200 * second, memory_at_noon)
  others = List.filled_by(24, at => holding("db", at * hour + 6 * minute, minute, 4_000_000))
  analyze(busy_site(hours: 24) + runs + others + [hung]).blamed().join([]).has("shop")
}

test "a big job isn't named for hanging if it has run harmlessly, though never in a calm window" {
  expect not is_hourly_job_named(List.filled_by(24, at => at).filter(at => at != 12), 3_700_000)
  expect not is_hourly_job_named([3, 4], 4_440_000)
}

test "a big job that hangs is named if it grew by over a fifth, or has run harmlessly in just one window" {
  expect is_hourly_job_named([3, 4], 4_440_001)
  expect is_hourly_job_named([3, 3], 3_700_000)
}

// Two days of 20 requests an hour, at random. It lacks those from 02:00 to 03:00 on the second day.
const small_site: [u8] = embed "../../test/small_site.csv"

// How long each of that hour's requests waited for a database, in seconds.
const usual_waits: List<Int> = [
  3294, 2678, 2091, 1978, 1665, 1518, 1338, 1301, 1279, 1258, 1246, 1240, 1140, 1084, 1058, 757,
  737, 417, 415, 154, 94,
]

const added_waits: List<Int> = [
  3594, 3480, 3309, 3265, 3188, 3142, 3099, 3096, 3010, 2976, 2954, 2911, 2903, 2671, 2526, 2440,
  2351, 2309, 2255, 2203, 2147, 2082, 2063, 1887, 1761, 1717, 1589, 1587, 1580, 1484, 1465, 1455,
  1391, 1349, 1143, 1124, 1122, 1039, 975, 944, 771, 714, 711, 630, 597, 557, 540, 521, 403, 387,
  288, 280, 252, 177, 177, 62,
]

fn verdicts_on_hang(waits: [Int]) -> Text {
  freed = day + 3 * hour + 2 * second
  hung = waits.map(wait => Record("blog", freed - wait * second, wait * second, second, 270_000))
  scenarios.write_file("blog.csv", small_site)
  scenarios.write_file("hung.csv", log_of(hung))
  verdicts_in(output_of("report blog.csv hung.csv --cores 2 --memory 4G"))
}

test "a small site whose requests hang isn't named for ten minutes in which they bunched up"
    with scenarios {
  with_tool(() => {
    expect verdicts_on_hang(usual_waits) == """
          None. No account launched enough beyond its usual to explain it.

        Accounts that suffered
          account  processes  median time  usually  slower
          blog            21      20m 46s       2s  623.0x

      """
  })
}

test "a small site that's flooded while its requests hang is still named" with scenarios {
  with_tool(() => {
    expect verdicts_on_hang(usual_waits + added_waits) == """
          blog: its extra load took 80% of memory
            launched  67 processes, 1m 7s of CPU, 17.3 GiB, from 2027-01-02 02:00:08 to 2027-01-02 02:59:00
            usually   25 processes, 25s of CPU, 6.4 GiB

        Accounts that suffered
          None found.

      """
  })
}
