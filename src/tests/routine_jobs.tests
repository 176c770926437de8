// A job that overloads the server on most days is named with a remark that says so, and is spared
// on a day when something new outweighs it.
import server/scenarios
import /src/main { with_tool }
import /src/process { Resource }
import /src/server { Server }
import /src/span { Span, day, hour, minute, second }
import ./support/analysis { analyze, analyze_launches }
import ./support/memory { busy_site, holding }
import ./support/records { Record, first_days, mib, request }
import ./support/simulation { Launch, flood, job, light_traffic, traffic }
import ./support/week { all_week, analyze_week, burst, load_at, output_for_week, week_server }

fn nightly_floods(nights: Size) -> List<Launch> {
  List.filled_by(nights, night => flood("wiki", night * day + 2 * hour)).join([])
}

// Whether each episode's contributors are said to do as much on most days, in a log of five.
fn routine_marks(floods: [Launch]) -> List<List<Bool>> {
  days = first_days(5)
  analyze_launches(light_traffic(days) + floods, days.to).routine()
}

test "an account that swamps the server every night is named every night" {
  days = first_days(3)
  expect analyze_launches(light_traffic(days) + nightly_floods(3), days.to).blamed()
    == [["wiki"], ["wiki"], ["wiki"]]
}

test "a flood is routine only if most of the other days have it" {
  nights = each(2..=5)
  expect routine_marks(nightly_floods(nights)).join([]) == List.filled(nights, nights >= 4)
}

test "a routine flood isn't routine on the night that it goes on for longer" {
  expect routine_marks(nightly_floods(5) + flood("wiki", 2 * day + 2 * hour + 10 * minute))
    == [[true], [true], [false], [true], [true]]
}

test "a routine flood is still named beside a newcomer that doesn't outweigh it" {
  newcomer = flood("new", 2 * day + 2 * hour, seed: 9).first_items(80)
  expect routine_marks(nightly_floods(5) + newcomer)
    == [[true], [true], [true, false], [true], [true]]
}

test "a nightly job that always strains the server is spared on the night that another swamps it" {
  days = first_days(4)
  backup = job("backup", Span { from: 2 * hour, to: days.to }, day, 3 * minute)
  backups = backup + backup + backup + backup
  launches = light_traffic(days) + backups + flood("wiki", day + 2 * hour)
  found = analyze_launches(launches, days.to)
  expect found.blamed() == [["backup"], ["wiki"], ["backup"], ["backup"]]
  expect found.suffered()[1].has("blog")
  expect found.text().contains("It does as much at this time on most days")
}

test "a job that strains the server every night is spared when it's late on a swamped night" {
  days = first_days(4)
  starts = [0, 1, 2, 3].map(night => night * day + 2 * hour + if night == 1 { hour } else { 0 })
  backups = starts.flat_map(start => {
    List.filled(4, Launch { account: "backup", start, cpu: 3 * minute })
  })

  launches = light_traffic(days) + backups
  expect analyze_launches(launches + flood("wiki", starts[1]), days.to).blamed()
    == [["backup"], ["wiki"], ["backup"], ["backup"]]
  expect analyze_launches(launches, days.to).blamed() == List.filled(4, ["backup"])
}

test "a job that swamps the server on each beat is still named" {
  runs = job("sync", Span { from: 20 * minute, to: day - hour }, 70 * minute, 3 * minute)
  launches = traffic("sync", first_days(1), 60, second, 1) + runs + runs + runs + runs
  expect analyze_launches(launches, day).blamed() == List.filled(runs.size, ["sync"])
}

// An import that fills the memory for twenty minutes, at these minutes past midnight.
fn import_at(night: Int, minutes: Int, memory: Int = 3_700_000) -> Record {
  holding("shop", night * day + minutes * minute, 20 * minute, memory)
}

fn nightly_imports(nights: Size) -> List<Record> {
  List.filled_by(nights, night => import_at(night, 120))
}

// Whether each episode's contributors are said to do as much on most days, in a busy log of five.
fn routine_imports(imports: [Record]) -> List<List<Bool>> {
  analyze(busy_site(hours: 5 * 24) + imports).routine()
}

test "an outsized process is routine only if most of the other days have it" {
  nights = each(1, 3, 4)
  expect routine_imports(nightly_imports(nights)).join([]) == List.filled(nights, nights >= 4)
}

test "an outsized process is routine if it starts within three hours of its usual time, and not beyond" {
  minutes = each(300, 301)
  expect routine_imports(nightly_imports(4) + [import_at(4, minutes)])[4] == [minutes == 300]
}

test "an outsized process isn't routine on the night that it grows by over a fifth, or runs again" {
  size = each(4_440_000, 4_440_001)
  expect routine_imports(nightly_imports(4) + [import_at(4, 120, size)])[4] == [size == 4_440_000]
  expect routine_imports(nightly_imports(5) + [import_at(4, 180)])[4..] == [[true], [false]]
}

test "a routine outsized process is spared on the night that a newcomer outweighs it" {
  newcomer = holding("db", 2 * day + 2 * hour, 20 * minute, 4_000_000)
  found = analyze(busy_site(hours: 4 * 24) + nightly_imports(4) + [newcomer])
  expect found.blamed() == [["shop"], ["shop"], ["db"], ["shop"]]
  expect found.text()
    .contains("no process over 256 MiB\n      It does as much at this time on most days.\n")
}

test "a day that the log ends too early for doesn't count against a routine process" {
  found = analyze(busy_site(hours: 2 * 24 + 1) + nightly_imports(2))
  expect found.text().count("on most days") == 2
}

// A request of two seconds, while the export runs.
data Stray { minute_of_export: ExportMinute, mib: StrayMib }
type ExportMinute = Int where 0 <= it <= 19
type StrayMib = Int where 1 <= it <= 500
type LateTens = Int where 0 <= it <= 12

// The site's export overloads the server for twenty minutes each night. On the fifth it may be
// late, and `video` outweighs it. Returns who's named on that night.
fn named_beside_export(
  resource: Resource,
  late_by: Int,
  others: fn(Int) -> List<Record>,
) -> List<Text> {
  now = 4 * day + 2 * hour + late_by
  work = match resource {
    :cpu => [load_at(0, 20 * minute, 92)].list()
    :memory => [Record { ..load_at(0, 20 * minute, 0), memory: 3700 * mib }].list()
    :processes => List.filled(9, load_at(0, 20 * minute, 0))
  }

  var records = all_week(2 * minute, from => request("shop", from + minute, 10 * mib))
  for days in 0..8 {
    start = if days == 4 { now } else { days * day + 2 * hour }
    records.append(work.map(run => Record { ..run, start }))
  }

  records.append((work + work).map(run => Record { ..run, account: "video", start: now }))
  server = Server { ..week_server, processes: 10 }
  analyze_week(records + others(now), server: server).blamed()[4]
}

test "a routine job is spared on a swamped night, whatever few requests its site has too" (
  strays: List<Stray>,
  resource: Resource,
  late_by: LateTens,
) {
  named = named_beside_export(resource, late_by * 10 * minute, now => {
    strays.first_items(20)
      .map(stray => request("shop", now + stray.minute_of_export * minute, stray.mib * mib))
  })

  expect named == ["video"]
}

test "a routine job isn't spared if its site adds work that it would be named for anyway" {
  percent = each(9, 11)
  expect named_beside_export(:cpu, 0, now => [burst("shop", now + 570 * second, percent)])
    == if percent == 11 { ["video", "shop"] } else { ["video"] }
}

test "two stray requests don't cost a nightly export its excuse" with scenarios {
  requests = all_week(5 * minute, from => request("shop", from + 2 * minute, 40 * mib))
  strays = [13, 14].map(minutes => request("shop", 4 * day + 2 * hour + minutes * minute, 40 * mib))
  exports = all_week(day, midnight => {
    Record("shop", midnight + 2 * hour, 20 * minute, 1104 * second, 40 * mib, "export")
  })

  encoders = Record("video", 4 * day + 2 * hour, 20 * minute, 15 * minute, 20 * mib, "ffmpeg")
  records = requests + strays + exports + exports + encoders.times(4)
  with_tool(() => {
    expect output_for_week("accounts --cores 2", records).ends_with("""
      Overloaded: 2:40:00, of which 0:11:12 is charged to nobody

      account  charged  named  routine  piled  suffered  slowed for     CPU
      shop     2:08:48      7        7      0         0     0:00:00  4h 54m
      video    0:20:00      1        0      0         0     0:00:00      1h
      blog     0:00:00      0        0      0         0     0:00:00     16s

      """)
  })
}
