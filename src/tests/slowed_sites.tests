// A site has suffered just if its requests took half as long again, whatever their sizes are.
import random
import server/scenarios
import /src/main { output_of, with_tool }
import /src/server { Server }
import /src/span { day, hour, millisecond, minute, second }
import /src/suffering/delays { Delay }
import ./support/analysis { analyze }
import ./support/printed { rows_of }
import ./support/records { Record, first_days, log_of, mib, starts_every }
import ./support/week { two_core_flood }

// Each log has two days, and `video` floods the server for the ten minutes from this moment.
const flooded = day + 2 * hour

// `requests_from` gives a site's requests for each ten minutes. They're made to start `gap` apart.
fn site(gap: Int, requests_from: fn(Int) -> List<Record>) -> List<Record> {
  var requests = List<Record>()
  for from in starts_every(10 * minute, first_days(2)) {
    for at, request in requests_from(from) {
      requests.push(Record { ..request, start: from + 5 * second + at * gap })
    }
  }

  requests
}

fn slowed_to(tenths: Int, requests: [Record]) -> List<Record> {
  requests.map(request => Record { ..request, duration: request.duration * tenths / 10 })
}

// Requests that have these CPU times in milliseconds, and take just as long.
fn mix_of(cpu_times: [Int], account: Str = "shop") -> List<Record> {
  cpu_times.map(cpu => Record(account, 0, cpu * millisecond, cpu * millisecond, 40 * mib, "php"))
}

const five_sizes = [1000, 2000, 3000, 5000, 5000]

// A site that serves the same mix every ten minutes, except during the flood.
fn mixed_site(mix: [Record], in_the_flood: [Record]) -> List<Record> {
  site(10 * minute / mix.size, from => if from == flooded { copy in_the_flood } else { copy mix })
}

fn slowed_site(mix: [Record], tenths: Int) -> List<Record> {
  mixed_site(mix, in_the_flood: slowed_to(tenths, mix))
}

fn beside_flood(command: Str, records: [Record], has_commands: Bool = true) -> Text {
  output_of(command, log_of(two_core_flood("video", flooded) + records, has_commands))
}

// The rows under "Accounts that suffered".
fn sufferers(records: [Record], has_commands: Bool = true) -> List<Text> {
  report = beside_flood("report --cores 2", records, has_commands)
  expect report.count("its extra load") == 1 and report.contains("video: its extra load took 92%")
  rows_of(report.cut_text("Accounts that suffered\n").1 else panic("it has an episode"))
}

test "a site whose requests of several sizes all take twice as long has suffered" with scenarios {
  records = slowed_site(mix_of(five_sizes), tenths: 20)
  with_tool(() => {
    expect sufferers(records, has_commands: each(true, false)) == ["shop 5 6s 3s 2.0x"]
    expect beside_flood("accounts --cores 2 --account shop", records).ends_with("""
      account  charged  named  routine  piled  suffered  slowed for  CPU
      shop     0:00:00      0        0      0         1     0:10:00  16s

      episode  from                    time  incomplete  role      piled  charged  slower  commands
            1  2027-01-02 02:00:00  0:10:00  no          suffered  no     0:00:00    2.0x  -

      """)
  })
}

test "a site whose requests of fifteen sizes all take twice as long has suffered" with scenarios {
  mix = [15, 3, 22, 9, 40, 5, 13, 25, 4, 18, 10, 30, 7, 20, 12].map(tenths => 100 * tenths)
  records = slowed_site(mix_of(mix), tenths: 20)
  with_tool(() => { expect sufferers(records) == ["shop 15 2.6s 1.3s 2.0x"] })
}

test "a site has suffered at half as long again, and not at 1.4 times as long" with scenarios {
  records = slowed_site(mix_of(five_sizes), tenths: 15)
    + slowed_site(mix_of(five_sizes, "blog"), tenths: 14)
    + slowed_site(mix_of([3000, 3000, 5000, 9000, 9000], "wiki"), tenths: 14)
  with_tool(() => { expect sufferers(records) == ["shop 5 4.5s 3s 1.5x"] })
}

test "usually is the whole command's median, though the flood doubled only its largest requests"
    with scenarios {
  records = mixed_site(mix_of(five_sizes), in_the_flood: slowed_to(20, mix_of([5000; 5])))
  night = records.filter(request => (request.start - flooded).abs() < 6 * hour)
  with_tool(() => { expect sufferers(night) == ["shop 5 10s 3s 3.3x"] })
}

test "a site whose requests merely had more to do hasn't suffered" with scenarios {
  records = mixed_site(mix_of(five_sizes), in_the_flood: mix_of([5000; 5]))
  with_tool(() => { expect sufferers(records) == [] })
}

test "a backup that takes its usual time doesn't hide the site's slowed requests" with scenarios {
  backups = [0, day].map(midnight => {
    Record("shop", midnight + 115 * minute, 20 * minute, 24 * second, 50 * mib, "rsync")
  })

  records = slowed_site(mix_of(five_sizes), tenths: 20) + backups
  with_tool(() => {
    expect beside_flood("accounts --cores 2 --account shop", records).ends_with("""
      shop     0:00:00      0        0      0         1     0:10:00  28s

      episode  from                    time  incomplete  role      piled  charged  slower  commands
            1  2027-01-02 02:00:00  0:10:00  no          suffered  no     0:00:00    2.0x  -

      """)
  })
}

// What's said of `shop` on a server that's too large for its own requests to matter.
fn delay_among(gap: Int, has_commands: Bool, requests_from: fn(Int) -> List<Record>) -> Delay? {
  encoder = Record("video", flooded, 10 * minute, 1000 * minute, 1)
  found = analyze(site(gap, requests_from) + [encoder], Server { cores: 100 }, has_commands)
  expect found.blamed() == [["video"]]
  found.episodes[0].victims.get(0)?.delay
}

// One of the requests that a site serves every ten minutes. Its CPU time is in hundredths of a
// second, and is doubled some times over, so that there are both close sizes and far ones.
data Served { cpu: ServedCpu, doublings: Doublings, memory: ServedMib, is_cgi: Bool }
type ServedCpu = Int where 0 <= it <= 30
type Doublings = Int where 0 <= it <= 6
type ServedMib = Int where 30 <= it <= 33

fn Served.usual(self, wait: Int) -> Record {
  cpu = (@cpu << @doublings) * second / 100
  Record("shop", 0, cpu + wait, cpu, @memory * mib, if @is_cgi { "cgi" } else { "php" })
}

fn median_time(requests: [Record]) -> Int {
  requests.map(request => request.duration).sorted()[(requests.size - 1) / 2]
}

// In fifths of a second.
type Wait = Int where 1 <= it <= 150

// Requests of one size may take different times, and may all start at once.
test "a site suffers just if its usual mix takes half as long again, whatever the mix is" (
  first: (Served, Wait),
  rest: List<(Served, Wait)>,
  is_one_size: Bool,
  is_at_once: Bool,
  has_commands: Bool,
) {
  mix = ([first] + rest.first_items(11)).map(((served, wait)) => {
    (if is_one_size { first.0 } else { served }).usual(wait * second / 5)
  })

  tenths = each(10, 14, 15, 20)
  delay = delay_among(if is_at_once { 0 } else { 30 * second }, has_commands, from => {
    slowed_to(if from == flooded { tenths } else { 10 }, mix)
  })

  expect delay.map(found => (found.processes, found.duration))
    == if tenths < 15 { none } else { (mix.size, median_time(mix) * tenths / 10) }
}

// The flood may catch just a few of the mix, such as its largest. Here a request's time follows
// from its size, though a larger one may be the quicker.
test "any part of a site's mix suffers just if it takes half as long again, and a tenth of a second more" (
  caught: (Served, List<Served>),
  others: List<Served>,
  waits: [Wait; 3],
  has_commands: Bool,
) {
  mix = ([caught.0] + caught.1.first_items(4) + others.first_items(7)).map(served => {
    served.usual(
      waits[((served.cpu << served.doublings) + served.memory) % 3].pow(2) * second / 1000
    )
  })

  part = mix[..1 + min(caught.1.size, 4)]
  tenths = each(10, 14, 15, 20)
  delay = delay_among(30 * second, has_commands, from => {
    if from == flooded { slowed_to(tenths, part) } else { copy mix }
  })

  added = median_time(part) * (tenths - 10) / 10
  expect (delay is not none) == (tenths >= 15 and added >= second / 10)
  if delay is some(found) { expect found.slowdown() >= 1.5 }
}

// How long a site's requests take: they wait, and then spend so many times their CPU time.
data Timing { wait: Wait?, times_cpu: TimesCpu }
type TimesCpu = Int where 0 <= it <= 3

fn Timing.request(self, edit rng: random.Rng, least_cpu: Int) -> Record {
  cpu = 10 * (least_cpu + rng.below(7 * least_cpu))
  duration = match @wait {
    some(fifths) => fifths * second / 5 + @times_cpu * cpu
    none => (@times_cpu + 1) * cpu
  }

  Record("shop", 0, duration, cpu, 33_000 + rng.below(30_000))
}

test "requests that all differ in size suffer at half as long again, and not for having more to do" (
  timing: Timing,
  seed: u16,
) {
  (tenths, times_the_work) = each((10, 1), (14, 1), (15, 1), (10, 2), (10, 5))
  var rng = random.new(seed)
  delay = delay_among(30 * second, has_commands: false, from => {
    is_flooded = from == flooded
    least_cpu = 20_000 * if is_flooded { times_the_work } else { 1 }
    runs = List.filled_by(9, _ => timing.request(edit rng, least_cpu))
    slowed_to(if is_flooded { tenths } else { 10 }, runs)
  })

  expect (delay is not none) == (tenths == 15)
}

type FewRequests = Int where 1 <= it <= 7

// Two fifths of the site's requests wait for something, and nothing in their size shows which.
test "a flood that catches only a site's few slow requests, at their usual time, slowed nothing" (
  served: Served,
  waits: (Wait, Wait),
  caught: FewRequests,
) {
  (quick, slow) =
    (served.usual(waits.0 * second / 5), served.usual((waits.0 + waits.1) * second / 5))
  delay = delay_among(30 * second, has_commands: true, from => {
    if from == flooded { slow.times(caught) } else { quick.times(3) + slow.times(2) }
  })

  expect delay is none
}

test "a site that has the odd slow request has suffered when all of them are that slow" {
  quick = Served { cpu: 20, doublings: 0, memory: 30, is_cgi: false }.usual(second)
  delay = delay_among(30 * second, has_commands: true, from => {
    slowed_to(if (from - flooded) % (100 * minute) == 0 { 20 } else { 10 }, quick.times(5))
  })

  expect delay?.slowdown() == 2.0
}
