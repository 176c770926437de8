// A made-up server whose processes share its cores equally. Tests choose what's launched on it, so
// they know who's to blame, and see only the log that comes out.
import random
import /src/span { Span, hour, minute, second }
import ./records { Record }

pub const cores = 4
pub const half_day = Span { from: 0, to: 12 * hour }

// A process whose duration is for the simulation to decide.
pub data Launch { account: Text, start: Int, cpu: Int, memory: Int = 40_000, command: Text = "php" }

data Active { launch: Launch, cpu_left: Int }

// Requests that come at random, `per_hour` on average, and vary in size around `cpu`.
pub fn traffic(account: Str, span: Span, per_hour: Int, cpu: Int, seed: Int) -> List<Launch> {
  var rng = random.new(seed)
  List.filled_by(span.length() * per_hour / hour, _ => Launch {
    account,
    start: span.from + rng.below(span.length()),
    cpu: cpu / 2 + rng.below(cpu),
  })
}

// A scheduled job, which starts up to a second late.
pub fn job(account: Str, span: Span, period: Int, cpu: Int) -> List<Launch> {
  List.filled_by(span.length().ceil_div(period), i => Launch {
    account,
    start: span.from + i * period + i * 7919 % 1000 * 1000,
    cpu,
    command: "cron.sh",
  })
}

// Together these use about a quarter of the server. The shop is by far the busiest.
pub fn everyday(span: Span, seed: Int = 1) -> List<Launch> {
  traffic("shop", span, 1200, 2 * second, seed)
    + traffic("blog", span, 60, 3 * second, seed + 1)
    + traffic("wiki", span, 30, second, seed + 2)
    + job("stats", span, hour, 3 * minute)
    + job("feeds", span, 7 * minute, 40 * second)
}

// A small request about once a minute, which keeps the server in use.
pub fn light_traffic(span: Span) -> List<Launch> { traffic("blog", span, 60, second, 1) }

// Twice as much work as the server can do, for ten minutes.
pub fn flood(account: Str, start: Int, seed: Int = 1) -> List<Launch> {
  traffic(account, Span { from: start, to: start + 10 * minute }, 1440, 20 * second, seed + 3)
}

// Runs the launches until `end`. Whatever is still running then has no record.
pub fn run(take launches: List<Launch>, end: Int) -> List<Record> {
  launches.sort_by(launch => launch.start)
  var finished = List<Record>()
  var active = List<Active>(), now = 0, next = 0
  while now < end {
    sharers = max(active.size, cores)
    var until = launches.get(next)?.start else end
    for one in active {
      until = min(until, now + (one.cpu_left * sharers).ceil_div(cores))
    }

    if until > end { break }

    for edit one in active {
      one.cpu_left -= (until - now) * cores / sharers
      if one.cpu_left <= 0 { finished.push(one.launch.ending_at(until)) }
    }

    active.retain(one => one.cpu_left > 0)
    now = until
    if launches.get(next) is some(launch) and launch.start == now {
      active.push(Active { launch, cpu_left: launch.cpu })
      next += 1
    }
  }

  finished
}

fn Launch.ending_at(self, exit: Int) -> Record {
  Record(@account, @start, exit - @start, @cpu, @memory, @command)
}
