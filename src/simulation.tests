// A made-up server whose processes share its cores equally. Tests choose what's launched on it, so
// they know who's to blame, and see only the log that comes out.
import random
import ./span { Span, hour, second }

pub const cores = 4

pub data Launch { account: Text, start: Int, cpu: Int, memory: Int = 40_000, command: Text = "php" }

data Active { launch: Launch, cpu_left: Int }

// Requests that come at random, `per_hour` on average, and vary in size around `cpu`.
pub fn traffic(account: Str, span: Span, per_hour: Int, cpu: Int, seed: Int) -> List<Launch> {
  var rng = random.new(seed)
  List.filled_by(span.length() * per_hour / hour, _ => Launch {
    account,
    start: span.from + rng.below(span.length()),
    cpu: cpu / 2 + rng.below(cpu),
  })
}

// A scheduled job, which starts up to a second late.
pub fn job(account: Str, span: Span, period: Int, cpu: Int) -> List<Launch> {
  List.filled_by(span.length().ceil_div(period), i => Launch {
    account,
    start: span.from + i * period + i * 7919 % 1000 * 1000,
    cpu,
    command: "cron.sh",
  })
}

// Runs the launches until `end`, and returns the log. It lacks whatever is still running then.
pub fn log_of(take launches: List<Launch>, end: Int) -> Text {
  launches.sort_by(launch => launch.start)
  var text = "account,exit,duration,cpu,memory_kb,command\n"
  var active = List<Active>(), now = 0, next = 0
  while now < end {
    sharers = max(active.size, cores)
    var until = launches.get(next)?.start else end
    for one in active {
      until = min(until, now + (one.cpu_left * sharers).ceil_div(cores))
    }

    if until > end { break }

    for edit one in active {
      one.cpu_left -= (until - now) * cores / sharers
      if one.cpu_left <= 0 { text.add(record(one.launch, until)) }
    }

    active.retain(one => one.cpu_left > 0)
    now = until
    if launches.get(next) is some(launch) and launch.start == now {
      active.push(Active { launch, cpu_left: launch.cpu })
      next += 1
    }
  }

  text
}

fn record(launch: Launch, exit: Int) -> Text {
  times = [exit, exit - launch.start, launch.cpu].map(micros => {
    "{micros / second}.{(micros % second).zero_pad(6)}"
  })

  "{launch.account},{times.join(",")},{launch.memory},{launch.command}\n"
}
