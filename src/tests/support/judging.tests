// Judges one account in an overload that the test chooses, whatever the load really was.
import /src/account { Account }
import /src/blame { Contribution, judge }
import /src/calm { Calm }
import /src/coverage { Coverage }
import /src/evidence/surges { Surge }
import /src/overloads { Overload, Peak }
import /src/process { Process, Resource }
import /src/profile { Profile }
import /src/server { Server }
import /src/span { Span, day, hour, minute, second }

// Judges the first of the accounts, in a log that has just this overload.
pub fn judge_first(
  accounts: [Account],
  last_exit: Int,
  server: Server,
  span: Span,
  peaks: [Peak],
) -> Contribution? {
  calm = Calm.new(accounts, Coverage { first_exit: 0, last_exit, tail: 5 * minute }, [span])
  overload = Overload { span, buildup_start: span.from, peaks }
  judge(Profile.learn(accounts[0], calm), server, overload)
}

pub fn run(start: Int, duration: Int, cpu: Int, memory: Int = 1) -> Process {
  Process { exit: start + duration, duration, cpu, memory }
}

// There are none if the account wasn't named.
pub fn surges_of(found: Contribution?) -> List<Surge> {
  named = found else return []
  :surges(surges) = named.evidence else panic("it's named for its windows")
  surges
}

// `judge_jobs` has a log of several days. Each is given as its noon, and `today` has the overload.
pub const today = 2 * day + 12 * hour
pub const other_days = [-2, -1, 1, 2].map(days => today + days * day)
const small_server = Server { cores: 1, memory: 10_000, processes: 3 }

// The eight hours around noon.
const midday = Span { from: today - 4 * hour, to: today + 4 * hour }

// Judges an account that has these jobs beside a trickle of small requests, when one resource is
// short. Each job that starts in the overload lasts until it ends.
pub fn judge_jobs(jobs: [Process], resource: Resource, span: Span = midday) -> Contribution? {
  last_exit = (jobs.map(job => Int(job.exit)).max() else 0).round_up(day)
  requests = List.filled_by(last_exit / (10 * minute), i => run(i * 10 * minute, second, 1000))
  slowed = jobs.map(job => {
    if not span.has(job.start()) { return job }
    run(job.start(), span.to - job.start(), job.cpu, job.memory)
  })

  account = Account("ann", requests + slowed)
  judge_first([account], last_exit, small_server, span, [Peak { resource, share: 1.0 }])
}
