import ./overloads { Peak }
import ./span { hour, minute, second }
import ./tests/support/judging { judge_first, run, surges_of }

const machine = Server { cores: 1, memory: 1000 }
const trouble = Span { from: 6 * hour, to: 6 * hour + 20 * minute }

// One process in each period for ten hours. `during` makes those that start in the trouble.
fn runs_every(period: Int, cpu: Int, during: fn(Int) -> List<Process>) -> List<Process> {
  List.filled_by(10 * hour / period, i => i * period).flat_map(start => {
    if trouble.has(start) { during(start) } else { [run(start, cpu, cpu, 50)] }
  })
}

fn verdict(processes: [Process], memory_peak: F64 = 1.0, end: Int = 10 * hour) -> Contribution? {
  accounts = [Account("ann", processes), Account("bo", runs_every(minute, second, _ => []))]
  peaks = [Peak { resource: :cpu, share: 1.0 }, Peak { resource: :memory, share: memory_peak }]
  judge_first(accounts, end, machine, trouble, peaks)
}

type Period = Int where 1 <= it <= 120
type Slowdown = Int where 1 <= it <= 500

test "lasting longer is never blamed, on any schedule" (minutes: Period, slowdown: Slowdown) {
  cpu = minutes * minute / 2
  expect verdict(runs_every(minutes * minute, cpu, start => [run(start, cpu * slowdown, cpu, 50)]))
    is none
}

// A job whose runs hang until the trouble's end, from the one numbered `first_hung` on.
fn hanging(minutes: Int, first_hung: Int) -> List<Process> {
  List.filled_by((trouble.to - minute).ceil_div(minutes * minute), i => {
    start = i * minutes * minute
    run(start, if i < first_hung { second } else { trouble.to - start }, second, 300)
  })
}

test "a job that hangs is never blamed, even if none of its runs ever finished in time" {
  expect verdict(hanging(each(1..=120), first_hung: each(0, 1, 2)), end: trouble.to) is none
}

test "a job that hangs isn't taken for new when the processes that finish are smaller" {
  small = List.filled_by(7, i => run(25 * minute + i * 90 * minute, second, 1000))
  expect verdict(hanging(37, first_hung: each(0..10)) + small, end: trouble.to) is none
}

test "a job that hangs is still ordinary if it's only just most of the account's processes" {
  small = List.filled_by(8, i => run(12 * minute + i * 49 * minute, second, 1000))
  expect verdict(hanging(37, first_hung: each(0..10)) + small, end: trouble.to) is none
}

test "runs that began only partway through the log don't excuse each other by hanging" {
  recent = hanging(50, first_hung: 0).filter(job => job.start() > 2 * hour)
  expect verdict(recent, end: trouble.to)?.resource == :memory
}

test "more launches are blamed" {
  cpu = 6 * second
  found = verdict(runs_every(minute, cpu, start => List.filled(8, run(start, minute, cpu))))
    else panic("it's blamed")
  expect found.resource == :cpu

  // It launched 80 in each window. With 10 usual, one more and a fifth on top, 13.2 are allowed.
  expect found.share.to_fixed(3) == "0.668"
  expect surges_of(found).map(surge => (surge.processes.size, surge.usual.launches))
    == [(80, 10), (80, 10)]
}

test "more work in the same launches is blamed, unless it's too little to matter" {
  expect verdict(runs_every(minute, second, start => [run(start, minute, 40 * second)]))?.resource
    == :cpu
  expect verdict(runs_every(minute, second, start => [run(start, minute, 3 * second)])) is none
}

test "extra load counts from 5% of the server" {
  expect verdict([run(trouble.from, 20 * minute, 60 * second)])?.share == 0.05
  expect verdict([run(trouble.from, 20 * minute, 59 * second)]) is none
}

test "an account is named for the resource that it took most of" {
  expect verdict([run(trouble.from, 20 * minute, 10 * minute, 100)])?.resource == :cpu
  expect verdict([run(trouble.from, 20 * minute, 2 * minute, 500)])?.resource == :memory
}

test "bigger processes are blamed, if memory was short" {
  bloated = runs_every(minute, second, start => [run(start, minute, second, 800)])
  expect verdict(bloated)?.resource == :memory
  expect verdict(bloated, memory_peak: 0.5) is none
}

test "outsized processes are shown only if they give a larger share, and not an equal one" {
  size = each(61..=130) * 7
  bloated = runs_every(minute, second, start => [run(start, minute, second, size)])
  expect verdict(bloated)?.evidence is some(:surges(_))

  huge = run(trouble.from, 20 * minute, second, 560)
  usual = runs_every(minute, second, start => [run(start, second, second, 50)])
  expect verdict(usual + [huge]) == Contribution {
    resource: :memory,
    share: 0.5,
    evidence: :outsized(Outsized { processes: [huge], largest_usual: 50, is_routine: false }),
  }

  expect verdict(usual + [Process { ..huge, cpu: 15 * minute }])?.resource == :cpu
  expect verdict(usual + [huge], memory_peak: 0.5) is none
}

test "nothing is outsized for an account that launched nothing in calm windows" {
  expect verdict([run(trouble.from, 20 * minute, second, 500)])?.evidence is some(:surges(_))
}

test "a job that was launched well before the overload is blamed" {
  expect verdict([run(5 * hour, 2 * hour, hour)])?.resource == :cpu
}

test "a daemon that has been busy all along isn't blamed" {
  expect verdict([run(-hour, 8 * hour, 4 * hour, 400)]) is none
}

test "a burst that was over before the overload isn't held against a slowed account" {
  slowed = runs_every(minute, 6 * second, start => [run(start, 10 * minute, 6 * second, 50)])
  burst = List.filled(100, run(trouble.from - 5 * minute, minute, 6 * second, 50))
  straggler = run(trouble.from - minute, 30 * minute, 6 * second, 500)
  expect verdict(slowed + burst + [straggler]) is none
}

type PerWindow = Int where 1 <= it <= 20
type Added = Int where 0 <= it <= 15

// The account launches `usual` processes each ten minutes, and more in the trouble. Those take nine
// minutes, and if it's slowed, the others take one.
fn is_rise_named(usual: Int, added: Int, is_slowed: Bool, resource: Resource) -> Bool {
  account = Account.new("ann", List.filled_by(60, i => i * 10 * minute).flat_map(start => {
    duration = if is_slowed and not trouble.has(start) { minute } else { 9 * minute }
    count = if trouble.has(start) { usual + added } else { usual }
    List.filled(count, run(start, duration, 10 * minute, 1000))
  }))

  server = Server { cores: 1, memory: 1000, processes: 1 }
  judge_first([account], 10 * hour, server, trouble, [Peak { resource, share: 1.0 }]) is not none
}

test "a slowed account is named for memory or processes only if a fifth of its load is extra" (
  usual: PerWindow,
  added: Added,
  is_slowed: Bool,
  resource: Resource,
) {
  // These are in fifths of a process. One more and a fifth on top are allowed, in whole launches.
  launched = 5 * (usual + added)
  allowed = if resource is :processes { (6 * (usual + 1)).round_down(5) } else { 6 * (usual + 1) }
  is_enough = not is_slowed or resource is :cpu or 5 * (launched - allowed) >= launched
  expect is_rise_named(usual, added, is_slowed, resource) == (launched > allowed and is_enough)
}

test "exactly a fifth of a slowed account's load is enough" {
  // With 9 usual, 12 are allowed.
  added = each(5, 6)
  expect is_rise_named(9, added, is_slowed: true, each(Resource.memory, Resource.processes))
    == (added == 6)
}
