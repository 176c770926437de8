// Finds what's usual for a scheduled job whose period fits none of the fixed rhythms, by following
// its own launches.
import /src/account { Account }
import /src/calm { Calm, are_near_in_the_day, window_at, window_length, window_span }
import /src/demand { Demand }
import /src/process { Process, Resource }
import /src/span { Span, day, hour, minute, second }
import ./habits { demand_in }

// A quicker job is in every window, and a slower one is left to the rules for moved work.
const shortest_period = 6 * minute
const longest_period = 6 * hour

// How far from its beat a run may start, and how far the beat is followed in each direction.
const tolerance = 3 * second
const reach = 7 * day

const fewest_runs = 3

// How likely it may be that launches with no schedule kept to a period. Hundreds of them are tried.
const greatest_chance = 0.000_001

// In a long flood, every period finds runs to follow. The search ends after this many false ones.
const most_false_runs = 2000

// How long a job has to run without trouble before it's no longer new.
const least_history = 3 * hour

// What the account usually launches in the windows in which this run's job runs. It's none unless
// the run keeps to an established beat. `is_quiet` says that the account is busier at other times
// of day.
pub fn usual_with(
  account: Account,
  calm: Calm,
  resource: Resource,
  run: Process,
  is_quiet: Bool = false,
) -> Demand? {
  luck = chance_of_a_beat(account, resource, run)
  if luck > 0.25 { return none }

  var false_runs = 0
  for period in shortest_period..=longest_period by minute {
    runs = follow(account, resource, run, -period).reversed()
      + [run]
      + follow(account, resource, run, period)
    if luck.pow(F64(runs.size - 1)) > greatest_chance { continue }

    var witnesses = witnesses_among(runs, period, calm) else []
    if is_quiet {
      witnesses = for_quiet_time(account, resource, run, period, witnesses)
    }

    if witnesses.is_empty() {
      false_runs += runs.size
      if false_runs > most_false_runs { break }
      continue
    }

    // A job with a short period falls into some windows twice.
    own = window_at(run.start())
    count = runs.count(other => window_at(other.start()) == own)
    peers = witnesses
      .map(other => window_at(other.start()))
      .chunks_by(window => window)
      .filter(same => same.size >= count and same[0] != own)
    return Demand.percentile(peers.map(same => demand_in(account, same[0])), 75)
  }

  none
}

fn could_be_same_job(run: Process, other: Process, resource: Resource) -> Bool {
  2 * other.size().on(resource) >= run.size().on(resource)
}

// How often a launch would be on a beat by luck, going by the hour around the run.
fn chance_of_a_beat(account: Account, resource: Resource, run: Process) -> F64 {
  F64(others_like(account, resource, run, hour / 2)) * F64(2 * tolerance) / F64(hour)
}

// How many launches within this distance of the run could be of its job, but don't start with it.
fn others_like(account: Account, resource: Resource, run: Process, distance: Int) -> Int {
  around = Span { from: run.start(), to: run.start() }.widened(distance)
  account.launched_in(around).count(other => {
    (other.start() - run.start()).abs() > tolerance and could_be_same_job(run, other, resource)
  })
}

// The witnesses near the run's time of day. Those at other times count only for want of them, and
// if the job ran nothing in between, since a day's steady work is on the beat of any long period.
fn for_quiet_time(
  account: Account,
  resource: Resource,
  run: Process,
  period: Int,
  witnesses: [Process],
) -> List<Process> {
  own = window_at(run.start())
  near = witnesses.filter(other => are_near_in_the_day(own, window_at(other.start())))
  if not near.is_empty() { return near }
  witnesses.filter(other => others_like(account, resource, other, period - minute) == 0)
}

// The launches that follow this run by one step after another.
fn follow(account: Account, resource: Resource, run: Process, step: Int) -> List<Process> {
  var runs = List<Process>(), start = run.start()
  while (start - run.start()).abs() < reach {
    due = Span { from: start + step, to: start + step + 1 }.widened(tolerance)
    next = account.launched_in(due).first_where(other => could_be_same_job(run, other, resource))
      else break
    runs.push(next)
    start = next.start()
  }

  runs
}

// The runs that show what's usual for the job, or none if it isn't established. They're in order.
fn witnesses_among(runs: [Process], period: Int, calm: Calm) -> List<Process>? {
  if runs.size < fewest_runs { return none }

  // They have to be in a row, or runs that were added between a job's own would make a new beat.
  stretches = runs.split_where(run => not calm.is_untroubled(run.span()))
  history = stretches.filter(in_a_row => {
    in_a_row.size >= fewest_runs and in_a_row.size * period >= least_history
  })

  if not history.is_empty() { return history.flat_map(in_a_row => copy in_a_row) }

  // Runs that hung vouch for each other only if they keep the beat through the whole log, and if
  // the job doesn't bring trouble each time that it starts.
  kept =
    Span { from: runs[0].start(), to: runs[runs.size - 1].start() }.widened(period + window_length)
  is_throughout = not calm.would_record(kept.from) and not calm.would_record(kept.to)
  can_be_harmless = runs.any(run => {
    calm.is_untroubled(run.span()) or calm.is_untroubled(window_span(window_at(run.start())))
  })

  if is_throughout and can_be_harmless { copy runs } else { none }
}
