import random

fn launch(start: Int, duration: Int, command: Size = 0) -> Process {
  Process { exit: start + duration, duration, cpu: 0, memory: 0, command }
}

// Every other run is a second late.
fn job(
  count: Size,
  period: Int,
  duration: Int,
  offset: Int = 0,
  command: Size = 0,
) -> List<Process> {
  List.filled_by(count, i => launch(offset + i * period + i % 2 * second, duration, command))
}

fn requests(count: Size, longest: Int, seed: Int) -> List<Process> {
  var rng = random.new(seed)
  List.filled_by(count, _ => launch(rng.below(hour), 1 + rng.below(longest)))
}

fn pileups_in(processes: [Process]) -> List<Pileup> { find(processes.sorted_by(p => p.start())) }

test "a job that outlasts its period piles up" {
  period = each(30 * second, minute, 7 * minute, 2 * hour)
  expect pileups_in(job(12, period, period * 7 / 2)) == [
    Pileup {
      command: 0,
      period,
      first_start: 0,
      runs: 12,
      most_at_once: 4,
      longest_run: period * 7 / 2,
    },
  ]
}

test "each kind of period is recognized" {
  period =
    each(10 * second, 15 * second, 20 * second, 45 * second, 59 * minute, 13 * hour, 24 * hour)
  expect pileups_in(job(12, period, period * 3 / 2)).map(pileup => pileup.period) == [period]
}

test "three runs in a row can be a pileup, and two can't" {
  expect pileups_in(job(3, hour, 90 * minute)).map(pileup => pileup.runs) == [3]
  expect pileups_in(job(2, hour, 90 * minute)).is_empty()
}

test "a run may be off the beat by three seconds, or by a tenth of a short period" {
  (period, slack) = each((hour, 3 * second), (20 * second, 2 * second))
  excess = each(0, 1)
  runs = List.filled_by(12, i => launch(i * period + i % 2 * (slack + excess), period * 3 / 2))
  expect pileups_in(runs).any(pileup => pileup.period == period) == (excess == 0)
}

test "a job that finishes in time doesn't pile up" {
  expect pileups_in(job(12, 5 * minute, 5 * minute - 2 * second)).is_empty()
}

test "a script and its child are one run" {
  both = job(8, 5 * minute, 12 * minute) + job(8, 5 * minute, 11 * minute, offset: second / 2)
  expect pileups_in(both).map(pileup => (pileup.runs, pileup.most_at_once)) == [(8, 3)]
}

test "two jobs of one account are told apart without their commands" {
  both = job(8, 5 * minute, 12 * minute) + job(8, 3 * minute, 4 * minute, offset: 20 * second)
  expect pileups_in(both).map(pileup => pileup.period) == [3 * minute, 5 * minute]
}

test "a job is found among quicker requests" (seed: u16) {
  found = pileups_in(job(12, 5 * minute, 12 * minute) + requests(3000, 4 * minute, seed))
  expect found.map(pileup => (pileup.period, pileup.runs)) == [(5 * minute, 12)]
}

test "a job's command sets it apart from requests that are just as slow" {
  found = pileups_in(job(12, minute, 3 * minute, command: 1) + requests(3000, 9 * minute, 1))
  expect found.map(pileup => pileup.command) == [1]
}

// The test for chance can't be certain, so this counts its mistakes over fixed seeds.
test "slow requests are seldom taken for a job" {
  count = each(10, 60, 300, 2000)
  mistakes = List.filled_by(300, seed => pileups_in(requests(count, 20 * minute, seed)).size)
  expect mistakes.sum() <= 1
}

type Stuck = Int where 4 <= it <= 30
type Seconds = Int where 1 <= it <= 3600

test "all the runs that were killed together ran at once, however soon after the last began" (
  count: Stuck,
  last_ran_for: Seconds,
  is_last_killed_first: Bool,
) {
  killed = (count - 1) * hour + last_ran_for * second
  runs = List.filled_by(count, i => {
    early = if is_last_killed_first and i == count - 1 { second / 2 } else { 0 }
    launch(i * hour, killed - early - i * hour)
  })

  expect pileups_in(runs).map(pileup => (pileup.runs, pileup.most_at_once)) == [(count - 1, count)]
}

test "a later run that finishes by itself isn't part of the pile" {
  stuck = List.filled_by(5, i => launch(i * hour, (8 - i) * hour))
  expect pileups_in(stuck + [launch(5 * hour, minute)]).map(pileup => pileup.most_at_once) == [5]
}
