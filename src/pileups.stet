// Recognizes scheduled jobs that start again while their earlier runs are unfinished. The log has
// no schedules, and perhaps no commands, so a job shows itself only by the beat of its launches.
//
// A pileup is only reported, and never gets an account named, since a victim's jobs pile up too.
// For runs that do count against an account, see evidence/backlogs.stet.
import ./account { launched_among }
import ./process { Process }
import ./span { Span, hour, minute, second }

const periods: List<Int> = [10, 15, 20, 30, 45].map(n => n * second)
  + List.filled_by(59, n => (n + 1) * minute)
  + List.filled_by(24, n => (n + 1) * hour)

const fewest_runs = 3

// How likely it may be that launches with no schedule made the same pattern.
const greatest_chance = 0.0001

pub data Pileup {
  command: Size,
  period: Int,
  first_start: Int,
  runs: Size,  // How many runs in a row outlasted the period.
  most_at_once: Int,
  longest_run: Int,
}

// Processes that started together, such as a script and its children.
data Run { start: Int, exit: Int, processes: List<Process> }

// The processes are one account's, in order of launch.
pub fn find(processes: [Process]) -> List<Pileup> {
  var pileups = List<Pileup>()
  var by_command = processes.group_by(process => process.command)
  for command, edit unexplained in by_command {
    // Short periods go first, since a job that runs each minute also runs every two.
    for period in periods {
      unexplained.retain(process => process.duration > period)
      if unexplained.size < fewest_runs { break }
      for job in take_jobs(edit unexplained, period) {
        pileup = measure(job, processes, command, period)
        if pileup.most_at_once > 1 { pileups.push(pileup) }
      }
    }
  }

  pileups
}

// How far from its beat a run may start.
fn tolerance(period: Int) -> Int { min(period / 10, 3 * second) }

// Removes the processes that keep to this period, and returns the runs of each job.
fn take_jobs(edit processes: List<Process>, period: Int) -> List<List<Run>> {
  runs = as_runs(processes, tolerance(period))
  var jobs = List<List<Run>>()
  var is_followed = List.filled(runs.size, false), is_taken = List.filled(runs.size, false)
  for first in 0..runs.size {
    if is_followed[first] { continue }
    chain = follow_beat(runs, first, period, edit is_followed)
    if could_be_chance(runs, chain, period) { continue }
    jobs.push(chain.map(at => runs[at]))
    for at in chain { is_taken[at] = true }
  }

  processes.clear()
  for at, run in runs {
    if not is_taken[at] { processes.extend(run.processes) }
  }

  jobs
}

fn as_runs(processes: [Process], slack: Int) -> List<Run> {
  var runs = List<Run>()
  for process in processes {
    if edit runs.last() is some(run) and process.start() - run.start <= slack {
      run.exit = max(run.exit, process.exit)
      run.processes.push(process)
    } else {
      runs.push(Run { start: process.start(), exit: process.exit, processes: [process] })
    }
  }

  runs
}

// Returns the positions of the runs that follow one another by the period, starting at `first`.
fn follow_beat(runs: [Run], first: Int, period: Int, edit is_followed: [Bool]) -> List<Int> {
  var chain = List<Int>(), at = first
  loop {
    chain.push(at)
    is_followed[at] = true
    due = runs[at].start + period
    at = runs.partition_point(run => run.start < due - tolerance(period))
    if at == runs.size or is_followed[at] or runs[at].start > due + tolerance(period) {
      return chain
    }
  }
}

// Among enough slow requests, some start a period apart by luck. So the more runs there are around
// a chain, the longer it has to be, and in a real crowd no chain counts.
fn could_be_chance(runs: [Run], chain: [Int], period: Int) -> Bool {
  beats = chain.size - 1
  if chain.size < fewest_runs { return true }

  runs_per_beat = F64(chain[beats] - chain[0]) / F64(beats)
  lucky_beat = runs_per_beat * F64(2 * tolerance(period)) / F64(period)
  lucky_beat > 0.25 or F64(runs.size) * lucky_beat.pow(F64(beats)) > greatest_chance
}

fn measure(job: [Run], processes: [Process], command: Size, period: Int) -> Pileup {
  exits = job.map(run => run.exit).sorted()
  var most_at_once = 0, longest_run = 0
  for at, run in job {
    finished = exits.partition_point(exit => exit <= run.start)
    most_at_once = max(most_at_once, at + 1 - finished)
    longest_run = max(longest_run, run.exit - run.start)
  }

  // The run after those is part of the pile if it was stopped along with one of them, too soon to
  // outlast the period. One that finished by itself isn't.
  if run_after(job, processes, command, period) is some(next) {
    unfinished = exits[exits.partition_point(exit => exit <= next.start())..]
    if unfinished.first() is some(exit) and exit <= next.exit + tolerance(period) {
      most_at_once = max(most_at_once, unfinished.size + 1)
    }
  }

  Pileup { command, period, first_start: job[0].start, runs: job.size, most_at_once, longest_run }
}

// The longest process of this command that started on the beat after the job's runs.
fn run_after(job: [Run], processes: [Process], command: Size, period: Int) -> Process? {
  due = job[job.size - 1].start + period
  launched_among(processes, Span { from: due, to: due + 1 }.widened(tolerance(period)))
    .filter(process => process.command == command)
    .max_by(process => process.exit)
}
