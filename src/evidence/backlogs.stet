// Finds backlogs: the extra work of a job whose runs pile up slowly. They're launched while the
// server is still calm, so the calm windows make them look usual. Here they're set against its
// other runs. A backlog is evidence against an account, unlike a pileup, which is only reported.
part proofs/backlogs

import /src/account { Account }
import /src/calm { Calm, day_offsets, near_time, week_offsets, window_at, window_length }
import /src/demand { Amount, Demand }
import /src/process { Process, Resource, load_of, rate_of }
import /src/ranks
import /src/span { Span, day, hour }
import ./excess { CountedRuns, are_precedents, has_history, is_compared, is_larger, is_part_of }
import ./harmless { are_apart, covers_either, harmless_runs, largest_twice }
import ./inquiry { Inquiry }
import ./leeway { float_with_leeway, with_leeway }
import ./standing

const fewest_runs = 3

// How much of the log has to come before a backlog, or two of its gaps if that's more.
const least_history = 3 * hour

// Runs that piled up and ran during an overload, in order of launch.
pub data Backlog {
  processes: List<Process>,
  usual: Demand,    // What the job usually launches in their place.
  extra_load: F64,  // What they used during the overload beyond that and a fifth.
  is_routine: Bool,
}

// Whether they're the account's own, ran during the overload, and are larger or more frequent than
// usual.
pub spec fn Backlog.is_evidence(
  self,
  account: Account,
  calm: Calm,
  resource: Resource,
  span: Span,
) -> Bool {
  @processes.size > 0 and every process in @processes {
    account.processes.has(process)
      and process.span().overlaps(span)
      and is_excess(process, account, calm, resource, span)
  }
}

spec fn is_excess(
  run: Process,
  account: Account,
  calm: Calm,
  resource: Resource,
  span: Span,
) -> Bool {
  is_larger(run, account.processes, calm, resource) or any counted: CountedRuns {
    counted.runs.has(run) and counted.is_more_frequent(account.processes, calm, resource, span)
  }
}

// How large the account's processes get without trouble. Only the commands that may have piled up
// are listed.
pub type Jobs { by_command: Map<Size, Demand>, overall: Demand }

// Whether none of its sizes is less than the account's processes reached twice without trouble.
pub spec fn Jobs.is_of(self, account: Account, calm: Calm) -> Bool {
  covers(@overall, none, account.processes, calm)
    and every command, size in @by_command { is_usual_size(size, command, account.processes, calm) }
}

pub fn Jobs.learn(account: Account, calm: Calm) -> Jobs {
  claim result.is_of(account, calm)

  var by_command = Map<Size, Demand>(), lingering = Set<Size>()
  for process in account.processes {
    if process.duration > window_length and not calm.is_untroubled(process.span()) {
      lingering.add(process.command)
    }
  }

  harmless = harmless_runs(account, calm)
  if not lingering.is_empty() {
    for command, runs in harmless.group_by(process => process.command) {
      invariant every listed, size in by_command {
        is_usual_size(size, listed, account.processes, calm)
      }

      if not lingering.has(command) { continue }
      size = largest_twice(runs) else continue
      proof shows_usual_size(size, command, runs, account.processes, calm)
      by_command[command] = size
    }
  }

  Jobs { by_command, overall: largest_twice(harmless) else Demand {} }
}

// All of the account's runs that piled up with extra work.
pub fn Jobs.backlog(self, inquiry: Inquiry) -> Backlog? {
  claim if @is_of(inquiry.account, inquiry.calm) and result is some(backlog) {
    backlog.is_evidence(inquiry.account, inquiry.calm, inquiry.resource, inquiry.overload)
  }

  Inquiry { account, calm, resource, overload, running, .. } = inquiry
  var backlogs = List<Backlog>()
  for command, runs in running.group_by(process => process.command) {
    invariant if @is_of(account, calm) {
      every backlog in backlogs {
        every run in backlog.processes { is_excess(run, account, calm, resource, overload) }
      }
    }

    // A command with no history may be an old job under a new name.
    usual = @by_command.get(command) else @overall
    larger = runs.filter(run => run.size().on(resource) > with_leeway(usual.on(resource)))
    lasting = runs.filter(run => run.duration > window_length)
    prove runs == running.filter(process => process.command == command)
    prove if @is_of(account, calm) {
      every run in larger { is_larger(run, account.processes, calm, resource) }
    }

    proof part_of_part(
      account.processes,
      account.processes,
      process => process.start() < overload.to and process.exit > overload.from,
    )
    proof part_of_part(account.processes, running, process => process.command == command)
    proof part_of_part(account.processes, runs, run => run.duration > window_length)
    backlog = Candidate.among(inquiry, larger)?.as_grown(account, calm, usual)
      else multiplied(inquiry, lasting)
      else continue
    backlogs.push(backlog)
  }

  cited = Set.of(backlogs.flat_map(backlog => backlog.processes))
  processes = running.filter(process => cited.has(process))
  if processes.is_empty() { return none }

  var usual = Demand {}
  for backlog in backlogs { usual = usual.plus(backlog.usual) }
  Backlog {
    processes,
    usual,
    extra_load: backlogs.sum(backlog => backlog.extra_load),
    is_routine: backlogs.all(backlog => backlog.is_routine),
  }
}

// The candidate's extra work, if each of its runs is larger than this usual size and a fifth.
fn Candidate.as_grown(self, account: Account, calm: Calm, usual: Demand) -> Backlog? {
  claim if result is some(backlog) { backlog.processes == @runs }

  if @is_as_old_as_the_log(account, calm) { return none }

  allowed = F64(with_leeway(usual.on(@resource)))
  days = @other_days(calm, day_offsets)
  routine_days = days.count(other => {
    @count() <= with_leeway(@count_in(account, other.widened(near_time)))
  })

  Backlog {
    processes: @runs,
    usual: usual.scaled(@runs.size, 1),
    extra_load: @runs.sum(run => {
      F64(run.usage(@resource, @overload)) * (1.0 - allowed / F64(run.size().on(@resource)))
    }),
    is_routine: routine_days * 2 > days.size,
  }
}

// The extra work among one command's runs, if they're a candidate with too many in it.
fn multiplied(inquiry: Inquiry, runs: [Process]) -> Backlog? {
  proved require is_part_of(runs, inquiry.account.processes)
  proved require every run in runs {
    run.command == runs[0].command and run.span().overlaps(inquiry.overload)
  }

  claim if result is some(backlog) {
    every run in backlog.processes {
      is_excess(run, inquiry.account, inquiry.calm, inquiry.resource, inquiry.overload)
    }
  }

  Inquiry { account, calm, .. } = inquiry
  candidate = try Candidate.among(inquiry, runs)
  backlog = try candidate.as_multiplied(account, calm)
  prove candidate.counted()
    .is_more_frequent(account.processes, calm, inquiry.resource, inquiry.overload)
  backlog
}

// The candidate's extra work, if it has over twice as many runs as any other day had, and one more.
fn Candidate.as_multiplied(self, account: Account, calm: Calm) -> Backlog? {
  claim if result is some(backlog) {
    backlog.processes == @runs
      and @counted().outnumbers_other_days(account.processes, calm, @resource, @overload)
  }

  count = @count()
  days = @other_days(calm, day_offsets + week_offsets)
  if days.any(other => count <= 2 * @count_in(account, other.widened(near_time)) + 1) {
    return none
  }

  proof beats_each_day(self, account, calm, days)
  usual = try ranks.percentile(days.map(other => @count_in(account, other)), 75)
  load = load_of(@runs, @resource, @overload)
  Backlog {
    processes: @runs,
    usual: Demand.of(@runs).scaled(usual, count),
    extra_load: load * (1.0 - float_with_leeway(F64(usual)) / F64(count)),
    is_routine: false,
  }
}

// One command's runs that were launched one after another, and all ran on into an overload.
data Candidate {
  resource: Resource,
  overload: Span,
  runs: List<Process>,
  gap: Int,      // The median time from one to the next.
  size: Amount,  // The median run's.
  sample: Span,  // The part of their launches that's compared with other days.
}

// Returns the candidate among one command's runs, if there is one. The rules below take the runs in
// batches, one for each window that they started in.
fn Candidate.among(inquiry: Inquiry, runs: [Process]) -> Candidate? {
  claim if result is some(candidate) {
    candidate.resource == inquiry.resource
      and candidate.overload == inquiry.overload
      and candidate.counted().is_fair(inquiry.resource)
      and every run in candidate.runs { runs.has(run) }
  }

  claim if result is some(candidate) and is_part_of(runs, inquiry.account.processes) {
    is_part_of(candidate.runs, inquiry.account.processes)
  }

  Inquiry { account, calm, resource, overload, .. } = inquiry
  alike = alike_to_the_end(runs.chunks_by(run => window_at(run.start())), resource)
  if alike.size < fewest_runs { return none }

  gap = ranks.median(gaps_between(alike)) else panic("there are several batches")
  batches = after_daemons(alike, gap)
  first = batches[0][0].start()
  history = first - calm.first_exit()
  if not grew_slowly(batches, inquiry)
      or has_stopped_growing(batches, inquiry)
      or not is_enough_history(history, gap)
      or replaces_workers(batches, gap, inquiry) {
    return none
  }

  added = batches.filter(batch => not restarts_daemons(batch, inquiry))
  if added.size < fewest_runs { return none }

  windows = Set.of(added.map(launch_window))
  kept = runs.filter(run => run.start() >= first and windows.has(window_at(run.start())))
  proof part_of_part(
    account.processes,
    runs,
    run => run.start() >= first and windows.has(window_at(run.start())),
  )
  Candidate.since(first, history, kept, gap, resource, overload)
}

fn launch_window(batch: [Process]) -> Int { window_at(batch[0].start()) }

fn gaps_between(batches: [[Process]]) -> List<Int> {
  List.filled_by(batches.size - 1, at => batches[at + 1][0].start() - batches[at][0].start())
}

// Leaves out the last windows' launches if they're nothing like the rest, as a flood is nothing
// like the daemons before it. Runs that spin until they're killed are alike only in their rate.
fn alike_to_the_end(batches: [[Process]], resource: Resource) -> [[Process]] {
  sizes = batches.map(batch => F64(Demand.of(batch).on(resource)))
  rates = batches.map(batch => rate_of(batch, resource))
  batches[..max(end_of_likeness(sizes), end_of_likeness(rates))]
}

// The position after the last value that's within a factor of two of their median.
fn end_of_likeness(values: [F64]) -> Int {
  median = ranks.at_percentile(values.sorted_by(value => value), 50) else return 0
  values.find_last_where(value => median / 2.0 <= value <= median * 2.0).map(at => at + 1) else 0
}

// Leaves out any batches that came long before the rest, which are daemons.
fn after_daemons(batches: [[Process]], usual_gap: Int) -> [[Process]] {
  last_daemon =
    gaps_between(batches).find_last_where(gap => gap > max(day, 3 * usual_gap)) else return batches
  batches[last_daemon + 1..]
}

// Whether they began a day before the overload, or in calm windows. Quicker growth is a surge.
fn grew_slowly(batches: [[Process]], inquiry: Inquiry) -> Bool {
  standing.is_long_standing(inquiry.calm, inquiry.overload, launch_window(batches[0]))
    or batches.any(batch => inquiry.calm.looks_calm(launch_window(batch)))
}

// If even the newest is a daemon, all of them are.
fn has_stopped_growing(batches: [[Process]], inquiry: Inquiry) -> Bool {
  newest = batches[batches.size - 1]
  standing.is_long_standing(inquiry.calm, inquiry.overload, launch_window(newest))
}

// Whether enough of the log comes before the first run to show what the job did until then.
fn is_enough_history(history: Int, gap: Int) -> Bool { history >= max(least_history, 2 * gap) }

// Workers that take each other's places overlap too, but they were as many before.
fn replaces_workers(batches: [[Process]], gap: Int, inquiry: Inquiry) -> Bool {
  Inquiry { account, resource, overload, .. } = inquiry
  first = batches[0][0]
  at_first = account.running_in(Span { from: first.start(), to: first.start() + 1 })
  replaced = at_first.filter(other => {
    other.command == first.command and other.duration > gap and other.exit <= overload.from
  })

  2.0 * rate_of(replaced, resource) >= batches.sum(batch => rate_of(batch, resource))
}

fn restarts_daemons(batch: [Process], inquiry: Inquiry) -> Bool {
  Inquiry { account, resource, overload, .. } = inquiry
  load = load_of(batch, resource, overload)
  standing.is_restart(account, resource, overload, launch_window(batch), load)
}

// `history` is how much of the log comes before `first`.
fn Candidate.since(
  first: Int,
  history: Int,
  take runs: List<Process>,
  gap: Int,
  resource: Resource,
  overload: Span,
) -> Candidate {
  claim result.runs == old runs and result.resource == resource and result.overload == overload
  claim if every run in old runs { run.start() >= first } { result.counted().is_fair(resource) }

  // The sample is short enough for some other days to hold all of it.
  newest = runs.max_by(run => run.start()) else panic("it has runs")
  end = min(newest.start() + 1, first + history.round_down(day).clamp(day, 7 * day))
  size = ranks.median(runs.map(run => run.size().on(resource))) else panic("it has runs")
  Candidate { resource, overload, runs, gap, size, sample: Span { from: first, to: end } }
}

// Whether its command had runs as large when the log began. A job that always runs into trouble has
// no harmless run to show its size by.
fn Candidate.is_as_old_as_the_log(self, account: Account, calm: Calm) -> Bool {
  from = calm.first_exit()
  days = if @sample.from < from + day { 2 } else { 1 }
  others = account.launched_in(Span { from, to: from + max(days * day, 3 * @gap) })
    .filter(other => {
      other.command == @runs[0].command and not other.span().overlaps(@overload)
    })

  largest_twice(others) is some(size) and with_leeway(size.on(@resource)) >= @size
}

fn Candidate.is_as_large(self, process: Process) -> Bool {
  with_leeway(process.size().on(@resource)) >= @size
}

// How many runs of its median size or so the sample has.
fn Candidate.count(self) -> Int {
  claim result == @counted().count(@resource)

  @runs.count(run => @sample.has(run.start()) and @is_as_large(run))
}

// How many others of that size the account launched in this span, whatever their commands.
fn Candidate.count_in(self, account: Account, span: Span) -> Int {
  claim result == account.processes.count(other => {
    span.has(other.start())
      and 6 * other.request(@resource) >= 5 * @size
      and not other.span().overlaps(@overload)
  })

  account.launched_in(span)
    .count(other => @is_as_large(other) and not other.span().overlaps(@overload))
}

// The sample's time on the days that the log has, apart from those on which it was piling up.
fn Candidate.other_days(self, calm: Calm, offsets: [Int]) -> List<Span> {
  claim @has_days(result, calm, offsets)

  piling = Span { from: @sample.from, to: @overload.to }
  offsets.map(offset => @sample.shifted(offset * window_length)).filter(other => {
    not other.overlaps(piling)
      and calm.would_record(other.from)
      and calm.would_record(other.to)
      and calm.observes_any_of(other)
  })
}
