// Finds the work that an account also does on another day, at a somewhat different time.
//
// Here a window is calm if it looks calm. Near an end of the log some runs may be missing, but
// those that were recorded still show what the account does.
part proofs/moves

import /src/account { Account }
import /src/calm { Calm, near_time, window_at, window_length, window_of, window_span }
import /src/demand { Demand }
import /src/process { Process, Resource }
import /src/span { Span, day }
import ./habits { Habits, amount_in, requested }
import ./leeway { with_leeway }
import ./pairing { Pairing, Role, Run }
import ./tally { Tally }

// How far from the suspects runs are paired. One that's out of a suspect's reach still matters, as
// it may take the usual run that a nearer one needs, or leave it free.
const margin = 4 * near_time

// What another day would have launched in each suspect window, had its runs started when today's
// did.
pub data OtherDay {
  offset: Int,                // How many windows from today it is.
  usual: Map<Int, Demand>,    // Counting only what it launched in calm windows.
  routine: Map<Int, Demand>,  // Counting everything.
}

// Whether most of that was launched in calm windows. If not, the day doesn't show what's usual.
pub fn OtherDay.is_calm(self, resource: Resource) -> Bool {
  in_calm = @usual.values().sum(demand => demand.on(resource))
  @routine.values().sum(demand => demand.on(resource)) <= 2 * in_calm
}

// Whether no run of windows is given more than the account really launched on that day, in calm
// windows within three hours of it. So no run is counted twice, or for more than its size.
pub spec fn OtherDay.is_backed_by(self, account: Account, calm: Calm, resource: Resource) -> Bool {
  every first: i32 {
    every end: i32 {
      if first < end {
        given(@usual, resource, first, end)
          <= in_calm(account, calm, resource, first - 18 + @offset, end + 18 + @offset)
      }
    }
  }
}

spec fn given(demands: Map<Int, Demand>, resource: Resource, first: Int, end: Int) -> Int {
  decreases end - first

  if end <= first { return 0 }
  given(demands, resource, first, end - 1) + amount_in(demands, resource, end - 1)
}

// What the account launched in the calm windows from `first` up to `end`.
spec fn in_calm(account: Account, calm: Calm, resource: Resource, first: Int, end: Int) -> Int {
  account.processes.sum(process => {
    window = window_of(process.start())
    if first <= window < end and calm.looks_calm(window) { process.request(resource) } else { 0 }
  })
}

// An account's launches around an overload.
pub type Today { overload: Span, suspect_windows: Set<Int>, period: Span, tally: Tally }

// The suspects are the runs that started in these windows, which are in order, and ran during the
// overload.
pub fn Today.new(account: Account, habits: Habits, overload: Span, windows: [Int]) -> Today {
  require windows.size > 0

  period = Span {
    from: window_span(windows[0]).from - margin,
    to: window_span(windows[windows.size - 1]).to + margin,
  }

  tally = Tally(account, habits.busy_windows, period, 0)
  Today { overload, suspect_windows: Set.of(windows), period, tally }
}

// Compares today with the day that's `offset` windows away, if the log has that part of it.
pub fn Today.compare(
  self,
  account: Account,
  habits: Habits,
  calm: Calm,
  resource: Resource,
  offset: Int,
) -> OtherDay? {
  claim if result is some(other) {
    other.offset == offset and other.is_backed_by(account, calm, resource)
  }

  spans = @suspect_windows.map(window => window_span(window + offset))
  if not spans.any(span => is_logged(account, calm, span.widened(near_time))) { return none }

  pairing = Pairing(@changed_runs(account, habits, calm, offset), @period)
  moves = moves_in(pairing)
  unmatched = unmatched_work(pairing, resource)
  launched = @launched_at(account, offset)
  calm_moves = moves.filter(move => calm.looks_calm(move.from + offset))
  usual = rearranged(only_calm(launched, calm, offset), calm_moves, copy unmatched, resource)
  other = OtherDay { offset, usual, routine: rearranged(launched, moves, unmatched, resource) }
  prove every window: Int {
    is_accounted_for(other, calm_moves, account, calm, resource, window)
  } by {
    one_window(account, calm, resource, window + offset)
  }

  proof is_backed(other, calm_moves, account, calm, resource)
  other
}

// Whether the log shows what the account did then. An old daemon's launch is no record of its day.
fn is_logged(account: Account, calm: Calm, span: Span) -> Bool {
  calm.observes_any_of(span) or account.launched_in(span).any(process => process.duration < day)
}

// The runs that are among the differences between today and the other day.
fn Today.changed_runs(
  self,
  account: Account,
  habits: Habits,
  calm: Calm,
  offset: Int,
) -> List<Run> {
  // The usual ones are real, and none is there twice.
  claim every resource: Resource {
    every window: Int {
      usual_work(result, resource, window)
        <= requested(account.processes, resource, window + offset)
    }
  }

  shift = offset * window_length
  other = Tally(account, habits.busy_windows, @period, offset)
  changes = @tally.changes_from(other, calm)
  var runs =
    @tally.changed(account, changes).map(process => { run_of(process, @role(calm, process), 0) })

  changed = other.changed(account, changes)
  for at, process in changed {
    invariant every resource: Resource {
      every window: Int {
        usual_work(runs, resource, window) <= requested(changed[..at], resource, window + offset)
      }
    }

    // A run that would have exited outside the log isn't known to be missing from today.
    if calm.would_record(process.exit - shift) { runs.push(run_of(process, :usual, shift)) }
  }

  runs
}

// What the other day launched in each suspect window.
fn Today.launched_at(self, account: Account, offset: Int) -> Map<Int, Demand> {
  claim every window, demand in result {
    every resource: Resource {
      demand.on(resource) == requested(account.processes, resource, window + offset)
    }
  }

  Map.of(@suspect_windows.keys(), window => (window, habits.demand_in(account, window + offset)))
}

fn only_calm(launched: Map<Int, Demand>, calm: Calm, offset: Int) -> Map<Int, Demand> {
  claim every window, demand in result {
    launched.has(window)
      and demand
        == if calm.includes_by_looks(window + offset) { launched[window] } else { Demand {} }
  }

  var demands = Map<Int, Demand>()
  for window, demand in launched {
    demands[window] = if calm.looks_calm(window + offset) { demand } else { Demand {} }
  }

  demands
}

fn Today.role(self, calm: Calm, process: Process) -> Role {
  claim result is not :usual

  span = process.span()
  if span.overlaps(@overload) and @suspect_windows.has(window_at(span.from)) { return :suspect }
  if span.from >= @overload.to and not calm.is_untroubled(span) { return :judged_later }
  :bystander
}

fn run_of(process: Process, role: Role, shift: Int) -> Run {
  Run { role, start: process.start() - shift, cpu: process.cpu, memory: process.memory }
}

// A usual run that has a partner, with the windows that the two start in.
data Move {
  from: Int,
  to: Int,
  usual: Demand,
  suspect: Demand?,  // The partner's size, if it's a suspect.
}

fn moves_in(pairing: Pairing) -> List<Move> {
  // Each usual run moves once at most, and by no more than the 18 windows in three hours.
  claim every move in result { -18 <= move.to - move.from <= 18 }
  claim every resource: Resource {
    every window: Int {
      left(result, resource, window, window + 1) <= usual_work(pairing.runs, resource, window)
    }
  }

  var moves = List<Move>()
  for at, run in pairing.runs {
    invariant every resource: Resource {
      every window: Int {
        left(moves, resource, window, window + 1)
          <= usual_work(pairing.runs[..at], resource, window)
      }
    }

    if run.role is not :usual { continue }
    partner = pairing.partner(at) else continue
    moves.push(Move {
      from: window_at(run.start),
      to: window_at(partner.start),
      usual: run.size(),
      suspect: if partner.role is :suspect { partner.size() } else { none },
    })
  }

  moves
}

// Makes the moves, and returns the demand that this gives each suspect window.
fn rearranged(
  launched: Map<Int, Demand>,
  moves: [Move],
  take unmatched: Map<Int, i128>,
  resource: Resource,
) -> Map<Int, Demand> {
  // A window loses all of each run that left it. For each that arrived, it gains no more than the
  // smaller of that run and its partner.
  claim every window: Int {
    amount_in(result, resource, window) <= most_after(launched, moves, resource, window)
  }

  var demands = copy launched
  for at, move in moves {
    invariant every window: Int {
      amount_in(demands, resource, window) <= most_after(launched, moves[..at], resource, window)
    }

    Move { from, to, usual, .. } = move
    if demands.has(from) { demands[from] = demands[from].beyond(usual) }
    suspect = move.suspect else continue

    // A run is worth no more than its partner, so it can't cover for others. And any new work in
    // a window that it left may already pass as usual in its name, so it's worth that much less.
    worth = usual.at_most(suspect)
    spent = if from == to { 0 } else { unmatched[from].clamp(0, worth.on(resource)) }
    unmatched[from] -= spent
    if spent > 0 and spent == worth.on(resource) { continue }
    demands[to] = demands[to].plus(worth.beyond(Demand.only(resource, spent)))
  }

  demands
}

spec fn most_after(
  launched: Map<Int, Demand>,
  moves: [Move],
  resource: Resource,
  window: Int,
) -> Int {
  max(amount_in(launched, resource, window) - left(moves, resource, window, window + 1), 0)
    + arrived(moves, resource, window, window + 1)
}

// The size of the runs that left the windows from `first` up to `end`.
spec fn left(moves: [Move], resource: Resource, first: Int, end: Int) -> Int {
  moves.sum(move => if first <= move.from < end { move.usual.on(resource) } else { 0 })
}

// What the runs that arrived in those windows are worth.
spec fn arrived(moves: [Move], resource: Resource, first: Int, end: Int) -> Int {
  moves.sum(move => {
    if first <= move.to < end and move.suspect is some(suspect) {
      min(move.usual.on(resource), suspect.on(resource))
    } else {
      0
    }
  })
}

spec fn usual_work(runs: [Run], resource: Resource, window: Int) -> Int {
  runs.sum(run => if run.role is :usual and window_of(run.start) == window {
    run.size().on(resource)
  } else {
    0
  })
}

// For each window, today's work that no partner covers, less the usual runs that have no partner.
fn unmatched_work(pairing: Pairing, resource: Resource) -> Map<Int, i128> {
  var work = Map<Int, i128>()
  for at, run in pairing.runs {
    edit total = work.get_or_insert(window_at(run.start), 0)
    partner = pairing.partner(at)
    if run.role is not :usual {
      covered = with_leeway(partner?.size().on(resource) else 0)
      total += max(run.size().on(resource) - covered, 0)
    } else if partner is none {
      total -= run.size().on(resource)
    }
  }

  work
}
