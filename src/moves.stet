// Finds the work that an account also does on another day, at a somewhat different time.
import ./account { Account }
import ./calm { Calm, window_at, window_length, window_span }
import ./habits { Demand, Habits, with_leeway }
import ./pairing { Pairing, Role, Run, longest_move }
import ./process { Process, Resource }
import ./span { Span }
import ./tally { Tally }

// How far from the suspects runs are paired. One that's out of a suspect's reach still matters, as
// it may take the usual run that a nearer one needs, or leave it free.
const margin = 4 * longest_move

// What another day would have launched in each suspect window, had its runs started when today's
// did.
pub data OtherDay {
  usual: Map<Int, Demand>,    // Counting only what it launched in calm windows.
  routine: Map<Int, Demand>,  // Counting everything.
}

// Whether most of that was launched in calm windows. If not, the day doesn't show what's usual.
pub fn OtherDay.is_calm(self, resource: Resource) -> Bool {
  in_calm = @usual.values().sum(demand => demand.on(resource))
  @routine.values().sum(demand => demand.on(resource)) <= 2 * in_calm
}

// An account's launches around an overload.
pub type Today { overload: Span, suspect_windows: Set<Int>, period: Span, tally: Tally }

// The suspects are the runs that started in these windows, which are in order, and ran during the
// overload.
pub fn Today.new(account: Account, habits: Habits, overload: Span, windows: [Int]) -> Today {
  require windows.size > 0

  period = Span {
    from: window_span(windows[0]).from - margin,
    to: window_span(windows[windows.size - 1]).to + margin,
  }

  tally = Tally(account, habits.busy_windows, period, 0)
  Today { overload, suspect_windows: Set.of(windows), period, tally }
}

// Compares today with the day that's `offset` windows away, if the log has that part of it.
pub fn Today.compare(
  self,
  account: Account,
  habits: Habits,
  calm: Calm,
  resource: Resource,
  offset: Int,
) -> OtherDay? {
  shift = offset * window_length
  spans = @suspect_windows.map(window => window_span(window + offset))
  if not spans.any(span => calm.observes_any_of(span.widened(longest_move))) { return none }

  other = Tally(account, habits.busy_windows, @period, offset)
  changes = @tally.changes_from(other, calm)
  var runs =
    @tally.changed(account, changes).map(process => { run_of(process, @role(calm, process), 0) })

  for process in other.changed(account, changes) {
    // A run that would have exited outside the log isn't known to be missing from today.
    if calm.would_record(process.exit - shift) { runs.push(run_of(process, :usual, shift)) }
  }

  pairing = Pairing(runs, @period)
  launched = Map.of(@suspect_windows.keys(), window => {
    (window, Demand.of(account.launched_in(window_span(window + offset))))
  })

  OtherDay {
    usual: rearranged(launched, pairing, resource, window => calm.has(window + offset)),
    routine: rearranged(launched, pairing, resource, _ => true),
  }
}

fn Today.role(self, calm: Calm, process: Process) -> Role {
  span = process.span()
  if span.overlaps(@overload) and @suspect_windows.has(window_at(span.from)) { return :suspect }
  if span.from >= @overload.to and not calm.is_untroubled(span) { return :judged_later }
  :bystander
}

fn run_of(process: Process, role: Role, shift: Int) -> Run {
  Run { role, start: process.start() - shift, cpu: process.cpu, memory: process.memory }
}

// Moves the other day's runs to their partners' windows, and returns the demand that this gives
// each suspect window. The other day counts only in the windows that `counts` accepts.
fn rearranged(
  launched: Map<Int, Demand>,
  pairing: Pairing,
  resource: Resource,
  counts: fn(Int) -> Bool,
) -> Map<Int, Demand> {
  var demands = Map<Int, Demand>(), unmatched = unmatched_work(pairing, resource)
  for window, demand in launched {
    demands[window] = if counts(window) { demand } else { Demand {} }
  }

  for at, usual in pairing.runs {
    partner = pairing.partner(at) else continue
    from = window_at(usual.start)
    to = window_at(partner.start)
    if usual.role is not :usual or not counts(from) { continue }
    if demands.has(from) { demands[from] = demands[from].beyond(usual.size()) }
    if partner.role is not :suspect { continue }

    // A run is worth no more than its partner, so it can't cover for others. And any new work in
    // a window that it left may already pass as usual in its name, so it's worth that much less.
    worth = usual.size().at_most(partner.size())
    spent = if from == to { 0 } else { unmatched[from].clamp(0, worth.on(resource)) }
    unmatched[from] -= spent
    if spent > 0 and spent == worth.on(resource) { continue }
    demands[to] = demands[to].plus(worth.beyond(Demand.only(resource, spent)))
  }

  demands
}

// For each window, today's work that no partner covers, less the usual runs that have no partner.
fn unmatched_work(pairing: Pairing, resource: Resource) -> Map<Int, i128> {
  var work = Map<Int, i128>()
  for at, run in pairing.runs {
    edit total = work.get_or_insert(window_at(run.start), 0)
    partner = pairing.partner(at)
    if run.role is not :usual {
      covered = with_leeway(partner?.size().on(resource) else 0)
      total += max(run.size().on(resource) - covered, 0)
    } else if partner is none {
      total -= run.size().on(resource)
    }
  }

  work
}
