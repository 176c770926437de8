// Finds the windows in which an account launched more into an overload than it usually does.
part proofs/surges

import /src/account { Account }
import /src/calm {
  Calm, Rhythm, near_rhythms, rhythms, window_at, window_length, window_of, window_span,
}
import /src/demand { Amount, Demand }
import /src/process { Process, Resource, load_of }
import /src/span { Span }
import ./beat
import ./daytime { Norm }
import ./extra { is_extra, stands_out }
import ./habits { Habits, demand_in, requested }
import ./inquiry { Inquiry }
import ./leeway { with_leeway }
import ./standing

// A window in which an account launched more than it usually does.
pub data Surge {
  window: Int,
  processes: List<Process>,  // Those launched in it that ran during the overload.
  usual: Demand,  // What it usually launches in their place.
  rest: Demand,  // The window's other usual work, which didn't run during the overload.
  demand: Amount,  // What they asked of the resource that's being judged.
  allowed: Amount,  // How much of that isn't extra.
  is_routine: Bool,  // Whether it does as much at this time on most days, overloads and all.
}

pub fn Surge.extra_fraction(self) -> F64 { 1.0 - F64(@allowed) / F64(@demand) }

pub fn extra_load_of(surges: [Surge], inquiry: Inquiry) -> F64 {
  surges.sum(surge => {
    surge.extra_fraction() * load_of(surge.processes, inquiry.resource, inquiry.overload)
  })
}

// Whether the account launched something extra in the surge's window, and the surge has just the
// processes from that window that ran during the overload.
pub spec fn Surge.is_evidence(
  self,
  account: Account,
  calm: Calm,
  resource: Resource,
  span: Span,
) -> Bool {
  is_extra(account.processes, calm, resource, @window)
    and @processes.size > 0
    and @demand == @processes.sum(process => process.request(resource))
    and @processes == account.processes.filter(process => {
      window_of(process.start()) == @window and process.span().overlaps(span)
    })
}

// Daemons are left out, as are the usual runs of a job that keeps its own beat.
pub fn find_surges(inquiry: Inquiry) -> List<Surge> {
  claim every surge in result {
    surge.is_evidence(inquiry.account, inquiry.calm, inquiry.resource, inquiry.overload)
  }

  Inquiry { account, calm, resource, overload, running, .. } = inquiry
  var windows = running.map(process => window_at(process.start()))
  windows.dedup()
  var surges = List<Surge>()
  for window in windows {
    if standing.is_long_standing(calm, overload, window) { continue }
    norm = Norm.at(inquiry, window)
    surge = surge_in(inquiry, window, norm) else continue
    load = extra_load_of([surge], inquiry)
    if standing.is_restart(account, resource, overload, window, load) { continue }
    if after_beat(inquiry, surge, norm.is_quiet) is some(left) { surges.push(left) }
  }

  surges
}

fn surge_in(inquiry: Inquiry, window: Int, norm: Norm) -> Surge? {
  claim if result is some(surge) {
    surge.window == window
      and surge.is_evidence(inquiry.account, inquiry.calm, inquiry.resource, inquiry.overload)
  }

  Inquiry { account, habits, calm, resource, overload, .. } = inquiry
  followed: [Rhythm] = if norm.is_quiet { near_rhythms } else { rhythms }
  usual = try habits.usual(calm, followed, window)

  // Extra launches that were over before the overload began did it no harm.
  processes = running_among(account.launched_in(window_span(window)), overload)
  proof both_filters(account.processes, window_span(window), window, overload)
  demand = Demand.of(processes)

  // What's usual is for the whole window, so the usual work around a short overload uses some up.
  others = demand_in(account, window).beyond(demand)
  rest = usual_rest(inquiry, window).at_most(others).at_most(usual)
  counted = demand.plus(rest)
  allowed = allowance(usual, norm.one_more, counted.launches, resource)
  if counted.on(resource) <= allowed { return none }

  proof part_of_window(account.processes, processes, resource, window, overload)
  prove every rhythm in followed {
    stands_out(account.processes, resource, window, calm.peers(rhythm, window))
  } by {
    above_usual(account, habits, resource, window, calm.peers(rhythm, window), usual.on(resource))
  }

  is_routine = habits.routine(calm, window) is some(routine)
    and counted.on(resource) <= allowance(routine, norm.one_more, counted.launches, resource)
  Surge {
    window,
    processes,
    usual: usual.beyond(rest),
    rest,
    demand: demand.on(resource),
    allowed: allowed - rest.on(resource),
    is_routine,
  }
}

// How much demand still passes as usual. There's room for one more ordinary process, since a job
// whose period doesn't divide the window falls into some windows once more than into others.
// So a lone ordinary process always passes, even in a window that usually has a smaller one.
fn allowance(usual: Demand, typical: Amount, launches: i128, resource: Resource) -> i128 {
  claim result >= usual.on(resource) * 6 / 5

  one_more = if launches > usual.launches { typical } else { 0 }
  with_leeway(max(usual.on(resource) + one_more, typical))
}

// How much of a window's usual work would miss the overload, if the window is at an episode's edge.
// It's the lower quartile of the nearest calm windows, each with the overload moved along with it.
fn usual_rest(inquiry: Inquiry, window: Int) -> Demand {
  Inquiry { account, calm, overload, .. } = inquiry
  launch = window_span(window)
  is_inside = overload.from <= launch.from and launch.to <= overload.to
  if is_inside or calm.is_untroubled(launch) { return Demand {} }

  missed = calm.nearest(window).map(other => {
    moved = overload.shifted((other - window) * window_length)
    launched = account.launched_in(window_span(other))
    Demand.of(launched).beyond(Demand.of(running_among(launched, moved)))
  })

  Demand.percentile(missed, 25) else Demand {}
}

fn running_among(launched: [Process], span: Span) -> List<Process> {
  claim result == launched.filter(process => process.span().overlaps(span))

  var running = List<Process>()
  for process in launched {
    if process.span().overlaps(span) { running.push(process) }
  }

  running
}

// Judges a surge again, in case its heaviest process is a job that keeps a beat of its own.
fn after_beat(inquiry: Inquiry, surge: Surge, is_quiet: Bool) -> Surge? {
  claim if result is some(left) { surge.is_same_work(left) }

  Inquiry { account, calm, resource, overload, .. } = inquiry
  heaviest = surge.processes.max_by(process => process.usage(resource, overload))
    else panic("a surge has processes")
  usual = beat.usual_with(account, calm, resource, heaviest, is_quiet) else return surge
  surge.after_excuse(usual, resource)
}

// What's left of the surge if this much is usual in its window, by a job's beat or because work
// moved there. There's no room for one more process on top of that, since for an account that runs
// little else it would be a second run.
pub fn Surge.after_excuse(self, excuse: Demand, resource: Resource) -> Surge? {
  claim (result is none) == (5 * (@demand + @rest.on(resource)) <= 6 * excuse.on(resource))
  claim if result is some(after) {
    @is_same_work(after)
      and (after.allowed <= @allowed or 5 * after.allowed <= 6 * excuse.on(resource))
  }

  allowed = with_leeway(excuse.on(resource)) - @rest.on(resource)
  if @demand <= allowed { return none }

  // Some days are a little busier than usual, with nothing having moved.
  if excuse.on(resource) <= with_leeway(@usual.plus(@rest).on(resource)) { return self }

  Surge { ..self, usual: @usual.at_least(excuse.beyond(@rest)), allowed: max(@allowed, allowed) }
}

pub spec fn Surge.is_same_work(self, other: Surge) -> Bool {
  @window == other.window and @processes == other.processes and @demand == other.demand
}
