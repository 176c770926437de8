// Decides whether an account helped to cause an overload.
//
// An overload makes everyone's processes last longer, so everyone has more of them running, holds
// more memory, and has CPU time spill into it. None of that is evidence. The evidence is what an
// account launched, counted at the time of launch, set against what it usually launches then, or
// within three hours of then: an overload also delays the processes that wait for slowed ones.
// For memory, a process that's far larger than any usual one is evidence too. So are a job's runs
// that piled up slowly, if they're larger or more frequent than its others.
part proofs/blame

import ./account { Account }
import ./beat
import ./calm {
  Calm, Rhythm, day_offsets, near_rhythms, rhythms, week_offsets, window_at, window_length,
  window_of, window_span,
}
import ./daytime { Norm }
import ./demand { Amount, Demand }
import ./extra { has_same_launches, is_extra, stands_out }
import ./habits { Habits, amount_in, demand_in, requested }
import ./leeway { with_leeway }
import ./moves { OtherDay, Today }
import ./outsized { Outsized, is_largest_usual }
import ./overloads { Overload }
import ./pace { Pace }
import ./piles { Pile }
import ./process { Process, Resource, load_of }
import ./profile { Profile }
import ./ranks
import ./server { Server }
import ./span { Span }
import ./steady
import ./strays

// The share of the server that an account's extra load has to take up.
const least_share = 0.05

// The part of a slowed account's own load that has to be extra, for memory or the process limit.
const least_rise = 0.2

// The part of its extra load that moved work has to explain. Less can be found by chance.
const least_excuse = 0.05

// A window in which an account launched more than it usually does.
pub data Surge {
  window: Int,
  processes: List<Process>,  // Those launched in it that ran during the overload.
  usual: Demand,  // What it usually launches in their place.
  rest: Demand,  // The window's other usual work, which didn't run during the overload.
  demand: Amount,  // What they asked of the resource that's being judged.
  allowed: Amount,  // How much of that isn't extra.
  is_routine: Bool,  // Whether it does as much at this time on most days, overloads and all.
}

fn Surge.extra_fraction(self) -> F64 { 1.0 - F64(@allowed) / F64(@demand) }

pub type Evidence =
  | surges(List<Surge>)  // In order.
  | outsized(Outsized)
  | piled(Pile)

pub data Contribution {
  resource: Resource,
  share: F64,  // How much of the server its extra load took up, on average over the overload.
  evidence: Evidence,
}

// To the nearest whole. It goes by way of text, since on a tiny server it may not fit in an Int.
pub fn Contribution.percent(self) -> Amount {
  i128.parse((@share * 100.0).to_fixed(0)) catch _ { panic("a share is finite") }
}

// The processes that are held against the account, in order of launch.
pub fn Contribution.launched(self) -> List<Process> {
  claim every process in result { @cites(process) }

  match @evidence {
    :surges(surges) => surges.flat_map(surge => surge.processes)
    :outsized(found) => found.processes
    :piled(pile) => pile.processes
  }
}

pub spec fn Contribution.cites(self, process: Process) -> Bool {
  match @evidence {
    :surges(surges) => any surge in surges { surge.processes.has(process) }
    :outsized(found) => found.processes.has(process)
    :piled(pile) => pile.processes.has(process)
  }
}

pub fn Contribution.is_routine(self) -> Bool {
  match @evidence {
    :surges(surges) => surges.all(surge => surge.is_routine)
    :outsized(found) => found.is_routine
    :piled(pile) => pile.is_routine
  }
}

pub spec fn Contribution.has_evidence(self, account: Account, calm: Calm, span: Span) -> Bool {
  match @evidence {
    :surges(surges) => surges.size > 0
      and every surge in surges { surge.is_evidence(account, calm, @resource, span) }
    :outsized(found) => @resource is :memory and found.is_evidence(account, calm, span)
    :piled(pile) => pile.is_evidence(account, calm, @resource, span)
  }
}

// Whether the account launched something extra in the surge's window, and the surge has just the
// processes from that window that ran during the overload.
pub spec fn Surge.is_evidence(
  self,
  account: Account,
  calm: Calm,
  resource: Resource,
  span: Span,
) -> Bool {
  is_extra(account.processes, calm, resource, @window)
    and @processes.size > 0
    and @demand == @processes.sum(process => process.request(resource))
    and @processes == account.processes.filter(process => {
      window_of(process.start()) == @window and process.span().overlaps(span)
    })
}

// However long an account's processes are made to last, and whatever overload they run into, it's
// named only for windows that were extra before the change, for processes that were outsized, or
// for a pile of runs that are larger or more frequent than usual. The calm windows are the same for
// both.
pub proof fn lasting_longer_is_not_blamed(
  quick: Account,
  slow: Account,
  calm: Calm,
  server: Server,
  overload: Overload,
) {
  require has_same_launches(quick.processes, slow.processes)
  claim if judge(Profile.learn(slow, calm), server, overload) is some(found) {
    match found.evidence {
      :surges(surges) => surges.size > 0 and every surge in surges {
        is_extra(quick.processes, calm, found.resource, surge.window)
      }
      :outsized(big) => is_largest_usual(big.largest_usual, quick.processes, calm)
        and big.processes.size > 0
        and every process in big.processes { 5 * process.memory > 6 * big.largest_usual }
      :piled(pile) => pile.is_evidence(slow, calm, found.resource, overload.span)
    }
  }

  prove every resource: Resource {
    every window: Int {
      is_extra(slow.processes, calm, resource, window)
        == is_extra(quick.processes, calm, resource, window)
    }
  } by {
    extra.durations_are_ignored(quick.processes, slow.processes, calm, resource, window)
  }

  prove every size: Int {
    if is_largest_usual(size, slow.processes, calm) {
      is_largest_usual(size, quick.processes, calm)
    }
  } by {
    extra.largest_is_the_same(quick.processes, slow.processes, calm, size)
  }
}

// Returns the account's contribution to whichever strained resource it added most to, if any.
pub fn judge(profile: Profile, server: Server, overload: Overload) -> Contribution? {
  claim if result is some(found) {
    found.has_evidence(profile.account, profile.calm, overload.span)
  }

  by_window = judge_windows(profile, server, overload)
  by_size = judge_sizes(profile, server, overload)
  by_pile = judge_piles(profile, server, overload)
  larger_of(larger_of(by_window, by_size), by_pile)
}

// It's the first if they're equal.
fn larger_of(first: Contribution?, other: Contribution?) -> Contribution? {
  if other is some(found) and exceeds(found.share, first?.share else 0.0) { other } else { first }
}

// Judges each strained resource by the account's jobs that piled up slowly.
fn judge_piles(profile: Profile, server: Server, overload: Overload) -> Contribution? {
  require overload.span.from <= overload.span.to
  claim if result is some(found) {
    found.has_evidence(profile.account, profile.calm, overload.span)
  }

  Profile { account, calm, jobs, pace, .. } = profile
  span = overload.span
  running = account.running_in(span)
  var largest: Contribution? = none
  for resource in overload.strained(server) {
    load = load_of(running, resource, span)
    if server.share(resource, load, span.length()) < least_share { continue }

    pile = jobs.pile(account, calm, resource, span, running) else continue
    share = server.share(resource, pile.extra_load, span.length())
    if share >= (largest?.share else least_share)
        and not is_modest_rise(pace, running, resource, pile.extra_load, load) {
      largest = Contribution { resource, share, evidence: :piled(pile) }
    }
  }

  largest
}

// Judges the account's memory by its processes, one by one.
fn judge_sizes(profile: Profile, server: Server, overload: Overload) -> Contribution? {
  claim if result is some(found) {
    found.has_evidence(profile.account, profile.calm, overload.span)
  }

  Profile { account, calm, sizes, pace, .. } = profile
  if not overload.strained(server).has(:memory) { return none }

  span = overload.span
  found = try sizes.outsized(account, calm, span, server.usage(:memory, least_share, span.length()))
  outsized_load = found.extra_load(span)
  if server.share(:memory, outsized_load, span.length()) < least_share { return none }

  // If the large processes were there all along, what's new is only that the others last longer.
  added = F64(sizes.larger.usage(:memory, span))
    - steady.standing_load(sizes.larger, calm, server, :memory, span)
  if server.share(:memory, added, span.length()) < least_share { return none }

  running = account.running_in(span)
  load = load_of(running, :memory, span)
  extra = min(outsized_load, load - steady.standing_load(account, calm, server, :memory, span))
  share = server.share(:memory, extra, span.length())
  if share < least_share or is_modest_rise(pace, running, :memory, extra, load) { return none }

  Contribution { resource: :memory, share, evidence: :outsized(found) }
}

// Judges each strained resource by what the account launched in each window.
fn judge_windows(profile: Profile, server: Server, overload: Overload) -> Contribution? {
  claim if result is some(found) {
    found.has_evidence(profile.account, profile.calm, overload.span)
  }

  Profile { account, calm, habits, pace, .. } = profile
  span = overload.span
  running = account.running_in(span)
  var largest: Contribution? = none
  for resource in overload.strained(server) {
    load = load_of(running, resource, span)
    if server.share(resource, load, span.length()) < least_share { continue }

    suspected = find_surges(account, habits, calm, resource, span, running)
    if server.share(resource, extra_load(suspected, resource, span), span.length()) < least_share {
      continue
    }

    surges = excuse_moves(account, habits, calm, server, resource, span, suspected)
    if surges.is_empty() { continue }

    surge_load = extra_load(surges, resource, span)
    extra = min(surge_load, load - steady.standing_load(account, calm, server, resource, span))
    share = server.share(resource, extra, span.length())
    if share >= (largest?.share else least_share)
        and not is_modest_rise(pace, running, resource, extra, load) {
      largest = Contribution { resource, share, evidence: :surges(surges) }
    }
  }

  largest
}

// A slowed account's processes pile up, so that a few launches that bunched by chance come to hold
// much of the server. Their CPU time doesn't grow in that way.
fn is_modest_rise(
  pace: Pace?,
  running: [Process],
  resource: Resource,
  extra: F64,
  load: F64,
) -> Bool {
  resource is not :cpu
    and exceeds(least_rise * load, extra)
    and pace is some(usual)
    and Pace.of(running) is some(now)
    and now.is_slower_than(usual)
}

// Loads that are equal may differ in their last digits, if they were worked out in different ways.
fn exceeds(load: F64, other: F64) -> Bool { load > other * (1.0 + 1e-12) }

fn find_surges(
  account: Account,
  habits: Habits,
  calm: Calm,
  resource: Resource,
  span: Span,
  running: [Process],
) -> List<Surge> {
  claim if habits.is_of(account) {
    every surge in result { surge.is_evidence(account, calm, resource, span) }
  }

  var windows = running.map(process => window_at(process.start()))
  windows.dedup()
  var surges = List<Surge>()
  for window in windows {
    if steady.is_long_standing(calm, span, window) { continue }
    norm = Norm.at(account, habits, calm, resource, window, running)
    surge = surge_in(account, habits, calm, resource, span, window, norm) else continue
    load = extra_load([surge], resource, span)
    if steady.is_restart(account, resource, span, window, load) { continue }
    if after_beat(account, calm, resource, span, surge, norm.is_quiet) is some(left) {
      surges.push(left)
    }
  }

  surges
}

fn surge_in(
  account: Account,
  habits: Habits,
  calm: Calm,
  resource: Resource,
  span: Span,
  window: Int,
  norm: Norm,
) -> Surge? {
  claim if habits.is_of(account) and result is some(surge) {
    surge.window == window and surge.is_evidence(account, calm, resource, span)
  }

  followed: [Rhythm] = if norm.is_quiet { near_rhythms } else { rhythms }
  usual = try habits.usual(calm, followed, window)

  // Extra launches that were over before the overload began did it no harm.
  processes = running_among(account.launched_in(window_span(window)), span)
  proof both_filters(account.processes, window_span(window), window, span)
  demand = Demand.of(processes)

  // What's usual is for the whole window, so the usual work around a short overload uses some up.
  others = demand_in(account, window).beyond(demand)
  rest = usual_rest(account, calm, span, window).at_most(others).at_most(usual)
  counted = demand.plus(rest)
  allowed = allowance(usual, norm.one_more, counted.launches, resource)
  if counted.on(resource) <= allowed { return none }

  proof part_of_window(account.processes, processes, resource, window, span)
  prove every rhythm in followed {
    if habits.is_of(account) {
      stands_out(account.processes, resource, window, calm.peers(rhythm, window))
    }
  } by {
    above_usual(account, habits, resource, window, calm.peers(rhythm, window), usual.on(resource))
  }

  is_routine = habits.routine(calm, window) is some(routine)
    and counted.on(resource) <= allowance(routine, norm.one_more, counted.launches, resource)
  Surge {
    window,
    processes,
    usual: usual.beyond(rest),
    rest,
    demand: demand.on(resource),
    allowed: allowed - rest.on(resource),
    is_routine,
  }
}

// How much of a window's usual work would miss the overload, if the window is at an episode's edge.
// It's the lower quartile of the nearest calm windows, each with the overload moved along with it.
fn usual_rest(account: Account, calm: Calm, span: Span, window: Int) -> Demand {
  launch = window_span(window)
  is_inside = span.from <= launch.from and launch.to <= span.to
  if is_inside or calm.is_untroubled(launch) { return Demand {} }

  missed = calm.nearest(window).map(other => {
    moved = span.shifted((other - window) * window_length)
    launched = account.launched_in(window_span(other))
    Demand.of(launched).beyond(Demand.of(running_among(launched, moved)))
  })

  Demand.percentile(missed, 25) else Demand {}
}

// Judges a surge again, in case its heaviest process is a job that keeps a beat of its own.
fn after_beat(
  account: Account,
  calm: Calm,
  resource: Resource,
  span: Span,
  surge: Surge,
  is_quiet: Bool,
) -> Surge? {
  claim if result is some(left) { surge.is_same_work(left) }

  heaviest = surge.processes.max_by(process => process.usage(resource, span))
    else panic("a surge has processes")
  usual = beat.usual_with(account, calm, resource, heaviest, is_quiet) else return surge
  surge.after_move(usual, resource)
}

// Judges the surges again, allowing for the usual work that moved into their windows.
fn excuse_moves(
  account: Account,
  habits: Habits,
  calm: Calm,
  server: Server,
  resource: Resource,
  span: Span,
  surges: [Surge],
) -> List<Surge> {
  // Excusing moved work never makes a suspect of another window.
  claim every surge in result {
    any before in surges { before.is_same_work(surge) }
  }

  // Nor does it hide extra work. One other day gives all of the excuses, from what it really
  // launched, and whatever is over a fifth more than its excuse is still there.
  claim (every surge in surges { surge.outlasts(0, result) }) or any other: OtherDay {
    other.offset % 144 == 0
      and 1 <= other.offset.abs() / 144 <= 35
      and other.is_backed_by(account, calm, resource)
      and every surge in surges {
        surge.outlasts(amount_in(other.usual, resource, surge.window), result)
      }
  }

  today = Today(account, habits, span, surges.map(surge => surge.window))
  days = day_offsets.filter_map(offset => today.compare(account, habits, calm, resource, offset))
  weeks = week_offsets.filter_map(offset => today.compare(account, habits, calm, resource, offset))

  // All the surges are set against the same day, or one usual run could excuse a different run on
  // each.
  var left = copy surges
  if best_excuse(surges, days, weeks, resource, span) is some(other) {
    // This is the day that the claim asks for.
    prove other.offset % 144 == 0 and 1 <= other.offset.abs() / 144 <= 35
    prove other.is_backed_by(account, calm, resource)
    left = after_moves(surges, other, resource)
  }

  load = extra_load(left, resource, span)
  least = server.usage(resource, least_share, span.length())
  routine_days = days.count(other => {
    strays.is_slight(left.sum(surge => surge.new_load(other, resource, span)), load, least)
  })

  if routine_days * 2 > days.size { return as_routine(left) }

  left
}

fn as_routine(take surges: List<Surge>) -> List<Surge> {
  claim result.size == (old surges).size
  claim every at, surge in old surges {
    surge.is_same_work(result[at]) and result[at].allowed == surge.allowed
  }

  for edit surge in surges { surge.is_routine = true }
  surges
}

spec fn Surge.is_same_work(self, other: Surge) -> Bool {
  @window == other.window and @processes == other.processes and @demand == other.demand
}

// Whether all of its extra work beyond this excuse, and a fifth more, is among those that are left.
spec fn Surge.outlasts(self, excuse: Int, left: [Surge]) -> Bool {
  5 * @demand <= 6 * excuse or any after in left {
    @is_same_work(after) and (after.allowed <= @allowed or 5 * after.allowed <= 6 * excuse)
  }
}

// The day to excuse the surges by, if any helps enough. As for what's usual, it's the upper
// quartile, in whichever rhythm helps the account most.
fn best_excuse(
  surges: [Surge],
  days: [OtherDay],
  weeks: [OtherDay],
  resource: Resource,
  span: Span,
) -> OtherDay? {
  claim if result is some(best) {
    (any other in days { identical(other, best) }) or any other in weeks { identical(other, best) }
  }

  var best: OtherDay? = none
  var load_to_beat = extra_load(surges, resource, span) * (1.0 - least_excuse)
  for rhythm in [days, weeks] {
    (other, load) = upper_quartile(surges, rhythm, resource, span) else continue
    if load < load_to_beat {
      best = other
      load_to_beat = load
    }
  }

  best
}

// Of the days that show what's usual, the one at the upper quartile of relief, and the load it
// leaves.
fn upper_quartile(
  surges: [Surge],
  days: [OtherDay],
  resource: Resource,
  span: Span,
) -> (OtherDay, F64)? {
  claim if result is some((found, _)) {
    any other in days { identical(other, found) }
  }

  var outcomes = List<(Size, F64)>()
  for at, other in days {
    if not other.is_calm(resource) { continue }
    outcomes.push((at, extra_load(after_moves(surges, other, resource), resource, span)))
  }

  outcomes.sort_by(outcome => -outcome.1)
  (at, load) = try ranks.at_percentile(outcomes, 75)
  (days[at], load)
}

fn after_moves(surges: [Surge], other: OtherDay, resource: Resource) -> List<Surge> {
  claim every surge in result {
    any before in surges { before.is_same_work(surge) }
  }

  claim every surge in surges {
    surge.outlasts(amount_in(other.usual, resource, surge.window), result)
  }

  surges.filter_map(surge => surge.after_move(other.usual[surge.window], resource))
}

// What's left of the surge if this much moved work is usual. There's no room for one more process
// on top of that, since for an account that runs little else it would be a second run.
fn Surge.after_move(self, moved: Demand, resource: Resource) -> Surge? {
  claim (result is none) == (5 * (@demand + @rest.on(resource)) <= 6 * moved.on(resource))
  claim if result is some(after) {
    @is_same_work(after)
      and (after.allowed <= @allowed or 5 * after.allowed <= 6 * moved.on(resource))
  }

  allowed = with_leeway(moved.on(resource)) - @rest.on(resource)
  if @demand <= allowed { return none }

  // Some days are a little busier than usual, with nothing having moved.
  if moved.on(resource) <= with_leeway(@usual.plus(@rest).on(resource)) { return self }

  Surge { ..self, usual: @usual.at_least(moved.beyond(@rest)), allowed: max(@allowed, allowed) }
}

// How much of its extra load the other day didn't have too.
fn Surge.new_load(self, other: OtherDay, resource: Resource, span: Span) -> F64 {
  if @is_routine { return 0.0 }

  routine = with_leeway(other.routine[@window].on(resource)) - @rest.on(resource)
  strays.load_beyond(routine, @processes, resource, span) else extra_load([self], resource, span)
}

fn running_among(launched: [Process], span: Span) -> List<Process> {
  claim result == launched.filter(process => process.span().overlaps(span))

  var running = List<Process>()
  for process in launched {
    if process.span().overlaps(span) { running.push(process) }
  }

  running
}

// How much demand still passes as usual. There's room for one more ordinary process, since a job
// whose period doesn't divide the window falls into some windows once more than into others.
// So a lone ordinary process always passes, even in a window that usually has a smaller one.
fn allowance(usual: Demand, typical: Amount, launches: i128, resource: Resource) -> i128 {
  claim result >= usual.on(resource) * 6 / 5

  one_more = if launches > usual.launches { typical } else { 0 }
  with_leeway(max(usual.on(resource) + one_more, typical))
}

fn extra_load(surges: [Surge], resource: Resource, span: Span) -> F64 {
  surges.sum(surge => surge.extra_fraction() * load_of(surge.processes, resource, span))
}
