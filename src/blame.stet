// Decides whether an account helped to cause an overload.
//
// An overload makes everyone's processes last longer, so everyone has more of them running, holds
// more memory, and has CPU time spill into it. None of that is evidence. The evidence is what an
// account launched, counted at the time of launch, set against what it usually launches then, or
// within three hours of then: an overload also delays the processes that wait for slowed ones.
// For memory, a process that's far larger than any usual one is evidence too. So are a job's runs
// that piled up slowly, if they're larger or more frequent than its others.
import ./account { Account }
import ./calm { Calm }
import ./demand { Amount }
import ./excuses { excuse_moves }
import ./extra { has_same_launches, is_extra }
import ./outsized { Outsized, is_largest_usual }
import ./overloads { Overload }
import ./pace { Pace }
import ./piles { Pile }
import ./process { Process, Resource, load_of }
import ./profile { Profile }
import ./server { Server }
import ./span { Span }
import ./steady
import ./surges { Surge, extra_load, find_surges }

// The share of the server that an account's extra load has to take up.
pub const least_share = 0.05

// The part of a slowed account's own load that has to be extra, for memory or the process limit.
const least_rise = 0.2

pub type Evidence =
  | surges(List<Surge>)  // In order.
  | outsized(Outsized)
  | piled(Pile)

pub data Contribution {
  resource: Resource,
  share: F64,  // How much of the server its extra load took up, on average over the overload.
  evidence: Evidence,
}

// To the nearest whole. It goes by way of text, since on a tiny server it may not fit in an Int.
pub fn Contribution.percent(self) -> Amount {
  i128.parse((@share * 100.0).to_fixed(0)) catch _ { panic("a share is finite") }
}

// The processes that are held against the account, in order of launch.
pub fn Contribution.launched(self) -> List<Process> {
  claim every process in result { @cites(process) }

  match @evidence {
    :surges(surges) => surges.flat_map(surge => surge.processes)
    :outsized(found) => found.processes
    :piled(pile) => pile.processes
  }
}

pub spec fn Contribution.cites(self, process: Process) -> Bool {
  match @evidence {
    :surges(surges) => any surge in surges { surge.processes.has(process) }
    :outsized(found) => found.processes.has(process)
    :piled(pile) => pile.processes.has(process)
  }
}

pub fn Contribution.is_routine(self) -> Bool {
  match @evidence {
    :surges(surges) => surges.all(surge => surge.is_routine)
    :outsized(found) => found.is_routine
    :piled(pile) => pile.is_routine
  }
}

pub spec fn Contribution.has_evidence(self, account: Account, calm: Calm, span: Span) -> Bool {
  match @evidence {
    :surges(surges) => surges.size > 0
      and every surge in surges { surge.is_evidence(account, calm, @resource, span) }
    :outsized(found) => @resource is :memory and found.is_evidence(account, calm, span)
    :piled(pile) => pile.is_evidence(account, calm, @resource, span)
  }
}

// However long an account's processes are made to last, and whatever overload they run into, it's
// named only for windows that were extra before the change, for processes that were outsized, or
// for a pile of runs that are larger or more frequent than usual. The calm windows are the same for
// both.
pub proof fn lasting_longer_is_not_blamed(
  quick: Account,
  slow: Account,
  calm: Calm,
  server: Server,
  overload: Overload,
) {
  require has_same_launches(quick.processes, slow.processes)
  claim if judge(Profile.learn(slow, calm), server, overload) is some(found) {
    match found.evidence {
      :surges(surges) => surges.size > 0 and every surge in surges {
        is_extra(quick.processes, calm, found.resource, surge.window)
      }
      :outsized(big) => is_largest_usual(big.largest_usual, quick.processes, calm)
        and big.processes.size > 0
        and every process in big.processes { 5 * process.memory > 6 * big.largest_usual }
      :piled(pile) => pile.is_evidence(slow, calm, found.resource, overload.span)
    }
  }

  prove every resource: Resource {
    every window: Int {
      is_extra(slow.processes, calm, resource, window)
        == is_extra(quick.processes, calm, resource, window)
    }
  } by {
    extra.durations_are_ignored(quick.processes, slow.processes, calm, resource, window)
  }

  prove every size: Int {
    if is_largest_usual(size, slow.processes, calm) {
      is_largest_usual(size, quick.processes, calm)
    }
  } by {
    extra.largest_is_the_same(quick.processes, slow.processes, calm, size)
  }
}

// Returns the account's contribution to whichever strained resource it added most to, if any.
pub fn judge(profile: Profile, server: Server, overload: Overload) -> Contribution? {
  claim if result is some(found) {
    found.has_evidence(profile.account, profile.calm, overload.span)
  }

  by_window = judge_windows(profile, server, overload)
  by_size = judge_sizes(profile, server, overload)
  by_pile = judge_piles(profile, server, overload)
  larger_of(larger_of(by_window, by_size), by_pile)
}

// It's the first if they're equal.
fn larger_of(first: Contribution?, other: Contribution?) -> Contribution? {
  if other is some(found) and exceeds(found.share, first?.share else 0.0) { other } else { first }
}

// Judges each strained resource by the account's jobs that piled up slowly.
fn judge_piles(profile: Profile, server: Server, overload: Overload) -> Contribution? {
  require overload.span.from <= overload.span.to
  claim if result is some(found) {
    found.has_evidence(profile.account, profile.calm, overload.span)
  }

  Profile { account, calm, jobs, pace, .. } = profile
  span = overload.span
  running = account.running_in(span)
  var largest: Contribution? = none
  for resource in overload.strained(server) {
    load = load_of(running, resource, span)
    if server.share(resource, load, span.length()) < least_share { continue }

    pile = jobs.pile(account, calm, resource, span, running) else continue
    share = server.share(resource, pile.extra_load, span.length())
    if share >= (largest?.share else least_share)
        and not is_modest_rise(pace, running, resource, pile.extra_load, load) {
      largest = Contribution { resource, share, evidence: :piled(pile) }
    }
  }

  largest
}

// Judges the account's memory by its processes, one by one.
fn judge_sizes(profile: Profile, server: Server, overload: Overload) -> Contribution? {
  claim if result is some(found) {
    found.has_evidence(profile.account, profile.calm, overload.span)
  }

  Profile { account, calm, sizes, pace, .. } = profile
  if not overload.strained(server).has(:memory) { return none }

  span = overload.span
  found = try sizes.outsized(account, calm, span, server.usage(:memory, least_share, span.length()))
  outsized_load = found.extra_load(span)
  if server.share(:memory, outsized_load, span.length()) < least_share { return none }

  // If the large processes were there all along, what's new is only that the others last longer.
  added = F64(sizes.larger.usage(:memory, span))
    - steady.standing_load(sizes.larger, calm, server, :memory, span)
  if server.share(:memory, added, span.length()) < least_share { return none }

  running = account.running_in(span)
  load = load_of(running, :memory, span)
  extra = min(outsized_load, load - steady.standing_load(account, calm, server, :memory, span))
  share = server.share(:memory, extra, span.length())
  if share < least_share or is_modest_rise(pace, running, :memory, extra, load) { return none }

  Contribution { resource: :memory, share, evidence: :outsized(found) }
}

// Judges each strained resource by what the account launched in each window.
fn judge_windows(profile: Profile, server: Server, overload: Overload) -> Contribution? {
  claim if result is some(found) {
    found.has_evidence(profile.account, profile.calm, overload.span)
  }

  Profile { account, calm, habits, pace, .. } = profile
  span = overload.span
  running = account.running_in(span)
  var largest: Contribution? = none
  for resource in overload.strained(server) {
    load = load_of(running, resource, span)
    if server.share(resource, load, span.length()) < least_share { continue }

    suspected = find_surges(account, habits, calm, resource, span, running)
    if server.share(resource, extra_load(suspected, resource, span), span.length()) < least_share {
      continue
    }

    surges = excuse_moves(account, habits, calm, server, resource, span, suspected)
    if surges.is_empty() { continue }

    surge_load = extra_load(surges, resource, span)
    extra = min(surge_load, load - steady.standing_load(account, calm, server, resource, span))
    share = server.share(resource, extra, span.length())
    if share >= (largest?.share else least_share)
        and not is_modest_rise(pace, running, resource, extra, load) {
      largest = Contribution { resource, share, evidence: :surges(surges) }
    }
  }

  largest
}

// A slowed account's processes pile up, so that a few launches that bunched by chance come to hold
// much of the server. Their CPU time doesn't grow in that way.
fn is_modest_rise(
  pace: Pace?,
  running: [Process],
  resource: Resource,
  extra: F64,
  load: F64,
) -> Bool {
  resource is not :cpu
    and exceeds(least_rise * load, extra)
    and pace is some(usual)
    and Pace.of(running) is some(now)
    and now.is_slower_than(usual)
}

// Loads that are equal may differ in their last digits, if they were worked out in different ways.
fn exceeds(load: F64, other: F64) -> Bool { load > other * (1.0 + 1e-12) }
