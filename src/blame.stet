// Decides whether an account helped to cause an overload.
//
// An overload makes everyone's processes last longer, so everyone has more of them running, holds
// more memory, and has CPU time spill into it. None of that is evidence. The evidence is what an
// account launched, and there are three kinds:
//
// - Surges: ten minutes in which it launched more than it usually does then, or within three hours
//   of then, since an overload also delays the processes that wait for slowed ones.
// - Outsized processes, which hold far more memory than any of its usual ones.
// - A backlog: a job's runs that piled up slowly, and are larger or more frequent than its others.
import ./account { Account }
import ./calm { Calm }
import ./demand { Amount }
import ./evidence/backlogs { Backlog }
import ./evidence/excuses { unexcused_surges }
import ./evidence/extra { has_same_launches, is_extra }
import ./evidence/inquiry { Inquiry }
import ./evidence/outsized { Outsized, is_largest_usual }
import ./evidence/pace { Pace }
import ./evidence/surges { Surge, extra_load_of }
import ./overloads { Overload }
import ./process { Process, Resource }
import ./profile { Profile }
import ./server { Server }
import ./span { Span }

// The part of a slowed account's own load that has to be extra, for memory or the process limit.
const least_rise = 0.2

pub type Evidence =
  | surges(List<Surge>)  // In order.
  | outsized(Outsized)
  | backlog(Backlog)

pub data Contribution {
  resource: Resource,
  share: F64,  // How much of the server its extra load took up, on average over the overload.
  evidence: Evidence,
}

// The kinds of evidence. If two give the same share, the earlier is the one that's shown.
type Kind = surges | outsized | backlog

// Returns the account's largest contribution, by any kind of evidence and to any strained resource.
pub fn judge(profile: Profile, server: Server, overload: Overload) -> Contribution? {
  claim if result is some(found) {
    found.has_evidence(profile.account, profile.calm, overload.span)
  }

  running = profile.account.running_in(overload.span)
  var inquiries = List<Inquiry>()
  for resource in overload.strained(server) {
    invariant every earlier in inquiries {
      profile.is_of(earlier.account, earlier.calm) and earlier.overload == overload.span
    }

    inquiry = Inquiry(profile, server, resource, overload.span, running)
    if inquiry.is_enough(inquiry.load) { inquiries.push(inquiry) }
  }

  var largest: Contribution? = none
  for kind in Kind.all {
    found = judge_by(kind, profile, inquiries) else continue
    if exceeds(found.share, largest?.share else 0.0) { largest = found }
  }

  largest
}

// An account is named if there's evidence, and its extra load is enough and is no modest rise. If
// two resources give the same share, the later is the one that's shown.
fn judge_by(kind: Kind, profile: Profile, inquiries: [Inquiry]) -> Contribution? {
  proved require every inquiry in inquiries { profile.is_of(inquiry.account, inquiry.calm) }
  claim if result is some(found) {
    any inquiry in inquiries {
      found.has_evidence(profile.account, profile.calm, inquiry.overload)
    }
  }

  var largest: Contribution? = none
  for inquiry in inquiries {
    evidence = find_evidence(kind, profile, inquiry) else continue
    extra_load = evidence.extra_load(inquiry)
    share = inquiry.share(extra_load)
    if largest is some(earlier) and share < earlier.share { continue }
    if inquiry.is_enough(extra_load) and not is_modest_rise(extra_load, profile, inquiry) {
      largest = Contribution { resource: inquiry.resource, share, evidence }
    }
  }

  largest
}

fn find_evidence(kind: Kind, profile: Profile, inquiry: Inquiry) -> Evidence? {
  proved require profile.is_of(inquiry.account, inquiry.calm)
  claim if result is some(found) {
    found.holds(inquiry.account, inquiry.calm, inquiry.resource, inquiry.overload)
  }

  match kind {
    :surges => Evidence.surges(try unexcused_surges(inquiry))
    :outsized => Evidence.outsized(try profile.sizes.outsized(inquiry))
    :backlog => Evidence.backlog(try profile.jobs.backlog(inquiry))
  }
}

// It's no more than the account added to its standing load. A backlog is let off that limit, since
// one that grew slowly has become the standing load.
fn Evidence.extra_load(self, inquiry: Inquiry) -> F64 {
  match self {
    :surges(surges) => min(extra_load_of(surges, inquiry), inquiry.added_load())
    :outsized(found) => min(found.extra_load(inquiry.overload), inquiry.added_load())
    :backlog(backlog) => backlog.extra_load
  }
}

// A slowed account's processes pile up, so that a few launches that bunched by chance come to hold
// much of the server. Their CPU time doesn't grow in that way.
fn is_modest_rise(extra_load: F64, profile: Profile, inquiry: Inquiry) -> Bool {
  inquiry.resource is not :cpu
    and exceeds(least_rise * inquiry.load, extra_load)
    and profile.pace is some(usual)
    and Pace.of(inquiry.running) is some(now)
    and now.is_slower_than(usual)
}

// Loads that are equal may differ in their last digits, if they were worked out in different ways.
fn exceeds(load: F64, other: F64) -> Bool { load > other * (1.0 + 1e-12) }

// To the nearest whole. It goes by way of text, since on a tiny server it may not fit in an Int.
pub fn Contribution.percent(self) -> Amount {
  i128.parse((@share * 100.0).to_fixed(0)) catch _ { panic("a share is finite") }
}

// The processes that are held against the account, in order of launch.
pub fn Contribution.launched(self) -> List<Process> {
  claim every process in result { @cites(process) }

  match @evidence {
    :surges(surges) => surges.flat_map(surge => surge.processes)
    :outsized(found) => found.processes
    :backlog(backlog) => backlog.processes
  }
}

pub spec fn Contribution.cites(self, process: Process) -> Bool {
  match @evidence {
    :surges(surges) => any surge in surges { surge.processes.has(process) }
    :outsized(found) => found.processes.has(process)
    :backlog(backlog) => backlog.processes.has(process)
  }
}

pub fn Contribution.is_routine(self) -> Bool {
  match @evidence {
    :surges(surges) => surges.all(surge => surge.is_routine)
    :outsized(found) => found.is_routine
    :backlog(backlog) => backlog.is_routine
  }
}

pub spec fn Contribution.has_evidence(self, account: Account, calm: Calm, span: Span) -> Bool {
  @evidence.holds(account, calm, @resource, span)
}

spec fn Evidence.holds(self, account: Account, calm: Calm, resource: Resource, span: Span) -> Bool {
  match self {
    :surges(surges) => surges.size > 0
      and every surge in surges { surge.is_evidence(account, calm, resource, span) }
    :outsized(found) => resource is :memory and found.is_evidence(account, calm, span)
    :backlog(backlog) => backlog.is_evidence(account, calm, resource, span)
  }
}

// However long an account's processes are made to last, and whatever overload they run into, it's
// named only for windows that were extra before the change, for processes that were outsized, or
// for a backlog of runs that are larger or more frequent than usual. The calm windows are the same
// for both.
pub proof fn surges_were_extra_before_the_slowdown(
  quick: Account,
  slow: Account,
  calm: Calm,
  server: Server,
  overload: Overload,
) {
  require has_same_launches(quick.processes, slow.processes)
  claim if judge(Profile.learn(slow, calm), server, overload) is some(found) {
    match found.evidence {
      :surges(surges) => surges.size > 0 and every surge in surges {
        is_extra(quick.processes, calm, found.resource, surge.window)
      }
      :outsized(big) => is_largest_usual(big.largest_usual, quick.processes, calm)
        and big.processes.size > 0
        and every process in big.processes { 5 * process.memory > 6 * big.largest_usual }
      :backlog(backlog) => backlog.is_evidence(slow, calm, found.resource, overload.span)
    }
  }

  prove every resource: Resource {
    every window: Int {
      is_extra(slow.processes, calm, resource, window)
        == is_extra(quick.processes, calm, resource, window)
    }
  } by {
    extra.durations_are_ignored(quick.processes, slow.processes, calm, resource, window)
  }

  prove every size: Int {
    if is_largest_usual(size, slow.processes, calm) {
      is_largest_usual(size, quick.processes, calm)
    }
  } by {
    extra.largest_is_the_same(quick.processes, slow.processes, calm, size)
  }
}
