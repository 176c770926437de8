// Adds up an account's launches by window and by rough size, to see where two days really differ.
//
// Traffic comes at random, so some of it always seems to be missing from one window and extra in
// another. On a busy site that would add up to an excuse for a real burst.
import /src/account { Account }
import /src/calm { Calm, near_time, window_at, window_span }
import /src/demand { Demand }
import /src/process { Process, Resource }
import /src/span { Span }
import ./habits { requested }
import ./leeway { with_leeway }

// Chance makes about one window in 20,000 differ by this many times the median difference.
const beyond_chance = 6

// It takes most of this many windows to show that launches are random, and not just delayed.
const least_sample = 36

// Processes whose CPU time and memory are each within about a factor of four.
type Class = Int

fn class_of(process: Process) -> Class {
  Int(process.cpu).bit_width() / 2 * 64 + Int(process.memory).bit_width() / 2
}

fn by_class(processes: [Process]) -> List<(Class, Demand)> {
  var totals = List<(Class, Demand)>()
  for process in processes {
    class = class_of(process)
    if edit totals.first_where(total => total.0 == class) is some(total) {
      total.1 = total.1.plus(process.size())
    } else {
      totals.push((class, process.size()))
    }
  }

  totals
}

// Each episode tallies some twenty days, so an account's busy windows are added up just once.
pub type BusyWindows { totals: Map<Int, List<(Class, Demand)>> }

const least_busy = 32

pub fn BusyWindows.new(account: Account) -> BusyWindows {
  var totals = Map<Int, List<(Class, Demand)>>()
  for batch in account.processes.chunks_by(process => window_at(process.start())) {
    if batch.size >= least_busy { totals[window_at(batch[0].start())] = by_class(batch) }
  }

  BusyWindows { totals }
}

// One class's launches by window, leaving out the windows that have none.
type Launches = Map<Int, Demand>

// The launches of the day that's `offset` windows from today. Its windows are numbered as today's.
pub type Tally { period: Span, offset: Int, classes: Map<Class, Launches> }

pub fn Tally.new(account: Account, busy: BusyWindows, period: Span, offset: Int) -> Tally {
  var classes = Map<Class, Launches>()
  for window in window_at(period.from)..window_at(period.to) {
    totals = busy.totals.get(window + offset)
      else by_class(account.launched_in(window_span(window + offset)))
    for (class, total) in totals { classes.get_or_insert(class, Map()).put(window, total) }
  }

  Tally { period, offset, classes }
}

// For each window, the classes whose runs may have moved to it or from it.
pub type Changes { classes: Map<Int, Set<Class>> }

pub fn Tally.changes_from(self, other: Tally, calm: Calm) -> Changes {
  classes = Set.of(@classes.keys() + other.classes.keys()).keys()
  both_days = classes.map(class => @beside(other, class))
  noises = both_days.map(windows => noise_in(windows, calm))

  // Traffic's rarest sizes have too few launches to show their own noise.
  var all_noise = Demand {}
  for noise in noises { all_noise = all_noise.plus(noise) }

  var changes = Map<Int, Set<Class>>()
  for at, windows in both_days {
    changed = windows.filter(both => both.differs(noises[at], all_noise))
    if changed.is_empty() { continue }

    // A job's runs are all kept, since each may have moved into the place that the next one left.
    is_job = noises[at].launches == 0 and not is_round_the_clock(windows, @period)
    for kept in if is_job { windows } else { changed } {
      changes.get_or_insert(kept.window, Set()).add(classes[at])
    }
  }

  Changes { classes: changes }
}

// One class's launches in a window, on each of two days.
data BothDays { window: Int, now: Demand, then: Demand }

fn Tally.beside(self, other: Tally, class: Class) -> List<BothDays> {
  nothing = Map<Int, Demand>()
  now = @classes.get(class) else nothing
  then = other.classes.get(class) else nothing
  Set.of(now.keys() + then.keys()).map(window => {
    BothDays { window, now: now.get(window) else Demand {}, then: then.get(window) else Demand {} }
  })
}

// The day's processes that are among the changes.
pub fn Tally.changed(self, account: Account, changes: Changes) -> List<Process> {
  // No window has more than the account launched in it.
  claim every resource: Resource {
    every window: Int {
      requested(result, resource, window) <= requested(account.processes, resource, window)
    }
  }

  var changed = List<Process>()
  for window, classes in changes.classes {
    invariant every resource: Resource {
      every other: Int {
        requested(changed, resource, other)
          <= if _rest.keys().any(key => key + @offset == other) {
            0
          } else {
            requested(account.processes, resource, other)
          }
      }
    }

    changed.append(in_classes(account, window + @offset, classes))
  }

  changed
}

fn in_classes(account: Account, window: Int, classes: Set<Class>) -> List<Process> {
  claim every resource: Resource {
    every other: Int {
      requested(result, resource, other)
        <= if other == window { requested(account.processes, resource, other) } else { 0 }
    }
  }

  account.launched_in(window_span(window)).filter(process => classes.has(class_of(process)))
}

fn is_round_the_clock(windows: [BothDays], period: Span) -> Bool {
  windows.any(both => both.window < window_at(period.from + near_time))
    and windows.any(both => both.window >= window_at(period.to - near_time))
}

// The median difference between the days, over the untroubled windows that both have launches in.
fn noise_in(windows: [BothDays], calm: Calm) -> Demand {
  sample = windows.filter(both => {
    both.now.launches > 0
      and both.then.launches > 0
      and calm.is_untroubled(window_span(both.window))
  })

  var differences = sample.map(both => both.now.distance(both.then))
  differences.grow_to(least_sample, Demand {})
  Demand.percentile(differences, 50) else panic("it has been filled up")
}

fn BothDays.differs(self, noise: Demand, all_noise: Demand) -> Bool {
  Resource.all.any(resource => {
    by_chance = max(beyond_chance * noise.on(resource), all_noise.on(resource))
    (smaller, larger) = (@now.at_most(@then).on(resource), @now.at_least(@then).on(resource))
    larger > with_leeway(smaller) and larger - smaller > by_chance
  })
}
