// What the brief means by "extra launches or work", for the claims on blame. It's worded from the
// records, and shares only the rhythms and the calm windows with the search for contributors.
part proofs/extra

import /src/calm { Calm, Rhythm, in_step, near_rhythms, rhythms, window_of }
import /src/process { Process, Resource }
import /src/span { day }
import ./habits { requested }
import ./outsized { is_largest_usual }

// Whether these processes asked for over a fifth more in a window than in three quarters of the
// calm windows in step with it, in every rhythm. Those may be just the ones near its time of day.
pub spec fn is_extra(processes: [Process], calm: Calm, resource: Resource, window: Int) -> Bool {
  is_extra_by(rhythms, processes, calm, resource, window)
    or is_extra_by(near_rhythms, processes, calm, resource, window)
}

pub spec fn is_extra_by(
  followed: [Rhythm],
  processes: [Process],
  calm: Calm,
  resource: Resource,
  window: Int,
) -> Bool {
  (any rhythm in followed { calm.peers(rhythm, window).size > 0 }) and every rhythm in followed {
    stands_out(processes, resource, window, calm.peers(rhythm, window))
  }
}

pub spec fn stands_out(
  processes: [Process],
  resource: Resource,
  window: Int,
  peers: [Int],
) -> Bool {
  now = requested(processes, resource, window)
  4 * peers.count(peer => 5 * now > 6 * requested(processes, resource, peer)) >= 3 * peers.size
}

// Whether two lists have the same launches, in any order and with any durations.
pub spec fn has_same_launches(a: [Process], b: [Process]) -> Bool {
  is_permutation(a.map(launch_of), b.map(launch_of))
}

spec data Launch { start: Int, cpu: Int, memory: Int }

spec fn launch_of(process: Process) -> Launch {
  Launch { start: process.exit - process.duration, cpu: process.cpu, memory: process.memory }
}

// No change in how long processes last makes a window extra.
pub proof fn durations_are_ignored(
  quick: [Process],
  slow: [Process],
  calm: Calm,
  resource: Resource,
  window: Int,
) {
  require has_same_launches(quick, slow)
  claim is_extra(slow, calm, resource, window) == is_extra(quick, calm, resource, window)

  prove every other: Int {
    requested(slow, resource, other) == requested(quick, resource, other)
  } by {
    same_requests(quick, slow, resource, other)
  }

  prove every rhythm: Rhythm {
    stands_out(slow, resource, window, calm.peers(rhythm, window))
      == stands_out(quick, resource, window, calm.peers(rhythm, window))
  } by {
    count_same(
      calm.peers(rhythm, window),
      peer => 5 * requested(slow, resource, window) > 6 * requested(slow, resource, peer),
      peer => 5 * requested(quick, resource, window) > 6 * requested(quick, resource, peer),
    )
  }
}

// Nor does it change which is the largest usual process.
pub proof fn largest_is_the_same(quick: [Process], slow: [Process], calm: Calm, size: Int) {
  require has_same_launches(quick, slow)
  claim if is_largest_usual(size, slow, calm) { is_largest_usual(size, quick, calm) }
}

spec fn Launch.request_in(self, resource: Resource, window: Int) -> Int {
  if window_of(@start) != window { return 0 }
  match resource {
    :cpu => @cpu
    :memory => @memory
    :processes => 1
  }
}

// An account that does what it does at this time on other days hasn't done anything extra, as long
// as one such time within a week was calm. A day has 144 windows.
pub proof fn daily_work_is_not_extra(
  processes: [Process],
  calm: Calm,
  resource: Resource,
  window: i32,
  calm_day: Int,
) {
  require 1 <= calm_day.abs() <= 7 and calm.has(window + 144 * calm_day)
  require every days in -7..=7 {
    if calm.has(window + 144 * days) {
      requested(processes, resource, window) <= requested(processes, resource, window + 144 * days)
    }
  }

  claim not is_extra(processes, calm, resource, window)

  same_on_other_days(processes, calm, resource, window, calm_day, Rhythm {
    period: day,
    reach: 7 * day,
  })

  same_on_other_days(processes, calm, resource, window, calm_day, Rhythm {
    period: day,
    reach: 7 * day,
    stays_near: true,
  })
}
