// What an account usually launches, going by the calm windows.
part proofs/habits

import /src/account { Account }
import /src/calm { Calm, Rhythm, window_at, window_of, window_span, windows_per_day }
import /src/demand { Amount, Demand }
import /src/process { Process, Resource }
import /src/ranks
import /src/span { hour }
import ./tally { BusyWindows }

// How often an account launches things is judged over this long.
pub const spell = 3 * hour

pub type Habits {
  launched: Map<Int, Demand>,  // By window, leaving out those in which it launched nothing.
  pub readonly typical_process: Demand,  // Nothing, if calm times don't show one.
  pub readonly busiest_spell: Demand,  // The most that it's known to launch in a spell.
  pub readonly repeats_daily: Bool,  // Whether it mostly launches at the same times each day.
  pub readonly busy_windows: BusyWindows,
}

// All that these processes asked of one resource by starting in a window.
pub spec fn requested(processes: [Process], resource: Resource, window: Int) -> Int {
  processes.sum(process => {
    if window_of(process.exit - process.duration) == window { process.request(resource) } else { 0 }
  })
}

pub spec fn Habits.recorded(self, resource: Resource, window: Int) -> Int {
  amount_in(@launched, resource, window)
}

pub spec fn Habits.is_of(self, account: Account) -> Bool {
  every window: Int {
    every resource: Resource {
      @recorded(resource, window) == requested(account.processes, resource, window)
    }
  }
}

fn by_window(processes: [Process]) -> Map<Int, Demand> {
  claim every window: Int {
    every resource: Resource {
      amount_in(result, resource, window) == requested(processes, resource, window)
    }
  }

  var launched = Map<Int, Demand>()
  for at, process in processes {
    invariant every window: Int {
      every resource: Resource {
        amount_in(launched, resource, window) == requested(processes[..at], resource, window)
      }
    }

    edit total = launched.get_or_insert(window_at(process.start()), Demand {})
    total = total.plus(process.size())
  }

  launched
}

// What the account launched in one window.
pub fn demand_in(account: Account, window: Int) -> Demand {
  claim every resource: Resource {
    result.on(resource) == requested(account.processes, resource, window)
  }

  Demand.of(account.launched_in(window_span(window)))
}

pub spec fn amount_in(demands: Map<Int, Demand>, resource: Resource, window: Int) -> Int {
  if not (Int.min_value() <= window <= Int.max_value()) { return 0 }
  if demands.get(window) is some(demand) { demand.on(resource) } else { 0 }
}

// What an account launched in calm windows.
pub data CalmLaunches {
  batches: List<[Process]>,   // One for each window in which it launched anything.
  untroubled: List<Process>,  // Those of them that also ran clear of trouble.
}

pub fn CalmLaunches.of(account: Account, calm: Calm) -> CalmLaunches {
  batches = account.processes
    .chunks_by(process => window_at(process.start()))
    .filter(batch => calm.has(window_at(batch[0].start())))
  untroubled =
    batches.flat_map(batch => batch.filter(process => calm.is_untroubled(process.span())))
  CalmLaunches { batches, untroubled }
}

pub fn Habits.learn(account: Account, calm: Calm, launches: CalmLaunches) -> Habits {
  claim result.is_of(account)

  CalmLaunches { batches, untroubled } = launches

  // A process that ran into trouble may have caused it, so it can't vouch for itself. But a job
  // mustn't look new just because its runs hung, so they count if it has such runs all through the
  // log.
  var typical_process = median_size([untroubled])
  if untroubled.size < batches.sum(batch => Int(batch.size)) {
    typical_process =
      typical_process.at_least(median_size(batches).at_most(size_throughout(account, calm)))
  }

  launched = by_window(account.processes)
  busy = batches.map(batch => window_at(batch[0].start()))
  repeated = busy.count(window => {
    launched.has(window - windows_per_day) or launched.has(window + windows_per_day)
  })

  Habits {
    repeats_daily: 2 * repeated > busy.size,
    launched,
    typical_process,
    busiest_spell: busiest_spell(untroubled).at_least(spell_throughout(account, calm)),
    busy_windows: BusyWindows(account),
  }
}

// The largest size that the account launched in each third of the log, however long it lasted.
fn size_throughout(account: Account, calm: Calm) -> Demand {
  Demand.percentile(calm.thirds.map(third => Demand.largest_of(account.launched_in(third))), 1)
    else Demand {}
}

// The most that the account launched in a spell in each third of the log, however long it lasted.
fn spell_throughout(account: Account, calm: Calm) -> Demand {
  busiest = calm.thirds.map(third => busiest_spell(account.launched_in(third.widened(spell / 2))))
  Demand.percentile(busiest, 1) else Demand {}
}

// The processes are in order of launch.
fn busiest_spell(processes: [Process]) -> Demand {
  var most = Demand {}, recent = Demand {}, oldest = 0
  for process in processes {
    recent = recent.plus(process.size())
    while processes[oldest].start() <= process.start() - spell {
      recent = recent.beyond(processes[oldest].size())
      oldest += 1
    }

    most = most.at_least(recent)
  }

  most
}

fn median_size(batches: [[Process]]) -> Demand {
  cpus = batches.flat_map(batch => batch.map(process => Int(process.cpu)))
  cpu = ranks.median(cpus) else return Demand {}
  memories = batches.flat_map(batch => batch.map(process => Int(process.memory)))
  memory = ranks.median(memories) else return Demand {}
  Demand.one_launch(cpu, memory)
}

// What the account usually launches in a window like this one, or none if there's no calm window
// to go by. Each rhythm gives its upper quartile, and the account gets the benefit of the highest.
pub fn Habits.usual(self, calm: Calm, rhythms: [Rhythm], window: Int) -> Demand? {
  claim (result is none) == every rhythm in rhythms { calm.peers(rhythm, window).size == 0 }

  // It's the least amount that covers three quarters of the calm windows in every rhythm.
  claim if result is some(usual) {
    every resource: Resource {
      every amount: Amount {
        (amount >= usual.on(resource))
          == every rhythm in rhythms { @covers(amount, resource, calm.peers(rhythm, window)) }
      }
    }
  }

  var highest: Demand? = none
  for at, rhythm in rhythms {
    invariant (highest is none)
      == every earlier in rhythms[..at] { calm.peers(earlier, window).size == 0 }
    invariant every resource: Resource {
      every amount: Amount {
        (amount >= (highest else Demand {}).on(resource)) == every earlier in rhythms[..at] {
          @covers(amount, resource, calm.peers(earlier, window))
        }
      }
    }

    quartile = @upper_quartile(calm.comparable(rhythm, window)) else continue
    highest = quartile.at_least(highest else Demand {})
  }

  highest
}

pub spec fn Habits.covers(self, amount: Int, resource: Resource, windows: [Int]) -> Bool {
  4 * windows.count(window => @recorded(resource, window) <= amount) >= 3 * windows.size
}

// What the account launches at this time on most other days, calm or not.
pub fn Habits.routine(self, calm: Calm, window: Int) -> Demand? {
  Demand.percentile(@launched_in(calm.on_other_days(window)), 50)
}

fn Habits.upper_quartile(self, windows: [Int]) -> Demand? {
  claim (result is none) == windows.is_empty()
  claim if result is some(found) {
    every resource: Resource {
      every amount: Amount {
        (amount >= found.on(resource)) == @covers(amount, resource, windows)
      }
    }
  }

  demands = @launched_in(windows)
  found = try Demand.percentile(demands, 75)
  prove every resource: Resource {
    every amount: Amount {
      (amount >= found.on(resource)) == @covers(amount, resource, windows)
    }
  } by {
    compare_counts(self, windows, demands, resource, found.on(resource), amount)
  }

  found
}

pub fn Habits.launched_in(self, windows: [Int]) -> List<Demand> {
  windows.map(window => @launched.get(window) else Demand {})
}
