// How an account usually behaves, going by the calm windows.
import ./account { Account }
import ./calm { Calm, window_at }
import ./pace { Pace }
import ./process { Process, Resource }
import ./ranks
import ./tally { BusyWindows }

// What some processes asked of the server. How long they lasted plays no part in it.
pub data Demand { launches: Amount = 0, cpu: Amount = 0, memory: Amount = 0 }
pub type Amount = i128 where it >= 0

// A fifth more than usual isn't yet extra.
pub fn with_leeway(amount: Amount) -> Amount { amount * 6 / 5 }

pub fn Demand.of(processes: [Process]) -> Demand {
  claim result.launches == processes.size
  claim result.cpu == processes.sum(process => process.cpu)
  claim result.memory == processes.sum(process => process.memory)

  Demand {
    launches: processes.size,
    cpu: processes.sum(process => i128(process.cpu)),
    memory: processes.sum(process => i128(process.memory)),
  }
}

pub fn Demand.only(resource: Resource, amount: Amount) -> Demand {
  match resource {
    :cpu => Demand { cpu: amount }
    :memory => Demand { memory: amount }
    :processes => Demand { launches: amount }
  }
}

pub fn Demand.on(self, resource: Resource) -> Amount {
  match resource {
    :cpu => @cpu
    :memory => @memory
    :processes => @launches
  }
}

// These work on each measure separately.
pub fn Demand.plus(self, other: Demand) -> Demand { @combined(other, (a, b) => a + b) }

pub fn Demand.beyond(self, other: Demand) -> Demand { @combined(other, (a, b) => a - min(a, b)) }

pub fn Demand.distance(self, other: Demand) -> Demand { @beyond(other).plus(other.beyond(self)) }

pub fn Demand.at_least(self, other: Demand) -> Demand { @combined(other, (a, b) => max(a, b)) }

pub fn Demand.at_most(self, other: Demand) -> Demand { @combined(other, (a, b) => min(a, b)) }

fn Demand.combined(self, other: Demand, combine: fn(Amount, Amount) -> Amount) -> Demand {
  Demand {
    launches: combine(@launches, other.launches),
    cpu: combine(@cpu, other.cpu),
    memory: combine(@memory, other.memory),
  }
}

// Takes the same percentile of each measure separately.
pub fn percentile(demands: [Demand], percent: Int) -> Demand? {
  Demand {
    launches: try ranks.percentile(demands.map(demand => demand.launches), percent),
    cpu: try ranks.percentile(demands.map(demand => demand.cpu), percent),
    memory: try ranks.percentile(demands.map(demand => demand.memory), percent),
  }
}

pub type Habits {
  launched: Map<Int, Demand>,  // By window, leaving out those in which it launched nothing.
  pub readonly typical_process: Demand,  // Nothing, if calm times don't show one.
  pub readonly pace: Pace?,
  pub readonly busy_windows: BusyWindows,
}

pub fn Habits.learn(account: Account, calm: Calm) -> Habits {
  var launched = Map<Int, Demand>(), untroubled = List<Process>(), launched_in_calm = 0
  for batch in account.processes.chunks_by(process => window_at(process.start())) {
    window = window_at(batch[0].start())
    launched[window] = Demand.of(batch)
    if not calm.has(window) { continue }
    launched_in_calm += batch.size
    untroubled.append(batch.filter(process => calm.is_untroubled(process.span())))
  }

  // A process that ran into trouble may have caused it, so it can't vouch for itself. But a job
  // mustn't look new just because its runs hung.
  var typical_process = size_at(untroubled, 50)
  if untroubled.size < launched_in_calm {
    typical_process = typical_process.at_least(steady_process(account, calm))
  }

  Habits {
    launched,
    typical_process,
    pace: Pace.of(untroubled),
    busy_windows: BusyWindows(account),
  }
}

// The median of all that the account launched in calm windows, however long it lasted. A newcomer
// mustn't pass for a habit, so this counts only up to a size that it launched in each third of
// them.
fn steady_process(account: Account, calm: Calm) -> Demand {
  thirds = calm.thirds.map(third => {
    account.launched_in(third).filter(process => calm.has(window_at(process.start())))
  })

  largest = thirds.map(third => size_at(third, 100))
  size_at(thirds.join([]), 50).at_most(percentile(largest, 1) else Demand {})
}

fn size_at(processes: [Process], percent: Int) -> Demand {
  percentile(processes.map(process => Demand.of([process])), percent) else Demand {}
}

// What the account usually launches in a window like this one, or none if there's no calm window
// to go by. Each rhythm gives its upper quartile, and the account gets the benefit of the highest.
pub fn Habits.usual(self, calm: Calm, window: Int) -> Demand? {
  by_rhythm = calm.comparable(window).filter_map(group => { percentile(@launched_in(group), 75) })

  percentile(by_rhythm, 100)
}

// What the account launches at this time on most other days, calm or not.
pub fn Habits.routine(self, calm: Calm, window: Int) -> Demand? {
  percentile(@launched_in(calm.on_other_days(window)), 50)
}

fn Habits.launched_in(self, windows: [Int]) -> List<Demand> {
  windows.map(window => @launched.get(window) else Demand {})
}
