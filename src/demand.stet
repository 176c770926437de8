// What processes ask of the server when they're launched. How long they last plays no part in it.
import ./process { Process, Resource }
import ./ranks

pub data Demand { launches: Amount = 0, cpu: Amount = 0, memory: Amount = 0 }
pub type Amount = i128 where it >= 0

pub fn Demand.of(processes: [Process]) -> Demand {
  claim result.launches == processes.size
  claim result.cpu == processes.sum(process => process.cpu)
  claim result.memory == processes.sum(process => process.memory)
  claim every resource: Resource {
    result.on(resource) == processes.sum(process => process.request(resource))
  }

  Demand {
    launches: processes.size,
    cpu: processes.sum(process => i128(process.cpu)),
    memory: processes.sum(process => i128(process.memory)),
  }
}

pub fn Demand.one_launch(cpu: Amount, memory: Amount) -> Demand {
  Demand { launches: 1, cpu, memory }
}

pub fn Demand.only(resource: Resource, amount: Amount) -> Demand {
  match resource {
    :cpu => Demand { cpu: amount }
    :memory => Demand { memory: amount }
    :processes => Demand { launches: amount }
  }
}

pub fn Demand.on(self, resource: Resource) -> Amount {
  match resource {
    :cpu => @cpu
    :memory => @memory
    :processes => @launches
  }
}

// These work on each measure separately.
pub fn Demand.plus(self, other: Demand) -> Demand { @combined(other, (a, b) => a + b) }

pub fn Demand.beyond(self, other: Demand) -> Demand { @combined(other, (a, b) => a - min(a, b)) }

pub fn Demand.distance(self, other: Demand) -> Demand { @beyond(other).plus(other.beyond(self)) }

pub fn Demand.at_least(self, other: Demand) -> Demand { @combined(other, (a, b) => max(a, b)) }

pub fn Demand.at_most(self, other: Demand) -> Demand { @combined(other, (a, b) => min(a, b)) }

pub fn Demand.scaled(self, times: Amount, parts: Amount) -> Demand {
  @combined(self, (amount, _) => amount * times / parts)
}

fn Demand.combined(self, other: Demand, combine: fn(Amount, Amount) -> Amount) -> Demand {
  Demand {
    launches: combine(@launches, other.launches),
    cpu: combine(@cpu, other.cpu),
    memory: combine(@memory, other.memory),
  }
}

// Takes the same percentile of each measure separately.
pub fn Demand.percentile(demands: [Demand], percent: Int) -> Demand? {
  claim (result is none) == demands.is_empty()
  claim if result is some(found) {
    every resource: Resource {
      is_percentile(found.on(resource), demands, resource, percent)
    }
  }

  Demand {
    launches: try percentile_of(demands, :processes, percent),
    cpu: try percentile_of(demands, :cpu, percent),
    memory: try percentile_of(demands, :memory, percent),
  }
}

fn percentile_of(demands: [Demand], resource: Resource, percent: Int) -> Amount? {
  claim (result is none) == demands.is_empty()
  claim if result is some(found) { is_percentile(found, demands, resource, percent) }

  ranks.percentile(demands.map(demand => demand.on(resource)), percent)
}

spec fn is_percentile(found: Int, demands: [Demand], resource: Resource, percent: Int) -> Bool {
  demands.any(demand => demand.on(resource) == found)
    and 100 * demands.count(demand => demand.on(resource) <= found) >= percent * demands.size
    and 100 * demands.count(demand => demand.on(resource) < found) < percent * demands.size
}

// The most that any one of the processes asked for, on each measure separately.
pub fn Demand.largest_of(processes: [Process]) -> Demand {
  var most = Demand {}
  for process in processes { most = most.at_least(process.size()) }
  most
}
