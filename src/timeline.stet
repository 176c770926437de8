// The server's load over time, rebuilt by spreading each process over equal slots.
import ./account { Account }
import ./process { Process, Resource }
import ./span { Span, hour, second }

// About nine years of minutes. One corrupt time could otherwise ask for all of the memory.
const max_slots = 5_000_000

pub type Step = Int where second <= it <= hour

pub data TooLong { span: Span }

pub data Grid { origin: Int, step: Step, size: Size }

pub fn Grid.edge(self, slot: Int) -> Int { @origin + slot * @step }

// The time from the start of slot `first` to the start of slot `end`.
pub fn Grid.span(self, first: Int, end: Int) -> Span { Span { from: @edge(first), to: @edge(end) } }

pub fn Grid.slot_at(self, moment: Int) -> Int { (moment - @origin).floor_div(@step) }

spec fn Grid.covers(self, process: Process) -> Bool {
  @origin <= process.start() and process.exit <= @origin + @size * @step
}

// Each list has what all processes used of one resource, in each slot.
pub data Timeline { grid: Grid, cpu: List<i128>, memory: List<i128>, processes: List<i128> }
  where cpu.size == grid.size, memory.size == grid.size, processes.size == grid.size

pub fn Timeline.usage(self, resource: Resource) -> [i128] {
  match resource {
    :cpu => @cpu
    :memory => @memory
    :processes => @processes
  }
}

pub fn rebuild(accounts: [Account], step: Step) -> Timeline {
  // The slots add up to exactly what the processes used.
  claim if succeeds {
    every resource: Resource { result.usage(resource).sum() == total(accounts, resource) }
  }

  // Each slot has just what they used during it.
  claim if succeeds {
    every resource: Resource {
      every slot in 0..result.grid.size {
        result.usage(resource)[slot] == total_in(accounts, resource, result.grid, slot)
      }
    }
  }

  // The slots have the length that was asked for, keep to the clock, and reach every process.
  claim if succeeds { result.grid.step == step and result.grid.origin % step == 0 }
  claim if succeeds {
    every account in accounts {
      every process in account.processes { result.grid.covers(process) }
    }
  }

  grid = grid_for(accounts, step)
  Timeline {
    grid,
    cpu: spread_all(accounts, :cpu, grid),
    memory: spread_all(accounts, :memory, grid),
    processes: spread_all(accounts, :processes, grid),
  }
}

spec fn total(accounts: [Account], resource: Resource) -> Int {
  accounts.sum(account => account.processes.sum(process => process.total(resource)))
}

spec fn total_in(accounts: [Account], resource: Resource, grid: Grid, slot: Int) -> Int {
  accounts.sum(account => account.processes.sum(process => grid.part_of(process, resource, slot)))
}

spec fn Grid.part_of(self, process: Process, resource: Resource, slot: Int) -> Int {
  process.part(resource, @origin + slot * @step, @origin + (slot + 1) * @step)
}

// Slots start at multiples of the step, and reach from the first launch to the last exit.
fn grid_for(accounts: [Account], step: Step) -> Grid {
  claim if succeeds { result.step == step and result.origin % step == 0 }
  claim if succeeds {
    every account in accounts {
      every process in account.processes { result.covers(process) }
    }
  }

  span = extent(accounts) else return Grid { origin: 0, step, size: 0 }
  origin = span.from.round_down(step)
  size = (span.to - origin).ceil_div(step)
  if size > max_slots { fail TooLong { span } }
  Grid { origin, step, size }
}

fn extent(accounts: [Account]) -> Span? {
  claim every account in accounts {
    every process in account.processes {
      result is some(span) and span.from <= process.start() and process.exit <= span.to
    }
  }

  var from = Int.max_value(), to = Int.min_value()
  for account in accounts {
    for process in account.processes {
      from = min(from, process.start())
      to = max(to, process.exit)
    }
  }

  if from < to { Span { from, to } } else { none }
}

fn spread_all(accounts: [Account], resource: Resource, grid: Grid) -> List<i128> {
  proved require every account in accounts {
    every process in account.processes { grid.covers(process) }
  }

  claim result.size == grid.size
  claim result.sum() == total(accounts, resource)
  claim every slot in 0..grid.size { result[slot] == total_in(accounts, resource, grid, slot) }

  var slots = List.filled(grid.size, i128(0))
  for account in accounts {
    for process in account.processes { spread(process, resource, grid, edit slots) }
  }

  slots
}

fn spread(process: Process, resource: Resource, grid: Grid, edit slots: [i128]) {
  proved require slots.size == grid.size and grid.covers(process)
  claim slots.sum() == (old slots).sum() + process.total(resource)
  claim every slot in 0..grid.size {
    slots[slot] == (old slots)[slot] + grid.part_of(process, resource, slot)
  }

  first = grid.slot_at(process.start())
  end = grid.slot_at(process.exit - 1) + 1
  for slot in first..end {
    invariant slots.sum() == (old slots).sum() + process.used_by(resource, grid.edge(slot))
    invariant every other in 0..grid.size {
      slots[other]
        == (old slots)[other]
          + if other < slot { grid.part_of(process, resource, other) } else { 0 }
    }

    slots[slot] += process.usage(resource, grid.span(slot, slot + 1))
  }
}
