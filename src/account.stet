// An account's processes, which can be looked up by when they started or when they were running.
part proofs/account

import ./process { Process, Resource, usage_of }
import ./span { Span, hour }

// Processes that last longer than this are listed apart, so that finding what was running at some
// moment only has to look this far back among the rest.
const long_lived = hour

pub type Account {
  pub readonly name: Text,
  pub readonly processes: List<Process>,  // In order of launch.
  long_processes: List<Process>,
}
  claim is_in_order(@processes)
  claim @long_processes == @processes.filter(process => process.duration > long_lived)

spec fn is_in_order(processes: [Process]) -> Bool {
  every later in 0..processes.size {
    every earlier in 0..later { processes[earlier].start() <= processes[later].start() }
  }
}

pub fn Account.new(name: Str, take processes: List<Process>) -> Account {
  claim is_permutation(result.processes, old processes)

  processes.sort_by(process => {
    (process.start(), process.exit, process.cpu, process.memory, process.command)
  })

  long_processes = processes.filter(process => process.duration > long_lived)
  Account { name, processes, long_processes }
}

pub fn Account.launched_in(self, span: Span) -> [Process] {
  claim result == @processes.filter(process => span.from <= process.start() < span.to)

  launched_among(@processes, span)
}

// The same for any processes that are in order of launch.
pub fn launched_among(in_order: [Process], span: Span) -> [Process] {
  claim if is_in_order(in_order) {
    result == in_order.filter(process => span.from <= process.start() < span.to)
  }

  first = in_order.partition_point(process => process.start() < span.from)
  rest = in_order[first..]
  count = rest.partition_point(process => process.start() < span.to)

  // In order of launch, those that start in the span are one unbroken stretch.
  prove if is_in_order(in_order) {
    rest[..count] == in_order.filter(process => span.has(process.start()))
  } by {
    only_stretch(in_order, first, first + count, process => span.has(process.start()))
  }

  rest[..count]
}

// The processes that ran for any part of the span, in order of launch.
pub fn Account.running_in(self, span: Span) -> List<Process> {
  claim if span.from <= span.to {
    result == @processes.filter(process => process.start() < span.to and process.exit > span.from)
  }

  recent = Span { from: span.from - long_lived, to: span.to }
  var running = @long_processes.filter(process => {
    process.start() < recent.from and process.exit > span.from
  })

  for process in @launched_in(recent) {
    if process.exit > span.from { running.push(process) }
  }

  proof older_then_recent(@processes, span)
  running
}

pub fn Account.usage(self, resource: Resource, span: Span) -> i128 {
  usage_of(@running_in(span), resource, span)
}
