// How large an account's processes get without causing trouble.
import /src/account { Account }
import /src/calm { Calm, window_at, window_of }
import /src/demand { Demand }
import /src/process { Process }

// Those that ran clear of every episode and buildup, in order of launch. Their windows needn't be
// calm.
pub fn harmless_runs(account: Account, calm: Calm) -> List<Process> {
  account.processes.filter(process => calm.is_untroubled(process.span()))
}

// The largest size that these processes reach in two windows or more.
pub fn largest_twice(in_order: [Process]) -> Demand? {
  claim (result is not none) == any a in in_order {
    any b in in_order { are_apart(a, b) }
  }

  claim if result is some(size) {
    every a in in_order {
      every b in in_order {
        if are_apart(a, b) { covers_either(size, a, b) }
      }
    }
  }

  var largest = Demand {}
  var in_earlier_windows = Demand {}
  var runner_up = Demand {}
  for at, process in in_order {
    invariant every a in in_order[..at] {
      covers_either(largest, a, a)
        and if are_apart(a, in_order[at - 1]) {
          covers_either(in_earlier_windows, a, a)
        } else {
          true
        }
    }

    invariant every a in in_order[..at] {
      every b in in_order[..at] {
        if are_apart(a, b) { covers_either(runner_up, a, b) }
      }
    }

    if at > 0 and window_at(process.start()) != window_at(in_order[at - 1].start()) {
      in_earlier_windows = largest
    }

    size = process.size()
    runner_up = runner_up.at_least(size.at_most(in_earlier_windows))
    largest = largest.at_least(size)
  }

  if runner_up.launches > 0 { runner_up } else { none }
}

// Whether it's at least the smaller of the two, on each measure.
pub spec fn covers_either(size: Demand, a: Process, b: Process) -> Bool {
  size.launches >= 1 and size.cpu >= min(a.cpu, b.cpu) and size.memory >= min(a.memory, b.memory)
}

pub spec fn are_apart(a: Process, b: Process) -> Bool {
  window_of(a.start()) != window_of(b.start())
}
