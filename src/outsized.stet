// Finds the processes that are far larger than any that an account launches in calm times. On a
// busy site, ten minutes' launches add up to so much memory that one of them doesn't stand out.
import ./account { Account }
import ./calm { Calm, window_at, window_of }
import ./habits { with_leeway }
import ./process { Kibibytes, Process }
import ./span { Span }

// The largest process that an account launched in a window that looks calm, if there is one.
pub type Sizes { largest_usual: Kibibytes? }

// An account's outsized processes that ran during an overload, in order of launch.
pub data Outsized { processes: List<Process>, largest_usual: Kibibytes }

// Whether it's the size of the largest of these processes that started in a window that looks calm.
pub spec fn is_largest_usual(size: Int, processes: [Process], calm: Calm) -> Bool {
  (any process in processes {
    calm.includes_by_looks(window_of(process.start())) and process.memory == size
  })
    and every process in processes {
      if calm.includes_by_looks(window_of(process.start())) { process.memory <= size }
    }
}

pub spec fn Sizes.is_of(self, account: Account, calm: Calm) -> Bool {
  if @largest_usual is some(size) { is_largest_usual(size, account.processes, calm) } else { true }
}

// Whether each is the account's own, ran during the overload, and is over a fifth larger than any
// that it launched in a window that looks calm.
pub spec fn Outsized.is_evidence(self, account: Account, calm: Calm, span: Span) -> Bool {
  is_largest_usual(@largest_usual, account.processes, calm)
    and @processes.size > 0
    and every process in @processes {
      account.processes.has(process)
        and process.span().overlaps(span)
        and 5 * process.memory > 6 * @largest_usual
    }
}

pub fn Sizes.learn(account: Account, calm: Calm) -> Sizes {
  claim result.is_of(account, calm)

  var largest: Kibibytes? = none
  for process in account.processes {
    if largest is some(size) and process.memory <= size { continue }
    if calm.looks_calm(window_at(process.start())) { largest = process.memory }
  }

  Sizes { largest_usual: largest }
}

pub fn Sizes.outsized(self, account: Account, calm: Calm, span: Span) -> Outsized? {
  require span.from <= span.to
  claim if @is_of(account, calm) and result is some(found) {
    found.is_evidence(account, calm, span)
  }

  largest_usual = try @largest_usual
  processes =
    account.running_in(span).filter(process => process.memory > with_leeway(largest_usual))
  if processes.is_empty() { return none }
  Outsized { processes, largest_usual }
}

// What they held during the span beyond the largest usual size and a fifth.
pub fn Outsized.extra_load(self, span: Span) -> F64 {
  fifths = @processes.sum(process => {
    (5 * process.memory - 6 * @largest_usual) * process.usage(:processes, span)
  })

  F64(fifths) / 5.0
}
