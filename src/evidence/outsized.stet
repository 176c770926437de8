// Finds the processes that are far larger than any that an account launches in calm times. On a
// busy site, ten minutes' launches add up to so much memory that one of them doesn't stand out.
import /src/account { Account }
import /src/calm { Calm, day_offsets, window_at, window_of }
import /src/demand { Amount, Demand }
import /src/process { Kibibytes, Process, load_of }
import /src/span { Span }
import ./beat
import ./habits { CalmLaunches, Habits }
import ./harmless { harmless_runs, largest_twice }
import ./inquiry { Inquiry }
import ./leeway { fifths_beyond_leeway, with_leeway }
import ./moves { Today }
import ./standing
import ./strays

// How large an account's processes usually are. `larger` is the account as it would be with only
// the processes that are over `largest_usual`.
pub type Sizes {
  largest_usual: Kibibytes?,  // The largest that it launched in a window that looks calm.
  largest_harmless: Amount?,  // The largest of the larger ones that it runs without trouble.
  larger: Account,
  larger_habits: Habits,
}

// An account's outsized processes that ran during an overload, in order of launch.
pub data Outsized { processes: List<Process>, largest_usual: Kibibytes, is_routine: Bool }

// Whether it's the size of the largest of these processes that started in a window that looks calm.
pub spec fn is_largest_usual(size: Int, processes: [Process], calm: Calm) -> Bool {
  (any process in processes {
    calm.includes_by_looks(window_of(process.start())) and process.memory == size
  })
    and every process in processes {
      if calm.includes_by_looks(window_of(process.start())) { process.memory <= size }
    }
}

pub spec fn Sizes.is_of(self, account: Account, calm: Calm) -> Bool {
  if @largest_usual is some(size) { is_largest_usual(size, account.processes, calm) } else { true }
}

// Whether each is the account's own, ran during the overload, and is over a fifth larger than any
// that it launched in a window that looks calm.
pub spec fn Outsized.is_evidence(self, account: Account, calm: Calm, span: Span) -> Bool {
  is_largest_usual(@largest_usual, account.processes, calm)
    and @processes.size > 0
    and every process in @processes {
      account.processes.has(process)
        and process.span().overlaps(span)
        and 5 * process.memory > 6 * @largest_usual
    }
}

pub fn Sizes.learn(account: Account, calm: Calm) -> Sizes {
  claim result.is_of(account, calm)

  var largest: Kibibytes? = none
  for process in account.processes {
    if largest is some(size) and process.memory <= size { continue }
    if calm.looks_calm(window_at(process.start())) { largest = process.memory }
  }

  larger = Account.new(
    account.name,
    account.processes.filter(process => largest is some(size) and process.memory > size),
  )

  // A job's runs may all start in windows that others trouble, and it mustn't look new just because
  // one of them hangs.
  largest_harmless = largest_twice(harmless_runs(larger, calm))?.memory
  Sizes {
    largest_usual: largest,
    largest_harmless,
    larger_habits: Habits.learn(larger, calm, CalmLaunches.of(larger, calm)),
    larger,
  }
}

pub fn Sizes.outsized(self, inquiry: Inquiry) -> Outsized? {
  claim if @is_of(inquiry.account, inquiry.calm) and result is some(found) {
    inquiry.resource is :memory
      and found.is_evidence(inquiry.account, inquiry.calm, inquiry.overload)
  }

  if inquiry.resource is not :memory { return none }

  largest_usual = try @largest_usual
  allowed = with_leeway(max(largest_usual, @largest_harmless else 0))
  large = inquiry.running.filter(process => process.memory > allowed)
  spared = @spared_windows(large, inquiry)
  processes = large.filter(process => not spared.has(window_at(process.start())))
  if processes.is_empty() { return none }

  found = Outsized { processes, largest_usual, is_routine: false }
  if not inquiry.is_enough(found.extra_load(inquiry.overload)) { return none }

  // If the large processes were there all along, what's new is only that the others last longer.
  if not inquiry.is_enough(@added_by_larger(inquiry)) { return none }

  Outsized { ..found, is_routine: @is_routine(found, inquiry) }
}

// The load of the processes that are larger than any usual one, beyond their own standing load.
fn Sizes.added_by_larger(self, inquiry: Inquiry) -> F64 {
  Inquiry { calm, server, overload, .. } = inquiry
  F64(@larger.usage(:memory, overload)) - standing.load(@larger, calm, server, :memory, overload)
}

// The windows in which these processes are just daemons, or the usual runs of a job.
fn Sizes.spared_windows(self, processes: [Process], inquiry: Inquiry) -> Set<Int> {
  Inquiry { account, calm, overload, .. } = inquiry
  var windows = Set<Int>()
  for batch in processes.chunks_by(process => window_at(process.start())) {
    window = window_at(batch[0].start())
    load = load_of(batch, :memory, overload)
    if standing.is_long_standing(calm, overload, window)
        or standing.is_restart(account, :memory, overload, window, load)
        or @is_on_beat(batch, calm) {
      windows.add(window)
    }
  }

  windows
}

// Whether one window's processes are the usual runs of a job that keeps a beat. Its hang may itself
// trouble every window that it starts in.
fn Sizes.is_on_beat(self, batch: [Process], calm: Calm) -> Bool {
  largest = batch.max_by(process => process.memory) else panic("a batch has processes")
  usual = beat.usual_with(@larger, calm, :memory, largest) else return false
  Demand.of(batch).memory <= with_leeway(usual.memory)
}

// Whether the account launches as much in such processes on most days, in the same windows or
// within three hours. Its other launches are left out, or a busy site's would make any process
// routine.
fn Sizes.is_routine(self, found: Outsized, inquiry: Inquiry) -> Bool {
  Inquiry { calm, overload, .. } = inquiry
  batches = found.processes.group_by(process => window_at(process.start()))
  unusual = batches.filter((window, batch) => {
    Demand.of(batch).memory > with_leeway(@larger_habits.routine(calm, window)?.memory else 0)
  })

  if unusual.is_empty() { return true }

  today = Today(@larger, @larger_habits, overload, batches.keys())
  days =
    day_offsets.filter_map(offset => today.compare(@larger, @larger_habits, calm, :memory, offset))
  load = found.extra_load(overload)
  routine_days = days.count(other => {
    new_loads = unusual.map((window, batch) => {
      strays.load_beyond(with_leeway(other.routine[window].memory), batch, :memory, overload)
        else Outsized { ..found, processes: batch }.extra_load(overload)
    })

    strays.is_slight(new_loads.sum(), load, inquiry.least_load())
  })

  routine_days * 2 > days.size
}

// What they held during the span beyond the largest usual size and a fifth.
pub fn Outsized.extra_load(self, span: Span) -> F64 {
  fifths = @processes.sum(process => {
    fifths_beyond_leeway(process.memory, @largest_usual) * process.usage(:processes, span)
  })

  F64(fifths) / 5.0
}
