// Divides time into windows, and knows which of them show how accounts usually behave.
import ./account { Account }
import ./coverage { Coverage }
import ./span { Span, are_in_order, day, hour, minute, overlaps_any, second }

pub const window_length = 10 * minute
pub const windows_per_day = day / window_length

// Scheduled jobs start on the minute. Windows start on the half minute, so that a job that's a
// little early or late stays in the same one.
const window_lead = 30 * second

pub spec fn window_of(moment: Int) -> Int { (moment + 30 * second).floor_div(10 * minute) }

pub fn window_at(moment: Int) -> Int {
  claim result == window_of(moment)

  (moment + window_lead).floor_div(window_length)
}

pub fn window_span(window: Int) -> Span {
  claim result.from == start_of(window) and result.to == start_of(window + 1)
  claim every moment: Int { result.has(moment) == (window_of(moment) == window) }

  from = window * window_length - window_lead
  Span { from, to: from + window_length }
}

// A way that work may repeat: once each `period`. It's followed for `reach` in both directions.
// One that `stays_near` skips the times of day that are over three hours away.
pub data Rhythm { period: Length, reach: Length, stays_near: Bool = false }
pub type Length = Int where it > 0

// How far to either side of a time of day is still near it. Usual work may move by this much, and
// work that's further away excuses nothing.
pub const near_time = 3 * hour
pub const near_windows = near_time / window_length

// Whether two windows are near the same time of day.
pub fn are_near_in_the_day(window: Int, other: Int) -> Bool {
  (other - window + near_windows).floor_mod(windows_per_day) <= 2 * near_windows
}

// The windows that are in step with this one, up to so many beats before and after it.
pub spec fn in_step(window: Int, period: Int, beats: Int) -> [Int] {
  if beats <= 0 { return [] }
  distance = beats * period / (10 * minute)
  in_step(window, period, beats - 1) + [window - distance, window + distance]
}

fn Rhythm.around(self, window: Int) -> List<Int> {
  claim result == in_step(window, @period, @reach / @period)

  var windows = List<Int>()
  for beats in 1..=@reach / @period {
    distance = beats * @period / window_length
    windows.extend([window - distance, window + distance])
  }

  windows
}

pub const each_window = Rhythm { period: window_length, reach: day }
pub const daily = Rhythm { period: day, reach: 7 * day }
const weekly = Rhythm { period: 7 * day, reach: 35 * day }

// How many windows away the same time is on other days, and in other weeks.
pub const day_offsets = daily.around(0)
pub const week_offsets = weekly.around(0)

pub const rhythms = [
  each_window,
  Rhythm { period: hour, reach: day },
  Rhythm { period: 2 * hour, reach: day },
  Rhythm { period: 3 * hour, reach: day },
  Rhythm { period: 4 * hour, reach: day },
  Rhythm { period: 6 * hour, reach: 2 * day },
  Rhythm { period: 8 * hour, reach: 2 * day },
  Rhythm { period: 12 * hour, reach: 3 * day },
  daily,
  weekly,
]

pub const near_rhythms = rhythms.map(rhythm => Rhythm { ..rhythm, stays_near: true })

pub type Calm {
  coverage: Coverage,
  observed: Set<Int>,
  windows: Set<Int>,  // Those of the observed that are calm.
  calm_looking: Set<Int>,  // Those too that would be calm, but for being near an end of the log.
  troubles: List<Span>,  // The overloads with their buildups, in order.
  pub readonly thirds: List<Span>,  // Each has a third of the observed windows.
}

// A window is observed if the log covers it and somebody launched something in it, since otherwise
// the server may have been down or its log lost. It's calm if it's free of trouble too.
pub fn Calm.new(accounts: [Account], coverage: Coverage, take troubles: List<Span>) -> Calm {
  claim if are_in_order(old troubles) { result.is_of(accounts, coverage, old troubles) }

  var observed = Set<Int>(), windows = Set<Int>(), calm_looking = Set<Int>()
  launched_in = launch_windows(accounts)
  for window in launched_in {
    invariant every other: Int {
      if are_in_order(troubles) {
        windows.has(other)
          == (launched_in.has(other)
            and not _rest.has(other)
            and is_covered(coverage, other)
            and not is_troubled(troubles, other))
      }
    }

    invariant every other: Int {
      if are_in_order(troubles) {
        calm_looking.has(other)
          == (launched_in.has(other) and not _rest.has(other) and not is_troubled(troubles, other))
      }
    }

    invariant every other: Int {
      observed.has(other)
        == (launched_in.has(other) and not _rest.has(other) and is_covered(coverage, other))
    }

    span = window_span(window)
    is_untroubled = not overlaps_any(troubles, span)
    if is_untroubled { calm_looking.add(window) }
    if not coverage.is_representative(span) { continue }
    observed.add(window)
    if is_untroubled { windows.add(window) }
  }

  Calm {
    coverage,
    observed,
    thirds: thirds_of(observed.keys().sorted()),
    windows,
    calm_looking,
    troubles,
  }
}

fn launch_windows(accounts: [Account]) -> Set<Int> {
  claim every window: Int { result.has(window) == has_launch_in(accounts, window) }

  var windows = Set<Int>()
  for account in accounts {
    for process in account.processes { windows.add(window_at(process.start())) }
  }

  windows
}

fn thirds_of(in_order: [Int]) -> List<Span> {
  if in_order.size < 3 { return [] }
  List.filled_by(3, third => Span {
    from: window_span(in_order[in_order.size * third / 3]).from,
    to: window_span(in_order[in_order.size * (third + 1) / 3 - 1]).to,
  })
}

// Whether the calm windows are just those that have a launch, are representative, and have no
// trouble. To look calm, they needn't be representative, and to be observed, they may have trouble.
pub spec fn Calm.is_of(self, accounts: [Account], coverage: Coverage, troubles: [Span]) -> Bool {
  @coverage == coverage and @troubles == troubles and every window: Int {
    is_quiet = has_launch_in(accounts, window) and not is_troubled(troubles, window)
    @looks_calm(window) == is_quiet
      and @has(window) == (is_quiet and is_covered(coverage, window))
      and @observed.has(window)
        == (has_launch_in(accounts, window) and is_covered(coverage, window))
  }
}

spec fn start_of(window: Int) -> Int { window * 10 * minute - 30 * second }

spec fn is_covered(coverage: Coverage, window: Int) -> Bool {
  coverage.represents(start_of(window), start_of(window + 1))
}

spec fn is_troubled(troubles: [Span], window: Int) -> Bool {
  any trouble in troubles {
    trouble.from < start_of(window + 1) and start_of(window) < trouble.to
  }
}

spec fn has_launch_in(accounts: [Account], window: Int) -> Bool {
  any account in accounts {
    any process in account.processes { window_of(process.start()) == window }
  }
}

pub fn Calm.has(self, window: Int) -> Bool { @windows.has(window) }

// The same for a proof's numbers, which have no limit.
pub spec fn Calm.includes(self, window: Int) -> Bool {
  Int.min_value() <= window <= Int.max_value() and @has(window)
}

pub fn Calm.looks_calm(self, window: Int) -> Bool { @calm_looking.has(window) }

pub spec fn Calm.includes_by_looks(self, window: Int) -> Bool {
  Int.min_value() <= window <= Int.max_value() and @looks_calm(window)
}

pub fn Calm.is_untroubled(self, span: Span) -> Bool {
  claim if are_in_order(@troubles) {
    result == every trouble in @troubles { not trouble.overlaps(span) }
  }

  not overlaps_any(@troubles, span)
}

// Whether this time is between the log's ends, and some of it was observed.
pub spec fn Calm.shows(self, from: Int, to: Int) -> Bool {
  @coverage.first_exit <= from <= @coverage.last_exit
    and @coverage.first_exit <= to <= @coverage.last_exit
    and any window in @observed { window_of(from) <= window <= window_of(to - 1) }
}

pub fn Calm.observes_any_of(self, span: Span) -> Bool {
  claim result
    == any window in @observed { window_of(span.from) <= window <= window_of(span.to - 1) }

  for window in window_at(span.from)..=window_at(span.to - 1) {
    if @observed.has(window) { return true }
  }

  false
}

pub fn Calm.first_exit(self) -> Int { @coverage.first_exit }

// Whether the log would have a process that exited at this moment.
pub fn Calm.would_record(self, exit: Int) -> Bool {
  @coverage.first_exit <= exit <= @coverage.last_exit
}

// Whether the window shows a calm load. The tail does, since one busy daemon can make it days long.
fn Calm.shows_load(self, window: Int) -> Bool {
  @looks_calm(window) and window_span(window).from >= @coverage.first_exit
}

// The first window that shows a calm load in the day before this moment, or else the last one
// before that day.
pub fn Calm.start_of_day_before(self, moment: Int) -> Int? {
  day_ago = window_at(moment - day)
  for window in day_ago + 1..window_at(moment) {
    if @shows_load(window) { return window }
  }

  for window in reverse window_at(@coverage.first_exit)..day_ago + 1 {
    if @shows_load(window) { return window }
  }

  none
}

// The unbroken stretches of windows that show a calm load, and touch this span.
pub fn Calm.stretches_in(self, span: Span) -> List<Span> {
  var stretches = List<Span>()
  for window in window_at(span.from)..=window_at(span.to - 1) {
    if not @shows_load(window) { continue }
    next = window_span(window)
    if edit stretches.last() is some(last) and last.to == next.from {
      last.to = next.to
    } else {
      stretches.push(next)
    }
  }

  stretches
}

// The other calm windows that are in step with this one.
pub spec fn Calm.peers(self, rhythm: Rhythm, window: Int) -> [Int] {
  in_step(window, rhythm.period, rhythm.reach / rhythm.period).filter(
    other => @includes(other)
      and not (rhythm.stays_near and 18 < (other - window).floor_mod(144) < 126)
  )
}

pub fn Calm.comparable(self, rhythm: Rhythm, window: Int) -> List<Int> {
  claim result == @peers(rhythm, window)

  rhythm.around(window)
    .filter(other => (not rhythm.stays_near or are_near_in_the_day(window, other)) and @has(other))
}

// The dozen calm windows that are nearest to this one, or as many as there are within a day.
pub fn Calm.nearest(self, window: Int) -> List<Int> {
  @comparable(each_window, window).first_items(12)
}

pub fn Calm.has_baseline(self, window: Int) -> Bool {
  rhythms.any(rhythm => not @comparable(rhythm, window).is_empty())
}

// The same window on the other days that were observed, whether or not they were calm.
pub fn Calm.on_other_days(self, window: Int) -> List<Int> {
  daily.around(window).filter(other => @observed.has(other))
}
