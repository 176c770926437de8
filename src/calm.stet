// Divides time into windows, and knows which of them show how accounts usually behave.
import ./account { Account }
import ./coverage { Coverage }
import ./span { Span, day, hour, minute, second }

const window_length = 10 * minute

// Scheduled jobs start on the minute. Windows start on the half minute, so that a job that's a
// little early or late stays in the same one.
const window_lead = 30 * second

pub fn window_at(moment: Int) -> Int { (moment + window_lead).floor_div(window_length) }

pub fn window_span(window: Int) -> Span {
  from = window * window_length - window_lead
  Span { from, to: from + window_length }
}

// A way that work may repeat: once each `period`. It's followed for `reach` in both directions.
data Rhythm { period: Int, reach: Int }

const rhythms = [
  Rhythm { period: window_length, reach: day },
  Rhythm { period: hour, reach: day },
  Rhythm { period: 2 * hour, reach: day },
  Rhythm { period: 3 * hour, reach: day },
  Rhythm { period: 4 * hour, reach: day },
  Rhythm { period: 6 * hour, reach: 2 * day },
  Rhythm { period: 8 * hour, reach: 2 * day },
  Rhythm { period: 12 * hour, reach: 3 * day },
  Rhythm { period: day, reach: 7 * day },
  Rhythm { period: 7 * day, reach: 35 * day },
]

pub type Calm {
  windows: Set<Int>,
  troubles: List<Span>,  // The overloads with their buildups, in order.
}

// A window is calm if it's complete and free of trouble. One in which nobody launched anything is
// left out too, since the server may have been down or its log lost.
pub fn Calm.new(accounts: [Account], coverage: Coverage, take troubles: List<Span>) -> Calm {
  var windows = Set<Int>()
  for account in accounts {
    for process in account.processes { windows.add(window_at(process.start())) }
  }

  windows.retain(window => {
    span = window_span(window)
    not coverage.is_incomplete(span) and not overlaps_any(troubles, span)
  })

  Calm { windows, troubles }
}

fn overlaps_any(in_order: [Span], span: Span) -> Bool {
  next = in_order.get(in_order.partition_point(other => other.to <= span.from)) else return false
  next.overlaps(span)
}

pub fn Calm.has(self, window: Int) -> Bool { @windows.has(window) }

pub fn Calm.is_untroubled(self, span: Span) -> Bool { not overlaps_any(@troubles, span) }

// The unbroken stretches of calm windows that touch this span.
pub fn Calm.stretches_in(self, span: Span) -> List<Span> {
  var stretches = List<Span>()
  for window in window_at(span.from)..=window_at(span.to - 1) {
    if not @has(window) { continue }
    next = window_span(window)
    if edit stretches.last() is some(last) and last.to == next.from {
      last.to = next.to
    } else {
      stretches.push(next)
    }
  }

  stretches
}

// For each rhythm that has any, the other calm windows that are in step with this one.
pub fn Calm.comparable(self, window: Int) -> List<List<Int>> {
  var groups = List<List<Int>>()
  for rhythm in rhythms {
    var group = List<Int>()
    for beats in 1..=rhythm.reach / rhythm.period {
      distance = beats * rhythm.period / window_length
      for other in [window - distance, window + distance] {
        if @has(other) { group.push(other) }
      }
    }

    if not group.is_empty() { groups.push(group) }
  }

  groups
}
