// Stretches of time. All times in this program count microseconds, and moments count from 1970.

pub const millisecond = 1000
pub const second = 1000 * millisecond
pub const minute = 60 * second
pub const hour = 60 * minute
pub const day = 24 * hour

// The time from `from` up to, but not including, `to`.
pub data Span { from: Int, to: Int }

pub fn Span.length(self) -> Int { @to - @from }

pub fn Span.widened(self, margin: Int) -> Span { Span { from: @from - margin, to: @to + margin } }

pub fn Span.shifted(self, delay: Int) -> Span { Span { from: @from + delay, to: @to + delay } }

// Its part of another span, which it overlaps.
pub fn Span.within(self, other: Span) -> Span {
  Span { from: max(@from, other.from), to: min(@to, other.to) }
}

pub fn Span.has(self, moment: Int) -> Bool { @from <= moment < @to }

pub fn Span.overlaps(self, other: Span) -> Bool { @from < other.to and other.from < @to }

// Whether none is empty, and each is over before the next begins.
pub spec fn are_in_order(spans: [Span]) -> Bool {
  every later in 0..spans.size {
    spans[later].from < spans[later].to
      and every earlier in 0..later { spans[earlier].to <= spans[later].from }
  }
}

pub fn overlaps_any(in_order: [Span], span: Span) -> Bool {
  claim if are_in_order(in_order) {
    result == any other in in_order { other.overlaps(span) }
  }

  next = in_order.get(in_order.partition_point(other => other.to <= span.from)) else return false
  next.overlaps(span)
}

test "spans that only touch don't overlap" {
  expect not Span { from: 0, to: 5 }.overlaps(Span { from: 5, to: 9 })
  expect Span { from: 0, to: 6 }.overlaps(Span { from: 5, to: 9 })
}
