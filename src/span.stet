// Stretches of time. All times in this program count microseconds, and moments count from 1970.

pub const second = 1_000_000
pub const minute = 60 * second
pub const hour = 60 * minute
pub const day = 24 * hour

// The time from `from` up to, but not including, `to`.
pub data Span { from: Int, to: Int }

pub fn Span.length(self) -> Int { @to - @from }

pub fn Span.widened(self, margin: Int) -> Span { Span { from: @from - margin, to: @to + margin } }

pub fn Span.has(self, moment: Int) -> Bool { @from <= moment < @to }

pub fn Span.overlaps(self, other: Span) -> Bool { @from < other.to and other.from < @to }

test "spans that only touch don't overlap" {
  expect not Span { from: 0, to: 5 }.overlaps(Span { from: 5, to: 9 })
  expect Span { from: 0, to: 6 }.overlaps(Span { from: 5, to: 9 })
}
