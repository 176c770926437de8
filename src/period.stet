// The times and periods that the user asks about.
import time
import ./coverage { Coverage }
import ./log
import ./process { ExitTime }
import ./span { Span }

// The time from `from` up to, but not including, `to`. An end that's none is open.
pub data Period { from: Int? = none, to: Int? = none }

pub spec fn Period.has(self, moment: Int) -> Bool {
  not (@from is some(from) and moment < from) and not (@to is some(to) and moment >= to)
}

// Whether it's open at either end, or reaches an end of the log or a hole.
pub spec fn Period.is_in_doubt(self, coverage: Coverage) -> Bool {
  if @from is some(from) and @to is some(to) { coverage.is_in_doubt(from, to) } else { true }
}

// The part of a span that's within the period, if there is any.
pub fn Period.clip(self, span: Span) -> Span? {
  claim if result is some(part) { part.from < part.to }
  claim every moment: Int {
    (result is some(part) and part.from <= moment < part.to)
      == (span.from <= moment < span.to and @has(moment))
  }

  from = max(span.from, @from else span.from)
  to = min(span.to, @to else span.to)
  if from < to { Span { from, to } } else { none }
}

// An open end always reaches past the log.
pub fn Period.is_incomplete(self, coverage: Coverage) -> Bool {
  claim result == @is_in_doubt(coverage)

  from = @from else return true
  to = @to else return true
  coverage.is_incomplete(Span { from, to })
}

// Reads a time as the log has them, or else a date with or without a time of day, in UTC.
pub fn parse_time(text: Str) -> ExitTime? {
  if log.parse_exit(text) is some(moment) { return moment }

  (date, clock) = text.cut(' ')
  ExitTime.of((try time.parse("{date}T{clock else "00:00:00"}Z")).micros())
}
