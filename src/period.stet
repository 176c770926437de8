// The times that the user asks about.
import time
import ./log
import ./process { ExitTime }

// Reads a time as the log has them, or else a date with or without a time of day, in UTC.
pub fn parse_time(text: Str) -> ExitTime? {
  if log.parse_exit(text) is some(moment) { return moment }

  (date, clock) = text.cut(' ')
  ExitTime.of((try time.parse("{date}T{clock else "00:00:00"}Z")).micros())
}
