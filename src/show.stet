// Times and amounts as people read them.
import printf
import time
import unicode
import ./span { day, hour, minute, second }

fn moment(micros: Int) -> Moment {
  Moment.checked_from_micros(micros) else panic("the log's times are within a Moment's range")
}

pub fn timestamp(micros: Int) -> Text { "{time.date(moment(micros))}T{clock(micros)}Z" }

pub fn clock(micros: Int) -> Text {
  at = time.time_of_day(moment(micros))
  "{at.hour.zero_pad(2)}:{at.minute.zero_pad(2)}:{at.second.zero_pad(2)}"
}

pub fn date_and_clock(micros: Int) -> Text { "{time.date(moment(micros))} {clock(micros)}" }

pub fn duration(micros: i128) -> Text {
  if micros < minute {
    places = if micros < second { 3 } else { 1 }
    return "{(F64(micros) / F64(second)).to_fixed(places).without_trailing_zeros()}s"
  }

  if micros < hour { return in_two_units(micros, minute, "m", second, "s") }
  if micros < day { return in_two_units(micros, hour, "h", minute, "m") }
  in_two_units(micros, day, "d", hour, "h")
}

// A length of time to the second, in a form that can be added up.
pub fn stopwatch(micros: Int) -> Text {
  "{micros / hour}:{(micros % hour / minute).zero_pad(2)}:{(micros % minute / second).zero_pad(2)}"
}

fn in_two_units(micros: i128, large: Int, large_name: Str, small: Int, small_name: Str) -> Text {
  whole = "{micros / large}{large_name}"
  rest = micros % large / small
  if rest == 0 { whole } else { "{whole} {rest}{small_name}" }
}

pub fn memory(kibibytes: i128) -> Text {
  if kibibytes < 1 << 10 { return "{kibibytes} KiB" }
  if kibibytes < 1 << 20 { return "{(F64(kibibytes) / 1024.0).to_fixed(0)} MiB" }
  "{(F64(kibibytes) / 1024.0 / 1024.0).to_fixed(1)} GiB"
}

pub fn slowdown(factor: F64) -> Text { "{factor.to_fixed(1)}x" }

// Customers choose the names of accounts and commands, so one could hold a terminal's escape codes.
pub fn name(text: Str) -> Text { printf.replace_control_chars(text) }

// Lines up the rows in columns. `alignments` has an "l" or an "r" for each.
pub fn columns(rows: [List<Text>], alignments: Str) -> Text {
  unicode.format_table(rows, alignments.bytes.map(letter => if letter == 'r' {
    unicode.Align.right
  } else {
    :left
  }))
}

expect duration(0) == "0s"
expect duration(250_000) == "0.25s"
expect duration(10 * second) == "10s"
expect duration(90 * second) == "1m 30s"
expect duration(2 * hour + 30 * second) == "2h"
expect duration(50 * hour) == "2d 2h"
expect stopwatch(0) == "0:00:00"
expect stopwatch(100 * hour + 62 * second) == "100:01:02"
expect memory(1536 * 1024) == "1.5 GiB"
expect date_and_clock(-second) == "1969-12-31 23:59:59"
