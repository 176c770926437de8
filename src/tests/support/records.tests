// The records of made-up logs. Times are in microseconds, as in the program, and memory is in KiB.
// Moments count from `new_year`, so `day + 2 * hour` is printed as 2027-01-02 02:00:00.
import /src/span { Span, day, second }

pub const new_year = 1_798_761_600 * second
pub const mib = 1024

pub data Record { account: Text, start: Int, duration: Int, cpu: Int, memory: Int, command: Text }

pub fn Record.new(
  account: Str,
  start: Int,
  duration: Int,
  cpu: Int,
  memory: Int,
  command: Str = "",
) -> Record {
  Record { account, start, duration, cpu, memory, command }
}

pub fn Record.times(self, count: Size) -> List<Record> { List.filled(count, self) }

// The same process, lasting until this moment.
pub fn Record.until(self, exit: Int) -> Record { Record { ..self, duration: exit - @start } }

// A site's ordinary request, which takes two seconds.
pub fn request(account: Str, start: Int, memory: Int = mib) -> Record {
  Record(account, start, 2 * second, second, memory, "php")
}

// The span's first moment, and each one in it that's a whole number of periods later.
pub fn starts_every(period: Int, span: Span) -> List<Int> {
  List.filled_by(span.length().ceil_div(period), i => span.from + i * period)
}

pub fn first_days(count: Int) -> Span { Span { from: 0, to: count * day } }

pub const header = "account,exit,duration,cpu,memory_kb,command\n"

pub fn log_of(records: [Record], has_commands: Bool = true) -> Text {
  var text = if has_commands { copy header } else { header.replace(",command", "") }
  for record in records {
    exit = in_seconds(new_year + record.start + record.duration)
    usage = "{in_seconds(record.duration)},{in_seconds(record.cpu)},{record.memory}"
    command = if has_commands { ",{record.command}" } else { "" }
    text.add("{record.account},{exit},{usage}{command}\n")
  }

  text
}

fn in_seconds(micros: Int) -> Text {
  (whole, fraction) = (micros / second, micros % second)
  if fraction == 0 { "{whole}" } else { "{whole}.{fraction.zero_pad(6)}" }
}
