// Reads the records of finished processes from CSV.
import csv
import time
import ./account { Account }
import ./process { CpuTime, ExitTime, Kibibytes, Lifetime, Process }

pub data ProcessLog {
  accounts: List<Account>,  // In order of name. Each has at least one process.
  commands: List<Text>,
}

pub data BadLine { line: Int, problem: Text }

// Other columns may share a name. `find_column` refuses that for those that are used.
const format = csv.Options { header_rules: csv.HeaderRules { duplicate_names: :first } }

// Where each cell is in a file's rows.
data Columns { account: Size, exit: Size, duration: Size, cpu: Size, memory: Size, command: Size? }

// Collects the records of any number of files.
pub type Builder { processes: Map<Text, List<Process>>, commands: Map<Text, Size> }

pub fn Builder.new() -> Builder { Builder { processes: Map(), commands: Map() } }

// Adds one file. `each_line` passes the file's lines to the function that it's given.
pub fn Builder.add_file<E>(edit self, each_line: fn(fn([u8]) fails BadLine) fails E | BadLine) {
  var rows = csv.named_line_reader_with(format)
  var columns: Columns? = none
  each_line(line => @add_result(rows.add_line(line), rows, edit columns))
  @add_result(rows.end(), rows, edit columns)
}

// Sorts everything, so that the order of the records leaves no trace.
pub fn Builder.finish(take self) -> ProcessLog {
  commands = @commands.keys().sorted()
  var position_of = List<Size>.filled(commands.size, 0)
  for position, command in commands {
    position_of[@commands.get(command) else panic("it's one of the keys")] = position
  }

  var accounts = List<Account>()
  for name, edit processes in @processes {
    for edit process in processes { process.command = position_of[process.command] }
    accounts.push(Account.new(name, replace(edit processes, [])))
  }

  accounts.sort_by(account => account.name[..])
  ProcessLog { accounts, commands }
}

fn Builder.add_result(
  edit self,
  outcome: csv.LineResult,
  rows: csv.LineReader,
  edit columns: Columns?,
) {
  if columns is none and not rows.names.is_empty() { columns = Columns.of(rows.names) }
  match outcome {
    :row => @add_row(rows.row, rows.line, columns else panic("the header comes first"))
    :need_input => {}
    :invalid(:invalid_utf8) if columns is some(known) =>
      @add_row(mended_row(rows, known), rows.line, known)
    :invalid(kind) => fail bad_csv(rows.error_line(), kind)
  }
}

// Splits a row that isn't UTF-8, which the reader leaves whole. In the command and the unused
// columns, each bad sequence becomes U+FFFD.
fn mended_row(rows: csv.LineReader, columns: Columns) -> List<Text> {
  // Latin-1 has a character for each byte, so every cell's own bytes can be had back.
  parsed = csv.rows(Text.from_latin1(rows.raw_lines()), ',') catch e {
    fail bad_csv(rows.line + e.line - 1, e.kind)
  }

  cells = parsed[0].map(cell => cell.char_list().map(char => u8(Int(char))))
  if cells.size != rows.names.size { fail bad_csv(rows.line, :wrong_cell_count) }

  strict = [columns.account, columns.exit, columns.duration, columns.cpu, columns.memory]
  if strict.any(at => cells[at].utf8() is none) { fail bad_csv(rows.line, :invalid_utf8) }
  cells.map(cell => cell.utf8_lossy())
}

fn Builder.add_row(edit self, cells: [Text], line: Int, columns: Columns) {
  account = cells[columns.account].trim()
  if account.is_empty() { fail BadLine { line, problem: "account is empty" } }

  exit = parse_exit(cells[columns.exit].trim())
    else fail bad_cell(line, "exit", "a time from 1970 on, in RFC 3339 or Unix seconds")
  duration = parse_lifetime(cells[columns.duration].trim())
    else fail bad_cell(line, "duration", "a number of seconds, from 0 to 100 years")
  cpu = parse_cpu(cells[columns.cpu].trim())
    else fail bad_cell(line, "cpu", "a number of seconds, from 0 to 100 years")
  memory = parse_memory(cells[columns.memory].trim())
    else fail bad_cell(line, "memory_kb", "a whole number of KiB, from 0 to 1 PiB")

  next_command = @commands.size
  name = if columns.command is some(at) { cells[at].trim() } else { "" }
  command = @commands.get_or_insert(name, next_command)
  @processes.get_or_insert(account, []).push(Process { exit, duration, cpu, memory, command })
}

fn Columns.of(header: [Text]) -> Columns {
  Columns {
    account: required_column(header, "account"),
    exit: required_column(header, "exit"),
    duration: required_column(header, "duration"),
    cpu: required_column(header, "cpu"),
    memory: required_column(header, "memory_kb"),
    command: find_column(header, "command"),
  }
}

fn required_column(header: [Text], column: Str) -> Size {
  find_column(header, column)
    else fail BadLine { line: 1, problem: "the header has no column named {column}" }
}

fn find_column(header: [Text], column: Str) -> Size? {
  if header.count(name => name.trim() == column) > 1 {
    fail BadLine { line: 1, problem: "the header has two columns named {column}" }
  }

  header.find_where(name => name.trim() == column)
}

fn bad_csv(line: Int, kind: csv.ErrorKind) -> BadLine {
  BadLine { line, problem: "{kind.message()}" }
}

fn bad_cell(line: Int, column: Str, expected: Str) -> BadLine {
  BadLine { line, problem: "{column} must be {expected}" }
}

pub fn parse_exit(text: Str) -> ExitTime? {
  if time.parse(text) is some(moment) { return ExitTime.of(moment.micros()) }
  ExitTime.of(try parse_seconds(text))
}

// A process that was too quick to time still needs a moment to hold its usage.
fn parse_lifetime(text: Str) -> Lifetime? { Lifetime.of(max(try parse_seconds(text), 1)) }

fn parse_cpu(text: Str) -> CpuTime? { CpuTime.of(try parse_seconds(text)) }

fn parse_memory(text: Str) -> Kibibytes? { Kibibytes.of(try text.parse_digits(10)) }

// Reads seconds such as "12" or "0.25" as microseconds, and drops anything finer.
fn parse_seconds(text: Str) -> Int? {
  (whole, fraction) = text.cut('.')
  micros = try (try Int.of(try whole.parse_digits(10))).checked_mul(1_000_000)
  digits = fraction else return micros
  if not digits.bytes.all(byte => byte.is_digit()) { return none }

  kept = digits.first_bytes(6)
  micros.checked_add(Int(try kept.parse_digits(10)) * 10.pow(6 - kept.size))
}
