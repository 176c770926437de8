import random
import tasks

const header = "account,exit,duration,cpu,memory_kb\n"

fn read(text: [u8]) -> ProcessLog {
  var builder = Builder.new()
  builder.add_file(add => for line in text.split('\n') { add(line) })
  builder.finish()
}

test "columns are found by name, and extra ones are ignored" {
  log = read(
    "cpu,pid,command,exit,memory_kb,account,duration\n0.25,7,\"a,b\",1970-01-01T01:01:00+01:00,9,bo,1.5"
  )
  expect log.commands == ["a,b"]
  expect log.accounts.map(account => account.name) == ["bo"]
  expect log.accounts[0].processes
    == [Process { exit: 60_000_000, duration: 1_500_000, cpu: 250_000, memory: 9 }]
}

test "accounts come in order of name, and processes in order of launch" {
  log = read("{header}bo,50,1,0,0\nann,60,1,0,0\nbo,70,30,0,0\n")
  expect log.accounts.map(account => account.name) == ["ann", "bo"]
  expect log.accounts[1].processes.map(process => process.start()) == [40_000_000, 49_000_000]
}

test "records that differ only in their commands may come in either order" {
  with_commands = "command,{header}"
  expect read("{with_commands}sh,ann,60,1,1,1\nawk,ann,60,1,1,1")
    == read("{with_commands}awk,ann,60,1,1,1\nsh,ann,60,1,1,1")
}

// The values are few, so that records often tie or repeat.
type Few = Int where 1 <= it <= 2
data Record { account: Few, exit: Few, duration: Few, cpu: Few, memory: Few, command: Few }

fn Record.line(self) -> Text {
  "c{@command},a{@account},{@exit},{@duration},{@cpu},{@memory}\n"
}

fn read_files(files: [List<Record>]) -> ProcessLog {
  var builder = Builder.new()
  for records in files {
    text = "command,{header}" + records.map(record => record.line()).join("")
    builder.add_file(add => for line in text.lines() { add(line) })
  }

  builder.finish()
}

test "each record becomes one process, in whatever order and files they come" (
  files: List<List<Record>>,
  seed: u16,
) {
  log = read_files(files)
  found = log.accounts.flat_map(account => account.processes.map(process => {
    seconds =
      [Int(process.exit), process.duration, process.cpu].map(micros => "{micros / 1_000_000}")
    "{log.commands[process.command]},{account.name},{seconds.join(",")},{process.memory}\n"
  }))

  var records = files.join([]), rng = random.new(seed)
  expect found.sorted() == records.map(record => record.line()).sorted()

  rng.shuffle(edit records)
  expect read_files([records]) == log
}

test "records that differ in any one column may come in either order" {
  first = Record { account: 1, exit: 2, duration: 1, cpu: 1, memory: 1, command: 1 }
  other = each(
    Record { ..first, exit: 1 },
    Record { ..first, duration: 2 },
    Record { ..first, cpu: 2 },
    Record { ..first, memory: 2 },
  )
  expect read_files([[first], [other]]) == read_files([[other], [first]])
}

test "spaces around a cell are ignored" {
  expect read("command,{header} sh , ann , 60 , 1 , 2 , 3 ")
    == read("command,{header}sh,ann,60,1,2,3")
}

test "a process with no duration keeps its CPU time" {
  process = read("{header}ann,60,0,0.01,0").accounts[0].processes[0]
  expect process.usage(:cpu, process.span()) == 10_000
}

test "seconds are read to the microsecond" {
  expect parse_seconds("0.30000000000000004") == 300_000
  expect parse_seconds("12.000001") == 12_000_001
  expect parse_seconds(each("", "-1", "+1", "1.", ".5", "1e3", "1.0000000x", "9223372036855"))
    is none
}

test "a bad record is refused with its line" {
  bad = each(
    ",60,1,1,1",
    "ann,noon,1,1,1",
    "ann,1799280000000,1,1,1",
    "ann,1969-12-31T00:00:00Z,1,1,1",
    "ann,60,-1,1,1",
    "ann,60,4000000000,1,1",
    "ann,60,1,,1",
    "ann,60,1,1,1.5",
    "ann,60,1,1",
    "\"ann,60,1,1,1",
  )
  expect read("{header}ann,60,1,1,1\n{bad}") fails BadLine { line: 3, .. }
}

test "a missing column is refused, even with no records" {
  expect read(
    each("account,exit,duration,cpu", "account,exit,duration,cpu\nann,1,1,1")
  ) fails BadLine { line: 1, problem: "the header has no column named memory_kb" }
}

test "damaged input is read or refused, and never panics" (position: u16, new_byte: u8?) {
  var input = copy "{header}\"ann\",2027-01-05T10:00:00Z,1.5,0.25,900\nbo,60,0,0,0\n".bytes
  index = Int(position) % input.size
  if new_byte is some(byte) { input[index] = byte } else { input.truncate(index) }
  _ = tasks.isolated(
    limits: tasks.Limits { cpu: :total(1s), memory: 1 << 28 },
    () => read(input).accounts.size catch _ { 0 },
  )
}

test "spaces around a column's name are ignored" {
  spaced = each(
    "account,exit,duration,cpu,memory_kb,command \nann,60,1,2,3,sh",
    "account, exit, duration, cpu, memory_kb, command\nann, 60, 1, 2, 3, sh",
  )
  expect read(spaced) == read("command,{header}sh,ann,60,1,2,3")
}

test "a space outside a cell's quotes is refused" {
  expect read("{header}{each(" \"ann\"", "\"ann\" ")},60,1,2,3") fails BadLine { line: 2, .. }
}

data Dress { has_space_before: Bool, is_quoted: Bool, has_space_after: Bool }

fn Dress.put_on(self, cell: Str) -> Text {
  spaced =
    "{if @has_space_before { " " } else { "" }}{cell}{if @has_space_after { " " } else { "" }}"
  if @is_quoted { "\"{spaced}\"" } else { spaced }
}

const plain_columns = [
  ("account", "ann"),
  ("exit", "60"),
  ("duration", "1"),
  ("cpu", "2"),
  ("memory_kb", "3"),
  ("command", "sh"),
]

test "a log reads the same however its cells are written, and whatever other columns it has" (
  dresses: [(Dress, Dress); 6],
  others: List<Few>,
  seed: u16,
) {
  var columns = List.filled_by(6, at => {
    (dresses[at].0.put_on(plain_columns[at].0), dresses[at].1.put_on(plain_columns[at].1))
  })

  for other in others { columns.push(("other{other}", "7")) }

  var rng = random.new(seed)
  rng.shuffle(edit columns)
  text = "{columns.map(column => column.0).join(",")}\n{columns.map(column => column.1).join(",")}"
  expect read(text) == read("command,{header}sh,ann,60,1,2,3")
}

test "a column that's there twice is refused, and not guessed at" {
  name = each("cpu", " cpu", "command", "command ")
  expect read("{name},command,{header}5,sh,ann,60,1,2,3") fails BadLine { line: 1, .. }
}

// Parts of a cell. Two in a row may make a whole letter, or a longer bad sequence.
type Piece =
  | letter
  | accent
  | replacement
  | lead
  | long_lead
  | follower
  | illegal
  | comma
  | quote
  | line_break

table bytes_of(piece: Piece) -> List<u8> {
  :letter      => ['r']
  :accent      => [0xc3, 0xa9]
  :replacement => [0xef, 0xbf, 0xbd]
  :lead        => [0xc3]
  :long_lead   => [0xe2]
  :follower    => [0x82]
  :illegal     => [0xff]
  :comma       => [',']
  :quote       => ['"']
  :line_break  => ['\n']
}

fn cell_of(pieces: [Piece]) -> List<u8> { concat(["a", pieces.flat_map(bytes_of), "z"]) }

fn written(cell: [u8]) -> List<u8> {
  if not cell.any(byte => byte is ',' | '"' | '\n') { return copy cell }
  concat(["\"", cell.replace("\"", "\"\""), "\""])
}

test "any bytes are read in a command or an unused column, and only UTF-8 in an account" (
  command: List<Piece>,
  account: List<Piece>,
  unused: List<Piece>,
) {
  name = cell_of(account.first_items(2))
  cells = [cell_of(command), name, cell_of(unused)].map(cell => written(cell))
  text = concat([
    "command,account,other,exit,duration,cpu,memory_kb\n",
    cells.join(","),
    ",60,1,2,3\nzsh,zoe,,70,1,2,3",
  ])

  if name.utf8() is none {
    expect read(text) fails BadLine { line: 2, .. }
    return
  }

  log = read(text)
  expect log.commands == [cell_of(command).utf8_lossy(), "zsh"]
  expect log.accounts.map(found => found.name) == [name.utf8_lossy(), "zoe"]
  expect log.accounts[0].processes
    == [Process { exit: 60_000_000, duration: 1_000_000, cpu: 2_000_000, memory: 3 }]
}

// Each # stands for the first byte of a letter that was cut off.
fn read_cut(text: Str) -> ProcessLog { read(text.bytes.replace("#", [0xc3])) }

test "bytes that aren't UTF-8 are refused in the header, and in the other columns" {
  problem = "{csv.ErrorKind.invalid_utf8.message()}"
  expect read_cut("{each("other#", "command#")},{header}sh,ann,60,1,2,3") fails BadLine {
    line: 1,
    problem,
  }

  cells = each("ann#,60,1,2,3", "ann,60#,1,2,3", "ann,60,1#,2,3", "ann,60,1,2#,3", "ann,60,1,2,3#")
  expect read_cut("command,{header}{each("sh", "r#")},{cells}") fails BadLine { line: 2, problem }
}

test "a record whose command isn't UTF-8 is still refused for any other fault" {
  record = each(
    "ann,60,1,2,r#",
    "ann,60,1,2,3,r#,4",
    "ann,noon,1,2,3,r#",
    "ann,60,1,2,3,r\"#",
    "ann,60,1,2,3,r#\r",
    "ann,60,1,2,3,\"r#\nx\"y",
    "ann,60,1,2,3,\"r#",
    "ann,60,1,2,3,r#{"x".repeat(1 << 20)}",
  )

  text = "account,exit,duration,cpu,memory_kb,command\n{record}"
  expect fault_in(text) is not none and fault_in(text) == fault_in(text.replace("#", "e"))
}

fn fault_in(text: Str) -> BadLine? {
  _ = read_cut(text) catch bad { return bad }
  none
}
