// A slow model of `accounts`, which tallies the printed report of the whole log as its owner did.
// Its own times are in Unix seconds, unlike a Record's.
import time
import ./records { Record, new_year }

pub data Question { from: Int?, to: Int?, shortest: Int, exempt: List<Text> = [] }

// An episode as it's printed. `from` and `to` are those of its counted part.
pub data Printed { number: Int, from: Int, to: Int, text: Text, exempt: List<Text> }

pub fn counted_in(report: Str, question: Question) -> List<Printed> {
  var counted = List<Printed>()
  for text in report.split_text("\nEpisode ").list()[1..] {
    [number, date, clock, "to", end_date, end_clock, ..] =
      text.words().list() else panic("it starts with a heading")
    (start, end) = (moment(date, clock), moment(end_date, end_clock))
    if end - start < question.shortest { continue }
    if question.from is some(from) and end <= from { continue }
    if question.to is some(to) and start >= to { continue }
    counted.push(Printed {
      number: number.trim_suffix(":").to_int() else panic("it has a number"),
      from: max(start, question.from else start),
      to: min(end, question.to else end),
      text,
      exempt: question.exempt,
    })
  }

  counted
}

fn moment(date: Str, clock: Str) -> Int {
  (time.parse("{date}T{clock}Z") else panic("it's a time")).seconds()
}

fn Printed.is_marked(self) -> Bool { @text.contains("[INCOMPLETE]") }

fn Printed.percents(self) -> Map<Text, Int> {
  var percents = Map<Text, Int>()
  for line in @text.lines() {
    (name, some(rest)) = line.trim().cut_text(": its extra load took ") else continue
    percents[name] = rest.cut('%').0.to_int() else panic("it's a percentage")
  }

  percents
}

fn Printed.charge(self, name: Str) -> Int {
  if @exempt.has(name) { 0 } else { @share(name) }
}

// What it's charged unless it's exempt.
fn Printed.share(self, name: Str) -> Int {
  (@to - @from) * (@percents().get(name) else 0) / max(100, @percents().values().sum())
}

fn Printed.slower(self, name: Str) -> Text? {
  line =
    try @text.lines().first_where(line => line.starts_with("    {name} ") and line.ends_with("x"))
  "{try line.words().last()}"
}

fn Printed.is_piled(self, name: Str) -> Bool {
  @text.lines().any(line => line.starts_with("    {name}: ") and line.contains(" at once"))
}

fn Printed.role(self, name: Str) -> Str {
  if @text.cut_text("    {name}: its extra load").1 is some(rest) {
    return if rest.lines()[3].contains("on most days") { "routine" } else { "named" }
  }

  if @slower(name) is none { "-" } else { "suffered" }
}

fn hours(seconds: Int) -> Text {
  "{seconds / 3600}:{(seconds / 60 % 60).zero_pad(2)}:{(seconds % 60).zero_pad(2)}"
}

pub fn overloaded_line(counted: [Printed]) -> Text {
  total = counted.sum(one => one.to - one.from)
  charged = counted.sum(one => one.percents().keys().sum(name => one.charge(name)))
  mark = if counted.any(one => one.is_marked()) { " [INCOMPLETE]" } else { "" }
  "Overloaded: {hours(total)}, of which {hours(total - charged)} is charged to nobody{mark}"
}

// The line for these exempt accounts, or no line if there are none.
pub fn exempt_lines(names: [Text], counted: [Printed]) -> List<Text> {
  if names.is_empty() { return [] }

  parts = Set.of(names)
    .keys()
    .sorted()
    .map(name => "{name} ({hours(counted.sum(one => one.share(name)))})")
  ["Exempt:     {parts.join(", ")}"]
}

// `cells` has the row up to its CPU time, which is in microseconds.
pub data Row { charged: Int, cpu: Int, cells: Text }

pub fn row_of(name: Str, counted: [Printed], runs: [Record]) -> Row {
  charged = counted.sum(one => one.charge(name))
  named = counted.count(one => one.percents().has(name))
  routine = counted.count(one => one.role(name) == "routine")
  piled = counted.count(one => one.is_piled(name))
  suffered = counted.filter(one => one.role(name) == "suffered")
  slowed_for = hours(suffered.sum(one => one.to - one.from))
  own = runs.filter(run => run.account == name)
  Row {
    charged,
    cpu: own.sum(run => counted.sum(one => cpu_by(run, one.to) - cpu_by(run, one.from))),
    cells: "{name} {hours(charged)} {named} {routine} {piled} {suffered.size} {slowed_for}",
  }
}

fn cpu_by(run: Record, moment: Int) -> Int {
  (moment * 1_000_000 - new_year - run.start).clamp(0, run.duration) * run.cpu / run.duration
}

// A customer's episodes, each up to its commands.
pub fn history_of(name: Str, counted: [Printed]) -> List<Text> {
  counted.filter(one => one.role(name) != "-" or one.is_piled(name)).map(one => {
    from = "{Moment.from_seconds(one.from)}".replace("T", " ").first_bytes(19)
    part = "{from} {hours(one.to - one.from)} {word_for(one.is_marked())}"
    role = "{one.role(name)} {word_for(one.is_piled(name))}"
    "{one.number} {part} {role} {hours(one.charge(name))} {one.slower(name) else "-"}"
  })
}

fn word_for(is_so: Bool) -> Str {
  if is_so { "yes" } else { "no" }
}
