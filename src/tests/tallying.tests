// Compares `accounts` with a tally of the printed report. The logs have three days of four
// accounts, which are slowed from 02:00 to 03:00 each night.
import server/scenarios
import /src/main { output_of, with_tool }
import /src/show
import /src/span { Span, day, hour, minute, second }
import ./support/by_hand { Question }
import ./support/printed { rows_of }
import ./support/records { Record, log_of, new_year, starts_every }

type Tenant = alice | bruno | chloe | dmitri
type Night = Int where 0 <= it <= 2
type Burst = spike | pile | hog

// It starts at a multiple of five minutes past 02:00, on one night or else on all of them.
data Trouble { tenant: Tenant, kind: Burst, night: Night?, start: FiveMinutes, size: u8 }
type FiveMinutes = Int where 0 <= it <= 8

data NightTime { night: Night, seconds: SecondsOfHour }
type SecondsOfHour = Int where 0 <= it <= 3600

fn NightTime.moment(self) -> Int { @night * day + 2 * hour + @seconds * second }

fn NightTime.unix_seconds(self) -> Int { (new_year + @moment()) / second }

fn Trouble.runs(self) -> List<Record> {
  account = @tenant.name
  seconds = 200 + 3 * Int(@size)
  [0, 1, 2].filter(night => @night is none or @night == night).flat_map(night => {
    start = NightTime { night, seconds: 300 * @start }.moment()
    run = Record(account, start, 500 * second, seconds * second, 40_000, "{account}.{@kind.name}")
    match @kind {
      :spike => run.times(2)
      :pile => List.filled_by(5, i => {
        Record { ..run, start: start + i * 2 * minute, cpu: seconds / 2 * second }
      })
      :hog => [Record { ..run, cpu: 9 * second, memory: 5000 * seconds }]
    }
  })
}

fn runs_with(troubles: [Trouble]) -> List<Record> {
  // The log ends during the last night's trouble.
  requests = starts_every(5 * minute, Span { from: 0, to: 2 * day + 160 * minute }).map(start => {
    account = Tenant.all[start / (5 * minute) % 4].name
    seconds = if start % day / hour == 2 { 7 } else { 2 }
    Record(account, start, seconds * second, second, 40_000, "{account}.php")
  })

  requests + troubles.flat_map(trouble => trouble.runs())
}

// The rows of the summary's first or second table.
fn table_in(summary: Str, number: Int) -> List<Text> {
  rows_of(summary.split_text("\n\n").get(number) else return [])
}

fn expect_as_by_hand(troubles: [Trouble], question: Question, customer: Tenant) {
  var asked = "accounts --cores 2 --memory 4G"
  if question.from is some(from) { asked.add(" --from {from}") }
  if question.to is some(to) { asked.add(" --to {to}") }
  if question.shortest > 0 { asked.add(" --shortest {question.shortest}s") }
  for name in question.exempt { asked.add(" --exempt {name}") }

  runs = runs_with(troubles)
  input = log_of(runs)
  with_tool(() => {
    counted = by_hand.counted_in(output_of("report --cores 2 --memory 4G", input), question)
    rows = Tenant.all.map(tenant => by_hand.row_of(tenant.name, counted, runs))
    lines = rows.map(row => "{row.cells} {show.duration(row.cpu)}")
    order = List
      .filled_by(4, at => at)
      .filter(at => not lines[at].ends_with(" 0:00:00 0 0 0 0 0:00:00 0s"))
      .sorted_by(at => (-rows[at].charged, -rows[at].cpu))

    everyone = output_of(asked, input)
    opening = everyone.cut_text("\nOverloaded:").0.lines() + [by_hand.overloaded_line(counted)]
    expect everyone.cut_text("\n\n").0.lines()
      == opening + by_hand.exempt_lines(question.exempt, counted)
    expect table_in(everyone, 1) == order.map(at => lines[at])

    own = output_of("{asked} --account {customer.name}", input)
    own_exemption = question.exempt.filter(name => name == customer.name)
    expect own.cut_text("\n\n").0.lines() == opening + by_hand.exempt_lines(own_exemption, counted)
    expect table_in(own, 1) == [lines[Int(customer)]]
    expect table_in(own, 2).map(line => line.words().list()[..9].join(" "))
      == by_hand.history_of(customer.name, counted)

    // Each command is named after its account.
    expect Tenant.all.all(other => other == customer or not own.contains(other.name))
  })
}

test "the summary is what tallying the whole log's report by hand gives" (
  troubles: List<Trouble>,
  ends: (NightTime?, NightTime?),
  shortest: FiveMinutes,
  customer: Tenant,
  exempt: List<Tenant>,
) with scenarios {
  var from = ends.0?.unix_seconds(), to = ends.1?.unix_seconds()
  if from is some(start) and to is some(end) and start >= end { (from, to) = (end, start + 1) }
  expect_as_by_hand(
    troubles.first_items(6),
    Question { from, to, shortest: 120 * shortest, exempt: exempt.map(tenant => tenant.name) },
    customer,
  )
}

// Drawn logs seldom have a routine contributor, or a period that cuts a victim's episode.
const each_role: List<Trouble> = [
  Trouble { tenant: :alice, kind: :spike, night: none, start: 0, size: 100 },
  Trouble { tenant: :bruno, kind: :pile, night: 1, start: 5, size: 255 },
  Trouble { tenant: :chloe, kind: :spike, night: 1, start: 6, size: 40 },
  Trouble { tenant: :dmitri, kind: :hog, night: 0, start: 6, size: 255 },
]

test "tallying agrees for each role, wherever a period cuts the episodes" with scenarios {
  from = NightTime { night: 0, seconds: each(0, 361, 2000) }.unix_seconds()
  to = NightTime { night: each(1, 2), seconds: each(61, 2047) }.unix_seconds()
  expect_as_by_hand(each_role, Question { from, to, shortest: 0 }, each(Tenant.all))
}

test "tallying agrees for each role, whichever accounts are exempt" with scenarios {
  var exempt = List<Text>()
  for tenant in reverse Tenant.all {
    if each(false, true) { exempt.push(tenant.name) }
  }

  from = NightTime { night: 0, seconds: 361 }.unix_seconds()
  expect_as_by_hand(each_role, Question { from, to: none, shortest: 0, exempt }, each(Tenant.all))
}
