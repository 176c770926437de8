// Writes the summary by account.
import ./ledger { Ledger, Totals }
import ./log { ProcessLog }
import ./show

pub fn of_everyone(log: ProcessLog, ledger: Ledger) -> Text {
  overloaded_line(ledger) + totals_table(log, ledger.ranked())
}

fn overloaded_line(ledger: Ledger) -> Text {
  nobody = "{show.stopwatch(ledger.uncharged)} is charged to nobody"
  mark = if ledger.is_incomplete { " [INCOMPLETE]" } else { "" }
  "Overloaded: {show.stopwatch(ledger.overloaded)}, of which {nobody}{mark}\n"
}

fn totals_table(log: ProcessLog, totals: [Totals]) -> Text {
  if totals.is_empty() { return "" }

  var rows: List<List<Text>> = [
    ["account", "charged", "named", "routine", "piled", "suffered", "slowed for", "CPU"],
  ]
  for row in totals {
    rows.push([
      log.accounts[row.account].name,
      show.stopwatch(row.charged),
      "{row.named}",
      "{row.routine}",
      "{row.piled}",
      "{row.suffered}",
      show.stopwatch(row.slowed_for),
      show.duration(row.cpu),
    ])
  }

  "\n" + show.columns(rows, "lrrrrrrr")
}
