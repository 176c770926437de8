// Writes the summary by account.
import ./history { Entry }
import ./ledger { Ledger, Totals, Waiver }
import ./log { ProcessLog }
import ./selection { Excerpt }
import ./show

pub fn of_everyone(log: ProcessLog, ledger: Ledger) -> Text {
  overloaded_line(ledger) + exempt_line(log, ledger.waivers) + totals_table(log, ledger.ranked())
}

pub fn of_customer(log: ProcessLog, ledger: Ledger, excerpts: [Excerpt], account: Size) -> Text {
  // A customer isn't told of the other exempt accounts.
  claim before exempt_line(_, waivers) {
    every waiver in waivers { waiver.account == account }
  }

  // None of an exempt account's episodes shows a charge.
  claim before history_table(shown) {
    if ledger.waivers.any(waiver => waiver.account == account) {
      every entry in shown { entry.charged == 0 }
    }
  }

  own_waivers = ledger.waivers.filter(waiver => waiver.account == account)
  is_exempt = not own_waivers.is_empty()
  entries = excerpts.filter_map(excerpt => Entry.of(excerpt, account, is_exempt, log.commands))
  overloaded_line(ledger)
    + exempt_line(log, own_waivers)
    + totals_table(log, [ledger.totals[account]])
    + history_table(entries)
}

fn overloaded_line(ledger: Ledger) -> Text {
  nobody = "{show.stopwatch(ledger.uncharged)} is charged to nobody"
  mark = if ledger.is_incomplete { " [INCOMPLETE]" } else { "" }
  "Overloaded: {show.stopwatch(ledger.overloaded)}, of which {nobody}{mark}\n"
}

fn exempt_line(log: ProcessLog, waivers: [Waiver]) -> Text {
  if waivers.is_empty() { return "" }

  parts = waivers.map(waiver => {
    "{show.name(log.accounts[waiver.account].name)} ({show.stopwatch(waiver.amount)})"
  })

  "Exempt:     {parts.join(", ")}\n"
}

fn totals_table(log: ProcessLog, totals: [Totals]) -> Text {
  if totals.is_empty() { return "" }

  var rows: List<List<Text>> = [
    ["account", "charged", "named", "routine", "piled", "suffered", "slowed for", "CPU"],
  ]
  for row in totals {
    rows.push([
      log.accounts[row.account].name,
      show.stopwatch(row.charged),
      "{row.named}",
      "{row.routine}",
      "{row.piled}",
      "{row.suffered}",
      show.stopwatch(row.slowed_for),
      show.duration(row.cpu),
    ])
  }

  "\n" + show.columns(rows, "lrrrrrrr")
}

fn history_table(entries: [Entry]) -> Text {
  if entries.is_empty() { return "" }

  var rows: List<List<Text>> = [
    ["episode", "from", "time", "incomplete", "role", "piled", "charged", "slower", "commands"],
  ]
  for entry in entries {
    commands = entry.commands.map(command => "{command.name} {command.percent}%")
    rows.push([
      "{entry.number}",
      show.date_and_clock(entry.counted.from),
      show.stopwatch(entry.counted.length()),
      yes_or_no(entry.is_incomplete),
      entry.role?.name else "-",
      yes_or_no(entry.is_piled),
      show.stopwatch(entry.charged),
      entry.slowdown.map(show.slowdown) else "-",
      if commands.is_empty() { "-" } else { commands.join(", ") },
    ])
  }

  "\n" + show.columns(rows, "rlrlllrrl")
}

fn yes_or_no(is_so: Bool) -> Str {
  if is_so { "yes" } else { "no" }
}
