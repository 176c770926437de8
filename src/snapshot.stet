// Lists what was running at one moment.
import ./coverage { Coverage }
import ./log { ProcessLog }
import ./show
import ./span { Span }

pub fn describe(log: ProcessLog, coverage: Coverage, moment: Int) -> Text {
  instant = Span { from: moment, to: moment + 1 }
  var rows = List<List<Text>>()
  for account in log.accounts {
    for process in account.running_in(instant) {
      rows.push([
        account.name,
        show.date_and_clock(process.start()),
        show.duration(process.duration),
        (F64(process.cpu) / F64(process.duration)).to_fixed(2),
        show.memory(process.memory),
        log.commands[process.command],
      ])
    }
  }

  mark = if coverage.is_incomplete(instant) { " [INCOMPLETE]" } else { "" }
  count = rows.size.with_noun("process", "processes")
  title = "{count} running at {show.date_and_clock(moment)} UTC{mark}\n"
  if rows.is_empty() { return title }

  rows.insert(0, ["account", "started", "lasted", "cores", "memory", "command"])
  title + show.columns(rows, "llrrrl")
}
