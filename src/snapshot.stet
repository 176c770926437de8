// Lists what was running at one moment.
import ./account { Account }
import ./coverage { Coverage }
import ./log { ProcessLog }
import ./show
import ./span { Span }

pub fn describe(log: ProcessLog, coverage: Coverage, moment: Int) -> Text {
  // It starts with a title that counts all that were running, and is marked near an end of the log
  // or a hole.
  spec is_near = coverage.is_in_doubt(moment, moment + 1)
  claim result.starts_with(title(count_running(log.accounts, moment), moment, is_near))

  instant = Span { from: moment, to: moment + 1 }
  var rows = List<List<Text>>()
  for at, account in log.accounts {
    invariant rows.size == count_running(log.accounts[..at], moment)

    for process in account.running_in(instant) {
      rows.push([
        account.name,
        show.date_and_clock(process.start()),
        show.duration(process.duration),
        (F64(process.cpu) / F64(process.duration)).to_fixed(2),
        show.memory(process.memory),
        log.commands[process.command],
      ])
    }
  }

  heading = title(rows.size, moment, coverage.is_incomplete(instant))
  if rows.is_empty() { return heading }

  rows.insert(0, ["account", "started", "lasted", "cores", "memory", "command"])
  heading + show.columns(rows, "llrrrl")
}

spec fn count_running(accounts: [Account], moment: Int) -> Int {
  accounts.sum(account => {
    account.processes.count(process => process.start() <= moment < process.exit)
  })
}

fn title(count: Size, moment: Int, is_incomplete: Bool) -> Text {
  claim result.ends_with(if is_incomplete { " UTC [INCOMPLETE]\n" } else { " UTC\n" })

  mark = if is_incomplete { " [INCOMPLETE]" } else { "" }
  "{count.with_noun("process", "processes")} running at {show.date_and_clock(moment)} UTC{mark}\n"
}
