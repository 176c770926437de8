// The command line. Only this module reads files or prints.
import cli
import io
import settings
import system
import ./account { Account }
import ./coverage { Coverage }
import ./episode
import ./export
import ./ledger { Ledger }
import ./log { ProcessLog }
import ./period { Period }
import ./report
import ./selection { Excerpt }
import ./server { Capacity, Percent, Server }
import ./show
import ./snapshot
import ./span { second }
import ./statement
import ./timeline { Timeline }

// Finds out who swamped a shared server, from CSV records of its finished processes.
data Options {
  tail: PositiveDuration?,  // how much of the log's end is incomplete, if not judged from the log
  step: StepDuration = 1m,  // how finely the load is rebuilt
  command: Command,
}

type Command =
  | report(files: List<cli.File>, Report)  // find the overloads, who caused them and who suffered
  // sum up the overloads by account
  | accounts(files: List<cli.File>, Report, Customer, Exemptions)
  | timeline(files: List<cli.File>, Export)  // print the rebuilt load as CSV
  | running(files: List<cli.File>, Running)  // list the processes that were running at a moment

data Report {
  cores: Capacity,              // how many cores the server has
  memory: Text?,                // how much memory it has, such as 16G
  processes: Capacity?,         // how many processes it can run at once
  threshold: Percent = 90,      // the percentage of any of those that counts as overload
  shortest: PositiveDuration?,  // describe only the episodes that last this long
  from: Text?,                  // keep only the episodes that reach past this time
  to: Text?,                    // keep only the episodes that start before this time
}

data Customer {
  account: Text?,  // show only this account, and its part in each episode
}

data Exemptions {
  names: List<Text>,  // charge this account nothing
}

data Export {
  account: Text?,  // count only this account's processes
}

data Running {
  at: Text,  // the moment, in RFC 3339, Unix seconds or as YYYY-MM-DD [HH:MM:SS] in UTC
}

type PositiveDuration = Duration
  where 0s < it <= 24h * 36_525, "must be more than 0s, and at most 100 years"

type StepDuration = Duration
  where 1s <= it <= 1h and it.micros() % 1_000_000 == 0, "must be whole seconds, from 1s to 1h"

Options is cli.Cli { command as "COMMAND" }

Report is cli.Cli {
  memory as "--memory SIZE", from as "--from TIME", to as "--to TIME"
}

Customer is cli.Cli { account as "--account NAME" }
Exemptions is cli.Cli { names as "--exempt NAME" }
Export is cli.Cli { account as "--account NAME" }
Running is cli.Cli { at as "--at TIME" }

// Why the command stopped, with the message for the user.
data Stop { exit_code: u8, message: Text }

fn bad_log(message: Str) -> Stop { Stop { exit_code: 1, message } }

fn bad_request(message: Str) -> Stop { Stop { exit_code: 2, message } }

fn read_into(edit builder: log.Builder, path: Path?, name: Str) {
  builder.add_file(add => io.reader_or_stdin(path).each_line(add)) catch e {
    match e {
      log.BadLine(bad) => fail bad_log("{name}, line {bad.line}: {bad.problem}")
      io.Error(reason) => fail bad_request("{reason}")
    }
  }
}

// A file that's read twice would double its load.
fn refuse_repeats(files: [cli.File]) {
  var names = Set<List<u8>>()
  for file in files {
    if not names.add(file.setting().exact_bytes()) {
      fail bad_request("{file.text()} is named twice")
    }
  }
}

// Reads standard input if there are no files.
fn read_log(files: [cli.File], tail: PositiveDuration?) -> (ProcessLog, Coverage) {
  claim if succeeds {
    result.1.describes(result.0.accounts, tail.map(length => length.micros()))
  }

  refuse_repeats(files)
  var builder = log.Builder.new()
  if files.is_empty() { read_into(edit builder, none, "standard input") }
  for file in files { read_into(edit builder, file.path(), file.text()) }

  records = builder.finish()
  covered = coverage.measure(records.accounts, tail.map(length => length.micros()))
    else fail bad_log("the log has no records")
  (records, covered)
}

fn find_account(records: ProcessLog, name: Str) -> Size {
  records.accounts.find_where(account => account.name == name)
    else fail bad_request("the log has no account named {name}")
}

fn find_accounts(records: ProcessLog, names: [Text]) -> Set<Size> {
  claim succeeds == names.all(name => records.accounts.any(account => account.name == name))
  claim if succeeds {
    every at in result {
      at < records.accounts.size and names.has(records.accounts[at].name)
    }
  }

  claim if succeeds {
    every name in names {
      any at in result { records.accounts[at].name == name }
    }
  }

  var positions = Set<Size>()
  for name in names { positions.add(find_account(records, name)) }
  positions
}

fn rebuild(accounts: [Account], step: StepDuration) -> Timeline {
  timeline.rebuild(accounts, step.micros()) catch too_long {
    from = show.date_and_clock(too_long.span.from)
    to = show.date_and_clock(too_long.span.to)
    fail bad_log("the records span {from} to {to}: check their times, or use a longer --step")
  }
}

// A bare number is refused, since it could as well mean bytes, KiB or GiB.
fn parse_memory(text: Str) -> Capacity? {
  if (try text.bytes.last()).is_digit() { return none }
  Capacity.of((try settings.SizeBase.binary.parse_size(text)) / 1024)
}

fn time_for(option: Str, text: Str) -> Int {
  forms = "in RFC 3339 or Unix seconds, or as YYYY-MM-DD [HH:MM:SS] in UTC"
  period.parse_time(text) else fail bad_request("{option} must be a time from 1970 on, {forms}")
}

fn server_for(wanted: Report) -> Server {
  var machine = Server {
    cores: wanted.cores,
    processes: wanted.processes,
    threshold: wanted.threshold,
  }

  if wanted.memory is some(size) {
    kibibytes = parse_memory(size)
      else fail bad_request("--memory must be a size with a unit, such as 512M or 16G")
    machine.memory = kibibytes
  }

  machine
}

fn period_for(wanted: Report) -> Period {
  var asked = Period {}
  if wanted.from is some(text) { asked.from = time_for("--from", text).round_down(second) }
  if wanted.to is some(text) { asked.to = time_for("--to", text).round_down(second) }
  if asked.from is some(from) and asked.to is some(to) and from >= to {
    fail bad_request("--from must be before --to")
  }

  asked
}

// What `report` and `accounts` both start from.
data Findings { records: ProcessLog, opening_lines: Text, excerpts: List<Excerpt> }

fn investigate(options: Options, files: [cli.File], wanted: Report) -> Findings {
  // Whatever is asked, the episodes are those of the whole log's load.
  claim before rebuild(accounts, _) {
    last read_log returned found and accounts == found.0.accounts
  }

  claim before episode.find_all(_, load, _, _) { last rebuild returned whole and load == whole }
  claim before selection.select(episodes, _, _) {
    last episode.find_all returned found and identical(episodes, found)
  }

  claim if succeeds {
    last selection.select returned chosen and identical(result.excerpts, chosen.excerpts)
  }

  machine = server_for(wanted)
  asked = period_for(wanted)
  (records, covered) = read_log(files, options.tail)
  load = rebuild(records.accounts, options.step)
  episodes = episode.find_all(records.accounts, load, covered, machine)
  chosen = selection.select(episodes, asked, (wanted.shortest else 0s).micros())
  opening_lines = report.summary(records, covered, machine, chosen)
  Findings { records, opening_lines, excerpts: chosen.excerpts }
}

fn print_report(options: Options, files: [cli.File], wanted: Report) {
  found = investigate(options, files, wanted)
  io.with_stdout(add => {
    add(found.opening_lines)
    for excerpt in found.excerpts {
      add(report.describe(found.records, excerpt.episode, excerpt.number))
    }
  })
}

fn sum_up(found: Findings, exempt_names: [Text]) -> Ledger {
  spec accounts = found.records.accounts

  // It fails just for a name that isn't in the log.
  claim succeeds == exempt_names.all(name => accounts.any(account => account.name == name))

  // Whoever is exempt, the overloaded time is the same, and all of it is accounted for.
  claim if succeeds {
    result.overloaded == found.excerpts.sum(excerpt => excerpt.counted.to - excerpt.counted.from)
      and result.totals.sum(row => row.charged) + result.uncharged == result.overloaded
      and result.uncharged >= 0
      and result.totals.size == accounts.size
  }

  // Each name's account is charged nothing, and has a waiver.
  claim if succeeds {
    every name in exempt_names {
      any waiver in result.waivers {
        accounts[waiver.account].name == name and result.totals[waiver.account].charged == 0
      }
    }
  }

  // Only those have one, and it's for what they would have been charged.
  claim if succeeds {
    every waiver in result.waivers {
      exempt_names.has(accounts[waiver.account].name)
        and waiver.amount == found.excerpts.sum(excerpt => ledger.owed(excerpt, waiver.account))
    }
  }

  // Any other account is charged just what it would be if none were exempt.
  claim if succeeds {
    every at, row in result.totals {
      row.account == at
        and (exempt_names.has(accounts[at].name)
          or row.charged == found.excerpts.sum(excerpt => ledger.owed(excerpt, at)))
    }
  }

  exempt = find_accounts(found.records, exempt_names)
  var sums = Ledger.of(found.records.accounts, found.excerpts)
  prove every at in exempt { sums.totals[at].account == at }
  sums.waive(exempt)
  sums
}

fn print_accounts(
  options: Options,
  files: [cli.File],
  wanted: Report,
  customer: Customer,
  exemptions: Exemptions,
) {
  claim if customer.account is not none { statement.of_everyone never called }
  claim before statement.of_customer(records, _, _, at) {
    at < records.accounts.size and customer.account == records.accounts[at].name
  }

  // Either summary is of the episodes as they were found, with all the exemptions that were given.
  claim before sum_up(summed, names) {
    last investigate returned judged and identical(summed, judged) and names == exemptions.names
  }

  claim before statement.of_everyone(_, shown) { last sum_up returned summed and shown == summed }
  claim before statement.of_customer(_, shown, _, _) {
    last sum_up returned summed and shown == summed
  }

  found = investigate(options, files, wanted)
  sums = sum_up(found, exemptions.names)
  text = match customer.account {
    some(name) =>
      statement.of_customer(found.records, sums, found.excerpts, find_account(found.records, name))
    none => statement.of_everyone(found.records, sums)
  }

  io.with_stdout(add => add(found.opening_lines + text))
}

fn print_timeline(options: Options, files: [cli.File], wanted: Export) {
  (records, covered) = read_log(files, options.tail)
  load = if wanted.account is some(name) {
    at = find_account(records, name)
    rebuild(records.accounts[at..at + 1], options.step)
  } else {
    rebuild(records.accounts, options.step)
  }

  io.with_stdout(add => {
    add(export.header)
    for slot in 0..load.grid.size { add(export.row(load, covered, slot)) }
  })
}

fn print_running(options: Options, files: [cli.File], running: Running) {
  moment = time_for("--at", running.at)
  (records, covered) = read_log(files, options.tail)
  io.with_stdout(add => add(snapshot.describe(records, covered, moment)))
}

fn run(options: Options) {
  // Each command marks by the ends and holes of the whole log, even if it shows one account, and by
  // the tail that was asked for.
  claim before read_log(_, tail) { tail == options.tail }
  claim before export.row(_, covered, _) { last read_log returned found and covered == found.1 }
  claim before snapshot.describe(records, covered, _) {
    last read_log returned found and records == found.0 and covered == found.1
  }

  claim before episode.find_all(accounts, _, covered, _) {
    last read_log returned found and accounts == found.0.accounts and covered == found.1
  }

  match options.command {
    :report(files, wanted) => print_report(options, files, wanted)
    :accounts(files, wanted, customer, exemptions) =>
      print_accounts(options, files, wanted, customer, exemptions)
    :timeline(files, wanted) => print_timeline(options, files, wanted)
    :running(files, running) => print_running(options, files, running)
  }
}

fn main() -> u8 {
  options = cli.read<Options>("swamped") catch e { return cli.report(e) }
  run(options) catch e {
    return match e {
      Stop(stop) => io.report(stop.exit_code, "swamped: {system.unquoted_line(stop.message)}")
      io.Error(reason) => io.report(3, "swamped: the output is incomplete: {reason}")
    }
  }

  0
}
