// The command line. Only this module reads files or prints.
import cli
import io
import system
import ./coverage { Coverage }
import ./log { ProcessLog }
import ./snapshot

// Finds out who swamped a shared server, from CSV records of its finished processes.
data Options {
  tail: PositiveDuration?,  // how much of the log's end is incomplete, if not judged from the log
  command: Command,
}

type Command =
  | running(files: List<cli.File>, Running)  // list the processes that were running at a moment

data Running {
  at: Text,  // the moment, in RFC 3339 or Unix seconds
}

type PositiveDuration = Duration where it > 0s, "must be more than 0s"

Options is cli.Cli { command as "COMMAND" }
Running is cli.Cli { at as "--at TIME" }

// Why the command stopped, with the message for the user.
data Stop { exit_code: u8, message: Text }

fn bad_log(message: Str) -> Stop { Stop { exit_code: 1, message } }

fn bad_request(message: Str) -> Stop { Stop { exit_code: 2, message } }

fn read_into(edit builder: log.Builder, path: Path?, name: Str) {
  builder.add_file(add => io.reader_or_stdin(path).each_line(add)) catch e {
    match e {
      log.BadLine(bad) => fail bad_log("{name}, line {bad.line}: {bad.problem}")
      io.Error(reason) => fail bad_request("{reason}")
    }
  }
}

// Reads standard input if there are no files.
fn read_log(files: [cli.File], tail: PositiveDuration?) -> (ProcessLog, Coverage) {
  var builder = log.Builder.new()
  if files.is_empty() { read_into(edit builder, none, "standard input") }
  for file in files { read_into(edit builder, file.path(), file.text()) }

  records = builder.finish()
  covered = coverage.measure(records.accounts, tail.map(length => length.micros()))
    else fail bad_log("the log has no records")
  (records, covered)
}

fn print(text: Str) {
  io.with_stdout(add => add(text)) catch e {
    fail Stop { exit_code: 3, message: "the output is incomplete: {e}" }
  }
}

fn run(options: Options) {
  match options.command {
    :running(files, running) => {
      moment = log.parse_exit(running.at)
        else fail bad_request("--at must be a time from 1970 on, in RFC 3339 or Unix seconds")
      (records, covered) = read_log(files, options.tail)
      print(snapshot.describe(records, covered, moment))
    }
  }
}

fn main() -> u8 {
  options = cli.read<Options>("swamped") catch e { return cli.report(e) }
  run(options) catch stop {
    return io.report(stop.exit_code, "swamped: {system.unquoted_line(stop.message)}")
  }

  0
}
