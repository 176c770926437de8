// A log of three days and eight accounts, with nine episodes.
import server/scenarios { CommandResult, run_command }
import /src/main { output_of }

pub const host_log: [u8] = embed "../../../test/host.csv"

const machine = "--cores 2 --memory 4G"

const opening = """
  Log:        783 processes of 8 accounts, exiting from 2027-01-01 00:02:09 to 2027-01-03 23:52:09 UTC
  Server:     2 cores, 4.0 GiB of memory; overloaded at 90%

  """

pub fn run_on_host(command: Str, options: Str) -> CommandResult {
  run_command("{command} {machine} {options}", host_log)
}

// What the command prints after the two lines that never change.
pub fn on_host(command: Str, options: Str = "") -> Text {
  printed = output_of("{command} {machine} {options}", host_log)
  printed.strip_prefix(opening) else panic("it starts with the log and the server")
}
