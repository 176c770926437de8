// Logs of a week and a day, in which `blog` keeps the server in use throughout.
import /src/main { output_of }
import /src/server { Server }
import /src/span { Span, day, hour, minute, second }
import ./analysis { Findings, analyze }
import ./records { Record, first_days, log_of, mib, request, starts_every }

pub const week_server = Server { cores: 4, memory: 4000 * mib }

// A record for each period of the eight days.
pub fn all_week(period: Int, record_at: fn(Int) -> Record) -> List<Record> {
  starts_every(period, first_days(8)).map(record_at)
}

// A process of `shop` that takes this percentage of `week_server`'s CPU.
pub fn load_at(start: Int, duration: Int, percent: Int) -> Record {
  seconds = duration / second * week_server.cores * percent / 100
  Record { ..request("shop", start), duration, cpu: seconds * second }
}

// For ten minutes, it takes this percentage of `week_server`'s CPU.
pub fn burst(account: Str, start: Int, percent: Int) -> Record {
  Record { ..load_at(start, 10 * minute, percent), account, command: "ffmpeg" }
}

// For ten minutes, it takes 92% of two cores.
pub fn two_core_flood(account: Str, start: Int) -> List<Record> {
  Record(account, start, 10 * minute, 552 * second, 20 * mib, "ffmpeg").times(2)
}

// A run of `shop`'s job that finishes in its usual time.
pub fn sync_run(start: Int, memory: Int) -> Record {
  Record("shop", start, 12 * second, 10 * second, memory, "sync")
}

// An hourly job of 5 MiB. From the sixth day its runs are stuck, until they're all killed.
pub fn stuck_job(hours: Int, memory: Int, is_spinning: Bool) -> List<Record> {
  stuck = Span { from: 5 * day, to: 5 * day + hours * hour }
  all_week(hour, start => {
    if not stuck.has(start) { return sync_run(start, 5 * mib) }
    run = sync_run(start, memory).until(stuck.to)
    if is_spinning { Record { ..run, cpu: run.duration } } else { run }
  })
}

fn blog() -> List<Record> {
  all_week(10 * minute, from => request("blog", from + 431 * second))
}

pub fn analyze_week(
  records: [Record],
  has_commands: Bool = true,
  server: Server = week_server,
) -> Findings {
  analyze(blog() + records, server, has_commands)
}

pub fn output_for_week(command: Str, records: [Record]) -> Text {
  output_of(command, log_of(blog() + records))
}
