// Writes the rebuilt load as CSV.
import ./coverage { Coverage }
import ./show
import ./span { second }
import ./timeline { Timeline }

pub const header = "time,processes,cpu_seconds,memory_kb,incomplete\n"

// Processes and memory are averages. CPU time is exact, so its column adds up to the log's.
pub fn row(timeline: Timeline, coverage: Coverage, slot: Int) -> Text {
  // The last column says whether the slot is near an end of the log, or a hole.
  spec from = timeline.grid.origin + slot * timeline.grid.step
  spec is_near = coverage.is_in_doubt(from, from + timeline.grid.step)
  claim result.ends_with(if is_near { ",yes\n" } else { ",no\n" })

  span = timeline.grid.span(slot, slot + 1)
  processes = (F64(timeline.processes[slot]) / F64(span.length())).to_fixed(2)
  cpu = "{timeline.cpu[slot] / second}.{Int(timeline.cpu[slot] % second).zero_pad(6)}"
  memory = timeline.memory[slot] / span.length()
  incomplete = if coverage.is_incomplete(span) { "yes" } else { "no" }
  "{show.timestamp(span.from)},{processes},{cpu},{memory},{incomplete}\n"
}
