// Cuts an overload and its buildup into a few stages, to show how the load grew.
import ./account { Account }
import ./overloads { Overload }
import ./process { Resource }
import ./server { Server }
import ./span { Span, minute }
import ./timeline { Grid, Timeline }

const most_stages_per_phase = 6
const lead_in = 5 * minute

pub type Phase = before | buildup | overload

// All of these are averages over the stage.
pub data Stage {
  phase: Phase,
  span: Span,
  shares: List<F64>,  // One for each of the overload's peaks.
  running: F64,
  launches_per_minute: F64,
  blamed_share: F64,  // The part of the scarcest resource that the contributors used.
}

// `blamed` has the positions of the contributors in `accounts`.
pub fn stages(
  accounts: [Account],
  timeline: Timeline,
  server: Server,
  overload: Overload,
  blamed: [Size],
) -> List<Stage> {
  grid = timeline.grid
  scarcest = overload.scarcest().resource
  cut_phases(grid, overload).map(((phase, span)) => {
    blamed_usage = blamed.sum(at => accounts[at].usage(scarcest, span))
    launches = accounts.sum(account => Int(account.launched_in(span).size))
    Stage {
      phase,
      span,
      shares: overload.peaks.map(peak => {
        server.share(peak.resource, usage_in(timeline, peak.resource, span), span.length())
      }),
      running: usage_in(timeline, :processes, span) / F64(span.length()),
      launches_per_minute: F64(launches) * F64(minute) / F64(span.length()),
      blamed_share: server.share(scarcest, F64(blamed_usage), span.length()),
    }
  })
}

fn cut_phases(grid: Grid, overload: Overload) -> List<(Phase, Span)> {
  rise = grid.slot_at(overload.buildup_start)
  first = grid.slot_at(overload.span.from)
  end = grid.slot_at(overload.span.to)
  cut(grid, :before, max(rise - lead_in.ceil_div(grid.step), 0), rise, 1)
    + cut(grid, :buildup, rise, first, most_stages_per_phase)
    + cut(grid, :overload, first, end, most_stages_per_phase)
}

// Cuts the slots into parts that are as equal as they can be.
fn cut(grid: Grid, phase: Phase, first: Int, end: Int, most_parts: Int) -> List<(Phase, Span)> {
  slots = end - first
  parts = min(slots, most_parts)
  List.filled_by(parts, part => {
    (phase, grid.span(first + slots * part / parts, first + slots * (part + 1) / parts))
  })
}

fn usage_in(timeline: Timeline, resource: Resource, span: Span) -> F64 {
  grid = timeline.grid
  F64(timeline.usage(resource)[grid.slot_at(span.from)..grid.slot_at(span.to)].sum())
}
