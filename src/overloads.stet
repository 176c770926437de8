// Finds the periods of overload, and the rise in load that led to each.
import ./process { Resource }
import ./server { Server }
import ./span { Span, are_in_order, hour, minute }
import ./timeline { Timeline }

// An overload that eases for no longer than this is still the same one.
const longest_dip = 5 * minute
const longest_buildup = 2 * hour

// The slots from `first` up to, but not including, `end`.
data Slots { first: Int, end: Int }

pub data Peak { resource: Resource, share: F64 }

pub data Overload {
  span: Span,
  buildup_start: Int,
  peaks: List<Peak>,  // One for each resource that's watched.
}

pub fn Overload.with_buildup(self) -> Span { Span { from: @buildup_start, to: @span.to } }

pub fn Overload.scarcest(self) -> Peak {
  @peaks.max_by(peak => peak.share) else panic("CPU is always watched")
}

// The resources that came within a quarter of the threshold. Spreading usage evenly flattens peaks,
// so the one that ran out first may not be the one that's seen to run out.
pub fn Overload.strained(self, server: Server) -> List<Resource> {
  @peaks.filter(peak => peak.share >= 0.75 * server.threshold_share()).map(peak => peak.resource)
}

// Returns the overloads in order. They don't overlap, even with their buildups.
pub fn find(timeline: Timeline, server: Server) -> List<Overload> {
  // No overloaded slot is left out.
  claim every slot in 0..timeline.grid.size {
    if server.is_overloaded(timeline, slot) {
      any overload in result {
        overload.span.from <= timeline.grid.edge(slot)
          and timeline.grid.edge(slot + 1) <= overload.span.to
      }
    }
  }

  claim are_in_order(result.map(overload => overload.with_buildup()))

  grid = timeline.grid
  found = overloaded_slots(timeline, server)
  List.filled_by(found.size, at => {
    slots = found[at]
    previous_end = if at == 0 { 0 } else { found[at - 1].end }
    earliest = max(previous_end, slots.first - longest_buildup / grid.step)
    Overload {
      span: grid.span(slots.first, slots.end),
      buildup_start: grid.edge(buildup_start(timeline, server, earliest, slots.first)),
      peaks: server.watched().map(resource => peak(timeline, server, resource, slots)),
    }
  })
}

fn overloaded_slots(timeline: Timeline, server: Server) -> List<Slots> {
  claim every slot in 0..timeline.grid.size {
    if server.is_overloaded(timeline, slot) {
      any slots in result { slots.first <= slot < slots.end }
    }
  }

  claim every later, slots in result {
    0 <= slots.first < slots.end
      and every earlier in 0..later { result[earlier].end <= slots.first }
  }

  var found = List<Slots>()
  for slot in 0..timeline.grid.size {
    if not server.is_overloaded(timeline, slot) { continue }
    if edit found.last() is some(last) and (slot - last.end) * timeline.grid.step <= longest_dip {
      last.end = slot + 1
    } else {
      found.push(Slots { first: slot, end: slot + 1 })
    }
  }

  found
}

// The buildup starts when a resource that ran out last left the lowest fifth of the way from its
// recent low to its level when the overload began.
fn buildup_start(timeline: Timeline, server: Server, earliest: Int, first: Int) -> Int {
  claim if earliest <= first { earliest <= result <= first }

  var start = first
  for resource in Resource.all {
    if not server.is_exhausted(timeline, resource, first) { continue }
    usage = timeline.usage(resource)
    low = usage[earliest..first].min() else continue
    level = low + (usage[first] - low) / 5
    quiet = usage[earliest..first].find_last_where(used => used <= level)
      else panic("the low itself is quiet")
    start = min(start, earliest + quiet + 1)
  }

  start
}

fn peak(timeline: Timeline, server: Server, resource: Resource, slots: Slots) -> Peak {
  most = timeline.usage(resource)[slots.first..slots.end].max() else panic("it has a slot")
  Peak { resource, share: server.share(resource, F64(most), timeline.grid.step) }
}
