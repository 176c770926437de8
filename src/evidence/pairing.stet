// Pairs an account's runs with those that it had on another day, one for one, by size and by time.
import /src/calm { near_time, window_at, window_span }
import /src/demand { Demand }
import /src/process { CpuTime, Kibibytes }
import /src/span { Span, hour, minute }

pub type Role =
  | usual         // It's from the other day. The rest are today's.
  | suspect       // It's part of what looks extra.
  | bystander     // It isn't, so it has first call on the usual runs.
  | judged_later  // It's part of a later overload, so it has only a call on one that's on time.

// A usual run's start is moved by whole days, to compare with today's.
pub data Run { role: Role, start: Int, cpu: CpuTime, memory: Kibibytes }

pub fn Run.size(self) -> Demand { Demand.one_launch(@cpu, @memory) }

// How much bigger than another a run may be, in percent, and still be tried as its partner.
// Runs that are alike are paired first, so that a job finds itself and not its neighbor.
const alike = [120, 200]
const unalike = [400, 1600]

const reach_step = 10 * minute

pub type Pairing {
  pub readonly runs: List<Run>,  // In order of launch.
  partners: List<Size?>,         // For each run, its partner's position.
}
  claim @partners.size == @runs.size

  // A usual run stands for one of today's at most, which starts within three hours of it.
  claim every at in 0..@runs.size {
    if @partners[at] is some(other) {
      other < @runs.size
        and @partners[other] == at
        and (@runs[at].role is :usual) != (@runs[other].role is :usual)
        and -3 * hour <= @runs[at].start - @runs[other].start <= 3 * hour
    }
  }

// The runs are those that start in `period`. Near its ends, a run's real partner may be outside it.
pub fn Pairing.new(take runs: List<Run>, period: Span) -> Pairing {
  claim is_permutation(result.runs, old runs)

  runs.sort_by_int(run => run.start)
  var pairing = Pairing { partners: List.filled(runs.size, none), runs }
  inner = Span { from: period.from + near_time, to: period.to - near_time }
  for kind in pairing.kinds(alike[0], :judged_later) {
    pairing.pair_within(kind, :bystander, same_window)
    pairing.pair_within(kind, :judged_later, same_window)
  }

  for role in [Role.bystander, Role.suspect] {
    for spread in alike {
      for kind in pairing.kinds(spread, role) {
        pairing.pair(kind, role)
        pairing.make_room(kind, role, inner)
      }
    }
  }

  // What's left may have grown or shrunk.
  for spread in unalike {
    for kind in pairing.kinds(spread, :suspect) { pairing.pair(kind, :suspect) }
  }

  pairing.pair(pairing.positions(), :suspect)
  pairing
}

pub fn Pairing.partner(self, at: Size) -> Run? { @runs[try @partners[at]] }

fn Pairing.positions(self) -> List<Size> { List.filled_by(@runs.size, at => at) }

// Groups the runs that are within `spread` percent of each other's size, with each group in order.
// It leaves out those in which no run of this role is left to pair.
fn Pairing.kinds(self, spread: Int, role: Role) -> List<List<Size>> {
  positions = @positions()
  if not @can_pair(positions, role) { return [] }

  by_cpu = split(positions, spread, at => @runs[at].cpu).filter(group => @can_pair(group, role))
  by_memory = by_cpu.flat_map(group => split(group, spread, at => @runs[at].memory))
  by_memory.filter(kind => @can_pair(kind, role)).map(kind => kind.sorted())
}

fn Pairing.can_pair(self, kind: [Size], role: Role) -> Bool {
  [role, :usual].all(side => kind.any(at => @partners[at] is none and @runs[at].role == side))
}

fn split(take positions: List<Size>, spread: Int, size_of: fn(Size) -> Int) -> List<List<Size>> {
  positions.sort_by_int(size_of)
  var groups = List<List<Size>>()
  for at in positions {
    if edit groups.last() is some(group) and size_of(at) <= size_of(group[0]) * spread / 100 {
      group.push(at)
    } else {
      groups.push([at])
    }
  }

  groups
}

fn Pairing.pair(edit self, kind: [Size], role: Role) {
  @pair_within(kind, role, same_window)

  // A bystander takes the nearest usual run, and the earlier in a near tie. Otherwise a job that
  // runs every few hours could skip a beat in the pairing, and leave a run spare or one short.
  if role is :bystander {
    for reach in reach_step..=near_time by reach_step {
      if not @can_pair(kind, role) { return }
      @pair_within(kind, role, start => Span { from: start - reach, to: start })
      @pair_within(kind, role, start => around(start, reach))
    }
  } else {
    @pair_within(kind, role, start => around(start, near_time))
  }
}

fn Pairing.pair_within(edit self, kind: [Size], role: Role, reach: fn(Int) -> Span) {
  @link_all(@sweep(@unpaired(kind, role), @unpaired(kind, :usual), reach))
}

// When equal runs are all late, each is nearest to the next one's usual time, and the last is left
// without a partner. This pairs them in order instead, if that leaves none of them out.
fn Pairing.make_room(edit self, kind: [Size], role: Role, inner: Span) {
  left_out = @unpaired(kind, role).filter(at => inner.has(@runs[at].start))
  spare = @unpaired(kind, :usual).filter(at => inner.has(@runs[at].start))
  if left_out.is_empty() or spare.size < left_out.size { return }

  paired = kind.filter(at => @runs[at].role is not :usual and @partners[at] is not none)
  waiting = (left_out + paired).sorted()
  usual = (spare + paired.filter_map(at => @partners[at])).sorted()
  pairs = @sweep(waiting, usual, start => around(start, near_time))
  if pairs.size == waiting.size { @link_all(pairs) }
}

fn same_window(moment: Int) -> Span { window_span(window_at(moment)) }

fn around(moment: Int, reach: Int) -> Span { Span { from: moment - reach, to: moment + reach + 1 } }

fn Pairing.unpaired(self, kind: [Size], role: Role) -> List<Size> {
  kind.filter(at => @partners[at] is none and @runs[at].role == role)
}

// Gives each waiting run in turn the first usual run in its reach, which makes the most pairs.
fn Pairing.sweep(
  self,
  waiting: [Size],
  usual: [Size],
  reach: fn(Int) -> Span,
) -> List<(Size, Size)> {
  var pairs = List<(Size, Size)>(), next = 0
  for at in waiting {
    span = reach(@runs[at].start)
    while next < usual.size and @runs[usual[next]].start < span.from { next += 1 }
    if next < usual.size and span.has(@runs[usual[next]].start) {
      pairs.push((at, usual[next]))
      next += 1
    }
  }

  pairs
}

fn Pairing.link_all(edit self, pairs: [(Size, Size)]) {
  for (at, usual) in pairs { @link(at, usual) }
}

// Any partners that the two had are left without one.
fn Pairing.link(edit self, at: Size, usual: Size) {
  require at < @runs.size and usual < @runs.size
  require @runs[at].role is not :usual and @runs[usual].role is :usual
  require (@runs[at].start - @runs[usual].start).abs() <= near_time

  if @partners[at] is some(other) { @partners[other] = none }
  if @partners[usual] is some(other) { @partners[other] = none }
  @partners[at] = usual
  @partners[usual] = at
}
