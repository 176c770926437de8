// Finds whether an account suffered from an overload, by setting each process against others like
// it. This plays no part in blame. For the other meaning of "slowed", see slowed.stet.
import sorted
import /src/account { Account }
import /src/calm { Calm, day_offsets, window_length }
import /src/process { Process }
import /src/ranks
import /src/slowed { is_delayed }
import /src/span { Span, day, second }
import ./timing { Timing }

// How far from its time on other days a job may start.
const tolerance = 3 * second

// Nothing quicker is looked for on other days, since a busy server has millions of requests.
const shortest_job = 10 * second

// If calm times would have such slow processes this often, they don't show a slowdown.
const least_chance = 0.001

// Processes of one command, whose CPU time and memory are each within a factor of two.
data Kind { command: Size, cpu: Int, memory: Int }

// The steps from a kind to itself and its neighbors, the nearest first.
const nearby = [(0, 0), (0, 1), (0, -1), (1, 0), (-1, 0), (1, 1), (1, -1), (-1, 1), (-1, -1)]

// How long an account's processes take when they run clear of trouble.
pub type UsualTimes {
  commands_repeat: Bool,  // If few of them do, they say nothing of which processes are alike.
  by_kind: Map<Kind, Timing>,
  by_command: Map<Size, Int>,
}

// The median time that some processes took, and the time that they usually take.
pub data Delay { processes: Size, duration: Int, usual_duration: Int }

pub fn Delay.slowdown(self) -> F64 { F64(@duration) / F64(@usual_duration) }

// How long one process took, and how long it usually would.
data Compared {
  command: Size,
  time: Int,
  usual: Int,
  // If it's slow, the share of like ones that commonly are as slow in calm times.
  calm_share: F64?,
}

pub fn UsualTimes.new(untroubled: [Process]) -> UsualTimes {
  var commands = Set<Size>()
  for process in untroubled { commands.add(process.command) }

  var times = UsualTimes {
    commands_repeat: 2 * commands.size <= untroubled.size,
    by_kind: Map(),
    by_command: Map(),
  }

  kinds = untroubled.group_by(process => times.kind_of(process))
  var durations = Map<Size, List<Int>>()
  for kind, alike in kinds {
    times.by_kind[kind] = Timing.learn(alike)
    durations.get_or_insert(kind.command, []).append(alike.map(process => Int(process.duration)))
  }

  for command, all in durations {
    times.by_command[command] = ranks.median(all) else panic("a group has processes")
  }

  times
}

fn UsualTimes.kind_of(self, process: Process) -> Kind {
  Kind {
    command: if @commands_repeat { process.command } else { 0 },
    cpu: (process.cpu / (second / 100)).bit_width(),
    memory: Int(process.memory).bit_width(),
  }
}

// Returns none unless the account suffered.
pub fn UsualTimes.delay(self, account: Account, calm: Calm, overload: Span) -> Delay? {
  var compared = account.running_in(overload).filter_map(process => {
    if is_too_long_to_tell(process, calm, overload) {
      none
    } else {
      @compare(process, account, calm)
    }
  })

  if could_be_chance(compared) { return none }

  // Each is set against its own usual time, since the two medians may belong to unlike processes.
  compared.sort_by(one => F64(one.time) / F64(one.usual))
  middle = try ranks.at_percentile(compared, 50)
  if not is_slow(middle.time, middle.usual) { return none }

  delay = try noticeable_delay(compared, middle)
  Delay { ..delay, usual_duration: @usual_to_show(delay, compared) }
}

// Returns none if nothing like the process ran clear of trouble.
fn UsualTimes.compare(self, process: Process, account: Account, calm: Calm) -> Compared? {
  kind = try @nearest(@kind_of(process))
  time = process.duration
  usual = @usual_for(process, kind, account, calm)
  calm_share = if is_slow(time, usual) { @by_kind[kind].share_as_slow_as(process) } else { none }
  Compared { command: kind.command, time, usual, calm_share }
}

// Whether one process took half as long again as usual, however short the delay.
fn is_slow(time: Int, usual: Int) -> Bool { 2 * time >= 3 * usual }

// Whether the overload may just have caught a few slow processes that the account has anyway. Each
// has to be common in calm times, so a single rare one rules that out. And they mustn't be too many
// to have come together.
fn could_be_chance(compared: [Compared]) -> Bool {
  var chance_of_all = 1.0
  for one in compared {
    if not is_slow(one.time, one.usual) { continue }
    share = one.calm_share else return false
    chance_of_all *= share
  }

  chance_of_all >= least_chance
}

// The median time against the median usual one, or none if that's too short a delay to notice.
// `middle` is the process with the median slowdown.
fn noticeable_delay(compared: [Compared], middle: Compared) -> Delay? {
  duration = try ranks.median(compared.map(one => one.time))
  median_usual = try ranks.median(compared.map(one => one.usual))

  // Where like processes differ in their times, the median of the usual ones can hide the delay.
  by_slowdown = max(Int(i128(duration) * middle.usual / middle.time), 1)
  usual_duration = try [median_usual, by_slowdown].first_where(usual => is_delayed(duration, usual))
  Delay { processes: compared.size, duration, usual_duration }
}

// A few requests' sizes are a matter of chance, so their command's median is the better figure, if
// it's within a factor of two and still shows the delay. This has no say in who suffered.
fn UsualTimes.usual_to_show(self, delay: Delay, compared: [Compared]) -> Int {
  Delay { duration, usual_duration, .. } = delay
  command = compared[0].command
  if compared.any(one => one.command != command) { return usual_duration }

  overall = @by_command[command]
  is_close = usual_duration <= 2 * overall <= 4 * usual_duration
  if is_close and is_delayed(duration, overall) { overall } else { usual_duration }
}

// A daemon or an idle session lasts until it's stopped, whatever the load.
fn is_too_long_to_tell(process: Process, calm: Calm, overload: Span) -> Bool {
  process.start() < calm.first_exit()
    or process.duration - process.span().within(overload).length() >= day
}

fn UsualTimes.usual_for(self, process: Process, kind: Kind, account: Account, calm: Calm) -> Int {
  timing = @by_kind[kind]
  usual = timing.usual_for(process)
  if process.duration < shortest_job or not is_delayed(process.duration, usual) { return usual }

  // A long job may be the size of the account's quick work, and differ only in when it starts. If
  // several start together, the longest is set against the longest, and so on.
  start = Span { from: process.start(), to: process.start() + 1 }.widened(tolerance)
  rank = account.launched_in(start)
    .count(other => other.duration > process.duration and @kind_of(other) == kind)
  at_this_time = day_offsets.filter_map(offset => {
    var others = account.launched_in(start.shifted(offset * window_length))
      .filter(other => @kind_of(other) == kind and calm.is_untroubled(other.span()))
    if others.is_empty() { return none }
    twin = min(rank, others.size - 1)
    sorted.select_nth(edit others, twin, (a, b) => a.duration > b.duration)
    usual + others[twin].duration - timing.usual_for(others[twin])
  })

  if ranks.median(at_this_time) is some(time) and is_delayed(time, usual) { time } else { usual }
}

// Returns none if nothing like it ran clear of trouble.
fn UsualTimes.nearest(self, own: Kind) -> Kind? {
  for (cpu, memory) in nearby {
    kind = Kind { ..own, cpu: own.cpu + cpu, memory: own.memory + memory }
    if @by_kind.has(kind) { return kind }
  }

  none
}
