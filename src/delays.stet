// Finds whether an overload slowed an account, by setting each process against others like it.
import ./account { Account }
import ./calm { Calm, day_offsets, window_length }
import ./pace { Pace }
import ./process { Process }
import ./ranks
import ./span { Span, day, second }

// How far from its time on other days a job may start.
const tolerance = 3 * second

// Nothing quicker is looked for on other days, since a busy server has millions of requests.
const shortest_job = 10 * second

// Processes of one command, whose CPU time and memory are each within a factor of two.
data Kind { command: Size, cpu: Int, memory: Int }

// The steps from a kind to itself and its neighbors, the nearest first.
const nearby = [(0, 0), (0, 1), (0, -1), (1, 0), (-1, 0), (1, 1), (1, -1), (-1, 1), (-1, -1)]

// How long an account's processes take when they run clear of trouble.
pub type UsualTimes {
  commands_repeat: Bool,  // If few of them do, they say nothing of which processes are alike.
  by_kind: Map<Kind, Pace>,
  by_command: Map<Size, Int>,
}

// The median time that some processes took, and the time that they usually take.
pub data Delay { processes: Size, duration: Int, usual_duration: Int }

pub fn UsualTimes.new(untroubled: [Process]) -> UsualTimes {
  var commands = Set<Size>()
  for process in untroubled { commands.add(process.command) }

  var times = UsualTimes {
    commands_repeat: 2 * commands.size <= untroubled.size,
    by_kind: Map(),
    by_command: Map(),
  }

  kinds = untroubled.group_by(process => times.kind_of(process))
  var durations = Map<Size, List<Int>>()
  for kind, alike in kinds {
    times.by_kind[kind] = Pace.of(alike) else panic("a group has processes")
    durations.get_or_insert(kind.command, []).append(alike.map(process => Int(process.duration)))
  }

  for command, all in durations {
    times.by_command[command] = ranks.median(all) else panic("a group has processes")
  }

  times
}

fn UsualTimes.kind_of(self, process: Process) -> Kind {
  Kind {
    command: if @commands_repeat { process.command } else { 0 },
    cpu: (process.cpu / (second / 100)).bit_width(),
    memory: Int(process.memory).bit_width(),
  }
}

// Returns none unless the account was slowed.
pub fn UsualTimes.delay(self, account: Account, calm: Calm, overload: Span) -> Delay? {
  var compared = List<Process>(), usual_paces = List<Pace>()
  for process in account.running_in(overload) {
    if is_too_long_to_tell(process, calm, overload) { continue }
    usual_paces.push(@usual_for(process, account, calm) else continue)
    compared.push(process)
  }

  now = try Pace.of(compared)
  usual = try Pace.median(usual_paces)
  if not now.is_slower_than(usual) { return none }

  // A few requests' sizes are a matter of chance, so their command's median is the better figure.
  overall = try ranks.median(compared.map(process => @by_command[@kind_of(process).command]))
  if overall > 2 * usual.duration or usual.duration > 2 * overall {
    return Delay {
      processes: compared.size,
      duration: now.duration,
      usual_duration: usual.duration,
    }
  }

  if not now.is_slower_than(Pace { ..usual, duration: overall }) { return none }
  Delay { processes: compared.size, duration: now.duration, usual_duration: overall }
}

// A daemon or an idle session lasts until it's stopped, whatever the load.
fn is_too_long_to_tell(process: Process, calm: Calm, overload: Span) -> Bool {
  process.start() < calm.first_exit()
    or process.duration - process.span().within(overload).length() >= day
}

// Returns none if nothing like this process ran clear of trouble.
fn UsualTimes.usual_for(self, process: Process, account: Account, calm: Calm) -> Pace? {
  own = @kind_of(process)
  (kind, usual) = try @nearest(own)
  if process.duration < shortest_job or not Pace.of_one(process).is_slower_than(usual) {
    return usual
  }

  // A long job may be the size of the account's quick work, and differ only in when it starts.
  at_this_time = day_offsets.filter_map(offset => {
    start = process.start() + offset * window_length
    account.launched_in(Span { from: start, to: start + 1 }.widened(tolerance))
      .filter(other => @kind_of(other) == kind and calm.is_untroubled(other.span()))
      .max_by(other => other.duration)
  })

  if Pace.of(at_this_time) is some(pace) and pace.is_slower_than(usual) { pace } else { usual }
}

fn UsualTimes.nearest(self, own: Kind) -> (Kind, Pace)? {
  for (cpu, memory) in nearby {
    kind = Kind { ..own, cpu: own.cpu + cpu, memory: own.memory + memory }
    if @by_kind.get(kind) is some(pace) { return (kind, pace) }
  }

  none
}
