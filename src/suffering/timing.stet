// How long a process usually takes, going by others of about its size that ran clear of trouble.
// This serves only delays.stet, in finding who suffered.
import /src/process { CpuTime, Kibibytes, Process }
import /src/ranks

// A time that fewer of them take than this is a matter of chance, and isn't one of their usual
// ones.
const least_share = 0.05
const least_count = 5

// Processes of just the same size give the time if there are enough of them. Otherwise it's a wait,
// and a part that grows with the CPU time.
pub type Timing {
  by_size: Map<(CpuTime, Kibibytes), Int>,
  least_work: Int,
  most_work: Int,
  wait: Int,
  growth: Growth,
  shares: Map<Int, F64>,  // The share of them that took so many tenths of their usual time.
}

// So much more time for so much more work.
data Growth { time: Int, work: Int }

fn Growth.over(self, work: Int) -> Int { Int(i128(@time) * work / @work) }

pub fn Timing.learn(alike: [Process]) -> Timing {
  works = alike.map(process => process.work())
  (some(least_work), some(most_work)) = (works.min(), works.max()) else panic("there are some")
  growth = growth_among(alike, middle: (least_work + most_work) / 2)
  var timing = Timing {
    by_size: times_of_common_sizes(alike),
    least_work,
    most_work,
    wait: median_of(alike, process => process.duration - growth.over(process.work())),
    growth,
    shares: Map(),
  }

  var counts = Map<Int, Int>()
  for process in alike { counts.increment(timing.tenths_taken(process)) }
  for tenths, count in counts {
    share = F64(count) / F64(alike.size)
    if count >= least_count and share >= least_share { timing.shares[tenths] = share }
  }

  timing
}

// A size is common if it has the square root of their number. A few that match by chance say less
// than all of them do.
fn times_of_common_sizes(alike: [Process]) -> Map<(CpuTime, Kibibytes), Int> {
  var counts = Map<(CpuTime, Kibibytes), Int>()
  for process in alike { counts.increment((process.cpu, process.memory)) }

  groups = alike
    .filter(process => counts[(process.cpu, process.memory)].pow(2) >= alike.size)
    .group_by(process => (process.cpu, process.memory))
  Map.of_pairs(groups.map((size, same) => (size, median_of(same, process => process.duration))))
}

// It's the slope from the median of the smaller ones to that of the larger. Chance can make that
// anything, so it's kept between not growing at all, and growing in proportion.
fn growth_among(alike: [Process], middle: Int) -> Growth {
  larger = alike.filter(process => process.work() > middle)
  if larger.is_empty() { return Growth { time: 0, work: 1 } }

  (low, high) = (median_run(alike.filter(process => process.work() <= middle)), median_run(larger))
  slope = Growth { time: max(high.time - low.time, 0), work: high.work - low.work }
  if i128(slope.time) * low.work > i128(low.time) * slope.work { low } else { slope }
}

fn median_run(processes: [Process]) -> Growth {
  Growth {
    time: median_of(processes, process => process.duration),
    work: median_of(processes, process => process.work()),
  }
}

fn median_of(processes: [Process], measure: fn(Process) -> Int) -> Int {
  ranks.median(processes.map(measure)) else panic("there are some")
}

// One that's smaller than any of them is given the smallest's time, and one that's larger is given
// more in proportion. So neither is taken for slowed just because of its size.
pub fn Timing.usual_for(self, process: Process) -> Int {
  if @by_size.get((process.cpu, process.memory)) is some(duration) { return duration }

  within = max(@wait + @growth.over(process.work().clamp(@least_work, @most_work)), 1)
  Growth { time: within, work: @most_work }.over(max(process.work(), @most_work))
}

fn Timing.tenths_taken(self, process: Process) -> Int {
  10 * process.duration / @usual_for(process)
}

// The share of them that take as long as this one without any trouble, as when some requests always
// wait for something. It's none if that's too rare to be one of their usual times.
pub fn Timing.share_as_slow_as(self, process: Process) -> F64? {
  @shares.get(@tenths_taken(process))
}
