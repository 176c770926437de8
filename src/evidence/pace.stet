// Whether an account's processes were slowed as a whole. This serves only blame's rule on a modest
// rise. For the other meaning of "slowed", see slowed.stet.
import /src/process { Process }
import /src/ranks
import /src/slowed { is_delayed }
import /src/span { millisecond }

// Medians over some processes.
pub data Pace {
  duration: Int,
  time_per_work: Int,  // How long each millisecond of CPU time took.
}

pub fn Pace.of(processes: [Process]) -> Pace? {
  Pace {
    duration: try ranks.median(processes.map(process => Int(process.duration))),
    time_per_work: try ranks.median(processes.map(time_per_work)),
  }
}

fn time_per_work(process: Process) -> Int { process.duration * millisecond / process.work() }

// Whether they took half as long again as usual, and not just because they had more to do.
pub fn Pace.is_slower_than(self, usual: Pace) -> Bool {
  is_delayed(@duration, usual.duration)
    and @time_per_work >= usual.time_per_work + usual.time_per_work / 2
}
