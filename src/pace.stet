// How quickly processes finish, and whether they were slowed.
import ./process { Process }
import ./ranks
import ./span { millisecond }

// A smaller delay than this isn't worth calling harm.
const least_delay = 100 * millisecond

// Medians over some processes.
pub data Pace {
  duration: Int,
  time_per_work: Int,  // How long each millisecond of CPU time took.
}

pub fn Pace.of(processes: [Process]) -> Pace? {
  Pace {
    duration: try ranks.median(processes.map(process => Int(process.duration))),
    time_per_work: try ranks.median(processes.map(time_per_work)),
  }
}

fn time_per_work(process: Process) -> Int { process.duration * millisecond / process.work() }

// Whether they took half as long again as usual, and not just because they had more to do.
pub fn Pace.is_slower_than(self, usual: Pace) -> Bool {
  is_delayed(@duration, usual.duration)
    and @time_per_work >= usual.time_per_work + usual.time_per_work / 2
}

// Whether it's half as long again as usual, and enough longer to notice.
pub fn is_delayed(duration: Int, usual: Int) -> Bool {
  duration >= usual + max(usual / 2, least_delay)
}
