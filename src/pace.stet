// How quickly processes finish, and whether they were slowed.
import ./process { Process }
import ./ranks
import ./span { second }

const millisecond = second / 1000

// A smaller delay than this isn't worth calling harm.
const least_delay = 100 * millisecond

// Medians over some processes.
pub data Pace {
  duration: Int,
  time_per_work: Int,  // How long each millisecond of CPU time took.
}

pub fn Pace.of(processes: [Process]) -> Pace? {
  Pace {
    duration: try ranks.median(processes.map(process => Int(process.duration))),
    time_per_work: try ranks.median(processes.map(time_per_work)),
  }
}

pub fn Pace.of_one(process: Process) -> Pace {
  Pace { duration: process.duration, time_per_work: time_per_work(process) }
}

pub fn Pace.median(paces: [Pace]) -> Pace? {
  Pace {
    duration: try ranks.median(paces.map(pace => pace.duration)),
    time_per_work: try ranks.median(paces.map(pace => pace.time_per_work)),
  }
}

// Many processes are recorded with no CPU time at all, so each counts as at least a millisecond.
fn time_per_work(process: Process) -> Int {
  process.duration * millisecond / max(process.cpu, millisecond)
}

// Whether they took half as long again as usual, and not just because they had more to do.
pub fn Pace.is_slower_than(self, usual: Pace) -> Bool {
  @duration >= usual.duration + max(usual.duration / 2, least_delay)
    and @time_per_work >= usual.time_per_work + usual.time_per_work / 2
}
