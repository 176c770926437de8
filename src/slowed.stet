// "Slowed" has two meanings in this program, which share only the test below.
//
// - For blame, evidence/pace.stet sets an account's median process against its median in calm
//   times. A slowed account isn't named for a modest rise in memory or processes.
// - For the list of those that suffered, suffering/delays.stet sets each process against its own
//   usual time, which suffering/timing.stet works out. That never changes who is named.
import ./span { millisecond }

// A smaller delay than this isn't worth calling harm.
const least_delay = 100 * millisecond

// Whether it's half as long again as usual, and enough longer to notice.
pub fn is_delayed(duration: Int, usual: Int) -> Bool {
  duration >= usual + max(usual / 2, least_delay)
}
