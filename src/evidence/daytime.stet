// Keeps what an account does only at other times of day from excusing its work at this one.
import /src/account { Account, launched_among }
import /src/calm {
  Calm, Rhythm, daily, day_offsets, each_window, near_rhythms, near_windows, rhythms, window_length,
  window_span,
}
import /src/demand { Amount, Demand }
import /src/process { Process, Resource }
import /src/span { Span }
import ./habits { Habits, spell }
import ./inquiry { Inquiry }
import ./leeway { with_leeway }

// It takes six calm hours on other days to show what an account does around a time of day.
const least_sample = 2 * near_windows

// What an account's time of day means for judging one of its windows.
pub data Norm {
  is_quiet: Bool,    // Whether to compare it only with the windows near its time of day.
  one_more: Amount,  // The ordinary process that it may have on top of what's usual, or nothing.
}

pub fn Norm.at(inquiry: Inquiry, window: Int) -> Norm {
  Inquiry { account, habits, calm, resource, running, .. } = inquiry
  var typical = habits.typical_process.on(resource), busiest = habits.busiest_spell.on(resource)
  var is_quiet = false
  if habits.repeats_daily and calm_around(calm, window, running) is some(days) {
    around = days.join([])
    is_quiet = is_quiet_at(habits, calm, resource, window, around)
    typical = largest_up_to(typical, account, resource, around)
    near = days.map(windows => busiest_among(habits, resource, windows)).max() else 0
    if busiest > with_leeway(near) { busiest = near }
  }

  // One more in window after window would add up, so there's none once the account has doubled its
  // busiest spell. A lower limit would catch launches that merely bunch up by chance.
  middle = window_span(window).from + window_length / 2
  this_spell = Span { from: middle, to: middle }.widened(spell / 2)
  recent = Demand.of(launched_among(running, this_spell))
  has_room = recent.on(resource) <= 2 * busiest + with_leeway(typical)
  Norm { is_quiet, one_more: if has_room { typical } else { 0 } }
}

// Whether other times of day make more usual for this window than its own does, and not by chance.
fn is_quiet_at(habits: Habits, calm: Calm, resource: Resource, window: Int, around: [Int]) -> Bool {
  // If this time was calm on no other day, a job that runs every few hours can't have shown that it
  // runs now too. Then only steady load at other times counts as a difference.
  followed: [Rhythm] = if calm.comparable(daily, window).is_empty() {
    [each_window]
  } else {
    rhythms
  }

  usual = habits.usual(calm, followed, window)?.on(resource) else return false

  all_day = calm.comparable(each_window, window)
  busy_around = count_reaching(usual, habits, resource, around)
  busy_all_day = count_reaching(usual, habits, resource, all_day)
  2 * busy_around * all_day.size <= busy_all_day * around.size
    and habits.usual(calm, near_rhythms, window) is some(near)
    and usual > with_leeway(near.on(resource))
}

// How many of the windows come within a fifth of this amount.
fn count_reaching(amount: Amount, habits: Habits, resource: Resource, windows: [Int]) -> Int {
  habits.launched_in(windows).count(demand => with_leeway(demand.on(resource)) >= amount)
}

// For each day within a week, the calm windows within three hours of this one's time, or none if
// they're too few. Today's are left out if their processes ran into the overload.
fn calm_around(calm: Calm, window: Int, running: [Process]) -> List<List<Int>>? {
  other_days = day_offsets.map(offset => calm_near(calm, window + offset))
  if other_days.sum(windows => Int(windows.size)) < least_sample { return none }

  today =
    calm_near(calm, window).filter(other => launched_among(running, window_span(other)).is_empty())

  other_days + [today]
}

fn calm_near(calm: Calm, window: Int) -> List<Int> {
  List
    .filled_by(2 * near_windows + 1, at => window - near_windows + at)
    .filter(other => calm.has(other))
}

// The largest process that the account launched in these windows, or the limit if it reached that.
fn largest_up_to(limit: Amount, account: Account, resource: Resource, windows: [Int]) -> Amount {
  var largest: Amount = 0
  for window in windows {
    for process in account.launched_in(window_span(window)) {
      largest = max(largest, process.size().on(resource))
      if largest >= limit { return limit }
    }
  }

  largest
}

// The most that it launched within a spell in these windows, which are in order.
fn busiest_among(habits: Habits, resource: Resource, windows: [Int]) -> Amount {
  amounts = habits.launched_in(windows).map(demand => demand.on(resource))
  var most: Amount = 0, recent: Amount = 0, oldest = 0
  for at, window in windows {
    recent += amounts[at]
    while (window - windows[oldest]) * window_length >= spell {
      recent -= amounts[oldest]
      oldest += 1
    }

    most = max(most, recent)
  }

  most
}
