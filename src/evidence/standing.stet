// Finds the load that an account had before an overload too, and would have had anyway.
import /src/account { Account }
import /src/calm { Calm, near_time, window_length, window_span }
import /src/process { Resource, rate_of, usage_of }
import /src/server { Server }
import /src/span { Span, day }
import ./leeway { float_with_leeway }

// The share of the server by which a day's average has to differ from the load at one time of day.
const least_difference = 0.01

// Whether what was launched in this window, and ran during the overload, is a daemon: it ran
// through all the calm of the day before.
pub fn is_long_standing(calm: Calm, overload: Span, window: Int) -> Bool {
  calm.start_of_day_before(overload.from) is some(first) and window < first
}

// Whether a load in the overload, which was launched in this window, just takes the place of
// daemons that were stopped at about that time.
pub fn is_restart(
  account: Account,
  resource: Resource,
  overload: Span,
  window: Int,
  launched_load: F64,
) -> Bool {
  // One that's stopped during the overload may have been killed by it.
  around = window_span(window).widened(window_length)
  if around.from >= overload.from { return false }
  stopped = account.running_in(around).filter(process => {
    process.duration >= day and process.exit <= min(around.to, overload.from)
  })

  launched_load <= float_with_leeway(rate_of(stopped, resource)) * F64(overload.length())
}

// The load that the account would have had in the overload anyway, at its average over the calm of
// the day before, or else of the day after. Its other times of day don't raise that: it's no more
// than it had at this time, or than it had from the processes that ran on into the overload.
pub fn load(
  account: Account,
  calm: Calm,
  server: Server,
  resource: Resource,
  overload: Span,
) -> F64 {
  running = account.running_in(overload)
  before = Span { from: overload.from - day, to: overload.from }
  after = Span { from: overload.to, to: overload.to + day }
  for (nearby, shift) in [(before, -day), (after, day)] {
    all_day = average_load(account, calm, resource, nearby) else continue
    at_this_time = average_load(account, calm, resource, overload.shifted(shift).within(nearby))
      else average_load(account, calm, resource, overload.widened(near_time).within(nearby))
    still_running = average_over(calm, nearby, stretch => usage_of(running, resource, stretch))

    own = max(at_this_time else 0.0, still_running else 0.0)
    is_busier_at_other_times = server.share(resource, all_day - own, 1) >= least_difference
    return F64(overload.length()) * if is_busier_at_other_times { own } else { all_day }
  }

  0.0
}

fn average_load(account: Account, calm: Calm, resource: Resource, span: Span) -> F64? {
  average_over(calm, span, stretch => account.usage(resource, stretch))
}

// The usage for each microsecond of this span's calm, or none if it has no calm.
fn average_over(calm: Calm, span: Span, usage_in: fn(Span) -> i128) -> F64? {
  stretches = calm.stretches_in(span)
  if stretches.is_empty() { return none }
  F64(stretches.sum(stretch => usage_in(stretch))) / F64(stretches.sum(stretch => stretch.length()))
}
