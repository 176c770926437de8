// Finds the load that an account had before an overload too, and would have had anyway.
import ./account { Account }
import ./calm { Calm, window_length, window_span }
import ./habits { with_leeway }
import ./process { Resource }
import ./span { Span, day }

// Whether a load in the overload, which was launched in this window, is just that of daemons. They
// ran through all the calm of the day before, or took the place of some that were stopped then.
pub fn is_of_daemons(
  account: Account,
  calm: Calm,
  resource: Resource,
  overload: Span,
  window: Int,
  load: F64,
) -> Bool {
  if calm.start_of_day_before(overload.from) is some(first) and window < first { return true }

  // One that's stopped during the overload may have been killed by it.
  around = window_span(window).widened(window_length)
  if around.from >= overload.from { return false }
  stopped = account.running_in(around).filter(process => {
    process.duration >= day and process.exit <= min(around.to, overload.from)
  })

  replaced = stopped.sum(process => {
    process.usage(resource, process.span()) * overload.length() / process.duration
  })

  load <= F64(with_leeway(replaced))
}

// The load that the account would have had in this span anyway, at its average over the calm of the
// day before, or else of the day after.
pub fn standing_load(account: Account, calm: Calm, resource: Resource, span: Span) -> F64 {
  before = Span { from: span.from - day, to: span.from }
  after = Span { from: span.to, to: span.to + day }
  for nearby in [before, after] {
    stretches = calm.stretches_in(nearby)
    if stretches.is_empty() { continue }
    load = stretches.sum(stretch => F64(account.usage(resource, stretch)))
    return load * F64(span.length()) / F64(stretches.sum(stretch => stretch.length()))
  }

  0.0
}
