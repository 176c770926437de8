// Judges an account's surges again by its other days. Usual work that moved into their windows
// isn't extra, and what's left may be routine.
import /src/calm { day_offsets, week_offsets }
import /src/process { Resource }
import /src/ranks
import ./habits { amount_in }
import ./inquiry { Inquiry }
import ./leeway { with_leeway }
import ./moves { OtherDay, Today }
import ./strays
import ./surges { Surge, extra_load_of, find_surges }

// The part of its extra load that moved work has to explain. Less can be found by chance.
const least_excuse = 0.05

// The surges that are left after allowing for moved work, if there are any.
pub fn unexcused_surges(inquiry: Inquiry) -> List<Surge>? {
  claim if result is some(left) {
    left.size > 0 and every surge in left {
      surge.is_evidence(inquiry.account, inquiry.calm, inquiry.resource, inquiry.overload)
    }
  }

  // Looking for moved work is slow, and can only lower the extra load.
  suspected = find_surges(inquiry)
  if not inquiry.is_enough(extra_load_of(suspected, inquiry)) { return none }

  left = excuse_moves(inquiry, suspected)
  if left.is_empty() { none } else { left }
}

// Judges the surges again, allowing for the usual work that moved into their windows.
fn excuse_moves(inquiry: Inquiry, surges: [Surge]) -> List<Surge> {
  // Excusing moved work never makes a suspect of another window.
  claim every surge in result {
    any before in surges { before.is_same_work(surge) }
  }

  // Nor does it hide extra work. One other day gives all of the excuses, from what it really
  // launched, and whatever is over a fifth more than its excuse is still there.
  claim (every surge in surges { outlasts(surge, 0, result) }) or any other: OtherDay {
    other.offset % 144 == 0
      and 1 <= other.offset.abs() / 144 <= 35
      and other.is_backed_by(inquiry.account, inquiry.calm, inquiry.resource)
      and every surge in surges {
        outlasts(surge, amount_in(other.usual, inquiry.resource, surge.window), result)
      }
  }

  Inquiry { account, habits, calm, resource, overload, .. } = inquiry
  today = Today(account, habits, overload, surges.map(surge => surge.window))
  days = day_offsets.filter_map(offset => today.compare(account, habits, calm, resource, offset))
  weeks = week_offsets.filter_map(offset => today.compare(account, habits, calm, resource, offset))

  // All the surges are set against the same day, or one usual run could excuse a different run on
  // each.
  var left = copy surges
  if best_excuse(surges, days, weeks, inquiry) is some(other) {
    // This is the day that the claim asks for.
    prove other.offset % 144 == 0 and 1 <= other.offset.abs() / 144 <= 35
    prove other.is_backed_by(account, calm, resource)
    left = after_moves(surges, other, resource)
  }

  if is_routine(left, days, inquiry) { as_routine(left) } else { left }
}

// Whether all of the surge's extra work beyond this excuse, and a fifth more, is among those that
// are left.
spec fn outlasts(surge: Surge, excuse: Int, left: [Surge]) -> Bool {
  5 * surge.demand <= 6 * excuse or any after in left {
    surge.is_same_work(after)
      and (after.allowed <= surge.allowed or 5 * after.allowed <= 6 * excuse)
  }
}

// The day to excuse the surges by, if any helps enough. As for what's usual, it's the upper
// quartile, in whichever rhythm helps the account most.
fn best_excuse(
  surges: [Surge],
  days: [OtherDay],
  weeks: [OtherDay],
  inquiry: Inquiry,
) -> OtherDay? {
  claim if result is some(best) {
    (any other in days { identical(other, best) }) or any other in weeks { identical(other, best) }
  }

  var best: OtherDay? = none
  var load_to_beat = extra_load_of(surges, inquiry) * (1.0 - least_excuse)
  for rhythm in [days, weeks] {
    (other, load) = upper_quartile(surges, rhythm, inquiry) else continue
    if load < load_to_beat {
      best = other
      load_to_beat = load
    }
  }

  best
}

// Of the days that show what's usual, the one at the upper quartile of relief, and the load it
// leaves.
fn upper_quartile(surges: [Surge], days: [OtherDay], inquiry: Inquiry) -> (OtherDay, F64)? {
  claim if result is some((found, _)) {
    any other in days { identical(other, found) }
  }

  var outcomes = List<(Size, F64)>()
  for at, other in days {
    if not other.is_calm(inquiry.resource) { continue }
    outcomes.push((at, extra_load_of(after_moves(surges, other, inquiry.resource), inquiry)))
  }

  outcomes.sort_by(outcome => -outcome.1)
  (at, load) = try ranks.at_percentile(outcomes, 75)
  (days[at], load)
}

fn after_moves(surges: [Surge], other: OtherDay, resource: Resource) -> List<Surge> {
  claim every surge in result {
    any before in surges { before.is_same_work(surge) }
  }

  claim every surge in surges {
    outlasts(surge, amount_in(other.usual, resource, surge.window), result)
  }

  surges.filter_map(surge => surge.after_excuse(other.usual[surge.window], resource))
}

// Whether most of the other days had nearly all of this work too, in calm windows or not.
fn is_routine(surges: [Surge], days: [OtherDay], inquiry: Inquiry) -> Bool {
  load = extra_load_of(surges, inquiry)
  routine_days = days.count(other => {
    unusual = surges.sum(surge => new_load(surge, other, inquiry))
    strays.is_slight(unusual, load, inquiry.least_load())
  })

  routine_days * 2 > days.size
}

// How much of the surge's extra load the other day didn't have too.
fn new_load(surge: Surge, other: OtherDay, inquiry: Inquiry) -> F64 {
  if surge.is_routine { return 0.0 }

  Inquiry { resource, overload, .. } = inquiry
  routine = with_leeway(other.routine[surge.window].on(resource)) - surge.rest.on(resource)
  strays.load_beyond(routine, surge.processes, resource, overload)
    else extra_load_of([surge], inquiry)
}

fn as_routine(take surges: List<Surge>) -> List<Surge> {
  claim result.size == (old surges).size
  claim every at, surge in old surges {
    surge.is_same_work(result[at]) and result[at].allowed == surge.allowed
  }

  for edit surge in surges { surge.is_routine = true }
  surges
}
