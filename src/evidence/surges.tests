import /src/blame { Contribution }
import /src/span { hour, minute, second }
import /src/tests/support/judging { judge_jobs, run, surges_of, today }

// A launch each minute, on today alone or on the days before it too.
fn busy_site(days: Size) -> List<Process> {
  List.filled_by(days * 24 * 60, i => request_at(today + 12 * hour - (i + 1) * minute))
}

fn request_at(start: Int) -> Process { run(start, 20 * second, 10 * second, 500) }

// How much of what ran during the overload was found to be extra.
fn extra_work(found: Contribution?) -> Int {
  named = found else return 0
  resource = named.resource
  extra = surges_of(named)
    .sum(surge => surge.extra_fraction() * F64(Demand.of(surge.processes).on(resource)))
  extra.round().to_int() else panic("it's finite")
}

type Minute = Int where 0 <= it <= 9
type Burst = Int where 10 <= it <= 30

fn minutes_between(a: Minute, b: Minute) -> Span {
  Span { from: today + min(a, b) * minute, to: today + max(a, b) * minute + 30 * second }
}

test "a burst counts the same, however little of its ten minutes the overload takes up" (
  ends: (Minute, Minute),
  size: Burst,
  resource: Resource,
) {
  span = minutes_between(ends.0, ends.1)
  runs = busy_site(days: each(1, 3)) + List.filled(size, request_at(span.from))
  throughout = extra_work(judge_jobs(runs, resource, minutes_between(0, 9)))
  expect throughout > 0
  expect extra_work(judge_jobs(runs, resource, span)) == throughout
}

test "a burst that misses a short overload never counts, though it's in the same ten minutes" (
  ends: (Minute, Minute),
  burst_at: Minute,
  size: Burst,
  resource: Resource,
) {
  span = minutes_between(ends.0, ends.1)
  start = today + burst_at * minute
  burst = if span.has(start) { [] } else { List.filled(size, request_at(start)) }
  expect judge_jobs(busy_site(days: each(1, 3)) + burst, resource, span) is none
}
