// Records for the tests in which only memory is short.
import /src/span { Span, hour, second }
import ./records { Record, mib, starts_every }

// A process that holds memory, and uses no CPU time.
pub fn holding(account: Str, start: Int, duration: Int, memory: Int) -> Record {
  Record(account, start, duration, 0, memory, "job")
}

// A request of 256 MiB every four seconds. Ten minutes of them add up to ten servers' worth, so no
// few processes make a window stand out.
pub fn busy_site(hours: Int) -> List<Record> {
  starts_every(4 * second, Span { from: 0, to: hours * hour })
    .map(start => holding("shop", start, second, 256 * mib))
}
