// What makes a backlog's runs extra work, for the claims on blame. It's worded from the records,
// and shares only the calm with the search for backlogs.
import /src/calm { Calm, window_of }
import /src/process { Process, Resource }
import /src/span { Span, day, hour }

// Whether the run is over a fifth larger than any size that its command reached twice without
// trouble. A command with no such history is judged by all of the account's processes.
pub spec fn is_larger(run: Process, all: [Process], calm: Calm, resource: Resource) -> Bool {
  every a in all {
    every b in all {
      if are_precedents(a, b, calm)
          and (a.command == b.command == run.command or not has_history(run.command, all, calm)) {
        5 * run.request(resource) > 6 * min(a.request(resource), b.request(resource))
      }
    }
  }
}

pub spec fn has_history(command: Size, all: [Process], calm: Calm) -> Bool {
  any a in all {
    any b in all {
      a.command == b.command == command and are_precedents(a, b, calm)
    }
  }
}

// Whether both ran clear of trouble, from different windows.
pub spec fn are_precedents(a: Process, b: Process, calm: Calm) -> Bool {
  calm.is_untroubled(a.span())
    and calm.is_untroubled(b.span())
    and window_of(a.start()) != window_of(b.start())
}

// Some runs, with the size and the time by which they're compared with other days.
pub data CountedRuns { runs: List<Process>, size: i128, sample: Span }

// Whether they're one command's runs in the overload, and are more than other days have.
pub spec fn CountedRuns.is_more_frequent(
  self,
  all: [Process],
  calm: Calm,
  resource: Resource,
  overload: Span,
) -> Bool {
  is_part_of(@runs, all)
    and (every run in @runs {
      run.command == @runs[0].command and run.span().overlaps(overload)
    })
    and @is_fair(resource)
    and @outnumbers_other_days(all, calm, resource, overload)
}

// Whether they're over twice as many, and one more, as on each day that shows what's usual. There
// has to be such a day.
pub spec fn CountedRuns.outnumbers_other_days(
  self,
  all: [Process],
  calm: Calm,
  resource: Resource,
  overload: Span,
) -> Bool {
  (any days in -35..=35 { is_compared(days) and @is_shown(days * day, calm, overload) })
    and every days in -35..=35 {
      if is_compared(days) and @is_shown(days * day, calm, overload) {
        @count(resource) > 2 * @usual_count(days * day, all, resource, overload) + 1
      }
    }
}

// Whether they're among the others, and none is counted twice.
pub spec fn is_part_of(runs: [Process], all: [Process]) -> Bool {
  runs == all.filter(process => runs.has(process))
}

// Whether most of the runs reach the size, and the sample has all of their launches or lasts a day.
pub spec fn CountedRuns.is_fair(self, resource: Resource) -> Bool {
  2 * @runs.count(run => run.request(resource) < @size) < @runs.size and every run in @runs {
    @sample.from <= run.start() and (run.start() < @sample.to or @sample.to - @sample.from >= day)
  }
}

// Whether the log shows the sample's time that much later, clear of the backlog.
pub spec fn CountedRuns.is_shown(self, delay: Int, calm: Calm, overload: Span) -> Bool {
  (@sample.to + delay <= @sample.from or @sample.from + delay >= overload.to)
    and calm.shows(@sample.from + delay, @sample.to + delay)
}

// The other days within a week, and the same weekdays within five weeks.
pub spec fn is_compared(days: Int) -> Bool {
  days != 0 and (-7 <= days <= 7 or (-35 <= days <= 35 and days % 7 == 0))
}

pub spec fn CountedRuns.count(self, resource: Resource) -> Int {
  @runs.count(run => @sample.has(run.start()) and 6 * run.request(resource) >= 5 * @size)
}

// How many of that size or so the account launched within three hours of the sample's time that
// much later, whatever their commands. Those that ran in this overload don't show what's usual.
pub spec fn CountedRuns.usual_count(
  self,
  delay: Int,
  all: [Process],
  resource: Resource,
  overload: Span,
) -> Int {
  all.count(other => {
    @sample.from - 3 * hour <= other.start() - delay < @sample.to + 3 * hour
      and 6 * other.request(resource) >= 5 * @size
      and not other.span().overlaps(overload)
  })
}
