// Why a backlog's runs are the account's own, and are set against the right days and sizes.
part of backlogs

proof fn part_of_part(all: [Process], part: [Process], keep: fn(Process) -> Bool) {
  claim if part == all or is_part_of(part, all) { is_part_of(part.filter(keep), all) }

  kept = part.filter(keep)
  filter_is(part, keep)
  filter_all(all, process => all.has(process))
  filter_twice(all, process => part.has(process), keep)
  filter_same(all, process => part.has(process) and keep(process), process => kept.has(process))
}

proof fn filter_twice(all: [Process], first: fn(Process) -> Bool, next: fn(Process) -> Bool) {
  claim all.filter(first).filter(next) == all.filter(process => first(process) and next(process))
}

// The offsets are just the days within a week, and the same weekdays within five weeks.
proof fn offsets_are_days() {
  claim every offset in day_offsets + week_offsets {
    offset % 144 == 0 and is_compared(offset / 144)
  }

  claim every days in -35..=35 {
    if is_compared(days) { (day_offsets + week_offsets).has(144 * days) }
  }
}

spec fn Candidate.counted(self) -> CountedRuns {
  CountedRuns { runs: @runs, size: @size, sample: @sample }
}

// Whether the spans are the sample's time at just those of the offsets that the log shows.
spec fn Candidate.has_days(self, spans: [Span], calm: Calm, offsets: [Int]) -> Bool {
  (every other in spans {
    other.to - other.from == @sample.to - @sample.from
      and @counted().is_shown(other.from - @sample.from, calm, @overload)
      and any offset in offsets { other.from == @sample.from + offset * window_length }
  })
    and every offset in offsets {
      if @counted().is_shown(offset * window_length, calm, @overload) {
        any other in spans { other.from == @sample.from + offset * window_length }
      }
    }
}

proof fn beats_each_day(candidate: Candidate, account: Account, calm: Calm, spans: [Span]) {
  spec counted = candidate.counted()

  require candidate.has_days(spans, calm, day_offsets + week_offsets)
  require every other in spans {
    counted.count(candidate.resource)
      > 2 * counted.usual_count(
        other.from - candidate.sample.from,
        account.processes,
        candidate.resource,
        candidate.overload,
      ) + 1
  }

  claim if spans.size > 0 {
    counted.outnumbers_other_days(account.processes, calm, candidate.resource, candidate.overload)
  }

  offsets_are_days()
  if spans.first() is some(other) {
    days = (other.from - candidate.sample.from) / day
    prove is_compared(days) and counted.is_shown(days * day, calm, candidate.overload)
  }
}

spec fn is_usual_size(size: Demand, command: Size, all: [Process], calm: Calm) -> Bool {
  has_history(command, all, calm) and covers(size, command, all, calm)
}

// Whether no larger size was reached twice without trouble, by this command or else by any.
spec fn covers(size: Demand, command: Size?, all: [Process], calm: Calm) -> Bool {
  every a in all {
    every b in all {
      if are_precedents(a, b, calm) and (command is none or a.command == b.command == command) {
        covers_either(size, a, b)
      }
    }
  }
}

proof fn shows_usual_size(
  size: Demand,
  command: Size,
  runs: [Process],
  all: [Process],
  calm: Calm,
) {
  require runs
    == all.filter(run => calm.is_untroubled(run.span())).filter(run => run.command == command)
  require any a in runs {
    any b in runs { are_apart(a, b) }
  }

  require every a in runs {
    every b in runs {
      if are_apart(a, b) { covers_either(size, a, b) }
    }
  }

  claim is_usual_size(size, command, all, calm)

  prove every a in runs {
    all.has(a) and a.command == command and calm.is_untroubled(a.span())
  }
}
