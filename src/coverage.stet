// Which part of the past the log can vouch for. A process is only recorded when it exits, so those
// that were still running at the log's end are missing, as are those that exited before it began.
// The same goes for each side of a hole, such as a day whose file was left out.
import ./account { Account }
import ./process { Process }
import ./ranks
import ./span { Span, are_in_order, hour, minute, overlaps_any }

const shortest_tail = 5 * minute

// Any longer between one exit and the next is a hole.
const longest_lull = 3 * hour

pub type Tail = Int where it > 0

pub data Coverage {
  first_exit: Int,
  last_exit: Int,
  tail: Tail,  // How long before the last exit a missing process may have started.
  holes: Holes = Holes {},
}

// Each hole is the time from one exit until the next.
pub type Holes { pub readonly spans: List<Span> = [] }
  claim are_in_order(@spans)

// Whether two exits are over three hours apart, with none between them.
pub spec fn is_hole(accounts: [Account], from: Int, to: Int) -> Bool {
  to - from > 3 * hour
    and has_exit_at(accounts, from)
    and has_exit_at(accounts, to)
    and every account in accounts {
      every process in account.processes { not (from < process.exit < to) }
    }
}

spec fn Holes.are_of(self, accounts: [Account]) -> Bool {
  every hole: Span { @spans.has(hole) == is_hole(accounts, hole.from, hole.to) }
}

// Whether its ends are the earliest and the latest exit of these accounts' processes.
pub spec fn Coverage.has_ends_of(self, accounts: [Account]) -> Bool {
  has_exit_at(accounts, @first_exit)
    and has_exit_at(accounts, @last_exit)
    and every account in accounts {
      every process in account.processes { @first_exit <= process.exit <= @last_exit }
    }
}

spec fn has_exit_at(accounts: [Account], moment: Int) -> Bool {
  any account in accounts {
    any process in account.processes { process.exit == moment }
  }
}

// Whether a tail is five minutes or more, and as long as every process that started within the log
// and used 1% of a core.
spec fn is_long_enough(tail: Int, accounts: [Account], first_exit: Int) -> Bool {
  tail >= 5 * minute and every account in accounts {
    every process in account.processes {
      if process.exit - process.duration >= first_exit and 100 * process.cpu >= process.duration {
        process.duration <= tail
      }
    }
  }
}

// Whether it has the log's ends and holes, and the tail that was asked for or else one that's long
// enough.
pub spec fn Coverage.describes(self, accounts: [Account], tail: Int?) -> Bool {
  @has_ends_of(accounts) and @holes.are_of(accounts) and match tail {
    some(given) => @tail == given
    none => is_long_enough(@tail, accounts, @first_exit)
  }
}

// Returns none if there are no processes. Without a `tail`, one is worked out from the log.
pub fn measure(accounts: [Account], tail: Tail?) -> Coverage? {
  claim if result is some(found) { found.describes(accounts, tail) }
  claim (result is none) == every account in accounts { account.processes.is_empty() }

  exits = accounts.flat_map(account => account.processes.map(process => Int(process.exit)))
  first_exit = try exits.min()
  last_exit = try exits.max()
  holes = holes_between(exits)
  Coverage { first_exit, last_exit, tail: tail else likely_tail(accounts, first_exit), holes }
}

fn holes_between(take exits: List<Int>) -> Holes {
  claim every hole: Span { result.spans.has(hole) == is_lull(old exits, hole) }

  spec unsorted = exits
  exits.sort_by_int(exit => exit)
  prove every moment: Int { exits.has(moment) == unsorted.has(moment) }

  var spans = List<Span>()
  for at in 1..exits.size {
    invariant every hole in spans { is_lull(exits, hole) and hole.to <= exits[at - 1] }
    invariant every hole: Span {
      if is_lull(exits, hole) and hole.to <= exits[at - 1] { spans.has(hole) }
    }

    lull = Span { from: exits[at - 1], to: exits[at] }
    if lull.length() > longest_lull { spans.push(lull) }
  }

  Holes { spans }
}

spec fn is_lull(exits: [Int], span: Span) -> Bool {
  span.to - span.from > 3 * hour
    and exits.has(span.from)
    and exits.has(span.to)
    and every exit in exits { not (span.from < exit < span.to) }
}

// A missing process is assumed to last no longer than those that the log has. Daemons from before
// the log and rare idle sessions are left out, or one of them would put the whole log in doubt.
fn likely_tail(accounts: [Account], first_exit: Int) -> Tail {
  claim is_long_enough(result, accounts, first_exit)

  var durations = List<Int>(), longest_busy = 0
  for account in accounts {
    for process in account.processes {
      if process.start() < first_exit { continue }
      durations.push(process.duration)
      if not is_idle(process) { longest_busy = max(longest_busy, process.duration) }
    }
  }

  max(shortest_tail, max(longest_busy, ranks.percentile(durations, 99) else 0))
}

fn is_idle(process: Process) -> Bool { process.cpu * 100 < process.duration }

pub fn Coverage.tail_start(self) -> Int { @last_exit - @tail }

// Whether the time between two moments starts before the first record, or reaches into the tail.
pub spec fn Coverage.is_near_an_end(self, from: Int, to: Int) -> Bool {
  from < @first_exit or to > @last_exit - @tail
}

// Whether it reaches into a hole, or into the tail's length before one.
pub spec fn Coverage.is_near_a_hole(self, from: Int, to: Int) -> Bool {
  any hole in @holes.spans { hole.from - @tail < to and from < hole.to }
}

pub spec fn Coverage.is_in_doubt(self, from: Int, to: Int) -> Bool {
  @is_near_an_end(from, to) or @is_near_a_hole(from, to)
}

pub fn Coverage.is_incomplete(self, span: Span) -> Bool {
  claim result == @is_in_doubt(span.from, span.to)

  // A process that outlasts the log, and lasts no longer than the tail, is missing only from
  // periods that are marked.
  claim every missing: Process {
    if missing.exit > @last_exit and missing.duration <= @tail and missing.start() < span.to {
      result
    }
  }

  @reaches_an_end(span) or overlaps_any(@holes.spans, Span { ..span, to: span.to + @tail })
}

pub fn Coverage.reaches_an_end(self, span: Span) -> Bool {
  claim result == @is_near_an_end(span.from, span.to)

  span.from < @first_exit or span.to > @tail_start()
}

// Whether a span has enough of its launches to show what's usual. A tail that's much of the log
// comes from a rare long process, and mustn't leave nothing to compare with. Holes play no
// part, since they mustn't change who is named.
pub fn Coverage.is_representative(self, span: Span) -> Bool {
  claim result == @represents(span.from, span.to)

  withheld = min(@tail, max((@last_exit - @first_exit) / 4, shortest_tail))
  @first_exit <= span.from and span.to <= @last_exit - withheld
}

pub spec fn Coverage.represents(self, from: Int, to: Int) -> Bool {
  left = @last_exit - to
  from >= @first_exit
    and (left >= @tail or (left >= (@last_exit - @first_exit) / 4 and left >= 5 * minute))
}
