// Why searching a list in order of launch finds what a plain filter would.
part of account

proof fn only_stretch(processes: [Process], first: Int, end: Int, keep: fn(Process) -> Bool) {
  require 0 <= first <= end <= processes.size
  require every at, process in processes { keep(process) == (first <= at < end) }
  claim processes.filter(keep) == processes[first..end]

  filter_none(processes[..first], keep)
  filter_all(processes[first..end], keep)  // All of the stretch is kept.
  filter_none(processes[end..], keep)      // Nothing after the stretch is kept either.

  // The three parts are filtered one at a time.
  filter_join(processes[..first], processes[first..end], keep)

  // The last part is joined on in the same way.
  filter_join(processes[..first] + processes[first..end], processes[end..], keep)

  // Together they make the whole list.
  prove processes == processes[..first] + processes[first..end] + processes[end..]
}

proof fn older_then_recent(processes: [Process], span: Span) {
  require is_in_order(processes)

  spec since = span.from - long_lived
  claim if span.from <= span.to {
    processes.filter(p => p.start() < span.to and p.exit > span.from)
      == processes
          .filter(p => p.duration > long_lived)
          .filter(p => p.start() < since and p.exit > span.from)
        + processes.filter(p => since <= p.start() < span.to).filter(p => p.exit > span.from)
  }

  if processes.last() is some(last) {
    earlier = processes[..processes.size - 1]
    older_then_recent(earlier, span)
    if last.start() < since { filter_none(earlier, p => since <= p.start() < span.to) }
  }
}
