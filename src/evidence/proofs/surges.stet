// Why a surge that is beyond its allowance stands out from the calm windows.
part of surges

proof fn both_filters(all: [Process], launch: Span, window: Int, span: Span) {
  require every moment: Int { launch.has(moment) == (window_of(moment) == window) }
  claim all
      .filter(process => launch.from <= process.start() < launch.to)
      .filter(process => process.span().overlaps(span))
    == all.filter(process => window_of(process.start()) == window and process.span().overlaps(span))
}

proof fn part_of_window(
  all: [Process],
  running: [Process],
  resource: Resource,
  window: Int,
  span: Span,
) {
  require running
    == all.filter(process => window_of(process.start()) == window and process.span().overlaps(span))
  claim running.sum(process => process.request(resource)) <= requested(all, resource, window)
}

proof fn above_usual(
  account: Account,
  habits: Habits,
  resource: Resource,
  window: Int,
  peers: [Int],
  usual: Int,
) {
  require habits.is_of(account) and habits.covers(usual, resource, peers)
  require 5 * requested(account.processes, resource, window) > 6 * usual
  claim stands_out(account.processes, resource, window, peers)
}
