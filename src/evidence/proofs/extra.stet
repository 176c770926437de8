// Why durations don't change what's requested, and which windows are whole days apart.
part of extra

proof fn same_requests(a: [Process], b: [Process], resource: Resource, window: Int) {
  require has_same_launches(a, b)
  claim requested(a, resource, window) == requested(b, resource, window)

  // Both are sums over the launches alone, and a sum doesn't depend on their order.
  permutation_sum(a.map(launch_of), b.map(launch_of), launch => launch.request_in(resource, window))
  by_launches(a, resource, window)  // The first list's requests are such a sum.
  by_launches(b, resource, window)  // The same goes for the other list.
}

proof fn by_launches(processes: [Process], resource: Resource, window: Int) {
  claim requested(processes, resource, window)
    == processes.map(launch_of).sum(launch => launch.request_in(resource, window))
}

proof fn days_in_step(window: Int, count: Int) {
  claim every other in in_step(window, day, count) {
    (other - window) % 144 == 0 and -144 * count <= other - window <= 144 * count
  }

  claim every days in 1..=count {
    in_step(window, day, count).has(window + 144 * days)
      and in_step(window, day, count).has(window - 144 * days)
  }

  if count > 0 { days_in_step(window, count - 1) }
}

proof fn same_on_other_days(
  processes: [Process],
  calm: Calm,
  resource: Resource,
  window: i32,
  calm_day: Int,
  daily: Rhythm,
) {
  require daily.period == day and daily.reach == 7 * day
  require 1 <= calm_day.abs() <= 7 and calm.has(window + 144 * calm_day)
  require every days in -7..=7 {
    if calm.has(window + 144 * days) {
      requested(processes, resource, window) <= requested(processes, resource, window + 144 * days)
    }
  }

  claim not stands_out(processes, resource, window, calm.peers(daily, window))

  peers = calm.peers(daily, window)
  days_in_step(window, 7)
  prove peers.has(window + 144 * calm_day)
  prove every peer in peers {
    requested(processes, resource, window) <= requested(processes, resource, peer)
  }

  prove requested(processes, resource, window) >= 0
}
