// Why a percentile of the windows' demands covers that part of the windows.
part of habits

proof fn compare_counts(
  habits: Habits,
  windows: [Int],
  demands: [Demand],
  resource: Resource,
  found: Int,
  amount: Int,
) {
  require demands.size == windows.size
  require every at, window in windows {
    demands[at].on(resource) == habits.recorded(resource, window)
  }

  spec covered = windows.count(window => habits.recorded(resource, window) <= amount)
  claim if amount >= found {
    covered >= demands.count(demand => demand.on(resource) <= found)
  }

  claim if amount < found {
    covered <= demands.count(demand => demand.on(resource) < found)
  }

  if windows.size > 0 {
    last = windows.size - 1
    compare_counts(habits, windows[..last], demands[..last], resource, found, amount)
  }
}
