// Medians and other percentiles.

// The least of the values that at least `percent` percent of them don't exceed.
pub fn percentile<T: Ordered + Copy>(take values: List<T>, percent: Int) -> T? {
  require 1 <= percent <= 100
  claim (result is none) == (old values).is_empty()
  claim if result is some(found) {
    (old values).has(found)
      and 100 * (old values).count(value => value <= found) >= percent * (old values).size
      and 100 * (old values).count(value => value < found) < percent * (old values).size
  }

  values.sort()
  at_percentile(values, percent)
}

// The same for values that are already in order, by whatever measure.
pub fn at_percentile<T: Copy>(values: [T], percent: Int) -> T? {
  require 1 <= percent <= 100

  if values.is_empty() { return none }
  values[(values.size * percent).ceil_div(100) - 1]
}

pub fn median<T: Ordered + Copy>(take values: List<T>) -> T? { percentile(values, 50) }

expect median([9, 1, 5]) == 5
expect percentile([4, 3, 2, 1], 75) == 3
expect percentile([1, 2], 75) == 2
expect median(List<Int>()) is none
