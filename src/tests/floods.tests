// The account that floods a server is named, and those that it slows aren't.
import random
import /src/span { Span, day, hour, minute, second }
import ./support/analysis { analyze, analyze_launches }
import ./support/records { first_days, new_year }
import ./support/simulation { everyday, flood, half_day, job, light_traffic, traffic }

test "an ordinary day has no episodes" {
  expect analyze_launches(everyday(half_day), half_day.to).episodes.is_empty()
}

test "the account that floods the server is named, and none of those that it slows" (seed: u16) {
  start = 4 * hour + Int(seed) % 180 * minute
  found = analyze_launches(everyday(half_day, seed) + flood("wiki", start, seed), half_day.to)
  expect found.blamed() == [["wiki"]]
  expect found.episodes[0].overload.span.has(new_year + start + 5 * minute)
  expect not found.episodes[0].is_incomplete
  expect ["blog", "feeds", "shop"].all(name => found.suffered()[0].has(name))
}

test "two floods at once are both named, the larger first" {
  floods = flood("wiki", 6 * hour) + flood("new", 6 * hour, seed: 9).first_items(80)
  expect analyze_launches(everyday(half_day) + floods, half_day.to).blamed() == [["wiki", "new"]]
}

test "a heavy nightly job isn't blamed on the night that another account slows it" {
  days = first_days(3)
  backup = job("backup", Span { from: 2 * hour, to: days.to }, day, 20 * minute)
  launches = light_traffic(days) + backup + flood("blog", day + 2 * hour)
  found = analyze_launches(launches, days.to)
  expect found.blamed() == [["blog"]]
  expect found.suffered() == [["backup"]]
}

test "the busiest site is named for a burst of two minutes, and not listed as suffering from it" {
  hours = Span { from: 0, to: 4 * hour }
  burst = Span { from: 2 * hour + minute, to: 2 * hour + 3 * minute }
  requests = traffic("shop", hours, 2400, 2 * second, 1) + traffic("blog", hours, 120, second, 2)
  found = analyze_launches(requests + traffic("shop", burst, 9600, 2 * second, 3), hours.to)
  expect found.blamed() == [["shop"]]
  expect found.suffered() == [["blog"]]
}

test "with no calm to compare with, nobody is named" {
  found = analyze_launches(flood("wiki", 0), hour)
  expect found.blamed() == [[]]
  expect found.text().contains("Unknown. The log has no calm period")
}

test "the order of the records doesn't matter" {
  in_order = simulation.run(everyday(half_day) + flood("wiki", 6 * hour), half_day.to)
  var shuffled = copy in_order, rng = random.new(1)
  rng.shuffle(edit shuffled)
  expect analyze(shuffled).text() == analyze(in_order).text()
}
