import ./process { Process }

// A launch in every window of twelve weeks.
fn all_calm() -> Calm {
  processes = List.filled_by(84 * 144, window => {
    Process { exit: window * window_length + second, duration: second, cpu: 0, memory: 0 }
  })

  coverage = Coverage { first_exit: second, last_exit: 84 * day, tail: 5 * minute }
  Calm.new([Account.new("ann", processes)], coverage, [])
}

test "a window is compared by ten minutes, by the hours that divide a day, and by the week" {
  calm = all_calm()
  window = 42 * 144
  distances = rhythms.map(
    rhythm => calm.comparable(rhythm, window).map(other => (other - window).abs()).min() else 0
  )
  expect distances == [1] + [1, 2, 3, 4, 6, 8, 12, 24, 7 * 24].map(hours => hours * 6)
}

test "work may move between days within a week, and the same weekdays within five weeks" {
  expect day_offsets.sorted()
    == [-7, -6, -5, -4, -3, -2, -1, 1, 2, 3, 4, 5, 6, 7].map(days => days * 144)
  expect week_offsets.sorted() == [-5, -4, -3, -2, -1, 1, 2, 3, 4, 5].map(weeks => weeks * 7 * 144)
}

test "only exits between the log's ends would have been recorded" {
  calm = all_calm()
  expect [second - 1, second, 84 * day, 84 * day + 1].map(exit => calm.would_record(exit))
    == [false, true, true, false]
}
