import /src/calm { rhythms }
import /src/coverage { Coverage }
import /src/span { Span, day, hour, minute, second }

const days = 15
const whole_log = Coverage { first_exit: 0, last_exit: days * day, tail: 5 * minute }

fn launch(start: Int) -> Process {
  Process { exit: start + 5 * second, duration: 5 * second, cpu: second, memory: 100 }
}

fn every_period(period: Int, offset: Int = 0) -> List<Process> {
  List.filled_by((days * day).ceil_div(period), i => launch(i * period + offset))
}

fn habits_of(account: Account, calm: Calm) -> Habits {
  Habits.learn(account, calm, CalmLaunches.of(account, calm))
}

// Another account keeps the server in use throughout.
fn usual_launches(processes: [Process], at: Int, troubles: [Span] = []) -> i128? {
  account = Account.new("ann", processes)
  calm = Calm.new([account, Account.new("bo", every_period(10 * minute))], whole_log, troubles)
  habits_of(account, calm).usual(calm, rhythms, window_at(at))?.launches
}

test "a scheduled job is usual at its own time, and not at others" {
  period = each(hour, 2 * hour, 6 * hour, 12 * hour, day, 7 * day)
  expect usual_launches(every_period(period), at: 7 * day) == 1
  expect usual_launches(every_period(period), at: 7 * day + 20 * minute) == 0
}

test "a job that starts a little early or late is still usual" {
  expect usual_launches(every_period(day), at: 7 * day + each(-2, 20) * second) == 1
}

test "a window isn't compared with itself" {
  expect usual_launches([launch(7 * day)], at: 7 * day) == 0
}

test "what an account does during overloads doesn't become usual" {
  nightly = List.filled_by(days, i => Span { from: i * day, to: i * day + 5 * minute })
  expect usual_launches(every_period(day), at: 7 * day, troubles: nightly) == 0
}

test "nothing is usual if there's no calm" {
  all_along = Span { from: 0, to: days * day }
  expect usual_launches(every_period(hour), at: 7 * day, troubles: [all_along]) is none
}

test "a gap in the log isn't taken for a time when the account was quiet" {
  account = Account.new("ann", every_period(minute).first_items(120))
  calm = Calm.new([account], whole_log, [])
  habits = habits_of(account, calm)
  expect habits.usual(calm, rhythms, window_at(hour))
    == Demand { launches: 10, cpu: 10 * second, memory: 1000 }
  expect habits.typical_process == Demand { launches: 1, cpu: second, memory: 100 }
}
