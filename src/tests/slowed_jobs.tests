// An account with a long job has suffered just if the job took longer than it usually does.
import server/scenarios
import /src/main { with_tool }
import /src/span { day, hour, minute, second }
import ./support/records { Record, mib, request }
import ./support/week { all_week, analyze_week, burst, output_for_week, sync_run, two_core_flood }

test "only the account whose backup took longer than it usually does has suffered" with scenarios {
  var records = two_core_flood("video", 4 * day + 2 * hour + 5 * minute)
    + [Record("wiki", 2 * day + 6 * hour, 3 * day, 5 * second, 10 * mib, "sshd")]
    + all_week(hour, from => request("wiki", from + 20 * minute, 20 * mib))
  for account in ["backup", "mirror"] {
    records.append(all_week(hour, from => {
      Record { ..request(account, from + 50 * minute, 5 * mib), command: "check" }
    }))

    records.append(all_week(day, midnight => {
      minutes = if account == "mirror" and midnight == 4 * day { 40 } else { 20 }
      Record(account, midnight + 2 * hour, minutes * minute, 24 * second, 50 * mib, "rsync")
    }))
  }

  with_tool(() => {
    expect output_for_week("accounts --cores 2", records).ends_with("""
      Overloaded: 0:10:00, of which 0:00:48 is charged to nobody

      account  charged  named  routine  piled  suffered  slowed for      CPU
      video    0:09:12      1        0      0         0     0:00:00  18m 24s
      backup   0:00:00      0        0      0         0     0:00:00      12s
      mirror   0:00:00      0        0      0         1     0:10:00       6s
      blog     0:00:00      0        0      0         0     0:00:00       1s
      wiki     0:00:00      0        0      0         0     0:00:00   0.012s

      """)
    expect output_for_week("accounts --cores 2 --account mirror", records).ends_with("""
      episode  from                    time  incomplete  role      piled  charged  slower  commands
            1  2027-01-05 02:05:00  0:10:00  no          suffered  no     0:00:00    2.0x  -

      """)
  })
}

// An account has hourly checks of two seconds, and a longer job that runs through 02:05 each night.
// The job may have the checks' command and size.
data Nightly { minutes: NightlyMinutes, cpu: NightlyCpu, mib: NightlyMib, is_named_check: Bool }
type NightlyMinutes = Int where 6 <= it <= 40
type NightlyCpu = Int where 1 <= it <= 30
type NightlyMib = Int where 1 <= it <= 60

// An idle process that's running then too, and may be from before the log.
data Session { hours_before: SessionHours, hours_after: SessionHours }
type SessionHours = Int where 1 <= it <= 200

type Slowdown = Int where 1 <= it <= 5

test "an account suffers just if its job took longer than it usually does, and by that much" (
  nightly: Nightly,
  slowdown: Slowdown,
  session: Session?,
  has_commands: Bool,
) {
  now = 4 * day + 2 * hour
  var records = all_week(hour, start => request("backup", start + 50 * minute))
  records.append(all_week(day, start => Record {
    account: "backup",
    command: if nightly.is_named_check { "php" } else { "rsync" },
    start: start + 2 * hour,
    duration: nightly.minutes * minute * if start == 4 * day { slowdown } else { 1 },
    cpu: nightly.cpu * second,
    memory: nightly.mib * mib,
  }))

  // Without its command, a session of under a day is just like a check that hung.
  if session is some(open) and (has_commands or open.hours_before + open.hours_after > 24) {
    records.push(Record {
      ..request("backup", now - open.hours_before * hour),
      command: "sshd",
      duration: (open.hours_before + min(open.hours_after, 90)) * hour,
    })
  }

  found = analyze_week(records + [burst("video", now + 5 * minute, 92)], has_commands)
  usual = nightly.minutes * minute
  expect found.episodes[0].victims.map(
    victim => (victim.delay.duration, victim.delay.usual_duration)
  ) == if slowdown == 1 { [] } else { [(slowdown * usual, usual)] }
}

test "a job has suffered though it was as slow in a couple of its few calm runs" {
  runs = all_week(day, midnight => {
    run = sync_run(midnight + midnight / day * 10 * minute, mib)
    if midnight / day is 2 | 3 | 4 { Record { ..run, duration: 590 * second } } else { run }
  })

  expect analyze_week(runs + [burst("video", runs[4].start, 92)]).suffered() == [["shop"]]
}
