# Notes

## Open questions
- **Can a scheduled job that piles onto itself be the cause, if it does no more work than usual?**
  SPEC.md asks for such jobs to be recognized, and also says that an account whose processes merely
  lasted longer is never the cause. The second rule wins: the pileup is reported, but its account is
  only named as a contributor if it also launched more or did more work.
- **Is memory "work"?** It's taken to be. Launching bigger processes than usual can make an account
  a contributor. Holding the usual memory for longer can't.
- **Is a job that overloads the server at the same time every day "usual"?** It's named, with a
  remark that it does this on most days. It's spared on a day when accounts that did something new
  outweigh it.
- **What does the log look like?** SPEC.md gives no format, so it's CSV, as README.md describes. The
  log doesn't say how big the server is, so the command line does.

## Rules that must always hold
1. Spreading a process's usage over time neither loses nor invents any of it.
2. An account whose processes merely lasted longer, with no extra launches or work, is never named
   as the cause.
3. A period near the log's end is always marked incomplete.
4. Every period in which the rebuilt load overloads the server is part of an episode.
5. An account is never both blamed for an episode and listed as having suffered from it.
6. A record that can't be read is never skipped or guessed at, and the order of the records doesn't
   change the answer.

## Other rules
Reading
- Times are kept to the microsecond, and finer digits are dropped. A duration of 0 counts as 1 µs.
- Identical records are separate processes. Spaces around a cell are ignored.
- A duration or CPU time over 100 years, or memory over 1 PiB, is a bad record. A log that spans more
  than five million steps is refused, since one corrupt time could otherwise use up the memory.

Incomplete periods
- The default tail is the longest of five minutes, the 99th percentile of durations, and the longest
  process that used at least 1% of a core. Processes from before the first record don't count.
- The time before the first record is incomplete too, since what exited then is missing.
- `timeline` and `running` mark the same periods as `report`.

Episodes
- Overloads that are at most five minutes apart are one episode.
- A buildup is the last rise before the overload. It's at most two hours long.

Usual behavior
- Windows are ten minutes long, and start 30 seconds before each tenth minute.
- A window is calm if it's outside every episode and buildup, somebody launched something in it, and
  it isn't incomplete. For this, a tail counts for at most a quarter of the log.
- What's usual for a window is the highest upper quartile among the calm windows in step with it, by
  ten minutes, by 1, 2, 3, 4, 6, 8 or 12 hours, by the day or by the week.
- With no calm window to compare with, nobody is named, and the report says why.

Contributors
- Only processes that ran during the overload count, however long before it they were launched.
- A fifth more than usual, and one more of the account's ordinary processes, aren't yet extra.
- Load that the account also had in the calm of the day before, as a daemon does, isn't extra.
- A resource was short if its peak reached three quarters of the threshold.

Accounts that suffered
- Their median process took half as long again as in calm times, and at least 0.1 s longer, and also
  half as long again for each second of CPU time. An account that never ran in calm times isn't listed.

Scheduled jobs
- A job's period is 10, 15, 20, 30 or 45 seconds, whole minutes up to an hour, or whole hours up to a
  day. Its runs may be 3 seconds off the beat, or a tenth of the period if that's less.
- A pileup takes at least three overlapping runs in a row, and more where chance could explain them.
  It's reported only as part of an episode.
