# Notes

## Rules that must always hold
1. Spreading a process's usage over time neither loses nor invents any of it.
2. An account whose processes merely lasted longer, with no extra launches or work, is never named
   as the cause, however big they usually are, and even when that delays its next ones by up to three
   hours, and whether or not it also has a steady daemon. README.md's "Limits" says where the log
   can't show this.
3. A period near the log's end is always marked incomplete, and no period that overlaps a hole is
   shown as complete.
4. Every period in which the rebuilt load overloads the server is part of an episode.
5. An account is never both blamed for an episode and listed as having suffered from it.
6. A record that can't be read is never skipped or guessed at, and the order of the records doesn't
   change the answer.
7. One usual run excuses one moved run, up to its usual size. But a second run passes if the job runs
   at that time on other days, and so may a drifting job's added run, or new work the size of a
   skipped job.
8. All the accounts' charges and the time charged to nobody add up exactly to the overloaded time.
9. Asking about a period or an account never changes who is named in an episode, and nobody else is
   charged for it.
10. One customer's summary shows no other account's name or commands, even an exempt account's.
11. An exempt account is never charged.
12. Exempting an account never changes who is named in an episode, the overloaded time, or what any
    other account is charged.
13. A job's extra work counts however slowly its runs pile up.
14. An account whose processes all took their usual time is never listed as suffering. README.md's
    "Limits" says where the log can't show this.
15. A site whose usual mix of requests all take half as long again is listed as suffering, unless
    it's named, or its median request is delayed by under a tenth of a second.

## Other rules
Reading
- Times are kept to the microsecond, and finer digits are dropped. A duration of 0 counts as 1 µs.
- Identical records are separate processes. Spaces around a cell are ignored, in the header too,
  but one outside a cell's quotes is refused.
- A column that's used may appear only once.
- Commands that differ only in bytes that aren't UTF-8 count as the same command.
- File names are compared as they're given, before any is read, so `a.csv` and `./a.csv` both count.
- A duration or CPU time over 100 years, or memory over 1 PiB, is a bad record. A log that spans more
  than five million steps is refused, since one corrupt time could otherwise use up the memory.

Incomplete periods
- The default tail is the longest of five minutes, the 99th percentile of durations, and the longest
  process that used at least 1% of a core. Processes from before the first record don't count.
- The time before the first record is incomplete too, since what exited then is missing.
- An episode is marked by its overload, and not by its buildup. If it's near both an end and a hole,
  its remark names the end.
- `timeline` and `running` mark the same periods as `report`.

Episodes
- Overloads that are at most five minutes apart are one episode.
- A buildup is the last rise before the overload. It's at most two hours long.

Usual behavior
- Windows are ten minutes long, and start 30 seconds before each tenth minute.
- A window is calm if it's outside every episode and buildup, somebody launched something in it, and
  it isn't near an end of the log. For this, a tail counts for at most a quarter of the log.
- What's usual for a window is the highest upper quartile among the calm windows in step with it, by
  ten minutes, by 1, 2, 3, 4, 6, 8 or 12 hours, by the day or by the week.
- A job with any other period, of whole minutes up to six hours, has a rhythm of its own if each run
  starts within 3 seconds of it. It needs three runs in a row, and three hours' worth, clear of any
  episode. Or else it has to keep the beat through the whole log, and not start an episode each time.
  Among other launches of half its size or more, it needs more runs than chance could explain.
- With no calm window to compare with, nobody is named, and the report says why. The exception is an
  account with an outsized process, if a window near an end of the log shows its usual size.

Times of day
- Other times of day are set aside only for an account that mostly launches in the same windows each
  day, and if other days within a week have six calm hours within three hours of this time.
- Then what's usual comes from the windows within three hours of this time of day, if that makes it
  over a fifth less, and windows as busy as the usual are at most half as common then as all day.
- Its ordinary process is then no larger than the largest that it launches near this time, and its
  busiest three hours are those near this time, if they're over a fifth less.
- Load at other times of day still counts as standing load if it adds under 1% of the server.

Contributors
- Only processes that ran during the overload count, however long before it they were launched.
- Where an episode covers just part of a window, they're set against the part of the usual work that
  would have run then, going by the dozen nearest calm windows. That's the report's "usually".
- A fifth more than usual, and one more of the account's ordinary processes, aren't yet extra. Nor
  is a lone ordinary process.
- There's no room for that process if, in the three hours around it, the account launched more into
  the overload than twice its busiest three hours, and one process. Those are the busiest that ran
  wholly in calm times, or that it matched in each third of the log.
- An ordinary process is the median of those that ran wholly in calm times. Those that were launched
  in calm windows and ran into trouble count too, if that makes it bigger, but only up to a size that
  the account launched in each third of the log.
- An account's extra load is at most what it had beyond its average over the calm of the day before.
  That average is cut to its load at this time on that day, or to what its still running processes had.
- A daemon counts as restarted if one that ran for a day or more exited within ten minutes of the new
  one's window, before the overload, and the new one has at most a fifth more load.
- A resource was short if its peak reached three quarters of the threshold.
- Launching bigger processes than usual is extra work. Holding the usual memory for longer isn't.
- A job that piles onto itself with no extra work is reported as a pileup, and isn't named.
- A job that overloads the server on most days, within three hours of the same time, is named with a
  remark that says so. It's spared on a day when accounts that did something new outweigh it.
- It's still such a job if the account's new load is under 5% of the server, and at most half of its
  extra load. In the job's own ten minutes, that goes for processes with under 1% of its load each.

Slow piles
- A pile is one command's runs from three windows or more that all ran into the overload. They needn't
  keep a beat. Some started in calm windows or a day before, and the first at least three hours and two
  gaps into the log.
- A gap of over a day, and over three times the median one, cuts off the runs before it as daemons. So
  it isn't a pile if its newest run is a daemon, nor if workers that it replaced had half its load.
- A run's usual size is the largest that its command ran clear of trouble, from two windows or more,
  or else the largest of any command. A size that the command had in the log's first day is usual too.
- Runs that are only more frequent have to be over twice as many, and one more, as near that time on
  any day within a week, or the same weekdays within five weeks.
- A pile's share is set against the account's largest by the other rules, and isn't added to it.

Outsized processes
- They count only if memory was short, and only those that ran during the overload.
- Their share is set against the account's largest by the other rules, on any resource. If the two
  are equal, the report shows the other.
- An account that launched nothing in a calm window has none.
- The largest usual size is the whole log's, so a large process by day keeps one of its size at night
  from being outsized. The night's ten-minute totals do count.
- They're those of a job that overloads on most days if, on most days, the account launched as much
  within three hours in processes larger than any usual one. One run there stands for one here.
- For rule 2, a process isn't outsized if it's within a fifth of a size that the account ran clear of
  any episode or buildup, from two windows or more, though those windows weren't calm. Nor are the
  usual runs of a job that has a rhythm of its own, by "Usual behavior" above.
- Also for rule 2, processes larger than any usual one have to hold 5% of the server more than they
  did in the calm of the day before. So a daemon doesn't get its site named when requests hang.

Moved work
- A run is usual if it started in a calm window on over a quarter of the days within a week, or of
  the same weekdays within five weeks. Days on which it started in an overload don't count.
- For this, a window near an end of the log is calm too, if no episode or buildup is seen in it. That
  holds whether the run moved or is on time.
- Runs are recognized by their CPU time and memory alone, and each is paired with the nearest of its
  size. So the answer is the same with or without the `command` column.
- Of two like runs, one outside the overload is taken to be the usual one. If both are in overloads,
  it's the one that's on time, or else the earlier.
- A moved run gets the fifth more than usual, but not the one more process. The report's "usually"
  includes it.
- New work in the ten minutes that a run left is taken off what that run excuses.
- A usual run that would have exited outside the log isn't taken to be missing, and excuses nothing.
- Steady traffic has moved only where ten minutes of it differ from the other day's by over a fifth,
  and by more than chance explains. A site that's a little quiet earns no excuse for a burst.
- Moves that explain less than a twentieth of an account's extra load leave its figures as they are.
- Runs more than twelve hours from those that look extra play no part in the pairing.

Accounts that suffered
- Over half of their processes took half as long again as their own usual times, and the median time
  is at least 0.1 s longer than usual. "Processes" counts only those that have a usual time.
- Processes are alike if they have one command, and their CPU time and memory are within a factor of
  two, or failing that four. Commands are ignored if an account runs each under twice on average.
- A process's usual time is the median of those of just its size, if they're at least the square root
  of the like ones in number. Otherwise it's a wait, plus a part that grows with its CPU time, both
  learned from the like ones. With more CPU time than any of them, it gets more time in proportion.
- A process of ten seconds or more is set against the like ones that started within 3 seconds of its
  time on other days, if those take half as long again as the rest. Several are paired by length.
- A slow time is common if a twentieth of the like ones, and at least five, were as slow to the tenth.
  An account isn't listed if all its slow times are common, and would come together once in 1,000.
- "Usually" is the median of their usual times. If that would hide the delay, it's the median time
  divided by the median slowdown. If they're all one command's, it's that command's median instead,
  so long as that's within a factor of two, and still shows the delay.

Scheduled jobs
- A job's period is 10, 15, 20, 30 or 45 seconds, whole minutes up to an hour, or whole hours up to a
  day. Its runs may be 3 seconds off the beat, or a tenth of the period if that's less.
- A pileup takes at least three overlapping runs in a row, and more where chance could explain them.
  It's reported only as part of an episode.
- The run after the last that overran counts in "at once" if it lasted until one of the others ended.

Periods
- A period picks among the episodes of the whole log, by their overloads and not their buildups.
- Fractions of a second are dropped before `--from` is compared with `--to`. `--at` keeps them.
- A time with a `T` still needs its zone, and one with a space needs its seconds.
- "Too brief to show" counts only the episodes that the period keeps.

The summary by account
- An episode that a period cuts keeps its own mark, contributors, victims, piled jobs and commands,
  even if they belong to the part that's left out. Only its time, charges and CPU time are cut.
- A row is all zero only if its exact CPU time is, so one that shows `0s` may be listed.
- A command's percentage is rounded up from a half, and one of the three largest is listed even at 0%.
- Each `--exempt` takes one whole name, so `a,b` is one account. Every name has to be in the log, even
  one that `--account` doesn't show.
