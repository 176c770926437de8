# Notes

README.md explains the terms that are used here, such as a calm window, a surge and a backlog.

## Rules that must always hold
README.md's "Limits" says where a log can't show enough for rules 2, 3, 4 and 11.

1. Spreading a process's usage over time neither loses nor invents any of it, and every period in
   which that load overloads the server is part of an episode.
2. An account whose processes merely lasted longer, with no extra launches or work, is never named
   as the cause, however big they usually are, and even when that delays its next ones by up to three
   hours.
3. A daemon is never held against its account, even when the account's other processes hang.
4. Extra work counts, however slowly a job's runs pile up. One usual run excuses just one moved run,
   up to its usual size.
5. A period that's near the log's end, or overlaps a hole, is always marked incomplete. Holes change
   only the marks, and never who is named.
6. A record that can't be read is never skipped or guessed at, and the order of the records doesn't
   change the answer.
7. All the accounts' charges and the time charged to nobody add up exactly to the overloaded time.
8. Asking about a period or an account, or exempting one, never changes who is named in an episode, and
   nobody else is charged for it. An exempt account is never charged, and exempting it changes neither
   the overloaded time nor another account's charge.
9. One customer's summary shows no other account's name or commands, even an exempt account's.
10. An account is never both named for an episode and listed as having suffered from it.
11. An account whose processes all took their usual time is never listed as suffering. A site whose
    usual mix of requests all take half as long again always is, unless it's named, or its median
    request is delayed by under a tenth of a second.

## Other rules
A process ran *clear of trouble* if it overlapped no episode or buildup. A window *looks calm* if it's
calm, or would be but for being near an end of the log.

### Reading
- Times are kept to the microsecond, and finer digits are dropped. A duration of 0 counts as 1 µs.
- Identical records are separate processes. A column that's used may appear only once.
- Spaces around a cell are ignored, in the header too, but one outside a cell's quotes is refused.
- The log has to be UTF-8, except in `command` and the ignored columns. A bad sequence in a command
  becomes U+FFFD, so commands that differ only in such bytes count as the same.
- File names are compared as they're given, before any is read, so `a.csv` and `./a.csv` both count.
- A duration or CPU time over 100 years, or memory over 1 PiB, is a bad record. A log that spans more
  than five million steps is refused, since one corrupt time could otherwise use up the memory.

### Episodes and incomplete time
- Overloads that are at most five minutes apart are one episode.
- A buildup is the last rise before the overload. It's at most two hours long.
- The default tail is the longest of five minutes, the 99th percentile of durations, and the longest
  process that used at least 1% of a core. Processes from before the first record don't count.
- Every command marks by the whole log, even with `--account`. `report` and `accounts` have an
  "Incomplete:" line for each hole.
- An episode is marked by its overload, and not by its buildup. If it's near both an end and a hole,
  its remark names the end.
- An open-ended period is always marked, and "Overloaded:" is marked if any counted episode is.

### Usual behavior
- Windows start 30 seconds before each tenth minute.
- In deciding which windows are calm, a tail counts for at most a quarter of the log.
- What's usual for a window is the highest upper quartile among the calm windows in step with it, by
  ten minutes, by 1, 2, 3, 4, 6, 8 or 12 hours, by the day or by the week.
- A job with any other period, of whole minutes up to six hours, has a beat of its own if each run
  starts within 3 seconds of it. It needs three runs in a row, and three hours' worth, clear of
  trouble. Or else it has to keep the beat through the whole log, and not start an episode each time.
  Among other launches of half its size or more, it needs more runs than chance could explain.
- With no calm window to compare with, nobody is named, and the report says why. The exception is an
  account with an outsized process, if a window that looks calm shows its usual size.

### Times of day
- Load that an account has only at other times of day, over three hours away, excuses nothing. That
  holds if it mostly launches in the same windows each day, and other days within a week have six calm
  hours within three hours of this time.
- Then what's usual comes from the windows within three hours of this time of day, if that makes it
  over a fifth less, and windows as busy as the usual are at most half as common then as all day.
- Its ordinary process is then no larger than the largest that it launches near this time, and its
  busiest three hours are those near this time, if they're over a fifth less.

### Who is named
- A resource was short if its peak reached three quarters of the threshold.
- Only processes that ran during the overload count, however long before it they were launched.
- An account's share is the largest that its surges, its outsized processes or its backlog give, on any
  resource. They aren't added up, and of equal ones the report shows the first in that order.
- Apart from a backlog, its extra load is at most what it had beyond its average over the calm of the
  day before. That average is cut to its load at this time on that day, or to what its still running
  processes had, unless the difference is under 1% of the server.
- If its median process was slower than its median in calm times, by half or more, it's named for memory
  or the process limit only if at least a fifth of its own load on that resource is extra.

### Daemons
- A daemon is a process that ran through all the calm of the day before the overload, or a restart of
  one, unless it's part of a backlog that's still growing. A process is a restart if one that ran for a
  day or more exited within ten minutes of its window, before the overload, and it has at most a fifth
  more load. In a backlog, a gap of over a day, and over three times the median one, cuts off the runs
  before it as daemons, and all of them are daemons if the newest is.

### Surges
- A fifth more than usual, and one more of the account's ordinary processes, aren't yet extra. Nor
  is a lone ordinary process.
- There's no room for that process if, in the three hours around it, the account launched more into
  the overload than twice its busiest three hours, and one process. Those are the busiest that ran
  wholly in calm times, or that it matched in each third of the log.
- An ordinary process is the median of those that ran wholly in calm times. Those that were launched
  in calm windows and ran into trouble count too, if that makes it bigger, but only up to a size that
  the account launched in each third of the log.
- Where an episode covers just part of a window, its launches are set against the part of the usual work
  that would have run then, going by the dozen nearest calm windows. That's the report's "usually".

### Outsized processes
- They count only for memory, and what each holds beyond the largest usual size and a fifth is extra.
  The report gives just them as "launched", with a line such as `usually   no process over 256 MiB`.
- The largest usual size comes from all the windows that look calm, so a large process by day keeps one
  of its size at night from being outsized. An account that launched nothing in those has none.
- For rule 2, a process isn't outsized if it's within a fifth of a size that the account ran clear of
  trouble from two windows or more, calm or not. Nor are the usual runs of a job with its own beat.
- For rule 3, processes larger than any usual one have to hold 5% of the server more than they did in
  the calm of the day before.

### Backlogs
- A backlog is one command's runs from three windows or more that all ran into the overload. They needn't
  keep a beat. Some started in calm windows or a day before, and the first at least three hours and two
  gaps into the log. It isn't one if workers that it replaced had half its load.
- A run's usual size is the largest that its command ran clear of trouble from two windows or more, or
  else the same for all the account's processes, or else nothing. A size that the command had in the
  log's first day is usual too. All that the runs hold beyond that size and a fifth is extra.
- Runs that are only more frequent have to be over twice as many, and one more, as the account launched
  within three hours of that time on each other day, and there has to be such a day. Those are the days
  within a week, and the same weekdays within five, that the log shows clear of the backlog. Both counts
  are of runs of about the backlog's median size or more, over all of its launches or at least a day.
  The other days' counts leave out what ran in this overload.

### Moved work
- A run is usual if it started in a window that looks calm on over a quarter of the days within a week,
  or of the same weekdays within five weeks. Days on which it started in an overload don't count.
- For each account, resource and episode, one other day gives all the excuses.
- Runs are recognized by their CPU time and memory alone, and each is paired with the nearest of its
  size. So the answer is the same with or without the `command` column. Runs more than twelve hours from
  those that look extra play no part.
- Of two like runs, one outside the overload is taken to be the usual one. If both are in overloads,
  it's the one that's on time, or else the earlier.
- A moved run gets the fifth more than usual, but not the one more process. The report's "usually"
  includes it.
- New work in the window that a run left is taken off what that run excuses.
- A usual run that would have exited outside the log isn't taken to be missing, and excuses nothing.
- Steady traffic has moved only where a window of it differs from the other day's by over a fifth,
  and by more than chance explains. A site that's a little quiet earns no excuse for a burst.
- Moves that explain less than a twentieth of an account's extra load are ignored.

### Routine jobs
- A job that overloads the server on most days, within three hours of the same time, is named with a
  remark that says so. It's spared on a day when accounts that did something new outweigh it.
- It's still routine if the account's new load is under 5% of the server, and at most half of its
  extra load. In the job's own window, that goes for processes with under 1% of its load each.
- Outsized processes are routine if, on most days, the account launched as much within three hours in
  processes larger than any usual one. One run there stands for one here.

### Accounts that suffered
- Over half of their processes took half as long again as their own usual times, and the median time
  is at least 0.1 s longer than usual. "Processes" counts only those that have a usual time.
- Processes are alike if they have one command, and their CPU time and memory are within a factor of
  two, or failing that four. Commands are ignored if an account runs each under twice on average.
- A process's usual time is the median of those of just its size, if they're at least the square root
  of the like ones in number. Otherwise it's a wait, plus a part that grows with its CPU time, both
  learned from the like ones. With more CPU time than any of them, it gets more time in proportion.
- A process of ten seconds or more is set against the like ones that started within 3 seconds of its
  time on other days, if those take half as long again as the rest. Several are paired by length.
- A slow time is common if a twentieth of the like ones, and at least five, were as slow to the tenth.
  An account isn't listed if all its slow times are common, and would come together once in 1,000.
- "Usually" is the median of their usual times. If that would hide the delay, it's the median time
  divided by the median slowdown. If they're all one command's, it's that command's median instead,
  so long as that's within a factor of two, and still shows the delay.

### Scheduled jobs that piled up
- A job that piles onto itself is reported as part of an episode, and isn't named without extra work.
- A job's period is 10, 15, 20, 30 or 45 seconds, whole minutes up to an hour, or whole hours up to a
  day. Its runs may be 3 seconds off the beat, or a tenth of the period if that's less.
- A pileup takes at least three overlapping runs in a row, and more where chance could explain them.
- The run after the last that overran counts in "at once" if it lasted until one of the others ended.

### Periods
- A period leaves out its end, and either end may be open. It picks among the episodes by their overloads
  and not their buildups, and they keep the numbers that they have in the whole log.
- `--from` has to be before `--to`, once fractions of a second are dropped. `--at` keeps them.
- A time with a `T` needs its zone, and one with a space needs its seconds.
- "Episodes:" and "too brief to show" count only the episodes that the period keeps. `--shortest` goes
  by an episode's whole length.
- An episode that a period cuts keeps its own mark, contributors, victims, piled jobs and commands,
  even if they belong to the part that's left out. Only its time, charges and CPU time are cut.

### The summary by account
- A charge is the episode's counted time, multiplied by the account's percentage in the report, and
  divided by 100, or by the sum of the episode's percentages if that's more. It's rounded down to
  whole seconds.
- Rows are sorted by charge and then by CPU time, largest first, and then by name. Those that are all
  zero are left out, except with `--account`. That goes by the exact CPU time, which may show as `0s`.
- A customer's second table has the counted part of each episode in which it was named, suffered or
  piled up. Its role is "routine", "named", "suffered" or "-".
- "commands" divides up what the report gives as "launched", by the resource that the account is named
  for, and shows the three largest, even at 0%. A half is rounded up. A blank command counts in the
  total, but isn't listed.
- An exempt account's charge goes to nobody, and its other columns stay. An unmarked "Exempt:" line gives
  each such account once, by name, with what was waived, even if that's zero. With `--account` it gives
  only that customer, or is left out.
- Each `--exempt` takes one whole name, so `a,b` is one account. A name that isn't in the log exits
  with 2, even one that `--account` doesn't show.
