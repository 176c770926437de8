# Who Swamped the Server

`swamped` reads a shared server's records of finished processes, rebuilds what was running at every
moment, and finds the periods of overload. For each one it shows the buildup, the likely
contributors, any scheduled jobs that piled onto their own runs, and the accounts that suffered.
It also sums them up by account, for any period.

## Running it

    stet build && cp tmp/main tmp/swamped

    tmp/swamped report examples/morning.csv --cores 2 --memory 4G
    tmp/swamped accounts examples/morning.csv --cores 2 --memory 4G --from 2027-01-04
    tmp/swamped timeline examples/morning.csv --step 10m --account photos
    tmp/swamped running examples/morning.csv --at 2027-01-04T02:20:00Z

`timeline` prints the rebuilt load as CSV, and `running` lists one moment's processes. `report`
prints this, for a made-up log in which a job's work grows:

```
Log:        413 processes of 4 accounts, exiting from 2027-01-04 00:00:14 to 2027-01-04 03:58:17 UTC
Server:     2 cores, 4.0 GiB of memory; overloaded at 90%
Incomplete: after 2027-01-04 03:32:31 (the last 25m 45s), as running processes aren't recorded yet
Episodes:   1

Episode 1: 2027-01-04 02:06:00 to 2027-01-04 02:35:00 (29m)
  Peak: 129% of CPU, 75% of memory

  Timeline
              from       CPU  memory  running  launches/min  CPU (# is the contributors')
    before    01:55:00   13%      1%      0.3           2.0  #==
    buildup   02:00:00   84%     13%      2.0           2.0  ########============
              02:01:00   52%      9%      1.4           5.0  ########====
              02:02:00   58%     17%      2.0           0.0  ##############
              02:03:00   66%     17%      2.3           3.0  ##############=
              02:04:00   83%     26%      3.3           3.0  #################==
              02:05:00   79%     26%      3.3           2.0  #################=
    overload  02:06:00  102%     38%      4.9           2.0  ######################==
              02:10:00  101%     50%      6.4           2.0  ######################=
              02:15:00  116%     63%      7.9           1.6  ##########################=
              02:20:00  125%     72%      8.7           0.8  #############################
              02:25:00  112%     63%      7.9           1.2  #########################=
              02:30:00  104%     56%      7.4           1.4  #####################===

  Likely contributors
    photos: its extra load took 97% of CPU
      launched  10 processes, 1h 8m of CPU, 3.3 GiB, from 2027-01-04 02:00:00 to 2027-01-04 02:17:59
      usually   10 processes, 2m of CPU, 3.3 GiB

  Scheduled jobs that piled up
    photos: resize.sh every 2m, up to 8 at once
      10 runs in a row overran from 2027-01-04 02:00:00, taking up to 25m 45s

  Accounts that suffered
    account  processes  median time  usually  slower
    blog             5        11.2s     2.4s    4.7x
    stats            1       3m 50s    1m 2s    3.7x
    shop            24          21s     6.5s    3.2x
```

A record doesn't say when in its life a process did its work, so the work is spread evenly. The
rebuilt load is therefore an estimate, and can pass 100%.

| Option | Meaning |
|-|-|
| `--cores N` | The server's cores. `report` and `accounts` need it. |
| `--memory SIZE`, `--processes N` | Its memory, such as `16G`, and its process limit. Each is watched only if given. |
| `--threshold N` | The percentage of any of those that counts as overload. The default is 90. |
| `--shortest TIME` | Describe only the episodes that last this long, such as `5m`. |
| `--from TIME`, `--to TIME` | Keep only the episodes whose overload overlaps this period, which excludes its end. Either may be left out. |
| `--account NAME` | Show only this account, in `accounts` or `timeline`. |
| `--exempt NAME` | Charge this account nothing, in `accounts`. It may be repeated. |
| `--step TIME` | How finely the load is rebuilt, from `1s` to `1h`. The default is `1m`. |
| `--tail TIME` | How much of the log's end is incomplete. By default it's judged from how long the log's processes last, and is at least five minutes. |

A time for `--from`, `--to` or `--at` is in RFC 3339 or Unix seconds, or is `2027-01-04 02:20:00`, or
`2027-01-04` for its midnight, in UTC. A period's times drop fractions of a second, and `--from` has to
be before `--to`. Episodes are still found, judged and numbered from the whole log, so give a period
in place of cutting the log down. "Episodes:" counts those that are kept. The "Period:" line is marked
if the period reaches incomplete time, as an open-ended one always does.

It exits with 0 whether or not there were overloads, 1 for a bad log, 2 for a bad option or a file
that can't be read or is named twice, and 3 if its output was lost.

## The summary by account

`accounts` takes all of `report`'s options, and starts with the same lines. It counts the episodes that
`report` would describe, but only their time within the period. `--shortest` goes by their whole length.

```
Episodes:   1
Overloaded: 0:29:00, of which 0:00:53 is charged to nobody

account  charged  named  routine  piled  suffered  slowed for      CPU
photos   0:28:07      1        0      1         0     0:00:00  59m 46s
shop     0:00:00      0        0      0         1     0:29:00   2m 53s
stats    0:00:00      0        0      0         1     0:29:00       1m
blog     0:00:00      0        0      0         1     0:29:00    16.7s
```

A contributor is charged the episode's counted time, multiplied by its percentage in the report, and
divided by 100, or by the sum of the episode's percentages if that's more. Each charge is rounded down
to whole seconds, and the rest is charged to nobody. "Overloaded:" is marked if any counted episode is.

| Column | Meaning |
|-|-|
| charged | The account's total. |
| named | The episodes in which it's a contributor. |
| routine | Those of them in which it does as much on most days. |
| piled | The episodes in which any of its jobs piled up. |
| suffered, slowed for | The episodes in which it suffered, and their counted time. |
| CPU | The CPU time that it used in all the counted time, spread as in `timeline`. |

Rows are sorted by charged and then by CPU, largest first, and then by name. Those that are all zero
are left out.

With `--account NAME`, it shows only that account's row, even if it's all zero, and no other account's
name or commands. A second table lists the episodes in which it was named, suffered or piled up:

```
Period:     from 2027-01-04 02:20:00 until 2027-01-04 03:00:00
Incomplete: after 2027-01-04 03:32:31 (the last 25m 45s), as running processes aren't recorded yet
Episodes:   1
Overloaded: 0:15:00, of which 0:00:27 is charged to nobody

account  charged  named  routine  piled  suffered  slowed for     CPU
photos   0:14:33      1        0      1         0     0:00:00  32m 2s

episode  from                    time  incomplete  role   piled  charged  slower  commands
      1  2027-01-04 02:20:00  0:15:00  no          named  yes    0:14:33       -  resize.sh 100%
```

"from" and "time" are those of the counted part. The role is "routine", "named", "suffered" or "-", and
"slower" is as in the report. "commands" divides up the processes that the report gives as "launched",
by CPU time, memory or count, whichever the account is named for, and shows the three largest. A blank
command counts in the total, but isn't listed.

With `--exempt NAME`, for an account of your own, what it would have been charged is charged to nobody.
Its other columns stay as they are, and so does every other account's charge. Rows are sorted by the new
charges, and with `--account` each of its episodes is charged 0:00:00. An "Exempt:" line, which has no
mark of its own, gives each exempt account by name, with what was waived, even if that's zero:

```
Overloaded: 0:29:00, of which 0:29:00 is charged to nobody
Exempt:     photos (0:28:07), stats (0:00:00)
```

A name that's given twice counts once, and one that isn't in the log exits with 2. Since one customer's
summary shows no other account's name, its "Exempt:" line gives only that customer, and is left out if
it isn't exempt. Its "Overloaded:" line is the same as in the whole summary.

## The log

Give it any number of CSV files, or standard input. Each file starts with a header, the records may
be in any order, and other columns are ignored. A few days of records give a better idea of what's
usual than a few hours do.

| Column | Meaning |
|-|-|
| `account` | Who owned the process. |
| `exit` | When it exited, in RFC 3339 or Unix seconds. All output is in UTC. |
| `duration` | How long it ran, in seconds, such as `0.25`. |
| `cpu` | Its processor time, in seconds. |
| `memory_kb` | Its average memory, in whole KiB. |
| `command` | Optional. It helps to tell a scheduled job from the account's other processes. |

The log has to be UTF-8, except in `command` and in the columns that are ignored. A bad sequence in a
command is shown as U+FFFD.

More than three hours between one exit and the next, in the whole log, is a *hole*, as when a day's
file is left out. The time from one tail before that first exit until the next exit is incomplete,
and every command marks what overlaps it. `report` and `accounts` also have an "Incomplete:" line for
each hole. Holes change only the marks, and never who is named.

## How it assigns blame

In an overload everyone has more processes running, so that isn't evidence. Instead, each account's
launches, with their CPU time and memory, are counted in the ten minutes in which they *started*.
They're compared with the account's calm periods nearby, and at the same time in other hours, days
and weeks. An account is named if it launched over a fifth more than usual, and the excess took up at
least 5% of a resource that was short. So on a very busy site, a brief burst can go unnamed.

For memory, processes are also judged one by one. A process is *outsized* if it's over a fifth larger
than the largest that the account launched in any calm window, counting those near the log's ends.
What it holds during the overload beyond that size and a fifth is extra load. If an account's outsized
processes give it a larger share than its ten-minute totals do, the report shows that share, with just
those processes as "launched", and then a line such as `usually   no process over 256 MiB`. The 5%
floor still applies, as do the rules for daemons and for jobs that overload on most days.

A job's runs may also pile up over hours or days, while the server is still calm. If they're over a
fifth larger than its usual runs, all that they hold beyond that is extra, however long they took to
pile up. So are the added runs of a job that's launched over twice as often as usual.

**A daemon is never held against its account.** That's a process that ran through all the calm of the
day before the overload, or a restart of one, unless it's part of a pile that's still growing. And
load that an account has only at other times of day, over three hours away, excuses nothing.

An account whose median process was slower than its median in calm times, by half or more, is named
for memory or the process limit only if its extra load is also at least a fifth of its own load on that
resource during the overload. So a slowed site's modest rise may go unnamed.

An overload also delays whatever waits for a slowed process, and some jobs don't keep to the clock.
So **an account's usual work isn't extra just because it starts up to three hours earlier or later
than on other days.** That goes for CPU, memory and the process limit, with or without the `command`
column. One usual run excuses one run: a second run on top of it is extra, and so is a late run's
growth beyond its usual size. Work that moves by more than three hours gets no such excuse.

An account *suffered* if it isn't named, and its median process took half as long again as usual for
the same work, whatever the mix of sizes. Each process's usual time is that of the account's others
like it, by command and size, in calm times, allowing for how much it had to do. The median time also
has to be a tenth of a second longer. NOTES.md has the details.

## Limits

- Too little history, chance bunching, or launches that were extra but harmless can still get a slowed
  account named.
- A second run passes if the job runs at that time on other days. So may a drifting job's added run,
  or new work the size of a skipped job.
- Lasting longer outranks being outsized. So a process isn't outsized if the account ran that size
  clear of trouble from two windows, or if it's the usual run of a job that keeps its own beat, and a
  site isn't named when its requests hang beside its big daemon. A big job that hangs can still be
  named if it has no calm run, and too little other history to show that its size is usual.
- A huge process that starts in a calm window is then the account's largest, so it isn't outsized. On
  a busy site, one that starts well before the overload can go unnamed.
- Only age tells a daemon from new work. So a new daemon can be named in its first day, and a runaway
  process, or a pile that has stopped growing, is spared after a calm day. Three like daemons that were
  started one after another can be taken for a pile until the last is a day old. A daemon's launch can
  make work at that time of day look usual.
- A slow pile needs three runs under one command, and some of the log before it. It's missed if the job
  also ran at that size without trouble. Without the `command` column, its runs are set against the
  account's largest harmless processes. Runs that are only more frequent need some four a day.
- Work at other times of day still excuses in a log of one day, for an account with no daily pattern,
  and by up to 1% of the server. So does a job at other hours, if this time of day is never calm.
- A process counts toward suffering only if one like it ran clear of trouble. It doesn't if it's from
  before the log, or ran for a day outside the overload, even if it hung. A long process can be taken
  for a slowed one if it has the command and about the size of quick ones, and no fixed time of day,
  unless a few such are common in calm times.
- Where like requests vary in their times, so does the measured slowdown. If an overload catches only a
  few of them, a site that's near half as long again can fall on either side.
- "Usually" may be the median of all the command's processes, and not of just those that the overload
  caught. So "slower" can be from about half to about twice the real slowdown. That doesn't decide who
  is listed.
- A job that runs monthly, or less often than weekly, can be named when it's merely slowed. So can a
  harmless nightly job once others have swamped its time for a week, or in a log of one day.
- Nothing counts as moved in a log of one day.
- A flood that hovers at the threshold for days becomes usual, and is mostly charged to nobody.
- A pileup is missed if each run's command differs. It's missed, or split into shallower ones, if its
  period isn't one that NOTES.md lists, or if its runs are by turns 2 seconds early and late.
- One busy daemon makes the tail as long as its life, which can mark nearly the whole log. Use `--tail`.
- Holes of three hours or less aren't noticed. Nor are copied or overlapping files, one file under two
  names, an empty file, or a last line that's cut short but still reads as a record. A missing day's
  file can clear an account in an episode that isn't marked.
- A row of over 1 MiB, or a header that isn't UTF-8, makes the whole log unreadable.
- A date without dashes, such as `20270104`, is read as Unix seconds. If an option other than `--exempt`
  is given twice, the last one counts.

## What's proved, and what's tested

These are proved for every run that finishes, starting from the processes that were read. That options
such as `--cores`, `--threshold`, `--from` and `--shortest` are read and applied as given is only tested.

**The rebuilt load**
- The timeline adds up to exactly the processes' CPU time, memory over time and running time.
  `timeline` prints the CPU time in full, and rounds the other two.
- Each slot has just what was used during it. Memory and running time are exact, and each process's
  CPU time is within a microsecond of an even pace.
- Every slot whose rebuilt load reaches the threshold is in an episode, and episodes don't overlap.
  That they reach no further than they should is only tested.
- `running` counts just the processes that were running at the moment.

**Blame**
- An account is named only for ten minutes that were extra, for outsized processes, or for a slow pile.
- Each run in a pile is the account's own, ran during the overload, and is larger or more frequent than
  usual, as below. Only tested: finding every such pile, its share, and leaving out daemons and sizes
  that the job had in the log's first day.
  - *Larger* is over a fifth larger than any size that its command reached clear of trouble in two
    different ten minutes. A command with no two such runs is set against all the account's processes,
    and if the account has no two either, any size counts.
  - *More frequent* is one of a command's runs that are over twice as many, and one more, as the account
    launched within three hours of that time on each other day that the log shows, and there's such a
    day. Those are the days within a week, and the same weekdays within five, that are clear of the pile.
    Both counts are of runs of about the pile's median size or more, over all of the pile's launches or
    at least a day. The other days' counts leave out what ran in this overload.
- Ten minutes are extra only if the account launched over a fifth more processes, CPU time or memory
  than usual. That means more than in three quarters of the calm ten-minute windows nearby, and likewise
  of those at the same time in other hours, days and weeks (NOTES.md's fixed rhythms). Those may be
  just the windows within three hours of that time of day, and choosing between the two is only tested.
  Which windows are calm is proved too. Of those minutes' launches, just those that ran during the
  overload count.
- A process is held against it as outsized only for memory, and only if it ran during the overload and
  is over a fifth larger than the largest that the account launched in a calm window, counting those
  near the log's ends. That every such process is counted, apart from NOTES.md's exceptions, is only
  tested.
- **That lasting longer never gets an account named is only partly proved.** Lasting longer can't make
  ten minutes extra, or a process larger, as long as the same windows are calm. But it can change which
  are calm, and it can get an account named for a launch that was extra but harmless, such as a new
  daemon's. A hung job counts as a pile only if it's larger or more frequent as above, but hanging can
  also change which of its runs were clear of trouble. That it's still spared then is only tested.
- Ten minutes aren't extra if the account launched at least as much at that time on each day within a
  week on which that time was calm, and there's such a day.
- No account is listed as both a contributor to an episode and one that suffered from it.
- Only tested: that the fixed rhythms are those in NOTES.md, and the two allowances that spare a job
  whose period fits none of them, even when its runs hang. Those are one more ordinary process, and
  the job's own beat. That they don't hide extra work is only tested too.

**Moved work**
- Allowing for moved work never puts another ten minutes under suspicion.
- For each account, resource and episode, one other day gives all the excuses. No stretch of time is
  excused more than the account really launched on that day, in calm windows within three hours of
  it. So a usual run can't count twice, or for more than its size. Work that's over a fifth more than
  its excuse isn't excused as moved, though another rule may still spare it. Near an end of the log, a
  window counts as calm here if no overload is seen in it.
- When two days' runs are paired, each has at most one partner. That the partner is from the other
  day and starts within three hours is checked on every call, and the limit above rests on that check.
- Only tested: that moved work is found, and that the right runs are paired, so that a usual run which
  also ran today excuses no second one. "Limits" has the cases in which it does.

**Incomplete periods**
- The log's ends are its first and last exits. The tail is the one that you set, or else at least five
  minutes, and as long as any process that started within the log and used 1% of a core. Lengthening
  it for common idle processes is only tested.
- The holes are just the times of over three hours between one exit and the next.
- An episode's heading, a row of `timeline` and the title of `running` are marked just when they start
  before the first record, or reach into the tail, a hole or the tail's length before a hole. That
  goes by the whole log, even with `--account`. That each of those lines is then printed is only
  tested, as are the report's lines on holes, and that holes don't change who is named.

**Periods and the summary**
- Whatever period or account is asked about, the episodes are found from the whole log. Those that are
  kept are just the ones that overlap the period and are long enough, each once, with its number and
  its contributors unchanged. Its counted time is just its overload's time within the period.
- The accounts' charges and the time charged to nobody add up exactly to the overloaded time, which is
  the sum of the counted times. No charge is negative, nor is the time charged to nobody, and the rows
  that are left out of the table lose no charge.
- If an account isn't exempt, its total charge is just what "The summary by account" says, for just the
  episodes that name it, whoever else is exempt. Rounding its share to a percentage is only tested.
- An exempt account is charged nothing, in its row or in any of its episodes, and what's waived is just
  what it would have been charged. Exempting changes no other column, nor the overloaded time, nor who
  is named. An `--exempt` name is refused just if the log has no such account. That no two accounts have
  one name is only tested, as is printing the "Exempt:" line, with each name once and in order.
- The commands that are found for an account are those of its own processes, and a customer's "Exempt:"
  line has no other account. The rest of a customer's summary is only tested: that it shows no other
  account's name or commands, that it lists each of its episodes with the charge that's due, and which
  commands are largest, with their percentages.
- A period counts as incomplete just when it's open-ended, or reaches an end of the log or a hole, and
  the overloaded time just when a counted episode is. That the marks are then printed is only tested.
- Only tested: reading the times, the "Episodes:" count, the order of the rows and the other columns.
  The tables are compared with a tally of the printed report, on generated logs.

Everything else is only tested: that the real culprit does get named (on a simulated server), its
share, the 5% floor and a slowed account's fifth, which jobs overload on most days, finding who
suffered, recognizing scheduled jobs, the buildup, the rest of the printing, refusing a file that's
named twice, reading bytes that aren't UTF-8, and that each record is read once, in any order. Overflow
is checked at run time.

Ten million records took 6 to 10 seconds and 0.7 to 1.4 GB. Looking for moved work can add over a second
for each episode that names an account with 100,000 launches a day, so 144 bursts on one site, in
888,000 records, took nearly three minutes. Rebuilding takes time for each step of each process, so a
month of 2,000 workers that are always running takes a second with the default step, and over a minute
with `--step 1s`. Each episode takes time for each account, so ten million records with 2,000 accounts
and 864 episodes took 40 to 70 seconds and 1.4 GB, in `report` or `accounts`.
