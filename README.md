# Who Swamped the Server

`swamped` finds out who overloaded a shared server. A hosting company records each process only when
it exits, so the program works backward from those records to rebuild what was running at every
moment. Each period of overload is an *episode*. For each one it shows the buildup, the accounts that
probably caused it, and those that were only slowed by it. It can also charge the overloaded time to
the accounts that caused it. Read [Limits](#limits) before you pass a charge on to a customer.

## The log

A log is one or more CSV files, or standard input. Each file starts with a header, and has a record
for each finished process, in any order. A few days of records show what's usual better than a few
hours do. The examples here use a made-up morning in which one job's work grows:

```
$ head -4 examples/morning.csv
account,exit,duration,cpu,memory_kb,command
photos,2027-01-04T00:00:14Z,13.74,12.29,350000,resize.sh
shop,2027-01-04T00:00:15Z,4.69,3.04,86363,php
stats,2027-01-04T00:01:00Z,60.21,58.76,200000,rollup.py
```

| Column | Meaning |
|-|-|
| `account` | Who owned the process. |
| `exit` | When it exited, in RFC 3339 or Unix seconds. All output is in UTC. |
| `duration` | How long it ran, in seconds. |
| `cpu` | Its processor time, in seconds. |
| `memory_kb` | Its average memory, in whole KiB. |
| `command` | What it ran. This is optional, and helps to tell one job from another. |

Other columns are ignored.

## Finding the overloads

Build the program with `stet build && cp tmp/main tmp/swamped`. Then give `report` the log and the
size of the server:

```
$ tmp/swamped report examples/morning.csv --cores 2 --memory 4G
Log:        413 processes of 4 accounts, exiting from 2027-01-04 00:00:14 to 2027-01-04 03:58:17 UTC
Server:     2 cores, 4.0 GiB of memory; overloaded at 90%
Incomplete: after 2027-01-04 03:32:31 (the last 25m 45s), as running processes aren't recorded yet
Episodes:   1

Episode 1: 2027-01-04 02:06:00 to 2027-01-04 02:35:00 (29m)
  Peak: 129% of CPU, 75% of memory

  Timeline
              from       CPU  memory  running  launches/min  CPU (# is the contributors')
    before    01:55:00   13%      1%      0.3           2.0  #==
    buildup   02:00:00   84%     13%      2.0           2.0  ########============
              02:01:00   52%      9%      1.4           5.0  ########====
              02:02:00   58%     17%      2.0           0.0  ##############
              02:03:00   66%     17%      2.3           3.0  ##############=
              02:04:00   83%     26%      3.3           3.0  #################==
              02:05:00   79%     26%      3.3           2.0  #################=
    overload  02:06:00  102%     38%      4.9           2.0  ######################==
              02:10:00  101%     50%      6.4           2.0  ######################=
              02:15:00  116%     63%      7.9           1.6  ##########################=
              02:20:00  125%     72%      8.7           0.8  #############################
              02:25:00  112%     63%      7.9           1.2  #########################=
              02:30:00  104%     56%      7.4           1.4  #####################===

  Likely contributors
    photos: its extra load took 97% of CPU
      launched  10 processes, 1h 8m of CPU, 3.3 GiB, from 2027-01-04 02:00:00 to 2027-01-04 02:17:59
      usually   10 processes, 2m of CPU, 3.3 GiB

  Scheduled jobs that piled up
    photos: resize.sh every 2m, up to 8 at once
      10 runs in a row overran from 2027-01-04 02:00:00, taking up to 25m 45s

  Accounts that suffered
    account  processes  median time  usually  slower
    blog             5        11.2s     2.4s    4.7x
    stats            1       3m 50s    1m 2s    3.7x
    shop            24          21s     6.5s    3.2x
```

Here `photos` is *named* as the cause. It launched its usual ten runs, but they needed over an hour of
CPU time in place of two minutes. A record doesn't say when in its life a process did its work, so the
work is spread evenly. The rebuilt load is therefore an estimate, and can pass 100%.

Processes that were still running at the log's end have no record yet, so its last part, the *tail*,
is marked as incomplete. So is the time before the first record, and the time around a *hole*, which
is over three hours in which nothing exited.

| Option | Meaning |
|-|-|
| `--cores N` | The server's cores. `report` and `accounts` need it. |
| `--memory SIZE`, `--processes N` | Its memory, such as `16G`, and its process limit. Each is watched only if given. |
| `--threshold N` | The percentage of any of those that counts as overload. The default is 90. |
| `--shortest TIME` | Keep only the episodes that last this long, such as `5m`. |
| `--from TIME`, `--to TIME` | Keep only the episodes that overlap this period. Use these in place of cutting the log down, which would change what's usual. |
| `--step TIME` | How finely the load is rebuilt, from `1s` to `1h`. The default is `1m`. |
| `--tail TIME` | How long the tail is. By default it's judged from how long the log's processes last. |

Write a moment as in the log, or as `2027-01-04` or `'2027-01-04 02:20:00'` in UTC.

The program exits with 0 whether or not there were overloads, 1 for a bad log, 2 for a bad option or a
file that can't be read or is named twice, and 3 if its output was lost.

## Charging for them

`accounts` takes the same options, and sums up the episodes by account:

```
$ tmp/swamped accounts examples/morning.csv --cores 2 --memory 4G
Log:        413 processes of 4 accounts, exiting from 2027-01-04 00:00:14 to 2027-01-04 03:58:17 UTC
Server:     2 cores, 4.0 GiB of memory; overloaded at 90%
Incomplete: after 2027-01-04 03:32:31 (the last 25m 45s), as running processes aren't recorded yet
Episodes:   1
Overloaded: 0:29:00, of which 0:00:53 is charged to nobody

account  charged  named  routine  piled  suffered  slowed for      CPU
photos   0:28:07      1        0      1         0     0:00:00  59m 46s
shop     0:00:00      0        0      0         1     0:29:00   2m 53s
stats    0:00:00      0        0      0         1     0:29:00       1m
blog     0:00:00      0        0      0         1     0:29:00    16.7s
```

A named account is charged its percentage of the episode's time, and the rest is charged to nobody.
The next four columns count the episodes in which the account was named, was named for work that it
does on most days, had a job pile up, and suffered. The last two are the time for which it suffered,
and the CPU time that it used during the episodes.

`--exempt NAME` charges nothing to an account of your own, and may be repeated. `--account NAME` gives
a summary that you can send to one customer, since it shows no other account's name or commands:

```
$ tmp/swamped accounts examples/morning.csv --cores 2 --memory 4G --account photos
Log:        413 processes of 4 accounts, exiting from 2027-01-04 00:00:14 to 2027-01-04 03:58:17 UTC
Server:     2 cores, 4.0 GiB of memory; overloaded at 90%
Incomplete: after 2027-01-04 03:32:31 (the last 25m 45s), as running processes aren't recorded yet
Episodes:   1
Overloaded: 0:29:00, of which 0:00:53 is charged to nobody

account  charged  named  routine  piled  suffered  slowed for      CPU
photos   0:28:07      1        0      1         0     0:00:00  59m 46s

episode  from                    time  incomplete  role   piled  charged  slower  commands
      1  2027-01-04 02:06:00  0:29:00  no          named  yes    0:28:07       -  resize.sh 100%
```

## Looking closer

`timeline` prints the rebuilt load as CSV, for everyone or for one account. `running` lists the
processes of one moment.

```
$ tmp/swamped timeline examples/morning.csv --step 1h --account photos
time,processes,cpu_seconds,memory_kb,incomplete
2027-01-04T00:00:00Z,0.10,357.335498,35269,yes
2027-01-04T01:00:00Z,0.10,359.674502,35514,no
2027-01-04T02:00:00Z,3.72,4363.802692,1301662,no
2027-01-04T03:00:00Z,0.10,357.947308,35478,yes
```

```
$ tmp/swamped running examples/morning.csv --at 2027-01-04T02:05:00Z
3 processes running at 2027-01-04 02:05:00 UTC
account  started               lasted  cores   memory  command
photos   2027-01-04 02:00:00   9m 42s   0.69  342 MiB  resize.sh
photos   2027-01-04 02:01:59  14m 15s   0.47  342 MiB  resize.sh
photos   2027-01-04 02:04:00  22m 23s   0.32  342 MiB  resize.sh
```

## How it decides

In an overload everyone has more processes running, so that isn't evidence. What counts is what each
account *launched*. Time is divided into ten-minute *windows*, and each process is counted, with its
CPU time and memory, in the window in which it started. A *calm window* is one that's outside every
episode and its buildup, has a launch by somebody, and isn't near an end of the log. The calm windows
show what's usual for an account.

An account is named if its extra load took up at least 5% of a resource that was short. Load is extra
in three cases:

- In a *surge*, the account launched over a fifth more in a window than it does in calm windows nearby,
  and at the same time in other hours, days and weeks.
- An *outsized* process has over a fifth more memory than any that the account launched in a calm window.
- In a *backlog*, a job's runs pile up over hours or days, and are over a fifth larger or over twice as
  frequent as usual.

An account's usual work isn't extra just because it starts up to three hours early or late, and a
daemon that has run all day is never held against its account.

An account *suffered* if it isn't named, and its median process took half as long again as usual for
the same work. [NOTES.md](NOTES.md) has the exact rules.

## Limits

**An innocent account can be charged.** Check these before you bill a customer.
- Too little history, chance bunching, or launches that were extra but harmless can get a slowed
  account named.
- A job that runs less often than weekly can be named when it's merely slowed. So can a harmless
  nightly job once others have swamped its time for a week, or in a log of one day. In a log of one
  day, starting early or late is no excuse either.
- A big job that hangs can be named if it has no calm run, and little other history.
- Only age tells a daemon from new work, so a new daemon can be named in its first day. Three like
  daemons that were started one after another can be taken for a backlog until the last is a day old.
- Copied or overlapping files, and one file under two names, are counted twice without warning.

**A real cause can go uncharged.**
- On a very busy site, a brief burst can go unnamed. So can a huge process that started in a calm
  window, well before the overload. A slowed site's modest rise in memory or processes can too.
- A job's second run passes if the job runs at that time on other days. So may a drifting job's added
  run, or new work the size of a skipped job.
- A runaway process, or a backlog that has stopped growing, is spared as a daemon after a calm day. A
  daemon's launch can also make work at that time of day look usual.
- A backlog needs three runs under one command, and some of the log before it. It's missed if the job
  also ran at that size without trouble, or if the account did and the log has no commands. Runs that
  are only more frequent have to come some four times a day.
- Work at other times of day can excuse new work in a log of one day, for an account with no daily
  pattern, or by up to 1% of the server. So can a job at other hours, if this time is never calm.
- A flood that hovers at the threshold for days becomes usual, and is mostly charged to nobody.

**Missing or mistyped input can go unnoticed.**
- The program doesn't notice a gap of three hours or less, an empty file, or a last line that's cut
  short but still reads as a record. A missing day can clear an account in an episode that isn't marked.
- A date without dashes, such as `20270104`, is read as Unix seconds. If an option other than `--exempt`
  is given twice, the last one counts.

**The rest of the report is approximate.** None of this changes a charge.
- For an account that suffered, "usually" may be the median of the whole command, and not of just the
  processes that the overload caught. So "slower" can be from about half to about twice the real
  slowdown. That doesn't decide who is listed.
- A process counts toward suffering only if one like it ran clear of trouble. It doesn't if it's from
  before the log, or ran for a day outside the overload, even if it hung.
- A long process can be taken for a slowed one if it has the command and about the size of quick ones,
  has no fixed time of day, and is rare in calm times.
- If an overload catches only a few requests whose times vary, a site that was slowed by about half
  may or may not be listed.
- A job that piled up is missed if each run's command differs. It may be missed or shown as several
  jobs if its period isn't one that NOTES.md lists, or if its runs are by turns 2 seconds early and late.

**Some logs are awkward.**
- One busy daemon makes the tail as long as its life, which can mark nearly the whole log. Use `--tail`.
- A row of over 1 MiB, or a header that isn't UTF-8, makes the whole log unreadable.
- Ten million records take up to 10 seconds and 1.4 GB, or about a minute with 2,000 accounts and 864
  episodes. A log with 144 bursts on one very busy site took nearly three minutes, and a month of 2,000
  workers that are always running took over a minute with `--step 1s`.

## What's proved, and what's only tested

**The rule that lasting longer never gets an account named is only partly proved.** It's proved that
lasting longer can't make a window's launches extra, or a process outsized, as long as the same windows
are calm. But lasting longer can change which windows are calm and which runs were clear of trouble,
and it can carry an extra but harmless launch into an overload. That a slowed or hung job is spared
even so is only tested, and "Limits" has the cases in which it isn't.

These are proved for every run that finishes, starting from the processes that were read:

- **The load.** The rebuilt load adds up to exactly what the processes used, and each step has just what
  was used during it, to a microsecond of CPU time for each process. Every step that reaches the
  threshold is in an episode, and episodes don't overlap. `running` counts just the processes that were
  running.
- **Who is named.** An account is named only for its own processes that ran during the overload, and
  is never also listed as suffering. Each such process meets one of three tests:
  - Its window had over a fifth more launches, CPU time or memory than three quarters of the calm
    windows that it's compared with. Which windows are calm is proved too.
  - It has over a fifth more memory than any that the account launched in a calm window.
  - It's over a fifth larger than any size that its command ran without trouble from two windows, or
    it's among runs that were over twice as many as on other days. NOTES.md has both comparisons, under
    "Backlogs", and its other conditions there are only tested.
- **Daily and moved work.** A window isn't a surge if the account launched as much at that time on
  each day within a week on which it was calm, and there's such a day. Allowing for moved work never
  makes a surge of another window, and excuses no more than the account really launched within three
  hours on one other day, and a fifth. That paired runs are within three hours is checked on every call.
- **Incomplete time.** The holes are just the gaps of over three hours. The tail is the one that you
  set, or else at least five minutes, and as long as any process that started in the log and used 1%
  of a core. An episode, a period, a row of `timeline` or a moment counts as incomplete just when it
  starts before the first record, or reaches the tail, a hole or a tail's length before a hole.
- **Periods.** `--from`, `--to` and `--shortest` keep just the episodes that they ask for, unchanged,
  and count just the time within the period.
- **Charges.** No charge is negative, and with the time that's charged to nobody they add up exactly to
  the overloaded time. An account is charged just its percentage of the episodes that name it, scaled
  and rounded as NOTES.md says. An exempt account is charged nothing, what's waived is just what it
  would have been charged, and nobody else's charge changes.
- **A customer's summary.** The commands that are found for it are those of its own processes, and its
  "Exempt:" line is given no other account.

Everything else is only tested:

- Reading the log and the options is tested, as is nearly all of the printing. That includes that no two
  accounts share a name, that the marks are printed, and that the rest of a customer's summary shows no
  other account.
- That the real culprit does get named is tested, on a simulated server and on made-up logs. So are its
  percentage, the 5% floor, which windows it's compared with, that holes don't change who is named, and
  the allowances for daemons, moved work, routine jobs and jobs with a beat of their own.
- Who suffered, which jobs piled up, the buildup, and that an episode reaches no further than it should
  are tested on made-up logs. The summary's tables are compared with a tally of the printed report.

Overflow is checked at run time.

## Working on it

`stet prove --thorough` checks the proofs, and `stet test --thorough --scripts` runs the tests.

Start reading at `src/episode.stet`, which puts each episode together. `src/blame.stet` says why an
account is named, `src/evidence/` finds the evidence for that, and `src/suffering/` finds who suffered.
A module's own tests are beside it. Those that take a whole log are in `src/tests/`, by subject, and
one of them runs the examples on this page.
