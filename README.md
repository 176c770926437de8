# Who Swamped the Server

`swamped` reads a shared server's records of finished processes, rebuilds what was running at every
moment, and finds the periods of overload. For each one it shows the buildup, the likely
contributors, any scheduled jobs that piled onto their own runs, and the accounts that suffered.

## Running it

    stet build && cp tmp/main tmp/swamped

    tmp/swamped report examples/morning.csv --cores 2 --memory 4G
    tmp/swamped timeline examples/morning.csv --step 10m --account photos
    tmp/swamped running examples/morning.csv --at 2027-01-04T02:20:00Z

`timeline` prints the rebuilt load as CSV, and `running` lists one moment's processes. `report`
prints this, for a made-up log in which a job's work grows:

```
Log:        413 processes of 4 accounts, exiting from 2027-01-04 00:00:14 to 2027-01-04 03:58:17 UTC
Server:     2 cores, 4.0 GiB of memory; overloaded at 90%
Incomplete: after 2027-01-04 03:32:31 (the last 25m 45s), as running processes aren't recorded yet
Episodes:   1

Episode 1: 2027-01-04 02:06:00 to 2027-01-04 02:35:00 (29m)
  Peak: 129% of CPU, 75% of memory

  Timeline
              from       CPU  memory  running  launches/min  CPU (# is the contributors')
    before    01:55:00   13%      1%      0.3           2.0  #==
    buildup   02:00:00   84%     13%      2.0           2.0  ########============
              02:01:00   52%      9%      1.4           5.0  ########====
              02:02:00   58%     17%      2.0           0.0  ##############
              02:03:00   66%     17%      2.3           3.0  ##############=
              02:04:00   83%     26%      3.3           3.0  #################==
              02:05:00   79%     26%      3.3           2.0  #################=
    overload  02:06:00  102%     38%      4.9           2.0  ######################==
              02:10:00  101%     50%      6.4           2.0  ######################=
              02:15:00  116%     63%      7.9           1.6  ##########################=
              02:20:00  125%     72%      8.7           0.8  #############################
              02:25:00  112%     63%      7.9           1.2  #########################=
              02:30:00  104%     56%      7.4           1.4  #####################===

  Likely contributors
    photos: its extra load took 97% of CPU
      launched  10 processes, 1h 8m of CPU, 3.3 GiB, from 2027-01-04 02:00:00 to 2027-01-04 02:17:59
      usually   10 processes, 2m of CPU, 3.3 GiB

  Scheduled jobs that piled up
    photos: resize.sh every 2m, up to 8 at once
      10 runs in a row overran from 2027-01-04 02:00:00, taking up to 25m 45s

  Accounts that suffered
    account  processes  median time  usually  slower
    blog             5        11.2s     2.4s    4.7x
    stats            1       3m 50s    1m 2s    3.7x
    shop            24          21s     6.5s    3.2x
```

A record doesn't say when in its life a process did its work, so the work is spread evenly. The
rebuilt load is therefore an estimate, and can pass 100%.

| Option | Meaning |
|-|-|
| `--cores N` | The server's cores. `report` needs it. |
| `--memory SIZE`, `--processes N` | Its memory, such as `16G`, and its process limit. Each is watched only if given. |
| `--threshold N` | The percentage of any of those that counts as overload. The default is 90. |
| `--shortest TIME` | Describe only the episodes that last this long, such as `5m`. |
| `--step TIME` | How finely the load is rebuilt, from `1s` to `1h`. The default is `1m`. |
| `--tail TIME` | How much of the log's end is incomplete. By default it's judged from how long the log's processes last, and is at least five minutes. |

It exits with 0 whether or not there were overloads, 1 for a bad log, 2 for a bad option or a file
that can't be read, and 3 if its output was lost.

## The log

Give it any number of CSV files, or standard input. Each file starts with a header, the records may
be in any order, and other columns are ignored. A few days of records give a better idea of what's
usual than a few hours do.

| Column | Meaning |
|-|-|
| `account` | Who owned the process. |
| `exit` | When it exited, in RFC 3339 or Unix seconds. All output is in UTC. |
| `duration` | How long it ran, in seconds, such as `0.25`. |
| `cpu` | Its processor time, in seconds. |
| `memory_kb` | Its average memory, in whole KiB. |
| `command` | Optional. It helps to tell a scheduled job from the account's other processes. |

## How it assigns blame

In an overload everyone has more processes running, so that isn't evidence. Instead, each account's
launches, with their CPU time and memory, are counted in the ten minutes in which they *started*.
They're compared with the account's calm periods nearby, and at the same time in other hours, days
and weeks. An account is named if its excess took up at least 5% of a resource that was short.

An overload also delays whatever waits for a slowed process, and some jobs don't keep to the clock.
So **an account's usual work isn't extra just because it starts up to three hours earlier or later
than on other days.** That goes for CPU, memory and the process limit, with or without the `command`
column. One usual run excuses one run: a second run on top of it is extra, and so is a late run's
growth beyond its usual size. Work that moves by more than three hours gets no such excuse.
NOTES.md has the details.

## What's proved, and what's tested

Proved, for every run that finishes:

- The rebuilt timeline adds up to exactly the CPU time, memory over time and running time of the
  processes that were read. That each part lands in the right slot is only tested.
- An account is named as a contributor only if, in some ten minutes, it launched more processes, CPU
  time or memory than is usual for it, however long they lasted. Working out what's usual, finding
  the launches in those minutes, and that they ran during the overload are only tested.
- Allowing for moved work never puts another ten minutes under suspicion. When a day's runs are paired
  with another day's, each has at most one partner. That the partner is from the other day, and starts
  within three hours, is checked on every call. That moved work is found, and that no more is excused
  than moved, are only tested.
- No account is listed as both a contributor to an episode and one that suffered from it.
- Every slot whose rebuilt load reaches the threshold is in an episode.
- An episode is marked incomplete just when it reaches into the log's tail or starts before the
  first record. Unless you set the tail, it's at least five minutes. Finding the log's ends and
  judging a longer tail are only tested.

Everything else is only tested: that the real culprit does get named (on a simulated server),
finding who suffered, recognizing scheduled jobs, the buildup, reading the log, and all printing.
Overflow is checked at run time. Ten million records took about 6 seconds and 700 MB. Looking for
moved work adds some 15 ms for each episode that names an account with 100,000 launches a day.
