# Reviews

## 2027-01-07, at 99fd75c

Tried: odd CSV (a BOM, CRLF, quoted line ends, escape codes, bad UTF-8, an empty file), the largest
values and options, a full disk, the program piped into itself, periods with `--account` and `--exempt`,
made-up logs with a known cause, and the gaps that README.md names. On some 1,500 random logs nothing
panicked, the charges added up, shuffling the records changed nothing, and one customer's summary had
no other account's row or exemption.

Four bugs, all in accounts that have a long-lived process. This script writes the logs:

```python
import random
H, D = 3600, 86400

def write(name, rows):  # account, start, duration, CPU seconds, MiB, command
    with open(name, "w") as f:
        print("account,exit,duration,cpu,memory_kb,command", file=f)
        for account, start, length, cpu, mib, command in rows:
            print(f"{account},{1799020800 + start + length:.3f},{length:.3f},{cpu:.3f},"
                  f"{int(mib * 1024)},{command}", file=f)

def site(days, every): return [("blog", s, 1, .1, 20, "php") for s in range(0, days * D, every)]
def flood(who, at): return [(who, at + i, 600, 550, 20, "x") for i in range(2)]
t = 2 * D + 12 * H

write("hang.csv", [("shop", 6 * H, 78 * H, 60, 2048, "redis")] + [
    ("shop", s, t + H - s if t <= s < t + H else 1, .2, 50, "php") for s in range(0, 4 * D, 60)])
write("steady.csv", site(12, 60) + [("shop", 6 * H, 276 * H, 276 * H * .4, 100, "worker")]
    + [row for d in range(3, 12) for row in flood(f"f{d}", d * D + 12 * H)])
write("idle.csv", site(4, 1800) + [("blog", 6 * H, 3 * D, 5, 10, "sshd")] + flood("f", t + 300))

random.seed(1)
write("month.csv",
    [("shop", random.uniform(0, 30 * D), .5, random.lognormvariate(-2, .7), random.uniform(20, 60), "php")
     for _ in range(600_000)]
    + [("shop", s, 30 * D - s, (30 * D - s) * .2, 100, "worker") for s in (2 * H, 10 * D + 3000)]
    + [row for h in range(12, 720) for row in flood(f"f{h % 50}", h * H + random.randrange(1800))])
```

### 1. A site with a daemon is named and charged when its other processes merely last longer
- **Input:** `report hang.csv --cores 2 --memory 4G`. `shop` has had a 2 GiB `redis` for 54 calm hours.
  Then its usual requests, one a minute, hang for up to an hour. Nothing else changes.
- **Right answer:** nobody is named, and `shop` suffered. That's SPEC.md's rule on lasting longer, and
  README.md says "a site isn't named when its requests hang beside its big daemon". The program answers
  so if `redis` is another account's, or if it started 40 days before the log.
- **What it did:** "shop: its extra load took 35% of memory", with `redis` as the only process launched,
  and nobody suffered. The episode isn't marked. `accounts --account shop` charges 0:09:48, and gives
  "redis 100%" as what to fix. It's the same if `redis` started two days before the log.
- CPU does it too. An account had a steady worker on 0.4 of a core, and a daily job that a flood slowed
  from 10 to 20 minutes. It was named for 20% of CPU. Without the worker it was listed as suffering.

### 2. A steady worker is named and charged for others' overloads late in the log
- **Input:** `accounts steady.csv --cores 2 --account shop`. `shop` has just one worker, on 0.4 of a core
  for 11½ days. From the fourth day on, a different account floods the server each noon.
- **Right answer:** `shop` is never named. Its load is the same on every day, and by NOTES.md a daemon's
  standing load isn't extra. The program answers so in episodes 1 to 7, and in all nine with `--tail 1h`.
- **What it did:** named `shop` in episodes 8 and 9, on the same facts, and charged it for both. All nine
  are marked incomplete, so the mark doesn't set these apart. In a month with an overload each hour, one
  such worker got its site named 156 times.

### 3. An idle session is reported as a slowdown of 259,200 times
- **Input:** `report idle.csv --cores 2`. `blog` has an idle `sshd` open for three days. Every one of its
  requests takes the usual second, and none runs during the ten-minute flood.
- **Right answer:** `blog` didn't suffer. SPEC.md asks for the accounts that were slowed by the overload,
  and ten minutes can't have added three days to a process. NOTES.md's test on medians lets it through.
- **What it did:** listed `blog` as suffering, with "3d", usually "1s", "259200.0x". `accounts` counts
  the episode under "suffered" and "slowed for", which are used to answer complaints.

### 4. Two workers in a busy account turn a second into minutes
- **Input:** `accounts month.csv --cores 2`. It has 600,000 requests and an overload each hour. The site
  also has two steady workers, which started ten days apart.
- **Right answer:** seconds. It takes 0.7 seconds if the workers are another account's. README.md gives
  about 40 seconds for ten million records with 864 episodes.
- **What it did:** took 95 seconds, and 125 on another log like it.

### For the owner to decide
These follow README.md or NOTES.md, but could hurt a user. Each was tried.
- **A harmless nightly job is charged for another's nightly flood.** A backup of three processes ran
  calmly for three nights, and was then slowed every night. It suffered on seven nights, and on the next
  four was named as "routine" and charged 0:09:04, with no change in its work.
- **A log of one day** gets such a backup named too, beside the real culprit.
- **A real culprit can go unnamed on a busy site.** That happened to a 3 GiB import that started three
  hours before memory ran out on a 4 GiB server, and to a minute's burst that took CPU from 60% to 140%.
- **A job's second run can pass,** as it did for a five-hourly job that had an added run the day before.
- **A copy of a file doubles the load,** without warning. With `--cores 4`, examples/morning.csv has no
  episode. Given with a copy of itself, it has one, and `photos` is charged 0:28:07.
- **Lost records can look complete.** A gap of 2.9 hours isn't marked, an empty file among others is
  accepted, and a last line that's cut inside `memory_kb` is read as a smaller process.
- **One busy daemon marks nearly everything incomplete.** In steady.csv, that's 11½ of 12 days.
- **A date without dashes is read as Unix seconds.** `--from 20270104` means August 1970, and `--to 2027`
  gives "Episodes: none". Only the "Period:" line shows it.
- **A pileup is missed if each run's command differs,** as with `sync --at 1200`. The same runs under one
  command are reported, at 29 at once.
