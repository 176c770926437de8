# Reviews

Bugs 1 to 5, 7 and 9 have since been fixed, as has the night flood that wasn't named. The rest stay as
built, and README.md's "Limits" and figures for speed give them.

## 2027-01-07, at 99fd75c

Tried: odd CSV (a BOM, CRLF, quoted line ends, escape codes, bad UTF-8, an empty file), the largest
values and options, a full disk, the program piped into itself, periods with `--account` and `--exempt`,
made-up logs with a known cause, and the gaps that README.md names. On some 1,500 random logs nothing
panicked, the charges added up, shuffling the records changed nothing, and one customer's summary had
no other account's row or exemption.

Four bugs, all in accounts that have a long-lived process. This script writes the logs:

```python
import random
H, D = 3600, 86400

def write(name, rows):  # account, start, duration, CPU seconds, MiB, command
    with open(name, "w") as f:
        print("account,exit,duration,cpu,memory_kb,command", file=f)
        for account, start, length, cpu, mib, command in rows:
            print(f"{account},{1799020800 + start + length:.3f},{length:.3f},{cpu:.3f},"
                  f"{int(mib * 1024)},{command}", file=f)

def site(days, every): return [("blog", s, 1, .1, 20, "php") for s in range(0, days * D, every)]
def flood(who, at): return [(who, at + i, 600, 550, 20, "x") for i in range(2)]
t = 2 * D + 12 * H

write("hang.csv", [("shop", 6 * H, 78 * H, 60, 2048, "redis")] + [
    ("shop", s, t + H - s if t <= s < t + H else 1, .2, 50, "php") for s in range(0, 4 * D, 60)])
write("steady.csv", site(12, 60) + [("shop", 6 * H, 276 * H, 276 * H * .4, 100, "worker")]
    + [row for d in range(3, 12) for row in flood(f"f{d}", d * D + 12 * H)])
write("idle.csv", site(4, 1800) + [("blog", 6 * H, 3 * D, 5, 10, "sshd")] + flood("f", t + 300))

random.seed(1)
write("month.csv",
    [("shop", random.uniform(0, 30 * D), .5, random.lognormvariate(-2, .7), random.uniform(20, 60), "php")
     for _ in range(600_000)]
    + [("shop", s, 30 * D - s, (30 * D - s) * .2, 100, "worker") for s in (2 * H, 10 * D + 3000)]
    + [row for h in range(12, 720) for row in flood(f"f{h % 50}", h * H + random.randrange(1800))])
```

### 1. A site with a daemon is named and charged when its other processes merely last longer
- **Input:** `report hang.csv --cores 2 --memory 4G`. `shop` has had a 2 GiB `redis` for 54 calm hours.
  Then its usual requests, one a minute, hang for up to an hour. Nothing else changes.
- **Right answer:** nobody is named, and `shop` suffered. That's SPEC.md's rule on lasting longer, and
  README.md says "a site isn't named when its requests hang beside its big daemon". The program answers
  so if `redis` is another account's, or if it started 40 days before the log.
- **What it did:** "shop: its extra load took 35% of memory", with `redis` as the only process launched,
  and nobody suffered. The episode isn't marked. `accounts --account shop` charges 0:09:48, and gives
  "redis 100%" as what to fix. It's the same if `redis` started two days before the log.
- CPU does it too. An account had a steady worker on 0.4 of a core, and a daily job that a flood slowed
  from 10 to 20 minutes. It was named for 20% of CPU. Without the worker it was listed as suffering.

### 2. A steady worker is named and charged for others' overloads late in the log
- **Input:** `accounts steady.csv --cores 2 --account shop`. `shop` has just one worker, on 0.4 of a core
  for 11½ days. From the fourth day on, a different account floods the server each noon.
- **Right answer:** `shop` is never named. Its load is the same on every day, and by NOTES.md a daemon's
  standing load isn't extra. The program answers so in episodes 1 to 7, and in all nine with `--tail 1h`.
- **What it did:** named `shop` in episodes 8 and 9, on the same facts, and charged it for both. All nine
  are marked incomplete, so the mark doesn't set these apart. In a month with an overload each hour, one
  such worker got its site named 156 times.

### 3. An idle session is reported as a slowdown of 259,200 times
- **Input:** `report idle.csv --cores 2`. `blog` has an idle `sshd` open for three days. Every one of its
  requests takes the usual second, and none runs during the ten-minute flood.
- **Right answer:** `blog` didn't suffer. SPEC.md asks for the accounts that were slowed by the overload,
  and ten minutes can't have added three days to a process. NOTES.md's test on medians lets it through.
- **What it did:** listed `blog` as suffering, with "3d", usually "1s", "259200.0x". `accounts` counts
  the episode under "suffered" and "slowed for", which are used to answer complaints.

### 4. Two workers in a busy account turn a second into minutes
- **Input:** `accounts month.csv --cores 2`. It has 600,000 requests and an overload each hour. The site
  also has two steady workers, which started ten days apart.
- **Right answer:** seconds. It takes 0.7 seconds if the workers are another account's. README.md gives
  about 40 seconds for ten million records with 864 episodes.
- **What it did:** took 95 seconds, and 125 on another log like it.

### For the owner to decide
These follow README.md or NOTES.md, but could hurt a user. Each was tried.
- **A harmless nightly job is charged for another's nightly flood.** A backup of three processes ran
  calmly for three nights, and was then slowed every night. It suffered on seven nights, and on the next
  four was named as "routine" and charged 0:09:04, with no change in its work.
- **A log of one day** gets such a backup named too, beside the real culprit.
- **A real culprit can go unnamed on a busy site.** That happened to a 3 GiB import that started three
  hours before memory ran out on a 4 GiB server, and to a minute's burst that took CPU from 60% to 140%.
- **A job's second run can pass,** as it did for a five-hourly job that had an added run the day before.
- **A copy of a file doubles the load,** without warning. With `--cores 4`, examples/morning.csv has no
  episode. Given with a copy of itself, it has one, and `photos` is charged 0:28:07.
- **Lost records can look complete.** A gap of 2.9 hours isn't marked, an empty file among others is
  accepted, and a last line that's cut inside `memory_kb` is read as a smaller process.
- **One busy daemon marks nearly everything incomplete.** In steady.csv, that's 11½ of 12 days.
- **A date without dashes is read as Unix seconds.** `--from 20270104` means August 1970, and `--to 2027`
  gives "Episodes: none". Only the "Period:" line shows it.
- **A pileup is missed if each run's command differs,** as with `sync --at 1200`. The same runs under one
  command are reported, at 29 at once.

## 2027-01-07, at dc71e90

This one looked where the review above didn't. Tried: pileups that build for hours, jobs with long or odd
periods or uneven starts, sites with a day and a night, accounts with two kinds of work, a missing day's
file, a fork bomb, floods that last for days, 20,000 accounts, `--step 1s`, and more odd options and CSV
(time zones, a leap second, lone CRs, NULs, blank lines, very long rows). Nothing panicked. As the issue
asked, README.md's proved section wasn't checked again.

Six bugs, and none needs a daemon. To write the logs, run this after the `write`, `site` and `flood`
of the script above:

```python
t = 15 * D

def hourly(stuck_for, cores, mib):  # the runs from t on never finish, until all are killed
    end = t + stuck_for * H
    return [("shop", s, end - s, max(10, (end - s) * cores), mib, "sync") if t <= s < end
            else ("shop", s, 12, 10, 50, "sync") for s in range(0, 30 * D, H)]
write("slow.csv", site(30, 60) + hourly(16, 0, 1024))
write("spin.csv", site(30, 60) + hourly(23, 1, 50))

write("monthly.csv", site(340, 600) + flood("f", 331 * D + 2 * H) + [
    ("billing", d * D + 2 * H + i, 900 if d == 331 else 600, 200, 50, "invoice")
    for d in (28, 56, 87, 117, 148, 178, 209, 240, 270, 301, 331) for i in range(3)])

write("night.csv", site(8, 60) + [("shop", 5 * D + 2 * H, H, 1.8 * H, 50, "import")]
    + [("shop", s, 10, 32 if 8 * H <= s % D < 22 * H else 2, 50, "php") for s in range(0, 8 * D, 10)]
    + [("backup", d * D + 2 * H, H, 2 * H, 50, "tar") for d in range(8)])

random.seed(1)
U = random.uniform
def requests(start, length, n):
    return [("shop", start + U(0, length), U(.5, 2), U(.3, 1), U(20, 60), "php") for _ in range(n)]
write("bursts.csv", requests(0, 30 * D, 600_000)
    + [row for s in range(t, t + 3 * D, 1800) for row in requests(s, 600, 2000)])

write("mixed.csv", site(6, 60) + flood("f", 4 * D + 2 * H + 60)
    + [("backup", s, .2, .1, 5, "check") for s in range(1800, 6 * D, H)]
    + [("backup", d * D + 2 * H, 1200, 60, 50, "rsync") for d in range(6)])

write("jitter.csv", site(2, 60) + [
    ("shop", s + (2 if s % 240 else -2), *((1500, 400) if D <= s < D + 1200 else (12, 10)), 50, "resize")
    for s in range(0, 2 * D, 120)])
```

### 5. A job that piles up slowly escapes blame, and can be listed as the one that suffered
- **Input:** `report slow.csv --cores 4 --memory 16G`. For 15 days `shop`'s hourly job takes 50 MiB and
  12 seconds. Then each run takes 1 GiB and never finishes, and after 14 hours memory runs out.
- **Right answer:** `shop` is named. It holds nearly all the memory, and by NOTES.md "launching bigger
  processes than usual is extra work". With runs of 2 GiB, which fill the server in half the time, the
  program names it for 95%.
- **What it did:** "No account launched enough beyond its usual", the pileup is "(not named as a
  cause)", and `shop` suffered, at "2400.0x". `accounts` charges all 2:00:00 to nobody, and gives `shop`
  2:00:00 of "slowed for". The episode isn't marked.
- CPU does it too. In `report spin.csv --cores 24`, the stuck runs spin and are all of the load. `shop`
  gets 11%, and is charged 0:13:12 of 2:00:00. Ten of its runs are said to "usually" take "4d 14h of
  CPU", where they take 1m 40s. With the same fault, it gets 95% on 8 cores, 36% on 16, and nothing on 32.

### 6. A monthly job is named and charged when it merely lasts longer
- **Input:** `report monthly.csv --cores 2`. `billing` launches the same three processes at 02:00 on the
  first of each month. Ten runs are calm. In the eleventh, another's flood slows it from 10 to 15 minutes.
- **Right answer:** only `f` is named, and `billing` suffered, by SPEC.md's rule on lasting longer. The
  program answers so if the job is weekly. README.md's "Limits" allows for too little history and for
  launches that were extra, but here the log has ten like runs, and nothing was added.
- **What it did:** named `billing` for 20% of CPU, with "usually 0 processes", and charged it 0:01:47.
  Nobody suffered. A job that runs every 28 days is named too.

### 7. A site that's busy by day isn't named for a new job at night
- **Input:** `report night.csv --cores 4`. `shop` takes 80% of CPU by day and 5% at night, and a nightly
  backup takes 50%. One night `shop` starts an import that takes 45% for an hour, and overloads the server.
- **Right answer:** `shop` is named for 45%. That's its answer if the daytime traffic is another
  account's. NOTES.md spares load that the account "also had" the day before, but `shop` never had this
  process, or this load at night. It's far over README.md's fifth more than usual, and its 5% floor.
- **What it did:** "No account launched enough beyond its usual", and 1:00:00 charged to nobody. An import
  that takes 90% by itself, at 04:00, is put at 46%, and charged 0:27:36 of the hour.

### 8. Three days of bursts on one site take three minutes
- **Input:** `accounts bursts.csv --cores 2`. It has 888,000 short requests in a month. For three days a
  crawler adds 2,000 of them each half hour, which makes 144 episodes. No process lasts over 2 seconds.
- **Right answer:** seconds. README.md gives some 15 ms for each episode that names an account with
  100,000 launches a day, and this one has 116,000 on those days. `timeline` takes half a second.
- **What it did:** took 176 seconds, and 160 with a period that has no episode. The answers were right.

### 9. A backup that takes its usual time is reported as 6,000 times slower
- **Input:** `report mixed.csv --cores 2`. `backup` has an hourly check of 0.2 seconds, and an `rsync` that
  takes exactly 20 minutes on each of six nights. One night a flood overlaps the `rsync`.
- **Right answer:** `backup` didn't suffer, as nothing of its was slowed. This is like bug 3, but here the
  process is short, and the log has five calm runs of it that took just as long.
- **What it did:** listed it as suffering, with "20m", usually "0.2s", "6000.0x", and 0:10:00 of "slowed for".

### 10. A job that's two seconds off its beat is reported as two jobs, each half as deep
- **Input:** `report jitter.csv --cores 2`. A job runs every two minutes, by turns 2 seconds early and 2
  seconds late, and ten runs pile up.
- **Right answer:** "resize every 2m, up to 10 at once", as it prints when they're 1 second off. NOTES.md
  says that runs "may be 3 seconds off the beat".
- **What it did:** printed "resize every 4m, up to 5 at once" twice. With starts that were up to 2.9
  seconds off at random, 1 log of 40 had the right answer, and 6 had no pileup at all.

### For the owner to decide
These follow README.md or NOTES.md, or neither speaks of them, but they could hurt a user. Each was tried.
- **A night flood of a site's daytime size isn't named.** With night.csv's site and backup, `shop`'s
  requests took 16 times their usual CPU for an hour at 02:00. CPU reached 130%, and nobody was named.
- **A flood that lasts for days is mostly charged to nobody** if it hovers at the threshold. A new account
  took two thirds of the CPU for three days, and was named in 23 of the 237 episodes that followed.
- **A missing day's file can clear an account, with no mark.** A job ran at 23:00 as usual and again at
  00:30, and was named. Without the earlier day's file it wasn't, and the episode wasn't marked.
- **A period that NOTES.md doesn't list gives a wrong pileup or none.** A job every 90 seconds, with 12
  runs at once, was shown as two jobs "every 3m, up to 6 at once". One every 90 minutes was split in
  the same way, and one every 40 seconds wasn't shown.
- **One row of over 1 MiB makes the whole log unreadable,** with "a row is too long". No document gives
  that limit, and a customer chooses its own commands. A header that isn't UTF-8 is refused too, even
  if only in the name of a column that's ignored.
- **The last of two options wins silently.** `--account shop --account blog` shows only `blog`, though
  `--exempt` may be repeated.
