#!/bin/sh
# Puts two weeks of a busy server, over a million records, through each command of $PROGRAM.
set -eu

# Each second, one of 500 accounts finishes a process. For half an hour on day 10, u7 floods the
# server, and everyone's processes take ten times as long.
awk 'BEGIN {
  print "account,exit,duration,cpu,memory_kb"
  origin = 1799020800; flood = 9 * 86400 + 50400
  for (t = 0; t < 14 * 86400; t++) {
    is_flooded = t >= flood && t < flood + 1800
    duration = is_flooded ? 30 : 3
    printf "u%d,%d,%d,1.000001,50000\n", t % 500, origin + t + duration, duration
    if (is_flooded) printf "u7,%d,70,7,50000\n", origin + t + 70
  }
}' > log.csv

"$PROGRAM" report log.csv --cores 8 --memory 16G > report
grep -qx 'Episodes:   1' report
test "$(grep 'its extra load' report | awk '{ print $1 }')" = 'u7:'
test "$(grep -c ' 30s  *3s  *10.0x$' report)" = 499

# The overload lasts 29 minutes, and the report gives u7's share as 87%.
"$PROGRAM" accounts log.csv --cores 8 --memory 16G > summary
grep -qx 'Overloaded: 0:29:00, of which 0:03:47 is charged to nobody' summary
grep -q '^u7  *0:25:13  *1  *0  *0  *0  *0:00:00 ' summary
test "$(grep -c '^u[0-9]*  *0:00:00  *0  *0  *0  *1  *0:29:00 ' summary)" = 499

"$PROGRAM" accounts log.csv --cores 8 --account u7 \
  --from '2027-01-13 14:10:00' --to '2027-01-13 14:20:00' > summary
grep -q '^ *1  2027-01-13 14:10:00  0:10:00  no  *named  no  *0:08:42 ' summary
test "$(grep -c 'u[0-9]' summary)" = 1

# All 500 accounts are exempt, and a customer is told only of its own exemption.
everyone=$(awk 'BEGIN { for (i = 0; i < 500; i++) print "--exempt u" i }')
"$PROGRAM" accounts log.csv --cores 8 --memory 16G $everyone > summary
grep -qx 'Overloaded: 0:29:00, of which 0:29:00 is charged to nobody' summary
grep -q '^Exempt:     u0 (0:00:00), u1 (0:00:00), u10 (0:00:00), .*, u7 (0:25:13), ' summary
test "$(grep -c '^u[0-9]*  *0:00:00 ' summary)" = 500

"$PROGRAM" accounts log.csv --cores 8 --memory 16G $everyone --account u7 > summary
test "$(grep '^Exempt:' summary)" = 'Exempt:     u7 (0:25:13)'

# u9 starts 5,000 workers at noon each day. On day 10 they start two hours late, in the flood.
awk 'BEGIN {
  print "account,exit,duration,cpu,memory_kb"
  for (day = 0; day < 14; day++) for (i = 0; i < 5000; i++) {
    start = 1799020800 + day * 86400 + (day == 9 ? 50400 : 43200) + int(i / 10)
    duration = day == 9 ? 30 : 3
    printf "u9,%d,%d,0.%d,%d\n", start + duration, duration, 200 + (i + day) % 300, 1000 + i
  }
}' > workers.csv

"$PROGRAM" report log.csv workers.csv --cores 8 --memory 16G > report
test "$(grep 'its extra load' report | awk '{ print $1 }')" = 'u7:'

# A site serves 240,000 requests, of nearly as many sizes. In the flood they take half as long again.
awk 'BEGIN {
  print "account,exit,duration,cpu,memory_kb"
  flood = 9 * 86400 + 50400
  for (t = 0; t < 14 * 86400; t += 5) {
    cpu = (100 + t * 7 % 997) / 1000
    duration = 2 * cpu * (t >= flood && t < flood + 1800 ? 1.5 : 1)
    printf "shop,%.3f,%.3f,%.3f,%d\n", 1799020800 + t + duration, duration, cpu, 30000 + t % 9973
  }
}' > mixed.csv

"$PROGRAM" report log.csv mixed.csv --cores 8 --memory 16G > report
grep -q '^    shop  .* 1.5x$' report

# u5 starts one process that fills the memory, on day 4.
printf 'account,exit,duration,cpu,memory_kb\nu5,1799323200,1200,120,16000000\n' > huge.csv
"$PROGRAM" report log.csv huge.csv --cores 8 --memory 16G > report
test "$(grep 'its extra load' report | awk '{ printf "%s", $1 }')" = 'u5:u7:'
grep -q 'usually   no process over 49 MiB$' report

# u2 has two daemons, and from day 5 an hourly job that's three times the size of its requests, and
# never finishes. After 100 hours they fill the memory.
awk 'BEGIN {
  print "account,exit,duration,cpu,memory_kb"
  origin = 1799020800; stuck = 4 * 86400; killed = stuck + 100 * 3600
  for (t = 3600; t < 2 * 86400; t += 86400) printf "u2,%d,%d,60,200000\n", origin + killed, killed - t
  for (t = stuck; t < killed; t += 3600) printf "u2,%d,%d,10,150000\n", origin + killed, killed - t
}' > stuck.csv

"$PROGRAM" report log.csv stuck.csv --cores 8 --memory 16G > report
test "$(grep 'its extra load' report | awk '{ printf "%s", $1 }')" = 'u2:u7:'
grep -q 'launched  100 processes, 16m 40s of CPU, 14.3 GiB' report

# u3 starts a long process every thirty seconds for ten days, so any period seems to be its beat.
awk 'BEGIN {
  print "account,exit,duration,cpu,memory_kb"
  for (t = 2 * 86400; t < 12 * 86400; t += 30) printf "u3,%d,300,300,1000\n", 1799020800 + t + 300
}' > endless.csv

timeout 30 "$PROGRAM" report log.csv endless.csv --cores 8 > report
test "$(grep 'its extra load' report | awk '{ print $1 }')" = 'u3:'

# In microseconds, the CPU time is 1,209,600 × 1,000,001 + 1,800 × 7,000,000.
"$PROGRAM" timeline log.csv --step 7s > timeline.csv
total=$(awk -F, 'NR > 1 { sub(/\./, "", $3); sum += $3 } END { printf "%.0f", sum }' timeline.csv)
test "$total" = 1222201209600

# There's a row for every second, and just those before the first exit or in the tail are marked.
"$PROGRAM" timeline log.csv --step 1s > timeline.csv
marks=$(cut -d, -f5 timeline.csv | uniq -c | awk '{ printf "%s %s,", $1, $2 }')
test "$marks" = '1 incomplete,3 yes,1209299 no,300 yes,'

# With the sixth day left out, its hole and the five minutes before it are marked too.
awk -F, 'NR == 1 || $2 < 1799452800 || $2 >= 1799539200' log.csv > holed.csv
"$PROGRAM" timeline holed.csv --step 1s > timeline.csv
marks=$(cut -d, -f5 timeline.csv | uniq -c | awk '{ printf "%s %s,", $1, $2 }')
test "$marks" = '1 incomplete,3 yes,431696 no,86701 yes,690902 no,300 yes,'

"$PROGRAM" running --at 2027-01-13T14:15:00Z < log.csv > running
grep -q '^100 processes running' running
