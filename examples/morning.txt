Log:        413 processes of 4 accounts, exiting from 2027-01-04 00:00:14 to 2027-01-04 03:58:17 UTC
Server:     2 cores, 4.0 GiB of memory; overloaded at 90%
Incomplete: after 2027-01-04 03:32:31 (the last 25m 45s), as running processes aren't recorded yet
Episodes:   1

Episode 1: 2027-01-04 02:06:00 to 2027-01-04 02:35:00 (29m)
  Peak: 129% of CPU, 75% of memory

  Timeline
              from       CPU  memory  running  launches/min  CPU (# is the contributors')
    before    01:55:00   13%      1%      0.3           2.0  #==
    buildup   02:00:00   84%     13%      2.0           2.0  ########============
              02:01:00   52%      9%      1.4           5.0  ########====
              02:02:00   58%     17%      2.0           0.0  ##############
              02:03:00   66%     17%      2.3           3.0  ##############=
              02:04:00   83%     26%      3.3           3.0  #################==
              02:05:00   79%     26%      3.3           2.0  #################=
    overload  02:06:00  102%     38%      4.9           2.0  ######################==
              02:10:00  101%     50%      6.4           2.0  ######################=
              02:15:00  116%     63%      7.9           1.6  ##########################=
              02:20:00  125%     72%      8.7           0.8  #############################
              02:25:00  112%     63%      7.9           1.2  #########################=
              02:30:00  104%     56%      7.4           1.4  #####################===

  Likely contributors
    photos: its extra load took 97% of CPU
      launched  10 processes, 1h 8m of CPU, 3.3 GiB, from 2027-01-04 02:00:00 to 2027-01-04 02:17:59
      usually   10 processes, 2m of CPU, 3.3 GiB

  Scheduled jobs that piled up
    photos: resize.sh every 2m, up to 8 at once
      10 runs in a row overran from 2027-01-04 02:00:00, taking up to 25m 45s

  Accounts that suffered
    account  processes  median time  usually  slower
    blog             5        11.2s     2.4s    4.7x
    stats            1       3m 50s    1m 2s    3.7x
    shop            24          21s     6.5s    3.2x
