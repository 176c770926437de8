account,exit,duration,cpu,memory_kb,command
photos,2027-01-04T00:00:14Z,13.74,12.29,350000,resize.sh
shop,2027-01-04T00:00:15Z,4.69,3.04,86363,php
stats,2027-01-04T00:01:00Z,60.21,58.76,200000,rollup.py
photos,2027-01-04T00:02:12Z,11.40,11.40,350000,resize.sh
shop,2027-01-04T00:02:15Z,13.35,13.35,108884,php
shop,2027-01-04T00:02:53Z,4.58,3.00,89698,php
shop,2027-01-04T00:02:55Z,10.56,8.79,122059,php
shop,2027-01-04T00:03:04Z,17.32,15.70,69595,php
shop,2027-01-04T00:03:10Z,2.91,2.90,74864,php
photos,2027-01-04T00:04:12Z,11.77,11.77,350000,resize.sh
blog,2027-01-04T00:04:27Z,1.10,1.01,45052,php
shop,2027-01-04T00:05:26Z,7.66,7.36,67385,php
photos,2027-01-04T00:06:12Z,12.21,12.21,350000,resize.sh
shop,2027-01-04T00:07:43Z,2.93,2.72,105946,php
photos,2027-01-04T00:08:11Z,11.84,11.84,350000,resize.sh
blog,2027-01-04T00:09:33Z,2.42,2.26,55397,php
blog,2027-01-04T00:10:07Z,26.57,26.38,36887,php
photos,2027-01-04T00:10:13Z,12.45,12.45,350000,resize.sh
shop,2027-01-04T00:11:02Z,3.25,3.16,102262,php
blog,2027-01-04T00:11:43Z,1.40,1.39,69007,php
shop,2027-01-04T00:12:08Z,6.10,6.03,56485,php
photos,2027-01-04T00:12:12Z,11.78,11.78,350000,resize.sh
shop,2027-01-04T00:14:02Z,5.35,5.14,93513,php
photos,2027-01-04T00:14:12Z,12.10,12.10,350000,resize.sh
shop,2027-01-04T00:15:22Z,4.60,4.36,90606,php
photos,2027-01-04T00:16:12Z,12.06,12.06,350000,resize.sh
shop,2027-01-04T00:16:15Z,4.46,4.45,56129,php
shop,2027-01-04T00:17:44Z,5.26,4.97,90161,php
photos,2027-01-04T00:18:11Z,11.41,11.41,350000,resize.sh
blog,2027-01-04T00:18:32Z,1.34,1.13,36988,php
blog,2027-01-04T00:18:58Z,8.18,8.04,48452,php
shop,2027-01-04T00:19:33Z,8.90,8.75,70716,php
photos,2027-01-04T00:20:11Z,11.50,11.50,350000,resize.sh
blog,2027-01-04T00:21:04Z,11.62,11.48,37750,php
photos,2027-01-04T00:22:12Z,12.00,12.00,350000,resize.sh
shop,2027-01-04T00:23:11Z,7.38,7.22,73388,php
blog,2027-01-04T00:23:24Z,11.35,11.30,63589,php
photos,2027-01-04T00:24:13Z,12.30,12.30,350000,resize.sh
blog,2027-01-04T00:24:39Z,1.65,1.45,60643,php
photos,2027-01-04T00:26:13Z,12.59,12.59,350000,resize.sh
shop,2027-01-04T00:27:24Z,33.58,33.41,91344,php
shop,2027-01-04T00:27:37Z,6.83,6.68,90339,php
shop,2027-01-04T00:28:06Z,3.93,3.75,98891,php
photos,2027-01-04T00:28:12Z,11.85,11.85,350000,resize.sh
shop,2027-01-04T00:28:49Z,2.28,2.04,115992,php
blog,2027-01-04T00:29:28Z,2.35,2.10,68884,php
photos,2027-01-04T00:30:11Z,11.52,11.52,350000,resize.sh
shop,2027-01-04T00:30:54Z,13.00,10.62,114605,php
shop,2027-01-04T00:30:59Z,11.83,9.46,61883,php
stats,2027-01-04T00:31:02Z,62.34,60.16,200000,rollup.py
shop,2027-01-04T00:31:24Z,6.41,6.20,73649,php
shop,2027-01-04T00:32:05Z,3.84,3.73,55701,php
photos,2027-01-04T00:32:12Z,12.01,12.01,350000,resize.sh
shop,2027-01-04T00:32:45Z,3.82,3.67,118786,php
shop,2027-01-04T00:33:11Z,13.10,13.09,55498,php
shop,2027-01-04T00:33:18Z,8.68,8.47,104731,php
photos,2027-01-04T00:34:12Z,12.51,12.51,350000,resize.sh
shop,2027-01-04T00:34:20Z,14.00,13.80,70070,php
shop,2027-01-04T00:34:49Z,6.93,6.91,99428,php
shop,2027-01-04T00:35:09Z,1.19,0.91,76346,php
photos,2027-01-04T00:36:12Z,11.48,11.48,350000,resize.sh
shop,2027-01-04T00:36:51Z,5.34,5.08,54610,php
shop,2027-01-04T00:36:55Z,6.95,6.66,116480,php
photos,2027-01-04T00:38:11Z,11.47,11.47,350000,resize.sh
blog,2027-01-04T00:38:14Z,1.21,0.99,55351,php
shop,2027-01-04T00:38:22Z,6.11,6.04,78979,php
shop,2027-01-04T00:39:42Z,5.49,5.29,61518,php
shop,2027-01-04T00:40:08Z,5.06,3.22,125067,php
shop,2027-01-04T00:40:10Z,7.80,5.92,116756,php
photos,2027-01-04T00:40:14Z,14.03,12.42,350000,resize.sh
shop,2027-01-04T00:40:35Z,2.05,1.77,114314,php
shop,2027-01-04T00:41:31Z,8.58,8.31,66217,php
shop,2027-01-04T00:41:35Z,32.01,31.71,88883,php
shop,2027-01-04T00:41:54Z,14.54,14.42,114561,php
shop,2027-01-04T00:42:11Z,0.97,0.68,97486,php
photos,2027-01-04T00:42:11Z,11.41,11.41,350000,resize.sh
photos,2027-01-04T00:44:12Z,11.80,11.80,350000,resize.sh
shop,2027-01-04T00:44:49Z,1.96,1.94,61507,php
shop,2027-01-04T00:45:04Z,11.98,11.75,98293,php
shop,2027-01-04T00:45:33Z,6.80,6.72,59885,php
blog,2027-01-04T00:45:35Z,3.47,3.23,30212,php
photos,2027-01-04T00:46:11Z,11.41,11.41,350000,resize.sh
photos,2027-01-04T00:48:11Z,11.64,11.64,350000,resize.sh
shop,2027-01-04T00:48:25Z,19.38,19.29,86959,php
shop,2027-01-04T00:50:08Z,10.30,7.67,62287,php
shop,2027-01-04T00:50:08Z,7.68,5.24,66051,php
photos,2027-01-04T00:50:14Z,14.42,12.06,350000,resize.sh
shop,2027-01-04T00:51:52Z,13.27,13.13,72245,php
shop,2027-01-04T00:51:54Z,7.66,7.36,54756,php
photos,2027-01-04T00:52:11Z,11.68,11.68,350000,resize.sh
shop,2027-01-04T00:52:19Z,7.56,7.54,76556,php
photos,2027-01-04T00:54:12Z,12.46,12.46,350000,resize.sh
shop,2027-01-04T00:55:11Z,3.30,3.00,98482,php
photos,2027-01-04T00:56:12Z,12.07,12.07,350000,resize.sh
shop,2027-01-04T00:56:17Z,12.88,12.72,72654,php
shop,2027-01-04T00:56:35Z,4.35,4.06,74216,php
shop,2027-01-04T00:57:24Z,10.76,10.64,121732,php
shop,2027-01-04T00:57:44Z,4.46,4.19,114993,php
blog,2027-01-04T00:57:52Z,15.58,15.51,43699,php
shop,2027-01-04T00:58:09Z,3.78,3.60,95686,php
photos,2027-01-04T00:58:12Z,11.80,11.80,350000,resize.sh
shop,2027-01-04T00:58:27Z,1.63,1.60,59105,php
shop,2027-01-04T00:59:40Z,1.75,1.49,89514,php
shop,2027-01-04T00:59:57Z,6.27,5.98,59551,php
photos,2027-01-04T01:00:15Z,15.06,11.42,350000,resize.sh
shop,2027-01-04T01:00:19Z,15.14,11.34,61695,php
stats,2027-01-04T01:01:06Z,65.84,62.20,200000,rollup.py
blog,2027-01-04T01:02:06Z,1.14,1.01,50524,php
photos,2027-01-04T01:02:12Z,12.17,12.17,350000,resize.sh
shop,2027-01-04T01:03:08Z,2.56,2.32,119022,php
photos,2027-01-04T01:04:12Z,11.66,11.66,350000,resize.sh
photos,2027-01-04T01:06:12Z,12.49,12.49,350000,resize.sh
shop,2027-01-04T01:06:34Z,37.46,37.40,103650,php
shop,2027-01-04T01:06:38Z,1.22,1.14,102080,php
shop,2027-01-04T01:06:49Z,7.00,6.87,115293,php
blog,2027-01-04T01:06:57Z,7.37,7.21,56142,php
shop,2027-01-04T01:07:23Z,4.59,4.40,55757,php
blog,2027-01-04T01:07:46Z,4.70,4.58,55755,php
shop,2027-01-04T01:08:04Z,6.61,6.57,79555,php
shop,2027-01-04T01:08:08Z,0.98,0.86,82641,php
photos,2027-01-04T01:08:12Z,12.35,12.35,350000,resize.sh
shop,2027-01-04T01:09:22Z,6.54,6.41,100716,php
photos,2027-01-04T01:10:12Z,11.95,11.58,350000,resize.sh
blog,2027-01-04T01:10:14Z,4.74,4.30,69123,php
blog,2027-01-04T01:10:19Z,7.84,7.35,41122,php
shop,2027-01-04T01:10:48Z,9.14,8.99,89645,php
shop,2027-01-04T01:11:02Z,4.78,4.51,119299,php
shop,2027-01-04T01:11:28Z,7.47,7.32,59151,php
photos,2027-01-04T01:12:12Z,11.58,11.58,350000,resize.sh
blog,2027-01-04T01:12:56Z,1.88,1.73,47947,php
shop,2027-01-04T01:14:04Z,12.98,12.72,103864,php
photos,2027-01-04T01:14:11Z,11.74,11.74,350000,resize.sh
blog,2027-01-04T01:14:33Z,1.45,1.39,45563,php
shop,2027-01-04T01:14:42Z,17.16,16.90,96809,php
photos,2027-01-04T01:16:12Z,12.11,12.11,350000,resize.sh
shop,2027-01-04T01:17:11Z,3.45,3.28,69668,php
photos,2027-01-04T01:18:12Z,12.35,12.35,350000,resize.sh
shop,2027-01-04T01:19:00Z,9.41,9.36,91084,php
blog,2027-01-04T01:19:39Z,2.62,2.36,52674,php
photos,2027-01-04T01:20:12Z,11.54,11.54,350000,resize.sh
shop,2027-01-04T01:20:43Z,18.76,18.48,73261,php
photos,2027-01-04T01:22:12Z,12.30,12.30,350000,resize.sh
photos,2027-01-04T01:24:12Z,12.54,12.54,350000,resize.sh
blog,2027-01-04T01:24:15Z,5.57,5.52,43444,php
shop,2027-01-04T01:24:39Z,23.67,23.54,104429,php
blog,2027-01-04T01:25:05Z,2.27,2.22,48710,php
blog,2027-01-04T01:25:30Z,2.10,1.94,62068,php
blog,2027-01-04T01:26:09Z,1.55,1.39,53104,php
photos,2027-01-04T01:26:12Z,11.66,11.66,350000,resize.sh
shop,2027-01-04T01:27:38Z,17.38,16.89,111795,php
blog,2027-01-04T01:27:39Z,1.57,0.97,33085,php
shop,2027-01-04T01:27:39Z,5.15,4.51,119439,php
shop,2027-01-04T01:27:51Z,7.57,7.49,62502,php
blog,2027-01-04T01:27:53Z,5.30,5.12,57296,php
shop,2027-01-04T01:28:07Z,2.96,2.78,55514,php
photos,2027-01-04T01:28:11Z,11.70,11.70,350000,resize.sh
blog,2027-01-04T01:28:16Z,3.25,3.14,39648,php
blog,2027-01-04T01:29:14Z,1.09,0.88,39003,php
shop,2027-01-04T01:29:21Z,10.75,10.59,74504,php
shop,2027-01-04T01:29:41Z,7.17,6.93,103213,php
photos,2027-01-04T01:30:12Z,11.70,11.70,350000,resize.sh
blog,2027-01-04T01:30:33Z,3.19,3.13,63094,php
stats,2027-01-04T01:30:58Z,58.19,58.19,200000,rollup.py
shop,2027-01-04T01:31:38Z,5.60,5.43,109372,php
photos,2027-01-04T01:32:11Z,11.70,11.70,350000,resize.sh
shop,2027-01-04T01:32:12Z,4.29,4.25,112143,php
blog,2027-01-04T01:32:23Z,0.84,0.65,53703,php
shop,2027-01-04T01:34:05Z,7.71,5.93,76410,php
photos,2027-01-04T01:34:13Z,13.44,11.82,350000,resize.sh
shop,2027-01-04T01:34:23Z,36.82,34.90,108796,php
shop,2027-01-04T01:34:35Z,6.30,6.16,85846,php
shop,2027-01-04T01:34:58Z,3.28,3.14,103205,php
photos,2027-01-04T01:36:12Z,12.45,12.45,350000,resize.sh
shop,2027-01-04T01:36:15Z,4.88,4.80,54279,php
blog,2027-01-04T01:36:37Z,2.17,2.07,63142,php
shop,2027-01-04T01:37:35Z,19.13,18.88,87233,php
shop,2027-01-04T01:37:58Z,4.45,4.29,98642,php
photos,2027-01-04T01:38:12Z,12.14,12.14,350000,resize.sh
shop,2027-01-04T01:38:28Z,2.06,1.94,84662,php
photos,2027-01-04T01:40:12Z,11.86,11.86,350000,resize.sh
shop,2027-01-04T01:40:57Z,9.38,9.16,118649,php
blog,2027-01-04T01:41:40Z,3.93,3.78,38314,php
shop,2027-01-04T01:41:52Z,15.33,15.14,100709,php
blog,2027-01-04T01:42:06Z,6.07,6.03,66927,php
photos,2027-01-04T01:42:12Z,11.69,11.69,350000,resize.sh
shop,2027-01-04T01:42:24Z,9.85,9.62,121472,php
photos,2027-01-04T01:44:13Z,12.45,12.45,350000,resize.sh
shop,2027-01-04T01:45:13Z,43.37,43.27,97593,php
blog,2027-01-04T01:45:48Z,1.66,1.54,60533,php
shop,2027-01-04T01:45:48Z,57.11,57.07,93185,php
photos,2027-01-04T01:46:13Z,12.13,12.13,350000,resize.sh
shop,2027-01-04T01:47:06Z,5.85,5.70,57267,php
blog,2027-01-04T01:47:49Z,3.87,3.67,55537,php
photos,2027-01-04T01:48:11Z,11.49,11.49,350000,resize.sh
shop,2027-01-04T01:48:43Z,5.03,5.03,101292,php
shop,2027-01-04T01:49:33Z,3.91,3.84,97559,php
shop,2027-01-04T01:49:59Z,12.48,12.23,59391,php
photos,2027-01-04T01:50:13Z,12.46,12.46,350000,resize.sh
shop,2027-01-04T01:50:44Z,4.14,4.09,107044,php
photos,2027-01-04T01:52:13Z,12.50,12.50,350000,resize.sh
shop,2027-01-04T01:52:22Z,6.82,6.56,110863,php
shop,2027-01-04T01:52:25Z,29.05,28.87,73422,php
shop,2027-01-04T01:53:20Z,36.70,36.43,56198,php
shop,2027-01-04T01:53:58Z,4.04,3.80,108834,php
photos,2027-01-04T01:54:13Z,12.31,12.31,350000,resize.sh
shop,2027-01-04T01:54:16Z,7.42,7.29,124059,php
blog,2027-01-04T01:55:26Z,3.28,3.04,68710,php
photos,2027-01-04T01:56:12Z,11.95,11.95,350000,resize.sh
blog,2027-01-04T01:57:03Z,2.13,2.09,63241,php
shop,2027-01-04T01:57:17Z,1.26,1.03,79998,php
shop,2027-01-04T01:57:18Z,13.29,13.13,72862,php
shop,2027-01-04T01:57:53Z,17.20,17.17,75995,php
photos,2027-01-04T01:58:12Z,11.88,11.88,350000,resize.sh
shop,2027-01-04T01:58:18Z,5.87,5.86,67446,php
shop,2027-01-04T01:59:29Z,11.92,11.71,56499,php
blog,2027-01-04T01:59:32Z,3.02,2.77,38573,php
stats,2027-01-04T02:01:01Z,60.65,60.65,200000,rollup.py
shop,2027-01-04T02:01:20Z,1.77,1.56,62500,php
shop,2027-01-04T02:01:30Z,4.56,4.51,81208,php
blog,2027-01-04T02:01:50Z,1.79,1.00,47670,php
shop,2027-01-04T02:01:59Z,13.99,13.42,95755,php
shop,2027-01-04T02:03:21Z,5.84,3.34,119483,php
shop,2027-01-04T02:03:25Z,6.76,3.97,95778,php
shop,2027-01-04T02:04:09Z,13.56,7.53,81323,php
blog,2027-01-04T02:04:33Z,2.55,1.24,50873,php
shop,2027-01-04T02:04:49Z,8.34,4.17,60554,php
blog,2027-01-04T02:06:02Z,10.88,4.45,66235,php
shop,2027-01-04T02:06:39Z,45.29,17.31,114884,php
shop,2027-01-04T02:06:50Z,21.02,7.66,58333,php
shop,2027-01-04T02:07:43Z,9.79,3.51,94338,php
shop,2027-01-04T02:07:49Z,11.63,4.21,68354,php
shop,2027-01-04T02:08:56Z,38.92,12.90,107516,php
photos,2027-01-04T02:09:43Z,582.65,399.72,350000,resize.sh
shop,2027-01-04T02:10:23Z,22.53,6.40,63230,php
shop,2027-01-04T02:10:41Z,43.07,13.31,80658,php
blog,2027-01-04T02:11:20Z,5.37,1.76,66266,php
blog,2027-01-04T02:11:33Z,11.16,3.45,63419,php
shop,2027-01-04T02:11:43Z,11.65,3.27,76550,php
shop,2027-01-04T02:11:50Z,20.63,6.15,111628,php
shop,2027-01-04T02:13:39Z,13.15,3.71,71668,php
shop,2027-01-04T02:14:02Z,7.90,2.13,122853,php
shop,2027-01-04T02:14:37Z,34.87,8.66,125138,php
photos,2027-01-04T02:16:15Z,855.21,406.06,350000,resize.sh
shop,2027-01-04T02:16:50Z,12.66,2.81,91517,php
shop,2027-01-04T02:16:57Z,44.92,10.74,118570,php
shop,2027-01-04T02:17:34Z,26.59,6.60,112676,php
shop,2027-01-04T02:17:50Z,15.68,3.86,77420,php
shop,2027-01-04T02:18:53Z,27.91,6.18,119838,php
shop,2027-01-04T02:19:13Z,19.66,4.30,120788,php
photos,2027-01-04T02:20:57Z,56.44,12.50,350000,resize.sh
shop,2027-01-04T02:21:38Z,43.37,9.56,91707,php
photos,2027-01-04T02:22:55Z,55.00,12.22,350000,resize.sh
photos,2027-01-04T02:24:52Z,52.31,11.62,350000,resize.sh
photos,2027-01-04T02:26:24Z,1343.75,435.61,350000,resize.sh
blog,2027-01-04T02:26:36Z,19.38,4.13,66228,php
photos,2027-01-04T02:26:56Z,55.93,12.58,350000,resize.sh
shop,2027-01-04T02:28:18Z,91.09,22.00,107758,php
photos,2027-01-04T02:28:49Z,48.52,11.63,350000,resize.sh
photos,2027-01-04T02:29:21Z,1400.31,405.28,350000,resize.sh
shop,2027-01-04T02:30:50Z,37.38,8.24,87449,php
photos,2027-01-04T02:30:54Z,54.30,12.55,350000,resize.sh
shop,2027-01-04T02:31:21Z,14.05,3.47,103481,php
photos,2027-01-04T02:32:50Z,49.78,12.44,350000,resize.sh
photos,2027-01-04T02:33:46Z,1545.56,425.35,350000,resize.sh
stats,2027-01-04T02:33:50Z,230.24,60.78,200000,rollup.py
shop,2027-01-04T02:34:08Z,9.89,2.84,106413,php
shop,2027-01-04T02:34:29Z,23.03,6.46,61699,php
photos,2027-01-04T02:34:44Z,43.54,12.34,350000,resize.sh
blog,2027-01-04T02:34:50Z,22.12,6.56,49086,php
photos,2027-01-04T02:35:00Z,1500.30,402.35,350000,resize.sh
shop,2027-01-04T02:35:33Z,15.67,6.16,59242,php
photos,2027-01-04T02:36:31Z,30.50,12.20,350000,resize.sh
shop,2027-01-04T02:36:37Z,5.46,2.10,115029,php
photos,2027-01-04T02:36:46Z,1486.07,408.89,350000,resize.sh
blog,2027-01-04T02:37:14Z,5.77,2.21,53573,php
shop,2027-01-04T02:37:44Z,48.04,22.55,116315,php
shop,2027-01-04T02:37:58Z,21.93,10.06,122020,php
photos,2027-01-04T02:37:58Z,1438.11,406.20,350000,resize.sh
blog,2027-01-04T02:38:18Z,11.55,5.66,69950,php
photos,2027-01-04T02:38:20Z,20.15,11.54,350000,resize.sh
photos,2027-01-04T02:38:46Z,1365.34,412.01,350000,resize.sh
shop,2027-01-04T02:39:13Z,4.13,3.90,107768,php
photos,2027-01-04T02:39:26Z,1286.08,422.10,350000,resize.sh
shop,2027-01-04T02:40:07Z,5.99,5.75,117554,php
photos,2027-01-04T02:40:12Z,11.44,11.44,350000,resize.sh
blog,2027-01-04T02:40:42Z,1.12,0.85,30575,php
shop,2027-01-04T02:41:08Z,3.03,2.81,117877,php
shop,2027-01-04T02:41:10Z,5.73,5.52,75553,php
blog,2027-01-04T02:41:57Z,2.16,1.98,55498,php
photos,2027-01-04T02:42:12Z,12.14,12.14,350000,resize.sh
blog,2027-01-04T02:44:04Z,10.05,9.90,47848,php
photos,2027-01-04T02:44:12Z,11.65,11.65,350000,resize.sh
shop,2027-01-04T02:45:26Z,6.96,6.80,93699,php
photos,2027-01-04T02:46:12Z,12.42,12.42,350000,resize.sh
shop,2027-01-04T02:46:20Z,4.31,4.22,76158,php
shop,2027-01-04T02:47:14Z,7.76,7.71,124313,php
photos,2027-01-04T02:48:12Z,11.88,11.88,350000,resize.sh
shop,2027-01-04T02:48:26Z,7.12,6.84,82953,php
blog,2027-01-04T02:48:56Z,2.23,2.18,65840,php
blog,2027-01-04T02:49:16Z,2.08,1.78,62859,php
photos,2027-01-04T02:50:11Z,11.46,11.46,350000,resize.sh
shop,2027-01-04T02:51:41Z,4.89,4.66,80829,php
shop,2027-01-04T02:52:01Z,59.36,59.11,120611,php
photos,2027-01-04T02:52:13Z,12.24,12.24,350000,resize.sh
shop,2027-01-04T02:52:28Z,4.03,3.92,62388,php
shop,2027-01-04T02:53:09Z,7.12,7.04,125836,php
photos,2027-01-04T02:54:11Z,11.52,11.52,350000,resize.sh
shop,2027-01-04T02:54:12Z,17.42,17.19,85212,php
shop,2027-01-04T02:54:52Z,3.21,3.09,122556,php
shop,2027-01-04T02:54:53Z,10.81,10.60,123947,php
blog,2027-01-04T02:55:01Z,3.65,3.46,32538,php
photos,2027-01-04T02:56:11Z,11.84,11.84,350000,resize.sh
shop,2027-01-04T02:56:29Z,7.14,6.86,78962,php
photos,2027-01-04T02:58:12Z,11.57,11.57,350000,resize.sh
blog,2027-01-04T03:00:12Z,5.25,3.49,54744,php
photos,2027-01-04T03:00:13Z,13.52,11.77,350000,resize.sh
shop,2027-01-04T03:00:35Z,1.95,1.75,84213,php
shop,2027-01-04T03:00:48Z,5.93,3.79,88539,php
blog,2027-01-04T03:00:49Z,8.69,6.71,33331,php
stats,2027-01-04T03:01:03Z,63.01,59.37,200000,rollup.py
photos,2027-01-04T03:02:12Z,12.48,12.48,350000,resize.sh
shop,2027-01-04T03:03:23Z,20.12,20.00,60277,php
photos,2027-01-04T03:04:13Z,12.48,12.48,350000,resize.sh
shop,2027-01-04T03:04:25Z,3.37,3.34,119165,php
blog,2027-01-04T03:04:35Z,2.11,1.96,41085,php
photos,2027-01-04T03:06:12Z,11.92,11.92,350000,resize.sh
shop,2027-01-04T03:06:43Z,2.51,2.45,119188,php
shop,2027-01-04T03:07:36Z,2.22,2.13,125428,php
photos,2027-01-04T03:08:12Z,12.10,12.10,350000,resize.sh
blog,2027-01-04T03:08:34Z,0.59,0.34,69035,php
shop,2027-01-04T03:08:42Z,19.73,19.50,69452,php
blog,2027-01-04T03:08:53Z,5.34,5.23,47688,php
shop,2027-01-04T03:08:58Z,6.01,5.81,125205,php
photos,2027-01-04T03:10:12Z,12.01,12.01,350000,resize.sh
photos,2027-01-04T03:12:12Z,11.92,11.92,350000,resize.sh
shop,2027-01-04T03:12:14Z,14.39,14.26,92918,php
blog,2027-01-04T03:12:57Z,1.42,1.15,59991,php
blog,2027-01-04T03:13:07Z,4.38,4.25,64916,php
shop,2027-01-04T03:13:53Z,11.11,10.90,73768,php
photos,2027-01-04T03:14:11Z,11.65,11.65,350000,resize.sh
shop,2027-01-04T03:14:23Z,3.33,3.15,94381,php
photos,2027-01-04T03:16:12Z,11.56,11.56,350000,resize.sh
photos,2027-01-04T03:18:11Z,11.60,11.60,350000,resize.sh
shop,2027-01-04T03:18:19Z,6.77,6.65,64717,php
shop,2027-01-04T03:18:44Z,8.66,8.55,69436,php
shop,2027-01-04T03:19:25Z,3.64,3.38,67046,php
photos,2027-01-04T03:20:11Z,11.46,11.46,350000,resize.sh
shop,2027-01-04T03:20:53Z,6.44,6.23,77472,php
shop,2027-01-04T03:22:05Z,3.63,3.59,77762,php
photos,2027-01-04T03:22:12Z,12.13,12.13,350000,resize.sh
shop,2027-01-04T03:22:17Z,4.32,4.11,92795,php
shop,2027-01-04T03:23:20Z,8.40,8.22,68357,php
blog,2027-01-04T03:23:56Z,2.03,1.85,35201,php
photos,2027-01-04T03:24:13Z,12.44,12.44,350000,resize.sh
blog,2027-01-04T03:24:19Z,2.28,1.99,32211,php
blog,2027-01-04T03:25:32Z,1.26,1.25,52078,php
shop,2027-01-04T03:25:49Z,2.32,2.30,98306,php
shop,2027-01-04T03:26:09Z,3.44,3.43,91326,php
photos,2027-01-04T03:26:12Z,12.17,12.17,350000,resize.sh
shop,2027-01-04T03:26:37Z,3.27,3.06,109438,php
shop,2027-01-04T03:26:40Z,2.69,2.67,73392,php
shop,2027-01-04T03:26:42Z,2.79,2.60,121226,php
shop,2027-01-04T03:27:08Z,8.42,8.32,91097,php
photos,2027-01-04T03:28:12Z,11.81,11.81,350000,resize.sh
blog,2027-01-04T03:29:52Z,0.85,0.77,38377,php
photos,2027-01-04T03:30:12Z,12.41,12.41,350000,resize.sh
shop,2027-01-04T03:30:36Z,2.37,2.11,100165,php
stats,2027-01-04T03:30:58Z,57.91,57.91,200000,rollup.py
shop,2027-01-04T03:31:54Z,14.12,13.93,102888,php
blog,2027-01-04T03:31:55Z,2.28,2.22,56137,php
photos,2027-01-04T03:32:13Z,12.58,12.58,350000,resize.sh
blog,2027-01-04T03:32:33Z,4.38,4.25,67318,php
shop,2027-01-04T03:32:42Z,7.44,7.17,82351,php
shop,2027-01-04T03:33:53Z,6.42,6.36,90614,php
shop,2027-01-04T03:34:09Z,4.94,4.86,72029,php
photos,2027-01-04T03:34:11Z,11.78,11.78,350000,resize.sh
blog,2027-01-04T03:34:25Z,0.98,0.70,56581,php
shop,2027-01-04T03:35:04Z,5.68,5.57,61470,php
blog,2027-01-04T03:36:11Z,4.70,4.57,32962,php
photos,2027-01-04T03:36:11Z,11.44,11.44,350000,resize.sh
shop,2027-01-04T03:36:22Z,6.99,6.77,114754,php
shop,2027-01-04T03:37:40Z,2.38,2.33,103133,php
photos,2027-01-04T03:38:11Z,11.84,11.84,350000,resize.sh
blog,2027-01-04T03:39:52Z,8.57,8.42,52014,php
photos,2027-01-04T03:40:12Z,11.56,11.56,350000,resize.sh
shop,2027-01-04T03:40:46Z,12.21,12.17,117978,php
blog,2027-01-04T03:41:46Z,5.45,5.31,64286,php
photos,2027-01-04T03:42:11Z,11.78,11.78,350000,resize.sh
shop,2027-01-04T03:42:55Z,4.62,4.44,62485,php
shop,2027-01-04T03:43:31Z,18.56,18.56,97465,php
blog,2027-01-04T03:43:47Z,12.25,12.08,50978,php
photos,2027-01-04T03:44:12Z,12.08,12.08,350000,resize.sh
photos,2027-01-04T03:46:13Z,12.13,12.13,350000,resize.sh
shop,2027-01-04T03:47:22Z,29.91,29.74,81324,php
photos,2027-01-04T03:48:12Z,12.09,12.09,350000,resize.sh
blog,2027-01-04T03:48:34Z,3.80,3.62,42409,php
blog,2027-01-04T03:48:40Z,1.86,1.73,39285,php
shop,2027-01-04T03:49:31Z,4.74,4.61,97096,php
photos,2027-01-04T03:50:12Z,11.90,11.90,350000,resize.sh
photos,2027-01-04T03:52:11Z,11.48,11.48,350000,resize.sh
blog,2027-01-04T03:52:19Z,4.11,3.92,47494,php
shop,2027-01-04T03:52:46Z,4.45,4.31,57835,php
shop,2027-01-04T03:52:47Z,2.25,2.17,79652,php
blog,2027-01-04T03:53:46Z,11.29,11.29,42257,php
photos,2027-01-04T03:54:13Z,12.43,12.43,350000,resize.sh
blog,2027-01-04T03:54:54Z,5.33,5.26,64814,php
blog,2027-01-04T03:55:08Z,4.01,3.73,57630,php
photos,2027-01-04T03:56:11Z,11.62,11.62,350000,resize.sh
blog,2027-01-04T03:57:57Z,4.30,4.15,60648,php
shop,2027-01-04T03:58:15Z,1.61,0.71,78930,php
shop,2027-01-04T03:58:16Z,35.68,30.14,111750,php
shop,2027-01-04T03:58:16Z,15.74,10.34,94489,php
photos,2027-01-04T03:58:17Z,17.07,11.78,350000,resize.sh
