  time  event              older                                                 replacement
    0m  download A due 2d
    0m  install A          warns until 15m                                       warns until 15m
    0m  snooze             grants it, waits until 2h                             grants it, waits until 2h
    0m  build 4h10m
    0m  work 2h20m
    2h                     warns until 2h15m                                     holds until 3h at most
 2h15m                     RESTARTS (warned 15m), clears A, loses 2h15m of work
 2h20m  snooze             refuses it                                            refuses it
 2h20m  sleep 8h
10h20m                                                                           holds until 11h at most
10h20m  freeze 1h30m                                                             waits until 11h35m
11h35m                                                                           holds until 12h15m at most
12h10m                                                                           warns until 12h25m
12h25m                                                                           RESTARTS (warned 15m), clears A

The restart times differ.
  older        restarts at 2h15m (loses 2h15m)  LOSES WORK UNEXPECTEDLY, ignores a build
  replacement  restarts at 12h25m
