 time  event              older                                              replacement
   0m  download A due 1d
   0m  install A          warns until 15m                                    warns until 15m
   0m  work 10m
  10m  build 3h                                                              holds until 1h10m at most
  15m                     RESTARTS (warned 15m), clears A, loses 5m of work
1h10m                                                                        warns until 1h25m
1h25m                                                                        RESTARTS (warned 15m), clears A, loses 1h15m of work

The restart times differ.
  older        restarts at 15m (loses 5m)       LOSES WORK UNEXPECTEDLY, ignores a build
  replacement  restarts at 1h25m (loses 1h15m)  kills a held build
