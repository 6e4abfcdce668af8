time  event                         older                                                   replacement
  0m  download A due 1d
  0m  install A                     warns until 15m                                         warns until 15m
  0m  build 20m
  0m  snooze                        grants it, waits until 2h                               grants it, waits until 2h
  0m  download B due 1d replaces A  drops the restart
  0m  install B                     warns until 15m
  0m  work 10m
 10m  download C due 4m
 10m  install C                     warns until 14m                                         warns until 25m
 14m                                RESTARTS (warned 14m), clears A B C, loses 14m of work
 25m                                                                                        RESTARTS (warned 15m), clears A B C

The restart times differ.
  older        restarts at 14m (loses 14m)  LOSES WORK UNEXPECTEDLY, cuts the warning short, breaks a snooze
  replacement  restarts at 25m              misses a deadline
