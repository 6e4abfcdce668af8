time  event                         older                                                   replacement
  0m  download A due 1d
  0m  install A                     warns until 15m                                         warns until 15m
  0m  build 20m
  0m  snooze                        grants it, waits until 2h                               grants it, waits until 2h
  0m  download B due 1d replaces A  drops the restart
  0m  install B                     warns until 15m
  0m  work 10m
 10m  download C due 5m
 10m  install C                                                                             warns until 25m
 15m                                RESTARTS (warned 15m), clears A B C, loses 15m of work
 25m                                                                                        RESTARTS (warned 15m), clears A B C

The restart times differ.
  older        restarts at 15m (loses 15m)  LOSES WORK UNEXPECTEDLY, breaks a snooze
  replacement  restarts at 25m              misses a deadline
