 time  event                         older                            replacement
   0m  download A due 1h
   0m  download B due 1d replaces A
   0m  download C due 1d
   0m  install C                     warns until 15m                  warns until 15m
   0m  work 20m
  15m                                RESTARTS (warned 15m), clears C  RESTARTS (warned 15m), clears C
  20m  install B                     warns until 35m                  warns until 35m
  20m  snooze                        grants it, waits until 2h20m     grants it, waits until 45m
  45m                                                                 warns until 1h
   1h                                                                 RESTARTS (warned 15m), clears B
2h20m                                warns until 2h35m
2h35m                                RESTARTS (warned 15m), clears B

The restart times differ.
  older        restarts at 15m, 2h35m  misses a deadline
  replacement  restarts at 15m, 1h
