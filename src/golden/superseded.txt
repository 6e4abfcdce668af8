 time  event                         older                                                 replacement
   0m  build 2h
   0m  download A due 4h
   0m  install A                     warns until 15m                                       warns until 15m
   0m  snooze                        grants it, waits until 2h                             grants it, waits until 2h
   0m  work 30m
  30m  download B due 1d replaces A  drops the restart
  30m  install B                     warns until 45m
  45m                                RESTARTS (warned 15m), clears A B, loses 45m of work
   2h                                                                                      warns until 2h15m
2h15m                                                                                      RESTARTS (warned 15m), clears A B

The restart times differ.
  older        restarts at 45m (loses 45m)  LOSES WORK UNEXPECTEDLY, breaks a snooze
  replacement  restarts at 2h15m
