time  event                         older                                                   replacement
  0m  download A due 1d
  0m  install A                     warns until 15m                                         warns until 15m
  0m  build 20m
  0m  snooze                        grants it, waits until 2h                               grants it, waits until 2h
  0m  download B due 1d replaces A  drops the restart
  0m  install B                     warns until 15m
  0m  download C due 15m
  0m  install C                                                                             warns until 15m
 15m                                RESTARTS (warned 15m), clears A B C, loses 15m of work  RESTARTS (warned 15m), clears A B C, loses 15m of work

The restart times agree.
  older        restarts at 15m (loses 15m)
  replacement  restarts at 15m (loses 15m)
