time  event                         older                                                replacement
  0m  download A due 1d
  0m  install A                     warns until 15m                                      warns until 15m
  0m  build 1h
  0m  work 10m
 10m  download B due 5m replaces A  drops the restart
 10m  install B                     warns until 15m
 15m                                RESTARTS (warned 5m), clears A B, loses 15m of work  RESTARTS (warned 15m), clears A B, loses 15m of work

The restart times agree.
  older        restarts at 15m (loses 15m)  LOSES WORK UNEXPECTEDLY, cuts the warning short
  replacement  restarts at 15m (loses 15m)
