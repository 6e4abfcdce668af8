 time  event              older                                               replacement
   0m  build 20m
   0m  download A due 7d
   0m  install A          warns until 15m                                     warns until 15m
   0m  work 1h
  15m                     RESTARTS (warned 15m), clears A, loses 15m of work  RESTARTS (warned 15m), clears A, loses 15m of work
   1h  build 2h
   1h  work 30m
1h30m  restart            clears nothing, loses 30m of work                   clears nothing, loses 30m of work

The restart times agree.
  older        restarts at 15m (loses 15m), 1h30m (loses 30m)
  replacement  restarts at 15m (loses 15m), 1h30m (loses 30m)
