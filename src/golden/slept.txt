 time  event              older                                             replacement
   0m  restart            clears nothing                                    clears nothing
   0m  download A due 1d
   0m  install A          warns until 15m                                   warns until 15m
   0m  work 4m
   4m  build 1h
   4m  work 1m
   5m  sleep 1h
 1h5m                     RESTARTS (warned 0m), clears A, loses 1m of work  warns until 1h20m
1h20m                                                                       RESTARTS (warned 15m), clears A, loses 16m of work

The restart times differ.
  older        restarts at 0m, 1h5m (loses 1m)    LOSES WORK UNEXPECTEDLY, cuts the warning short
  replacement  restarts at 0m, 1h20m (loses 16m)
