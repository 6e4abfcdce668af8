 time  event              older                                             replacement
   0m  download A due 1d
   0m  install A          warns until 15m                                   warns until 15m
   0m  build 2h
   0m  work 5m
   5m  sleep 4h
 4h5m                     RESTARTS (warned 0m), clears A, loses 5m of work  warns until 4h20m
 4h5m  download B due 7d
 4h5m  sleep 4h
 8h5m                                                                       warns until 8h20m
8h20m                                                                       RESTARTS (warned 15m), clears A, loses 20m of work

The restart times differ.
  older        restarts at 4h5m (loses 5m)    LOSES WORK UNEXPECTEDLY, cuts the warning short
  replacement  restarts at 8h20m (loses 20m)
