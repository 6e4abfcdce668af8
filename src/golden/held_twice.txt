 time  event                         older                                               replacement
   0m  build 40m
   0m  download A due 1d
   0m  install A                     warns until 15m                                     holds until 1h at most
   0m  work 45m
  15m                                RESTARTS (warned 15m), clears A, loses 15m of work
  40m                                                                                    warns until 55m
  45m  download B due 2d replaces A
  45m  install B                     warns until 1h
  45m  build 30m                                                                         holds until 1h5m at most
  45m  work 1h
   1h                                RESTARTS (warned 15m), clears B, loses 15m of work
 1h5m                                                                                    warns until 1h20m
1h20m                                                                                    RESTARTS (warned 15m), clears A B
1h45m  build 50m
1h45m  download C due 1d
1h45m  install C                     warns until 2h                                      holds until 2h45m at most
   2h                                RESTARTS (warned 15m), clears C, loses 15m of work
2h35m                                                                                    warns until 2h50m
2h50m                                                                                    RESTARTS (warned 15m), clears C

The restart times differ.
  older        restarts at 15m (loses 15m), 1h (loses 15m), 2h (loses 15m)  LOSES WORK UNEXPECTEDLY, ignores a build
  replacement  restarts at 1h20m, 2h50m
