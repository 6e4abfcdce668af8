time  event              older                                               replacement
  0m  build 20m
  0m  download A due 7d
  0m  install A          warns until 15m                                     holds until 4h at most
 15m                     RESTARTS (warned 15m), clears A, loses 15m of work
 20m                                                                         warns until 35m
 35m                                                                         RESTARTS (warned 15m), clears A

The restart times differ.
  older        restarts at 15m (loses 15m)  LOSES WORK UNEXPECTEDLY, ignores a build
  replacement  restarts at 35m
