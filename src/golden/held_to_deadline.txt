time  event              older                                               replacement
  0m  build 1h
  0m  download A due 1h
  0m  install A          warns until 15m                                     holds until 45m at most
 15m                     RESTARTS (warned 15m), clears A, loses 15m of work
 45m                                                                         warns until 1h
  1h                                                                         RESTARTS (warned 15m), clears A

The restart times differ.
  older        restarts at 15m (loses 15m)  LOSES WORK UNEXPECTEDLY, ignores a build
  replacement  restarts at 1h
