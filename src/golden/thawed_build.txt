time  event              older                                               replacement
  0m  freeze 1d
  0m  download A due 2d
  0m  install A          warns until 15m                                     waits until 23h45m
  0m  build 50m
  0m  work 30m
 15m                     RESTARTS (warned 15m), clears A, loses 15m of work
 30m  thaw                                                                   holds until 1h30m at most
 50m                                                                         warns until 1h5m
1h5m                                                                         RESTARTS (warned 15m), clears A

The restart times differ.
  older        restarts at 15m (loses 15m)  LOSES WORK UNEXPECTEDLY, restarts in a freeze, ignores a build
  replacement  restarts at 1h5m
