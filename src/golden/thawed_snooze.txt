 time  event              older                            replacement
   0m  download A due 2d
   0m  install A          warns until 15m                  warns until 15m
   0m  snooze             grants it, waits until 2h        grants it, waits until 2h
   0m  freeze 1d                                           waits until 23h45m
   0m  work 30m
  30m  thaw                                                waits until 2h
   2h                     warns until 2h15m                warns until 2h15m
2h15m                     RESTARTS (warned 15m), clears A  RESTARTS (warned 15m), clears A

The restart times agree.
  older        restarts at 2h15m
  replacement  restarts at 2h15m
