 time  event              older                            replacement
   0m  freeze 2d
   0m  download A due 1h
   0m  install A          warns until 15m                  waits until 1d23h45m
   0m  work 2h
  15m                     RESTARTS (warned 15m), clears A
   2h  thaw                                                warns until 2h15m
2h15m                                                      RESTARTS (warned 15m), clears A

The restart times differ.
  older        restarts at 15m    restarts in a freeze
  replacement  restarts at 2h15m  misses a deadline
