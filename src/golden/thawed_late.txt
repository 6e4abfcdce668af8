time  event               older                            replacement
  0m  download A due 16m
  0m  install A           warns until 15m                  warns until 15m
  0m  work 10m
 10m  freeze 10m                                           warns until 20m
 10m  work 7m
 15m                      RESTARTS (warned 15m), clears A
 17m  thaw                                                 RESTARTS (warned 17m), clears A

The restart times differ.
  older        restarts at 15m  restarts in a freeze
  replacement  restarts at 17m  misses a deadline
