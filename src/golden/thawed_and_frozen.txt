time  event              older                            replacement
  0m  thaw
  0m  download A due 1d
  0m  install A          warns until 15m                  warns until 15m
  0m  freeze 1h                                           waits until 45m
  0m  work 15m
 15m                     RESTARTS (warned 15m), clears A
 15m  thaw                                                warns until 30m
 15m  freeze 30m                                          waits until 30m
 30m                                                      warns until 45m
 45m                                                      RESTARTS (warned 15m), clears A

The restart times differ.
  older        restarts at 15m  restarts in a freeze
  replacement  restarts at 45m
