time  event              older                            replacement
  0m  download A due 1d
  0m  install A          warns until 15m                  warns until 15m
  0m  work 10m
 10m  freeze 10m                                          warns until 20m
 10m  work 2m
 12m  thaw                                                warns until 15m
 15m                     RESTARTS (warned 15m), clears A  RESTARTS (warned 15m), clears A

The restart times agree.
  older        restarts at 15m
  replacement  restarts at 15m
