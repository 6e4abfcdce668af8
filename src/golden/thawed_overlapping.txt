time  event              older                            replacement
  0m  freeze 2h
  0m  freeze 3d
  0m  work 10m
 10m  thaw
 10m  download A due 1d
 10m  install A          warns until 25m                  warns until 25m
 25m                     RESTARTS (warned 15m), clears A  RESTARTS (warned 15m), clears A

The restart times agree.
  older        restarts at 25m
  replacement  restarts at 25m
