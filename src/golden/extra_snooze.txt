 time  event                         older                              replacement
   0m  download A due 1d
   0m  install A                     warns until 10m                    warns until 10m
   0m  snooze                        grants it, waits until 1h          grants it, waits until 1h
   0m  work 1h
   1h                                warns until 1h10m                  warns until 1h10m
   1h  download B due 2d replaces A  drops the restart
   1h  install B                     warns until 1h10m
   1h  snooze                        grants it, waits until 2h          refuses it
1h10m                                                                   RESTARTS (warned 10m), clears A B
   2h                                warns until 2h10m
2h10m                                RESTARTS (warned 10m), clears A B

The restart times differ.
  older        restarts at 2h10m  grants too many snoozes
  replacement  restarts at 1h10m
