time  event              older                              replacement
  0m  download A due 1h
  0m  install A          warns until 15m                    warns until 15m
  0m  snooze             grants it, waits until 45m         grants it, waits until 45m
  0m  work 50m
 45m                     warns until 1h                     warns until 1h
 50m  download C due 5m
 50m  install C          warns until 55m
 55m                     RESTARTS (warned 10m), clears A C
  1h                                                        RESTARTS (warned 15m), clears A C

The restart times differ.
  older        restarts at 55m  cuts the warning short
  replacement  restarts at 1h   misses a deadline
