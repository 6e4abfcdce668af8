time  event                         older                       replacement
  0m  download A due 1h
  0m  install A                     warns until 15m             warns until 15m
  0m  snooze                        grants it, waits until 45m  grants it, waits until 45m
  0m  snooze                        refuses it                  refuses it
  0m  download B due 1d replaces A  drops the restart
  0m  restart                       clears A                    clears A
  0m  freeze 1h
  0m  install B                     warns until 15m             waits until 45m
  0m  work 1m
  1m  download C due 1d replaces B  drops the restart
 45m                                                            warns until 1h
  1h                                                            RESTARTS (warned 15m), clears B

The restart times differ.
  older        restarts at 0m      misses a deadline
  replacement  restarts at 0m, 1h
