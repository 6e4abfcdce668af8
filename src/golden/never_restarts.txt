time  event                         older              replacement
  0m  download A due 1h
  0m  install A                     warns until 15m    warns until 15m
  0m  work 5m
  5m  download B due 1d replaces A  drops the restart
 15m                                                   RESTARTS (warned 15m), clears A

The restart times differ.
  older        never restarts   misses a deadline
  replacement  restarts at 15m
