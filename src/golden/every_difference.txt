install KB1 due 5m
  older        restarts at 5m   cuts the warning short
  replacement  restarts at 15m  misses a deadline

install KB1 due 4h15m; sleep 15m
  older        restarts at 15m  cuts the warning short
  replacement  restarts at 30m

install KB1 due 4h15m; sleep 4h15m
  older        restarts at 4h15m  cuts the warning short
  replacement  restarts at 4h30m  misses a deadline

install KB1 due 4h15m; freeze 2h
  older        restarts at 15m  restarts in a freeze
  replacement  restarts at 2h

install KB1 due 1h15m; sleep 15m
  older        restarts at 15m  cuts the warning short
  replacement  restarts at 30m

install KB1 due 1h15m; sleep 4h15m
  older        restarts at 4h15m  cuts the warning short, misses a deadline
  replacement  restarts at 4h30m  misses a deadline

install KB1 due 1h15m; freeze 2h
  older        restarts at 15m  restarts in a freeze
  replacement  restarts at 2h   misses a deadline

install KB1 due 5m; build 2h
  older        restarts at 5m (loses 5m)    LOSES WORK UNEXPECTEDLY, cuts the warning short
  replacement  restarts at 15m (loses 15m)  misses a deadline

install KB1 due 5m; sleep 15m
  older        restarts at 15m  cuts the warning short, misses a deadline
  replacement  restarts at 30m  misses a deadline

install KB1 due 5m; sleep 4h15m
  older        restarts at 4h15m  cuts the warning short, misses a deadline
  replacement  restarts at 4h30m  misses a deadline

install KB1 due 5m; snooze
  older        restarts at 5m   cuts the warning short
  replacement  restarts at 15m  misses a deadline

install KB1 due 5m; freeze 2h
  older        restarts at 5m  cuts the warning short, restarts in a freeze
  replacement  restarts at 2h  misses a deadline

Explored 42 histories of up to 2 events. The restart times differ in 12.
