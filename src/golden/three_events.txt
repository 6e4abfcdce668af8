install KB1 due 5m; build 2h
  older        restarts at 5m (loses 5m)    LOSES WORK UNEXPECTEDLY, cuts the warning short
  replacement  restarts at 15m (loses 15m)  misses a deadline
  4 histories of this kind

install KB1 due 4h15m; build 2h; freeze 2h
  older        restarts at 15m (loses 15m)  LOSES WORK UNEXPECTEDLY, restarts in a freeze
  replacement  restarts at 2h
  2 histories of this kind

install KB1 due 1h15m; build 2h; freeze 2h
  older        restarts at 15m (loses 15m)  LOSES WORK UNEXPECTEDLY, restarts in a freeze
  replacement  restarts at 2h               misses a deadline
  2 histories of this kind

install KB1 due 5m; build 2h; freeze 2h
  older        restarts at 5m (loses 5m)  LOSES WORK UNEXPECTEDLY, cuts the warning short, restarts in a freeze
  replacement  restarts at 2h             misses a deadline
  2 histories of this kind

install KB1 due 5m
  older        restarts at 5m   cuts the warning short
  replacement  restarts at 15m  misses a deadline
  26 histories of this kind

install KB1 due 4h15m; sleep 15m
  older        restarts at 15m  cuts the warning short
  replacement  restarts at 30m
  13 histories of this kind

install KB1 due 1h15m; sleep 4h15m
  older        restarts at 4h15m  cuts the warning short, misses a deadline
  replacement  restarts at 4h30m  misses a deadline
  30 histories of this kind

install KB1 due 5m; freeze 2h
  older        restarts at 5m  cuts the warning short, restarts in a freeze
  replacement  restarts at 2h  misses a deadline
  5 histories of this kind

install KB1 due 4h15m; build 2h; sleep 15m
  older        restarts at 15m              cuts the warning short
  replacement  restarts at 30m (loses 15m)
  4 histories of this kind

install KB1 due 4h15m; build 2h; sleep 4h15m
  older        restarts at 4h15m              cuts the warning short
  replacement  restarts at 4h30m (loses 15m)  misses a deadline
  3 histories of this kind

install KB1 due 4h15m; freeze 2h; sleep 15m
  older        restarts at 15m  cuts the warning short, restarts in a freeze
  replacement  restarts at 2h
  1 history of this kind

install KB1 due 1h15m; build 2h; sleep 4h15m
  older        restarts at 4h15m              cuts the warning short, misses a deadline
  replacement  restarts at 4h30m (loses 15m)  misses a deadline
  6 histories of this kind

install KB1 due 5m; freeze 2h; sleep 15m
  older        restarts at 15m  cuts the warning short, restarts in a freeze, misses a deadline
  replacement  restarts at 2h   misses a deadline
  1 history of this kind

install KB1 due 4h15m; freeze 2h
  older        restarts at 15m  restarts in a freeze
  replacement  restarts at 2h
  3 histories of this kind

install KB1 due 1h15m; freeze 2h
  older        restarts at 15m  restarts in a freeze
  replacement  restarts at 2h   misses a deadline
  5 histories of this kind

install KB1 due 4h15m; freeze 2h; snooze
  older        restarts at 2h15m
  replacement  restarts at 2h
  1 history of this kind

Explored 330 histories of up to 3 events. The restart times differ in 108.
