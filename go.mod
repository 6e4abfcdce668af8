module restarts

go 1.23
