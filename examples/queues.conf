# With --queues, a buffer is in units and a deadline is in frames.
capacity 100
terminal 1 assured 3 maximum 3 weight 1 buffer 12 deadline 2
terminal 2 assured 0 maximum 5 weight 1 deadline 0
