# Every second frame keeps 40 units back for new terminals.
capacity 100
ranging 40 every 2
terminal 1 assured 30 maximum 50 weight 1
terminal 2 assured 10 maximum 90 weight 3
