# The capacity and the rates are in grant units per frame.
capacity 100
terminal 1 assured 30 maximum 50 weight 1
terminal 2 assured 10 maximum 90 weight 3
terminal 7 assured 0 maximum 100 weight 1
