1:80 2:20 7:5

1:99 2:99 7:99
