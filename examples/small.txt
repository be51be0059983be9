2 1 3 0
4 1 4 2
