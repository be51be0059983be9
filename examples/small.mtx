%%MatrixMarket matrix coordinate real general
% Each line after the sizes is a row, a column and a coefficient.
4 4 8
1 1 2
2 2 0.5
3 1 -1
3 2 1
3 3 4
4 2 -2
4 3 2
4 4 1
