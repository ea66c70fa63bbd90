# A player who keeps up with Drip for a while. Times are in milliseconds.
1540 right
3460 left
3600 left
4420 right
4900 left
7900 right
8040 right
8320 left
8740 right
8880 right
9160 left
10000 left
12160 right
12300 right
13600 left
13740 left
13900 left
14200 right
14340 right
14500 right
14800 left
14940 left
15100 right
15700 left
15840 left
16300 right
17020 left
17260 right
17740 right
18220 right
18700 left
18880 left
20000 end
