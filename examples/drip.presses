# A player who keeps up with Drip for a while. Times are in milliseconds.
1540 right
1680 right
3460 left
3600 left
4420 right
4900 left
7060 right
7200 right
8320 left
8740 right
10000 left
10420 left
10560 left
10780 right
10920 right
12220 left
12360 left
12940 right
13080 right
14020 left
15220 left
15820 right
16420 right
17320 left
17560 right
18040 right
18520 left
18760 left
19480 right
19720 right
19960 left
22000 end
