# A player who keeps up with Drip for a while. Times are in milliseconds.
1440 left
3360 right
3500 right
3680 right
6260 left
6400 left
7240 left
8120 right
8960 right
9820 left
10220 right
10380 right
12040 left
12200 left
13140 right
14040 left
14220 left
16120 right
16280 right
17260 left
18240 right
18720 left
21000 end
