screen 60 30
pins 4
button swap
cell hand
cell ball

move swap |             | hand += 1, hand and= 1
move beat |             | ball roll 2
move beat | ball = hand | catch, stop
move beat |             | miss

art ball
  line 10  0 0
art cup
  line 3  -8 0  -5 6  5 6  8 0
shape ball0 ball 15 9 | ball = 0
shape ball1 ball 45 9 | ball = 1
shape hand0 cup 15 17 | hand = 0
shape hand1 cup 45 17 | hand = 1
