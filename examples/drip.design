# Drip: four taps leak, and the plumber has one bucket.
screen 400 240
pins 18

lives 3
pace 24
seed 2027

button left
button right

cell hand 2   # the tap that the bucket is under, from 1 to 4
cell tap1     # one bit for each place that a drop can be, from the top
cell tap2
cell tap3
cell tap4
cell landed   # the tap whose drop came down on this beat, or 0
cell spilled  # the same, if it missed the bucket
cell next

move left  | hand > 1                              | hand -= 1
move right | hand < 4                              | hand += 1
move beat  |                                       | landed = 0, spilled = 0
move beat  |                                       | tap1 <<= 1, tap2 <<= 1, tap3 <<= 1, tap4 <<= 1
move beat  | tap1 has 5                            | landed = 1
move beat  | tap2 has 5                            | landed = 2
move beat  | tap3 has 5                            | landed = 3
move beat  | tap4 has 5                            | landed = 4
move beat  | landed = hand                         | catch
move beat  | landed = hand, ones in 0 5, pace > 10 | pace -= 3
move beat  | landed != hand, landed != 0           | spilled = landed, miss
move beat  |                                       | next roll 7
move beat  | next = 1                              | tap1 or= 1
move beat  | next = 2                              | tap2 or= 1
move beat  | next = 3                              | tap3 or= 1
move beat  | next = 4                              | tap4 or= 1

art drop
  line 11  0 2
  fill  0 -10  5 0  -5 0
  cut 2  2 3

art plumber
  line 17  -31 -62                          # head
  line 5  -23 -61                           # nose
  cut 3  -27 -63                            # eye
  cut 2  -42 -67  -20 -67
  fill  -40 -68  -38 -75  -26 -75  -23 -68  # cap
  line 3  -30 -69  -18 -69
  line 15  -33 -44  -35 -29                 # body
  line 6  -33 -27  -25 -15  -27 -4  -21 -3  # legs
  line 6  -37 -27  -40 -14  -47 -5  -42 -3
  line 5  -31 -47  -21 -38  -12 -43         # arms
  line 5  -37 -47  -48 -42  -47 -33
  fill  -12 -50  12 -50  9 -29  -9 -29      # bucket
  line 3  -13 -50  13 -50
  cut 1  -9 -45  12 -45

art plink
  line 2  -8 -56  -11 -62
  line 2  8 -56  11 -62
  line 2  13 -55  19 -58
  line 2  0 -56  0 -59

art puddle
  line 4  -12 -2  14 -2
  line 3  -5 -8  -9 -15
  line 3  1 -9  1 -19
  line 3  7 -8  12 -15

art cross
  line 4  -6 -6  6 6
  line 4  -6 6  6 -6

art pipe
  line 9  0 0  400 0
  line 4  30 -6  30 6
  line 4  200 -6  200 6
  line 4  370 -6  370 6

art tap
  fill  -5 0  5 0  5 12  -5 12
  line 3  -6 13  6 13
  line 3  0 0  0 -9
  line 3  -7 -10  7 -10

art floor
  fill  0 0  400 0  400 16  0 16
  cut 1  0 5  400 5

art cactus
  fill  -8 -14  8 -14  6 0  -6 0
  line 3  0 -14  0 -42
  line 4  0 -19  -7 -25  -10 -32
  line 4  0 -25  7 -31  9 -39

print red pipe 0 46
print red tap 75 46
print red tap 160 46
print red tap 240 46
print red tap 325 46
print green floor 0 226
print green cactus 200 226

# The bucket can still move under a tap whose drop it missed, so a plink also needs `spilled = 0`.
shape drop1a drop 75 73 | tap1 has 0
shape drop1b drop 75 93 | tap1 has 1
shape drop1c drop 75 113 | tap1 has 2
shape drop1d drop 75 133 | tap1 has 3
shape drop1e drop 75 153 | tap1 has 4
shape plumber1 plumber 75 225 | hand = 1
shape plink1 plink 75 225 | landed = 1, hand = 1, spilled = 0
shape puddle1 puddle 75 225 | spilled = 1

shape drop2a drop 160 73 | tap2 has 0
shape drop2b drop 160 93 | tap2 has 1
shape drop2c drop 160 113 | tap2 has 2
shape drop2d drop 160 133 | tap2 has 3
shape drop2e drop 160 153 | tap2 has 4
shape plumber2 plumber 160 225 | hand = 2
shape plink2 plink 160 225 | landed = 2, hand = 2, spilled = 0
shape puddle2 puddle 160 225 | spilled = 2

shape drop3a drop 240 73 | tap3 has 0
shape drop3b drop 240 93 | tap3 has 1
shape drop3c drop 240 113 | tap3 has 2
shape drop3d drop 240 133 | tap3 has 3
shape drop3e drop 240 153 | tap3 has 4
shape plumber3 plumber 240 225 flip | hand = 3
shape plink3 plink 240 225 flip | landed = 3, hand = 3, spilled = 0
shape puddle3 puddle 240 225 flip | spilled = 3

shape drop4a drop 325 73 | tap4 has 0
shape drop4b drop 325 93 | tap4 has 1
shape drop4c drop 325 113 | tap4 has 2
shape drop4d drop 325 133 | tap4 has 3
shape drop4e drop 325 153 | tap4 has 4
shape plumber4 plumber 325 225 flip | hand = 4
shape plink4 plink 325 225 flip | landed = 4, hand = 4, spilled = 0
shape puddle4 puddle 325 225 flip | spilled = 4

shape miss1 cross 20 18 | lives < 3
shape miss2 cross 42 18 | lives < 2
shape miss3 cross 64 18 | lives < 1

digit hundreds hundreds 336 6 24 | hundreds > 0
digit tens tens 356 6 24
digit ones ones 376 6 24
