series,game,winner
east,1,Hawks
east,2,Hawks
west,1,Bears
west,2,Bears
east,3,Hawks
west,3,Wolves
