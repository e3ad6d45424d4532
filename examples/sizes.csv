size,chest,wrist,upper_arm
S,86,18,30
M,96,19,33
L,106,20.5,36
