# "Baby."
0.000  0.140  B
0.140  0.205  EY
0.205  0.330  B
0.330  0.500  IY
