# "Maybe not."
0.10  0.18  M
0.18  0.32  EY
0.32  0.34  B
0.34  0.44  IY
0.44  0.49  N
0.49  0.63  AA
0.63  0.66  T
