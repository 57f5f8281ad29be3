# Preston Blair's mouth shapes, for ARPAbet sounds without stress marks.
rest (rest): sil sp
MBP (closed): M B P
AI: AA AE AH AW AY IH
E: EH EY IY
O: AO OW OY
U: UH UW
FV: F V
L: L
WQ: W
etc: CH D DH ER G HH JH K N NG R S SH T TH Y Z ZH
