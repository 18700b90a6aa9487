bank PAA 12 1.8V 2.8V 3.3V
bank PAB 12 1.8V 2.8V 3.3V
bank PAC 12 1.8V 2.8V 3.3V
bank PAD 12 1.8V 2.8V 3.3V
bank PAE 12 1.8V 2.8V 3.3V
bank PAF 12 1.8V 2.8V 3.3V
bank PAG 12 1.8V 2.8V 3.3V
route p9 s0=PAC7:3 s1=PAC0:3
route p9 s0=PAF4:4 s1=PAF5:3
route p9 s0=PAE9:3 s1=PAE6:4
route p24 s0=PAA6:3 s1=PAA1:3
route p24 s0=PAB10:3 s1=PAB7:3
route p24 s0=PAE8:3 s1=PAE9:4
route p30 s0=PAE11:4 s1=PAE10:5
route p30 s0=PAF10:4 s1=PAF4:6
route p30 s0=PAC2:3 s1=PAC3:3
route p36 s0=PAB10:4 s1=PAB1:4
route p36 s0=PAC8:3 s1=PAC0:5
route p36 s0=PAA0:3 s1=PAA1:4
route p39 s0=PAE10:6 s1=PAE11:5
route p39 s0=PAF4:7 s1=PAF11:4
route p39 s0=PAE6:6 s1=PAE11:6
route p45 s0=PAA6:4 s1=PAA7:3
route p45 s0=PAF4:8 s1=PAF10:6
route p45 s0=PAB6:4 s1=PAB8:3
route p60 s0=PAB6:5 s1=PAB7:5
route p60 s0=PAG9:3 s1=PAG6:4
route p60 s0=PAG6:5 s1=PAG7:5
route p63 s0=PAB10:6 s1=PAB11:3
route p63 s0=PAG4:3 s1=PAG3:3
route p63 s0=PAB0:4 s1=PAB3:3
route p72 s0=PAD4:3 s1=PAD5:3
route p72 s0=PAC10:4 s1=PAC2:4
route p72 s0=PAG6:6 s1=PAG11:5
route p75 s0=PAB6:6 s1=PAB4:4
route p75 s0=PAG4:4 s1=PAG11:6
route p75 s0=PAB6:7 s1=PAB7:6
route p78 s0=PAA10:4 s1=PAA6:5
route p78 s0=PAC10:5 s1=PAC0:6
route p78 s0=PAG8:4 s1=PAG9:4
route p84 s0=PAC6:5 s1=PAC7:4
route p84 s0=PAG8:5 s1=PAG10:4
route p84 s0=PAC0:7 s1=PAC9:4
route p93 s0=PAB8:7 s1=PAB3:4
route p93 s0=PAC8:4 s1=PAC9:5
route p93 s0=PAG4:5 s1=PAG2:6
route p99 s0=PAA7:4 s1=PAA10:6
route p99 s0=PAC9:6 s1=PAC3:4
route p99 s0=PAG4:6 s1=PAG5:5
route p102 s0=PAG11:7 s1=PAG4:7
route p102 s0=PAB2:4 s1=PAB3:5
route p102 s0=PAE11:7 s1=PAE4:4
route p105 s0=PAD1:4 s1=PAD3:4 s2=PAD4:4 s3=PAD5:4
route p105 s0=PAA1:5 s1=PAA8:4 s2=PAA0:5 s3=PAA4:3
route p105 s0=PAB10:7 s1=PAB0:5 s2=PAB5:5 s3=PAB9:4
