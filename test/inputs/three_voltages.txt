These 16 requests conflict. Any 15 of them would fit.

p9 (p9, line 1) needs one of these:
  1.8V s0=PAC7 s1=PAC0
  2.8V s0=PAC7 s1=PAC0
  3.3V s0=PAC7 s1=PAC0
  1.8V s0=PAF4 s1=PAF5
  2.8V s0=PAF4 s1=PAF5
  3.3V s0=PAF4 s1=PAF5
  1.8V s0=PAE9 s1=PAE6
  2.8V s0=PAE9 s1=PAE6
  3.3V s0=PAE9 s1=PAE6

p24 (p24, line 4) needs one of these:
  1.8V s0=PAA6 s1=PAA1
  2.8V s0=PAA6 s1=PAA1
  3.3V s0=PAA6 s1=PAA1
  1.8V s0=PAB10 s1=PAB7
  2.8V s0=PAB10 s1=PAB7
  3.3V s0=PAB10 s1=PAB7
  1.8V s0=PAE8 s1=PAE9
  2.8V s0=PAE8 s1=PAE9
  3.3V s0=PAE8 s1=PAE9

p30 (p30, line 7) needs one of these:
  1.8V s0=PAE11 s1=PAE10
  2.8V s0=PAE11 s1=PAE10
  3.3V s0=PAE11 s1=PAE10
  1.8V s0=PAF10 s1=PAF4
  2.8V s0=PAF10 s1=PAF4
  3.3V s0=PAF10 s1=PAF4
  1.8V s0=PAC2 s1=PAC3
  2.8V s0=PAC2 s1=PAC3
  3.3V s0=PAC2 s1=PAC3

p36 (p36, line 10) needs one of these:
  1.8V s0=PAB10 s1=PAB1
  2.8V s0=PAB10 s1=PAB1
  3.3V s0=PAB10 s1=PAB1
  1.8V s0=PAC8 s1=PAC0
  2.8V s0=PAC8 s1=PAC0
  3.3V s0=PAC8 s1=PAC0
  1.8V s0=PAA0 s1=PAA1
  2.8V s0=PAA0 s1=PAA1
  3.3V s0=PAA0 s1=PAA1

p39 (p39, line 13) needs one of these:
  1.8V s0=PAE10 s1=PAE11
  2.8V s0=PAE10 s1=PAE11
  3.3V s0=PAE10 s1=PAE11
  1.8V s0=PAF4 s1=PAF11
  2.8V s0=PAF4 s1=PAF11
  3.3V s0=PAF4 s1=PAF11
  1.8V s0=PAE6 s1=PAE11
  2.8V s0=PAE6 s1=PAE11
  3.3V s0=PAE6 s1=PAE11

p45 (p45, line 16) needs one of these:
  1.8V s0=PAA6 s1=PAA7
  2.8V s0=PAA6 s1=PAA7
  3.3V s0=PAA6 s1=PAA7
  1.8V s0=PAF4 s1=PAF10
  2.8V s0=PAF4 s1=PAF10
  3.3V s0=PAF4 s1=PAF10
  1.8V s0=PAB6 s1=PAB8
  2.8V s0=PAB6 s1=PAB8
  3.3V s0=PAB6 s1=PAB8

p60 (p60, line 19) needs one of these:
  1.8V s0=PAB6 s1=PAB7
  2.8V s0=PAB6 s1=PAB7
  3.3V s0=PAB6 s1=PAB7
  1.8V s0=PAG9 s1=PAG6
  2.8V s0=PAG9 s1=PAG6
  3.3V s0=PAG9 s1=PAG6
  1.8V s0=PAG6 s1=PAG7
  2.8V s0=PAG6 s1=PAG7
  3.3V s0=PAG6 s1=PAG7

p63 (p63, line 22) needs one of these:
  1.8V s0=PAB10 s1=PAB11
  2.8V s0=PAB10 s1=PAB11
  3.3V s0=PAB10 s1=PAB11
  1.8V s0=PAG4 s1=PAG3
  2.8V s0=PAG4 s1=PAG3
  3.3V s0=PAG4 s1=PAG3
  1.8V s0=PAB0 s1=PAB3
  2.8V s0=PAB0 s1=PAB3
  3.3V s0=PAB0 s1=PAB3

p72 (p72, line 25) needs one of these:
  1.8V s0=PAD4 s1=PAD5
  2.8V s0=PAD4 s1=PAD5
  3.3V s0=PAD4 s1=PAD5
  1.8V s0=PAC10 s1=PAC2
  2.8V s0=PAC10 s1=PAC2
  3.3V s0=PAC10 s1=PAC2
  1.8V s0=PAG6 s1=PAG11
  2.8V s0=PAG6 s1=PAG11
  3.3V s0=PAG6 s1=PAG11

p75 (p75, line 28) needs one of these:
  1.8V s0=PAB6 s1=PAB4
  2.8V s0=PAB6 s1=PAB4
  3.3V s0=PAB6 s1=PAB4
  1.8V s0=PAG4 s1=PAG11
  2.8V s0=PAG4 s1=PAG11
  3.3V s0=PAG4 s1=PAG11
  1.8V s0=PAB6 s1=PAB7
  2.8V s0=PAB6 s1=PAB7
  3.3V s0=PAB6 s1=PAB7

p78 (p78, line 31) needs one of these:
  1.8V s0=PAA10 s1=PAA6
  2.8V s0=PAA10 s1=PAA6
  3.3V s0=PAA10 s1=PAA6
  1.8V s0=PAC10 s1=PAC0
  2.8V s0=PAC10 s1=PAC0
  3.3V s0=PAC10 s1=PAC0
  1.8V s0=PAG8 s1=PAG9
  2.8V s0=PAG8 s1=PAG9
  3.3V s0=PAG8 s1=PAG9

p84 (p84, line 34) needs one of these:
  1.8V s0=PAC6 s1=PAC7
  2.8V s0=PAC6 s1=PAC7
  3.3V s0=PAC6 s1=PAC7
  1.8V s0=PAG8 s1=PAG10
  2.8V s0=PAG8 s1=PAG10
  3.3V s0=PAG8 s1=PAG10
  1.8V s0=PAC0 s1=PAC9
  2.8V s0=PAC0 s1=PAC9
  3.3V s0=PAC0 s1=PAC9

p93 (p93, line 37) needs one of these:
  1.8V s0=PAB8 s1=PAB3
  2.8V s0=PAB8 s1=PAB3
  3.3V s0=PAB8 s1=PAB3
  1.8V s0=PAC8 s1=PAC9
  2.8V s0=PAC8 s1=PAC9
  3.3V s0=PAC8 s1=PAC9
  1.8V s0=PAG4 s1=PAG2
  2.8V s0=PAG4 s1=PAG2
  3.3V s0=PAG4 s1=PAG2

p99 (p99, line 40) needs one of these:
  1.8V s0=PAA7 s1=PAA10
  2.8V s0=PAA7 s1=PAA10
  3.3V s0=PAA7 s1=PAA10
  1.8V s0=PAC9 s1=PAC3
  2.8V s0=PAC9 s1=PAC3
  3.3V s0=PAC9 s1=PAC3
  1.8V s0=PAG4 s1=PAG5
  2.8V s0=PAG4 s1=PAG5
  3.3V s0=PAG4 s1=PAG5

p102 (p102, line 43) needs one of these:
  1.8V s0=PAG11 s1=PAG4
  2.8V s0=PAG11 s1=PAG4
  3.3V s0=PAG11 s1=PAG4
  1.8V s0=PAB2 s1=PAB3
  2.8V s0=PAB2 s1=PAB3
  3.3V s0=PAB2 s1=PAB3
  1.8V s0=PAE11 s1=PAE4
  2.8V s0=PAE11 s1=PAE4
  3.3V s0=PAE11 s1=PAE4

p105 (p105, line 46) needs one of these:
  1.8V s0=PAD1 s1=PAD3 s2=PAD4 s3=PAD5
  2.8V s0=PAD1 s1=PAD3 s2=PAD4 s3=PAD5
  3.3V s0=PAD1 s1=PAD3 s2=PAD4 s3=PAD5
  1.8V s0=PAA1 s1=PAA8 s2=PAA0 s3=PAA4
  2.8V s0=PAA1 s1=PAA8 s2=PAA0 s3=PAA4
  3.3V s0=PAA1 s1=PAA8 s2=PAA0 s3=PAA4
  1.8V s0=PAB10 s1=PAB0 s2=PAB5 s3=PAB9
  2.8V s0=PAB10 s1=PAB0 s2=PAB5 s3=PAB9
  3.3V s0=PAB10 s1=PAB0 s2=PAB5 s3=PAB9
