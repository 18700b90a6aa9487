request p9 p9 1.8V 2.8V 3.3V
signal s0 run=low
signal s1 run=low
request p24 p24 1.8V 2.8V 3.3V
signal s0 run=low
signal s1 run=low
request p30 p30 1.8V 2.8V 3.3V
signal s0 run=low
signal s1 run=low
request p36 p36 1.8V 2.8V 3.3V
signal s0 run=low
signal s1 run=low
request p39 p39 1.8V 2.8V 3.3V
signal s0 run=low
signal s1 run=low
request p45 p45 1.8V 2.8V 3.3V
signal s0 run=low
signal s1 run=low
request p60 p60 1.8V 2.8V 3.3V
signal s0 run=low
signal s1 run=low
request p63 p63 1.8V 2.8V 3.3V
signal s0 run=low
signal s1 run=low
request p72 p72 1.8V 2.8V 3.3V
signal s0 run=low
signal s1 run=low
request p75 p75 1.8V 2.8V 3.3V
signal s0 run=low
signal s1 run=low
request p78 p78 1.8V 2.8V 3.3V
signal s0 run=low
signal s1 run=low
request p84 p84 1.8V 2.8V 3.3V
signal s0 run=low
signal s1 run=low
request p93 p93 1.8V 2.8V 3.3V
signal s0 run=low
signal s1 run=low
request p99 p99 1.8V 2.8V 3.3V
signal s0 run=low
signal s1 run=low
request p102 p102 1.8V 2.8V 3.3V
signal s0 run=low
signal s1 run=low
request p105 p105 1.8V 2.8V 3.3V
signal s0 run=low
signal s1 run=low
signal s2 run=low
signal s3 run=low
