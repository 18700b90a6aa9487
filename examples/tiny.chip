bank PA 4 3.3V
bank PB 2 1.8V 3.3V
route uart0 tx=PA0:3 rx=PA1:3
route uart0 tx=PB0:4 rx=PB1:4
route pwm0 out=PA0:5
