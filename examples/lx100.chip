# The LX100, an invented chip with 48 shared pins.

bank PA 16 3.3V
bank PB 12 1.8V 3.3V
bank PC 12 1.8V 3.3V
bank PD  8 1.8V 2.8V 3.3V

route uart0 tx=PA0:3 rx=PA1:3
route uart0 tx=PB8:4 rx=PB9:4
route uart1 tx=PA4:3 rx=PA5:3 rts=PA6:3 cts=PA7:3
route uart1 tx=PC8:3 rx=PC9:3 rts=PC10:3 cts=PC11:3

route i2c0 scl=PA0:4 sda=PA1:4
route i2c0 scl=PD0:3 sda=PD1:3
route i2c1 scl=PB10:3 sda=PB11:3
route i2c1 scl=PD6:4 sda=PD7:4

route spi0 clk=PA2:4 mosi=PA3:4 miso=PA4:4 cs=PA5:4,PA8:4
route spi0 clk=PC0:4 mosi=PC1:4 miso=PC2:4 cs=PC3:4,PC6:4

route sd0 clk=PB0:3 cmd=PB1:3 d0=PB2:3 d1=PB3:3 d2=PB4:3 d3=PB5:3
route sd1 clk=PC0:3 cmd=PC1:3 d0=PC2:3 d1=PC3:3 d2=PC4:3 d3=PC5:3

route camera pclk=PD0:5 sync=PD1:5 d0=PD2:5 d1=PD3:5 d2=PD4:5 d3=PD5:5
route pwm0 out=PA8-11:5,PB6:5
