# Revision B of sensor.board. It gains a modem, whose connector is beside bank PA.

request console uart0 3.3V
  signal tx sleep=high
  signal rx run=on+up

request thermometer i2c0 1.8V
  signal scl run=on+up
  signal sda run=on+up

request flash spi0 1.8V 3.3V
  signal clk  sleep=low
  signal mosi sleep=low
  signal miso sleep=input+down
  signal cs   sleep=high

request panel gpio 3.3V
  signal led    run=high sleep=low
  signal button run=input+up pins=PA12-15

request modem uart1 3.3V
  signal tx sleep=high pins=PA
  signal rx run=on+up  pins=PA
