# A video doorbell that doesn't fit: pinfit names the requests that conflict.

request card sd0 1.8V
  signal clk
  signal cmd run=on+up
  signal d0  run=on+up

request console uart0 3.3V
  signal tx
  signal rx run=on+up

request chime pwm0 3.3V
  signal out sleep=low

request codec i2c0 3.3V
  signal scl
  signal sda

request button gpio 3.3V
  signal press run=input+up

request eye camera 2.8V
  signal pclk
  signal sync
  signal d0
