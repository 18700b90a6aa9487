request console uart0 3.3V
  signal tx sleep=high
  signal rx run=on+up
request buzzer pwm0 3.3V
  signal out sleep=low
