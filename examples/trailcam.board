# A trail camera, which sleeps until something moves. Its camera has PD to itself.

request motion gpio 3.3V
  signal alarm run=input+down pins=PA

request eye camera 2.8V
  signal pclk sleep=off
  signal sync sleep=off
  signal d0   sleep=off
  signal d1   sleep=off

request lamp gpio 2.8V 3.3V
  signal enable run=low sleep=off pins=PD
