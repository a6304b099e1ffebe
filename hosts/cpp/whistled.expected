Flight from 0.00 s to 1.30 s, 29 km/h (estimate)
  toss by left
Serve from 1.30 s to 2.30 s, 57 km/h, 0.61 m over the net
  serve by left
  heights 3.3 3.5 3.6 3.5 3.3 2.9 2.3 1.6 0.8
Flight from 2.30 s to 3.70 s, 33 km/h
  pass by right
Flight from 3.70 s to 4.38 s, 24 km/h
  set by right
Rally 1 is over. Touches: 3
  stopped by the whistle
