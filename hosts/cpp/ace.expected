Flight from 0.00 s to 1.26 s, 29 km/h (estimate)
  toss by left
Serve from 1.26 s to 2.06 s, 100 km/h, 0.11 m over the net (estimate)
  serve by left
  heights 3.2 3.3 3.2 3.0 ~2.6 2.1 1.5 0.9 0.1
Landed at x = 7.01, y = 1.37
  in, with a margin of 2.04 m and a doubt of 0.10 m
Rally 1 is over. Touches: 1
  left wins by an ace
