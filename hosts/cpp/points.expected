A serve that is hidden as it lands
  toss by left
  serve by left
  too close, with a margin of 0.17 m and a doubt of 0.35 m
  no winner, ending unknown
A serve into the net
  toss by left
  serve by left
  net
  out, with a margin of -0.95 m and a doubt of 0.10 m
  right wins by a serve error
A kill
  toss by left
  serve by left
  pass by right
  set by right
  attack by right
  in, with a margin of 2.54 m and a doubt of 0.10 m
  right wins by a kill
A block
  toss by left
  serve by left
  pass by right
  set by right
  block by left
  in, with a margin of 2.55 m and a doubt of 0.10 m
  left wins by a block
A block that goes out
  toss by left
  serve by left
  pass by right
  set by right
  block by left
  out, with a margin of -2.45 m and a doubt of 0.10 m
  right wins by a kill (estimate)
A free ball outside the antenna
  toss by left
  serve by left
  pass by right
  free ball by right
  in, with a margin of 1.55 m and a doubt of 0.10 m
  left wins by an error
A spike that is hidden
  toss by left
  serve by left
  pass by right
  unknown
  in, with a margin of 2.04 m and a doubt of 0.10 m
  right wins, ending unknown
