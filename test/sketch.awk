# Turns waypoints, each a line of "seconds x y z", into frames for the caller. The ball moves under
# gravity alone between them, and isn't seen from `hide_from` to `hide_to`.
{ t[NR] = $1; x[NR] = $2; y[NR] = $3; z[NR] = $4 }

END {
  for (us = 0; us < 12000000; us += 16667) {
    now = us / 1e6
    printf "%d", us
    for (i = 1; i < NR; i++) {
      if (now < t[i] || now >= t[i + 1] || (hide_from < now && now < hide_to)) continue
      done = (now - t[i]) / (t[i + 1] - t[i])
      printf " %f %f", x[i] + (x[i + 1] - x[i]) * done, y[i] + (y[i + 1] - y[i]) * done
      printf " %f", z[i] + (z[i + 1] - z[i]) * done + 4.905 * (now - t[i]) * (t[i + 1] - now)
    }
    print ""
  }
}
