#!/bin/sh
# Builds the library, and runs the C++ caller and its tests. It runs in the package's folder.
set -eu

stet build --lib c volley.stet -o dist/c
for name in volley_rt volley_try; do cc -O2 -c "dist/c/$name.c" -o "dist/$name.o"; done
for name in captions splitter_test; do
  c++ -std=c++17 -O2 -Wall -Wextra -Werror -isystem dist/c "hosts/cpp/$name.cpp" \
    dist/volley_rt.o dist/volley_try.o dist/c/libvolley.a -pthread -o "dist/$name"
done

dist/splitter_test
dist/captions < hosts/cpp/ace.txt | diff hosts/cpp/ace.expected -

# A line that's cut short is an error, and not a frame.
if echo '0 1.0 2.0' | dist/captions 2> dist/error.txt; then exit 1; fi
grep -qx 'line 1: expected x, y and z' dist/error.txt

# Prints a point's frames. The arguments are the waypoints after the serve's hit, and then the
# seconds between which the ball is hidden, if it is.
frames() {
  echo "0 -10.6 0 1.5, 1.3 -8.5 0 3.3, $1" | tr ',' '\n' \
    | awk -v hide_from="${2:-0}" -v hide_to="${3:-0}" -f test/sketch.awk
}

pass='2.3 7 2 0.8'
spike="$pass, 3.7 1.2 0.5 2.6, 4.8 0.9 3.5 3.25"
kill="$spike, 5.25 -6 -2 0.105"
bounced_kill="$kill, 6.25 -16 -8 0.105"

# Prints a title, and what the caller says of a point's flights, its landing and its result. The
# other arguments are those of `frames`.
call_point() {
  echo "$1"
  shift
  frames "$@" | dist/captions | grep '^  ' | grep -v heights
}

{
  call_point 'A serve that is hidden as it lands' '2.3 8.88 2 0.105' 2.24 3
  call_point 'A serve into the net' '1.9 -0.1 4 2.1, 2.5 -1 5.5 0.105'
  call_point 'A kill' "$kill"
  call_point 'A block' "$spike, 4.84 0.1 3.3 2.9, 5.34 3 2 0.105"
  call_point 'A block that goes out' "$spike, 4.84 0.1 3.3 2.9, 5.74 2 7 0.105"
  call_point 'A free ball outside the antenna' "$pass, 3.9 4 8 1, 5.7 -6 3 0.105"
  call_point 'A spike that is hidden' "$spike, 5.35 -7 -2 0.105" 3.6 4.9
} | diff hosts/cpp/points.expected -

# Prints what the caller says of a whistled point. The arguments are its waypoints, the whistle's
# time, and that of the frame after which it's told.
whistled() {
  frames "$1" | awk -v time="$2" -v told="$3" '{ print } $1 == told { print "whistle", time }' | dist/captions
}

whistled "$kill" 4400000 4400088 | diff hosts/cpp/whistled.expected -

# A whistle that's refused is mentioned, and changes nothing.
frames "$kill" | dist/captions > dist/unwhistled.txt
whistled "$kill" 3300000 4400088 > dist/refused.txt 2> dist/error.txt
diff dist/unwhistled.txt dist/refused.txt
grep -qx "line 266: a whistle can't be over 1 s before the latest frame" dist/error.txt

# A whistle that's told after the result has been shown is answered at once, and nothing else changes.
frames "$bounced_kill" | dist/captions > dist/bounced.txt
tail -n 1 dist/bounced.txt | grep -qx '  right wins by a kill'
whistled "$bounced_kill" 5100000 5500110 > dist/late.txt
echo "Rally 1 was stopped by the whistle. Its result doesn't stand." | cat dist/bounced.txt - | diff - dist/late.txt
whistled "$bounced_kill" 5300000 5500110 | diff dist/bounced.txt -
whistled "$bounced_kill" 5100000 5200104 | tail -n 1 | grep -qx '  stopped by the whistle'

# A blank line among the frames is skipped.
frames "$kill" | awk '{ print } $1 == 4400088 { print "" }' | dist/captions | diff dist/unwhistled.txt -

for line in 'whistle' 'whistle 4.4'; do
  if echo "$line" | dist/captions 2> dist/error.txt; then exit 1; fi
  grep -qx 'line 1: expected a time, and nothing after it' dist/error.txt
done
