#!/bin/sh
# Builds the library, and runs the C++ caller and its tests. It runs in the package's folder.
set -eu

stet build --lib c volley.stet -o dist/c
for name in volley_rt volley_try; do cc -O2 -c "dist/c/$name.c" -o "dist/$name.o"; done
for name in captions splitter_test; do
  c++ -std=c++17 -O2 -Wall -Wextra -Werror -isystem dist/c "hosts/cpp/$name.cpp" \
    dist/volley_rt.o dist/volley_try.o dist/c/libvolley.a -pthread -o "dist/$name"
done

dist/splitter_test
dist/captions < hosts/cpp/ace.txt | diff hosts/cpp/ace.expected -

# A line that's cut short is an error, and not a frame.
if echo '0 1.0 2.0' | dist/captions 2> dist/error.txt; then exit 1; fi
grep -qx 'line 1: expected x, y and z' dist/error.txt

# Prints what the caller says of a point's flights, its landing and its result. The arguments are a
# title, the seconds between which the ball is hidden, and the waypoints after the serve's hit.
call_point() {
  echo "$1"
  printf '0 -10.6 0 1.5, 1.3 -8.5 0 3.3, %s\n' "$4" | tr ',' '\n' \
    | awk -v hide_from="$2" -v hide_to="$3" -f test/sketch.awk | dist/captions | grep '^  ' | grep -v heights
}

pass='2.3 7 2 0.8'
spike="$pass, 3.7 1.2 0.5 2.6, 4.8 0.9 3.5 3.25"
{
  call_point 'A serve that is hidden as it lands' 2.24 3 '2.3 8.88 2 0.105'
  call_point 'A serve into the net' 0 0 '1.9 -0.1 4 2.1, 2.5 -1 5.5 0.105'
  call_point 'A kill' 0 0 "$spike, 5.25 -6 -2 0.105"
  call_point 'A block' 0 0 "$spike, 4.84 0.1 3.3 2.9, 5.34 3 2 0.105"
  call_point 'A block that goes out' 0 0 "$spike, 4.84 0.1 3.3 2.9, 5.74 2 7 0.105"
  call_point 'A free ball outside the antenna' 0 0 "$pass, 3.9 4 8 1, 5.7 -6 3 0.105"
  call_point 'A spike that is hidden' 3.6 4.9 "$spike, 5.35 -7 -2 0.105"
} | diff hosts/cpp/points.expected -

# Prints what the caller says of the kill, with a line put in after the frame at 4,400,088 µs.
whistle_kill() {
  printf '0 -10.6 0 1.5, 1.3 -8.5 0 3.3, %s, 5.25 -6 -2 0.105\n' "$spike" | tr ',' '\n' \
    | awk -f test/sketch.awk | awk -v line="$1" '{ print } $1 == 4400088 { print line }' | dist/captions
}

whistle_kill 'whistle 4400000' | diff hosts/cpp/whistled.expected -

# A whistle that's refused is mentioned, and changes nothing.
whistle_kill '' > dist/unwhistled.txt
whistle_kill 'whistle 3300000' > dist/refused.txt 2> dist/error.txt
diff dist/unwhistled.txt dist/refused.txt
grep -qx "line 266: a whistle can't be over 1 s before the latest frame" dist/error.txt

# A whistle that's told after the result has been shown is answered at once, and nothing else changes.
# The arguments are the whistle's time, and that of the frame after which it's told.
bounced_kill() {
  printf '0 -10.6 0 1.5, 1.3 -8.5 0 3.3, %s, 5.25 -6 -2 0.105, 6.25 -16 -8 0.105\n' "$spike" | tr ',' '\n' \
    | awk -f test/sketch.awk | awk -v time="$1" -v told="$2" '{ print } $1 == told { print "whistle", time }' \
    | dist/captions
}

bounced_kill 0 never > dist/bounced.txt
tail -n 1 dist/bounced.txt | grep -qx '  right wins by a kill'
bounced_kill 5100000 5500110 > dist/late.txt
echo "Rally 1 was stopped by the whistle. Its result doesn't stand." | cat dist/bounced.txt - | diff - dist/late.txt
bounced_kill 5300000 5500110 | diff dist/bounced.txt -
bounced_kill 5100000 5200104 | tail -n 1 | grep -qx '  stopped by the whistle'

for line in 'whistle' 'whistle 4.4'; do
  if echo "$line" | dist/captions 2> dist/error.txt; then exit 1; fi
  grep -qx 'line 1: expected a time, and nothing after it' dist/error.txt
done
