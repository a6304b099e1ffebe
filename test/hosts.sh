#!/bin/sh
# Builds the library, and runs the C++ caller and its tests. It runs in the package's folder.
set -eu

stet build --lib c volley.stet -o dist/c
for name in volley_rt volley_try; do cc -O2 -c "dist/c/$name.c" -o "dist/$name.o"; done
for name in captions splitter_test; do
  c++ -std=c++17 -O2 -Wall -Wextra -Werror -isystem dist/c "hosts/cpp/$name.cpp" \
    dist/volley_rt.o dist/volley_try.o dist/c/libvolley.a -pthread -o "dist/$name"
done

dist/splitter_test
dist/captions < hosts/cpp/ace.txt | diff hosts/cpp/ace.expected -

# A line that's cut short is an error, and not a frame.
if echo '0 1.0 2.0' | dist/captions 2> dist/error.txt; then exit 1; fi
grep -qx 'line 1: expected x, y and z' dist/error.txt
