#!/bin/sh
# The time limits are for a caller's build. A script's own build is two or three times slower.
set -e
for name in urgent tight effort; do
  stet build test/timed/$name.stet -o tmp/$name
  tmp/$name
done
