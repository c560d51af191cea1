#!/bin/sh
# Like timed.sh, this times the build that a caller would have. slow/marks.sh draws many more.
set -e
stet build test/timed/drawn.stet -o tmp/drawn
tmp/drawn 8
