#!/bin/sh
# Times urgent rules that are drawn at random, in a complete rewrite. It uses the build that a
# caller would have. slow/time_drawn_marks.sh draws many more.
set -e
stet build test/timed/drawn_marks.stet -o tmp/drawn_marks
tmp/drawn_marks 8
