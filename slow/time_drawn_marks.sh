#!/bin/sh
# Times many more marks than test/time_drawn_marks.sh does. Run it from the project's folder.
set -e
stet build test/timed/drawn_marks.stet -o tmp/drawn_slow
tmp/drawn_slow 150
