#!/bin/sh
# Times many more marks than test/drawn.sh does. Run it from the project's folder.
set -e
stet build test/timed/drawn.stet -o tmp/drawn_slow
tmp/drawn_slow 150
