#!/bin/sh
# The time limits are for a caller's build. A script's own build is two or three times slower.
set -e
stet build test/tight/main.stet -o tmp/tight
tmp/tight
