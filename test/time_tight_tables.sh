#!/bin/sh
# Times changes to the catch-all of a large firewall that has few spare rows.
# The limits are for a caller's build. A script's own build is two or three times slower.
set -e
stet build test/timed/tight_tables.stet -o tmp/tight_tables
tmp/tight_tables
