#!/bin/sh
# Like timed.sh, this times the build that a caller would have.
set -e
stet build test/timed/marked.stet -o tmp/marked
tmp/marked
