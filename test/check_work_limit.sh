#!/bin/sh
# Checks that the limit on hurrying a rule isn't too low, and that more effort raises it. It uses
# the build that a caller would have.
set -e
stet build test/timed/work_limit.stet -o tmp/work_limit
tmp/work_limit
