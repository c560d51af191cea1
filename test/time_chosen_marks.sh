#!/bin/sh
# Times urgent rules that were chosen by hand, among a thousand edits and in a complete rewrite. It
# uses the build that a caller would have.
set -e
for name in urgent_blocks chosen_marks; do
  stet build test/timed/$name.stet -o tmp/$name
  tmp/$name
done
