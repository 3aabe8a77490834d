#!/bin/sh
# The answer past a leaf has to come within a tenth of a second, which only an optimized build can
# show. Close and faint surfaces take the longest.
set -eu

stet build bench/past_leaf.stet -o tmp/past_leaf
tmp/past_leaf 3000 close_leaf faint_leaves dim_leaves | awk '
  / at most / { kinds += 1; if ($(NF - 1) >= 100) { print "too slow: " $0; slow = 1 } }
  END { exit slow || kinds != 3 }
'
