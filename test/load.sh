#!/bin/sh
# Tunes jobs of 5,000 seams, each within ten seconds, and checks that every byte of each report is
# what the plain improver gave.
set -eu
. "$(dirname "$0")/helpers.sh"

"$PROGRAM" sample 5000 > short.job

# Ribs on a plate, each with a fillet on both sides and an upright seam at one end. awk's own random
# numbers differ between systems.
awk '
  function below(limit) { state = state * 16807 % 2147483647; return state % limit }
  function seam(x1, y1, x2, y2, z2) {
    if (seams++ < 5000) print "seam", x1, y1, 0, x2, y2, z2
  }
  BEGIN {
    state = 1
    print "start 0 0 0"
    while (seams < 5000) {
      run = 100 + 10 * below(41)
      if (below(2)) { dx = run; dy = 0; sx = 0; sy = 10 } else { dx = 0; dy = run; sx = 10; sy = 0 }
      x = 10 * below((3000 - dx - sx) / 10 + 1)
      y = 10 * below((1500 - dy - sy) / 10 + 1)
      seam(x, y, x + dx, y + dy, 0)
      seam(x + sx, y + sy, x + sx + dx, y + sy + dy, 0)
      seam(x, y, x, y, 80)
    }
  }
' > ribs.job

# The same two, with a third of their seams one-way.
awk '$1 == "seam" && ++seams % 3 == 0 { $1 = "oneway" } 1' short.job > short-oneway.job
awk '$1 == "seam" && $7 == 80 { $1 = "oneway" } 1' ribs.job > ribs-oneway.job

# Tall uprights on a small plate. The air moves down from them all overlap, which is slow.
awk '
  function below(limit) { state = state * 16807 % 2147483647; return state % limit }
  BEGIN {
    state = 1
    print "start 0 0 0"
    while (seams++ < 5000) {
      x = below(1000); y = below(1000)
      if (seams % 3 == 0) { print "oneway", x, y, 0, x, y, 9000; continue }
      x2 = below(1000); y2 = below(1000)
      print "seam", x, y, 0, x2, y2, 0
    }
  }
' > crowded.job

expect_reports '3294346806 252032' short.job
expect_reports '1255896213 240500' ribs.job
expect_reports '1534341099 252112' short-oneway.job
expect_reports '36349284 236363' ribs-oneway.job
expect_reports '2231133790 224100' crowded.job
