#!/bin/sh
# Tunes two jobs of 5,000 seams, and checks that every byte of each report is what the plain
# improver gave. With KEEP set to a folder, it leaves the jobs there, to be timed.
set -eu

"$PROGRAM" sample 5000 > short.job

# Ribs on a plate, each with a fillet on both sides and an upright seam at one end. awk's own random
# numbers differ between systems.
awk '
  function below(limit) { state = state * 16807 % 2147483647; return state % limit }
  function seam(x1, y1, x2, y2, z2) {
    if (seams++ < 5000) print "seam", x1, y1, 0, x2, y2, z2
  }
  BEGIN {
    state = 1
    print "start 0 0 0"
    while (seams < 5000) {
      run = 100 + 10 * below(41)
      if (below(2)) { dx = run; dy = 0; sx = 0; sy = 10 } else { dx = 0; dy = run; sx = 10; sy = 0 }
      x = 10 * below((3000 - dx - sx) / 10 + 1)
      y = 10 * below((1500 - dy - sy) / 10 + 1)
      seam(x, y, x + dx, y + dy, 0)
      seam(x + sx, y + sy, x + sx + dx, y + sy + dy, 0)
      seam(x, y, x, y, 80)
    }
  }
' > ribs.job

if [ -n "${KEEP:-}" ]; then cp short.job ribs.job "$KEEP"; fi

expect_report() {
  "$PROGRAM" tune "$1" > tuned
  sum=$(cksum < tuned)
  [ "$sum" = "$2" ] || { echo "$1: the report's checksum is $sum"; head -n 6 tuned; exit 1; }
}

expect_report short.job '3294346806 252032'
expect_report ribs.job '1255896213 240500'
