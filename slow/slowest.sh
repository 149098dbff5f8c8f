#!/bin/sh
# Tunes the slowest jobs of 5,000 seams that README.md names, and checks their reports. Each takes
# over ten seconds. Run it in an empty folder, with PROGRAM set to the built tool.
set -eu

awk 'BEGIN {
  print "start 0 0 0"
  for (k = 0; k < 5000; k++) print (k < 3334 ? "seam" : "oneway"), -10*k, 300, 0, 25000 - 10*k, 0, 0
}' > slanted.job

awk 'BEGIN {
  print "start 0 0 0"
  for (k = 1; k <= 5000; k++) print "seam", 100*k + 200, 100*k + 200, 0, 100*k, 100*k, 0
}' > overlapping.job

expect_report() {
  timeout 40 "$PROGRAM" tune "$1" > tuned || { echo "$1: tune ended with $?"; exit 1; }
  sum=$(cksum < tuned)
  [ "$sum" = "$2" ] || { echo "$1: the report's checksum is $sum"; head -n 6 tuned; exit 1; }
}

expect_report slanted.job '2937589910 240623'
expect_report overlapping.job '147451993 278041'
