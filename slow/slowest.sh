#!/bin/sh
# Tunes the slowest jobs of 5,000 seams that README.md names, and checks their reports. Each takes
# over ten seconds. Run it in an empty folder, with PROGRAM set to the built tool.
set -eu
. "$(dirname "$0")/../test/helpers.sh"
seconds_per_job=40

awk 'BEGIN {
  print "start 0 0 0"
  for (k = 0; k < 5000; k++) print (k < 3334 ? "seam" : "oneway"), -10*k, 300, 0, 25000 - 10*k, 0, 0
}' > slanted.job

awk 'BEGIN {
  print "start 0 0 0"
  for (k = 1; k <= 5000; k++) print "seam", 100*k + 200, 100*k + 200, 0, 100*k, 100*k, 0
}' > overlapping.job

expect_reports '2937589910 240623' slanted.job
expect_reports '147451993 278041' overlapping.job
