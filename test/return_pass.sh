#!/bin/sh
# Checks the built tool's return pass on jobs of 5,000 seams, from the job and the printed steps.
set -eu

expect_pass() {
  "$PROGRAM" tune "$1" > tuned
  "$PROGRAM" tune --return-pass "$1" > both
  head -n "$(wc -l < tuned)" both | cmp - tuned

  awk '
    function fail(why) { print why; failed = 1; exit 1 }
    function gap(a, b,  p, q) {
      split(a, p); split(b, q)
      return sqrt((p[1] - q[1])^2 + (p[2] - q[2])^2 + (p[3] - q[3])^2)
    }
    $1 == "seam" || $1 == "oneway" { is_one_way[++seams] = $1 == "oneway" }
    /^The return pass/ { is_returning = 1; printed = $NF; sub(/\.$/, "", printed) }
    $1 ~ /^[0-9]+$/ {
      from = $(NF - 5) " " $(NF - 4) " " $(NF - 3)
      to = $(NF - 2) " " $(NF - 1) " " $NF
      if (is_returning) {
        if ($2 != order[seams - steps++]) fail("step " $1 " has the wrong seam")
        if (welded[$2]++) fail("seam " $2 " is welded twice")
        ends = is_one_way[$2] ? from " " to : to " " from
        if (ends != first_run[$2]) fail("seam " $2 " has the wrong ends")
        traveled += gap(torch, from)
      } else {
        order[$1] = $2
        first_run[$2] = from " " to
      }
      torch = to
    }
    END {
      if (failed) exit 1
      if (steps != 5000) fail("the return pass has " steps " seams")
      if ((traveled - printed)^2 > 1e-6) fail("the distance is " traveled ", and not " printed)
    }
  ' "$1" both
}

"$PROGRAM" sample 5000 > job
expect_pass job

awk '$1 == "seam" && ++seams % 3 == 0 { $1 = "oneway" } 1' job > oneway.job
expect_pass oneway.job
