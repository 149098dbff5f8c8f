#!/bin/sh
# Checks the built tool's return pass on jobs of 5,000 seams, from the job and the printed steps.
set -eu
. "$(dirname "$0")/helpers.sh"

expect_pass() {
  "$PROGRAM" tune "$1" > tuned
  "$PROGRAM" tune --return-pass "$1" > both
  head -n "$(wc -l < tuned)" both | cmp - tuned

  check_steps '
    $1 == "seam" || $1 == "oneway" { is_one_way[++seams] = $1 == "oneway" }
    /^The return pass/ { is_returning = 1; printed = $NF; sub(/\.$/, "", printed) }
    is_step && !is_returning {
      order[$1] = $2
      first_run[$2] = from " " to
    }
    is_step && is_returning {
      if ($2 != order[seams - steps++]) fail("step " $1 " has the wrong seam")
      if (welded[$2]++) fail("seam " $2 " is welded twice")
      ends = is_one_way[$2] ? from " " to : to " " from
      if (ends != first_run[$2]) fail("seam " $2 " has the wrong ends")
      traveled += air
    }
    END {
      if (steps != 5000) fail("the return pass has " steps " seams")
      if ((traveled - printed)^2 > 1e-6) fail("the distance is " traveled ", and not " printed)
    }
  ' "$1" both
}

"$PROGRAM" sample 5000 > job
expect_pass job

awk '$1 == "seam" && ++seams % 3 == 0 { $1 = "oneway" } 1' job > oneway.job
expect_pass oneway.job
