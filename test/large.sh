#!/bin/sh
# Runs the built improvers, with their real vector code and a real clock, on large jobs.
set -eu
. "$(dirname "$0")/helpers.sh"

"$PROGRAM" sample 2000 > job
"$PROGRAM" tune job > tuned
grep -q 'Both improvers returned this tour' tuned

# Checks the printed tour against the job, and works out both air distances again.
check_steps '
  $1 == "seam" {
    first[++seams] = $2 " " $3 " " $4
    second[seams] = $5 " " $6 " " $7
    before += gap(seams == 1 ? start : second[seams - 1], first[seams])
  }
  /^as given/ { printed_before = $3 }
  /^flat improver/ { printed_after = $3 }
  is_step {
    ends = $3 == "flipped" ? to " " from : from " " to
    if (ends != first[$2] " " second[$2]) fail("seam " $2 " has the wrong ends")
    if (welded[$2]++) fail("seam " $2 " is welded twice")
    after += air
    steps++
  }
  END {
    if (steps != 2000) fail("the tour has " steps " seams")
    if ((before - printed_before)^2 > 1e-6) fail("the distance before is " before)
    if ((after - printed_after)^2 > 1e-6) fail("the distance after is " after)
  }
' job tuned

"$PROGRAM" sample 4000 | "$PROGRAM" time > timed
cat timed
tail -n 1 timed | grep -q '^ *4000 .*x faster$'
grep -Eq '^ *1024 +[0-9]+( +[0-9]+\.[0-9]{3}){3}  [0-9.]+x faster ' timed
grep -Eq '^ *2048 +[0-9]+ +-( +[0-9]+\.[0-9]{3}){2}  - ' timed

# `time` compares all three improvers' tours on each row, which here is rearranged.
"$PROGRAM" sample 600 | awk '$1 == "seam" && ++seams % 3 == 0 { $1 = "oneway" } 1' > job
"$PROGRAM" time job > timed
moves=$("$PROGRAM" tune job | awk '/^flat improver/ { print $4 }')
tail -n 1 timed | grep -Eq "^ *600 +$moves( +[0-9]+\.[0-9]{3}){3} "
