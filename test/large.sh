#!/bin/sh
# Runs the built improvers, with their real vector code and a real clock, on large jobs.
set -eu

"$PROGRAM" sample 2000 > job
"$PROGRAM" tune job > tuned
grep -q 'Both improvers returned this tour' tuned

# Checks the printed tour against the job, and works out both air distances again.
awk '
  function fail(why) { print why; failed = 1; exit 1 }
  function gap(a, b,  p, q) {
    split(a, p); split(b, q)
    return sqrt((p[1] - q[1])^2 + (p[2] - q[2])^2 + (p[3] - q[3])^2)
  }
  $1 == "start" { given_torch = torch = $2 " " $3 " " $4 }
  $1 == "seam" {
    first[++seams] = $2 " " $3 " " $4
    second[seams] = $5 " " $6 " " $7
    before += gap(given_torch, first[seams])
    given_torch = second[seams]
  }
  /^as given/ { printed_before = $3 }
  /^flat improver/ { printed_after = $3 }
  $1 ~ /^[0-9]+$/ {
    from = $(NF - 5) " " $(NF - 4) " " $(NF - 3)
    to = $(NF - 2) " " $(NF - 1) " " $NF
    ends = $3 == "flipped" ? to " " from : from " " to
    if (ends != first[$2] " " second[$2]) fail("seam " $2 " has the wrong ends")
    if (welded[$2]++) fail("seam " $2 " is welded twice")
    after += gap(torch, from)
    torch = to
    steps++
  }
  END {
    if (failed) exit 1
    if (steps != 2000) fail("the tour has " steps " seams")
    if ((before - printed_before)^2 > 1e-6) fail("the distance before is " before)
    if ((after - printed_after)^2 > 1e-6) fail("the distance after is " after)
  }
' job tuned

"$PROGRAM" sample 4000 | "$PROGRAM" time > timed
cat timed
tail -n 1 timed | grep -q '^ *4000 .*x faster$'
grep -Eq '^ *1024 +[0-9]+( +[0-9]+\.[0-9]{3}){3}  [0-9.]+x faster ' timed
grep -Eq '^ *2048 +[0-9]+ +-( +[0-9]+\.[0-9]{3}){2}  - ' timed

# `time` compares all three improvers' tours on each row, which here is rearranged.
"$PROGRAM" sample 600 | awk '$1 == "seam" && ++seams % 3 == 0 { $1 = "oneway" } 1' > job
"$PROGRAM" time job > timed
moves=$("$PROGRAM" tune job | awk '/^flat improver/ { print $4 }')
tail -n 1 timed | grep -Eq "^ *600 +$moves( +[0-9]+\.[0-9]{3}){3} "
