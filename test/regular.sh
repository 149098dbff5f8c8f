#!/bin/sh
# Tunes regular jobs of up to 5,000 seams, each within ten seconds. Many take hundreds or thousands
# of rounds, unlike a random job. The ten seconds are meant for an optimized build.
set -eu
. "$(dirname "$0")/helpers.sh"

# Prints COUNT seams, given the coordinates of the first and how far each moves on for the next.
row() {
  awk -v count="$1" -v first="$2" -v step="$3" 'BEGIN {
    split(first, from); split(step, by)
    for (k = 0; k < count; k++) {
      printf "seam"
      for (i = 1; i <= 6; i++) printf " %d", from[i] + k * by[i]
      print ""
    }
  }'
}

# Makes a job of the seams that it's given. Seam k is one-way if the condition holds.
job() {
  echo 'start 0 0 0'
  awk "{ k = NR; if ($1) \$1 = \"oneway\"; print }"
}

{
  row 2500 '0 0 0 0 25000 0' '10 0 0 10 0 0'
  row 2500 '0 0 0 25000 0 0' '0 10 0 0 10 0'
} | job 'k > 3334' > grating.job
row 5000 '100 0 0 0 0 0' '100 0 0 100 0 0' | job 'k > 3334' > back-step.job
row 5000 '100 0 0 0 0 0' '100 0 0 100 0 0' | job 'k > 0' > back-step-all.job
row 5000 '10 0 0 10 300 0' '10 0 0 10 0 0' | job 'k % 2 == 0 && k >= 1670' > ribs.job
row 5000 '10 0 0 10 300 0' '10 0 0 10 0 0' | job 'k % 2 == 0' > ribs-even.job

expect_reports '3851022840 251389' grating.job
expect_reports '842317164 229164' back-step.job
expect_reports '2719287119 229131' back-step-all.job
expect_reports '2743514899 234167' ribs.job
expect_reports '467381491 234167' ribs-even.job

# Sets `drawn` to one of its arguments. The shell's own random numbers differ between systems.
state=1
draw() {
  state=$((state * 16807 % 2147483647))
  shift $((state % $#))
  drawn=$1
}

# Prints COUNT parallel seams, of any length, direction and pitch.
any_row() {
  draw 0 100 25000; x=$drawn
  draw 0 100 25000; y=$drawn
  draw 0 -100 300 25000; across=$drawn
  draw 0 300 25000; up=$drawn
  draw '10 0 0' '100 0 0' '0 10 0' '-10 0 0' '10 10 0'
  row "$1" "$x $y 0 $((x + across)) $((y + up)) 0" "$drawn $drawn"
}

# One or two such rows, with a third of their seams one-way.
for number in $(seq 30); do
  draw 3000 4096 4998 5000; count=$drawn
  draw 1 2; rows=$drawn
  for _ in $(seq "$rows"); do any_row $((count / rows)); done > seams
  draw "k > $count * 2 / 3" "k <= $count / 3" 'k % 3 == 0' "k % 2 == 0 && k > $count / 3"
  job "$drawn" < seams > "rows-$number.job"
done
expect_reports '3469480931 6784487' rows-?.job rows-??.job

# Diagonals across a corner, whose long air moves all overlap. None is one-way.
row 4999 '4 0 0 0 4 0' '4 0 0 0 4 0' | job 0 > corner.job
expect_reports '583406247 217431' corner.job

# The same, across any corner.
for number in $(seq 8); do
  draw 2500 3333 4000 4500 5000; count=$drawn
  draw 1 4 10 -4; x=$drawn
  draw "0 $x 0" "0 0 $x" "0 $((2 * x)) 0" "$x $x 0" "0 $x $x"
  row "$count" "$x 0 0 $drawn" "$x 0 0 $drawn" | job 0 > "corner-$number.job"
done
expect_reports '3737310737 1320706' corner-?.job
