#!/bin/sh
# Tunes regular jobs of up to 5,000 seams, each within ten seconds. They take hundreds or thousands
# of rounds, where a random job takes about ten. With KEEP set to a folder, it leaves the jobs there.
set -eu

# Prints COUNT seams, given the coordinates of the first and how far each moves on for the next.
row() {
  awk -v count="$1" -v first="$2" -v step="$3" 'BEGIN {
    split(first, from); split(step, by)
    for (k = 0; k < count; k++) {
      printf "seam"
      for (i = 1; i <= 6; i++) printf " %d", from[i] + k * by[i]
      print ""
    }
  }'
}

# Makes a job of the seams that it's given. Seam k is one-way if the condition holds.
job() {
  echo 'start 0 0 0'
  awk "{ k = NR; if ($1) \$1 = \"oneway\"; print }"
}

tune() {
  if [ -n "${KEEP:-}" ]; then cp "$1" "$KEEP"; fi
  timeout 10 "$PROGRAM" tune "$1" > tuned || { echo "$1: tune ended with $?"; exit 1; }
}

expect_report() {
  tune "$1"
  sum=$(cksum < tuned)
  [ "$sum" = "$2" ] || { echo "$1: the report's checksum is $sum"; head -n 6 tuned; exit 1; }
}

{
  row 2500 '0 0 0 0 25000 0' '10 0 0 10 0 0'
  row 2500 '0 0 0 25000 0 0' '0 10 0 0 10 0'
} | job 'k > 3334' > grating.job
row 5000 '100 0 0 0 0 0' '100 0 0 100 0 0' | job 'k > 3334' > back-step.job
row 5000 '100 0 0 0 0 0' '100 0 0 100 0 0' | job 'k > 0' > back-step-all.job
row 5000 '10 0 0 10 300 0' '10 0 0 10 0 0' | job 'k % 2 == 0 && k >= 1670' > ribs.job
row 5000 '10 0 0 10 300 0' '10 0 0 10 0 0' | job 'k % 2 == 0' > ribs-even.job

expect_report grating.job '3851022840 251389'
expect_report back-step.job '842317164 229164'
expect_report back-step-all.job '2719287119 229131'
expect_report ribs.job '2743514899 234167'
expect_report ribs-even.job '467381491 234167'
