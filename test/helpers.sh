# What the scripts here and in slow/ share. They read this file in, and it isn't run by itself.

seconds_per_job=10

# Tunes the jobs that follow a checksum, and compares that with their reports'. With KEEP set to a
# folder, it leaves the jobs there, to be timed.
expect_reports() {
  expected=$1
  shift
  if [ -n "${KEEP:-}" ]; then cp "$@" "$KEEP"; fi
  for name; do tune_in_time "$name"; done > tuned
  sum=$(cksum < tuned)
  [ "$sum" = "$expected" ] || { echo "$*: the checksum is $sum"; head -n 6 tuned; exit 1; }
}

tune_in_time() {
  code=0
  timeout "$seconds_per_job" "$PROGRAM" tune "$1" || code=$?
  case $code in
    0) return ;;
    124)
      echo "$1: the $seconds_per_job seconds ran out before tune finished."
      echo "They're meant for an optimized build, which 'stet test --thorough --scripts' makes."
      echo "Without --thorough it makes a development build, which is too slow for them."
      ;;
    *) echo "$1: tune ended with $code" ;;
  esac >&2
  exit 1
}

# Runs an awk program on the files that follow it. On a row of a table of steps, `is_step` is true,
# `from` and `to` are the step's points, and `air` is the length of the air move to it. The first of
# those begins at the job's start, so give the job before the report.
check_steps() {
  checks=$1
  shift
  awk '
    function fail(why) { print why; failed = 1; exit 1 }
    function gap(a, b,  p, q) {
      split(a, p); split(b, q)
      return sqrt((p[1] - q[1])^2 + (p[2] - q[2])^2 + (p[3] - q[3])^2)
    }
    $1 == "start" { start = torch = $2 " " $3 " " $4 }
    { is_step = $1 ~ /^[0-9]+$/ }
    is_step {
      from = $(NF - 5) " " $(NF - 4) " " $(NF - 3)
      to = $(NF - 2) " " $(NF - 1) " " $NF
      air = gap(torch, from)
      torch = to
    }
    END { if (failed) exit 1 }
  '"$checks" "$@"
}
