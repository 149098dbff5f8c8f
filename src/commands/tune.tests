// The report of `tune`, and the tolerance.
import server/scenarios { CommandResult, run_command }
import ../geometry { Vec3 }
import ../helpers { GridJob, file_text, with_one_way }
import ../main { backward_seams, expect_report, with_tool }
import ./printed { air_distance, is_printed_as, read_tour }

with scenarios

// The distances are worked out again from the job and the printed steps alone.
test "a report has each seam once, no one-way seam backwards, and both tours' air distances" (
  grid: GridJob,
  mask: u16,
) {
  job = each(grid.job(), with_one_way(grid.job(), mask))
  var torch: Vec3 = job.start, given = 0.0
  for seam in job.seams {
    given += (seam.ends[0] - torch).length()
    torch = seam.ends[1]
  }

  with_tool(() => {
    report = run_command("tune", input: file_text(job)).stdout
    lines = report.lines().filter(line => not line.starts_with("nearest first"))
    rows = lines.map(line => line.words().list())
    tuned = air_distance(job.start, read_tour(job, lines[8..]))
    expect is_printed_as(given, rows[1][2])
    expect is_printed_as(tuned, rows[2][2]) and rows[3][1..] == rows[2][1..]
  })
}

test "tune takes a move for each backward seam" {
  report = """
    tour           air distance  moves
    as given            240.000
    list improver        85.000     16
    flat improver        85.000     16

    The air distance is 64.6% shorter. Both improvers returned this tour.

    step  seam  direction  from     to
       1     1  flipped    10 0 0   15 0 0
       2     2  flipped    20 0 0   25 0 0
       3     3  flipped    30 0 0   35 0 0
       4     4  flipped    40 0 0   45 0 0
       5     5  flipped    50 0 0   55 0 0
       6     6  flipped    60 0 0   65 0 0
       7     7  flipped    70 0 0   75 0 0
       8     8  flipped    80 0 0   85 0 0
       9     9  flipped    90 0 0   95 0 0
      10    10  flipped    100 0 0  105 0 0
      11    11  flipped    110 0 0  115 0 0
      12    12  flipped    120 0 0  125 0 0
      13    13  flipped    130 0 0  135 0 0
      14    14  flipped    140 0 0  145 0 0
      15    15  flipped    150 0 0  155 0 0
      16    16  flipped    160 0 0  165 0 0

    """

  expect_report("tune", backward_seams(16), report)
}

test "the tour ends at the last seam, however far that is from the start" {
  job = "start 0 0 0\nseam 10 0 0 1000000000 0 0\n"
  report = """
    tour           air distance  moves
    as given             10.000
    list improver        10.000      0
    flat improver        10.000      0

    No reversal saves more than the tolerance. Both improvers returned this tour.

    step  seam  direction  from    to
       1     1  as given   10 0 0  1000000000 0 0

    """

  expect_report("tune", job, report)
}

test "a distance's half is rounded up, and a coordinate has all its digits" {
  job = "start 0 0 0\nseam 0.0005 0 0 2.5 1e2 -0.125\n"
  report = """
    tour           air distance  moves
    as given              0.001
    list improver         0.001      0
    flat improver         0.001      0

    No reversal saves more than the tolerance. Both improvers returned this tour.

    step  seam  direction  from        to
       1     1  as given   0.0005 0 0  2.5 100 -0.125

    """

  expect_report("tune", job, report)
}

test "a job with no seams has nothing to save" {
  with_tool(() => {
    expect run_command("tune", input: "start 0 0 0").stdout.contains("No reversal saves more")
  })
}

test "the tolerance is in the job's units" {
  with_tool(() => {
    job = "start 0 0 0\nseam 3 0 0  0.5 0 0"
    expect run_command("tune -t 2.5", input: job).stdout.contains("No reversal saves more")
    expect run_command("tune -t 2.499", input: job).stdout.contains("83.3% shorter")
  })
}

test "a move that saves exactly the tolerance isn't taken" {
  job = "start 0 0 0\nseam 3 0 0 1 0 0\n"
  report = """
    tour           air distance  moves
    as given              3.000
    list improver         3.000      0
    flat improver         3.000      0

    No reversal saves more than the tolerance. Both improvers returned this tour.

    step  seam  direction  from   to
       1     1  as given   3 0 0  1 0 0

    """

  expect_report("tune --tolerance 2", job, report)
}

test "the tolerance is a millionth unless it's given" {
  with_tool(() => {
    exactly = "start 0 0 0\nseam 1.000001 0 0  1 0 0"
    expect run_command("tune", input: exactly).stdout.contains("No reversal saves more")
    barely_more = "start 0 0 0\nseam 1.000001001 0 0  1 0 0"
    expect run_command("tune", input: barely_more).stdout.contains("flipped")
  })
}

test "rounding may decide a move, since there's no margin on top of the tolerance" {
  job = "start 2 2 2\nseam 1 1 1 0 0 0\nseam 1 1 1 0 0 0\n"
  tuned_by_rounding = """
    tour           air distance  moves
    as given              3.464
    list improver         3.464      1
    flat improver         3.464      1

    The air distance is 0.0% shorter. Both improvers returned this tour.

    step  seam  direction  from   to
       1     1  flipped    0 0 0  1 1 1
       2     2  as given   1 1 1  0 0 0

    """

  tuned_past_rounding = """
    tour           air distance  moves
    as given              3.464
    list improver         1.732      1
    flat improver         1.732      1

    The air distance is 50.0% shorter. Both improvers returned this tour.

    step  seam  direction  from   to
       1     1  as given   1 1 1  0 0 0
       2     2  flipped    0 0 0  1 1 1

    """

  with_tool(() => {
    expect run_command("tune -t 0", input: job) == CommandResult { stdout: tuned_by_rounding }
    expect run_command("tune", input: job) == CommandResult { stdout: tuned_past_rounding }
  })
}
