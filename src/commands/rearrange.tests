// Jobs that `tune` rearranges, for a one-way seam or for `--rearrange`.
import server/scenarios { CommandResult, run_command }
import ../main { expect_report, with_tool }

with scenarios

test "a one-way seam isn't flipped, though that would be shorter" {
  job = "start 0 0 100\noneway 0 0 0 0 0 80\n"
  report = """
    tour           air distance  moves
    as given            100.000
    list improver       100.000      0
    flat improver       100.000      0

    No move saves more than the tolerance. Both improvers returned this tour.

    step  seam  direction  from   to
       1     1  one way    0 0 0  0 0 80

    """

  expect_report("tune", job, report)
}

test "upright seams are welded uphill, and the tour is rearranged around them" {
  job = """
    start 0 0 200
    seam 100 50 0 100 350 0
    seam 400 50 0 400 350 0
    seam 110 50 0 110 350 0
    seam 410 50 0 410 350 0
    oneway 100 50 0 100 50 80
    oneway 410 50 0 410 50 80
    """

  report = """
    tour           air distance  moves
    as given           2246.459
    nearest first       569.612
    list improver       564.150      1
    flat improver       564.150      1

    The air distance is 74.9% shorter. Both improvers returned this tour.

    step  seam  direction  from       to
       1     3  as given   110 50 0   110 350 0
       2     1  flipped    100 350 0  100 50 0
       3     5  one way    100 50 0   100 50 80
       4     2  as given   400 50 0   400 350 0
       5     4  flipped    410 350 0  410 50 0
       6     6  one way    410 50 0   410 50 80

    """

  expect_report("tune", job, report)
}

test "the nearest-first tour has its own row, and counts as no move" {
  job = "start 0 0 0\noneway 60 0 0 80 0 0\noneway -40 0 0 -60 0 0\noneway 70 0 0 50 0 0\n"
  report = """
    tour           air distance  moves
    as given            310.000
    nearest first       170.000
    list improver       170.000      0
    flat improver       170.000      0

    The air distance is 45.2% shorter. Both improvers returned this tour.

    step  seam  direction  from     to
       1     2  one way    -40 0 0  -60 0 0
       2     1  one way    60 0 0   80 0 0
       3     3  one way    70 0 0   50 0 0

    """

  expect_report("tune -t 10", job, report)
}

test "of two ends that are as near, the nearest-first tour takes the lower seam's" {
  job = """
    start 0 0 0
    seam 10 0 0 40 0 0
    seam 30 0 0 -50 0 0
    seam 30 0 0 -60 0 0
    """

  report = """
    tour           air distance  moves
    as given            100.000
    nearest first        30.000
    list improver        30.000      0
    flat improver        30.000      0

    The air distance is 70.0% shorter. Both improvers returned this tour.

    step  seam  direction  from     to
       1     1  as given   10 0 0   40 0 0
       2     2  as given   30 0 0   -50 0 0
       3     3  flipped    -60 0 0  30 0 0

    """

  expect_report("tune --rearrange", job, report)
}

test "the given tour is kept if the nearest-first one is no shorter" {
  job = """
    start 0 0 0
    oneway 0 0 0 -20 0 0
    oneway 20 0 0 10 0 0
    oneway -40 0 0 -60 0 0
    """

  report = """
    tour           air distance  moves
    as given             90.000
    list improver        50.000      1
    flat improver        50.000      1

    The air distance is 44.4% shorter. Both improvers returned this tour.

    step  seam  direction  from     to
       1     2  one way    20 0 0   10 0 0
       2     1  one way    0 0 0    -20 0 0
       3     3  one way    -40 0 0  -60 0 0

    """

  expect_report("tune", job, report)
}

test "reversals and shifts both count as moves" {
  job = """
    start 0 0 0
    seam 0 20 0 -20 20 0
    seam -10 0 0 -10 30 0
    oneway 80 20 0 80 20 30
    oneway 80 10 0 80 10 30
    seam -40 0 0 -40 30 0
    seam 0 0 0 0 30 0
    seam 0 10 0 30 10 0
    """

  report = """
    tour           air distance  moves
    as given            358.634
    nearest first       244.004
    list improver       153.983      3
    flat improver       153.983      3

    The air distance is 57.1% shorter. Both improvers returned this tour.

    step  seam  direction  from      to
       1     6  as given   0 0 0     0 30 0
       2     2  flipped    -10 30 0  -10 0 0
       3     5  as given   -40 0 0   -40 30 0
       4     1  flipped    -20 20 0  0 20 0
       5     7  as given   0 10 0    30 10 0
       6     4  one way    80 10 0   80 10 30
       7     3  one way    80 20 0   80 20 30

    """

  expect_report("tune", job, report)
}

test "shifts are tried in order, on the tour as it stands" {
  job = """
    start 0 0 0
    oneway -40 0 0 60 0 0
    seam 20 0 0 -20 0 0
    oneway 20 0 0 10 0 0
    oneway -30 0 0 -20 0 0
    seam 30 0 0 -50 0 0
    """

  report = """
    tour           air distance  moves
    as given            210.000
    nearest first       150.000
    list improver        90.000      3
    flat improver        90.000      3

    The air distance is 57.1% shorter. Both improvers returned this tour.

    step  seam  direction  from     to
       1     3  one way    20 0 0   10 0 0
       2     2  as given   20 0 0   -20 0 0
       3     4  one way    -30 0 0  -20 0 0
       4     1  one way    -40 0 0  60 0 0
       5     5  as given   30 0 0   -50 0 0

    """

  expect_report("tune", job, report)
}

test "--rearrange rearranges a job with no one-way seam" {
  job = """
    start 0 0 0
    seam 30 0 0 20 0 0
    seam 70 0 0 40 0 0
    seam -40 0 0 -20 0 0
    seam 10 0 0 0 0 0
    """

  report = """
    tour           air distance  moves
    as given            190.000
    nearest first       110.000
    list improver        80.000      1
    flat improver        80.000      1

    The air distance is 57.9% shorter. Both improvers returned this tour.

    step  seam  direction  from     to
       1     3  flipped    -20 0 0  -40 0 0
       2     4  flipped    0 0 0    10 0 0
       3     1  flipped    20 0 0   30 0 0
       4     2  flipped    40 0 0   70 0 0

    """

  expect_report("tune --rearrange", job, report)
}

test "--rearrange may give a longer tour than leaving it out, and the help says so" {
  job = """
    start 0 0 0
    seam 700 100 0 0 800 0
    seam 900 100 0 500 500 0
    seam 800 500 0 500 900 0
    seam 600 500 0 900 400 0
    """

  not_rearranged = """
    tour           air distance  moves
    as given           2559.593
    list improver      1241.421      6
    flat improver      1241.421      6

    The air distance is 51.5% shorter. Both improvers returned this tour.

    step  seam  direction  from       to
       1     1  flipped    0 800 0    700 100 0
       2     2  as given   900 100 0  500 500 0
       3     4  as given   600 500 0  900 400 0
       4     3  as given   800 500 0  500 900 0

    """

  longer_when_rearranged = """
    tour           air distance  moves
    as given           2559.593
    nearest first      1458.430
    list improver      1458.430      0
    flat improver      1458.430      0

    The air distance is 43.0% shorter. Both improvers returned this tour.

    step  seam  direction  from       to
       1     1  as given   700 100 0  0 800 0
       2     3  flipped    500 900 0  800 500 0
       3     4  flipped    900 400 0  600 500 0
       4     2  flipped    500 500 0  900 100 0

    """

  with_tool(() => {
    expect run_command("tune", input: job) == CommandResult { stdout: not_rearranged }
    expect run_command("tune --rearrange", input: job)
      == CommandResult { stdout: longer_when_rearranged }
    for command in ["--help", "tune --help"] {
      help = run_command(command).stdout.words().list().join(" ")
      expect help.contains("longer than without") and help.contains("never longer than")
    }
  })
}
