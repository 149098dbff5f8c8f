// Small regular jobs, whose tours depend on the order of tries. test/regular.sh has large ones.
import server/scenarios
import ../helpers { Regular, file_text }
import ../main { expect_report }

with scenarios

test "a grating is tuned in the usual order of tries" {
  job = file_text(Regular.grating.job(24))
  report = """
    tour           air distance  moves
    as given           2811.939
    nearest first      1113.328
    list improver       929.578     15
    flat improver       929.578     15

    The air distance is 66.9% shorter. Both improvers returned this tour.

    step  seam  direction  from       to
       1     1  as given   0 0 0      0 120 0
       2    24  one way    0 110 0    120 110 0
       3    11  flipped    100 120 0  100 0 0
       4    10  as given   90 0 0     90 120 0
       5     9  flipped    80 120 0   80 0 0
       6     8  as given   70 0 0     70 120 0
       7     7  flipped    60 120 0   60 0 0
       8     6  as given   50 0 0     50 120 0
       9     5  flipped    40 120 0   40 0 0
      10     4  as given   30 0 0     30 120 0
      11     3  flipped    20 120 0   20 0 0
      12     2  as given   10 0 0     10 120 0
      13    23  one way    0 100 0    120 100 0
      14    12  flipped    110 120 0  110 0 0
      15    13  flipped    120 0 0    0 0 0
      16    14  as given   0 10 0     120 10 0
      17    15  flipped    120 20 0   0 20 0
      18    16  as given   0 30 0     120 30 0
      19    17  one way    0 40 0     120 40 0
      20    18  one way    0 50 0     120 50 0
      21    19  one way    0 60 0     120 60 0
      22    20  one way    0 70 0     120 70 0
      23    21  one way    0 80 0     120 80 0
      24    22  one way    0 90 0     120 90 0

    """

  expect_report("tune", job, report)
}

test "a back-step weld is tuned in the usual order of tries" {
  job = file_text(Regular.back_step.job(12))
  report = """
    tour           air distance  moves
    as given           2300.000
    nearest first       700.000
    list improver       400.000      3
    flat improver       400.000      3

    The air distance is 82.6% shorter. Both improvers returned this tour.

    step  seam  direction  from      to
       1     1  flipped    0 0 0     100 0 0
       2     2  flipped    100 0 0   200 0 0
       3     3  flipped    200 0 0   300 0 0
       4     4  flipped    300 0 0   400 0 0
       5     5  flipped    400 0 0   500 0 0
       6     6  flipped    500 0 0   600 0 0
       7     7  flipped    600 0 0   700 0 0
       8     8  flipped    700 0 0   800 0 0
       9    12  one way    1200 0 0  1100 0 0
      10    11  one way    1100 0 0  1000 0 0
      11    10  one way    1000 0 0  900 0 0
      12     9  one way    900 0 0   800 0 0

    """

  expect_report("tune", job, report)
}

test "ribs are tuned in the usual order of tries" {
  job = """
    start 0 0 0
    seam 10 0 0 10 300 0
    seam 20 0 0 20 300 0
    seam 30 0 0 30 300 0
    seam 40 0 0 40 300 0
    seam 50 0 0 50 300 0
    seam 60 0 0 60 300 0
    seam 70 0 0 70 300 0
    oneway 80 0 0 80 300 0
    seam 90 0 0 90 300 0
    oneway 100 0 0 100 300 0
    seam 110 0 0 110 300 0
    oneway 120 0 0 120 300 0
    seam 130 0 0 130 300 0
    oneway 140 0 0 140 300 0
    seam 150 0 0 150 300 0
    oneway 160 0 0 160 300 0
    seam 170 0 0 170 300 0
    oneway 180 0 0 180 300 0
    """

  report = """
    tour           air distance  moves
    as given           5112.833
    nearest first       560.666
    list improver       470.167      9
    flat improver       470.167      9

    The air distance is 90.8% shorter. Both improvers returned this tour.

    step  seam  direction  from       to
       1     1  as given   10 0 0     10 300 0
       2     2  flipped    20 300 0   20 0 0
       3     3  as given   30 0 0     30 300 0
       4     4  flipped    40 300 0   40 0 0
       5     5  as given   50 0 0     50 300 0
       6     6  flipped    60 300 0   60 0 0
       7     7  as given   70 0 0     70 300 0
       8     8  one way    80 0 0     80 300 0
       9     9  flipped    90 300 0   90 0 0
      10    10  one way    100 0 0    100 300 0
      11    11  flipped    110 300 0  110 0 0
      12    12  one way    120 0 0    120 300 0
      13    13  flipped    130 300 0  130 0 0
      14    14  one way    140 0 0    140 300 0
      15    15  flipped    150 300 0  150 0 0
      16    16  one way    160 0 0    160 300 0
      17    17  flipped    170 300 0  170 0 0
      18    18  one way    180 0 0    180 300 0

    """

  expect_report("tune", job, report)
}

test "a corner's diagonals are tuned in the usual order of tries" {
  job = file_text(Regular.corner.job(15))
  report = """
    tour           air distance  moves
    as given            639.439
    list improver        92.000     36
    flat improver        92.000     36

    The air distance is 85.6% shorter. Both improvers returned this tour.

    step  seam  direction  from    to
       1     1  flipped    0 4 0   4 0 0
       2     2  as given   8 0 0   0 8 0
       3     3  flipped    0 12 0  12 0 0
       4     4  as given   16 0 0  0 16 0
       5     5  flipped    0 20 0  20 0 0
       6     6  as given   24 0 0  0 24 0
       7    15  flipped    0 60 0  60 0 0
       8    14  as given   56 0 0  0 56 0
       9    13  flipped    0 52 0  52 0 0
      10    12  as given   48 0 0  0 48 0
      11    11  flipped    0 44 0  44 0 0
      12    10  as given   40 0 0  0 40 0
      13     9  flipped    0 36 0  36 0 0
      14     8  as given   32 0 0  0 32 0
      15     7  flipped    0 28 0  28 0 0

    """

  expect_report("tune", job, report)
}
