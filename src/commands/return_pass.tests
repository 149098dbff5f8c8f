// The second table, which `tune --return-pass` prints.
import server/scenarios { CommandResult, run_command, write_file }
import ../geometry { Vec3 }
import ../helpers { GridJob, file_text, with_one_way }
import ../main { expect_report, with_tool }
import ./printed { air_distance, is_printed_as, read_tour }

with scenarios

// Everything is worked out again from the job and the two printed tables alone.
test "a return pass has each seam once, no one-way seam backwards, and its steps' air distance" (
  grid: GridJob,
  mask: u16,
) {
  job = each(grid.job(), with_one_way(grid.job(), mask))
  command = each("tune", "tune --rearrange -t 1")
  with_tool(() => {
    report = run_command(command, input: file_text(job)).stdout
    both = run_command("{command} --return-pass", input: file_text(job)).stdout
    added = both.strip_prefix(report) else panic("the usual report comes first")
    tuned = read_tour(job, report.lines().last_items(job.seams.size))
    lines = added.lines()
    pass = read_tour(job, lines[4..])
    for at, step in pass {
      first_run = tuned[tuned.size - 1 - at]
      turned = if first_run.direction == "flipped" { "as given" } else { "flipped" }
      expect step.seam == first_run.seam
      expect step.direction == if job.seams[step.seam].is_one_way { "one way" } else { turned }
    }

    start: Vec3 = tuned.last()?.to else job.start
    expect is_printed_as(air_distance(start, pass), lines[1].words().list()[8].trim_suffix("."))
  })
}

test "the return pass begins where the tuned tour ends" {
  job = "start 0 0 0\nseam 30 40 0 130 40 0\n"
  report = """
    tour           air distance  moves
    as given             50.000
    list improver        50.000      0
    flat improver        50.000      0

    No reversal saves more than the tolerance. Both improvers returned this tour.

    step  seam  direction  from     to
       1     1  as given   30 40 0  130 40 0

    The return pass has an air distance of 0.000.

    step  seam  direction  from      to
       1     1  flipped    130 40 0  30 40 0

    """

  expect_report("tune --return-pass", job, report)
}

test "the return pass goes back along the tuned tour" {
  job = """
    start 0 0 200
    seam 100 50 0 100 350 0
    seam 400 50 0 400 350 0
    seam 110 50 0 110 350 0
    seam 410 50 0 410 350 0
    seam 100 50 0 100 50 80
    seam 410 50 0 410 50 80
    """

  returned_bracket = """
    tour           air distance  moves
    as given           2246.459
    list improver       474.012      7
    flat improver       474.012      7

    The air distance is 78.9% shorter. Both improvers returned this tour.

    step  seam  direction  from       to
       1     5  flipped    100 50 80  100 50 0
       2     1  as given   100 50 0   100 350 0
       3     3  flipped    110 350 0  110 50 0
       4     2  as given   400 50 0   400 350 0
       5     4  flipped    410 350 0  410 50 0
       6     6  as given   410 50 0   410 50 80

    The return pass has an air distance of 310.000.

    step  seam  direction  from       to
       1     6  flipped    410 50 80  410 50 0
       2     4  as given   410 50 0   410 350 0
       3     2  flipped    400 350 0  400 50 0
       4     3  as given   110 50 0   110 350 0
       5     1  flipped    100 350 0  100 50 0
       6     5  as given   100 50 0   100 50 80

    """

  with_tool(() => {
    write_file("bracket.job", job)
    expect run_command("tune --return-pass bracket.job")
      == CommandResult { stdout: returned_bracket }
  })
}

test "the return pass follows a rearranged tour" {
  job = """
    start 0 0 0
    seam 90 0 0 80 0 0
    seam 50 0 0 60 0 0
    seam 20 0 0 10 0 0
    seam 30 30 0 40 30 0
    """

  report = """
    tour           air distance  moves
    as given            196.056
    nearest first       118.310
    list improver        93.246      2
    flat improver        93.246      2

    The air distance is 52.4% shorter. Both improvers returned this tour.

    step  seam  direction  from     to
       1     3  flipped    10 0 0   20 0 0
       2     4  as given   30 30 0  40 30 0
       3     2  as given   50 0 0   60 0 0
       4     1  flipped    80 0 0   90 0 0

    The return pass has an air distance of 83.246.

    step  seam  direction  from     to
       1     1  as given   90 0 0   80 0 0
       2     2  flipped    60 0 0   50 0 0
       3     4  flipped    40 30 0  30 30 0
       4     3  as given   20 0 0   10 0 0

    """

  expect_report("tune --return-pass --rearrange", job, report)
}

test "the return pass flips a spot weld, and is lined up by its own rows" {
  job = """
    start 0 0 0
    seam 10 0 0 1000 0 0
    seam 800 0 0 800 0 0
    seam 770 0 0 20 -1500 0
    """

  report = """
    tour           air distance  moves
    as given            240.000
    list improver       240.000      0
    flat improver       240.000      0

    No reversal saves more than the tolerance. Both improvers returned this tour.

    step  seam  direction  from     to
       1     1  as given   10 0 0   1000 0 0
       2     2  as given   800 0 0  800 0 0
       3     3  as given   770 0 0  20 -1500 0

    The return pass has an air distance of 230.000.

    step  seam  direction  from        to
       1     3  flipped    20 -1500 0  770 0 0
       2     2  flipped    800 0 0     800 0 0
       3     1  flipped    1000 0 0    10 0 0

    """

  expect_report("tune --return-pass -t 5000", job, report)
}

test "with no seams, the return pass has only its heading" {
  job = "start 5 5 5\n"
  report = """
    tour           air distance  moves
    as given              0.000
    list improver         0.000      0
    flat improver         0.000      0

    No reversal saves more than the tolerance. Both improvers returned this tour.

    step  seam  direction  from  to

    The return pass has an air distance of 0.000.

    step  seam  direction  from  to

    """

  expect_report("tune --return-pass", job, report)
}

// The air moves are 80 down the upright, 80 down it again, and 20.
test "the return pass doesn't turn a one-way seam round, and counts the way to it" {
  job = "start 0 0 0\nseam 10 0 0 20 0 0\noneway 40 0 0 40 0 0\noneway 40 0 0 40 0 80\n"
  one_way_pass = """

    The return pass has an air distance of 180.000.

    step  seam  direction  from    to
       1     3  one way    40 0 0  40 0 80
       2     2  one way    40 0 0  40 0 0
       3     1  flipped    20 0 0  10 0 0

    """

  with_tool(() => {
    expect run_command("tune --return-pass", input: job)
      == CommandResult { stdout: run_command("tune", input: job).stdout + one_way_pass }
  })
}

test "one-way seams keep their direction in the return pass" {
  job = """
    start 0 0 0
    seam 0 0 0 60 0 0
    oneway 60 0 0 60 0 80
    seam 120 0 0 60 0 0
    oneway 120 0 0 120 0 80
    """

  report = """
    tour           air distance  moves
    as given            160.000
    nearest first        80.000
    list improver        80.000      0
    flat improver        80.000      0

    The air distance is 50.0% shorter. Both improvers returned this tour.

    step  seam  direction  from     to
       1     1  as given   0 0 0    60 0 0
       2     2  one way    60 0 0   60 0 80
       3     3  flipped    60 0 0   120 0 0
       4     4  one way    120 0 0  120 0 80

    The return pass has an air distance of 240.000.

    step  seam  direction  from     to
       1     4  one way    120 0 0  120 0 80
       2     3  as given   120 0 0  60 0 0
       3     2  one way    60 0 0   60 0 80
       4     1  flipped    60 0 0   0 0 0

    """

  expect_report("tune --return-pass", job, report)
}

test "a one-way spot weld stops a reversal, and stays one-way in the return pass" {
  job = """
    start 0 0 0
    seam 0 10 0 0 0 0
    oneway 0 0 0 0 0 0
    seam 10 30 0 50 10 0
    seam 50 0 0 50 30 0
    """

  report = """
    tour           air distance  moves
    as given             51.623
    list improver        51.623      0
    flat improver        51.623      0

    No move saves more than the tolerance. Both improvers returned this tour.

    step  seam  direction  from     to
       1     1  as given   0 10 0   0 0 0
       2     2  one way    0 0 0    0 0 0
       3     3  as given   10 30 0  50 10 0
       4     4  as given   50 0 0   50 30 0

    The return pass has an air distance of 41.623.

    step  seam  direction  from     to
       1     4  flipped    50 30 0  50 0 0
       2     3  flipped    50 10 0  10 30 0
       3     2  one way    0 0 0    0 0 0
       4     1  flipped    0 0 0    0 10 0

    """

  expect_report("tune --return-pass", job, report)
}
