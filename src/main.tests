// These tests run the real main on a simulated machine.
import server/scenarios { CommandResult, run_command, start_command, write_file }
import ./commands/printed { air_distance, is_printed_as, read_tour }
import ./geometry { Vec3 }
import ./helpers { GridJob, Regular, file_text, with_one_way }

// Three seams on a line. As given, the air moves are 9, 1 and 3 long, and at best 1, 1.5 and 1.
const rail = "start 0 0 0\nseam 9 0 0  7 0 0\nseam 6 0 0  4 0 0\nseam 1 0 0  2.5 0 0\n"

pub fn with_tool(scene: fn()) {
  scenarios.run(main, autostart: false, files: [("rail", rail)], scene)
}

// The command succeeds on this job, and prints just this report.
pub fn expect_report(command: Str, job: Str, report: Str) {
  with_tool(() => {
    expect run_command(command, input: job) == CommandResult { stdout: report }
  })
}

const tuned_rail = """
  tour           air distance  moves
  as given             13.000
  list improver         3.500      2
  flat improver         3.500      2

  The air distance is 73.1% shorter. Both improvers returned this tour.

  step  seam  direction  from   to
     1     3  as given   1 0 0  2.5 0 0
     2     2  flipped    4 0 0  6 0 0
     3     1  flipped    7 0 0  9 0 0

  """

test "tune prints the distances and the tour, for a file or standard input" with scenarios {
  with_tool(() => {
    expect run_command("tune rail") == CommandResult { stdout: tuned_rail }
    expect run_command("tune", input: rail) == CommandResult { stdout: tuned_rail }
    expect run_command("tune -", input: rail.replace("\n", "\r\n")).stdout == tuned_rail
  })
}

test "a comment ends at a carriage return, and doesn't hide the seams after it" with scenarios {
  with_tool(() => {
    job = rail.replace("start 0 0 0", "start 0 0 0  # home").replace("\n", "\r")
    expect run_command("tune", input: job) == CommandResult { stdout: tuned_rail }
  })
}

table LineEnd | chars: Str {
  lf          | "\n"
  cr_lf       | "\r\n"
  cr          | "\r"
}

// What follows a line's last word.
data Tail { comment: List<u8>?, end: LineEnd }

fn laid_out(lines: [Str], tails: [Tail]) -> List<u8> {
  var input = List<u8>()
  for at, line in lines {
    tail = tails.get(at) else Tail { comment: none, end: :lf }
    input.extend(line)
    if tail.comment is some(comment) {
      input.extend(concat(["#", comment.filter(byte => byte is not '\r' | '\n')]))
    }

    input.extend(tail.end.chars)
  }

  input
}

test "every line is read and counted, whatever its comment and its end" (
  grid: GridJob,
  tails: List<Tail>,
) with scenarios {
  plain = file_text(grid.job())
  with_tool(() => {
    write_file("job", laid_out(plain.lines(), tails))
    expect run_command("tune job") == run_command("tune", input: plain)

    write_file("job", laid_out("{plain}weld".lines(), tails))
    expect run_command("tune job").stderr.contains("line {grid.seams.size + 2}:")
  })
}

test "the tolerance is in the job's units" with scenarios {
  with_tool(() => {
    job = "start 0 0 0\nseam 3 0 0  0.5 0 0"
    expect run_command("tune -t 2.5", input: job).stdout.contains("No reversal saves more")
    expect run_command("tune -t 2.499", input: job).stdout.contains("83.3% shorter")
  })
}

test "the tolerance is a millionth unless it's given" with scenarios {
  with_tool(() => {
    exactly = "start 0 0 0\nseam 1.000001 0 0  1 0 0"
    expect run_command("tune", input: exactly).stdout.contains("No reversal saves more")
    barely_more = "start 0 0 0\nseam 1.000001001 0 0  1 0 0"
    expect run_command("tune", input: barely_more).stdout.contains("flipped")
  })
}

const tuned_by_rounding = """
  tour           air distance  moves
  as given              3.464
  list improver         3.464      1
  flat improver         3.464      1

  The air distance is 0.0% shorter. Both improvers returned this tour.

  step  seam  direction  from   to
     1     1  flipped    0 0 0  1 1 1
     2     2  as given   1 1 1  0 0 0

  """

const tuned_past_rounding = """
  tour           air distance  moves
  as given              3.464
  list improver         1.732      1
  flat improver         1.732      1

  The air distance is 50.0% shorter. Both improvers returned this tour.

  step  seam  direction  from   to
     1     1  as given   1 1 1  0 0 0
     2     2  flipped    0 0 0  1 1 1

  """

test "rounding may decide a move, since there's no margin on top of the tolerance" with scenarios {
  with_tool(() => {
    job = "start 2 2 2\nseam 1 1 1 0 0 0\nseam 1 1 1 0 0 0\n"
    expect run_command("tune -t 0", input: job) == CommandResult { stdout: tuned_by_rounding }
    expect run_command("tune", input: job) == CommandResult { stdout: tuned_past_rounding }
  })
}

const tuned_far_seam = """
  tour           air distance  moves
  as given             10.000
  list improver        10.000      0
  flat improver        10.000      0

  No reversal saves more than the tolerance. Both improvers returned this tour.

  step  seam  direction  from    to
     1     1  as given   10 0 0  1000000000 0 0

  """

test "the tour ends at the last seam, however far that is from the start" with scenarios {
  with_tool(() => {
    job = "start 0 0 0\nseam 10 0 0 1000000000 0 0\n"
    expect run_command("tune", input: job) == CommandResult { stdout: tuned_far_seam }
  })
}

// The distances are worked out again from the job and the printed steps alone.
test "a report has each seam once, no one-way seam backwards, and both tours' air distances" (
  grid: GridJob,
  mask: u16,
) with scenarios {
  job = each(grid.job(), with_one_way(grid.job(), mask))
  var torch: Vec3 = job.start, given = 0.0
  for seam in job.seams {
    given += (seam.ends[0] - torch).length()
    torch = seam.ends[1]
  }

  with_tool(() => {
    report = run_command("tune", input: file_text(job)).stdout
    lines = report.lines().filter(line => not line.starts_with("nearest first"))
    rows = lines.map(line => line.words().list())
    tuned = air_distance(job.start, read_tour(job, lines[8..]))
    expect is_printed_as(given, rows[1][2])
    expect is_printed_as(tuned, rows[2][2]) and rows[3][1..] == rows[2][1..]
  })
}

const tuned_grating = """
  tour           air distance  moves
  as given           2811.939
  nearest first      1113.328
  list improver       929.578     15
  flat improver       929.578     15

  The air distance is 66.9% shorter. Both improvers returned this tour.

  step  seam  direction  from       to
     1     1  as given   0 0 0      0 120 0
     2    24  one way    0 110 0    120 110 0
     3    11  flipped    100 120 0  100 0 0
     4    10  as given   90 0 0     90 120 0
     5     9  flipped    80 120 0   80 0 0
     6     8  as given   70 0 0     70 120 0
     7     7  flipped    60 120 0   60 0 0
     8     6  as given   50 0 0     50 120 0
     9     5  flipped    40 120 0   40 0 0
    10     4  as given   30 0 0     30 120 0
    11     3  flipped    20 120 0   20 0 0
    12     2  as given   10 0 0     10 120 0
    13    23  one way    0 100 0    120 100 0
    14    12  flipped    110 120 0  110 0 0
    15    13  flipped    120 0 0    0 0 0
    16    14  as given   0 10 0     120 10 0
    17    15  flipped    120 20 0   0 20 0
    18    16  as given   0 30 0     120 30 0
    19    17  one way    0 40 0     120 40 0
    20    18  one way    0 50 0     120 50 0
    21    19  one way    0 60 0     120 60 0
    22    20  one way    0 70 0     120 70 0
    23    21  one way    0 80 0     120 80 0
    24    22  one way    0 90 0     120 90 0

  """

test "a grating is tuned in the usual order of tries" with scenarios {
  job = file_text(Regular.grating.job(24))
  with_tool(() => {
    expect run_command("tune", input: job) == CommandResult { stdout: tuned_grating }
  })
}

const tuned_back_step = """
  tour           air distance  moves
  as given           2300.000
  nearest first       700.000
  list improver       400.000      3
  flat improver       400.000      3

  The air distance is 82.6% shorter. Both improvers returned this tour.

  step  seam  direction  from      to
     1     1  flipped    0 0 0     100 0 0
     2     2  flipped    100 0 0   200 0 0
     3     3  flipped    200 0 0   300 0 0
     4     4  flipped    300 0 0   400 0 0
     5     5  flipped    400 0 0   500 0 0
     6     6  flipped    500 0 0   600 0 0
     7     7  flipped    600 0 0   700 0 0
     8     8  flipped    700 0 0   800 0 0
     9    12  one way    1200 0 0  1100 0 0
    10    11  one way    1100 0 0  1000 0 0
    11    10  one way    1000 0 0  900 0 0
    12     9  one way    900 0 0   800 0 0

  """

test "a back-step weld is tuned in the usual order of tries" with scenarios {
  job = file_text(Regular.back_step.job(12))
  with_tool(() => {
    expect run_command("tune", input: job) == CommandResult { stdout: tuned_back_step }
  })
}

const tuned_ribs = """
  tour           air distance  moves
  as given           5112.833
  nearest first       560.666
  list improver       470.167      9
  flat improver       470.167      9

  The air distance is 90.8% shorter. Both improvers returned this tour.

  step  seam  direction  from       to
     1     1  as given   10 0 0     10 300 0
     2     2  flipped    20 300 0   20 0 0
     3     3  as given   30 0 0     30 300 0
     4     4  flipped    40 300 0   40 0 0
     5     5  as given   50 0 0     50 300 0
     6     6  flipped    60 300 0   60 0 0
     7     7  as given   70 0 0     70 300 0
     8     8  one way    80 0 0     80 300 0
     9     9  flipped    90 300 0   90 0 0
    10    10  one way    100 0 0    100 300 0
    11    11  flipped    110 300 0  110 0 0
    12    12  one way    120 0 0    120 300 0
    13    13  flipped    130 300 0  130 0 0
    14    14  one way    140 0 0    140 300 0
    15    15  flipped    150 300 0  150 0 0
    16    16  one way    160 0 0    160 300 0
    17    17  flipped    170 300 0  170 0 0
    18    18  one way    180 0 0    180 300 0

  """

test "ribs are tuned in the usual order of tries" with scenarios {
  job = """
    start 0 0 0
    seam 10 0 0 10 300 0
    seam 20 0 0 20 300 0
    seam 30 0 0 30 300 0
    seam 40 0 0 40 300 0
    seam 50 0 0 50 300 0
    seam 60 0 0 60 300 0
    seam 70 0 0 70 300 0
    oneway 80 0 0 80 300 0
    seam 90 0 0 90 300 0
    oneway 100 0 0 100 300 0
    seam 110 0 0 110 300 0
    oneway 120 0 0 120 300 0
    seam 130 0 0 130 300 0
    oneway 140 0 0 140 300 0
    seam 150 0 0 150 300 0
    oneway 160 0 0 160 300 0
    seam 170 0 0 170 300 0
    oneway 180 0 0 180 300 0
    """

  with_tool(() => {
    expect run_command("tune", input: job) == CommandResult { stdout: tuned_ribs }
  })
}

const tuned_corner = """
  tour           air distance  moves
  as given            639.439
  list improver        92.000     36
  flat improver        92.000     36

  The air distance is 85.6% shorter. Both improvers returned this tour.

  step  seam  direction  from    to
     1     1  flipped    0 4 0   4 0 0
     2     2  as given   8 0 0   0 8 0
     3     3  flipped    0 12 0  12 0 0
     4     4  as given   16 0 0  0 16 0
     5     5  flipped    0 20 0  20 0 0
     6     6  as given   24 0 0  0 24 0
     7    15  flipped    0 60 0  60 0 0
     8    14  as given   56 0 0  0 56 0
     9    13  flipped    0 52 0  52 0 0
    10    12  as given   48 0 0  0 48 0
    11    11  flipped    0 44 0  44 0 0
    12    10  as given   40 0 0  0 40 0
    13     9  flipped    0 36 0  36 0 0
    14     8  as given   32 0 0  0 32 0
    15     7  flipped    0 28 0  28 0 0

  """

test "a corner's diagonals are tuned in the usual order of tries" with scenarios {
  job = file_text(Regular.corner.job(15))
  with_tool(() => {
    expect run_command("tune", input: job) == CommandResult { stdout: tuned_corner }
  })
}

const cut_short = """
  tour           air distance  moves
  as given              3.000
  list improver         3.000      0
  flat improver         3.000      0

  No reversal saves more than the tolerance. Both improvers returned this tour.

  step  seam  direction  from   to
     1     1  as given   3 0 0  4 0 1

  """

test "a last line needs no line end, so a job that's cut short may be tuned" with scenarios {
  job = "start 0 0 0\nseam 3 0 0 4 0 1"
  with_tool(() => {
    expect run_command("tune", input: job) == CommandResult { stdout: cut_short }
  })
}

test "the help describes one-way seams and --rearrange" with scenarios {
  with_tool(() => {
    expect run_command("--help").stdout.contains("oneway X1 Y1 Z1 X2 Y2 Z2")
    expect run_command("{each("tune", "time")} --help").stdout.contains("--rearrange")
  })
}

test "a job with no seams has nothing to save" with scenarios {
  with_tool(() => {
    expect run_command("tune", input: "start 0 0 0").stdout.contains("No reversal saves more")
  })
}

// Seams on a line, each of which takes one move to turn round.
pub fn backward_seams(count: Size) -> Text {
  seams = List.filled_by(count, at => "seam {10 * at + 15} 0 0 {10 * at + 10} 0 0\n")
  "start 0 0 0\n{seams.join("")}"
}

const tuned_16 = """
  tour           air distance  moves
  as given            240.000
  list improver        85.000     16
  flat improver        85.000     16

  The air distance is 64.6% shorter. Both improvers returned this tour.

  step  seam  direction  from     to
     1     1  flipped    10 0 0   15 0 0
     2     2  flipped    20 0 0   25 0 0
     3     3  flipped    30 0 0   35 0 0
     4     4  flipped    40 0 0   45 0 0
     5     5  flipped    50 0 0   55 0 0
     6     6  flipped    60 0 0   65 0 0
     7     7  flipped    70 0 0   75 0 0
     8     8  flipped    80 0 0   85 0 0
     9     9  flipped    90 0 0   95 0 0
    10    10  flipped    100 0 0  105 0 0
    11    11  flipped    110 0 0  115 0 0
    12    12  flipped    120 0 0  125 0 0
    13    13  flipped    130 0 0  135 0 0
    14    14  flipped    140 0 0  145 0 0
    15    15  flipped    150 0 0  155 0 0
    16    16  flipped    160 0 0  165 0 0

  """

test "tune takes a move for each backward seam" with scenarios {
  with_tool(() => {
    expect run_command("tune", input: backward_seams(16)) == CommandResult { stdout: tuned_16 }
  })
}

test "sample prints a job that tune can read" with scenarios {
  with_tool(() => {
    job = run_command("sample 12").stdout
    expect job.count("seam ") == 12
    expect job != run_command("sample 12 --seed 2").stdout
    expect run_command("tune", input: job).stdout.contains("% shorter")
    expect run_command("sample -1").exit_code == 2
  })
}
