// These tests run the real main on a simulated machine.
import server/scenarios { CommandResult, run_command, start_command, write_file }
import ./commands/printed { air_distance, is_printed_as, read_tour }
import ./geometry { Vec3 }
import ./helpers { GridJob, Regular, file_text, with_one_way }

// Three seams on a line. As given, the air moves are 9, 1 and 3 long, and at best 1, 1.5 and 1.
const rail = "start 0 0 0\nseam 9 0 0  7 0 0\nseam 6 0 0  4 0 0\nseam 1 0 0  2.5 0 0\n"

pub fn with_tool(scene: fn()) {
  scenarios.run(main, autostart: false, files: [("rail", rail)], scene)
}

// The command succeeds on this job, and prints just this report.
pub fn expect_report(command: Str, job: Str, report: Str) {
  with_tool(() => {
    expect run_command(command, input: job) == CommandResult { stdout: report }
  })
}

const tuned_rail = """
  tour           air distance  moves
  as given             13.000
  list improver         3.500      2
  flat improver         3.500      2

  The air distance is 73.1% shorter. Both improvers returned this tour.

  step  seam  direction  from   to
     1     3  as given   1 0 0  2.5 0 0
     2     2  flipped    4 0 0  6 0 0
     3     1  flipped    7 0 0  9 0 0

  """

test "tune prints the distances and the tour, for a file or standard input" with scenarios {
  with_tool(() => {
    expect run_command("tune rail") == CommandResult { stdout: tuned_rail }
    expect run_command("tune", input: rail) == CommandResult { stdout: tuned_rail }
    expect run_command("tune -", input: rail.replace("\n", "\r\n")).stdout == tuned_rail
  })
}

test "a comment ends at a carriage return, and doesn't hide the seams after it" with scenarios {
  with_tool(() => {
    job = rail.replace("start 0 0 0", "start 0 0 0  # home").replace("\n", "\r")
    expect run_command("tune", input: job) == CommandResult { stdout: tuned_rail }
  })
}

table LineEnd | chars: Str {
  lf          | "\n"
  cr_lf       | "\r\n"
  cr          | "\r"
}

// What follows a line's last word.
data Tail { comment: List<u8>?, end: LineEnd }

fn laid_out(lines: [Str], tails: [Tail]) -> List<u8> {
  var input = List<u8>()
  for at, line in lines {
    tail = tails.get(at) else Tail { comment: none, end: :lf }
    input.extend(line)
    if tail.comment is some(comment) {
      input.extend(concat(["#", comment.filter(byte => byte is not '\r' | '\n')]))
    }

    input.extend(tail.end.chars)
  }

  input
}

test "every line is read and counted, whatever its comment and its end" (
  grid: GridJob,
  tails: List<Tail>,
) with scenarios {
  plain = file_text(grid.job())
  with_tool(() => {
    write_file("job", laid_out(plain.lines(), tails))
    expect run_command("tune job") == run_command("tune", input: plain)

    write_file("job", laid_out("{plain}weld".lines(), tails))
    expect run_command("tune job").stderr.contains("line {grid.seams.size + 2}:")
  })
}

test "the tolerance is in the job's units" with scenarios {
  with_tool(() => {
    job = "start 0 0 0\nseam 3 0 0  0.5 0 0"
    expect run_command("tune -t 2.5", input: job).stdout.contains("No reversal saves more")
    expect run_command("tune -t 2.499", input: job).stdout.contains("83.3% shorter")
  })
}

test "the tolerance is a millionth unless it's given" with scenarios {
  with_tool(() => {
    exactly = "start 0 0 0\nseam 1.000001 0 0  1 0 0"
    expect run_command("tune", input: exactly).stdout.contains("No reversal saves more")
    barely_more = "start 0 0 0\nseam 1.000001001 0 0  1 0 0"
    expect run_command("tune", input: barely_more).stdout.contains("flipped")
  })
}

const tuned_by_rounding = """
  tour           air distance  moves
  as given              3.464
  list improver         3.464      1
  flat improver         3.464      1

  The air distance is 0.0% shorter. Both improvers returned this tour.

  step  seam  direction  from   to
     1     1  flipped    0 0 0  1 1 1
     2     2  as given   1 1 1  0 0 0

  """

const tuned_past_rounding = """
  tour           air distance  moves
  as given              3.464
  list improver         1.732      1
  flat improver         1.732      1

  The air distance is 50.0% shorter. Both improvers returned this tour.

  step  seam  direction  from   to
     1     1  as given   1 1 1  0 0 0
     2     2  flipped    0 0 0  1 1 1

  """

test "rounding may decide a move, since there's no margin on top of the tolerance" with scenarios {
  with_tool(() => {
    job = "start 2 2 2\nseam 1 1 1 0 0 0\nseam 1 1 1 0 0 0\n"
    expect run_command("tune -t 0", input: job) == CommandResult { stdout: tuned_by_rounding }
    expect run_command("tune", input: job) == CommandResult { stdout: tuned_past_rounding }
  })
}

const tuned_far_seam = """
  tour           air distance  moves
  as given             10.000
  list improver        10.000      0
  flat improver        10.000      0

  No reversal saves more than the tolerance. Both improvers returned this tour.

  step  seam  direction  from    to
     1     1  as given   10 0 0  1000000000 0 0

  """

test "the tour ends at the last seam, however far that is from the start" with scenarios {
  with_tool(() => {
    job = "start 0 0 0\nseam 10 0 0 1000000000 0 0\n"
    expect run_command("tune", input: job) == CommandResult { stdout: tuned_far_seam }
  })
}

// The distances are worked out again from the job and the printed steps alone.
test "a report has each seam once, no one-way seam backwards, and both tours' air distances" (
  grid: GridJob,
  mask: u16,
) with scenarios {
  job = each(grid.job(), with_one_way(grid.job(), mask))
  var torch: Vec3 = job.start, given = 0.0
  for seam in job.seams {
    given += (seam.ends[0] - torch).length()
    torch = seam.ends[1]
  }

  with_tool(() => {
    report = run_command("tune", input: file_text(job)).stdout
    lines = report.lines().filter(line => not line.starts_with("nearest first"))
    rows = lines.map(line => line.words().list())
    tuned = air_distance(job.start, read_tour(job, lines[8..]))
    expect is_printed_as(given, rows[1][2])
    expect is_printed_as(tuned, rows[2][2]) and rows[3][1..] == rows[2][1..]
  })
}

const cut_short = """
  tour           air distance  moves
  as given              3.000
  list improver         3.000      0
  flat improver         3.000      0

  No reversal saves more than the tolerance. Both improvers returned this tour.

  step  seam  direction  from   to
     1     1  as given   3 0 0  4 0 1

  """

test "a last line needs no line end, so a job that's cut short may be tuned" with scenarios {
  job = "start 0 0 0\nseam 3 0 0 4 0 1"
  with_tool(() => {
    expect run_command("tune", input: job) == CommandResult { stdout: cut_short }
  })
}

test "the help describes one-way seams and --rearrange" with scenarios {
  with_tool(() => {
    expect run_command("--help").stdout.contains("oneway X1 Y1 Z1 X2 Y2 Z2")
    expect run_command("{each("tune", "time")} --help").stdout.contains("--rearrange")
  })
}

test "a job with no seams has nothing to save" with scenarios {
  with_tool(() => {
    expect run_command("tune", input: "start 0 0 0").stdout.contains("No reversal saves more")
  })
}

// Seams on a line, each of which takes one move to turn round.
pub fn backward_seams(count: Size) -> Text {
  seams = List.filled_by(count, at => "seam {10 * at + 15} 0 0 {10 * at + 10} 0 0\n")
  "start 0 0 0\n{seams.join("")}"
}

const tuned_16 = """
  tour           air distance  moves
  as given            240.000
  list improver        85.000     16
  flat improver        85.000     16

  The air distance is 64.6% shorter. Both improvers returned this tour.

  step  seam  direction  from     to
     1     1  flipped    10 0 0   15 0 0
     2     2  flipped    20 0 0   25 0 0
     3     3  flipped    30 0 0   35 0 0
     4     4  flipped    40 0 0   45 0 0
     5     5  flipped    50 0 0   55 0 0
     6     6  flipped    60 0 0   65 0 0
     7     7  flipped    70 0 0   75 0 0
     8     8  flipped    80 0 0   85 0 0
     9     9  flipped    90 0 0   95 0 0
    10    10  flipped    100 0 0  105 0 0
    11    11  flipped    110 0 0  115 0 0
    12    12  flipped    120 0 0  125 0 0
    13    13  flipped    130 0 0  135 0 0
    14    14  flipped    140 0 0  145 0 0
    15    15  flipped    150 0 0  155 0 0
    16    16  flipped    160 0 0  165 0 0

  """

test "tune takes a move for each backward seam" with scenarios {
  with_tool(() => {
    expect run_command("tune", input: backward_seams(16)) == CommandResult { stdout: tuned_16 }
  })
}

test "sample prints a job that tune can read" with scenarios {
  with_tool(() => {
    job = run_command("sample 12").stdout
    expect job.count("seam ") == 12
    expect job != run_command("sample 12 --seed 2").stdout
    expect run_command("tune", input: job).stdout.contains("% shorter")
    expect run_command("sample -1").exit_code == 2
  })
}
