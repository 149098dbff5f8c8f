// Where a job is read from, and how its lines may be laid out.
import server/scenarios { CommandResult, run_command, write_file }
import ../helpers { GridJob, file_text }
import ../main { expect_report, rail, with_tool }

with scenarios

const tuned_rail = """
  tour           air distance  moves
  as given             13.000
  list improver         3.500      2
  flat improver         3.500      2

  The air distance is 73.1% shorter. Both improvers returned this tour.

  step  seam  direction  from   to
     1     3  as given   1 0 0  2.5 0 0
     2     2  flipped    4 0 0  6 0 0
     3     1  flipped    7 0 0  9 0 0

  """

test "tune prints the distances and the tour, for a file or standard input" {
  with_tool(() => {
    expect run_command("tune rail") == CommandResult { stdout: tuned_rail }
    expect run_command("tune", input: rail) == CommandResult { stdout: tuned_rail }
    expect run_command("tune -", input: rail.replace("\n", "\r\n")).stdout == tuned_rail
  })
}

test "a comment ends at a carriage return, and doesn't hide the seams after it" {
  with_tool(() => {
    job = rail.replace("start 0 0 0", "start 0 0 0  # home").replace("\n", "\r")
    expect run_command("tune", input: job) == CommandResult { stdout: tuned_rail }
  })
}

test "the start line may come last, after comments and a blank line" {
  job = "# A plate\rseam 3 0 0 1 0 0  # its rib\r\rstart 0 0 0\r"
  report = """
    tour           air distance  moves
    as given              3.000
    list improver         1.000      1
    flat improver         1.000      1

    The air distance is 66.7% shorter. Both improvers returned this tour.

    step  seam  direction  from   to
       1     1  flipped    1 0 0  3 0 0

    """

  expect_report("tune -", job, report)
}

test "a last line needs no line end, so a job that's cut short may be tuned" {
  job = "start 0 0 0\nseam 3 0 0 4 0 1"
  report = """
    tour           air distance  moves
    as given              3.000
    list improver         3.000      0
    flat improver         3.000      0

    No reversal saves more than the tolerance. Both improvers returned this tour.

    step  seam  direction  from   to
       1     1  as given   3 0 0  4 0 1

    """

  expect_report("tune", job, report)
}

table LineEnd | chars: Str {
  lf          | "\n"
  cr_lf       | "\r\n"
  cr          | "\r"
}

// What follows a line's last word.
data Tail { comment: List<u8>?, end: LineEnd }

fn laid_out(lines: [Str], tails: [Tail]) -> List<u8> {
  var input = List<u8>()
  for at, line in lines {
    tail = tails.get(at) else Tail { comment: none, end: :lf }
    input.extend(line)
    if tail.comment is some(comment) {
      input.extend(concat(["#", comment.filter(byte => byte is not '\r' | '\n')]))
    }

    input.extend(tail.end.chars)
  }

  input
}

test "every line is read and counted, whatever its comment and its end" (
  grid: GridJob,
  tails: List<Tail>,
) {
  plain = file_text(grid.job())
  with_tool(() => {
    write_file("job", laid_out(plain.lines(), tails))
    expect run_command("tune job") == run_command("tune", input: plain)

    write_file("job", laid_out("{plain}weld".lines(), tails))
    expect run_command("tune job").stderr.contains("line {grid.seams.size + 2}:")
  })
}
