// The tests of the command run the real main on a simulated machine. Those of the help and of
// `sample` are here, with the helpers. The rest are in commands/, a file to a topic.
import server/scenarios { CommandResult, run_command }

with scenarios

// Three seams on a line. As given, the air moves are 9, 1 and 3 long, and at best 1, 1.5 and 1.
pub const rail = "start 0 0 0\nseam 9 0 0  7 0 0\nseam 6 0 0  4 0 0\nseam 1 0 0  2.5 0 0\n"

pub fn with_tool(scene: fn()) {
  scenarios.run(main, autostart: false, files: [("rail", rail)], scene)
}

// The command succeeds on this job, and prints just this report.
pub fn expect_report(command: Str, job: Str, report: Str) {
  with_tool(() => {
    expect run_command(command, input: job) == CommandResult { stdout: report }
  })
}

// Seams on a line, each of which takes one move to turn round.
pub fn backward_seams(count: Size) -> Text {
  seams = List.filled_by(count, at => "seam {10 * at + 15} 0 0 {10 * at + 10} 0 0\n")
  "start 0 0 0\n{seams.join("")}"
}

test "the help describes one-way seams and --rearrange" {
  with_tool(() => {
    expect run_command("--help").stdout.contains("oneway X1 Y1 Z1 X2 Y2 Z2")
    expect run_command("{each("tune", "time")} --help").stdout.contains("--rearrange")
  })
}

test "sample prints a job that tune can read" {
  with_tool(() => {
    job = run_command("sample 12").stdout
    expect job.count("seam ") == 12
    expect job != run_command("sample 12 --seed 2").stdout
    expect run_command("tune", input: job).stdout.contains("% shorter")
    expect run_command("sample -1").exit_code == 2
  })
}

test "a seed always gives the same sample" {
  job = """
    start 0 0 0
    seam 1401 335 504  1459 394 549
    seam 122 125 242  80 130 270
    seam 1878 1057 271  1885 1028 267

    """

  expect_report("sample 3 --seed 7", "", job)
}
