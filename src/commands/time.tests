// The rows of `time`. Only test/large.sh sees real times.
import server/scenarios { run_command }
import ../main { backward_seams, expect_report, with_tool }

with scenarios

test "time has a row for each number of seams" {
  with_tool(() => {
    timed = run_command("time", input: run_command("sample 40").stdout)
    expect timed.exit_code == 0
    expect timed.stdout.lines().filter_map(line => line.words().first())
      == ["seams", "16", "32", "40"]
  })
}

// The tested claims in benchmark.stet check which seams each timed call gets.
test "time runs each improver on just the seams that the row names" {
  with_tool(() => {
    timed = run_command("time", input: backward_seams(40))
    expect timed.stdout.lines()[1..].map(line => line.words().list()[..2].join(" "))
      == ["16 16", "32 32", "40 40"]
  })
}

test "time has the plain improver's figures up to 1,024 seams, and then dashes" {
  // A test's clock stands still, so every time is 0.
  report = """
    seams  moves  plain ms  list ms  flat ms  flat against plain  flat against list
       16     16     0.000    0.000    0.000  too short to tell   too short to tell
       32     32     0.000    0.000    0.000  too short to tell   too short to tell
       64     64     0.000    0.000    0.000  too short to tell   too short to tell
      128    128     0.000    0.000    0.000  too short to tell   too short to tell
      256    256     0.000    0.000    0.000  too short to tell   too short to tell
      512    512     0.000    0.000    0.000  too short to tell   too short to tell
     1024   1024     0.000    0.000    0.000  too short to tell   too short to tell
     1025   1025         -    0.000    0.000  -                   too short to tell

    """

  expect_report("time", backward_seams(1025), report)
}

test "time counts the moves of the job's first seams, at the tolerance given" {
  with_tool(() => {
    job = run_command("sample 20").stdout
    first_16 = job.lines()[..17].join("\n")
    tuned = run_command("tune -t 300", input: first_16).stdout
    timed = run_command("time -t 300", input: job).stdout
    expect timed.lines()[1].words().get(1) == tuned.lines()[2].words().get(3)
    expect tuned != run_command("tune", input: first_16).stdout
  })
}

fn timed_moves(command: Str, job: Str) -> List<Text> {
  run_command(command, input: job).stdout.lines()[1..].filter_map(line => line.words().get(1))
}

// The nearest-first tour turns all of these seams round, and leaves no move to take.
test "time rearranges the rows that have a one-way seam, or all with --rearrange" {
  with_tool(() => {
    job = "{backward_seams(32)}oneway 400 0 0 405 0 0\n"
    expect timed_moves("time", job) == ["16", "32", "0"]
    expect timed_moves("time --rearrange", job) == ["0", "0", "0"]
  })
}
