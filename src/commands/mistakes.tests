// Jobs and options that are refused, and the exit codes for them.
import server/scenarios { CommandResult, run_command, start_command }
import ../main { with_tool }

with scenarios

test "a mistake in the job exits with 1" {
  with_tool(() => {
    expect run_command("tune", input: "start 0 0 0\nseam 1 2 3")
      == CommandResult { exit_code: 1, stderr: "seamtune: line 2: a seam needs six coordinates\n" }
    expect run_command("tune", input: "")
      == CommandResult { exit_code: 1, stderr: "seamtune: the job has no start line\n" }
  })
}

test "a second start is refused with its line" {
  with_tool(() => {
    expect run_command("tune", input: "start 0 0 0\nseam 1 0 0 2 0 0\nstart 1 1 1\n")
      == CommandResult { exit_code: 1, stderr: "seamtune: line 3: the job already has a start\n" }
  })
}

test "a job with a mistake gets no return pass" {
  with_tool(() => {
    job = "start 0 0 0\nseam 1 0 0 2 0 0\nseam 3 0 0 4 0\n"
    expect run_command("tune --return-pass", input: job)
      == CommandResult { exit_code: 1, stderr: "seamtune: line 3: a seam needs six coordinates\n" }
  })
}

test "time refuses a one-way seam as it does another" {
  with_tool(() => {
    job = "start 0 0 0\noneway 0 0 0 0 0 80\noneway 10 0 0 10 0\n"
    expect run_command("time --rearrange", input: job)
      == CommandResult { exit_code: 1, stderr: "seamtune: line 3: a seam needs six coordinates\n" }
  })
}

test "time refuses a coordinate or a tolerance of more than a billion" {
  with_tool(() => {
    far = run_command("time", input: "start 0 0 0\nseam 10 0 0 1000000001 0 0\n")
    expect far.exit_code == 1 and far.stdout == "" and far.stderr.contains("line 2")
    wide = run_command("time -t 1000000001", input: "start 0 0 0\nseam 3 0 0 1 0 0\n")
    expect wide.exit_code == 2 and wide.stdout == "" and wide.stderr.contains("billion")
  })
}

test "a missing file or a wrong option exits with 2" {
  with_tool(() => {
    expect run_command("tune x")
      == CommandResult { exit_code: 2, stderr: "seamtune: \"x\": no such file or folder\n" }
    for tolerance in ["-1", "2e9", "nan", "wide"] {
      refused = run_command("tune rail --tolerance={tolerance}")
      expect refused.exit_code == 2 and refused.stderr.contains("--tolerance")
    }
  })
}

test "a missing file is named, and nothing is printed" {
  with_tool(() => {
    refused = run_command("tune missing.job")
    expect refused.exit_code == 2
      and refused.stdout == ""
      and refused.stderr.contains("missing.job")
  })
}

test "--return-pass is an option of tune alone" {
  with_tool(() => {
    expect run_command("tune --help").stdout.contains("--return-pass")
    job = "start 0 0 0\nseam 1 0 0 2 0 0\n"
    refused = run_command("{each("time", "sample 3")} --return-pass", input: job)
    expect refused.exit_code == 2 and refused.stdout == ""
    expect refused.stderr.contains("--return-pass")
  })
}

test "a reader that goes away ends the tool with 141" {
  with_tool(() => {
    process = start_command("tune rail")
    process.close_output()
    expect process.wait_for_exit(1m) == 141
  })
}
