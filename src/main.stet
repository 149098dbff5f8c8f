// The seamtune command. It reads the arguments and the job, and prints what the other modules make.
import cli
import io
import parallel
import ./benchmark
import ./flat_improver
import ./geometry { Ticks }
import ./job { Invalid, Job, Parser, SeamCount }
import ./list_improver
import ./plain_improver
import ./report
import ./rules
import ./sample
import ./tour { Improved }

// Shortens the air moves between a welding program's seams.
//
// A job has a line "start X Y Z", and a line "seam X1 Y1 Z1 X2 Y2 Z2" for each seam.
// A line "oneway X1 Y1 Z1 X2 Y2 Z2" gives a seam that may only be welded from its first point.
// A job that has one is always rearranged, and any other only with --rearrange.
// That option's tour can be longer than without it, though never longer than yours, so try both.
type Command =
  | tune(Input, Tune)  // improve a job's tour, and print it with the air distance before and after
  | time(Input)  // time the three improvers on more and more of a job's seams
  | sample(seams: SeamCount, Sample)  // print a job of random seams

Command is cli.Cli

type Tolerance = F64 where 0.0 <= it <= 1e9, "must be from 0 to a billion"

data Input {
  file: cli.FileOrDash?,            // the job, which is otherwise read from standard input
  tolerance: Tolerance = 0.000001,  // take a move only if it saves more than this

  // use a nearest-first tour and shifts, even with no one-way seam; the tour can be longer than
  // without this, though never longer than the one given
  rearrange: Bool,
}

Input is cli.Cli { file as "FILE", tolerance as "-t --tolerance DISTANCE" }

data Tune {
  return_pass: Bool,  // also print a second run, back along the tour; one-way seams aren't flipped
}

Tune is cli.Cli

data Sample {
  seed: Int = 1,  // the same seed gives the same job
}

Sample is cli.Cli

fn Input.read_job(self) -> Job {
  var parser = Parser.new()
  io.reader_or_stdin(@file?.path()).each_line(text => parser.add_lines(text))
  Job { ..parser.finish(), asks_to_rearrange: @rearrange }
}

fn Input.tolerance_ticks(self) -> Ticks {
  geometry.to_ticks(@tolerance) else panic("a Tolerance always fits")
}

// A smaller job is done in about the time that it takes to start a thread.
const seams_worth_a_thread = 400

fn improve_both_ways(job: Job, tolerance: Ticks) -> (Improved, Improved) {
  claim result.0 == result.1 and rules.is_answer(job, tolerance, result.0)
  claim rules.keeps_one_way(job, result.0.tour.visits)

  if job.seams.size < seams_worth_a_thread {
    return (list_improver.improve(job, tolerance), flat_improver.improve(job, tolerance))
  }

  parallel.both_complete(
    () => list_improver.improve(job, tolerance),
    () => flat_improver.improve(job, tolerance),
  )
}

type Outcome =
  | tuned(job: Job, by_list: Improved, by_flat: Improved, has_return_pass: Bool)
  | timed(Text)
  | sample(seams: SeamCount, seed: Int)

fn run(command: Command) -> Outcome {
  claim if succeeds and result is :tuned(_, by_list, by_flat, _) { by_list == by_flat }
  claim if succeeds and result is :tuned(job, by_list, _, _) {
    rules.keeps_one_way(job, by_list.tour.visits)
  }

  claim if command is not :time(_) { plain_improver.improve never called }

  match command {
    :tune(input, options) => {
      job = input.read_job()
      (by_list, by_flat) = improve_both_ways(job, input.tolerance_ticks())
      :tuned(job, by_list, by_flat, options.return_pass)
    }
    :time(input) => :timed(benchmark.run(input.read_job(), input.tolerance_ticks()))
    :sample(seams, options) => :sample(seams, options.seed)
  }
}

fn main() -> u8 {
  command = cli.read<Command>("seamtune") catch e { return cli.report(e) }
  outcome = run(command) catch e {
    return match e {
      Invalid(mistake) => io.report(1, "seamtune: {mistake}")
      io.Error(reason) => io.report(2, "seamtune: {reason}")
    }
  }

  io.with_stdout(add => match outcome {
    :tuned(job, by_list, by_flat, has_return_pass) => {
      report.tuning(job, by_list, by_flat, add)
      if has_return_pass { report.returning(job, by_list.tour, add) }
    }
    :timed(text) => add(text)
    :sample(seams, seed) => sample.write(seams, seed, add)
  }) catch e {
    return io.report(101, "seamtune: the output is incomplete: {e}")
  }

  0
}
