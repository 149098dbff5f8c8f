// Times both improvers on more and more of a job's seams.
import unicode
import extra/timing
import ./flat_improver
import ./geometry { Ticks }
import ./job { Job }
import ./list_improver

const fewest_seams = 16
const options = timing.Options { time_per_case: 200ms, rounds: 20 }

// Returns a table with a row for each number of seams.
pub fn run(job: Job, tolerance: Ticks) -> Text {
  claim before list_improver.improve(_, used) { used == tolerance }
  claim before flat_improver.improve(_, used) { used == tolerance }
  claim before time_both(part, _) { is_first_part(part, job) }

  var rows: List<List<Text>> = [["seams", "moves", "list ms", "flat ms", "flat against list"]]
  for count in seam_counts(job.seams.size) {
    rows.push(time_both(Job { start: job.start, seams: copy job.seams[..count] }, tolerance))
  }

  unicode.format_table(rows, [:right, :right, :right, :right])
}

spec fn is_first_part(part: Job, whole: Job) -> Bool {
  identical(part.start, whole.start)
    and part.seams.size <= whole.seams.size
    and every at in 0..part.seams.size { identical(part.seams[at], whole.seams[at]) }
}

// Doubles the count each time, and ends with the whole job.
fn seam_counts(all: Size) -> List<Size> {
  var counts = List<Size>(), count = fewest_seams
  while count < all {
    counts.push(count)
    count *= 2
  }

  counts.push(all)
  counts
}

fn time_both(job: Job, tolerance: Ticks) -> List<Text> {
  claim result.size > 0 and result[0] == "{job.seams.size}"

  // The prover can't follow a job through `timing.inputs`, so the tests check these at each call.
  tested claim before list_improver.improve(timed, _) { identical(timed, job) }
  tested claim before flat_improver.improve(timed, _) { identical(timed, job) }

  improved = list_improver.improve(job, tolerance)
  if flat_improver.improve(job, tolerance) != improved { panic("the improvers disagree") }

  inputs = timing.inputs([job])
  report = timing.run(options, (edit bench) => {
    bench.time("list", inputs, input => list_improver.improve(input, tolerance))
    bench.time("flat", inputs, input => flat_improver.improve(input, tolerance))
  })

  [list, flat] = report.cases else panic("two cases were timed")
  row(job.seams.size, improved.moves, list, flat)
}

fn row(seams: Size, moves: Int, list: timing.Case, flat: timing.Case) -> List<Text> {
  ["{seams}", "{moves}", median_ms(list), median_ms(flat), "{flat.compare(list)}"]
}

fn median_ms(case: timing.Case) -> Text { (case.median() / 1e6).to_fixed(3) }
