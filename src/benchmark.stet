// Times the improvers on more and more of a job's seams.
import unicode
import extra/timing
import ./flat_improver
import ./geometry { Ticks }
import ./job { Job }
import ./list_improver
import ./plain_improver
import ./tour { Improved }

type Improver = plain | list | flat

const fewest_seams = 16
const max_plain_seams = 1024  // On more, the plain improver would take too long.
const options = timing.Options { time_per_case: 200ms, rounds: 20 }

// Returns a table with a row for each number of seams.
pub fn run(job: Job, tolerance: Ticks) -> Text {
  claim before plain_improver.improve(_, used) { used == tolerance }
  claim before list_improver.improve(_, used) { used == tolerance }
  claim before flat_improver.improve(_, used) { used == tolerance }
  claim before timed_row(part, _) { is_first_part(part, job) }

  var rows: List<List<Text>> = [
    ["seams", "moves", "plain ms", "list ms", "flat ms", "flat against plain", "flat against list"],
  ]

  for count in seam_counts(job.seams.size) {
    rows.push(timed_row(Job { ..job, seams: copy job.seams[..count] }, tolerance))
  }

  unicode.format_table(rows, [:right, :right, :right, :right, :right])
}

spec fn is_first_part(part: Job, whole: Job) -> Bool {
  identical(part.start, whole.start)
    and part.asks_to_rearrange == whole.asks_to_rearrange
    and part.seams.size <= whole.seams.size
    and every at in 0..part.seams.size { identical(part.seams[at], whole.seams[at]) }
}

// Doubles the count each time, and ends with the whole job.
fn seam_counts(all: Size) -> List<Size> {
  var counts = List<Size>(), count = fewest_seams
  while count < all {
    counts.push(count)
    count *= 2
  }

  counts.push(all)
  counts
}

// Times the improvers on all of `job`.
fn timed_row(job: Job, tolerance: Ticks) -> List<Text> {
  claim result.size > 0 and result[0] == "{job.seams.size}"
  claim if job.seams.size > 1024 { plain_improver.improve never called }

  // No row is made until the answers of all of its improvers have been compared.
  claim before agreed_moves(answers) {
    list_improver.improve called
      and flat_improver.improve called
      and (plain_improver.improve called or job.seams.size > 1024)
      and answers.size == if job.seams.size <= 1024 { 3 } else { 2 }
  }

  claim before row(_, moves, _) { agreed_moves returned moves }

  // The prover can't follow a job through `timing.inputs`, so the tests check these at each call.
  tested claim before plain_improver.improve(timed, _) { identical(timed, job) }
  tested claim before list_improver.improve(timed, _) { identical(timed, job) }
  tested claim before flat_improver.improve(timed, _) { identical(timed, job) }

  improvers = improvers_for(job.seams.size)
  moves = agreed_moves(improvers.map(improver => improver.improve(job, tolerance)))

  inputs = timing.inputs([job])
  report = timing.run(options, (edit bench) => {
    for improver in improvers { improver.time(edit bench, inputs, tolerance) }
  })

  row(job.seams.size, moves, report)
}

fn improvers_for(seams: Size) -> List<Improver> {
  if seams <= max_plain_seams { [:plain, :list, :flat] } else { [:list, :flat] }
}

fn Improver.improve(self, job: Job, tolerance: Ticks) -> Improved {
  claim plain_improver.improve.calls.size == Int(self is :plain)
  claim list_improver.improve.calls.size == Int(self is :list)
  claim flat_improver.improve.calls.size == Int(self is :flat)

  match self {
    :plain => plain_improver.improve(job, tolerance)
    :list => list_improver.improve(job, tolerance)
    :flat => flat_improver.improve(job, tolerance)
  }
}

fn Improver.time(self, edit bench: timing.Bench, inputs: timing.Inputs<Job>, tolerance: Ticks) {
  claim before timing.Bench.time(_, name, _, _) { name == @name }
  claim before Improver.improve(timed, _, _) { timed == self }

  bench.time(@name, inputs, input => @improve(input, tolerance))
}

fn agreed_moves(answers: [Improved]) -> Int {
  claim every answer in answers { answer.tour == answers[0].tour and answer.moves == result }

  if answers.any(answer => answer != answers[0]) { panic("the improvers disagree") }
  answers[0].moves
}

fn row(seams: Size, moves: Int, report: timing.Report) -> List<Text> {
  plain = report.get(Improver.plain.name)
  list = report.get(Improver.list.name) else panic("the list improver is always timed")
  flat = report.get(Improver.flat.name) else panic("the flat improver is always timed")
  [
    "{seams}",
    "{moves}",
    plain.map(case => median_ms(case)) else "-",
    median_ms(list),
    median_ms(flat),
    plain.map(case => "{flat.compare(case)}") else "-",
    "{flat.compare(list)}",
  ]
}

fn median_ms(case: timing.Case) -> Text { (case.median() / 1e6).to_fixed(3) }
