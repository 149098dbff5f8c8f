// Words the result of tuning a job.
import unicode
import ./air
import ./geometry { ticks_per_unit }
import ./job { Job }
import ./legs { air_distance }
import ./return_pass
import ./rules { keeps_one_way }
import ./tour { Improved, Tour, Visit }

// Passes the report to `add` a piece at a time.
pub fn tuning<E>(job: Job, by_list: Improved, by_flat: Improved, add: fn([u8]) fails E) {
  require by_list == by_flat, "the improvers disagree, which is a bug"
  proved require by_list == by_flat, keeps_one_way(job, by_list.tour.visits)

  given = Tour.as_given(job.seams.size)
  before = air.total(job, given)
  after = air.total(job, by_list.tour)
  var rows: List<List<Text>> = [["tour", "air distance", "moves"], ["as given", in_units(before)]]
  if by_list.first != given {
    rows.push(["nearest first", in_units(air.total(job, by_list.first))])
  }

  rows.push(["list improver", in_units(after), "{by_list.moves}"])
  rows.push(["flat improver", in_units(air.total(job, by_flat.tour)), "{by_flat.moves}"])

  distances = unicode.format_table(rows, [:left, :right, :right])
  summary = "{verdict(job, before, after)} Both improvers returned this tour."
  add("{distances}\n{summary}\n\n")
  steps(job, by_list.tour, add)
}

// Passes `add` the return pass, which follows the report.
pub fn returning<E>(job: Job, tuned: Tour, add: fn([u8]) fails E) {
  // The steps listed are the return pass's, and the distance told is theirs.
  claim before steps(_, listed, _) {
    listed == return_pass.retrace(job, tuned) and any in_units(ticks) returned _ {
      ticks == air_distance(return_pass.after(job, tuned), listed.visits)
    }
  }

  pass = return_pass.retrace(job, tuned)
  distance = in_units(return_pass.total(job, tuned, pass))
  add("\nThe return pass has an air distance of {distance}.\n\n")
  steps(job, pass, add)
}

const ticks_per_thousandth = ticks_per_unit / 1000

// Rounds to three places. A float has too few digits for a long tour.
fn in_units(ticks: i128) -> Text {
  require ticks >= 0

  thousandths = (ticks + ticks_per_thousandth / 2) / ticks_per_thousandth
  "{thousandths / 1000}.{Int(thousandths % 1000).zero_pad(3)}"
}

fn verdict(job: Job, before: i128, after: i128) -> Text {
  if after == before {
    move = if job.is_rearranged() { "move" } else { "reversal" }
    return "No {move} saves more than the tolerance."
  }

  percent = 100.0 * F64(before - after) / F64(before)
  "The air distance is {percent.to_fixed(1)}% shorter."
}

// Lists the seams in welding order. They're numbered from 1, in the order that they were given.
// The columns are lined up here, since `format_table` would hold the whole table in memory.
fn steps<E>(job: Job, tour: Tour, add: fn([u8]) fails E) {
  // No table, whichever tour it's of, has a one-way seam backwards.
  proved require keeps_one_way(job, tour.visits)

  var line = "", from_width = "from".size
  for visit in tour.visits {
    line.clear()
    air.entry(job, visit).add_words(edit line)
    from_width = max(from_width, line.size)
  }

  number_width = max("step".size, "{job.seams.size}".size)
  (step, seam) = ("step".pad_start(number_width), "seam".pad_start(number_width))
  add("{step}  {seam}  direction  {"from".pad_end(from_width)}  to\n")
  for at, visit in tour.visits {
    line.clear()
    for number in [at + 1, visit.seam() + 1] { line.add("{"{number}".pad_start(number_width)}  ") }
    line.add(direction_column(job, visit))
    to_column = line.size + from_width + 2
    air.entry(job, visit).add_words(edit line)
    while line.size < to_column { line.push(' ') }
    air.exit(job, visit).add_words(edit line)
    line.push('\n')
    add(line)
  }
}

fn direction_column(job: Job, visit: Visit) -> Str {
  if visit.is_flipped() { return "flipped    " }
  if job.seams[visit.seam()].is_one_way { "one way    " } else { "as given   " }
}
