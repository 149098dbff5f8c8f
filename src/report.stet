// Words the result of tuning a job.
import unicode
import ./air
import ./geometry { ticks_per_unit }
import ./job { Job }
import ./tour { Improved, Tour }

pub fn tuning(job: Job, by_list: Improved, by_flat: Improved) -> Text {
  require by_list == by_flat, "the improvers disagree, which is a bug"

  before = air.total(job, Tour.as_given(job.seams.size))
  after = air.total(job, by_list.tour)
  rows: List<List<Text>> = [
    ["tour", "air distance", "moves"],
    ["as given", in_units(before)],
    ["list improver", in_units(after), "{by_list.moves}"],
    ["flat improver", in_units(air.total(job, by_flat.tour)), "{by_flat.moves}"],
  ]

  distances = unicode.format_table(rows, [:left, :right, :right])
  summary = "{verdict(before, after)} Both improvers returned this tour."
  "{distances}\n{summary}\n\n{steps(job, by_list.tour)}"
}

fn in_units(ticks: i128) -> Text { (F64(ticks) / F64(ticks_per_unit)).to_fixed(3) }

fn verdict(before: i128, after: i128) -> Text {
  if after == before { return "No reversal saves more than the tolerance." }
  percent = 100.0 * F64(before - after) / F64(before)
  "The air distance is {percent.to_fixed(1)}% shorter."
}

// Lists the seams in welding order. They're numbered from 1, in the order that they were given.
fn steps(job: Job, tour: Tour) -> Text {
  var rows: List<List<Text>> = [["step", "seam", "direction", "from", "to"]]
  for at, visit in tour.visits {
    rows.push([
      "{at + 1}",
      "{visit.seam() + 1}",
      if visit.is_flipped() { "flipped" } else { "as given" },
      air.entry(job, visit).words(),
      air.exit(job, visit).words(),
    ])
  }

  unicode.format_table(rows, [:right, :right])
}
