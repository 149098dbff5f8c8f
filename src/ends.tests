import ./cube { everywhere }
import ./helpers { parse }
import ./tour { Tour }

test "ends are measured one by one until they're crowded, and then ruled out in runs" {
  // Spot welds along a line, where no reversal comes near to paying.
  spots = List.filled_by(60, seam => "seam {seam + 1} 0 0  {seam + 1} 0 0\n")
  job = parse("start 0 0 0\n{spots.join("")}")
  visits = Tour.as_given(60).visits
  way_in = WayIn { before: job.start, head: job.seams[0].ends[0], cube: everywhere }
  var ends = Ends.new(2, 40), runs = Runs.new(job)
  for end in 2..10 {
    expect ends.go_past(end, job, visits, edit runs, way_in, 0, _ => everywhere)
    expect ends.next == end + 1
  }

  has_paid = each(false, true)
  if has_paid { ends.follow_reversal() }
  expect ends.go_past(10, job, visits, edit runs, way_in, 0, _ => everywhere) == has_paid
  expect ends.next == if has_paid { 11 } else { 41 }
}
