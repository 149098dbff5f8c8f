// Why reversals keep every seam, which visits they leave alone, and why three make a shift.
part of tour

pub proof fn holds_tour(tour: Tour) { claim is_tour(tour.visits) }

// How often a seam is among the first `count` visits, once the stretch has been reversed.
proof fn welded_after_reversal(
  was: [Visit],
  now: [Visit],
  begin: Size,
  end: Size,
  seam: Int,
  count: Int,
) {
  require begin < end <= was.size, is_reversal(was, now, begin, end), 0 <= count <= was.size

  claim times_welded(now[..count], seam)
    == if begin < count < end {
      mirrored = times_welded(was[..end], seam) - times_welded(was[..begin + end - count], seam)
      times_welded(was[..begin], seam) + mirrored
    } else {
      times_welded(was[..count], seam)
    }

  if count == 0 { return }
  welded_after_reversal(was, now, begin, end, seam, count - 1)
}

pub proof fn reversal_keeps_tour(visits: [Visit], begin: Int, end: Int) {
  require is_tour(visits), 0 <= begin < end <= visits.size

  claim is_tour(reversed(visits, begin, end))

  now = reversed(visits, begin, end)
  prove every seam in 0..now.size { times_welded(now, seam) == 1 } by {
    welded_after_reversal(visits, now, begin, end, seam, now.size)
  }
}

pub proof fn reversals_keep_tour(visits: [Visit], cuts: [Size], count: Int) {
  require is_tour(visits), are_cuts(cuts, visits.size), count < cuts.size

  claim is_tour(reversed_each(visits, cuts, count))

  if count <= 0 { return }
  reversals_keep_tour(visits, cuts, count - 1)
  reversal_keeps_tour(reversed_each(visits, cuts, count - 1), cuts[0], cuts[count])
}

pub proof fn reversals_keep_seams(visits: [Visit], cuts: [Size], count: Int) {
  require are_cuts(cuts, visits.size), count < cuts.size
  require every at in 0..visits.size { visits[at].seam() < visits.size }

  claim every at in 0..visits.size { reversed_each(visits, cuts, count)[at].seam() < visits.size }

  if count > 0 { reversals_keep_seams(visits, cuts, count - 1) }
}

pub proof fn outside_stays(visits: [Visit], cuts: [Size], count: Int, at: Int) {
  require are_cuts(cuts, visits.size), 0 <= count < cuts.size, 0 <= at < visits.size
  require at < cuts[0] or at >= cuts[count]

  claim reversed_each(visits, cuts, count)[at] == visits[at]

  if count > 0 { outside_stays(visits, cuts, count - 1, at) }
}

pub proof fn only_stretch_changes(visits: [Visit], cuts: [Size]) {
  require cuts.size >= 1, are_cuts(cuts, visits.size)

  spec now = reversed_each(visits, cuts, cuts.size - 1)
  claim only_differ_in(visits, now, cuts[0], cuts[cuts.size - 1])

  prove every at in 0..now.size {
    cuts[0] <= at < cuts[cuts.size - 1] or now[at] == visits[at]
  } by {
    if at < cuts[0] or at >= cuts[cuts.size - 1] { outside_stays(visits, cuts, cuts.size - 1, at) }
  }
}

pub proof fn three_reversals_shift(visits: [Visit], begin: Int, end: Int, to: Int) {
  require is_shift(visits.size, begin, end, to)

  spec (low, middle, high) = (min(to, begin), if to < begin { begin } else { end }, max(to, end))
  spec now = reversed(reversed(reversed(visits, low, middle), middle, high), low, high)
  claim now == shifted(visits, begin, end, to)
}
