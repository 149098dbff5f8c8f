import sim
import tasks
import ./helpers { parse }

expect seam_counts(0) == [0]
expect seam_counts(16) == [16]
expect seam_counts(64) == [16, 32, 64]
expect seam_counts(100) == [16, 32, 64, 100]

fn case_of(improver: Improver, ns: F64) -> timing.Case {
  timing.Case { name: improver.name, samples_ns: List.filled(20, ns) }
}

test "a row has each improver's time in milliseconds, and compares the flat one with the others" {
  report = timing.Report { cases: [case_of(:plain, 9e6), case_of(:list, 5e6), case_of(:flat, 2e6)] }
  expect row(64, 9, report)
    == ["64", "9", "9.000", "5.000", "2.000", "4.50x faster", "2.50x faster"]
}

test "a row has dashes where the plain improver wasn't timed" {
  report = timing.Report { cases: [case_of(:list, 5e6), case_of(:flat, 2e6)] }
  expect row(2048, 9, report) == ["2048", "9", "-", "5.000", "2.000", "-", "2.50x faster"]
}

test "one improver's other tour or count of moves is a panic" {
  sim.allow_panics(1)
  right = Improver.plain.improve(parse("start 0 0 0\nseam 3 0 0  1 0 0"), 0)
  var answers = List.filled(3, right)
  expect agreed_moves(answers) == 1

  answers[each(0..3)] =
    each(Improved { ..right, tour: tour.Tour.as_given(1) }, Improved { ..right, moves: 2 })
  expect tasks.isolated(() => agreed_moves(answers)) fails tasks.StopReport { .. }
}
