// Writes a tour as in "0 2' 1'", where a mark means flipped.
fn Tour.sketch(self) -> Text {
  @visits
    .map(visit => if visit.is_flipped() { "{visit.seam()}'" } else { "{visit.seam()}" })
    .join(" ")
}

test "a reversal flips every seam in the stretch, and no other" {
  var tour = Tour.as_given(5)
  tour.reverse(1, 4)
  expect tour.sketch() == "0 3' 2' 1' 4"
  tour.reverse(0, 2)
  expect tour.sketch() == "3 0' 2' 1' 4"
  tour.reverse(4, 5)
  expect tour.sketch() == "3 0' 2' 1' 4'"
}

test "a second reversal undoes the first" {
  begin = each(0..5)
  end = each(begin + 1..6)
  var tour = Tour.as_given(5)
  tour.reverse(begin, end)
  tour.reverse(begin, end)
  expect tour == Tour.as_given(5)
}

test "a shift keeps the order and directions of the stretch, and of the other seams" {
  var tour = Tour.as_given(5)
  tour.reverse(1, 2)
  tour.shift(1, 3, 5)
  expect tour.sketch() == "0 3 4 1' 2"
  tour.shift(2, 5, 0)
  expect tour.sketch() == "4 1' 2 0 3"
  tour.shift(1, 2, 3)
  expect tour.sketch() == "4 2 1' 0 3"
}

fn tour_of(seams: [Size]) -> Tour? {
  Tour.from_visits(seams.map(seam => Visit.at_seam(seam, seam == 1)))
}

test "a tour can't repeat a seam, or name one that isn't there" {
  expect tour_of([2, 0, 1]) is some(tour) and tour.sketch() == "2 0 1'"
  expect tour_of([0, 1, 1]) is none
  expect tour_of([0, 1, 3]) is none
}
