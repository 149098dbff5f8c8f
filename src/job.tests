import ./helpers { at, file_text, parse }

const example = "# A bracket\n\nseam 1 2 3  4.5 -5 6e2 # top\n\tstart 0 0 +10\nseam 7 7 7 7 7 7"

test "a job is read, apart from its comments and blank lines" {
  expect parse(example) == Job {
    start: at(0, 0, 10),
    seams: [
      Seam { ends: [at(1, 2, 3), at(4.5, -5, 600)] },
      Seam { ends: [at(7, 7, 7), at(7, 7, 7)] },
    ],
  }
}

test "a job's text reads back with every digit" {
  odd = at(0.1 + 0.2, -5e-324, 999_999_999.999_999_9)
  job = Job { start: odd, seams: [Seam { ends: [at(1e9, -1e9, 1e-7), odd] }] }
  expect parse(file_text(job)) == job
}

test "a one-way seam is read among the others, and written as it was read" {
  text = "start 0 0 0\nseam 1 1 1  2 2 2\noneway 3 3 3  4 4 4\nseam 5 5 5  6 6 6\n"
  expect parse(text).seams.map(seam => seam.is_one_way) == [false, true, false]
  expect parse(text).seams[1].ends == [at(3, 3, 3), at(4, 4, 4)]
  expect file_text(parse(text)) == text
}

test "a job needs a start, but no seams" {
  expect parse("start 1 2 3") == Job { start: at(1, 2, 3), seams: [] }
  expect parse(each("", "seam 0 0 0 1 1 1")) fails Invalid.no_start
}

test "a mistake is reported with its line" {
  (line, problem) = each(
    ("weld 0 0 0", Problem.unknown_word),
    ("start 0 0", Problem.bad_start),
    ("start 0 0 0 0", Problem.bad_start),
    ("start 0 0 0", Problem.second_start),
    ("seam 0 0 0 1 1", Problem.bad_seam),
    ("seam 0 0 0 1 1 1 1", Problem.bad_seam),
    ("seam 0 0 0 1 1,5 1", Problem.not_a_number),
    ("seam nan 0 0 1 1 1", Problem.not_a_number),
    ("seam 0 0 inf 1 1 1", Problem.not_a_number),
    ("seam 0 0 0 1 1 -1000000001", Problem.out_of_range),
    ("oneway 0 0 0 1 1", Problem.bad_seam),
    ("oneway 0 0 0 1 1 1 1", Problem.bad_seam),
    ("oneway 0 0 0 1 x 1", Problem.not_a_number),
    ("oneway 0 0 0 1 1 1000000001", Problem.out_of_range),
  )

  expect parse("start 0 0 0\n\n{line}") fails Invalid.bad_line(3, problem)
}

// Changes one byte of a valid job, or cuts it off there.
test "damaged input is read or refused, and never panics" (position: u16, new_byte: u8?) {
  var input = copy example.bytes
  index = Int(position) % input.size
  if new_byte is some(byte) { input[index] = byte } else { input.truncate(index) }
  damaged = parse(input) catch _ { return }
  expect damaged.seams.size <= 2
}
