// Reads a report's tables back, so that tests can check them against the job alone.
import ../geometry { Vec3 }
import ../job { Job }

// A row of a table of steps. Seams are counted from 0, as in a Job.
pub data Step { seam: Int, direction: Text, from: Vec3, to: Vec3 }

fn number(word: Str) -> F64 { word.to_float() else panic("the report has a number here") }

fn point(words: [Str]) -> Vec3 {
  Vec3 { x: number(words[0]), y: number(words[1]), z: number(words[2]) }
}

// Reads the rows below a table's heading, and expects them to be a tour of the job. That has each
// seam once, between its own ends, and no one-way seam backwards.
pub fn read_tour(job: Job, lines: [Str]) -> List<Step> {
  var steps = List<Step>()
  for at, line in lines {
    row = line.words().list()
    step = Step {
      seam: (row[1].to_int() else panic("a step names its seam")) - 1,
      direction: row[2..row.size - 6].join(" "),
      from: point(row[row.size - 6..]),
      to: point(row[row.size - 3..]),
    }

    seam = job.seams[step.seam]
    is_flipped = step.direction == "flipped"
    (first, second) = if is_flipped { (step.to, step.from) } else { (step.from, step.to) }
    expect row[0] == "{at + 1}" and first == seam.ends[0] and second == seam.ends[1]
    expect (step.direction == "one way") == seam.is_one_way
    steps.push(step)
  }

  expect steps.map(step => step.seam).sorted() == List.filled_by(job.seams.size, seam => Int(seam))
  steps
}

pub fn air_distance(start: Vec3, steps: [Step]) -> F64 {
  var torch = start, traveled = 0.0
  for step in steps {
    traveled += (step.from - torch).length()
    torch = step.to
  }

  traveled
}

// A distance is printed to three places.
pub fn is_printed_as(distance: F64, word: Str) -> Bool {
  (number(word) - distance).abs() < 0.000501
}
