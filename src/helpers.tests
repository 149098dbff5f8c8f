// Jobs for the other modules' tests.
import random
import ./geometry { Position, Vec3 }
import ./job { Job, Parser, Seam, SeamCount, start_line }
import ./sample

pub fn at(x: F64, y: F64, z: F64) -> Position { Vec3 { x, y, z } }

pub fn parse(text: [u8]) -> Job {
  var parser = Parser.new()
  for lines in text.split('\n') { parser.add_lines(lines) }
  parser.finish()
}

pub fn file_text(job: Job) -> Text {
  start_line(job.start) + job.seams.map(seam => seam.line()).join("")
}

pub fn sample_job(seam_count: SeamCount, seed: Int) -> Job {
  var text = List<u8>()
  sample.write(seam_count, seed, line => text.extend(line))
  parse(text)
}

// On a grid this small, ties, shared ends and spot welds are common.
pub type GridLine = Int where -2 <= it <= 2
pub data GridPoint { x: GridLine, y: GridLine, z: GridLine }
pub type GridSeams = List<(GridPoint, GridPoint)> where it.size <= 12
pub data GridJob { start: GridPoint, seams: GridSeams }

fn GridPoint.position(self) -> Position { at(F64(@x), F64(@y), F64(@z)) }

pub fn GridJob.job(self) -> Job {
  Job {
    start: @start.position(),
    seams: @seams.map(((a, b)) => Seam { ends: [a.position(), b.position()] }),
  }
}

// Makes a seam one-way if its bit of `mask` is set. The bits repeat every 16 seams.
pub fn with_one_way(take job: Job, mask: u16) -> Job {
  for seam_index, edit seam in job.seams { seam.is_one_way = (mask >> (seam_index % 16)) & 1 == 1 }
  job
}

// Cells that are hard on rough arithmetic, and an ordinary one. Points are spread over `size` on
// each axis from `corner`, and the torch starts at `start` on each axis.
pub table Cell   | corner: F64 | size: Vec3                            | start: F64 {
  ordinary       | 0           | Vec3 { x: 2000, y: 1200, z: 600 }     | 0
  rail           | 0           | Vec3 { x: 1000, y: 0, z: 0 }          | 0
  tiny           | 0           | Vec3 { x: 1e-8, y: 1e-8, z: 1e-8 }    | 0
  small          | 0           | Vec3 { x: 0.005, y: 0.005, z: 0.005 } | 0
  widest         | -1e9        | Vec3 { x: 2e9, y: 2e9, z: 2e9 }       | -1e9
  far_from_zero  | 9e8         | Vec3 { x: 1, y: 1, z: 1 }             | 9e8
  far_from_start | 1e6         | Vec3 { x: 10, y: 10, z: 10 }          | 0
}

pub fn Cell.job(self, seam_count: Size, seed: Int) -> Job {
  var rng = random.new(seed), seams = List<Seam>()
  for _ in 0..seam_count {
    seams.push(Seam { ends: [@any_point(edit rng), @any_point(edit rng)] })
  }

  Job { start: at(@start, @start, @start), seams }
}

fn Cell.any_point(self, edit rng: random.Rng) -> Position {
  (x, y, z) = (rng.float(), rng.float(), rng.float())
  at(@corner + x * @size.x, @corner + y * @size.y, @corner + z * @size.z)
}

// Regular jobs, which take many rounds, and leave most of the tour alone in each.
pub type Regular = back_step | ribs | grating | corner

pub fn Regular.job(self, seam_count: Size) -> Job {
  half = seam_count / 2
  seams = List.filled_by(seam_count, seam => {
    (k, is_late) = (F64(seam), 3 * seam >= 2 * seam_count)
    (along, across) = (10 * F64(seam % half), 10 * F64(half))
    match self {
      :back_step => Seam { ends: [at(100 * k + 100, 0, 0), at(100 * k, 0, 0)], is_one_way: is_late }
      :ribs => Seam { ends: [at(10 * k, 0, 0), at(10 * k, 300, 0)], is_one_way: seam % 2 == 1 }
      :corner => Seam { ends: [at(4 * k + 4, 0, 0), at(0, 4 * k + 4, 0)] }
      :grating if seam < half => Seam { ends: [at(along, 0, 0), at(along, across, 0)] }
      :grating => Seam { ends: [at(0, along, 0), at(across, along, 0)], is_one_way: is_late }
    }
  })

  Job { start: at(0, 0, 0), seams }
}
