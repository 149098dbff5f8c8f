// Jobs for the other modules' tests.
import ./geometry { Position, Vec3 }
import ./job { Job, Parser, Seam }

pub fn at(x: F64, y: F64, z: F64) -> Position { Vec3 { x, y, z } }

pub fn parse(text: [u8]) -> Job {
  var parser = Parser.new()
  for line in text.split('\n') { parser.add_line(line) }
  parser.finish()
}

// On a grid this small, ties, shared ends and spot welds are common.
pub type GridLine = Int where -2 <= it <= 2
pub data GridPoint { x: GridLine, y: GridLine, z: GridLine }
pub type GridSeams = List<(GridPoint, GridPoint)> where it.size <= 12
pub data GridJob { start: GridPoint, seams: GridSeams }

fn GridPoint.position(self) -> Position { at(F64(@x), F64(@y), F64(@z)) }

pub fn GridJob.job(self) -> Job {
  Job {
    start: @start.position(),
    seams: @seams.map(((a, b)) => Seam { first: a.position(), second: b.position() }),
  }
}
