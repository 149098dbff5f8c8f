// Jobs for the other modules' tests.
import ./geometry { Position, Vec3 }
import ./job { Job, Parser }

pub fn at(x: F64, y: F64, z: F64) -> Position { Vec3 { x, y, z } }

pub fn parse(text: [u8]) -> Job {
  var parser = Parser.new()
  for line in text.split('\n') { parser.add_line(line) }
  parser.finish()
}
