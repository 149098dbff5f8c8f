// Makes up jobs, for trying and timing the improvers.
import random
import ./geometry { Position, Vec3 }
import ./job { Seam, SeamCount, start_line }

// A seam begins anywhere in a cell of this size, and goes up to `max_run` along each axis.
const cell = Vec3 { x: 2000, y: 1200, z: 600 }
const max_run = 60

// Passes a job's text to `add` a line at a time. The same count and seed always give the same job.
pub fn write<E>(seam_count: SeamCount, seed: Int, add: fn([u8]) fails E) {
  add(start_line(Vec3 { x: 0, y: 0, z: 0 }))
  var rng = random.new(seed)
  for _ in 0..seam_count {
    first = point_within(edit rng, cell)
    run = point_within(edit rng, Vec3 { x: 1, y: 1, z: 1 } * (2 * max_run)) - max_run
    add(Seam { ends: [Position(first), Position(first + run)] }.line())
  }
}

// The coordinates are whole numbers, so that a sample is easy to read.
fn point_within(edit rng: random.Rng, size: Vec3) -> Vec3 {
  x = rng.float() * size.x
  y = rng.float() * size.y
  z = rng.float() * size.z
  Vec3 { x: x.round(), y: y.round(), z: z.round() }
}
