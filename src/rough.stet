// Points in F32s, and flat arrays of them, for vector code.
import ./geometry { Vec3 }

// How many points are handled at once. Each array ends with this much padding.
pub const lanes = 32

pub data Rough { x: F32, y: F32, z: F32 }

pub fn Rough.near(point: Vec3) -> Rough {
  Rough { x: F32(point.x), y: F32(point.y), z: F32(point.z) }
}

pub inline fn squared_distance(a: Rough, b: Rough) -> F32 {
  (x, y, z) = (a.x - b.x, a.y - b.y, a.z - b.z)
  x.mul_add(x, y.mul_add(y, z * z))
}

// Rough points are never NaN, so these can skip the work that min and max do for one.
pub inline fn lower(a: Rough, b: Rough) -> Rough {
  Rough {
    x: if a.x < b.x { a.x } else { b.x },
    y: if a.y < b.y { a.y } else { b.y },
    z: if a.z < b.z { a.z } else { b.z },
  }
}

pub inline fn higher(a: Rough, b: Rough) -> Rough {
  Rough {
    x: if a.x > b.x { a.x } else { b.x },
    y: if a.y > b.y { a.y } else { b.y },
    z: if a.z > b.z { a.z } else { b.z },
  }
}

// A list of points, with an array for each axis.
pub type Columns { x: List<F32>, y: List<F32>, z: List<F32> }

pub fn Columns.new(points: [Rough]) -> Columns {
  padding = List.filled(lanes, F32(0))
  Columns {
    x: points.map(point => point.x) + padding,
    y: points.map(point => point.y) + padding,
    z: points.map(point => point.z) + padding,
  }
}

pub inline fn Columns.get(self, at: Size) -> Rough { Rough { x: @x[at], y: @y[at], z: @z[at] } }

// The points in `lanes` positions, borrowed so that a loop over them needs no guards.
pub data Window { x: [F32], y: [F32], z: [F32] }

pub inline fn Columns.window(self, at: Size) -> Window {
  Window { x: @x[at..at + lanes], y: @y[at..at + lanes], z: @z[at..at + lanes] }
}

pub inline fn Window.get(self, lane: Size) -> Rough {
  Rough { x: @x[lane], y: @y[lane], z: @z[lane] }
}

pub fn Columns.set(edit self, at: Size, point: Rough) {
  (@x[at], @y[at], @z[at]) = (point.x, point.y, point.z)
}

// Leaves each stretch with the other's points, in the opposite order.
pub inline fn swap_stretches(edit a: Columns, edit b: Columns, begin: Size, end: Size) {
  swap_backward(edit a.x[begin..end], edit b.x[begin..end])
  swap_backward(edit a.y[begin..end], edit b.y[begin..end])
  swap_backward(edit a.z[begin..end], edit b.z[begin..end])
}

inline fn swap_backward(edit a: [F32], edit b: [F32]) {
  require a.size == b.size

  for at in 0..a.size { swap(edit a[at], edit b[b.size - 1 - at]) }
}
