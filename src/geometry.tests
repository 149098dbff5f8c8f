import ./helpers { at }

test "a distance is a straight line, to the nearest tick" {
  expect distance(at(1, 1, 1), at(3, 4, 7)) == 7 * ticks_per_unit
  expect distance(at(0, 0, 0), at(1, 1, 0)) == 1_414_213_562
  expect distance(at(0, 0, 0), at(1, 1, 1)) == 1_732_050_808
  expect distance(at(5, -5, 5), at(5, -5, 5)) == 0
}

test "the furthest corners have a distance" {
  far = distance(at(-1e9, -1e9, -1e9), at(1e9, 1e9, 1e9))
  expect far / ticks_per_unit == 3_464_101_615
}

test "a position is finite and within the limit" {
  bad = each(1.000001e9, -1.000001e9, F64.infinity(), F64.nan())
  expect Position.of(Vec3 { x: bad, y: 0, z: 0 }) is none
  expect Position.of(Vec3 { x: 0, y: bad, z: 0 }) is none
  expect Position.of(Vec3 { x: 0, y: 0, z: bad }) is none
}

expect to_ticks(0.001) == 1_000_000
expect to_ticks(-1e-30) is none
expect to_ticks(5e9) is none
expect to_ticks(F64.nan()) is none
