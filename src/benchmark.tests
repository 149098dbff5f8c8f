expect seam_counts(0) == [0]
expect seam_counts(16) == [16]
expect seam_counts(64) == [16, 32, 64]
expect seam_counts(100) == [16, 32, 64, 100]

test "a row has each improver's time in milliseconds, and compares the flat one with the list" {
  list = timing.Case { name: "list", samples_ns: List.filled(20, 5e6) }
  flat = timing.Case { name: "flat", samples_ns: List.filled(20, 2e6) }
  expect row(64, 9, list, flat) == ["64", "9", "5.000", "2.000", "2.50x faster"]
}
