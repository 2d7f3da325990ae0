fn names(low: F64, high: F64, unit: F64) -> List<Text> {
  stops(low, high, unit).map(stop => stop.name)
}

test "crosses fall on round numbers, at any scale" {
  expect names(-130.0, 130.0, 3.0) == ["-100", "0", "100"]
  expect names(1010.0, 1990.0, 6.0) == ["1200", "1400", "1600", "1800"]
  expect names(0.01, 0.13, 0.002) == ["0.05", "0.10"]
}

test "a thin canvas gets one line of crosses" { expect names(3.0, 9.0, 10.0) == ["4"] }
