import math { pi }

fn coverage_of(thickness: u16, path: Interval, columns: Interval) -> List<u8> {
  var coverage = List.filled(columns.length() * thickness, u8(0))
  Outline(columns, Curve.straight(thickness), thickness, path).rasterize(edit coverage)
  coverage
}

test "a pen that doesn't move leaves a symmetric disc of the right area" {
  diameter = each(2, 3, 8, 31)
  coverage = coverage_of(u16(diameter), Interval(0, diameter), Interval(-2, diameter + 2))
  area = F64(coverage.sum(byte => Int(byte))) / 255.0
  expect (area / (pi * F64(diameter * diameter) / 4.0)).is_near(1.0, 0.02)
  expect coverage == coverage.reversed()
}

test "a pen stays inside a path that's narrower than itself" {
  for row in coverage_of(8, Interval(1, 3), Interval(0, 4)).chunks(4) {
    expect row[0] == 0 and row[1] > 0 and row[2] > 0 and row[3] == 0
  }
}
