import math { pi }
import ./geometry { point }

test "a half circle follows its circle closely, and has a corner at its apex" {
  arch = Line { from: point(0.0, 100.0), to: point(200.0, 100.0), bend: -100 }
  center = point(100.0, 100.0)
  expect arch.points().all(corner => distance(corner, center).is_near(100.0, 1e-9))
  expect arch.segments().all(part => distance(part.from.mix(part.to, 0.5), center) > 99.96)
  expect arch.points().any(corner => distance(corner, point(100.0, 0.0)) < 1e-9)
  expect (arch.length() - 100.0 * pi).abs() < 0.1
}

test "the apex is the bend's share of half the chord to the right" (length: u8, bend: Bend) {
  half = F64(length) + 1.0
  line = Line { from: point(0.0, 0.0), to: point(2.0 * half, 0.0), bend }
  points = line.points()
  expect points.first() == line.from and points.last() == line.to
  expect bend == 0
    or distance(points[points.size / 2], point(half, half * F64(bend) / 100.0)) < 1e-6
}
