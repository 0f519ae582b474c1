import math { pi }
import ./arcs
import ./geometry { point }

test "a half circle follows its circle closely, and has a corner at its apex" {
  arch = Line { from: point(0.0, 100.0), to: point(200.0, 100.0), bend: -100 }
  center = point(100.0, 100.0)
  expect arch.points().all(corner => distance(corner, center).is_near(100.0, 1e-9))
  expect arch.segments().all(part => distance(part.from.mix(part.to, 0.5), center) > 99.96)
  expect arch.points().any(corner => distance(corner, point(100.0, 0.0)) < 1e-9)
  expect (arch.length() - 100.0 * pi).abs() < 0.1
}

test "the apex is the bend's share of half the chord to the right" (length: u8, bend: Bend) {
  half = F64(length) + 1.0
  line = Line { from: point(0.0, 0.0), to: point(2.0 * half, 0.0), bend }
  points = line.points()
  expect points.first() == line.from and points.last() == line.to
  expect bend == 0
    or distance(points[points.size / 2], point(half, half * F64(bend) / 100.0)) < 1e-6
}

test "the nearest point is on the true arc, and no point of that is nearer" (
  x: u8,
  y: u8,
  bend: Bend,
) {
  line = Line { from: point(80.0, 100.0), to: point(170.0, 140.0), bend }
  spot = point(F64(x), F64(y))
  (nearest, stations) = (line.nearest(spot), arcs.stations(line, 0.2))
  expect stations.any(station => distance(station.at, nearest) < 0.101)
  expect stations.all(station => distance(station.at, spot) > distance(nearest, spot) - 1e-6)
}
