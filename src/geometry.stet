// Points and straight segments. Every length in this program is in millimeters unless its name says
// otherwise. x runs to the right and y runs down, from the frame's top left corner.
import vectors { Vec2 }

pub type Point = Vec2<F64>

pub fn point(x: F64, y: F64) -> Point { Vec2 { x, y } }

pub fn distance(a: Point, b: Point) -> F64 { (b - a).length() }

// Turns a direction to the right by that many radians.
pub fn rotated(direction: Point, angle: F64) -> Point {
  direction.rotate(point(angle.cos(), angle.sin()))
}

pub data Segment { from: Point, to: Point }

pub fn Segment.length(self) -> F64 { distance(@from, @to) }

// A mesh's edges don't cross, so an edge's middle identifies it, whichever way it runs.
pub type SegmentKey = (u64, u64)

pub fn Segment.key(self) -> SegmentKey { ((@from.x + @to.x).bits(), (@from.y + @to.y).bits()) }

pub fn Segment.direction(self) -> Point {
  (@to - @from).normalize() else panic("a segment has a length")
}

// How many radians a path turns to the right from one segment to the next.
pub fn turn(first: Segment, second: Segment) -> F64 {
  (before, after) = (first.to - first.from, second.to - second.from)
  before.cross(after).atan2(before.dot(after))
}

// The segment in equal parts that are no longer than `longest`.
pub fn Segment.parts(self, longest: F64) -> List<Segment> {
  count = (@length() / longest).ceil().to_int_clamped(1)
  List.filled_by(count, i => Segment {
    from: @from.mix(@to, F64(i) / F64(count)),
    to: if i == count - 1 { @to } else { @from.mix(@to, F64(i + 1) / F64(count)) },
  })
}

pub fn Segment.nearest(self, spot: Point) -> Point {
  along = @to - @from
  reach = (spot - @from).dot(along)
  if reach <= 0.0 { return @from }
  if reach >= along.length_squared() { return @to }
  @from + along.scale(reach / along.length_squared())
}

pub fn Segment.distance_to(self, spot: Point) -> F64 { distance(@nearest(spot), spot) }

// Where the two pass through each other. Segments that only touch don't cross.
pub fn Segment.crossing(self, other: Segment) -> Point? {
  if not @bounds().overlaps(other.bounds()) { return none }

  (start, end) = (other.side_of(@from), other.side_of(@to))
  if start * end >= 0.0 or @side_of(other.from) * @side_of(other.to) >= 0.0 { return none }
  @from.mix(@to, start / (start - end))
}

// Where a ray meets the segment, even at one of its ends.
pub fn Segment.hit_by_ray(self, start: Point, direction: Point) -> Point? {
  (before, after) = (direction.cross(@from - start), direction.cross(@to - start))
  if before * after > 0.0 or before == after { return none }

  hit = @from.mix(@to, before / (before - after))
  if direction.dot(hit - start) > 0.0 { hit } else { none }
}

// This is positive to the segment's right, and grows with the distance from it.
fn Segment.side_of(self, spot: Point) -> F64 { (@to - @from).cross(spot - @from) }

pub fn nearest_on_any(segments: [Segment], spot: Point) -> Point? {
  segments.min_by(segment => segment.distance_to(spot)).map(segment => segment.nearest(spot))
}

// This is infinite if there are no segments.
pub fn distance_to_any(segments: [Segment], spot: Point) -> F64 {
  distance(nearest_on_any(segments, spot) else return F64.infinity(), spot)
}

// Where two paths cross, or a corner of one comes within `tolerance` of the other.
pub fn meetings(one: [Segment], other: [Segment], tolerance: F64) -> List<Point> {
  var found = List<Point>()
  for first in one {
    reach = first.bounds().grown(tolerance)
    for second in other {
      if not second.bounds().overlaps(reach) { continue }
      if first.crossing(second) is some(spot) { found.push(spot) }
      found.extend([first.from, first.to].filter(end => second.distance_to(end) < tolerance))
      found.extend([second.from, second.to].filter(end => first.distance_to(end) < tolerance))
    }
  }

  found
}

pub data Bounds { low: Point, high: Point }

pub fn Segment.bounds(self) -> Bounds { Bounds { low: @from.min(@to), high: @from.max(@to) } }

pub fn Bounds.around(points: [Point]) -> Bounds {
  require points.size > 0

  var low = points[0], high = points[0]
  for each in points { (low, high) = (low.min(each), high.max(each)) }
  Bounds { low, high }
}

pub fn Bounds.size(self) -> Point { @high - @low }

pub fn Bounds.center(self) -> Point { @low.mix(@high, 0.5) }

pub fn Bounds.grown(self, margin: F64) -> Bounds {
  Bounds { low: @low - point(margin, margin), high: @high + point(margin, margin) }
}

pub fn Bounds.overlaps(self, other: Bounds) -> Bool {
  @low.x <= other.high.x
    and other.low.x <= @high.x
    and @low.y <= other.high.y
    and other.low.y <= @high.y
}

// Whether any of the segment is in the box.
pub fn Segment.meets(self, box: Bounds) -> Bool {
  corners = [box.low, point(box.high.x, box.low.y), box.high, point(box.low.x, box.high.y)]
  @bounds().overlaps(box)
    and corners.any(corner => @side_of(corner) <= 0.0)
    and corners.any(corner => @side_of(corner) >= 0.0)
}

// The sides of the closed ring through these corners.
pub fn sides(ring: [Point]) -> List<Segment> {
  List.filled_by(ring.size, i => Segment { from: ring[i], to: ring[(i + 1) % ring.size] })
}
