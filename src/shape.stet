// A flat shape, which may have holes.
import ./geometry { Bounds, Point, Segment, point }

// The corners of a closed path.
pub type Ring = List<Point>

// This is positive if the ring runs clockwise on the screen.
pub fn signed_area(ring: [Point]) -> F64 {
  geometry.sides(ring).sum(side => (side.from - ring[0]).cross(side.to - ring[0])) / 2.0
}

// Every ring has the shape on its right. The first is the outline, and the rest are holes.
pub type Shape {
  pub readonly rings: List<Ring>,
  pub readonly sides: List<Segment>,
  pub readonly bounds: Bounds,
  pub readonly area: F64,
}

pub fn Shape.new(rings: [Ring]) -> Shape {
  require rings.size > 0

  Shape {
    rings: copy rings,
    sides: rings.flat_map(ring => geometry.sides(ring)),
    bounds: Bounds.around(rings[0]),
    area: rings.sum(ring => signed_area(ring)),
  }
}

// Of two shapes that share a side, only one contains a point on it.
pub fn Shape.contains(self, spot: Point) -> Bool {
  @bounds.overlaps(Bounds { low: spot, high: spot })
    and @spans(spot.y).any(((left, right)) => left <= spot.x < right)
}

// A box that no side meets is either all inside the shape or all outside it.
pub fn Shape.meets(self, box: Bounds) -> Bool {
  @sides.any(side => side.meets(box)) or @contains(box.low)
}

// The stretches of the level line at `y` that are inside the shape, from left to right.
pub fn Shape.spans(self, y: F64) -> List<(F64, F64)> {
  var crossings = List<F64>()
  for side in @sides {
    // A shared side has to give the same answer whichever way it runs.
    (top, bottom) = if side.from.y < side.to.y {
      (side.from, side.to)
    } else {
      (side.to, side.from)
    }

    if top.y <= y < bottom.y {
      crossings.push(top.x + (bottom.x - top.x) * (y - top.y) / (bottom.y - top.y))
    }
  }

  crossings.sort_by(x => x)
  List.filled_by(crossings.size / 2, i => (crossings[2 * i], crossings[2 * i + 1]))
}

// How far `spot` is from the nearest side.
pub fn Shape.clearance(self, spot: Point) -> F64 { geometry.distance_to_any(@sides, spot) }

// The heights at which to look for a middle. Of two that are as good, the earlier is chosen.
const probe_heights = [0.5, 0.4, 0.6, 0.3, 0.7, 0.2, 0.8, 0.1, 0.9]

// A point inside the shape, in a roomy part of it.
pub fn Shape.middle(self) -> Point {
  usual = @roomiest_at(probe_heights.map(height => @bounds.low.mix(@bounds.high, height).y))

  // Some point of a shape with no holes has twice this much room.
  enough_room = @area / @sides.sum(side => side.length()) / 2.0
  if @clearance(usual) >= enough_room { return usual }

  // Every probe ran along a side or through a thin part, so look between each corner and the next.
  levels = @sides.map(side => side.from.y).sorted_by(y => y)
  var between = List.filled_by(levels.size - 1, i => (levels[i] + levels[i + 1]) / 2.0)
  between.dedup()
  @roomiest_at([usual.y] + between)
}

fn Shape.roomiest_at(self, levels: [F64]) -> Point {
  var best: Point? = none, most_room = -1.0
  for y in levels {
    for (left, right) in @spans(y) {
      spot = point((left + right) / 2.0, y)
      room = @clearance(spot)
      if room > most_room * 1.05 { (best, most_room) = (spot, room) }
    }
  }

  best else panic("a shape has some height")
}

pub spec fn covers_same_points(one: Shape, other: Shape) -> Bool {
  every spot: Point { one.contains(spot) == other.contains(spot) }
}

pub spec fn lies_in(inner: Shape, outer: Shape) -> Bool {
  every spot: Point {
    if inner.contains(spot) { outer.contains(spot) }
  }
}
