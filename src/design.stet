// What the user has decided about a window. Everything else is worked out from this.
import ./geometry { Point, Segment, point }

pub type Side = Int where 10 <= it <= 10_000

// The frame is measured along the middle of the border lead.
pub data Frame { width: Side, height: Side }

pub fn Frame.far_corner(self) -> Point { point(F64(@width), F64(@height)) }

pub fn Frame.sides(self) -> List<Segment> {
  far = @far_corner()
  geometry.sides([point(0.0, 0.0), point(far.x, 0.0), far, point(0.0, far.y)])
}

// The point in the frame that's nearest to `spot`.
pub fn Frame.nearest(self, spot: Point) -> Point { spot.max(point(0.0, 0.0)).min(@far_corner()) }
