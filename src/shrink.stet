// Shrinks a shape by the same margin all round.
//
// Moving every side inward gives a path that crosses itself wherever the shape is narrow or has a
// corner. That path is welded into a mesh like any other drawing, and of the regions that it
// encloses, those that are a full margin inside the shape are what's left of it.
import ./geometry { Point, Segment, turn }
import ./mesh { Mesh }
import ./regions
import ./shape { Ring, Shape }

// The result is accurate to about this.
const precision = 0.005

// The margin round an inward corner is an arc, which is drawn with turns of at most 15°.
const widest_turn = 15.0.to_radians()

// No side of the path round an inward corner is longer than this.
pub fn longest_rounding(margin: F64) -> F64 { 2.0 * margin * (widest_turn / 2.0).tan() + precision }

// Returns what's left, with the largest part first. There may be several parts, or none.
pub fn shrink(shape: Shape, margin: F64) -> List<Shape> {
  moved = shape.rings.flat_map(ring => geometry.sides(moved_inward(straightened(ring), margin)))

  // The path round an inward corner is a little beyond the margin, and may enclose scraps there.
  beyond_path = margin / (widest_turn / 2.0).cos() + precision
  parts = regions.find(Mesh.new(moved, precision)).filter(part => {
    middle = part.middle()
    shape.contains(middle) and shape.clearance(middle) > beyond_path
  })

  parts.sorted_by(part => -part.area)
}

// Leaves out the corners at which a ring runs straight on.
fn straightened(ring: [Point]) -> Ring {
  sides = geometry.sides(ring)
  var corners = Ring()
  for index, side in sides {
    next = sides[(index + 1) % sides.size]
    if turn(side, next).abs() > 1e-9 { corners.push(side.to) }
  }

  corners
}

fn moved_inward(ring: [Point], margin: F64) -> Ring {
  sides = geometry.sides(ring)
  var path = Ring()
  for index, side in sides {
    next = sides[(index + 1) % sides.size]
    angle = turn(side, next)
    if angle > 0.0 {
      // The moved sides overshoot an outward corner and cross.
      path.push(side.to + inward(side).scale(margin))
      path.push(side.to + inward(next).scale(margin))
      continue
    }

    // They fall short of an inward one, and are joined by a path that stays outside the arc.
    count = (-angle / widest_turn).ceil().to_int_clamped(1)
    step = angle / F64(count)
    for part in 0..count {
      direction = geometry.rotated(inward(side), step * (F64(part) + 0.5))
      path.push(side.to + direction.scale(margin / (step / 2.0).cos()))
    }
  }

  path
}

fn inward(side: Segment) -> Point { side.direction().perpendicular() }
