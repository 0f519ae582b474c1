// Points and straight segments. Every length in this program is in millimeters unless its name says
// otherwise. x runs to the right and y runs down, from the frame's top left corner.
import vectors { Vec2 }

pub type Point = Vec2<F64>

pub fn point(x: F64, y: F64) -> Point { Vec2 { x, y } }

pub fn distance(a: Point, b: Point) -> F64 { (b - a).length() }

pub data Segment { from: Point, to: Point }

pub fn Segment.length(self) -> F64 { distance(@from, @to) }

// The sides of the closed ring through these corners.
pub fn sides(ring: [Point]) -> List<Segment> {
  List.filled_by(ring.size, i => Segment { from: ring[i], to: ring[(i + 1) % ring.size] })
}
