// Lines for tests to draw.
import ./design { Design, Frame }
import ./geometry { Point, point }
import ./line { Bend, Line }
import ./panel { Panel }
import ./shape { Shape }

pub const square = Frame { width: 100, height: 100 }

pub fn drawn(x1: Int, y1: Int, x2: Int, y2: Int, bend: Bend = 0) -> Line {
  Line { from: point(F64(x1), F64(y1)), to: point(F64(x2), F64(y2)), bend }
}

pub fn box(left: Int, top: Int, right: Int, bottom: Int) -> List<Line> {
  [
    drawn(left, top, right, top),
    drawn(right, top, right, bottom),
    drawn(right, bottom, left, bottom),
    drawn(left, bottom, left, top),
  ]
}

pub fn design_of(lines: [Line]) -> Design { Design { frame: square, lines: copy lines } }

pub fn panel_of(lines: [Line]) -> Panel { Panel.new(design_of(lines)) }

pub fn regions_of(lines: [Line]) -> List<Shape> {
  panel_of(lines).pieces.map(piece => piece.region)
}

pub fn polygon(corners: [(Int, Int)]) -> Shape {
  Shape.new([corners.map(((x, y)) => point(F64(x), F64(y)))])
}

// Generated lines have few stops and bends, so that they often meet, touch and overlap. A nudge
// makes them just miss, by about as much as is welded.
pub type Stop = Int where 0 <= it <= 4
pub type Nudge = Int where -3 <= it <= 3
pub type Bow = Int where -4 <= it <= 4
pub data Spot { x: Stop, y: Stop, nudge: (Nudge, Nudge)? }
pub data Stroke { from: Spot, to: Spot, bow: Bow }
pub type Sketch = List<Stroke> where it.size <= 12

pub fn Spot.point(self) -> Point {
  (right, down) = @nudge else (0, 0)
  square.nearest(point(F64(@x) * 25.0 + F64(right) * 0.06, F64(@y) * 25.0 + F64(down) * 0.06))
}

// The strokes that the program would accept.
pub fn lines_of(strokes: [Stroke]) -> List<Line> {
  strokes
    .map(stroke => Line { from: stroke.from.point(), to: stroke.to.point(), bend: stroke.bow * 25 })
    .filter(each => square.refusal(each) is none)
}
