// A lead line as the user drew it, which is straight or an arc of a circle.
import ./geometry { Point, Segment, distance }

// How far a line bows to the right of the way that it was drawn. 100 is a half circle, and a
// negative bend bows to the left.
pub type Bend = Int where -100 <= it <= 100

// A fraction that's added to a bend. The keys can't set one, but a resize may need it.
pub type Trim = F64 where -0.5 <= it <= 0.5

pub data Line { from: Point, to: Point, bend: Bend = 0, trim: Trim? = none }

// How a line bows, wherever its ends are.
pub data Curve { bend: Bend = 0, trim: Trim? = none }

pub fn Line.curve(self) -> Curve { Curve { bend: @bend, trim: @trim } }

pub fn Curve.between(self, from: Point, to: Point) -> Line {
  Line { from, to, bend: @bend, trim: @trim }
}

// The curve that bows as far to the other side.
pub fn Curve.flipped(self) -> Curve { Curve { bend: -@bend, trim: @trim.map(trim => -trim) } }

fn Line.exact_bend(self) -> F64 { F64(@bend) + (@trim else 0.0) }

// How far a line's segments may stray from its true arc.
pub const flatness = 0.04

// The circle that a bent line is part of. The radius and the angle have the bend's sign.
data Arc { center: Point, radius: F64, half_angle: F64, along: Point }

// Returns none if the line is straight.
fn Line.arc(self) -> Arc? {
  chord = distance(@from, @to)
  if @bend == 0 or chord < flatness { return none }

  half_angle = 2.0 * (@exact_bend() / 100.0).atan()
  radius = chord / 2.0 / half_angle.sin()
  along = (@to - @from).scale(1.0 / chord)
  center = @from.mix(@to, 0.5) - along.perpendicular().scale(radius * half_angle.cos())
  Arc { center, radius, half_angle, along }
}

// The point that's that many radians on from the apex.
fn Arc.at(self, angle: F64) -> Point {
  direction = @along.scale(angle.sin()) + @along.perpendicular().scale(angle.cos())
  @center + direction.scale(@radius)
}

// The corners of a path that follows the line. An arc's apex is always one of them, so that an arch
// which touches the frame still does.
pub fn Line.points(self) -> List<Point> {
  arc = @arc() else return [@from, @to]
  widest_step = (8.0 * flatness / arc.radius.abs()).sqrt()
  steps =
    (arc.half_angle.abs() / widest_step).ceil().to_int() else panic("an arc has a finite size")
  var points: List<Point> = [@from]
  for step in 1 - steps..steps { points.push(arc.at(arc.half_angle * F64(step) / F64(steps))) }
  points.push(@to)
  points
}

pub fn Line.segments(self) -> List<Segment> {
  points = @points()
  List.filled_by(points.size - 1, i => Segment { from: points[i], to: points[i + 1] })
}

// The nearest point to `spot` on the true arc, and not on its segments.
pub fn Line.nearest(self, spot: Point) -> Point {
  arc = @arc() else return Segment { from: @from, to: @to }.nearest(spot)
  outward = (spot - arc.center).scale(1.0 / arc.radius)
  angle = outward.dot(arc.along).atan2(outward.dot(arc.along.perpendicular()))
  arc.at(angle.clamp(-arc.half_angle.abs(), arc.half_angle.abs()))
}

pub fn Line.distance_to(self, spot: Point) -> F64 { distance(@nearest(spot), spot) }

pub fn Line.length(self) -> F64 { @segments().sum(segment => segment.length()) }

// The point half way along the line.
pub fn Line.apex(self) -> Point {
  @from.mix(@to, 0.5) + (@to - @from).perpendicular().scale(@exact_bend() / 200.0)
}

pub fn Line.reversed(self) -> Line { @curve().flipped().between(@to, @from) }
