// What the user has decided about a window. Everything else is worked out from this.
import json { Json }
import ./geometry { Point, Segment, distance, point }
import ./labels { Label }
import ./line { Line }

pub type Side = Int where 10 <= it <= 10_000

// The frame is measured along the middle of the border lead.
pub data Frame { width: Side, height: Side }

pub fn Frame.far_corner(self) -> Point { point(F64(@width), F64(@height)) }

pub fn Frame.sides(self) -> List<Segment> {
  far = @far_corner()
  geometry.sides([point(0.0, 0.0), point(far.x, 0.0), far, point(0.0, far.y)])
}

// The point in the frame that's nearest to `spot`.
pub fn Frame.nearest(self, spot: Point) -> Point { spot.max(point(0.0, 0.0)).min(@far_corner()) }

// Rounding may put an arc that only touches the frame this far outside it.
const frame_slack = 0.01
const shortest_line = 0.5

pub table BadLine | message: Literal {
  too_short       | "A line needs two different ends."
  leaves_frame    | "A line can't leave the frame."
}

// Why the line can't be drawn in this frame, or none if it can.
pub fn Frame.refusal(self, line: Line) -> BadLine? {
  if not (@holds(line.from) and @holds(line.to)) { return :leaves_frame }
  if distance(line.from, line.to) < shortest_line { return :too_short }
  if line.points().all(corner => @holds(corner)) { none } else { :leaves_frame }
}

fn Frame.holds(self, spot: Point) -> Bool { distance(spot, @nearest(spot)) <= frame_slack }

// A piece's label, pinned to a point inside it. Whichever region that point is in after an edit has
// a claim to the label.
pub data Pin { label: Label, at: Point }

// The width of the lead between two pieces of glass, which a catalog calls its heart.
pub type LeadWidth = F64 where 0.1 <= it <= 10.0

pub const usual_lead_width: LeadWidth = 1.6

// The width of the border lead's face. Half of it lies outside the frame.
pub type Border = Int where 0 <= it <= 50

// The room that's left on each side, between the border and the opening.
pub type Gap = Int where 0 <= it <= 20

// The pins are in order of their pieces' sizes, so when pieces merge, the largest one's label wins.
pub data Design {
  frame: Frame,
  border: Border = 0,
  gap: Gap = 0,
  lead_width: LeadWidth = usual_lead_width,
  lines: List<Line> = [],
  pins: List<Pin> = [],
}

pub Design is Json { is_saved = true }

pub data Extent { width: Int, height: Int }

pub Extent is Shown {
  fn text(self) -> Text { "{@width} × {@height} mm" }
}

// The window's size to the outer edge of its border.
pub fn Design.finished(self) -> Extent {
  Extent { width: @frame.width + @border, height: @frame.height + @border }
}

// The size of the opening that the window goes into.
pub fn Design.opening(self) -> Extent {
  finished = @finished()
  Extent { width: finished.width + 2 * @gap, height: finished.height + 2 * @gap }
}

// The finished window is the frame and its border, and leaves just the gap on each side.
pub proof fn fits_its_opening(design: Design) {
  claim design.finished().width == design.frame.width + design.border
  claim design.finished().height == design.frame.height + design.border
  claim design.opening().width == design.gap + design.finished().width + design.gap
  claim design.opening().height == design.gap + design.finished().height + design.gap
}

pub fn Design.has_border_or_gap(self) -> Bool { @border > 0 or @gap > 0 }

// The frame's sides as lines, and then those that were drawn.
pub fn Design.lead_lines(self) -> List<Line> {
  @frame.sides().map(side => Line { from: side.from, to: side.to }) + @lines
}

// The frame's sides and then the lines, as they were drawn. Every line runs from left to right, so
// that one which is drawn twice is rounded the same way both times.
pub fn Design.segments(self) -> List<Segment> {
  @frame.sides() + @lines.flat_map(line => {
    is_forward = line.from.x < line.to.x or (line.from.x == line.to.x and line.from.y < line.to.y)
    if is_forward { line.segments() } else { line.reversed().segments() }
  })
}
