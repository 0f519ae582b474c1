// Stretches a design's lines into a frame of another size.
//
// A stretched arc would be part of an ellipse, and the arc of a circle that stands in for it runs a
// little differently. So the ends that met it partway along have to be put back on it.
//
// Rounding a bend or choosing where lines meet can go either way at a tie. So of two lines or
// joints that are mirror images, only one is worked out, and the other follows it.
import ./design { Design, Frame }
import ./geometry { Point, Segment, distance, distance_to_any }
import ./line { Curve, Line }
import ./mesh { weld_distance }
import ./mirror { Match }

// Unless it `uses_trim`, bends are rounded to whole numbers.
pub data Stretch { from: Frame, to: Frame, uses_trim: Bool = false }

// Multiplying first takes a point on the old frame exactly onto the new one.
pub fn Stretch.place_of(self, spot: Point) -> Point {
  spot.times(@to.far_corner()).over(@from.far_corner())
}

// The bend at which an arc stands as far from its chord as the stretched curve would.
fn Stretch.curve_of(self, line: Line) -> Curve {
  if line.bend == 0 { return Curve {} }

  chord = @place_of(line.to - line.from)
  bow = @place_of(line.apex() - line.from.mix(line.to, 0.5))
  size = (200.0 * chord.cross(bow).abs() / chord.length_squared()).clamp(1.0, 100.0)
  exact = F64(line.bend.sign()) * size
  whole = exact.round().to_int() else panic("a bend is finite")
  Curve { bend: whole, trim: if @uses_trim { exact - F64(whole) } else { none } }
}

// The design's lines in the new frame, in the same order. They may not enclose the same pieces.
pub fn Stretch.lines_of(self, design: Design) -> List<Line> {
  lead = design.lead_lines()
  var linkage = Linkage.new(lead, self)
  linkage.pair_images(lead)
  linkage.settle()
  linkage.spans.last_items(design.lines.size).map(span => linkage.line_of(span))
}

// The lead as lines that hang on joints, so that they go where the joints do. Joints and spans
// refer to one another by their indexes, and there's a span for each line of the lead, in the same
// order.
data Linkage { stretch: Stretch, joints: List<Joint> = [], spans: List<Span> = [] }

// A place where lines end.
data Joint {
  was: Point,              // In the old frame.
  at: Point,               // In the new frame.
  hosts: List<Size> = [],  // The spans that run on through it.
  opposite: Size? = none,  // The joint at the same end of the mirror image of one of its lines.
  is_on_mirror: Bool = false,
}

// A line between two joints. `image` is the span that's its mirror image.
data Span { from: Size, to: Size, curve: Curve, image: Size? = none }

fn Span.reversed(self) -> Span {
  Span { ..self, from: @to, to: @from, curve: @curve.flipped() }
}

// Each joint starts at its stretched place.
fn Linkage.new(lead: [Line], stretch: Stretch) -> Linkage {
  var linkage = Linkage { stretch }
  paths = lead.map(line => line.segments())
  for line in lead {
    (from, to) = (linkage.join(line.from, paths), linkage.join(line.to, paths))
    linkage.spans.push(Span { from, to, curve: stretch.curve_of(line) })
  }

  for index, span in linkage.spans {
    for end in [span.from, span.to] { linkage.joints[end].hosts.retain(host => host != index) }
  }

  linkage
}

// Returns the index of the joint that an end is at, after adding it if there's none.
fn Linkage.join(edit self, end: Point, paths: [List<Segment>]) -> Size {
  index = @joints.find_where(joint => distance(joint.was, end) < weld_distance) else @joints.size
  if index == @joints.size { @joints.push(Joint { was: end, at: @stretch.place_of(end) }) }
  for host, path in paths {
    if distance_to_any(path, end) < weld_distance { @joints[index].hosts.push_unique(host) }
  }

  index
}

// Finds the joints that are on the mirror, and the lines that are mirror images.
fn Linkage.pair_images(edit self, lead: [Line]) {
  frame = @stretch.from
  for index, line in lead {
    span = @spans[index]
    if mirror.is_own_image(line.from, frame) { @joints[span.from].is_on_mirror = true }
    if mirror.is_own_image(line.to, frame) { @joints[span.to].is_on_mirror = true }
    if mirror.find_image(line, lead, frame) is some(image) { @follow_image(index, image) }
  }
}

// Bends the span at `index` as its image is bent, and pairs their joints.
fn Linkage.follow_image(edit self, index: Size, image: Match) {
  other = if image.is_reversed { @spans[image.index].reversed() } else { @spans[image.index] }

  // A line that lies along the mirror is its own image only as long as it's straight.
  is_straight = image.index == index and not image.is_reversed
  edit span = @spans[index]
  span.curve = if is_straight { Curve {} } else { other.curve.flipped() }
  span.image = image.index
  @joints[span.from].opposite = other.from
  @joints[span.to].opposite = other.to
}

// Lines that end on one another in a ring never quite come to rest, but they soon come this close.
const settled = 1e-6
const spare_rounds = 100

// Moving a joint moves the lines that end there, and so the joints on those.
fn Linkage.settle(edit self) {
  for _ in 0..@joints.size + spare_rounds {
    var is_settled = true
    for index in 0..@joints.size {
      place = @next_place(index)
      if distance(place, @joints[index].at) > settled { is_settled = false }
      @joints[index].at = place
    }

    if is_settled { return }
  }
}

// Where the joint at `index` belongs, while the others are where they are.
fn Linkage.next_place(self, index: Size) -> Point {
  joint = @joints[index]
  frame = @stretch.to
  spot = @stretch.place_of(joint.was)
  var paths = joint.hosts.map(host => @line_of(@spans[host]).segments())
  if joint.is_on_mirror { return meeting_on_mirror(spot, paths, frame) }

  if joint.opposite is some(other) {
    if other < index { return mirror.opposite(@joints[other].at, frame) }

    // The joint that follows this one may be on a line that this side lacks.
    for host in @joints[other].hosts {
      if @spans[host].image is some(image) and joint.hosts.has(image) { continue }
      paths.push(mirror.image(@line_of(@spans[host]), frame).segments())
    }
  }

  meeting_near(spot, paths)
}

// An arc that would leave the frame is flattened until it doesn't.
fn Linkage.line_of(self, span: Span) -> Line {
  var line = span.curve.between(@joints[span.from].at, @joints[span.to].at)
  while line.bend.abs() > 1 and @stretch.to.refusal(line) is some(:leaves_frame) {
    line.bend -= line.bend.sign()
  }

  line
}

// The nearest point to `spot` that's on all of the paths, or else on the first.
fn meeting_near(spot: Point, paths: [List<Segment>]) -> Point {
  if paths.all(path => distance_to_any(path, spot) < settled) { return spot }

  var choices = paths.filter_map(path => geometry.nearest_on_any(path, spot))
  for index, path in paths {
    for other in paths[..index] {
      choices.extend(geometry.meetings(path, other, weld_distance))
    }
  }

  nearest_on_all(choices, paths, spot) else choices[0]
}

// The nearest point of the mirror that's on all of the paths, or else the one beside where they
// meet.
fn meeting_on_mirror(spot: Point, paths: [List<Segment>], frame: Frame) -> Point {
  level = mirror.level_with(spot, frame)
  if paths.all(path => distance_to_any(path, level) < settled) { return level }

  nearest_on_all(paths.flat_map(path => mirror.crossings(path, frame)), paths, level)
    else mirror.level_with(meeting_near(level, paths), frame)
}

fn nearest_on_all(choices: [Point], paths: [List<Segment>], spot: Point) -> Point? {
  choices
    .filter(choice => paths.all(path => distance_to_any(path, choice) < weld_distance / 2.0))
    .min_by(choice => distance(choice, spot))
}
