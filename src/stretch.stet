// Stretches a design's lines into a frame of another size.
//
// A stretched arc would be part of an ellipse, and the arc of a circle that stands in for it runs a
// little differently. So the ends that met it partway along have to be put back on it.
//
// Rounding a bend or choosing where lines meet can go either way at a tie. So of two lines or
// joints that are mirror images, only one is worked out, and the other follows it.
import ./design { Design, Frame }
import ./geometry { Point, Segment, distance, distance_to_any }
import ./line { Curve, Line }
import ./mesh { weld_distance }
import ./mirror { Match }

// Unless it `uses_trim`, bends are rounded to whole numbers.
pub data Stretch { from: Frame, to: Frame, uses_trim: Bool = false }

// Multiplying first takes a point on the old frame exactly onto the new one.
pub fn Stretch.place_of(self, spot: Point) -> Point {
  spot.times(@to.far_corner()).over(@from.far_corner())
}

// The bend at which an arc stands as far from its chord as the stretched curve would.
fn Stretch.curve_of(self, line: Line) -> Curve {
  if line.bend == 0 { return Curve {} }

  chord = @place_of(line.to - line.from)
  bow = @place_of(line.apex() - line.from.mix(line.to, 0.5))
  size = (200.0 * chord.cross(bow).abs() / chord.length_squared()).clamp(1.0, 100.0)
  exact = F64(line.bend.sign()) * size
  whole = exact.round().to_int() else panic("a bend is finite")
  Curve { bend: whole, trim: if @uses_trim { exact - F64(whole) } else { none } }
}

// A place where lines end, with the indexes of those that run on through it. If one of its lines
// has a mirror image, `opposite` is the joint at the same end of that.
data Joint { at: Point, hosts: List<Size> = [], opposite: Size? = none, is_on_mirror: Bool = false }

// A line between two joints, which are given by their indexes.
data Span { from: Size, to: Size, curve: Curve }

fn Span.reversed(self) -> Span { Span { from: @to, to: @from, curve: @curve.flipped() } }

// Lines that end on one another in a ring never quite come to rest, but they soon come this close.
const settled = 1e-6
const spare_rounds = 100

// The design's lines in the new frame, in the same order. They may not enclose the same pieces.
pub fn Stretch.lines_of(self, design: Design) -> List<Line> {
  lead = design.lead_lines()
  var joints = List<Joint>(), spans = List<Span>()
  paths = lead.map(line => line.segments())
  for line in lead {
    (from, to) = (join(edit joints, line.from, paths), join(edit joints, line.to, paths))
    spans.push(Span { from, to, curve: @curve_of(line) })
    if mirror.is_own_image(line.from, @from) { joints[from].is_on_mirror = true }
    if mirror.is_own_image(line.to, @from) { joints[to].is_on_mirror = true }
  }

  for index, span in spans {
    for end in [span.from, span.to] { joints[end].hosts.retain(host => host != index) }
  }

  images = lead.map(line => mirror.find_image(line, lead, @from))
  for index, image in images {
    if image is some(found) { follow_image(index, found, edit spans, edit joints) }
  }

  // Moving a joint moves the lines that end there, and so the joints on those.
  var places = joints.map(joint => @place_of(joint.at))
  for _ in 0..joints.size + spare_rounds {
    var is_settled = true
    for index in 0..joints.size {
      place = @next_place(index, joints, spans, images, places)
      if distance(place, places[index]) > settled { is_settled = false }
      places[index] = place
    }

    if is_settled { break }
  }

  spans.last_items(design.lines.size).map(span => span.line(places, @to))
}

// Bends the span at `index` as its image is bent, and pairs their joints.
fn follow_image(index: Size, image: Match, edit spans: List<Span>, edit joints: List<Joint>) {
  other = if image.is_reversed { spans[image.index].reversed() } else { spans[image.index] }

  // A line that lies along the mirror is its own image only as long as it's straight.
  is_straight = image.index == index and not image.is_reversed
  edit span = spans[index]
  span.curve = if is_straight { Curve {} } else { other.curve.flipped() }
  joints[span.from].opposite = other.from
  joints[span.to].opposite = other.to
}

// Where the joint at `index` belongs, while the others are at their `places`.
fn Stretch.next_place(
  self,
  index: Size,
  joints: [Joint],
  spans: [Span],
  images: [Match?],
  places: [Point],
) -> Point {
  joint = joints[index]
  spot = @place_of(joint.at)
  var paths = joint.hosts.map(host => spans[host].line(places, @to).segments())
  if joint.is_on_mirror { return meeting_on_mirror(spot, paths, @to) }

  if joint.opposite is some(other) {
    if other < index { return mirror.opposite(places[other], @to) }

    // The joint that follows this one may be on a line that this side lacks.
    for host in joints[other].hosts {
      if images[host] is some(image) and joint.hosts.has(image.index) { continue }
      paths.push(mirror.image(spans[host].line(places, @to), @to).segments())
    }
  }

  meeting_near(spot, paths)
}

// Returns the index of the joint that an end is at, after adding it if there's none.
fn join(edit joints: List<Joint>, end: Point, paths: [List<Segment>]) -> Size {
  index = joints.find_where(joint => distance(joint.at, end) < weld_distance) else joints.size
  if index == joints.size { joints.push(Joint { at: end }) }
  for host, path in paths {
    if distance_to_any(path, end) < weld_distance { joints[index].hosts.push_unique(host) }
  }

  index
}

// An arc that would leave the frame is flattened until it doesn't.
fn Span.line(self, places: [Point], frame: Frame) -> Line {
  var line = @curve.between(places[@from], places[@to])
  while line.bend.abs() > 1 and frame.refusal(line) is some(:leaves_frame) {
    line.bend -= line.bend.sign()
  }

  line
}

// The nearest point to `spot` that's on all of the paths, or else on the first.
fn meeting_near(spot: Point, paths: [List<Segment>]) -> Point {
  if paths.all(path => distance_to_any(path, spot) < settled) { return spot }

  var choices = paths.filter_map(path => geometry.nearest_on_any(path, spot))
  for index, path in paths {
    for other in paths[..index] {
      choices.extend(geometry.meetings(path, other, weld_distance))
    }
  }

  nearest_on_all(choices, paths, spot) else choices[0]
}

// The nearest point of the mirror that's on all of the paths, or else the one beside where they
// meet.
fn meeting_on_mirror(spot: Point, paths: [List<Segment>], frame: Frame) -> Point {
  level = mirror.level_with(spot, frame)
  if paths.all(path => distance_to_any(path, level) < settled) { return level }

  nearest_on_all(paths.flat_map(path => mirror.crossings(path, frame)), paths, level)
    else mirror.level_with(meeting_near(level, paths), frame)
}

fn nearest_on_all(choices: [Point], paths: [List<Segment>], spot: Point) -> Point? {
  choices
    .filter(choice => paths.all(path => distance_to_any(path, choice) < weld_distance / 2.0))
    .min_by(choice => distance(choice, spot))
}
