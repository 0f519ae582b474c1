import ./arcs
import ./design { Design, Frame, LeadWidth }
import ./geometry { point }
import ./line { Line }
import ./panel { Panel, Piece }
import ./sketches { Sketch, box, design_of, drawn, lines_of, polygon, regions_of, square }
import ./windows { window_of }

const lead_width = 1.6

fn kinds(region: Shape) -> List<Kind> { inspect(region, lead_width).flaws.map(flaw => flaw.kind) }

fn largest(lines: [Line]) -> Shape { regions_of(lines)[0] }

fn is_only_flaw(region: Shape, kind: Kind, near: Point) -> Bool {
  inspect(region, lead_width).flaws is [flaw]
    and flaw.kind == kind
    and distance(flaw.at, near) < 8.0
}

test "squares, disks, triangles and quarter circles are easy" {
  expect kinds(polygon([(0, 0), (8, 0), (8, 8), (0, 8)])).is_empty()
  expect kinds(polygon([(0, 0), (100, 0), (0, 50)])).is_empty()
  expect kinds(regions_of([drawn(20, 50, 80, 50, 100), drawn(80, 50, 20, 50, 100)])[1]).is_empty()
  expect regions_of([drawn(0, 60, 60, 0, bend: 41)]).all(region => kinds(region).is_empty())
}

test "a half circle is too deep to cut out, but easy to cut round" {
  [outside, inside] = regions_of([drawn(20, 0, 80, 0, bend: 100)]) else panic("two regions")
  expect is_only_flaw(outside, :inward_curve, point(50.0, 30.0))
  expect kinds(inside).is_empty()
}

test "a curve is deep from 100°, and a wave's curves are judged one at a time" {
  expect kinds(largest([drawn(10, 0, 90, 0, bend: 44)])).is_empty()              // 95°
  expect kinds(largest([drawn(10, 0, 90, 0, bend: 50)])) == [Kind.inward_curve]  // 106°

  wave = [drawn(0, 30, 33, 30, 40), drawn(33, 30, 66, 30, -40), drawn(66, 30, 100, 30, 40)]
  expect regions_of(wave).all(region => kinds(region).is_empty())
}

// The flaws of the piece at `spot` in a 300 × 400 mm window.
fn kinds_at(spot: Point, lines: [Line], width: LeadWidth = lead_width) -> List<Kind> {
  frame = Frame { width: 300, height: 400 }
  window = Panel.new(Design { frame, lines: copy lines, lead_width: width })
  window.pieces[window.piece_at(spot)].cut.kinds()
}

test "a wide curve of 102° is marked" {
  expect kinds_at(point(150.0, 10.0), [drawn(50, 400, 250, 400, -48)]) == [Kind.inward_curve]
}

test "a curve is marked from 100° on the glass, whatever its size and the lead's" {
  (chord, width) = (each(15, 40, 110, 270), each(0.1, 1.6, 10.0))
  for bend in 40..=75 {
    arc = drawn(15, 400, 15 + chord, 400, -bend)
    (half, margin) = (arcs.sweep(arc).abs() / 2.0, width / 2.0)
    radius = F64(chord) / 2.0 / half.sin()
    on_glass = 2.0 * ((radius * half.cos() + margin) / (radius + margin)).acos().to_degrees()
    found = kinds_at(point(150.0, 10.0), [arc], width)
    if on_glass > 100.5 { expect found == [Kind.inward_curve] }
    if on_glass < 99.5 { expect found.is_empty() }
  }
}

test "a curve is measured right up to where a wave or a straight line carries on from it" {
  (bend, is_deep) = each((46, false), (47, true))  // 98.8° and 100.7°
  chord = each(20, 60, 100)
  middle = drawn(100, 200, 100 + chord, 200, bend)
  wave = [drawn(0, 200, 100, 200, -bend), middle, drawn(100 + chord, 200, 300, 200, -bend)]
  expect kinds_at(point(150.0, 390.0), wave).has(:inward_curve) == is_deep

  (start, end) = (arcs.station(middle, 0.0), arcs.station(middle, 1.0))
  valley = [
    Line { from: start.at, to: start.at - start.heading.scale(start.at.x / start.heading.x) },
    middle,
    Line {
      from: end.at,
      to: end.at
        + end.heading.scale(min((300.0 - end.at.x) / end.heading.x, -200.0 / end.heading.y)),
    },
  ]

  expect kinds_at(point(150.0, 390.0), valley).has(:inward_curve) == is_deep
}

test "an inward corner is a flaw unless it's slight" {
  ell = polygon([(0, 0), (80, 0), (80, 40), (40, 40), (40, 80), (0, 80)])
  expect is_only_flaw(ell, :inward_corner, point(40.0, 40.0))
  expect kinds(polygon([(0, 0), (50, 13), (100, 0), (100, 60), (0, 60)])) == [Kind.inward_corner]
  expect kinds(polygon([(0, 0), (50, 9), (100, 0), (100, 60), (0, 60)])).is_empty()
}

test "a corner between two arcs is marked from 25°, however wide the lead is" {
  (chord, width) = (each(20, 50, 140), each(0.1, 1.6, 4.0, 10.0))
  (bend, is_sharp) = each((10, false), (12, true))  // 22.8° and 27.4°
  (left, right) = (150 - chord, 150 + chord)
  lines = [
    drawn(left, 400, left, 200),
    drawn(left, 200, 150, 200, -bend),
    drawn(150, 200, right, 200, -bend),
    drawn(right, 200, right, 400),
  ]

  expect kinds_at(point(150.0, 300.0), lines, width).has(:inward_corner) == is_sharp
}

test "the notch between two small lobes is marked" {
  lines = [
    // They meet at 28°.
    drawn(130, 400, 130, 210),
    drawn(130, 210, 150, 200, -37),
    drawn(150, 200, 170, 210, -37),
    drawn(170, 210, 170, 400),
  ]

  expect kinds_at(point(150.0, 300.0), lines, each(0.1, 1.6, 10.0)) == [Kind.inward_corner]
}

// The region between two arcs that are `gap` apart in the middle of the frame.
fn waist(gap: Int) -> Shape {
  found = regions_of([drawn(0, 30, 100, 30, 30), drawn(0, 60 + gap, 100, 60 + gap, -30)])
  found.first_where(region => region.contains(point(1.0, 45.0))) else panic("it's between them")
}

test "a neck is thin under 6 mm of glass" {
  expect kinds(waist(8)).is_empty()
  expect is_only_flaw(waist(7), :thin_neck, point(50.0, 48.0))
  expect kinds(waist(1)).has(:thin_neck) and inspect(waist(1), lead_width).glass.size == 2
}

test "a neck is marked even if there's only a flake of glass beyond it" {
  // A funnel narrows to 0.4 mm of glass, and is 2 mm wide again where the level line ends it.
  funnel = [
    drawn(0, 8, 45, 42),
    drawn(45, 42, 47, 56, -41),
    drawn(100, 8, 55, 42),
    drawn(55, 42, 53, 56, 41),
    drawn(0, 55, 100, 55),
  ]

  expect is_only_flaw(regions_of(funnel)[1], :thin_neck, point(50.0, 50.0))
}

test "a point is a sliver under 25°, and so is a strip or a tail under 6 mm" {
  expect is_only_flaw(polygon([(0, 0), (100, 0), (0, 44)]), :sliver, point(98.0, 0.0))
  expect kinds(polygon([(0, 0), (100, 0), (0, 49)])).is_empty()
  expect kinds(polygon([(0, 0), (100, 0), (100, 7), (0, 7)])) == [Kind.sliver]
  expect kinds(polygon([(0, 0), (100, 0), (100, 4), (0, 14)])) == [Kind.sliver]
  expect kinds(polygon([(0, 0), (100, 0), (100, 1), (0, 1)])) == [Kind.no_glass]
}

test "two slivers are both found when one straight side joins their tips" {
  expect kinds(polygon([(0, 0), (200, 0), (100, 25)])) == [Kind.sliver, Kind.sliver]
  expect kinds(polygon([(0, 0), (200, 0), (130, 20), (70, 20)])) == [Kind.sliver, Kind.sliver]
}

test "a short point between an arc and the frame is marked, but a round end isn't" {
  // A quarter circle leaves points of 18° on the glass in the frame's corner.
  expect kinds(regions_of([drawn(0, 30, 30, 0, bend: -41)])[1]) == [Kind.sliver, Kind.sliver]

  (half, width) = each((4, 0.1), (5, 1.6), (9, 10.0))
  (left, right) = (150 - half, 150 + half)
  finger = [
    drawn(left, 400, left, 200),
    drawn(left, 200, right, 200, -100),
    drawn(right, 200, right, 400),
  ]
  expect kinds_at(point(150.0, 300.0), finger, width).is_empty()
}

test "a needle is a sliver even if its very tip is cut off" {
  // A bead leaves 0.4 mm of glass beside the frame, where the level line ends it.
  lines = [drawn(12, 0, 12, 40), drawn(12, 40, 12, 60, 100), drawn(0, 51, 300, 51)]
  expect kinds_at(point(5.0, 10.0), lines) == [Kind.sliver]
}

type BaseAngle = Int where 8 <= it <= 80

test "a triangle has a sliver at each point under 25°" (left: BaseAngle, right: BaseAngle) {
  angles = [left, right, 180 - left - right]
  if angles.has(25) { return }

  side = 300.0 * F64(right).to_radians().sin() / F64(angles[2]).to_radians().sin()
  apex = geometry.rotated(point(side, 0.0), F64(left).to_radians())
  expect kinds(Shape.new([[point(0.0, 0.0), point(300.0, 0.0), apex]]))
    == List.filled(angles.count(angle => angle < 25), Kind.sliver)
}

test "glass can't go all round an island" { expect kinds(largest(box(40, 40, 60, 60))).has(:hole) }

test "a piece with no flaw has one template, in one part, with no hole" (sketch: Sketch) {
  for region in regions_of(lines_of(sketch)) {
    cut = inspect(region, lead_width)
    expect cut.flaws.all(flaw => flaw.weight > 0.0)
    if cut.flaws.is_empty() { expect cut.glass is [only] and only.rings.size == 1 }
  }
}

test "a slight corner on a tight curve is weighed as a whole" {
  around_lens = largest([drawn(25, 50, 25, 25, -100), drawn(25, 25, 25, 50, -75)])
  corners = inspect(around_lens, lead_width).flaws.filter(flaw => flaw.kind is :inward_corner)
  expect corners.size == 2 and corners.all(flaw => flaw.weight > 0.25)
}

// The tests below look for hard pieces in real windows by other means than the program's. They
// leave this many degrees of doubt, since a weld can tilt the last few millimeters of a line.
const doubt = 2.0

fn all_lines(window: Panel) -> List<Line> {
  window.design.frame.sides().map(side => Line { from: side.from, to: side.to })
    + window.design.lines
}

// The piece that has the edge of its glass at that point.
fn piece_edged_at(window: Panel, spot: Point) -> Size? {
  index = try window.pieces.find_where(piece => piece.region.contains(spot))
  if window.pieces[index].cut.glass.any(part => part.clearance(spot) < 0.045) {
    index
  } else {
    none
  }
}

// Glass that runs 100° round the outside of an arc is hard.
fn expect_deep_curves_marked(window: Panel) {
  for arc in window.design.lines.filter(line => line.bend.abs() > 45) {
    steps = arcs.stations(arc, arcs.length(arc) / 360.0)
    outward = F64(arc.bend.sign()) * window.design.lead_width / 2.0
    beside = steps.map(step => piece_edged_at(window, step.beside(outward)))
    for run in beside.chunks_by(index => index) {
      degrees = arcs.sweep(arc).abs().to_degrees() * F64(run.size - 1) / F64(steps.size)
      if run[0] is some(index) and degrees > 100.0 + doubt { expect window.pieces[index].is_hard() }
    }
  }
}

// The way that the true line runs where it's nearest to `spot`.
fn heading_near(line: Line, spot: Point) -> Point {
  middle = arcs.station(line, 0.5)
  if line.bend == 0 { return middle.heading }

  center = middle.beside(-arcs.length(line) / arcs.sweep(line))
  (spot - center).perpendicular().normalize_or_zero()
}

// The way that a side of the glass would run at its end, if it followed its line's true arc. This
// is none unless just one line is beside it.
fn true_heading(window: Panel, side: Segment, end: Point) -> Point? {
  (middle, margin) = (side.from.mix(side.to, 0.5), window.design.lead_width / 2.0)
  beside = all_lines(window)
    .filter(line => geometry.distance_to_any(line.segments(), middle) < margin + 0.1)
  [line] = beside else return none
  heading = heading_near(line, end)
  if heading.dot(side.direction()) < 0.0 { heading.scale(-1.0) } else { heading }
}

fn expect_sharp_corners_marked(window: Panel) {
  for piece in window.pieces.filter(each => not each.is_hard()) {
    sides = piece.cut.glass[0].sides.filter(side => side.length() > 0.3)
    for index, side in sides {
      next = sides[(index + 1) % sides.size]
      if distance(side.to, next.from) > 1.0 or geometry.turn(side, next).abs() < 0.2 { continue }

      before = true_heading(window, side, side.to) else continue
      after = true_heading(window, next, next.from) else continue
      angle = 180.0 - before.cross(after).atan2(before.dot(after)).to_degrees()
      expect 25.0 - doubt < angle < 205.0 + doubt
    }
  }
}

test "in a real window, an unmarked piece has no deep curve, sharp point or corner" (seed: u32) {
  set_time_limit(120s)
  window = window_of(seed, most_lines: 10)
  expect_deep_curves_marked(window)
  expect_sharp_corners_marked(window)
}

test "tiny arcs and steps that generated windows found are marked" {
  window = window_of(each(1744, 2581, 8429, 11792, 15645, 29880), most_lines: 10)
  expect_deep_curves_marked(window)
  expect_sharp_corners_marked(window)
}

test "a weld's bump is no flaw, and doesn't hide a deep curve" {
  (width, gap, along) = (each(0.1, 1.6, 4.0, 10.0), each(-0.09, 0.09), each(0.15, 0.35, 0.6, 2.0))
  level = drawn(0, 200, 300, 200)
  upright = Line { from: point(150.0, 400.0), to: point(150.0 + along, 200.0 + gap) }
  expect kinds_at(point(150.0, 10.0), [level, upright], width).is_empty()

  prop = Line { ..upright, to: point(150.0 + along, 352.0 + gap) }
  expect kinds_at(point(150.0, 10.0), [drawn(50, 400, 250, 400, -48), prop], width)
    == [Kind.inward_curve]
}

// Where two points of the glass's edge are closer than `width`, less than `most` of it lies beyond
// them. The points that are tried are up to `step` apart.
fn expect_short_tails(piece: Piece, width: F64, most: F64, step: F64) {
  var stops = List<(Point, F64)>(), perimeter = 0.0
  for part in piece.cut.glass[0].sides.flat_map(side => side.parts(step)) {
    stops.push((part.from, perimeter))
    perimeter += part.length()
  }

  stops.sort_by(((spot, _)) => spot.x)
  for index, (one, walked) in stops {
    for (other, other_walked) in stops[index + 1..] {
      if other.x > one.x + width { break }

      apart = (walked - other_walked).abs()
      if distance(one, other) < width { expect min(apart, perimeter - apart) < most }
    }
  }
}

fn expect_no_needle(piece: Piece) { expect_short_tails(piece, width: 0.65, most: 8.0, step: 0.5) }

test "in a real window, an unmarked piece has no neck, long tail or needle" (seed: u32) {
  set_time_limit(120s)
  for piece in window_of(seed, most_lines: 10).pieces.filter(each => not each.is_hard()) {
    expect_short_tails(piece, width: 5.9, most: 32.0, step: 2.0)
    expect_no_needle(piece)
  }
}

// In tenths of a millimeter.
type NeckWidth = Int where 2 <= it <= 54
type Overhang = Int where -30 <= it <= 80
type Radius = Int where 8 <= it <= 30

const throat = point(50.0, 50.0)

// A piece that narrows between two arcs, to `neck` mm of glass at the throat. Its glass ends
// `beyond` mm below that.
fn funnel(radius: Radius, neck: F64, beyond: F64, lead: LeadWidth) -> Piece {
  level = throat.y + beyond + lead / 2.0
  var lines: List<Line> = [Line { from: point(0.0, level), to: point(100.0, level) }]
  for side in [-1, 1] {
    center = throat + point(F64(side) * (F64(radius) + (neck + lead) / 2.0), 0.0)
    half_chord = point(0.0, F64(radius) * 0.8)
    middle = center - point(F64(side * radius) * 0.6, 0.0)
    arc = Line { from: middle - half_chord, to: middle + half_chord, bend: side * 50 }
    lines.push(arc)

    // Straight lines carry on from it to the frame.
    for end in [arc.from, arc.to] {
      edge = throat.x + F64(side) * 50.0
      drop = (edge - end.x).abs() * if end.y < throat.y { -0.75 } else { 0.75 }
      lines.push(Line { from: end, to: square.nearest(point(edge, end.y + drop)) })
    }
  }

  window = Panel.new(Design { ..design_of(lines), lead_width: lead })
  window.pieces[window.piece_at(point(50.0, 10.0))]
}

test "glass that widens again after a neck is hard, wherever it ends" (
  radius: Radius,
  width: NeckWidth,
  overhang: Overhang,
) {
  set_time_limit(120s)
  (neck, lead) = (F64(width) / 10.0, each(0.1, 1.6, 10.0))
  piece = funnel(radius, neck, F64(overhang) / 10.0, lead)
  spots = List.filled_by(max(overhang, 0), i => throat + point(0.0, F64(i) / 10.0))
  if spots.any(spot => 2.0 * piece.region.clearance(spot) - lead > neck + 0.5) {
    expect piece.is_hard()
  }

  if overhang <= 0 { expect not piece.cut.kinds().has(:thin_neck) }
}

type NeedleWidth = NeckWidth where it <= 8

test "glass that narrows to a needle is hard, wherever it ends" (
  radius: Radius,
  width: NeedleWidth,
  overhang: Overhang,
) {
  set_time_limit(120s)
  piece = funnel(radius, F64(width) / 10.0, F64(overhang) / 10.0, each(0.1, 1.6, 10.0))
  if not piece.is_hard() { expect_no_needle(piece) }
}

// A piece has a neck if it's in two parts after each of two steps of being worn away.
test "in a real window, no unmarked piece comes apart as it's worn away" (seed: u32) {
  set_time_limit(120s)
  for piece in window_of(seed, most_lines: 10).pieces.filter(each => not each.is_hard()) {
    is_parted = List.filled_by(12, i => shrink(piece.cut.glass[0], F64(i + 1) * 0.25).size > 1)
    for i in 1..is_parted.size { expect not (is_parted[i - 1] and is_parted[i]) }
  }
}
