// Resizes a window, or says what that would spoil.
//
// Other modules propose where the lines go and which piece is which. This one checks the result.
import ./counterparts
import ./design { BadLine, Design, Frame }
import ./geometry { Point, Segment, distance, distance_to_any }
import ./labels { Label, Number }
import ./lead
import ./line { Line }
import ./mesh { weld_distance }
import ./mirror
import ./panel { Panel }
import ./stretch { Stretch }

// Its lines and points are in the window as it is, since that's the one on the screen.
pub type Trouble =
  | bad_line(Line, BadLine)
  | opened_joint(Point)
  | unmirrored(Line)
  | closed_end(Point)
  | loosened_end(Point)
  | lost_piece(Number)
  | new_piece(Point)
  | parted(Number, Number)
  | joined(Number, Number)

pub fn Trouble.message(self) -> Text {
  match self {
    :bad_line(line, reason) => {
      fate = match reason {
        :too_short => "be too short"
        :leaves_frame => "leave the frame"
      }

      "The line from {spot_text(line.from)} to {spot_text(line.to)} would {fate}."
    }
    :opened_joint(spot) => "The joint at {spot_text(spot)} would open."
    :unmirrored(line) => {
      "The line from {spot_text(line.from)} to {spot_text(line.to)} would no longer match its mirror image."
    }
    :closed_end(spot) => "The loose end at {spot_text(spot)} would meet other lead."
    :loosened_end(spot) => "There would be a loose end at {spot_text(spot)}."
    :lost_piece(number) => "Piece {number} would disappear."
    :new_piece(spot) => "A new piece would appear near {spot_text(spot)}."
    :parted(one, other) => "Pieces {one} and {other} would no longer share an edge."
    :joined(one, other) => "Pieces {one} and {other} would come to share an edge."
  }
}

fn spot_text(spot: Point) -> Text { "{spot.x.abs().round()}, {spot.y.abs().round()}" }

// Whether they have the same numbers and colors, the same lead and as many loose ends.
pub spec fn is_same_pattern(one: Panel, other: Panel) -> Bool {
  has_labels_of(one, other)
    and has_labels_of(other, one)
    and one.loose_ends.size == other.loose_ends.size
    and identical(one.design.lead_width, other.design.lead_width)
}

spec fn has_labels_of(one: Panel, other: Panel) -> Bool {
  every i in 0..other.pieces.size {
    any j in 0..one.pieces.size { one.pieces[j].label == other.pieces[i].label }
  }
}

// The window in another frame. Fails with a Trouble if it wouldn't be the same pattern there.
pub fn to_frame(window: Panel, frame: Frame) -> Panel {
  claim if succeeds {
    result.design.frame == frame and is_same_pattern(window, result)
  }

  claim if succeeds { mirror.keeps_images(window.design, result.design) }

  // Whole bends come first, since the keys can draw them again. But an arch that touches other lead
  // with its top needs its bend exactly.
  stretch = Stretch { from: window.design.frame, to: frame }
  stretched(window, stretch) catch _ { stretched(window, Stretch { ..stretch, uses_trim: true }) }
}

fn stretched(window: Panel, stretch: Stretch) -> Panel {
  claim if succeeds {
    result.design.frame == stretch.to and is_same_pattern(window, result)
  }

  claim if succeeds { mirror.keeps_images(window.design, result.design) }

  (frame, lines) = (stretch.to, stretch.lines_of(window.design))
  for index, line in lines {
    if frame.refusal(line) is some(reason) {
      fail Trouble.bad_line(window.design.lines[index], reason)
    }
  }

  var resized = Panel.new(Design { ..window.design, frame, lines, pins: [] }) catch _ {
    panic("its lines were accepted above")
  }

  if opened_joint(window.design, resized.design) is some(spot) { fail Trouble.opened_joint(spot) }
  if mirror.first_unmatched(window.design, resized.design) is some(line) {
    fail Trouble.unmirrored(line)
  }

  pass_on_labels(window, edit resized)
  if neighbors_only_in(window, resized) is some((one, other)) { fail Trouble.parted(one, other) }
  if neighbors_only_in(resized, window) is some((one, other)) { fail Trouble.joined(one, other) }
  check_loose_ends(window, resized)
  resized
}

// A place where two lines met before, and don't any more.
fn opened_joint(before: Design, after: Design) -> Point? {
  (was, now) = (before.lead_lines(), after.lead_lines())
  (old_paths, paths) = (was.map(line => line.segments()), now.map(line => line.segments()))
  for i, line in was {
    for (end, moved) in [(line.from, now[i].from), (line.to, now[i].to)] {
      for j, other in was {
        if passes_through(old_paths[j], end) and not passes_through(paths[j], moved) { return end }
        if is_near(other.from, end) and not is_near(now[j].from, moved) { return end }
        if is_near(other.to, end) and not is_near(now[j].to, moved) { return end }
      }
    }

    for j in 0..i {
      meeting = geometry.meetings(old_paths[i], old_paths[j], weld_distance).first() else continue
      if geometry.meetings(paths[i], paths[j], weld_distance).is_empty() { return meeting }
    }
  }

  none
}

fn is_near(one: Point, other: Point) -> Bool { distance(one, other) < weld_distance }

fn passes_through(path: [Segment], spot: Point) -> Bool {
  distance_to_any(path, spot) < weld_distance
}

fn pass_on_labels(before: Panel, edit after: Panel) {
  claim if succeeds {
    has_labels_of(before, after) and has_labels_of(after, before)
  }

  claim identical(after.design, Design { ..(old after).design, pins: after.design.pins })

  found = counterparts.find(before, after)
  for index, piece in before.pieces {
    invariant every i in 0..index { found.find(some(i)) is not none }

    if found.find(some(index)) is none { fail Trouble.lost_piece(piece.label.number) }
  }

  var inherited = List<Label>()
  for index, piece in after.pieces {
    invariant inherited.size == index and every i in 0..index {
      found[i] is some(source)
        and source < before.pieces.size
        and inherited[i] == before.pieces[source].label
    }

    earlier = found[index] else fail Trouble.new_piece(place_before(piece.middle, before, after))
    inherited.push(before.pieces[earlier].label)
  }

  after.relabel(inherited)
}

fn place_before(spot: Point, before: Panel, after: Panel) -> Point {
  Stretch { from: after.design.frame, to: before.design.frame }.place_of(spot)
}

// Two pieces that share an edge in one window, and have no lead between them in the other.
fn neighbors_only_in(window: Panel, other: Panel) -> (Number, Number)? {
  others = lead.strips(other)
  for place, _ in lead.strips(window) {
    :between(lower, higher) = place else continue
    if not others.has(place) and not meet_at_a_weld(window, lower, higher) {
      return (lower, higher)
    }
  }

  none
}

const longest_weld = 1.0

// Where lines cross, a weld may leave a speck of lead between the pieces at opposite corners. That
// comes and goes with where the lines' segments happen to end, and isn't an edge.
fn meet_at_a_weld(window: Panel, one: Number, other: Number) -> Bool {
  far_sides = outline(window, other)
  sides =
    outline(window, one).filter(side => far_sides.has(Segment { from: side.to, to: side.from }))
  paths = window.design.lead_lines().map(line => line.segments())
  sides.sum(side => side.length()) < longest_weld
    and sides.all(
      side => paths.count(path => passes_through(path, side.from) and passes_through(path, side.to))
        >= 2
    )
}

fn outline(window: Panel, number: Number) -> [Segment] {
  piece =
    window.pieces.first_where(each => each.label.number == number) else panic("it's a piece's")
  piece.region.sides
}

// The same ends of the same lines have to be loose.
fn check_loose_ends(before: Panel, after: Panel) {
  claim if succeeds { before.loose_ends.size == after.loose_ends.size }

  (ends, moved) = (ends_of(before.design), ends_of(after.design))
  var unmatched = copy after.loose_ends
  for loose in before.loose_ends {
    end = ends.find_min_by(each => distance(each, loose)) else panic("a loose end is a line's")
    index =
      unmatched.find_where(each => is_near(each, moved[end])) else fail Trouble.closed_end(loose)
    _ = unmatched.remove(index)
  }

  if unmatched.first() is some(end) { fail Trouble.loosened_end(place_before(end, before, after)) }
}

fn ends_of(design: Design) -> List<Point> { design.lines.flat_map(line => [line.from, line.to]) }
